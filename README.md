# Shared sequence diagram
A TCP server where engineers draw messages between services together, and see which events could race, or could swap if a message arrived early. It works out which events must come before which, assigns rows, and sends everyone the new diagram after each edit.

```sh
stet build
tmp/main --listen 127.0.0.1:7070 --data data
```

The diagram is saved in the `--data` folder. There are no accounts, so anyone who can reach the port may edit. Under a memory limit, allow 24 MB for each connection, or later ones are told that the server is full. A diagram at the quotas needs a limit of about 170 MB or more, or a connection that asks for a view may be reset. Data folders from before `hold` and `fifo` still open, but an older server won't open one that uses them.

## A session
Connect with anything that sends lines over TCP, such as `nc`. Here `>` marks what Ann types. She joins with `off` to keep this short. With just `join ann`, she'd be sent the picture whenever anyone edits.

```
> join ann off
ok
> service orders
ok
> service stock
ok
> service pay
ok
> arrow orders stock reserve
ok 1 2
> arrow orders pay charge
ok 3 4
> write 2 total
ok
> read 4 total
ok
> picture
picture 7
   orders    stock     pay
1  ●──╮      │         │         reserve
2  │  ╰─────>✗         │         (from 1) [writes total] RACE
3  ●────────────╮      │         charge
4  │         │  ╰─────>✗         (from 3) [reads total] RACE
✗ 2 and 4 race on total
end
> arrow after:2 before:3 reserved
ok 5 6
> why 2 4
ok ordered 2@stock -> 5@stock -> 6@orders -> 3@orders -> 4@pay
> move 6 before:1
error cycle an event would come before itself: 6@orders -> 1@orders -> 2@stock -> 5@stock -> 6@orders
> quit
ok
```

An *event* is a step, or either end of an arrow, and the number beside it is its ID. One event *comes before* another if a *chain* leads there, going down services' lines and along arrows. Just being on a higher row doesn't count.

## Hazards
If one event comes before another, they don't race. But they could still swap, if one message arrived earlier than it's drawn, or another later. That's a *hazard*. Here, on a new diagram with the services stock, pay and db, nothing makes pay's message wait for stock's:

```
> arrow stock db reserved
ok 1 2
> arrow pay db paid
ok 3 4
> write 2 status
ok
> write 4 status
ok
> picture
picture 7
   stock     pay       db
1  ●────────────╮      │         reserved
2  │         │  ╰─────>!         (from 1) [writes status] HAZARD
3  │         ●──╮      │         paid
4  │         │  ╰─────>!         (from 3) [writes status] HAZARD
no races
! 2 and 4 could swap on status
end
> why 2 4
ok ordered 2@db -> 4@db unless 4 arrives early
> hold 4 on
ok
> races
races 8
end
```

There are two cures, and both are off at first:
- `hold` says that a receive is *held*: its service keeps that message waiting until everything above it is done. The picture shows `(from 3, held)`.
- `fifo` says that a *channel*, which is all the messages from one service to another or to itself, is *in order*: they're handled in the order sent. The picture ends with `in order: stock -> db`. An edit that would have one of them overtake another gets `error overtake`, unless there's another reason to refuse it. Dropping a service forgets its channels.

### The rule
An event's *trigger* is the nearest receive at or above it on its line. An event *waits for* just these:
- A receive waits for its send.
- A step or a send waits for the event just above it on its line.
- A held receive waits for everything above it on its line.
- On a channel that's in order, if one message's send waits for another's, its receive waits for every event whose trigger is the other's receive. So `fifo` is no cure while the sends can swap.
- An event also waits for whatever those wait for.

A and B, on any lines, are a hazard exactly when they touch the same data, at least one writes it, and A comes before B, but B doesn't wait for A. An event in a hazard is drawn `!`, or `✗` if it also races.

For a hazard, `why` ends `unless ID arrives early`. Of the receives on any chain from A to B, ID is the lowest in the picture that isn't held, doesn't wait for A, and whose send doesn't come after A. It may not be on the chain that's shown, and holding it may leave the hazard with another cause.

The rule has these limits:
- It errs toward warning. An unheld reply doesn't wait for the caller's steps after its request, even if your service would always finish them first. If it would, hold the reply.
- It knows only what's drawn, so it doesn't allow for a message that's lost or delivered twice.
- A step or a send is taken to follow whatever is just above it. So a timer that's drawn as a step can't be seen to fire early.

### Timers
Draw a timer as a service's message to itself. **Its send goes where the timer is set, and its receive where it fires.** Here, on a new diagram with the services a and db, db sets a timer and then waits for a's message. `arrow db db` puts both ends at the bottom, as if the timer were set after 2, so the hazard shows only once the send is moved up:

```
> arrow a db
ok 1 2
> arrow db db timer
ok 3 4
> write 2 x
ok
> write 4 x
ok
> races
races 6
end
> move 3 before:2
ok
> races
races 7
hazard 2 4 x
end
```

## Merging and renaming
`merge SERVICE INTO` makes two services one, in a single edit. All of SERVICE's events go on INTO's line, and SERVICE is removed, so its name is free again.
- Every event keeps its row, so the lines interleave just as they're drawn. A message between the two becomes one from INTO to itself.
- A merge can change an event's trigger, since a receive from the other line may now be the nearest above it.
- `fifo` settings carry over, with INTO in place of SERVICE at either end. Where several channels become one, it's in order if any of them was. So a `fifo` between the two services puts the merged service's timers in order too.
- A merge never makes a new race, but it can make a hazard, and it can remove either.
- If it would leave messages crossing on a channel that's in order, it gets `error overtake` and changes nothing. Uncross them, or turn off each `fifo` that would carry over to that channel, and merge again.

A pair is *unflagged* if it was a race or a hazard just before the merge, and is neither just after it. With no such pair, the reply is `ok`. Otherwise it's one line, such as `ok unflagged 2: 5 6, 5 9`, which gives the number of pairs, and then the first ten at most. Each has its higher event first, and they're sorted by that event's row, and then the other's. Watchers get just the usual update. **Check each of these pairs,** since the real events may still be able to swap.

To rename a service, send `service NEW before OLD`, and then `merge OLD NEW`. That needs room for one more service. Here pay becomes payments:

```
> service payments before pay
ok
> merge pay payments
ok
```

## The protocol
The first line is `join NAME [picture|layout|races|off]`. After that, each line is a command. A PLACE is `SERVICE` for the bottom of its line, `before:ID` or `after:ID`.

| Command | What it does |
|-|-|
| `service NAME [before SERVICE]` | Adds a service's line |
| `drop SERVICE` | Removes a service that has no events |
| `merge SERVICE INTO` | Puts all of SERVICE's events on INTO's line, and removes SERVICE. If N pairs lose their warning, it replies `ok unflagged N: ID ID, ...` with the first ten |
| `step PLACE [LABEL]` | Adds a step, and replies `ok ID` |
| `arrow PLACE PLACE [LABEL]` | Adds a message, and replies `ok SEND RECEIVE` with the IDs of its ends |
| `move ID PLACE` | Moves an event along its line, or to another |
| `label ID [LABEL]` | Changes what an event is called |
| `remove ID` | Removes a step, or both ends of an arrow |
| `read ID DATA...`, `write ID DATA...` | Adds to what an event reads or writes |
| `clear ID DATA` | Says that it does neither |
| `hold ID on\|off` | Says whether a receive is held |
| `fifo FROM TO on\|off` | Says whether the channel from one service to another is in order |
| `why ID ID` | Replies `ok ordered CHAIN`, `ok race DATA...` or `ok unordered`. For a hazard, the chain is followed by `unless ID arrives early` |
| `picture`, `layout`, `races` | Shows that view |
| `watch VIEW`, `watch off` | Chooses what you're sent after each edit |
| `help`, `quit` | Lists the commands, or closes the connection |

Replies come in the order of their commands, and updates come only between them. Replies to lines that arrive together are sent together. **A script should read its replies before it hangs up,** or its last edits may be lost.

| The server sends | Meaning |
|-|-|
| `ok ...` | It's done, and an edit is on disk |
| `error CODE TEXT` | Nothing changed. CODE is `join`, `syntax`, `missing`, `exists`, `busy`, `itself`, `kind`, `cycle`, `overtake`, `quota` or `unsaved` |
| `error unsure TEXT` | The save went wrong, and the edit may or may not have been kept |
| `VIEW VERSION` or `help`, some lines, `end` | What you asked to see. VERSION counts the accepted edits |
| `update VIEW VERSION [NAME: COMMAND]`, some lines, `end` | The whole view that you're watching, with the latest edit and its author |
| `bye TEXT` | The server is closing the connection |

`picture` is for people, and `layout` is for programs. Its lines are `service NAME` from left to right, `event ID ROW SERVICE step|send|receive [LABEL]` from row 1 down, `arrow SEND RECEIVE`, `reads ID DATA...`, `writes ID DATA...`, `held ID` by row, `fifo FROM TO` in alphabetical order, `race ID ID DATA...` and `hazard ID ID DATA...`. Races and hazards are each sorted by the first event's row, and then the second's. `races` has just the `race` and `hazard` lines.

A diagram holds up to 32 services, 1,000 events, and 500 reads and writes. A name is 1 to 32 of `a-z 0-9 - _ .`, a label is at most 120 bytes, and a line is at most 1,024.

## What's proved, and what's tested
### Proved
These hold for every diagram that any edits can make.

Order and races:
- No event comes before itself.
- Every arrow has both its ends, and arrives on a lower row than it leaves.
- A race is found exactly when two unordered events touch the same data and at least one writes. Each pair is found once, with just the data that it races on, and no name twice.
- A chain is found exactly when one event comes before the other, and each of its links is in the diagram. So if one event writes what another uses, there's either a race or a chain, and never both.
- `why` answers for any two different events in the diagram. Its reply begins `ok ordered` if either comes before the other, `ok race` if they race, and `ok unordered` otherwise.
- In the picture, each arrow is given a lane to run down, from its send's row to its receive's. No two arrows have the same lane on the same row.

Hazards and their cures:
- A hazard is found exactly when the rule above says so. Each pair is found once, in order of rows, and no pair is both a hazard and a race.
- If two events touch the same data and at least one writes it, exactly one of these is true: they're found as a race, they're found as a hazard, or one waits for the other.
- `why` finds an early receive for every hazard and for no other pair, and it's the one that the rule names.
- `fifo` alone never cures a hazard between two receives that have different senders and write the same data. This is proved where the lower receive isn't held, and nor is any on the rows between them.
- No message overtakes another on a channel that's in order.
- `hold` and `fifo` change no event's row, and neither add nor remove a chain or a race.

Edits:
- An edit is accepted exactly when it's valid: all that it names is there, it keeps within the quotas, and it makes no cycle and no overtake. Also, a new service needs a new name, a dropped one has to be empty, a merge needs two different services, an event can't move next to itself, only a receive can be held, and `clear` needs something to clear.
- Cycles and overtakes are checked last. An edit that gets that far is refused as a cycle exactly when it would have an event come before itself, and the chain that's found is such a cycle. Otherwise, it's refused as an overtake exactly when it would leave two messages crossing on a channel that's in order.
- An accepted edit does what was asked, and a new or moved event is at the place that was named. Other events may change rows, but keep their order on each line. Nothing else about them changes, except their service in a merge.
- Only `fifo`, `drop` and `merge` change which channels are in order, and only for the channel or the services that they name.
- A refused edit leaves the diagram and its version as they were. An accepted one adds 1 to the version.
- No two events share an ID, and a removed event's ID is never used again.

Merges:
- A merge moves just SERVICE's events to INTO's line, and removes SERVICE. The other services keep their order.
- It adds and loses no event, and changes no event's ID, row, label, reads, writes or hold.
- If one event came before another, it still does after a merge, and any pair that races after a merge raced before it. Hazards may come or go.
- A merge finds exactly its unflagged pairs, each once and in order of rows. Its reply is `ok` if there are none, and otherwise begins `ok unflagged` and their number.
- A channel is in order after a merge exactly when one that became it was. So a message whose channel was in order is still on such a channel.

### Only tested
The proofs start at a command that has been parsed. Apart from the first words of the replies to `why` and `merge`, they stop before an answer is turned into text, and they don't cover connections or the disk. So a valid edit can still get `error unsaved` or `error unsure`.
- Reading commands, passing them to the proved code, choosing any error other than `cycle` or `overtake`, and writing out IDs, chains, races, hazards, the end of `why`'s reply, the pairs that a merge lists, the sends in `error overtake`, and views. 12,000 random edits of every kind are compared with a slow model, including ones that name what has been removed. So are the hazards in 160 diagrams that are crowded with cures, and every merge of two lines in 80 more.
- That the rules miss no real swap. 300 random diagrams are each played out 40 times, with messages that take any time to arrive, and every pair that swaps has to have been flagged.
- Drawing the picture. A test follows each arrow's strokes from its send to its receive, in all of the model's pictures, for any three arrows among three services, and in tangles of sixty.
- Which rows events on different lines get, beyond arrows pointing down. The random edits check that only a receive, and what has to follow it, is lowered past other events.
- Watchers end up with the same diagram, and never go back to an older one, even when five edit at once. Nobody sees an edit before it's saved.
- An edit that got `ok` survives a crash or a power failure, and so does the count of IDs. A merge is saved whole or not at all.
- A connection is closed for a stall or a late join, and not for slow typing.
- The largest diagram works over real sockets, with 20 watchers. So does one with over 120,000 hazards and every channel in order, whose views stay prompt, and whose services can all be merged into one. So does a relay of 250 messages, where one merge unflags over 60,000 pairs.
- A data folder from before `hold` and `fifo` opens unchanged, whether its server was stopped or killed.

### Checked at run time
- The proofs are about calls that finish. `why` and the searches for races and hazards are proved not to panic. Elsewhere, an index or a sum that isn't proved to be in range, such as the next ID, is checked as it runs.
- A diagram that's read from disk is checked: its arrows are whole and point down, its events' services exist, its IDs are below the next one, and it has no ID or service twice, nor a name twice in one event's reads or writes. It isn't checked again for overtakes.

## The files in src/
| File | What it's for |
|-|-|
| names, event, diagram | The diagram and its edits |
| chains | What "comes before" means, for the claims |
| edits, edit_lemmas | What each edit should do and when it's valid, for the claims |
| order, rows, races | Finding chains, assigning rows and finding races |
| channels, waits, hazards | Finding overtakes, what each event waits for, and hazards |
| warnings | Finding the races and hazards that a merge removes |
| protocol, refusal, queries | Commands and replies |
| views, picture, mirror | Showing the diagram, once for all clients |
| state, talk, main | What's saved, one connection, and starting up |
