# Shared sequence diagram
This is a TCP server on which several engineers draw one sequence diagram together, to find ordering bugs in a design before they build it. Each service is a vertical line, and each message is an arrow. The engineers say where data is read and written, and the server warns them of any two uses that could race, or could swap if a message arrived early. Everyone who is watching gets the new diagram as it changes.

## Running it
Build the server and start it. It saves the diagram in the `--data` folder, which it creates.

```sh
stet build
tmp/main --listen 127.0.0.1:7070 --data data
```

Then connect from another terminal, with `nc` or anything else that sends lines over TCP.

```sh
nc 127.0.0.1 7070
```

There are no accounts, so anyone who can reach the port may edit.

## A first diagram
In these examples, `>` marks what Ann types. She joins with `off` to keep them short. With just `join ann`, she'd be sent the picture whenever anyone edits. **Each example starts on an empty diagram.** To get one, stop the server with Ctrl-C, and start it again with a new `--data` folder.

Here orders calls stock and pay at once, so they race on the total. Ann mends that by having orders wait for stock's reply.

```
> join ann off
ok
> service orders
ok
> service stock
ok
> service pay
ok
> arrow orders stock reserve
ok 1 2
> arrow orders pay charge
ok 3 4
> write 2 total
ok
> read 4 total
ok
> picture
picture 7
   orders    stock     pay
1  ●──╮      │         │         reserve
2  │  ╰─────>✗         │         (from 1) [writes total] RACE
3  ●────────────╮      │         charge
4  │         │  ╰─────>✗         (from 3) [reads total] RACE
✗ 2 and 4 race on total
end
> arrow after:2 before:3 reserved
ok 5 6
> why 2 4
ok ordered 2@stock -> 5@stock -> 6@orders -> 3@orders -> 4@pay
> move 6 before:1
error cycle an event would come before itself: 6@orders -> 1@orders -> 2@stock -> 5@stock -> 6@orders
> quit
ok
```

An *event* is a step, or either end of an arrow, and the number beside it is its ID. An ID is never used again, so an edit that names an event that someone has just removed is refused.

One event *comes before* another if a *chain* leads there, going down services' lines and along arrows. Just being on a higher row doesn't count. Two events *race* if neither comes before the other, they touch the same data, and at least one writes it.

## Hazards
If one event comes before another, they don't race. But they could still swap, if one message arrived earlier than it's drawn, or another later. That's a *hazard*. Here nothing makes pay's message wait for stock's:

```
> join ann off
ok
> service stock
ok
> service pay
ok
> service db
ok
> arrow stock db reserved
ok 1 2
> arrow pay db paid
ok 3 4
> write 2 status
ok
> write 4 status
ok
> picture
picture 7
   stock     pay       db
1  ●────────────╮      │         reserved
2  │         │  ╰─────>!         (from 1) [writes status] HAZARD
3  │         ●──╮      │         paid
4  │         │  ╰─────>!         (from 3) [writes status] HAZARD
no races
! 2 and 4 could swap on status
end
> why 2 4
ok ordered 2@db -> 4@db unless 4 arrives early
> hold 4 on
ok
> races
races 8
end
```

There are two cures, and both are off at first:
- `hold` says that a receive is *held*: its service keeps that message waiting until everything above it is done. The picture shows `(from 3, held)`.
- `fifo` says that a *channel*, which is all the messages from one service to another or to itself, is *in order*: they're handled in the order sent. The picture ends with `in order: stock -> db`. An edit that would have one of them overtake another gets `error overtake`, unless there's another reason to refuse it. Dropping a service forgets its channels.

### The rule
An event's *trigger* is the nearest receive at or above it on its line. An event *waits for* just these:
- A receive waits for its send.
- A step or a send waits for the event just above it on its line.
- A held receive waits for everything above it on its line.
- On a channel that's in order, if one message's send waits for another's, its receive waits for every event whose trigger is the other's receive. So `fifo` is no cure while the sends can swap.
- An event also waits for whatever those wait for.

A and B, on any lines, are a hazard exactly when they touch the same data, at least one writes it, and A comes before B, but B doesn't wait for A. An event in a hazard is drawn `!`, or `✗` if it also races.

For a hazard, `why` ends `unless ID arrives early`. Of the receives on any chain from A to B, ID is the lowest in the picture that isn't held, doesn't wait for A, and whose send doesn't come after A. It may not be on the chain that's shown, and holding it may leave the hazard with another cause.

The rule has these limits:
- It errs toward warning. An unheld reply doesn't wait for the caller's steps after its request, even if your service would always finish them first. If it would, hold the reply.
- It knows only what's drawn, so it doesn't allow for a message that's lost or delivered twice.
- A step or a send is taken to follow whatever is just above it. So a timer that's drawn as a step can't be seen to fire early.
- `hold` with `fifo` can describe a design that gets stuck, and nothing warns of it.

Here is such a design. If b's message reaches c before a's, c's two sends swap. Then 8's message is at the front of its channel while it's held for 4, whose message is behind it.

```
> join ann off
ok
> service a
ok
> service b
ok
> service c
ok
> service db
ok
> arrow a c
ok 1 2
> arrow c db
ok 3 4
> arrow b c
ok 5 6
> arrow c db
ok 7 8
> write 4 x
ok
> write 8 x
ok
> fifo c db on
ok
> hold 8 on
ok
> races
races 12
end
```

### Timers
Draw a timer as a service's message to itself. **Its send goes where the timer is set, and its receive where it fires.** Here db sets a timer and then waits for a's message. `arrow db db` puts both ends at the bottom, as if the timer were set after 2, so the hazard shows only once the send is moved up:

```
> join ann off
ok
> service a
ok
> service db
ok
> arrow a db
ok 1 2
> arrow db db timer
ok 3 4
> write 2 x
ok
> write 4 x
ok
> races
races 6
end
> move 3 before:2
ok
> races
races 7
hazard 2 4 x
end
```

## Merging and renaming
`merge SERVICE INTO` makes two services one, in a single edit. All of SERVICE's events go on INTO's line, and SERVICE is removed, so its name is free again.
- Every event keeps its row, so the lines interleave just as they're drawn. A message between the two becomes one from INTO to itself.
- A merge can change an event's trigger, since a receive from the other line may now be the nearest above it.
- `fifo` settings carry over, with INTO in place of SERVICE at either end. Where several channels become one, it's in order if any of them was. So a `fifo` between the two services puts the merged service's timers in order too.
- A merge never makes a new race, but it can make a hazard, and it can remove either.
- If it would leave messages crossing on a channel that's in order, it gets `error overtake` and changes nothing. Uncross them, or turn off each `fifo` that would carry over to that channel, and merge again.

A pair is *unflagged* if it was a race or a hazard just before the merge, and is neither just after it. With no such pair, the reply is `ok`. Otherwise it's one line, such as `ok unflagged 2: 5 6, 5 9`, which gives the number of pairs, and then the first ten at most. Each has its higher event first, and they're sorted by that event's row, and then the other's. Watchers get just the usual update. **Check each of these pairs,** since the real events may still be able to swap.

To rename a service, send `service NEW before OLD`, and then `merge OLD NEW`. That needs room for one more service. Here pay becomes payments:

```
> join ann off
ok
> service orders
ok
> service pay
ok
> arrow orders pay charge
ok 1 2
> service payments before pay
ok
> merge pay payments
ok
> picture
picture 5
   orders    payments
1  ●──╮      │         charge
2  │  ╰─────>●         (from 1)
no races
end
```

## The protocol
The first line is `join NAME [picture|layout|races|off]`. After that, each line is a command. A PLACE is `SERVICE` for the bottom of its line, `before:ID` or `after:ID`.

| Command | What it does |
|-|-|
| `service NAME [before SERVICE]` | Adds a service's line |
| `drop SERVICE` | Removes a service that has no events |
| `merge SERVICE INTO` | Puts all of SERVICE's events on INTO's line, and removes SERVICE. If N pairs lose their warning, it replies `ok unflagged N: ID ID, ...` with the first ten |
| `step PLACE [LABEL]` | Adds a step, and replies `ok ID` |
| `arrow PLACE PLACE [LABEL]` | Adds a message, and replies `ok SEND RECEIVE` with the IDs of its ends |
| `move ID PLACE` | Moves an event along its line, or to another |
| `label ID [LABEL]` | Changes what an event is called |
| `remove ID` | Removes a step, or both ends of an arrow |
| `read ID DATA...`, `write ID DATA...` | Adds to what an event reads or writes |
| `clear ID DATA` | Says that it does neither |
| `hold ID on\|off` | Says whether a receive is held |
| `fifo FROM TO on\|off` | Says whether the channel from one service to another is in order |
| `why ID ID` | Replies `ok ordered CHAIN`, `ok race DATA...` or `ok unordered`. For a hazard, the chain is followed by `unless ID arrives early` |
| `picture`, `layout`, `races` | Shows that view |
| `watch VIEW`, `watch off` | Chooses what you're sent after each edit |
| `help`, `quit` | Lists the commands, or closes the connection |

Replies come in the order of their commands, and updates come only between them. Replies to lines that arrive together are sent together, so a crash during a paste can leave many edits saved but unconfirmed.

**A script should read all its replies before it hangs up.** Any edit whose reply wasn't read may be lost: a script that sent 2,000 edits and hung up kept 818.

| The server sends | Meaning |
|-|-|
| `ok ...` | It's done, and an edit is on disk |
| `error CODE TEXT` | Nothing changed. CODE is `join`, `syntax`, `missing`, `exists`, `busy`, `itself`, `kind`, `cycle`, `overtake`, `quota` or `unsaved` |
| `error unsure TEXT` | The save went wrong, and the edit may or may not have been kept |
| `VIEW VERSION` or `help`, some lines, `end` | What you asked to see. VERSION counts the accepted edits |
| `update VIEW VERSION [NAME: COMMAND]`, some lines, `end` | The whole view that you're watching, with the latest edit and its author |
| `bye TEXT` | The server is closing the connection |

`picture` is for people, and `layout` is for programs. Its lines are `service NAME` from left to right, `event ID ROW SERVICE step|send|receive [LABEL]` from row 1 down, `arrow SEND RECEIVE`, `reads ID DATA...`, `writes ID DATA...`, `held ID` by row, `fifo FROM TO` in alphabetical order, `race ID ID DATA...` and `hazard ID ID DATA...`. Races and hazards are each sorted by the first event's row, and then the second's. `races` has just the `race` and `hazard` lines.

A diagram holds up to 32 services, 1,000 events, and 500 reads and writes. A name is 1 to 32 of `a-z 0-9 - _ .`, a label is at most 120 bytes, and a line is at most 1,024.

## Looking after a server
If the server runs under a memory limit, allow 24 MB for each connection, or later ones are told that the server is full. A diagram at the quotas needs a limit of about 170 MB or more, or a connection that asks for a view may be reset.

Data folders from before `hold` and `fifo` still open, but an older server won't open one that uses them.

## What's proved, and what's only tested
### Proved
You can rely on these for every diagram that any edits can make. They're about the answers that the server works out. Writing those out and sending them to you is only tested.

1. **The diagram makes sense.** No event comes before itself. Every arrow has both its ends, and arrives on a lower row than it leaves. No message overtakes another on a channel that's in order.
2. **Races and hazards are found exactly as they're defined above.** If two events touch the same data and at least one writes it, exactly one of these is true: they're found as a race, they're found as a hazard, or one waits for the other.
3. **`why` finds a chain exactly when there is one,** and each of its links is in the diagram. For a hazard, and for no other pair, it finds the early receive that the rule names.
4. **An edit does just what was asked, or is refused and changes nothing.** Other events may change rows, but they keep their order on each line.
5. **A merge loses no event and makes no new race,** and its reply counts exactly the pairs that lost their warning.

These details are proved too:
- **Which edits are accepted.** All that an edit names has to be there, and it has to keep within the quotas. A new service needs a new name, a dropped one has to be empty, a merge needs two different services, an event can't move next to itself, only a receive can be held, and `clear` needs something to clear. An edit that passes all that is refused as a cycle if it would make one, or else as an overtake if it would make one. Otherwise it's accepted.
- **What edits keep.** An accepted edit adds 1 to the version, and no ID is ever used twice. `hold` and `fifo` change no row, chain or race. A merge changes nothing about an event but its service, and a channel is in order after it exactly when one that became it was.
- **Answers.** Each race, hazard or unflagged pair is found once, in order of rows. `why` answers for any two different events, and begins with the right one of `ok ordered`, `ok race` and `ok unordered`. In the picture, each arrow is given a lane to run down, which no other has on the same row.

### Only tested
The proofs start at a command that has been parsed. Apart from the first words of the replies to `why` and `merge`, they stop before an answer is turned into text. They don't cover connections or the disk, so a valid edit can still get `error unsaved` or `error unsure`. Tests check the following:
- Commands are read and passed to the proved code correctly, a refusal has the right error, and replies and views are written out correctly. For this, 12,000 random edits of every kind are compared with a slow model. So are the hazards in 160 diagrams that are crowded with cures, and every merge of two lines in 80 more.
- The rules miss no real swap. Each of 300 random diagrams is played out 40 times, with messages that take any time to arrive, and every pair that swaps has to have been flagged.
- Each arrow's strokes lead from its send to its receive. They're followed in all of the model's pictures, for any three arrows among three services, and in tangles of sixty.
- When rows are assigned, only a receive, and what has to follow it, is lowered past other events.
- Watchers end up with the same diagram, and never go back to an older one, even when five edit at once. Nobody sees an edit before it's saved.
- An edit that got `ok` survives a crash or a power failure, and so does the count of IDs. A merge is saved whole or not at all.
- A connection is closed for a stall or a late join, and not for slow typing.
- The largest diagram works over real sockets, with 20 watchers. So does one with over 120,000 hazards and every channel in order, whose views stay prompt, and whose services can all be merged into one. So does a relay of 250 messages, where one merge unflags over 60,000 pairs.
- A data folder from before `hold` and `fifo` opens unchanged, whether its server was stopped or killed.
- Each of Ann's sessions on this page gets the replies that are shown.

### Checked at run time
- The proofs are about calls that finish. `why` and the searches for races and hazards are proved not to panic. Elsewhere, an index or a sum that isn't proved to be in range, such as the next ID, is checked as it runs.
- A diagram that's read from disk is checked: its arrows are whole and point down, its events' services exist, its IDs are below the next one, and it has no ID or service twice, nor a name twice in one event's reads or writes. It isn't checked again for overtakes.

## The files
| In src/ | What it's for |
|-|-|
| names, event, diagram | The diagram and its edits |
| chains | What "comes before" means, for the claims |
| edits, edit_lemmas | What each edit should do and when it's valid, for the claims |
| order, rows, channels | Finding chains, assigning rows and finding overtakes |
| pairs | What races and hazards have in common |
| races, waits, hazards | Finding races, what each event waits for, and hazards |
| warnings | Finding the races and hazards that a merge removes |
| protocol, refusal | Reading commands, and wording errors |
| changes, queries | Answering edits, and answering `why` and `help` |
| views, picture, mirror | Showing the diagram, once for all clients |
| state, talk, main | What's saved, one connection, and starting up |

Most tests are in a .tests file named after their module, and those of each edit and its reply are in diagram.tests. These files have wider jobs:

| Tests | What they're for |
|-|-|
| helpers.tests | Running commands with no server |
| model.tests | The slow model, which calls none of the real code |
| random_edits.tests | Picking random edits |
| comparing.tests, tracing.tests | Checking views and replies against the model, and following a picture's arrows |
| state.tests | The tests that put those together |
| playing.tests | Playing diagrams out, without the rules for races and hazards |
| main.tests | Running the real server on a simulated network, disk and clock |
| The scripts in test/ | Running the built server on the largest diagrams and on old data folders |
