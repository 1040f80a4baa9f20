# Shared sequence diagram
A TCP server where engineers draw messages between services together, and see which events could race. It works out which events must come before which, assigns rows, and sends everyone the new diagram after each edit.

```sh
stet build
tmp/main --listen 127.0.0.1:7070 --data data
```

The diagram is saved in the `--data` folder. There are no accounts, so anyone who can reach the port may edit. Under a memory limit, allow 24 MB for each connection, or later ones are told that the server is full.

## A session
Connect with anything that sends lines over TCP, such as `nc`. Here `>` marks what Ann types. She joins with `off` to keep this short. With just `join ann`, she'd be sent the picture whenever anyone edits.

```
> join ann off
ok
> service orders
ok
> service stock
ok
> service pay
ok
> arrow orders stock reserve
ok 1 2
> arrow orders pay charge
ok 3 4
> write 2 total
ok
> read 4 total
ok
> picture
picture 7
   orders    stock     pay
1  ●──╮      │         │         reserve
2  │  ╰─────>✗         │         (from 1) [writes total] RACE
3  ●────────────╮      │         charge
4  │         │  ╰─────>✗         (from 3) [reads total] RACE
✗ 2 and 4 race on total
end
> arrow after:2 before:3 reserved
ok 5 6
> why 2 4
ok ordered 2@stock -> 5@stock -> 6@orders -> 3@orders -> 4@pay
> move 6 before:1
error cycle an event would come before itself: 6@orders -> 1@orders -> 2@stock -> 5@stock -> 6@orders
> quit
ok
```

An *event* is a step, or either end of an arrow, and the number beside it is its ID. One event *comes before* another if a *chain* leads there, going down services' lines and along arrows. Just being on a higher row doesn't count.

## The protocol
The first line is `join NAME [picture|layout|races|off]`. After that, each line is a command. A PLACE is `SERVICE` for the bottom of its line, `before:ID` or `after:ID`.

| Command | What it does |
|-|-|
| `service NAME [before SERVICE]` | Adds a service's line |
| `drop SERVICE` | Removes a service that has no events |
| `step PLACE [LABEL]` | Adds a step, and replies `ok ID` |
| `arrow PLACE PLACE [LABEL]` | Adds a message, and replies `ok SEND RECEIVE` with the IDs of its ends |
| `move ID PLACE` | Moves an event along its line, or to another |
| `label ID [LABEL]` | Changes what an event is called |
| `remove ID` | Removes a step, or both ends of an arrow |
| `read ID DATA...`, `write ID DATA...` | Adds to what an event reads or writes |
| `clear ID DATA` | Says that it does neither |
| `why ID ID` | Replies `ok ordered CHAIN`, `ok race DATA...` or `ok unordered` |
| `picture`, `layout`, `races` | Shows that view |
| `watch VIEW`, `watch off` | Chooses what you're sent after each edit |
| `help`, `quit` | Lists the commands, or closes the connection |

Replies come in the order of their commands, and updates come only between them.

| The server sends | Meaning |
|-|-|
| `ok ...` | It's done, and an edit is on disk |
| `error CODE TEXT` | Nothing changed. CODE is `join`, `syntax`, `missing`, `exists`, `busy`, `itself`, `cycle`, `quota` or `unsaved` |
| `error unsure TEXT` | The save went wrong, and the edit may or may not have been kept |
| `VIEW VERSION` or `help`, some lines, `end` | What you asked to see. VERSION counts the accepted edits |
| `update VIEW VERSION [NAME: COMMAND]`, some lines, `end` | The whole view that you're watching, with the latest edit and its author |
| `bye TEXT` | The server is closing the connection |

`picture` is for people, and `layout` is for programs. Its lines are `service NAME` from left to right, `event ID ROW SERVICE step|send|receive [LABEL]` from row 1 down, `arrow SEND RECEIVE`, `reads ID DATA...`, `writes ID DATA...` and `race ID ID DATA...`. `races` has just the `race` lines.

A diagram holds up to 32 services, 1,000 events, and 500 reads and writes. A name is 1 to 32 of `a-z 0-9 - _ .`, a label is at most 120 bytes, and a line is at most 1,024.

## What's proved, and what's tested
### Proved
These hold for every diagram that any edits can make.

Order and races:
- No event comes before itself.
- Every arrow has both its ends, and arrives on a lower row than it leaves.
- A race is found exactly when two unordered events touch the same data and at least one writes. Each pair is found once, with just the data that it races on, and no name twice.
- A chain is found exactly when one event comes before the other, and each of its links is in the diagram. So if one event writes what another uses, there's either a race or a chain, and never both.
- `why` answers for any two different events in the diagram. Its reply begins `ok ordered` if either comes before the other, `ok race` if they race, and `ok unordered` otherwise.
- For the picture, each arrow is given a lane from its send's row to its own receive's, which no other arrow has on those rows.

Edits:
- An edit is accepted exactly when it's valid: all that it names is there, it keeps within the quotas, and it makes no cycle. Also, a new service needs a new name, a dropped one has to be empty, an event can't move next to itself, and `clear` needs something to clear.
- An edit is refused as a cycle exactly when it's otherwise valid, and making it would have an event come before itself. The chain that's found is such a cycle.
- An accepted edit does what was asked and nothing else. A new or moved event is at the place that was named. Every other event keeps its ID, service, label, reads and writes, and its order on its line, though its row may change.
- A refused edit leaves the diagram and its version as they were. An accepted one adds 1 to the version.
- No two events share an ID, and a removed event's ID is never used again.

### Only tested
The proofs start at a command that has been parsed. Apart from the first words of `why`'s reply, they stop before an answer is turned into text, and they don't cover connections or the disk.
- Reading commands, choosing any error other than `cycle`, and writing out IDs, chains, races and views. 8,500 random edits of every kind are compared with a slow model, including ones that name what has been removed.
- Drawing the picture. A test follows each arrow's strokes from its send to its receive, in all of the model's pictures, for any three arrows among three services, and in tangles of sixty.
- Which rows events on different lines get, beyond arrows pointing down. The random edits check that an event is only lowered past another when it has to be.
- Watchers end up with the same diagram, and never go back to an older one, even when five edit at once. Nobody sees an edit before it's saved.
- An edit that got `ok` survives a crash or a power failure, and so does the count of IDs.
- A connection is closed for a stall or a late join, and not for slow typing.
- The largest diagram works over real sockets, with 20 watchers.

### Checked at run time
- The proofs are about calls that finish. `why` and the search for races are proved not to panic. Elsewhere, an index or a sum that isn't proved to be in range, such as the next ID, is checked as it runs.
- A diagram that's read from disk is checked: its arrows are whole and point down, its events' services exist, its IDs are below the next one, and it has no ID or service twice, nor a name twice in one event's reads or writes.

## The files in src/
| File | What it's for |
|-|-|
| names, event, diagram | The diagram and its edits |
| chains | What "comes before" means, for the claims |
| edits, edit_lemmas | What each edit should do and when it's valid, for the claims |
| order, rows, races | Finding chains, assigning rows and finding races |
| protocol, refusal, queries | Commands and replies |
| views, picture, mirror | Showing the diagram, once for all clients |
| state, talk, main | What's saved, one connection, and starting up |
