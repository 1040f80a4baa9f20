# Shared sequence diagram
A TCP server where engineers draw messages between services together, and see which events could race. It works out which events must come before which, assigns rows, and sends everyone the new diagram after each edit.

```sh
stet build
tmp/main --listen 127.0.0.1:7070 --data data
```

The diagram is saved in the `--data` folder. There are no accounts, so anyone who can reach the port may edit.

## A session
Connect with anything that sends lines over TCP, such as `nc`. Here `>` marks what Ann types. She joins with `off` to keep this short. With just `join ann`, she'd be sent the picture whenever anyone edits.

```
> join ann off
ok
> service orders
ok
> service stock
ok
> service pay
ok
> arrow orders stock reserve
ok 1 2
> arrow orders pay charge
ok 3 4
> write 2 total
ok
> read 4 total
ok
> picture
picture 7
   orders    stock     pay
1  ●──╮      │         │         reserve
2  │  ╰─────>✗         │         (from 1) [writes total] RACE
3  ●────────────╮      │         charge
4  │         │  ╰─────>✗         (from 3) [reads total] RACE
✗ 2 and 4 race on total
end
> arrow after:2 before:3 reserved
ok 5 6
> why 2 4
ok ordered 2@stock -> 5@stock -> 6@orders -> 3@orders -> 4@pay
> move 6 before:1
error cycle an event would come before itself: 6@orders -> 1@orders -> 2@stock -> 5@stock -> 6@orders
> quit
ok
```

An *event* is a step, or either end of an arrow, and the number beside it is its ID. One event *comes before* another if a *chain* leads there, going down services' lines and along arrows. Just being on a higher row doesn't count.

## The protocol
The first line is `join NAME [picture|layout|races|off]`. After that, each line is a command. A PLACE is `SERVICE` for the bottom of its line, `before:ID` or `after:ID`.

| Command | What it does |
|-|-|
| `service NAME [before SERVICE]` | Adds a service's line |
| `drop SERVICE` | Removes a service that has no events |
| `step PLACE [LABEL]` | Adds a step, and replies `ok ID` |
| `arrow PLACE PLACE [LABEL]` | Adds a message, and replies `ok SEND RECEIVE` with the IDs of its ends |
| `move ID PLACE` | Moves an event along its line, or to another |
| `label ID [LABEL]` | Changes what an event is called |
| `remove ID` | Removes a step, or both ends of an arrow |
| `read ID DATA...`, `write ID DATA...` | Adds to what an event reads or writes |
| `clear ID DATA` | Says that it does neither |
| `why ID ID` | Replies `ok ordered CHAIN`, `ok race DATA...` or `ok unordered` |
| `picture`, `layout`, `races` | Shows that view |
| `watch VIEW`, `watch off` | Chooses what you're sent after each edit |
| `help`, `quit` | Lists the commands, or closes the connection |

Replies come in the order of their commands, and updates come only between them.

| The server sends | Meaning |
|-|-|
| `ok ...` | It's done, and an edit is on disk |
| `error CODE TEXT` | Nothing changed. CODE is `join`, `syntax`, `missing`, `exists`, `busy`, `itself`, `cycle`, `quota` or `unsaved` |
| `error unsure TEXT` | The save went wrong, and the edit may or may not have been kept |
| `VIEW VERSION` or `help`, some lines, `end` | What you asked to see. VERSION counts the accepted edits |
| `update VIEW VERSION [NAME: COMMAND]`, some lines, `end` | The whole view that you're watching, with the latest edit and its author |
| `bye TEXT` | The server is closing the connection |

`picture` is for people, and `layout` is for programs. Its lines are `service NAME` from left to right, `event ID ROW SERVICE step|send|receive [LABEL]` from row 1 down, `arrow SEND RECEIVE`, `reads ID DATA...`, `writes ID DATA...` and `race ID ID DATA...`. `races` has just the `race` lines.

A diagram holds up to 32 services, 1,000 events, and 500 reads and writes. A name is 1 to 32 of `a-z 0-9 - _ .`, a label is at most 120 bytes, and a line is at most 1,024.

## What's proved, and what's tested
Proved, for every diagram that any edits can make:
- No event comes before itself.
- Every arrow has both its ends, and arrives on a lower row than it leaves.
- A race is found exactly when two unordered events touch the same data and at least one writes.
- A chain is found exactly when one event comes before the other, and each of its links is in the diagram. So if one event writes what another uses, there's either a race or a chain, and never both.
- Assigning rows never loses or changes an event, or reorders a service's line. It only refuses when the edit really makes a cycle.
- A refused edit leaves the diagram as it was.

Only tested:
- Reading commands, putting an event where it was asked for, and turning the rows, races and chains into replies and pictures. Thousands of random edits are compared with a slow model.
- Watchers end up with the same diagram, and never go back to an older one, even when five edit at once.
- An edit that got `ok` survives a crash or a power failure.
- The largest diagram works over real sockets, with 20 watchers.

The proofs are about calls that finish. An index or a sum that isn't proved to be in range is checked at run time.

## The files in src/
| File | What it's for |
|-|-|
| names, event, diagram | The diagram and its edits |
| chains | What "comes before" means, for the claims |
| order, rows, races | Finding chains, assigning rows and finding races |
| protocol, refusal, queries | Commands and replies |
| views, picture, mirror | Showing the diagram, once for all clients |
| state, talk, main | What's saved, one connection, and starting up |
