# Reviews

## 2027-01-08, at d63f618
**No bug found.**

### What I tried
All of it was on the built server, over TCP.
- 40,000 random edits of every kind against a model of my own, with 300 kills and restarts among them. The replies, `layout`, races, hazards, `why` and the picture's marks all agreed.
- Odd text: services called `end`, `before`, `off` and `1`, labels that look like output, Unicode, control characters, CR LF and huge IDs. Labels, lines and quotas at their limits and just past them. The server's own output, sent back to it.
- Strangers, stalls, half-closed connections, and five engineers editing and merging at once through 30 stops and kills. No confirmed step or arrow was lost, and watchers agreed on every version.
- Four diagrams at the quotas, also merged down to one service. A view took under 0.1 s. README.md's figures for memory held, even with watchers that had stopped reading.
- Data files cut short, damaged or missing, a folder removed or replaced while in use, a folder behind a link, two servers on one folder, and writes that fail. Wherever data was lost, the server refused to start, refused the edit, or logged a warning.

### For the owner to decide
These follow the rules as they're written, but could hurt a user. The cases in 1 to 3 start on a new diagram with the services a, b, c and db.

1. **A merge can silence a race and leave no hazard.** After `arrow a db; step b timer; write 2 x; write 3 x`, `races` has `race 2 3 x`. After `merge b db`, it's empty, because the timer is now taken to follow the receive that happens to be drawn above it. README.md says to draw a timer as a message, but this one was flagged correctly until the merge. Should a merge say which warnings it removed?
2. **One early message can swap events on two lines, with no warning.** After `arrow a db; arrow b db; arrow db c; write 2 x; read 6 x`, `races` is empty, and `why 2 6` is `ok ordered 2@db -> 5@db -> 6@c`, with no `unless`. But if 4 arrives early, db sends 5 before it has written x. Hazards are only between events on one line, which isn't one of the "two limits" in README.md. Should it be flagged, or named as a third?
3. **`fifo` clears a hazard even if the two sends could swap.** After `arrow a c; arrow c db; arrow b c; arrow c db; write 4 x; write 8 x`, `races` has `hazard 4 8 x`. After `fifo c db on`, it's empty. But if 6 arrives early, c sends 7 before 3, and the channel delivers the writes swapped.
4. **A long paste is much slower while anyone is watching.** 500 arrows and 500 writes took 1.4 s alone, and 31 s with five watchers.
5. **A script that hangs up without reading can lose most of its edits.** Of 2,000 lines of `label 1 x`, about 820 were kept. README.md warns only that its "last edits" may be lost.

The open question in NOTES.md still stands: `arrow a db; arrow b before:2; fifo a db on; merge a b` gets `error overtake`, as it says.

## 2027-01-08, at 6341ba4
**No bug found.** This review looked where the one above didn't.

### What I tried
All of it was on the built server, over TCP.
- Going back to the servers from before `hold` and before `merge`, and forward again, after stops and kills. Each kept everything or refused to start, so none could add an overtake to a saved diagram.
- Five engineers adding the same service at once, 4,500 times, while writes failed on and off. No reply or update told of an edit that wasn't kept, and saving resumed by itself.
- 60 kills during edits to a diagram of 1,000 events, more during startup, and copies of the folder while in use. No confirmed edit was lost. A data folder with other files in it, and one inside another.
- Watchers on slow links who send commands during others' edits, a reader that took two minutes over one picture, and a server paused for 70 s partway through a line.
- Floods of 125,000 `why`s, 20,000 refused edits and 500,000 bad lines. Another engineer never waited more than 0.01 s.
- 30,000 edits to a diagram of 1,000 events, and 12,000 connections that were dropped or reset. Memory, disk use and open files didn't grow.
- Too few file descriptors, SIGINT, SIGHUP, IPv6, a port in use, a 9 MB picture (0.24 s), and README.md's sessions, line for line.

### For the owner to decide
These follow the rules as they're written, but could hurt a user. Each starts on a new diagram with the services a, b, c and db. The five points above are still open.

1. **One slow message is enough for a swap that isn't flagged.** After `arrow a db; arrow b db; arrow db c; arrow c db; write 2 x; write 8 x`, `races` is empty, and `why 2 8` is `ok ordered 2@db -> 8@db`. But if a's message is slow, db handles b's, calls c, and writes x at 8 before 2. README.md counts that as "two early messages", which sounds much rarer than one late one. Should it be flagged, or the limit be put that way?
2. **A merge can silence a race even with no timer.** This widens point 1 above. After `arrow a db; arrow c b; step db; step b; write 5 x; write 6 x`, `races` has `race 5 6 x`. After `merge b db`, it's empty, though the messages that lead to 5 and 6 can still come in either order. The rows interleave, so 5's trigger changes from 2 to 4. Should a merge say when it changes a trigger?
3. **A merge can put a service's timers in order.** Timers are messages to oneself, so they're on the channel that a `fifo` between the two services becomes. After `arrow b b; arrow before:2 b; write 2 x; write 4 x; fifo a b on`, `races` has `hazard 2 4 x`. After `merge a b`, it's empty, though a has no events and the timers can still fire in either order. If they cross, as after `arrow b b; arrow before:2 before:2; fifo a b on`, the merge gets `error overtake`, which bears on the open question in NOTES.md.
4. **A timer drawn the obvious way is no better than a step.** After `arrow a db; arrow db db timer; write 2 x; write 4 x`, `races` is empty, because the timer is taken to be set after 2. After `move 3 before:2`, it has `hazard 2 4 x`. Should README.md say that the send goes where the timer is set, and not where it fires?
