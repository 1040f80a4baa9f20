# Reviews

## 2027-01-08, at d63f618
**No bug found.**

### What I tried
All of it was on the built server, over TCP.
- 40,000 random edits of every kind against a model of my own, with 300 kills and restarts among them. The replies, `layout`, races, hazards, `why` and the picture's marks all agreed.
- Odd text: services called `end`, `before`, `off` and `1`, labels that look like output, Unicode, control characters, CR LF and huge IDs. Labels, lines and quotas at their limits and just past them. The server's own output, sent back to it.
- Strangers, stalls, half-closed connections, and five engineers editing and merging at once through 30 stops and kills. No confirmed step or arrow was lost, and watchers agreed on every version.
- Four diagrams at the quotas, also merged down to one service. A view took under 0.1 s. README.md's figures for memory held, even with watchers that had stopped reading.
- Data files cut short, damaged or missing, a folder removed or replaced while in use, a folder behind a link, two servers on one folder, and writes that fail. Wherever data was lost, the server refused to start, refused the edit, or logged a warning.

### For the owner to decide
These follow the rules as they're written, but could hurt a user. The cases in 1 to 3 start on a new diagram with the services a, b, c and db.

1. **A merge can silence a race and leave no hazard.** After `arrow a db; step b timer; write 2 x; write 3 x`, `races` has `race 2 3 x`. After `merge b db`, it's empty, because the timer is now taken to follow the receive that happens to be drawn above it. README.md says to draw a timer as a message, but this one was flagged correctly until the merge. Should a merge say which warnings it removed?
2. **One early message can swap events on two lines, with no warning.** After `arrow a db; arrow b db; arrow db c; write 2 x; read 6 x`, `races` is empty, and `why 2 6` is `ok ordered 2@db -> 5@db -> 6@c`, with no `unless`. But if 4 arrives early, db sends 5 before it has written x. Hazards are only between events on one line, which isn't one of the "two limits" in README.md. Should it be flagged, or named as a third?
3. **`fifo` clears a hazard even if the two sends could swap.** After `arrow a c; arrow c db; arrow b c; arrow c db; write 4 x; write 8 x`, `races` has `hazard 4 8 x`. After `fifo c db on`, it's empty. But if 6 arrives early, c sends 7 before 3, and the channel delivers the writes swapped.
4. **A long paste is much slower while anyone is watching.** 500 arrows and 500 writes took 1.4 s alone, and 31 s with five watchers.
5. **A script that hangs up without reading can lose most of its edits.** Of 2,000 lines of `label 1 x`, about 820 were kept. README.md warns only that its "last edits" may be lost.

The open question in NOTES.md still stands: `arrow a db; arrow b before:2; fifo a db on; merge a b` gets `error overtake`, as it says.
