# Notes

## Open questions
- **Who may join?** SPEC.md has no accounts, so anyone who can reach the port may read and edit, under any name, and there's no undo. So listen only on this machine or a trusted network.
- **Is there more than one diagram?** SPEC.md speaks of one, so a server has one. For another, run a second server with its own data folder.
- **Does a service do one thing at a time?** It's taken to, so two events on the same line never race. That goes for two receives as well, even if their messages could really arrive in either order. Draw a service's concurrent workers as separate services.
- **Do messages between two services arrive in the order they were sent?** That isn't assumed, so arrows may cross.
- **Should each edit in a paste be confirmed at once?** Replies to lines that arrive together are sent together, so a crash can leave hundreds of edits saved but unconfirmed. Confirming each would leave just one in doubt. But a script that hangs up without reading would then lose almost all of its edits, where now it loses only the end of a long paste.

## Rules that must always hold
1. No combination of accepted edits makes an event come before itself.
2. A race is flagged exactly when two unordered events touch the same data and at least one writes.
3. Every arrow arrives on a lower row than it leaves.
4. The chain that I'm shown for two events is really in the diagram, and if there is one I'm shown one.
5. An edit does what I asked and nothing else. Assigning rows never reorders a service's line, and a refused edit changes nothing.
6. Everyone who is watching ends up seeing the same diagram, and it never goes back to an older one.
7. An edit that I was told is `ok` is still there after a crash.

## Other rules
- Edits take effect one at a time, in the order that the server gets to them. Of two that together make a cycle, the later is refused.
- An ID is never used again, so an edit that names an event that someone has just removed is refused.
- Each event has a row to itself. If an arrow would point up, its receive is lowered to just below its send, along with what has to follow it.
- A service may send to itself. If both ends name the same gap, the send is first.
- Either end of an arrow may read and write, like a step. An arrow's label belongs to its send.
- Names are put in lower case, so `Stock` and `stock` are the same data. Two engineers may join under one name.
- A pair that races is listed once, with the higher event first and all the data that it races on.
- `why` takes its events in either order. Its chain may not be the shortest.
- A line has to be UTF-8, with no control characters, not even tabs. After joining, a blank line gets no reply. A run of spaces in a label becomes one.
- A watcher is sent its view as soon as it starts watching. If it falls behind, it skips to the newest version.
- A connection is closed if it doesn't begin with `join` within a minute, sends a line that's too long, stalls for 30 seconds partway through one, or leaves the server unable to send for a minute. An engineer who has joined may stay silent between lines for any time, and may take any time over a line that doesn't stall.
