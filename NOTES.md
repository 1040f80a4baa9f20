# Notes

## Open questions
- **Who may join?** SPEC.md has no accounts, so anyone who can reach the port may read and edit, under any name. So listen only on this machine or a trusted network.
- **Is there more than one diagram?** SPEC.md speaks of one, so a server has one. For another, run a second server with its own data folder.
- **Does a service do one thing at a time?** It's taken to, so two events on the same line never race. Draw a service's concurrent workers as separate services.
- **Do messages between two services arrive in the order they were sent?** That isn't assumed, so arrows may cross.

## Rules that must always hold
1. No combination of accepted edits makes an event come before itself.
2. A race is flagged exactly when two unordered events touch the same data and at least one writes.
3. Every arrow arrives on a lower row than it leaves.
4. The chain that I'm shown for two events is really in the diagram, and if there is one I'm shown one.
5. An edit does what I asked and nothing else. Assigning rows never reorders a service's line, and a refused edit changes nothing.
6. Everyone who is watching ends up seeing the same diagram, and it never goes back to an older one.
7. An edit that I was told is `ok` is still there after a crash.
