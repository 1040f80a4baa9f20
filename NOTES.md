# Notes

## Rules that must always hold
1. No combination of accepted edits makes an event come before itself.
2. A race is flagged exactly when two unordered events touch the same data and at least one writes.
3. Every arrow arrives on a lower row than it leaves.
4. A hazard is flagged exactly when two events, on any lines, touch the same data, at least one writes it, and one comes before the other, which doesn't wait for it. So two events that use data in that way are always exactly one of these: a race, a hazard, or a pair in which one waits for the other. README.md defines "waits for", under "The rule".
5. The chain that I'm shown for two events is really in the diagram, and if there is one I'm shown one.
6. Arrows may cross, but no combination of accepted edits has one message overtake another on a channel that's in order.
7. An edit does what I asked and nothing else. Assigning rows never reorders a service's line, `hold` and `fifo` never change a row, a chain or a race, and a refused edit changes nothing.
8. A merge adds and loses no event, and changes nothing about one but its service. If one event came before another, it still does, so a merge never makes a new race. Nor does it remove a pair's warning without counting it in its reply.
9. Everyone who is watching ends up seeing the same diagram, and it never goes back to an older one.
10. An edit that I was told is `ok` is still there after a crash.

## Other rules
### The diagram
- A server has one diagram, and there's no undo.
- A service does one thing at a time, so two events on its line never race. Draw its concurrent workers as separate services.
- Each event has a row to itself. If an arrow would point up, its receive is lowered to just below its send, along with what has to follow it.
- If both ends of a new arrow name the same gap, the send is first.
- Either end of an arrow may read and write, like a step. An arrow's label belongs to its send.
- A message's channel goes by the lines that its ends are on now, so moving an end to another line changes its channel.
- Names are put in lower case, so `Stock` and `stock` are the same data.

### Refusals
- Edits take effect one at a time, in the order that the server gets to them. Of two that together make a cycle, the later is refused.
- `error overtake` names one pair of sends, even if more would cross. A refused arrow gets no IDs, so its send is called "the new send". For a merge, the channel is named as it would be afterward.
- If both of a merge's services are unknown, `error missing` names the first.
- `hold ID off` is refused for a step or a send, just as `on` is.

### Replies and views
- A race or a hazard is listed once, with the higher event first, and with all the data that both touch and at least one writes.
- Channels are listed in ASCII order, so `-`, `.`, digits and `_` come before letters.
- `why` takes its events in either order. Its chain may not be the shortest.
- Unflagged pairs aren't saved. If a merge is kept but its author gets `error unsure` or no reply, nobody is told of them.
- A watcher is sent its view as soon as it starts watching. If it falls behind, it skips to the newest version.

### Connections
- Two engineers may join under one name.
- A line has to be UTF-8, with no control characters, not even tabs. After joining, a blank line gets no reply. A run of spaces in a label becomes one.
- A connection is closed if it doesn't begin with `join` within a minute, sends a line that's too long, stalls for 30 seconds partway through one, or leaves the server unable to send for a minute. An engineer who has joined may stay silent between lines for any time, and may take any time over a line that doesn't stall.
