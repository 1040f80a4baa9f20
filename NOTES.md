# Notes

## Rules that must always hold
1. No combination of accepted edits makes an event come before itself.
2. A race is flagged exactly when two unordered events touch the same data and at least one writes.
3. Every arrow arrives on a lower row than it leaves.
4. The chain that I'm shown for two events is really in the diagram, and if there is one I'm shown one.
5. An edit does what I asked and nothing else. Assigning rows never reorders a service's line, and a refused edit changes nothing.
6. Everyone who is watching ends up seeing the same diagram, and it never goes back to an older one.
7. An edit that I was told is `ok` is still there after a crash.
8. A hazard is flagged exactly when this rule says so, once for each pair. Events A and B, on any lines, are a hazard when they touch the same data, at least one writes it, and A comes before B, but B doesn't wait for A. An event's trigger is the nearest receive at or above it on its line, and an event waits for just these:
   - A receive waits for its send.
   - A step or a send waits for the event just above it on its line.
   - A held receive waits for everything above it on its line.
   - On a channel that's in order, if one message's send waits for another's, its receive waits for every event whose trigger is the other's receive.
   - An event also waits for whatever those wait for.
9. No combination of accepted edits has one message overtake another on a channel that's in order.
10. `hold` and `fifo` never change a row, a chain or a race.
11. A merge adds and loses no event, and changes no event's ID, row, label, reads, writes or hold.
12. If one event came before another, it still does after a merge, so a merge never makes a new race.
13. If two events touch the same data and at least one writes it, exactly one of these is true: they're flagged as a race, they're flagged as a hazard, or one waits for the other.
14. A merge never removes a pair's warning without counting it in its reply.

## Other rules
- A server has one diagram, and there's no undo.
- A service does one thing at a time, so two events on its line never race. Draw its concurrent workers as separate services.
- Arrows may cross, except on a channel that's in order.
- A message's channel goes by the lines that its ends are on now, so moving an end to another line changes its channel.
- `error overtake` names one pair of sends, even if more would cross. A refused arrow gets no IDs, so its send is called "the new send".
- `merge SERVICE INTO` is one edit. It puts SERVICE's events on INTO's line and removes SERVICE. Its channels carry over with INTO at either end, and one that several become is in order if any of them was.
- A merge that would make an overtake is refused, and its `error overtake` names the channel as it would be after the merge. If both its services are unknown, `error missing` names the first.
- Unflagged pairs aren't saved. If a merge is kept but its author gets `error unsure` or no reply, nobody is told of them.
- `hold ID off` is refused for a step or a send, just as `on` is.
- Channels are listed in ASCII order, so `-`, `.`, digits and `_` come before letters.
- Replies to lines that arrive together are sent together, so a crash during a paste can leave many edits saved but unconfirmed.
- Edits take effect one at a time, in the order that the server gets to them. Of two that together make a cycle, the later is refused.
- An ID is never used again, so an edit that names an event that someone has just removed is refused.
- Each event has a row to itself. If an arrow would point up, its receive is lowered to just below its send, along with what has to follow it.
- A service may send to itself. If both ends name the same gap, the send is first.
- Either end of an arrow may read and write, like a step. An arrow's label belongs to its send.
- Names are put in lower case, so `Stock` and `stock` are the same data. Two engineers may join under one name.
- A pair that races is listed once, with the higher event first and all the data that it races on.
- `why` takes its events in either order. Its chain may not be the shortest.
- A line has to be UTF-8, with no control characters, not even tabs. After joining, a blank line gets no reply. A run of spaces in a label becomes one.
- A watcher is sent its view as soon as it starts watching. If it falls behind, it skips to the newest version.
- A connection is closed if it doesn't begin with `join` within a minute, sends a line that's too long, stalls for 30 seconds partway through one, or leaves the server unable to send for a minute. An engineer who has joined may stay silent between lines for any time, and may take any time over a line that doesn't stall.
