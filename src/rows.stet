// Assigns rows after an edit, so that every arrow points down.
import ./event { are_one_arrow, Event, is_arrow }
import ./order

// The rows of a chain that ends where it starts.
pub data Cycle { rows: List<Size> }

// Returns the events in their new rows, given that only the arrow at `edited` may point up. Events
// move only if they have to, since people are looking at them.
pub fn assign(take events: List<Event>, edited: Size) -> List<Event> fails Cycle {
  other_end = events.find_where(other => are_one_arrow(events[edited], other)) else return events
  top = min(edited, other_end)
  bottom = max(edited, other_end)
  if is_arrow(events[top], events[bottom]) { return events }

  lowered(events, receive: top, send: bottom).map(row => events[row])
}

// Lowers a receive to just below its send, along with the events between them that have to come
// after it. Returns the old rows in their new order.
fn lowered(events: [Event], receive: Size, send: Size) -> List<Size> fails Cycle {
  followers = order.followers(events, receive)
  if followers.has(send) { fail Cycle { rows: followers.chain_to(send) + [receive] } }

  var above = List<Size>(), below = List<Size>()
  for row in 0..events.size {
    if row == receive or row > send or followers.has(row) {
      below.push(row)
    } else {
      above.push(row)
    }
  }

  above + below
}
