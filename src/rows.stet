// Assigns rows after an edit, so that every arrow points down.
import ./chains { arrows_point_down, Chain, comes_before, has_cycle, is_chain, is_link }
import ./event { are_one_arrow, Event, ids_differ, is_arrow }
import ./order

// The rows of a chain that ends where it starts.
pub data Cycle { rows: List<Size> }

pub spec fn is_real(events: [Event], cycle: Cycle) -> Bool {
  cycle.rows.first() is some(start) and is_chain(events, cycle.rows, start, start)
}

// Only the arrow that has an end at `edited` may point up.
pub spec fn is_draft(events: [Event], edited: Int) -> Bool {
  0 <= edited < events.size and ids_differ(events) and every from in 0..events.size {
    every to in 0..from {
      if is_arrow(events[from], events[to]) { from == edited or to == edited }
    }
  }
}

// Two events on one line in `after` were in the same order in `before`.
pub spec fn keeps_lines(before: [Event], after: [Event]) -> Bool {
  every lower in 0..after.size {
    every upper in 0..lower {
      if after[upper].service == after[lower].service {
        any b in 0..before.size {
          any a in 0..b { before[a] == after[upper] and before[b] == after[lower] }
        }
      }
    }
  }
}

// Returns the events in their new rows. They move only if they have to, since people are looking at
// them.
pub fn assign(events: [Event], edited: Size) -> List<Event> fails Cycle {
  proved require is_draft(events, edited)
  claim if succeeds { arrows_point_down(result) and ids_differ(result) }

  // **Lines.** No event is added, lost or changed, and no service's line is reordered.
  claim if succeeds {
    every event in result { events.has(event) }
  }

  claim if succeeds {
    every event in events { result.has(event) }
  }

  claim if succeeds { keeps_lines(events, result) }

  // **Refusals.** It only fails if there really is a cycle, and then it gives one.
  claim if fails { has_cycle(events) }
  claim if fails cycle { is_real(events, cycle) }

  other_end = events.find_where(other => are_one_arrow(events[edited], other)) else return events
  top = min(edited, other_end)
  bottom = max(edited, other_end)
  if is_arrow(events[top], events[bottom]) { return events }

  lowered(events, receive: top, send: bottom).map(row => events[row])
}

// Lowers a receive to just below its send, along with the events between them that have to come
// after it. Returns the old rows in their new order.
fn lowered(events: [Event], receive: Size, send: Size) -> List<Size> fails Cycle {
  proved require receive < send < events.size and is_arrow(events[send], events[receive])
  proved require every from in 0..events.size {
    every to in 0..from {
      if is_arrow(events[from], events[to]) { from == send and to == receive }
    }
  }

  claim if succeeds {
    result.size == events.size and every row in result { row < events.size }
  }

  claim if succeeds {
    every lower in 0..result.size {
      every upper in 0..lower {
        result[upper] != result[lower] and not is_link(events, result[lower], result[upper])
      }
    }
  }

  claim if succeeds {
    every row in 0..events.size { result.has(row) }
  }

  claim if fails { comes_before(events, receive, receive) }
  claim if fails cycle { is_real(events, cycle) }

  followers = order.followers(events, receive)
  if followers.has(send) {
    rows = followers.chain_to(send) + [receive]
    proof chains.chain_orders(events, Chain { rows }, receive, receive)
    fail Cycle { rows }
  }

  var above = List<Size>(), below = List<Size>()
  for row in 0..events.size {
    invariant above.size + below.size == row
    invariant every done in above { done < row and not goes_below(followers, send, done) }
    invariant every done in below { done < row and goes_below(followers, send, done) }
    invariant every done in 0..row { above.has(done) or below.has(done) }
    invariant is_rising(above) and is_rising(below)

    if goes_below(followers, send, row) { below.push(row) } else { above.push(row) }
  }

  above + below
}

fn goes_below(followers: order.Followers, send: Size, row: Size) -> Bool {
  row == followers.start or row > send or followers.has(row)
}

spec fn is_rising(rows: [Size]) -> Bool {
  every j in 0..rows.size {
    every i in 0..j { rows[i] < rows[j] }
  }
}
