// What "must come before" means. It's only for claims, and events are named by their rows.
import ./event { Event, is_arrow }

// One event is above another on the same line, or sends the arrow that the other receives. The
// arrow counts even if it points up.
pub spec fn is_link(events: [Event], from: Int, to: Int) -> Bool {
  if not (0 <= from < events.size and 0 <= to < events.size) { return false }
  (from < to and events[from].service == events[to].service) or is_arrow(events[from], events[to])
}

pub spec fn is_chain(events: [Event], rows: [Size], from: Int, to: Int) -> Bool {
  rows.size >= 2
    and rows[0] == from
    and rows[rows.size - 1] == to
    and every i in 1..rows.size { is_link(events, rows[i - 1], rows[i]) }
}

// It lets a claim speak of chains of any length.
pub spec data Chain { rows: List<Size> }

pub spec fn comes_before(events: [Event], a: Int, b: Int) -> Bool {
  any chain: Chain { is_chain(events, chain.rows, a, b) }
}

pub spec fn has_cycle(events: [Event]) -> Bool {
  any row in 0..events.size { comes_before(events, row, row) }
}

pub spec fn arrows_point_down(events: [Event]) -> Bool {
  every from in 0..events.size {
    every to in 0..events.size {
      if is_arrow(events[from], events[to]) { from < to }
    }
  }
}

// ## Lemmas

pub proof fn chain_orders(events: [Event], chain: Chain, a: Int, b: Int) {
  require is_chain(events, chain.rows, a, b)
  claim comes_before(events, a, b)
}

pub proof fn one_more_link(events: [Event], a: Size, b: Size, c: Size) {
  require a == b or comes_before(events, a, b)
  require is_link(events, b, c)
  claim comes_before(events, a, c)

  if a == b { chain_orders(events, Chain { rows: [a, c] }, a, c) }
  prove every chain: Chain {
    if is_chain(events, chain.rows, a, b) { comes_before(events, a, c) }
  } by {
    chain_orders(events, Chain { rows: chain.rows + [c] }, a, c)
  }
}

pub proof fn last_link(events: [Event], a: Size, c: Size) {
  require comes_before(events, a, c)
  claim any b in 0..events.size {
    is_link(events, b, c) and (a == b or comes_before(events, a, b))
  }

  prove every chain: Chain {
    if is_chain(events, chain.rows, a, c) and chain.rows.size > 2 {
      comes_before(events, a, chain.rows[chain.rows.size - 2])
    }
  } by {
    chain_orders(
      events,
      Chain { rows: chain.rows[..chain.rows.size - 1] },
      a,
      chain.rows[chain.rows.size - 2],
    )
  }
}

pub proof fn chains_go_down(events: [Event], a: Int, b: Int) {
  require arrows_point_down(events)
  claim if comes_before(events, a, b) { a < b }

  prove every chain: Chain {
    if is_chain(events, chain.rows, a, b) { a < b }
  } by {
    chain_goes_down(events, chain.rows, a, b, chain.rows.size - 1)
  }
}

proof fn chain_goes_down(events: [Event], rows: [Size], a: Int, b: Int, at: Int) {
  require arrows_point_down(events), is_chain(events, rows, a, b), 1 <= at < rows.size
  claim a < rows[at]

  if at > 1 { chain_goes_down(events, rows, a, b, at - 1) }
}
