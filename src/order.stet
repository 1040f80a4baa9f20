// Works out which events must come before which. Events are named by their rows.
import ./chains { arrows_point_down, Chain, comes_before, is_chain, is_link }
import ./event { Event }
import ./names { Name }

// The events that must come after the one at `start`.
pub type Followers {
  pub readonly events: [Event],
  pub readonly start: Size,
  // For each follower, the event before it on a chain from `start`.
  reached_from: List<Size?>,
}
  claim @start < @events.size and @reached_from.size == @events.size
  claim leads_back(@events, @start, @reached_from)
  claim misses_none(@events, @start, @reached_from, @events.size)

spec fn is_reached(start: Size, reached_from: [Size?], row: Int) -> Bool {
  row == start or (0 <= row < reached_from.size and reached_from[row] is not none)
}

spec fn leads_back(events: [Event], start: Size, reached_from: [Size?]) -> Bool {
  every row in 0..reached_from.size {
    if reached_from[row] is some(previous) {
      start <= previous < row
        and is_link(events, previous, row)
        and is_reached(start, reached_from, previous)
    }
  }
}

// Above `end`, every link down from an event that was reached has been followed.
spec fn misses_none(events: [Event], start: Size, reached_from: [Size?], end: Int) -> Bool {
  every to in 0..end {
    every from in 0..to {
      if is_link(events, from, to) and is_reached(start, reached_from, from) {
        is_reached(start, reached_from, to)
      }
    }
  }
}

// Finds them in one pass down the rows, so it doesn't follow an arrow that points up.
pub fn followers(events: [Event], start: Size) -> Followers {
  require start < events.size
  claim result.events == events and result.start == start

  var reached_from = List<Size?>.filled(events.size, none)
  var first_on_line = Map<Name, Size>()  // where each service was first reached
  var in_flight = Map<Int, Size>()       // each send that was reached, by its arrow
  for row in start..events.size {
    invariant reached_from.size == events.size
    invariant every later in row..events.size { reached_from[later] is none }
    invariant leads_back(events, start, reached_from)
    invariant misses_none(events, start, reached_from, row)
    invariant every service, first in first_on_line {
      start <= first < row
        and is_reached(start, reached_from, first)
        and events[first].service == service
    }

    invariant every arrow, send in in_flight {
      start <= send < row
        and is_reached(start, reached_from, send)
        and events[send].kind is :send
        and events[send].arrow() == arrow
    }

    invariant every done in 0..row {
      if is_reached(start, reached_from, done) {
        first_on_line.has(events[done].service)
          and (events[done].kind is not :send or in_flight.has(events[done].arrow()))
      }
    }

    event = events[row]
    sender = if event.kind is :receive { in_flight.get(event.arrow()) } else { none }
    previous = first_on_line.get(event.service) else sender
    if previous is none and row != start { continue }

    reached_from[row] = previous
    _ = first_on_line.get_or_insert(event.service, row)
    if event.kind is :send { in_flight[event.arrow()] = row }
  }

  Followers { events, start, reached_from }
}

pub fn Followers.has(self, row: Size) -> Bool { @reached_from[row] is not none }

// Returns the rows on a chain from the start to this follower, including both. It never comes back
// to a service that it has left.
pub fn Followers.chain_to(self, row: Size) -> List<Size> {
  require row < @events.size and @has(row)
  claim is_chain(@events, result, @start, row)

  var rows: List<Size> = [row]
  while @reached_from[rows[0]] is some(previous) { rows.insert(0, previous) }

  rows
}

// Returns the rows on a chain from one event to another, if the first must come before the second.
pub fn chain(events: [Event], from: Size, to: Size) -> List<Size>? {
  require from < events.size and to < events.size
  proved require arrows_point_down(events)

  // **Chains.** There's an answer exactly when the two are ordered, and each of its links is real.
  claim (result is not none) == comes_before(events, from, to)
  claim if result is some(rows) { is_chain(events, rows, from, to) }

  reached = followers(events, from)
  proof is_exact(reached, to)
  if reached.has(to) { reached.chain_to(to) } else { none }
}

// ## Lemmas

pub proof fn is_exact(found: Followers, row: Size) {
  require arrows_point_down(found.events), row < found.events.size
  claim found.has(row) == comes_before(found.events, found.start, row)

  if found.has(row) { follower_comes_after(found, row) }
  chains.chains_go_down(found.events, found.start, row)
  prove every path: Chain {
    if is_chain(found.events, path.rows, found.start, row) { found.has(row) }
  } by {
    chain_is_followed(found, path.rows, row, path.rows.size - 1)
  }
}

proof fn follower_comes_after(found: Followers, row: Size) {
  require row < found.events.size and found.has(row)
  decreases row
  claim comes_before(found.events, found.start, row)

  if found.reached_from[row] is some(previous) {
    if previous != found.start { follower_comes_after(found, previous) }
    chains.one_more_link(found.events, found.start, previous, row)
  }
}

proof fn chain_is_followed(found: Followers, rows: [Size], last: Size, at: Int) {
  require arrows_point_down(found.events), is_chain(found.events, rows, found.start, last)
  require 0 <= at < rows.size
  claim is_reached(found.start, found.reached_from, rows[at])

  if at > 0 { chain_is_followed(found, rows, last, at - 1) }
}
