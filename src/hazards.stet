// Finds the pairs of events that are ordered as they're drawn, but could swap if a message arrived
// early. Events are named by their rows.
import ./chains { comes_before }
import ./channels { is_message, Message }
import ./diagram { Diagram }
import ./event { is_arrow }
import ./names { Name }
import ./order
import ./races { conflict_on, is_top_down, Pair }
import ./waits { waits_for }

// ## The rules, as README.md puts them

pub spec fn is_hazard(diagram: Diagram, a: Size, b: Size) -> Bool {
  events = diagram.events
  a < events.size
    and b < events.size
    and comes_before(events, a, b)
    and not waits_for(diagram, b, a)
    and any name: Name { conflict_on(events[a], events[b], name) }
}

// It's a receive on a chain from a to b that isn't held and doesn't wait for a, and whose send
// doesn't come after a.
pub spec fn could_be_early(diagram: Diagram, a: Size, b: Size, receive: Size) -> Bool {
  events = diagram.events
  receive < events.size
    and (receive == a or comes_before(events, a, receive))
    and (receive == b or comes_before(events, receive, b))
    and not events[receive].is_held
    and not waits_for(diagram, receive, a)
    and any send in 0..events.size {
      is_arrow(events[send], events[receive]) and not comes_before(events, a, send)
    }
}

// ## Finding them

// Returns each hazard once, from the top down.
pub fn find(diagram: Diagram) -> List<Pair> {
  // **Hazards.** A pair is flagged exactly when the rule says so.
  claim every hazard: Pair {
    result.has(hazard) == is_hazard(diagram, hazard.upper, hazard.lower)
  }

  claim is_top_down(result)
  claim never panics

  events = diagram.events
  awaited = waits.by_row(diagram)
  var hazards = List<Pair>()
  for upper, event in events {
    if event.access_count() == 0 { continue }

    followers = order.followers(events, upper)
    for lower in upper + 1..events.size {
      if not followers.has(lower) or awaited[lower].has(upper) { continue }
      if not races.contested(event, events[lower]).is_empty() {
        hazards.push(Pair { upper, lower })
      }
    }
  }

  hazards
}

// If these two are a hazard, returns the lowest receive that could arrive early.
pub fn cause(diagram: Diagram, upper: Size, lower: Size) -> Size? {
  require upper < diagram.events.size and lower < diagram.events.size
  claim (result is not none) == is_hazard(diagram, upper, lower)
  claim if result is some(receive) {
    could_be_early(diagram, upper, lower, receive)
      and every below in receive + 1..diagram.events.size {
        not could_be_early(diagram, upper, lower, below)
      }
  }

  events = diagram.events
  if races.contested(events[upper], events[lower]).is_empty() { return none }
  awaited = waits.by_row(diagram)
  if awaited[lower].has(upper) { return none }

  followers = order.followers(events, upper)
  for row in reverse upper + 1..lower + 1 {
    if not followers.has(row) or events[row].is_held or awaited[row].has(upper) { continue }
    message = channels.received_at(events, row) else continue
    if followers.has(message.send) { continue }
    if row == lower or order.chain(events, row, lower) is not none { return row }
  }

  none
}

// ## What engineers rely on

// **One warning.** A hazard's events are ordered as they're drawn, so they're never a race too.
pub proof fn is_never_a_race(diagram: Diagram, hazard: Pair) {
  require find(diagram).has(hazard)
  claim comes_before(diagram.events, hazard.upper, hazard.lower)
  claim not races.find(diagram.events).has(hazard)
}

// **No false comfort.** If two services send to a third, whose receives write the same data, and
// nothing makes the second wait, that's flagged whichever channels are in order.
pub proof fn two_writers_are_flagged(
  diagram: Diagram,
  first: Message,
  second: Message,
  name: Name,
) {
  require is_message(diagram.events, first.send, first.receive, first.channel)
  require is_message(diagram.events, second.send, second.receive, second.channel)
  require first.channel.from != second.channel.from, first.channel.to == second.channel.to
  require diagram.events[first.receive].writes.has(name)
  require diagram.events[second.receive].writes.has(name)
  require first.receive < second.receive,
    every row in first.receive + 1..=second.receive { not diagram.events[row].is_held }
  require not comes_before(diagram.events, first.receive, second.send)
  claim find(diagram).has(Pair { upper: first.receive, lower: second.receive })
}
