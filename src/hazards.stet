// Finds the pairs of events that are ordered as they're drawn, but could swap if a message arrived
// early. Events are named by their rows.
import ./chains { comes_before, is_link }
import ./channels { is_message, Message }
import ./diagram { Diagram }
import ./event { is_arrow }
import ./names { Name }
import ./order
import ./pairs { conflict_on, is_listed_before, is_top_down, Pair }
import ./races
import ./waits { is_trigger, waits_directly, waits_for }

// ## The rules, as README.md puts them

pub spec fn is_hazard(diagram: Diagram, a: Size, b: Size) -> Bool {
  events = diagram.events
  a < events.size
    and b < events.size
    and comes_before(events, a, b)
    and not waits_for(diagram, b, a)
    and any name: Name { conflict_on(events[a], events[b], name) }
}

// It's a receive on a chain from a to b that isn't held and doesn't wait for a, and whose send
// doesn't come after a.
pub spec fn could_be_early(diagram: Diagram, a: Size, b: Size, receive: Size) -> Bool {
  events = diagram.events
  receive < events.size
    and (receive == a or comes_before(events, a, receive))
    and (receive == b or comes_before(events, receive, b))
    and not events[receive].is_held
    and not waits_for(diagram, receive, a)
    and any send in 0..events.size {
      is_arrow(events[send], events[receive]) and not comes_before(events, a, send)
    }
}

// ## Finding them

// Returns each hazard once, from the top down.
pub fn find(diagram: Diagram) -> List<Pair> {
  // **Hazards.** A pair is flagged exactly when the rule says so.
  claim every hazard: Pair {
    result.has(hazard) == is_hazard(diagram, hazard.upper, hazard.lower)
  }

  claim is_top_down(result)
  claim never panics

  events = diagram.events
  awaited = waits.by_row(diagram)
  prove every pair: Pair {
    if is_hazard(diagram, pair.upper, pair.lower) { pair.upper < pair.lower }
  } by {
    chains.chains_go_down(events, pair.upper, pair.lower)
  }

  var hazards = List<Pair>()
  for upper, event in events {
    if event.access_count() == 0 { continue }

    followers = order.followers(events, upper)
    for lower in upper + 1..events.size {
      invariant every pair: Pair {
        hazards.has(pair)
          == (is_listed_before(pair, upper, lower) and is_hazard(diagram, pair.upper, pair.lower))
      }

      invariant is_top_down(hazards)

      proof order.is_exact(followers, lower)
      if not followers.has(lower) or awaited[lower].has(upper) { continue }
      if not pairs.contested(event, events[lower]).is_empty() {
        hazards.push(Pair { upper, lower })
      }
    }
  }

  hazards
}

// If these two are a hazard, returns the lowest receive that could arrive early.
pub fn cause(diagram: Diagram, upper: Size, lower: Size) -> Size? {
  require upper < diagram.events.size and lower < diagram.events.size
  claim (result is not none) == is_hazard(diagram, upper, lower)
  claim if result is some(receive) {
    could_be_early(diagram, upper, lower, receive)
      and every below in receive + 1..diagram.events.size {
        not could_be_early(diagram, upper, lower, below)
      }
  }

  events = diagram.events
  if pairs.contested(events[upper], events[lower]).is_empty() { return none }

  followers = order.followers(events, upper)
  awaited = waits.by_row(diagram)
  proof order.is_exact(followers, lower)
  if not followers.has(lower) or awaited[lower].has(upper) { return none }

  prove every below in lower + 1..events.size { not comes_before(events, below, lower) } by {
    chains.chains_go_down(events, below, lower)
  }

  for row in reverse upper + 1..lower + 1 {
    invariant every done in row..lower + 1 { not could_be_early(diagram, upper, lower, done) }

    proof order.is_exact(followers, row)
    if not followers.has(row) or events[row].is_held or awaited[row].has(upper) { continue }
    message = channels.received_at(events, row) else continue
    proof order.is_exact(followers, message.send)
    if followers.has(message.send) { continue }
    if row == lower or order.chain(events, row, lower) is not none { return row }
  }

  proof has_a_cause(diagram, upper, lower)
  none
}

// ## What engineers rely on

// **No gaps.** If one event writes what another uses, exactly one of these is true: they're flagged
// as a race, they're flagged as a hazard, or one waits for the other.
pub proof fn is_flagged_or_waits(diagram: Diagram, writer: Size, user: Size, name: Name) {
  require writer < diagram.events.size, user < diagram.events.size, writer != user
  require diagram.events[writer].writes.has(name)
  require diagram.events[user].reads.has(name) or diagram.events[user].writes.has(name)
  claim is_exactly_one(
    races.find(diagram.events).has(Pair { upper: min(writer, user), lower: max(writer, user) }),
    find(diagram).has(Pair { upper: min(writer, user), lower: max(writer, user) }),
    waits_for(diagram, writer, user) or waits_for(diagram, user, writer),
  )

  waits.is_along_a_chain(diagram, max(writer, user), min(writer, user))
  chains.chains_go_down(diagram.events, max(writer, user), min(writer, user))
}

spec fn is_exactly_one(a: Bool, b: Bool, c: Bool) -> Bool {
  if a { not b and not c } else { b != c }
}

// **Two senders.** If two services send to one, whose receives write the same data, that's a hazard
// whichever channels are in order. This is for when the lower message isn't sent after the upper
// one's receive, and no receive is held from just below that one down to the lower.
pub proof fn two_writers_are_flagged(
  diagram: Diagram,
  first: Message,
  second: Message,
  name: Name,
) {
  require is_message(diagram.events, first.send, first.receive, first.channel)
  require is_message(diagram.events, second.send, second.receive, second.channel)
  require first.channel.from != second.channel.from, first.channel.to == second.channel.to
  require diagram.events[first.receive].writes.has(name)
  require diagram.events[second.receive].writes.has(name)
  require first.receive < second.receive,
    every row in first.receive + 1..=second.receive { not diagram.events[row].is_held }
  require not comes_before(diagram.events, first.receive, second.send)
  claim find(diagram).has(Pair { upper: first.receive, lower: second.receive })
  claim cause(diagram, first.receive, second.receive) == second.receive

  chains.one_more_link(diagram.events, first.receive, first.receive, second.receive)
  never_waits(diagram, first, second, second, second.receive)

  // The second receive could be early, and nothing lower is on a chain to it.
  prove could_be_early(diagram, first.receive, second.receive, second.receive)
  if cause(diagram, first.receive, second.receive) is some(found) {
    chains.chains_go_down(diagram.events, found, second.receive)
  }
}

// ## Lemmas

// To find a cause, go back from b through what it waits for, so long as that still comes after a.
proof fn has_a_cause(diagram: Diagram, a: Size, b: Size) {
  require b < diagram.events.size
  decreases b
  claim if comes_before(diagram.events, a, b) and not waits_for(diagram, b, a) {
    any receive in a + 1..b + 1 { could_be_early(diagram, a, b, receive) }
  }

  events = diagram.events
  if not comes_before(events, a, b) or waits_for(diagram, b, a) { return }
  chains.chains_go_down(events, a, b)
  rows = range_list(0, b)
  found = rows.find_where(row => waits_directly(diagram, b, row) and comes_before(events, a, row))
  if found is some(middle) {
    has_a_cause(diagram, a, middle)
    prove every receive in a + 1..b {
      if could_be_early(diagram, a, middle, receive) { could_be_early(diagram, a, b, receive) }
    } by {
      chains.one_more_link(events, receive, middle, b)
    }
  } else {
    is_its_own_cause(diagram, a, b)
  }
}

proof fn is_its_own_cause(diagram: Diagram, a: Size, b: Size) {
  require a < b < diagram.events.size
  require comes_before(diagram.events, a, b), not waits_for(diagram, b, a)
  require every row in 0..b {
    not (waits_directly(diagram, b, row) and comes_before(diagram.events, a, row))
  }

  claim could_be_early(diagram, a, b, b)

  events = diagram.events
  chains.last_link(events, a, b)
  prove not waits_directly(diagram, b, a)
  if events[..b].find_last_where(event => event.service == events[b].service) is some(above) {
    prove every last in 0..above {
      if is_link(events, last, above) and (last == a or comes_before(events, a, last)) {
        comes_before(events, a, above)
      }
    } by {
      chains.one_more_link(events, a, last, above)
    }
  }

  prove events[b].kind is :receive  // A step or a send would wait for the event just above it.
}

// `first` and `second` are the two senders' messages in two_writers_are_flagged. `trigger` is
// `second`, or an earlier message on its channel, and its receive is the trigger of the event on
// `row`. If that event is no lower than `second.receive`, it doesn't wait for `first.receive`.
proof fn never_waits(
  diagram: Diagram,
  first: Message,
  second: Message,
  trigger: Message,
  row: Size,
) {
  require is_message(diagram.events, first.send, first.receive, first.channel)
  require is_message(diagram.events, second.send, second.receive, second.channel)
  require first.channel.from != second.channel.from, first.channel.to == second.channel.to
  require every below in first.receive + 1..=second.receive { not diagram.events[below].is_held }
  require not comes_before(diagram.events, first.receive, second.send)
  require is_message(diagram.events, trigger.send, trigger.receive, second.channel)
  require is_trigger(diagram.events, trigger.receive, row),
    trigger.send <= second.send,
    row <= second.receive
  decreases row
  claim row != first.receive and not waits_for(diagram, row, first.receive)

  events = diagram.events
  waits.is_along_a_chain(diagram, trigger.send, first.receive)
  if trigger.send < second.send and comes_before(events, first.receive, trigger.send) {
    chains.one_more_link(events, first.receive, trigger.send, second.send)
  }

  prove every above in 0..row {
    every receive in 0..events.size {
      every send in 0..trigger.send + 1 {
        if is_trigger(events, receive, above)
            and is_message(events, send, receive, second.channel) {
          above != first.receive and not waits_for(diagram, above, first.receive)
        }
      }
    }
  } by {
    never_waits(diagram, first, second, Message { send, receive, channel: second.channel }, above)
  }
}
