// Finds the pairs of events on one line that could swap if a message arrived early. Events are
// named by their rows.
import ./chains { comes_before }
import ./channels { Channel, is_message, Message }
import ./diagram { Diagram }
import ./event { Event, ids_differ, is_arrow }
import ./names { Name }
import ./order
import ./races { conflict_on }

// `trigger` is the lower event's, and is the receive that could arrive early.
pub data Hazard { upper: Size, lower: Size, trigger: Size }

// ## The rule, as NOTES.md puts it
// Of the code below, it shares only is_arrow, which has its own claim.

// `receive` is the nearest receive at or above `row` on its line.
pub spec fn is_trigger(events: [Event], receive: Int, row: Int) -> Bool {
  0 <= receive <= row < events.size
    and events[receive].kind is :receive
    and events[receive].service == events[row].service
    and every nearer in receive + 1..row + 1 {
      events[nearer].kind is not :receive or events[nearer].service != events[row].service
    }
}

pub spec fn is_hazard(diagram: Diagram, a: Int, b: Int, receive: Int) -> Bool {
  events = diagram.events
  0 <= a < receive
    and is_trigger(events, receive, b)
    and events[a].service == events[b].service
    and not has_to_wait(diagram, receive, a)
    and any name: Name { conflict_on(events[a], events[b], name) }
}

// The rule's three exceptions.
spec fn has_to_wait(diagram: Diagram, receive: Int, a: Int) -> Bool {
  events = diagram.events
  is_sent_after(events, receive, a) or is_held(events, receive) or any channel: Channel {
    diagram.in_order.has(channel)
      and is_received_on(events, receive, channel)
      and is_blocked(events, channel, receive, a)
  }
}

spec fn is_sent_after(events: [Event], receive: Int, a: Int) -> Bool {
  0 <= receive < events.size and any send in 0..events.size {
    is_arrow(events[send], events[receive]) and (a == send or comes_before(events, a, send))
  }
}

spec fn is_held(events: [Event], row: Int) -> Bool {
  0 <= row < events.size and events[row].is_held
}

spec fn is_received_on(events: [Event], receive: Int, channel: Channel) -> Bool {
  any send in 0..events.size { is_message(events, send, receive, channel) }
}

// Above `end`, a receive on the channel is a's trigger, or is held and below a.
spec fn is_blocked(events: [Event], channel: Channel, end: Int, a: Int) -> Bool {
  any earlier in 0..end {
    is_received_on(events, earlier, channel)
      and (is_trigger(events, earlier, a) or (is_held(events, earlier) and a < earlier))
  }
}

// The order is strict, so no pair is there twice.
pub spec fn is_top_down(hazards: [Hazard]) -> Bool {
  every later in 0..hazards.size {
    every earlier in 0..later {
      (a, b) = (hazards[earlier], hazards[later])
      a.upper < b.upper or (a.upper == b.upper and a.lower < b.lower)
    }
  }
}

// ## Finding them

// Returns each hazard once, from the top down.
pub fn find(diagram: Diagram) -> List<Hazard> {
  // **Hazards.** A pair is flagged exactly when the rule says so.
  claim every hazard: Hazard {
    result.has(hazard) == is_hazard(diagram, hazard.upper, hazard.lower, hazard.trigger)
  }

  claim is_top_down(result)
  claim never panics

  messages = messages_by_row(diagram.events)
  var hazards = List<Hazard>()
  for upper, event in diagram.events {
    invariant every hazard: Hazard {
      hazards.has(hazard)
        == (hazard.upper < upper and is_hazard(diagram, hazard.upper, hazard.lower, hazard.trigger))
    }

    if event.access_count() > 0 { hazards.append(find_below(diagram, messages, upper)) }
  }

  hazards
}

// If these two are a hazard, returns the receive that could arrive early.
pub fn cause(diagram: Diagram, upper: Size, lower: Size) -> Size? {
  require upper < diagram.events.size
  claim every receive: Size {
    (result == receive) == is_hazard(diagram, upper, lower, receive)
  }

  below = find_below(diagram, messages_by_row(diagram.events), upper)
  prove every trigger: Size {
    if is_hazard(diagram, upper, lower, trigger) { below.has(Hazard { upper, lower, trigger }) }
  }

  below.first_where(hazard => hazard.lower == lower)?.trigger
}

spec fn are_messages_of(events: [Event], messages: [Message?]) -> Bool {
  messages.size == events.size and every row in 0..events.size {
    (if messages[row] is some(message) { is_message(events, message.send, row, message.channel) })
      and every send in 0..events.size {
        if is_arrow(events[send], events[row]) {
          messages[row] is some(message) and message.send == send
        }
      }
  }
}

fn messages_by_row(events: [Event]) -> List<Message?> {
  proved require ids_differ(events)
  claim are_messages_of(events, result)

  List.filled_by(events.size, row => channels.received_at(events, row))
}

// Finds the hazards that have this upper event, in one pass down its line.
fn find_below(diagram: Diagram, messages: [Message?], upper: Size) -> List<Hazard> {
  proved require upper < diagram.events.size and are_messages_of(diagram.events, messages)
  claim every hazard: Hazard {
    result.has(hazard)
      == (hazard.upper == upper and is_hazard(diagram, upper, hazard.lower, hazard.trigger))
  }

  claim is_top_down(result)

  events = diagram.events
  is_early = early_receives(diagram, messages, upper)
  var hazards = List<Hazard>(), last_receive: Size? = none
  for lower in upper + 1..events.size {
    invariant every hazard: Hazard {
      hazards.has(hazard)
        == (hazard.upper == upper
          and hazard.lower < lower
          and is_hazard(diagram, upper, hazard.lower, hazard.trigger))
    }

    invariant if last_receive is some(last) {
      upper < last < lower
        and events[last].kind is :receive
        and events[last].service == events[upper].service
    }

    invariant every row in (last_receive else upper) + 1..lower {
      events[row].kind is not :receive or events[row].service != events[upper].service
    }

    if events[lower].service != events[upper].service { continue }
    if events[lower].kind is :receive { last_receive = lower }
    trigger = last_receive else continue
    if is_early[trigger] and not races.contested(events[upper], events[lower]).is_empty() {
      hazards.push(Hazard { upper, lower, trigger })
    }
  }

  hazards
}

// Says of each row whether it's a receive below `upper` on its line that could be handled first.
fn early_receives(diagram: Diagram, messages: [Message?], upper: Size) -> List<Bool> {
  proved require upper < diagram.events.size and are_messages_of(diagram.events, messages)
  claim marks_early(diagram, upper, result, diagram.events.size)

  events = diagram.events
  followers = order.followers(events, upper)
  var is_early = List.filled(events.size, false)
  var blocked = Set<Channel>()  // If one of these is in order, its next message waits for `upper`.
  if trigger_of(events, upper) is some(trigger) and messages[trigger] is some(message) {
    blocked.add(message.channel)
  }

  for row in upper + 1..events.size {
    invariant marks_early(diagram, upper, is_early, row)  // The rows above this one are settled.
    invariant every channel: Channel {
      blocked.has(channel)
        == (channel.to == events[upper].service and is_blocked(events, channel, row, upper))
    }

    message = messages[row] else continue
    if events[row].service != events[upper].service { continue }
    if events[row].is_held {
      blocked.add(message.channel)
      continue
    }

    proof order.is_exact(followers, message.send)
    is_sent_later = message.send == upper or followers.has(message.send)
    is_queued = diagram.in_order.has(message.channel) and blocked.has(message.channel)
    is_early[row] = not is_sent_later and not is_queued
  }

  is_early
}

spec fn marks_early(diagram: Diagram, upper: Size, is_early: [Bool], end: Int) -> Bool {
  events = diagram.events
  upper < end <= events.size and is_early.size == events.size and every row in upper + 1..end {
    if events[row].kind is :receive and events[row].service == events[upper].service {
      is_early[row] != has_to_wait(diagram, row, upper)
    }
  }
}

fn trigger_of(events: [Event], row: Size) -> Size? {
  require row < events.size
  claim every receive: Size { (result == receive) == is_trigger(events, receive, row) }

  events[..row + 1].find_last_where(
    event => event.kind is :receive and event.service == events[row].service
  )
}

// ## What engineers rely on

// **One warning.** A hazard's events are ordered as they're drawn, so they're never a race too.
pub proof fn is_never_a_race(diagram: Diagram, hazard: Hazard) {
  require find(diagram).has(hazard)
  claim comes_before(diagram.events, hazard.upper, hazard.lower)
  claim not races.find(diagram.events).has(races.Race { upper: hazard.upper, lower: hazard.lower })

  chains.one_more_link(diagram.events, hazard.upper, hazard.upper, hazard.lower)
}

// **No false comfort.** If two services send to a third, whose receives write the same data, and
// nothing makes the second wait, that's flagged whichever channels are in order.
pub proof fn two_writers_are_flagged(
  diagram: Diagram,
  first: Message,
  second: Message,
  name: Name,
) {
  require is_message(diagram.events, first.send, first.receive, first.channel)
  require is_message(diagram.events, second.send, second.receive, second.channel)
  require first.channel.from != second.channel.from, first.channel.to == second.channel.to
  require diagram.events[first.receive].writes.has(name)
  require diagram.events[second.receive].writes.has(name)
  require first.receive < second.receive,
    every row in first.receive + 1..=second.receive { not diagram.events[row].is_held }
  require not comes_before(diagram.events, first.receive, second.send)
  claim find(diagram)
    .has(Hazard { upper: first.receive, lower: second.receive, trigger: second.receive })
}
