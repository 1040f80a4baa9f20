// Finds the pairs of events on one line that could swap if a message arrived early. Events are
// named by their rows.
import ./chains { comes_before }
import ./channels { Channel, is_message, Message }
import ./diagram { Diagram }
import ./event { Event, ids_differ, is_arrow }
import ./order
import ./races { conflict_on }

// `trigger` is the lower event's, and is the receive that could arrive early.
pub data Hazard { upper: Size, lower: Size, trigger: Size }

// Returns each hazard once, from the top down.
pub fn find(diagram: Diagram) -> List<Hazard> {
  messages = messages_by_row(diagram.events)
  var hazards = List<Hazard>()
  for upper, event in diagram.events {
    if event.access_count() > 0 { hazards.append(find_below(diagram, messages, upper)) }
  }

  hazards
}

pub fn between(diagram: Diagram, upper: Size, lower: Size) -> Hazard? {
  require upper < diagram.events.size

  below = find_below(diagram, messages_by_row(diagram.events), upper)
  below.first_where(hazard => hazard.lower == lower)
}

fn messages_by_row(events: [Event]) -> List<Message?> {
  proved require ids_differ(events)

  List.filled_by(events.size, row => channels.received_at(events, row))
}

// Finds the hazards that have this upper event, in one pass down its line.
fn find_below(diagram: Diagram, messages: [Message?], upper: Size) -> List<Hazard> {
  events = diagram.events
  is_early = early_receives(diagram, messages, upper)
  var hazards = List<Hazard>(), last_receive: Size? = none
  for lower in upper + 1..events.size {
    if events[lower].service != events[upper].service { continue }
    if events[lower].kind is :receive { last_receive = lower }
    trigger = last_receive else continue
    if is_early[trigger] and not races.contested(events[upper], events[lower]).is_empty() {
      hazards.push(Hazard { upper, lower, trigger })
    }
  }

  hazards
}

// Says of each row whether it's a receive below `upper` on its line that could be handled first.
fn early_receives(diagram: Diagram, messages: [Message?], upper: Size) -> List<Bool> {
  events = diagram.events
  followers = order.followers(events, upper)
  var is_early = List.filled(events.size, false)
  var blocked = Set<Channel>()  // If one of these is in order, its next message waits for `upper`.
  if trigger_of(events, upper) is some(trigger) and messages[trigger] is some(message) {
    blocked.add(message.channel)
  }

  for row in upper + 1..events.size {
    message = messages[row] else continue
    if events[row].service != events[upper].service { continue }
    if events[row].is_held {
      blocked.add(message.channel)
      continue
    }

    is_sent_later = message.send == upper or followers.has(message.send)
    is_queued = diagram.in_order.has(message.channel) and blocked.has(message.channel)
    is_early[row] = not is_sent_later and not is_queued
  }

  is_early
}

fn trigger_of(events: [Event], row: Size) -> Size? {
  events[..row + 1].find_last_where(
    event => event.kind is :receive and event.service == events[row].service
  )
}
