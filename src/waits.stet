// Works out which events wait for which, however long messages take. Events are named by their
// rows.
import bitset { BitSet }
import ./channels { between, is_message, Message }
import ./diagram { Diagram }
import ./event { Event, is_arrow }

// ## The rule, as NOTES.md puts it
// Of the code below, it shares only is_arrow, which has its own claim.

pub spec fn waits_for(diagram: Diagram, b: Int, a: Int) -> Bool {
  decreases (max(b, 0), 2)

  0 <= a < b < diagram.events.size and any middle in a..b {
    waits_directly(diagram, b, middle) and (middle == a or waits_for(diagram, middle, a))
  }
}

pub spec fn waits_directly(diagram: Diagram, b: Int, a: Int) -> Bool {
  decreases (max(b, 0), 1)

  events = diagram.events
  if not (0 <= a < b < events.size) { return false }
  if events[b].kind is not :receive { return is_just_above(events, a, b) }
  is_arrow(events[a], events[b])
    or (events[b].is_held and events[a].service == events[b].service)
    or any trigger in 0..events.size {
      is_trigger(events, trigger, a) and is_queued_behind(diagram, b, trigger)
    }
}

// These two receives are on a channel that's in order, and the first's send waits for the other's.
spec fn is_queued_behind(diagram: Diagram, receive: Int, other: Int) -> Bool {
  decreases (max(receive, 0), 0)

  events = diagram.events
  0 <= receive < events.size and any send in 0..receive {
    channel = between(events[send], events[receive])
    is_arrow(events[send], events[receive])
      and diagram.in_order.has(channel)
      and any other_send in 0..events.size {
        is_message(events, other_send, other, channel) and waits_for(diagram, send, other_send)
      }
  }
}

spec fn is_just_above(events: [Event], a: Int, b: Int) -> Bool {
  0 <= a < b < events.size
    and events[a].service == events[b].service
    and every nearer in a + 1..b { events[nearer].service != events[b].service }
}

// `receive` is the nearest receive at or above `row` on its line.
spec fn is_trigger(events: [Event], receive: Int, row: Int) -> Bool {
  0 <= receive <= row < events.size
    and events[receive].kind is :receive
    and events[receive].service == events[row].service
    and every nearer in receive + 1..row + 1 {
      events[nearer].kind is not :receive or events[nearer].service != events[row].service
    }
}

// ## Working it out

// Returns all the rows that each row waits for.
pub fn by_row(diagram: Diagram) -> List<BitSet> {
  claim result.size == diagram.events.size and are_awaited(diagram, result)

  triggers = List.filled_by(diagram.events.size, row => trigger_of(diagram, row))
  var awaited = List<BitSet>()
  for row in 0..diagram.events.size {
    var rows = BitSet.new()
    for above in directly_awaited(diagram, triggers, awaited, row) {
      rows.add(above)
      rows.add_all(awaited[above])
    }

    awaited.push(rows)
  }

  awaited
}

pub spec fn are_awaited(diagram: Diagram, awaited: [BitSet]) -> Bool {
  every b in 0..awaited.size {
    every a: Int { awaited[b].has(a) == waits_for(diagram, b, a) }
  }
}

// `awaited` has the answers for the rows above this one.
fn directly_awaited(
  diagram: Diagram,
  triggers: [Message?],
  awaited: [BitSet],
  row: Size,
) -> List<Size> {
  event = diagram.events[row]
  if event.kind is not :receive {
    above =
      diagram.events[..row].find_last_where(other => other.service == event.service) else return []
    return [above]
  }

  message = triggers[row] else panic("a receive is its own trigger")
  var rows: List<Size> = [message.send]
  if event.is_held {
    for above in 0..row {
      if diagram.events[above].service == event.service { rows.push(above) }
    }
  } else if diagram.in_order.has(message.channel) {
    for above in 0..row {
      other = triggers[above] else continue
      if awaited[message.send].has(other.send) and other.channel == message.channel {
        rows.push(above)
      }
    }
  }

  rows
}

// The message that this event's trigger receives.
fn trigger_of(diagram: Diagram, row: Size) -> Message? {
  require row < diagram.events.size

  events = diagram.events
  receive = try events[..row + 1].find_last_where(
    event => event.kind is :receive and event.service == events[row].service
  )
  channels.received_at(events, receive)
}
