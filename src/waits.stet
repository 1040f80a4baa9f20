// Works out which events wait for which, however long messages take. Events are named by their
// rows.
import bitset { BitSet }
import ./chains { comes_before }
import ./channels { between, has_overtake, is_message, Message }
import ./diagram { Diagram }
import ./event { Event, is_arrow }

// ## The rule, as README.md puts it
// Of the code below, it shares only is_arrow, which has its own claim.

pub spec fn waits_for(diagram: Diagram, b: Int, a: Int) -> Bool {
  decreases (max(b, 0), 2)

  0 <= a < b < diagram.events.size and any middle in a..b {
    waits_directly(diagram, b, middle) and (middle == a or waits_for(diagram, middle, a))
  }
}

pub spec fn waits_directly(diagram: Diagram, b: Int, a: Int) -> Bool {
  decreases (max(b, 0), 1)

  events = diagram.events
  if not (0 <= a < b < events.size) { return false }
  if events[b].kind is not :receive { return is_just_above(events, a, b) }
  is_arrow(events[a], events[b])
    or (events[b].is_held and events[a].service == events[b].service)
    or any trigger in 0..events.size {
      is_trigger(events, trigger, a) and is_queued_behind(diagram, b, trigger)
    }
}

// These two receives are on a channel that's in order, and the first's send waits for the other's.
spec fn is_queued_behind(diagram: Diagram, receive: Int, other: Int) -> Bool {
  decreases (max(receive, 0), 0)

  events = diagram.events
  0 <= receive < events.size and any send in 0..receive {
    channel = between(events[send], events[receive])
    is_arrow(events[send], events[receive])
      and diagram.in_order.has(channel)
      and any other_send in 0..events.size {
        is_message(events, other_send, other, channel) and waits_for(diagram, send, other_send)
      }
  }
}

spec fn is_just_above(events: [Event], a: Int, b: Int) -> Bool {
  0 <= a < b < events.size
    and events[a].service == events[b].service
    and every nearer in a + 1..b { events[nearer].service != events[b].service }
}

// `receive` is the nearest receive at or above `row` on its line.
pub spec fn is_trigger(events: [Event], receive: Int, row: Int) -> Bool {
  0 <= receive <= row < events.size
    and events[receive].kind is :receive
    and events[receive].service == events[row].service
    and every nearer in receive + 1..row + 1 {
      events[nearer].kind is not :receive or events[nearer].service != events[row].service
    }
}

// ## Working it out

// Returns all the rows that each row waits for.
pub fn by_row(diagram: Diagram) -> List<BitSet> {
  claim result.size == diagram.events.size and are_awaited(diagram, result)
  claim never panics

  triggers = List.filled_by(diagram.events.size, row => trigger_of(diagram, row))
  var awaited = List<BitSet>()
  for row in 0..diagram.events.size {
    direct = directly_awaited(diagram, triggers, awaited, row)
    var rows = BitSet.new()
    for at, above in direct {
      invariant every a: Int {
        rows.has(a) == any middle in direct[..at] { middle == a or waits_for(diagram, middle, a) }
      }

      rows.add(above)
      rows.add_all(awaited[above])
    }

    prove every a: Int { rows.has(a) == waits_for(diagram, row, a) }
    awaited.push(rows)
  }

  awaited
}

pub spec fn are_awaited(diagram: Diagram, awaited: [BitSet]) -> Bool {
  every b in 0..awaited.size {
    every a: Int { awaited[b].has(a) == waits_for(diagram, b, a) }
  }
}

// `awaited` has the answers for the rows above this one.
fn directly_awaited(
  diagram: Diagram,
  triggers: [Message?],
  awaited: [BitSet],
  row: Size,
) -> List<Size> {
  proved require row < diagram.events.size and triggers.size == diagram.events.size
  proved require every at, trigger in triggers { is_triggered_by(diagram.events, at, trigger) }
  proved require awaited.size == row and are_awaited(diagram, awaited)
  claim every above: Size { result.has(above) == waits_directly(diagram, row, above) }

  event = diagram.events[row]
  if event.kind is not :receive {
    above =
      diagram.events[..row].find_last_where(other => other.service == event.service) else return []
    return [above]
  }

  message = triggers[row] else panic("a receive is its own trigger")
  if not event.is_held and not diagram.in_order.has(message.channel) { return [message.send] }

  var rows: List<Size> = [message.send]
  for above in 0..row {
    invariant every done: Size {
      rows.has(done)
        == (done == message.send or (done < above and waits_directly(diagram, row, done)))
    }

    is_awaited = if event.is_held {
      // This includes all that its channel could add.
      diagram.events[above].service == event.service
    } else {
      triggers[above] is some(other)
        and awaited[message.send].has(other.send)
        and other.channel == message.channel
    }

    prove (is_awaited or above == message.send) == waits_directly(diagram, row, above)
    if is_awaited { rows.push(above) }
  }

  rows
}

// The message that this event's trigger receives.
fn trigger_of(diagram: Diagram, row: Size) -> Message? {
  require row < diagram.events.size
  claim is_triggered_by(diagram.events, row, result)

  events = diagram.events
  receive = try events[..row + 1].find_last_where(
    event => event.kind is :receive and event.service == events[row].service
  )
  channels.received_at(events, receive)
}

spec fn is_triggered_by(events: [Event], row: Int, trigger: Message?) -> Bool {
  if trigger is some(message) {
    is_trigger(events, message.receive, row)
      and is_message(events, message.send, message.receive, message.channel)
  } else {
    every receive in 0..events.size { not is_trigger(events, receive, row) }
  }
}

// ## Lemmas

pub proof fn is_along_a_chain(diagram: Diagram, b: Size, a: Size) {
  decreases b
  claim if waits_for(diagram, b, a) { comes_before(diagram.events, a, b) }

  prove every middle in a..b {
    if waits_directly(diagram, b, middle) and (middle == a or waits_for(diagram, middle, a)) {
      comes_before(diagram.events, a, b)
    }
  } by {
    is_along_a_chain(diagram, middle, a)
    chains.one_more_link(diagram.events, a, middle, b)
  }
}

// waits_for takes one step at a time, and only looks upward. These two show that it still has all
// of the rule's last two parts.
pub proof fn is_transitive(diagram: Diagram, c: Size, b: Size, a: Size) {
  require waits_for(diagram, c, b), waits_for(diagram, b, a)
  decreases c
  claim waits_for(diagram, c, a)

  prove every middle in b + 1..c {
    if waits_for(diagram, middle, b) { waits_for(diagram, middle, a) }
  } by {
    is_transitive(diagram, middle, b, a)
  }
}

pub proof fn covers_channels(diagram: Diagram, one: Message, other: Message, row: Size) {
  require not has_overtake(diagram.events, diagram.in_order), diagram.in_order.has(one.channel)
  require is_message(diagram.events, one.send, one.receive, one.channel)
  require is_message(diagram.events, other.send, other.receive, one.channel)
  require waits_for(diagram, one.send, other.send), is_trigger(diagram.events, other.receive, row)
  claim waits_for(diagram, one.receive, row)

  prove row < one.receive  // Otherwise one message would have overtaken the other.
}
