// Which channel each message is on, and whether one overtakes another. Events are named by their
// rows.
import ./event { Event, ids_differ, is_arrow }
import ./names { Name }

// All the messages from one service to another, or to itself.
pub data Channel { from: Name, to: Name }

pub fn alphabetical(channels: Set<Channel>) -> List<Channel> {
  channels.keys().sorted_by(channel => (channel.from[..], channel.to[..]))
}

pub spec fn between(send: Event, receive: Event) -> Channel {
  Channel { from: send.service, to: receive.service }
}

pub spec fn is_message(events: [Event], send: Int, receive: Int, channel: Channel) -> Bool {
  0 <= send < events.size
    and 0 <= receive < events.size
    and is_arrow(events[send], events[receive])
    and events[send].service == channel.from
    and events[receive].service == channel.to
}

pub data Message { send: Size, receive: Size, channel: Channel }

// The message that the event on this row receives, if it's a receive.
pub fn received_at(events: [Event], receive: Size) -> Message? {
  require receive < events.size
  proved require ids_differ(events)
  claim if result is some(message) {
    message.receive == receive and is_message(events, message.send, receive, message.channel)
  }

  claim every send in 0..events.size {
    if is_arrow(events[send], events[receive]) { result is some(message) and message.send == send }
  }

  if events[receive].kind is not :receive { return none }
  send = try events.find_where(other => is_arrow(other, events[receive]))
  Message {
    send,
    receive,
    channel: Channel { from: events[send].service, to: events[receive].service },
  }
}

// `fast` was sent after `slow` on the same channel, and is received before it.
pub data Overtake { fast: Message, slow: Message }

// The message from row `send` to row `receive` is overtaken by a later one on its channel.
pub spec fn is_overtaken(events: [Event], send: Int, receive: Int) -> Bool {
  0 <= send < events.size
    and 0 <= receive < events.size
    and is_arrow(events[send], events[receive])
    and any later in send + 1..events.size {
      any sooner in 0..receive {
        is_message(events, later, sooner, between(events[send], events[receive]))
      }
    }
}

pub spec fn has_overtake(events: [Event], in_order: Set<Channel>) -> Bool {
  any send in 0..events.size {
    any receive in 0..events.size {
      in_order.has(between(events[send], events[receive])) and is_overtaken(events, send, receive)
    }
  }
}

pub fn find_overtake(events: [Event], in_order: Set<Channel>) -> Overtake? {
  proved require ids_differ(events)
  claim (result is not none) == has_overtake(events, in_order)
  claim if result is some(pair) {
    in_order.has(pair.slow.channel)
      and is_message(events, pair.slow.send, pair.slow.receive, pair.slow.channel)
      and is_message(events, pair.fast.send, pair.fast.receive, pair.slow.channel)
      and pair.slow.send < pair.fast.send
      and pair.fast.receive < pair.slow.receive
  }

  if in_order.is_empty() { return none }

  var last_received = Map<Channel, Message>()
  for row in 0..events.size {
    invariant every channel, last in last_received {
      last.receive < row and is_message(events, last.send, last.receive, channel)
    }

    invariant every receive in 0..row {
      every send in 0..events.size {
        channel = between(events[send], events[receive])
        if is_arrow(events[send], events[receive]) and in_order.has(channel) {
          last_received.get(channel) is some(last)
            and send <= last.send
            and not is_overtaken(events, send, receive)
        }
      }
    }

    message = received_at(events, row) else continue
    if not in_order.has(message.channel) { continue }
    if last_received.get(message.channel) is some(previous) and previous.send > message.send {
      return Overtake { fast: previous, slow: message }
    }

    last_received[message.channel] = message
  }

  none
}
