// Which channel each message is on, and whether one overtakes another. Events are named by their
// rows.
import ./event { Event, ids_differ, is_arrow }
import ./names { Name }

// All the messages from one service to another, or to itself.
pub data Channel { from: Name, to: Name }

pub fn alphabetical(channels: Set<Channel>) -> List<Channel> {
  channels.keys().sorted_by(channel => (channel.from[..], channel.to[..]))
}

pub spec fn is_message(events: [Event], send: Int, receive: Int, channel: Channel) -> Bool {
  0 <= send < events.size
    and 0 <= receive < events.size
    and is_arrow(events[send], events[receive])
    and events[send].service == channel.from
    and events[receive].service == channel.to
}

pub data Message { send: Size, receive: Size, channel: Channel }

// The message that the event on this row receives, if it's a receive.
pub fn received_at(events: [Event], receive: Size) -> Message? {
  require receive < events.size

  if events[receive].kind is not :receive { return none }
  send = try events.find_where(other => is_arrow(other, events[receive]))
  Message {
    send,
    receive,
    channel: Channel { from: events[send].service, to: events[receive].service },
  }
}

// `fast` was sent after `slow` on the same channel, and is received before it.
pub data Overtake { fast: Message, slow: Message }

pub spec fn is_overtake(events: [Event], in_order: Set<Channel>, pair: Overtake) -> Bool {
  in_order.has(pair.slow.channel)
    and is_message(events, pair.slow.send, pair.slow.receive, pair.slow.channel)
    and is_message(events, pair.fast.send, pair.fast.receive, pair.slow.channel)
    and pair.slow.send < pair.fast.send
    and pair.fast.receive < pair.slow.receive
}

pub spec fn has_overtake(events: [Event], in_order: Set<Channel>) -> Bool {
  any pair: Overtake { is_overtake(events, in_order, pair) }
}

pub fn find_overtake(events: [Event], in_order: Set<Channel>) -> Overtake? {
  proved require ids_differ(events)
  claim (result is not none) == has_overtake(events, in_order)
  claim if result is some(pair) { is_overtake(events, in_order, pair) }

  if in_order.is_empty() { return none }

  var last_received = Map<Channel, Message>()
  for row in 0..events.size {
    message = received_at(events, row) else continue
    if not in_order.has(message.channel) { continue }
    if last_received.get(message.channel) is some(previous) and previous.send > message.send {
      return Overtake { fast: previous, slow: message }
    }

    last_received[message.channel] = message
  }

  none
}
