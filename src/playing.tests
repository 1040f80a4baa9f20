// Plays diagrams out as real services would, with messages that take any time to arrive, and looks
// for swaps that got no warning. It knows nothing of the rules for races and hazards.
import random
import ./channels { Channel }
import ./diagram { Diagram }
import ./helpers { drawn, run }
import ./state { State }

// A service's code for one message: its receive, and then what's below that up to the next receive.
// The top of each line is a handler too, and needs no message. `rows` has what's still to be done.
data Handler { channel: Channel?, rows: List<Size> = [] }

// `unhandled` has the handlers of each channel's messages, in the order that they were really sent.
data Play {
  diagram: read Diagram,
  handlers: List<Handler>,
  unhandled: Map<Channel, List<Size>> = Map(),
  done: List<Size> = [],
}

fn handlers_of(diagram: Diagram) -> List<Handler> {
  var handlers = List<Handler>()
  for service in diagram.services {
    handlers.push(Handler { channel: none })
    for row, event in diagram.events {
      if event.service != service { continue }
      if event.kind is :receive {
        send = diagram.events.first_where(other => other.receive_id() == event.id)
          else panic("a receive has no send")
        handlers.push(Handler { channel: Channel { from: send.service, to: service } })
      }

      handlers[handlers.size - 1].rows.push(row)
    }
  }

  handlers
}

fn Play.can_advance(self, handler: Size) -> Bool {
  row = @handlers[handler].rows.first() else return false
  channel = @handlers[handler].channel else return true
  place = @unhandled.get(channel)?.find(handler) else return false
  if @diagram.in_order.has(channel) and place > 0 { return false }
  if not @diagram.events[row].is_held { return true }

  for above in 0..row {
    if @diagram.events[above].service == channel.to and not @done.has(above) { return false }
  }

  true
}

fn Play.advance(edit self, handler: Size) {
  row = @handlers[handler].rows.remove(0)
  @done.push(row)
  event = @diagram.events[row]
  if event.kind is :send {
    receive = @diagram.row_of(event.receive_id())
    for index, other in @handlers {
      if other.rows.has(receive) and other.channel is some(channel) {
        @unhandled.get_or_insert(channel, []).push(index)
      }
    }
  }

  if @handlers[handler].rows.is_empty() and @handlers[handler].channel is some(channel) {
    @unhandled[channel].retain(other => other != handler)
  }
}

// Returns the rows in an order that they could really happen in. It may stop early, if a held
// message gets to the front of a channel that's in order before one that it waits for.
fn play(diagram: Diagram, edit rng: random.Rng) -> List<Size> {
  var playing = Play { diagram, handlers: handlers_of(diagram) }
  var fastest_first = List<Size>.filled_by(playing.handlers.size, handler => handler)
  rng.shuffle(edit fastest_first)
  while fastest_first.find_where(handler => playing.can_advance(handler)) is some(at) {
    playing.advance(fastest_first[at])
    if rng.below(8) == 0 { rng.shuffle(edit fastest_first) }
  }

  playing.done
}

fn random_service(edit rng: random.Rng) -> Text { ["a", "b", "c"][rng.below(3)] }

fn random_id(state: State, edit rng: random.Rng) -> Int { 1 + rng.below(state.diagram.next_id) }

fn random_place(state: State, edit rng: random.Rng) -> Text {
  if rng.below(4) == 0 { "before:{random_id(state, edit rng)}" } else { random_service(edit rng) }
}

// Every event writes the same data. An edit that's refused is just left out.
fn random_diagram(edit rng: random.Rng) -> State {
  var state = drawn("service a; service b; service c")
  for _ in 0..4 + rng.below(30) {
    command = match rng.below(8) {
      0 => "step {random_place(state, edit rng)}"
      1 => "hold {random_id(state, edit rng)} on"
      2..=3 => "fifo {random_service(edit rng)} {random_service(edit rng)} on"
      else => "arrow {random_place(state, edit rng)} {random_place(state, edit rng)}"
    }

    _ = run(edit state, command)
  }

  for id in 1..state.diagram.next_id { expect run(edit state, "write {id} x") == "ok" }
  state
}

test "however long messages take, two events that happen out of order were flagged" {
  var swaps = 0
  for seed in 0..300 {
    var rng = random.new(seed)
    var state = random_diagram(edit rng)
    view = run(edit state, "races")
    events = state.diagram.events

    var swapped = Set<(Size, Size)>()
    for _ in 0..40 {
      rows = play(state.diagram, edit rng)
      for at, late in rows {
        for early in rows[..at] {
          if late < early { swapped.add((late, early)) }
        }
      }
    }

    pairs = swapped.map(((upper, lower)) => "{events[upper].id} {events[lower].id}")
    expect pairs.filter(pair => not view.contains(" {pair} x\n")) == []
    swaps += pairs.count(pair => view.contains("hazard {pair} x\n"))
  }

  expect swaps > 10_000  // The plays do swap events that are ordered as they're drawn.
}
