// A slow model of the diagram, which calls none of the real code. Its order and races come from
// SPEC.md, and its hazards, merges and other edits from README.md and NOTES.md. It has no rows, so
// a rule that needs them is given `by_row`, which has the IDs as they're drawn from the top down.

// It knows only these names.
pub const service_names: List<Text> = ["a", "b", "c", "d", "before", "7", "a-very-long-name"]
pub const data_names: List<Text> = ["x", "y"]

pub data Model {
  services: List<Text>,    // from left to right
  lines: List<List<Int>>,  // each service's events, from the top
  arrows: Set<(Int, Int)> = Set(),
  reads: Set<(Int, Text)> = Set(),
  writes: Set<(Int, Text)> = Set(),
  labels: Map<Int, Text> = Map(),
  held: Set<Int> = Set(),
  in_order: Set<(Text, Text)> = Set(),
  next_id: Int = 1,
}

pub fn Model.new(services: [Text]) -> Model {
  Model { services, lines: List.filled(services.size, List<Int>()) }
}

pub fn Model.ids(self) -> List<Int> { @lines.flat_map(line => line) }

// ## Order and races

pub fn Model.links(self) -> Set<(Int, Int)> {
  var links = copy @arrows
  for line in @lines {
    for i, earlier in line {
      for later in line[i + 1..] { links.add((earlier, later)) }
    }
  }

  links
}

// Every pair in which the first must come before the second.
pub fn Model.order(self) -> Set<(Int, Int)> { @closure(@links()) }

// Adds (a, c) wherever there's an (a, b) and a (b, c).
fn Model.closure(self, take pairs: Set<(Int, Int)>) -> Set<(Int, Int)> {
  ids = @ids()
  for middle in ids {
    for a in ids {
      if not pairs.has((a, middle)) { continue }
      for b in ids {
        if pairs.has((middle, b)) { pairs.add((a, b)) }
      }
    }
  }

  pairs
}

pub fn Model.touches(self, id: Int, name: Text) -> Bool {
  @reads.has((id, name)) or @writes.has((id, name))
}

pub fn Model.contested(self, a: Int, b: Int) -> List<Text> {
  data_names.filter(name => {
    @touches(a, name) and @touches(b, name) and [a, b].any(id => @writes.has((id, name)))
  })
}

// Each race's IDs, with the smaller first, and its data.
pub fn Model.races(self) -> List<(Int, Int, List<Text>)> {
  order = @order()
  var races = List<(Int, Int, List<Text>)>()
  for a in @ids() {
    for b in @ids() {
      if a >= b or order.has((a, b)) or order.has((b, a)) { continue }
      if not @contested(a, b).is_empty() { races.push((a, b, @contested(a, b))) }
    }
  }

  races.sorted()
}

// ## Overtakes and hazards

pub fn Model.line_of(self, id: Int) -> Int {
  @lines.find_where(line => line.has(id)) else panic("an event isn't on a line")
}

fn Model.is_above(self, a: Int, b: Int) -> Bool {
  line = @lines[@line_of(a)]
  line.find(a) is some(top) and line.find(b) is some(bottom) and top < bottom
}

fn Model.send_of(self, id: Int) -> Int? {
  @arrows.keys().first_where(((_, receive)) => receive == id).map(((send, _)) => send)
}

pub fn Model.channel_of(self, arrow: (Int, Int)) -> (Text, Text) {
  (@services[@line_of(arrow.0)], @services[@line_of(arrow.1)])
}

// Describes each pair of messages that's received out of order on a channel that's in order.
pub fn Model.overtakes(self) -> List<Text> {
  var overtakes = List<Text>()
  for slow in @arrows {
    (from, to) = @channel_of(slow)
    if not @in_order.has((from, to)) { continue }
    for fast in @arrows {
      if @is_above(slow.0, fast.0) and @is_above(fast.1, slow.1) {
        overtakes.push("send {fast.0} would overtake send {slow.0} on {from} -> {to}")
      }
    }
  }

  overtakes
}

fn Model.trigger(self, id: Int) -> Int? {
  line = @lines[@line_of(id)]
  line.last_where(other => @send_of(other) is not none and not @is_above(id, other))
}

// The simplest hazards, which need no `waits`. If `a` is above `b` on one line, and b's trigger
// could get there first with every other message arriving as drawn, returns that trigger.
pub fn Model.early_trigger(self, order: Set<(Int, Int)>, a: Int, b: Int) -> Int? {
  if not @is_above(a, b) or @contested(a, b).is_empty() { return none }
  receive = try @trigger(b)
  send = try @send_of(receive)
  if not @is_above(a, receive) or a == send or order.has((a, send)) or @held.has(receive) {
    return none
  }

  channel = @channel_of((send, receive))
  is_queued = @in_order.has(channel) and @arrows.any(earlier => {
    @channel_of(earlier) == channel
      and @is_above(earlier.1, receive)
      and (@trigger(a) == earlier.1 or (@held.has(earlier.1) and @is_above(a, earlier.1)))
  })

  if is_queued { none } else { receive }
}

// Every pair in which the second waits for the first. It applies the rules until they add no more.
fn Model.waits(self) -> Set<(Int, Int)> {
  var pairs = copy @arrows
  for line in @lines {
    for at, id in line {
      if at > 0 and @send_of(id) is none { pairs.add((line[at - 1], id)) }
      if @held.has(id) { pairs.extend(line[..at].map(above => (above, id))) }
    }
  }

  loop {
    known = @closure(pairs)
    pairs = known
    for one in @arrows {
      if not @in_order.has(@channel_of(one)) { continue }
      for other in @arrows {
        if known.has((other.0, one.0)) and @channel_of(other) == @channel_of(one) {
          pairs.extend(@ids().filter(id => @trigger(id) == other.1).map(id => (id, one.1)))
        }
      }
    }

    if pairs == known { return pairs }
  }
}

// Each hazard's IDs, with the upper one first, and its data.
pub fn Model.hazards(self) -> List<(Int, Int, List<Text>)> {
  pairs = @order().filter(((a, b)) => not @contested(a, b).is_empty())
  if pairs.is_empty() { return [] }

  waits = @waits()
  pairs.filter(pair => not waits.has(pair)).map(((a, b)) => (a, b, @contested(a, b)))
}

// If these two are a hazard, with `a` first, returns the receive that could arrive early.
pub fn Model.early_receive(self, by_row: [Int], a: Int, b: Int) -> Int? {
  if @contested(a, b).is_empty() { return none }
  (order, waits) = (@order(), @waits())
  if not order.has((a, b)) or waits.has((a, b)) { return none }

  early = by_row.last_where(id => {
    (id == a or order.has((a, id)))
      and (id == b or order.has((id, b)))
      and not @held.has(id)
      and not waits.has((a, id))
      and @send_of(id) is some(send)
      and not order.has((a, send))
  }) else panic("a hazard has no cause")

  early
}

// Each pair that's a race or a hazard, as it's drawn from the top down.
fn Model.flagged(self, by_row: [Int]) -> List<(Int, Int)> {
  warned = Set.of((@races() + @hazards()).flat_map(((a, b, _)) => [(a, b), (b, a)]))
  var pairs = List<(Int, Int)>()
  for row, a in by_row {
    for b in by_row[row + 1..] {
      if warned.has((a, b)) { pairs.push((a, b)) }
    }
  }

  pairs
}

// ## Edits
// Each is made even if that leaves a cycle or an overtake, and returns the reply that the server
// should give if it doesn't.

pub fn no_service(name: Str) -> Text { "error missing there's no service {name}" }

pub fn Model.add_service(edit self, name: Text, left_of: Text?) -> Text {
  if @services.has(name) { return "error exists there's already a service {name}" }

  var column = @services.size
  if left_of is some(neighbor) {
    column = @services.find(neighbor) else return no_service(neighbor)
  }

  @services.insert(column, name)
  @lines.insert(column, [])
  "ok"
}

pub fn Model.drop_service(edit self, name: Text) -> Text {
  column = @services.find(name) else return no_service(name)
  if not @lines[column].is_empty() { return "error busy {name} still has events" }

  @services.remove(column)
  @lines.remove(column)
  @in_order.retain(((from, to)) => from != name and to != name)
  "ok"
}

pub fn Model.merge(edit self, service: Text, into: Text, by_row: [Int]) -> Text {
  gone = @services.find(service) else return no_service(service)
  kept = @services.find(into) else return no_service(into)
  if gone == kept { return "error itself name two different services" }

  was_flagged = @flagged(by_row)
  @lines[kept] = by_row.filter(id => @lines[gone].has(id) or @lines[kept].has(id))
  @services.remove(gone)
  @lines.remove(gone)
  for other in service_names {
    if @in_order.swap_remove((service, other)) { @in_order.add((into, other)) }
  }

  for other in service_names {
    if @in_order.swap_remove((other, service)) { @in_order.add((other, into)) }
  }

  is_flagged = @flagged(by_row)
  lost = was_flagged.filter(pair => not is_flagged.has(pair)).map(((a, b)) => "{a} {b}")
  if lost.is_empty() { return "ok" }
  "ok unflagged {lost.size}: {lost.first_items(10).join(", ")}"
}

// A place on a line, with `index` events above it.
pub data Gap { line: Int, index: Int }

pub fn Model.add_step(edit self, gap: Gap, label: Str) -> Text {
  id = @next_id
  @lines[gap.line].insert(gap.index, id)
  @labels[id] = label
  @next_id += 1
  "ok {id}"
}

pub fn Model.add_arrow(edit self, from: Gap, to: Gap, label: Str) -> Text {
  (send, receive) = (@next_id, @next_id + 1)
  @lines[from.line].insert(from.index, send)
  shift = if to.line == from.line and to.index >= from.index { 1 } else { 0 }
  @lines[to.line].insert(to.index + shift, receive)
  @arrows.add((send, receive))
  @labels[send] = label
  @next_id += 2
  "ok {send} {receive}"
}

pub fn Model.take_off_line(edit self, id: Int) {
  for edit line in @lines { line.retain(other => other != id) }
}

// The gap's index doesn't count the event that's moving.
pub fn Model.move(edit self, id: Int, gap: Gap) -> Text {
  @take_off_line(id)
  @lines[gap.line].insert(gap.index, id)
  "ok"
}

pub fn Model.relabel(edit self, id: Int, label: Str) -> Text {
  @labels[id] = label
  "ok"
}

pub fn Model.remove(edit self, id: Int) -> Text {
  @take_off_line(id)
  for (send, receive) in @arrows.keys() {
    if id != send and id != receive { continue }
    for end in [send, receive] { @take_off_line(end) }
    @arrows.swap_remove((send, receive))
  }

  "ok"
}

pub fn Model.add_reads(edit self, id: Int, names: [Text]) -> Text {
  for name in names { @reads.add((id, name)) }
  "ok"
}

pub fn Model.add_writes(edit self, id: Int, names: [Text]) -> Text {
  for name in names { @writes.add((id, name)) }
  "ok"
}

pub fn Model.clear(edit self, id: Int, name: Text) -> Text {
  @reads.swap_remove((id, name))
  @writes.swap_remove((id, name))
  "ok"
}

pub fn Model.hold(edit self, id: Int, is_on: Bool) -> Text {
  if @send_of(id) is none { return "error kind event {id} isn't a receive" }

  _ = if is_on { @held.add(id) } else { @held.swap_remove(id) }
  "ok"
}

pub fn Model.fifo(edit self, from: Text, to: Text, is_on: Bool) -> Text {
  for name in [from, to] {
    if not @services.has(name) { return no_service(name) }
  }

  _ = if is_on { @in_order.add((from, to)) } else { @in_order.swap_remove((from, to)) }
  "ok"
}
