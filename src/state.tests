// Compares the replies to random edits with a slow model, which is written from SPEC.md's words. It
// has no rows, and calls none of the real code.
import random
import ./helpers { drawn, run }
import ./tracing { follow_arrows, read_row }

const service_names: List<Text> = ["a", "b", "c", "d", "before", "7", "a-very-long-name"]
const data_names: List<Text> = ["x", "y"]

data Model {
  services: List<Text>,    // from left to right
  lines: List<List<Int>>,  // each service's events, from the top
  arrows: Set<(Int, Int)> = Set(),
  reads: Set<(Int, Text)> = Set(),
  writes: Set<(Int, Text)> = Set(),
  labels: Map<Int, Text> = Map(),
  held: Set<Int> = Set(),
  in_order: Set<(Text, Text)> = Set(),
  next_id: Int = 1,
}

fn Model.new(services: [Text]) -> Model {
  Model { services, lines: List.filled(services.size, List<Int>()) }
}

fn Model.ids(self) -> List<Int> { @lines.flat_map(line => line) }

fn Model.links(self) -> Set<(Int, Int)> {
  var links = copy @arrows
  for line in @lines {
    for i, earlier in line {
      for later in line[i + 1..] { links.add((earlier, later)) }
    }
  }

  links
}

// Every pair in which the first must come before the second.
fn Model.order(self) -> Set<(Int, Int)> { @closure(@links()) }

// Adds (a, c) wherever there's an (a, b) and a (b, c).
fn Model.closure(self, take pairs: Set<(Int, Int)>) -> Set<(Int, Int)> {
  ids = @ids()
  for middle in ids {
    for a in ids {
      if not pairs.has((a, middle)) { continue }
      for b in ids {
        if pairs.has((middle, b)) { pairs.add((a, b)) }
      }
    }
  }

  pairs
}

fn Model.touches(self, id: Int, name: Text) -> Bool {
  @reads.has((id, name)) or @writes.has((id, name))
}

fn Model.contested(self, a: Int, b: Int) -> List<Text> {
  data_names.filter(name => {
    @touches(a, name) and @touches(b, name) and [a, b].any(id => @writes.has((id, name)))
  })
}

// Each race's IDs, with the smaller first, and its data.
fn Model.races(self) -> List<(Int, Int, List<Text>)> {
  order = @order()
  var races = List<(Int, Int, List<Text>)>()
  for a in @ids() {
    for b in @ids() {
      if a >= b or order.has((a, b)) or order.has((b, a)) { continue }
      if not @contested(a, b).is_empty() { races.push((a, b, @contested(a, b))) }
    }
  }

  races.sorted()
}

fn Model.line_of(self, id: Int) -> Int {
  @lines.find_where(line => line.has(id)) else panic("an event isn't on a line")
}

fn Model.is_above(self, a: Int, b: Int) -> Bool {
  line = @lines[@line_of(a)]
  line.find(a) is some(top) and line.find(b) is some(bottom) and top < bottom
}

fn Model.send_of(self, id: Int) -> Int? {
  @arrows.keys().first_where(((_, receive)) => receive == id).map(((send, _)) => send)
}

fn Model.channel_of(self, arrow: (Int, Int)) -> (Text, Text) {
  (@services[@line_of(arrow.0)], @services[@line_of(arrow.1)])
}

// Describes each pair of messages that's received out of order on a channel that's in order.
fn Model.overtakes(self) -> List<Text> {
  var overtakes = List<Text>()
  for slow in @arrows {
    (from, to) = @channel_of(slow)
    if not @in_order.has((from, to)) { continue }
    for fast in @arrows {
      if @is_above(slow.0, fast.0) and @is_above(fast.1, slow.1) {
        overtakes.push("send {fast.0} would overtake send {slow.0} on {from} -> {to}")
      }
    }
  }

  overtakes
}

fn Model.trigger(self, id: Int) -> Int? {
  line = @lines[@line_of(id)]
  line.last_where(other => @send_of(other) is not none and not @is_above(id, other))
}

// The simplest hazards, which need no `waits`. If `a` is above `b` on one line, and b's trigger
// could get there first with every other message arriving as drawn, returns that trigger.
fn Model.early_trigger(self, order: Set<(Int, Int)>, a: Int, b: Int) -> Int? {
  if not @is_above(a, b) or @contested(a, b).is_empty() { return none }
  receive = try @trigger(b)
  send = try @send_of(receive)
  if not @is_above(a, receive) or a == send or order.has((a, send)) or @held.has(receive) {
    return none
  }

  channel = @channel_of((send, receive))
  is_queued = @in_order.has(channel) and @arrows.any(earlier => {
    @channel_of(earlier) == channel
      and @is_above(earlier.1, receive)
      and (@trigger(a) == earlier.1 or (@held.has(earlier.1) and @is_above(a, earlier.1)))
  })

  if is_queued { none } else { receive }
}

// Every pair in which the second waits for the first. It applies the rules until they add no more.
fn Model.waits(self) -> Set<(Int, Int)> {
  var pairs = copy @arrows
  for line in @lines {
    for at, id in line {
      if at > 0 and @send_of(id) is none { pairs.add((line[at - 1], id)) }
      if @held.has(id) { pairs.extend(line[..at].map(above => (above, id))) }
    }
  }

  loop {
    known = @closure(pairs)
    pairs = known
    for one in @arrows {
      if not @in_order.has(@channel_of(one)) { continue }
      for other in @arrows {
        if known.has((other.0, one.0)) and @channel_of(other) == @channel_of(one) {
          pairs.extend(@ids().filter(id => @trigger(id) == other.1).map(id => (id, one.1)))
        }
      }
    }

    if pairs == known { return pairs }
  }
}

// Each hazard's IDs, with the upper one first, and its data.
fn Model.hazards(self) -> List<(Int, Int, List<Text>)> {
  pairs = @order().filter(((a, b)) => not @contested(a, b).is_empty())
  if pairs.is_empty() { return [] }

  waits = @waits()
  pairs.filter(pair => not waits.has(pair)).map(((a, b)) => (a, b, @contested(a, b)))
}

// If these two are a hazard, with `a` first, returns the receive that could arrive early.
fn Model.early_receive(self, by_row: [Int], a: Int, b: Int) -> Int? {
  if @contested(a, b).is_empty() { return none }
  (order, waits) = (@order(), @waits())
  if not order.has((a, b)) or waits.has((a, b)) { return none }

  early = by_row.last_where(id => {
    (id == a or order.has((a, id)))
      and (id == b or order.has((id, b)))
      and not @held.has(id)
      and not waits.has((a, id))
      and @send_of(id) is some(send)
      and not order.has((a, send))
  }) else panic("a hazard has no cause")

  early
}

// Each pair that's a race or a hazard, as it's drawn from the top down.
fn Model.flagged(self, by_row: [Int]) -> List<(Int, Int)> {
  warned = Set.of((@races() + @hazards()).flat_map(((a, b, _)) => [(a, b), (b, a)]))
  var pairs = List<(Int, Int)>()
  for row, a in by_row {
    for b in by_row[row + 1..] {
      if warned.has((a, b)) { pairs.push((a, b)) }
    }
  }

  pairs
}

// ## Edits
// Each is made even if that leaves a cycle or an overtake, and returns the reply that the server
// should give if it doesn't.

fn no_service(name: Str) -> Text { "error missing there's no service {name}" }

fn Model.add_service(edit self, name: Text, left_of: Text?) -> Text {
  if @services.has(name) { return "error exists there's already a service {name}" }

  var column = @services.size
  if left_of is some(neighbor) {
    column = @services.find(neighbor) else return no_service(neighbor)
  }

  @services.insert(column, name)
  @lines.insert(column, [])
  "ok"
}

fn Model.drop_service(edit self, name: Text) -> Text {
  column = @services.find(name) else return no_service(name)
  if not @lines[column].is_empty() { return "error busy {name} still has events" }

  @services.remove(column)
  @lines.remove(column)
  @in_order.retain(((from, to)) => from != name and to != name)
  "ok"
}

fn Model.merge(edit self, service: Text, into: Text, by_row: [Int]) -> Text {
  gone = @services.find(service) else return no_service(service)
  kept = @services.find(into) else return no_service(into)
  if gone == kept { return "error itself name two different services" }

  was_flagged = @flagged(by_row)
  @lines[kept] = by_row.filter(id => @lines[gone].has(id) or @lines[kept].has(id))
  @services.remove(gone)
  @lines.remove(gone)
  for other in service_names {
    if @in_order.swap_remove((service, other)) { @in_order.add((into, other)) }
  }

  for other in service_names {
    if @in_order.swap_remove((other, service)) { @in_order.add((other, into)) }
  }

  is_flagged = @flagged(by_row)
  lost = was_flagged.filter(pair => not is_flagged.has(pair)).map(((a, b)) => "{a} {b}")
  if lost.is_empty() { return "ok" }
  "ok unflagged {lost.size}: {lost.first_items(10).join(", ")}"
}

// A place on a line, with `index` events above it.
data Gap { line: Int, index: Int }

fn Model.add_step(edit self, gap: Gap, label: Str) -> Text {
  id = @next_id
  @lines[gap.line].insert(gap.index, id)
  @labels[id] = label
  @next_id += 1
  "ok {id}"
}

fn Model.add_arrow(edit self, from: Gap, to: Gap, label: Str) -> Text {
  (send, receive) = (@next_id, @next_id + 1)
  @lines[from.line].insert(from.index, send)
  shift = if to.line == from.line and to.index >= from.index { 1 } else { 0 }
  @lines[to.line].insert(to.index + shift, receive)
  @arrows.add((send, receive))
  @labels[send] = label
  @next_id += 2
  "ok {send} {receive}"
}

fn Model.take_off_line(edit self, id: Int) {
  for edit line in @lines { line.retain(other => other != id) }
}

// The gap's index doesn't count the event that's moving.
fn Model.move(edit self, id: Int, gap: Gap) -> Text {
  @take_off_line(id)
  @lines[gap.line].insert(gap.index, id)
  "ok"
}

fn Model.relabel(edit self, id: Int, label: Str) -> Text {
  @labels[id] = label
  "ok"
}

fn Model.remove(edit self, id: Int) -> Text {
  @take_off_line(id)
  for (send, receive) in @arrows.keys() {
    if id != send and id != receive { continue }
    for end in [send, receive] { @take_off_line(end) }
    @arrows.swap_remove((send, receive))
  }

  "ok"
}

fn Model.add_reads(edit self, id: Int, names: [Text]) -> Text {
  for name in names { @reads.add((id, name)) }
  "ok"
}

fn Model.add_writes(edit self, id: Int, names: [Text]) -> Text {
  for name in names { @writes.add((id, name)) }
  "ok"
}

fn Model.clear(edit self, id: Int, name: Text) -> Text {
  @reads.swap_remove((id, name))
  @writes.swap_remove((id, name))
  "ok"
}

fn Model.hold(edit self, id: Int, is_on: Bool) -> Text {
  if @send_of(id) is none { return "error kind event {id} isn't a receive" }

  _ = if is_on { @held.add(id) } else { @held.swap_remove(id) }
  "ok"
}

fn Model.fifo(edit self, from: Text, to: Text, is_on: Bool) -> Text {
  for name in [from, to] {
    if not @services.has(name) { return no_service(name) }
  }

  _ = if is_on { @in_order.add((from, to)) } else { @in_order.swap_remove((from, to)) }
  "ok"
}

// ## Random edits

// A command, and the reply that it should get unless it makes a cycle or an overtake.
data Exchange { command: Text, reply: Text }

// Picks one of the choices, each as often as the weight beside it says.
fn weighted<T: Copy>(choices: [(T, Int)], edit rng: random.Rng) -> T {
  var left = rng.below(choices.sum(((_, weight)) => weight))
  for (choice, weight) in choices {
    if left < weight { return choice }
    left -= weight
  }

  panic("the draw is below the sum of the weights")
}

type AnyEdit = service | drop | stale | hold | fifo | merge | event

const any_edits: List<(AnyEdit, Int)> = [
  (:service, 1),
  (:drop, 1),
  (:stale, 1),
  (:hold, 1),
  (:fifo, 1),
  (:merge, 1),
  (:event, 9),
]

// `by_row` has the IDs as they're drawn, which only a merge needs.
fn any_edit(edit model: Model, by_row: [Int], edit rng: random.Rng) -> Exchange {
  if model.services.is_empty() { return add_service(edit model, edit rng) }
  match weighted(any_edits, edit rng) {
    :service => add_service(edit model, edit rng)
    :drop => drop_service(edit model, edit rng)
    :stale => stale_edit(model, edit rng)
    :hold => hold(edit model, edit rng)
    :fifo => fifo(edit model, edit rng)
    :merge => merge(edit model, by_row, edit rng)
    :event => event_edit(edit model, edit rng)
  }
}

// The edits that crowd a few lines with messages and cures.
type BusyEdit = arrow | hold | fifo | event

fn busy_edit(edit model: Model, mix: [(BusyEdit, Int)], edit rng: random.Rng) -> Exchange {
  match weighted(mix, edit rng) {
    :arrow => add_arrow(edit model, edit rng)
    :hold => hold(edit model, edit rng)
    :fifo => fifo(edit model, edit rng)
    :event => event_edit(edit model, edit rng)
  }
}

type EventEdit = arrow | step | move | remove | clear | read | write | label

const event_edits: List<(EventEdit, Int)> = [
  (:arrow, 3),
  (:step, 1),
  (:move, 3),
  (:remove, 1),
  (:clear, 1),
  (:read, 2),
  (:write, 2),
  (:label, 1),
]

fn event_edit(edit model: Model, edit rng: random.Rng) -> Exchange {
  id = rng.choice(model.ids()) else return add_arrow(edit model, edit rng)
  names = List.filled_by(1 + rng.below(2), _ => data_names[rng.below(data_names.size)])
  match weighted(event_edits, edit rng) {
    :arrow => add_arrow(edit model, edit rng)
    :step => add_step(edit model, "use {names[0]}", edit rng)
    :move => move(edit model, id, edit rng)
    :remove => remove(edit model, id)
    :clear if model.touches(id, names[0]) => clear(edit model, id, names[0])
    :clear | :read => add_reads(edit model, id, names)
    :write => add_writes(edit model, id, names)
    :label => relabel(edit model, id, "about {names[0]}")
  }
}

// ## Services

fn random_service(edit rng: random.Rng) -> Text { service_names[rng.below(service_names.size)] }

fn add_service(edit model: Model, edit rng: random.Rng) -> Exchange {
  (name, neighbor) = (random_service(edit rng), random_service(edit rng))
  if rng.below(2) == 0 {
    return Exchange { command: "service {name}", reply: model.add_service(name, none) }
  }

  Exchange { command: "service {name} before {neighbor}", reply: model.add_service(name, neighbor) }
}

fn drop_service(edit model: Model, edit rng: random.Rng) -> Exchange {
  name = random_service(edit rng)
  Exchange { command: "drop {name}", reply: model.drop_service(name) }
}

fn merge(edit model: Model, by_row: [Int], edit rng: random.Rng) -> Exchange {
  (service, into) = (random_service(edit rng), random_service(edit rng))
  Exchange { command: "merge {service} {into}", reply: model.merge(service, into, by_row) }
}

// ## Events

// A gap, and one of the ways to name it.
data Spot { gap: Gap, word: Text }

fn random_spot(model: Model, edit rng: random.Rng) -> Spot {
  line = rng.below(model.services.size)
  spot_on(model, line, edit rng)
}

fn spot_on(model: Model, line: Int, edit rng: random.Rng) -> Spot {
  ids = model.lines[line]
  index = rng.below(ids.size + 1)
  word = if index > 0 and rng.below(2) == 0 {
    "after:{ids[index - 1]}"
  } else if index < ids.size {
    "before:{ids[index]}"
  } else {
    model.services[line]
  }

  Spot { gap: Gap { line, index }, word }
}

fn add_step(edit model: Model, label: Str, edit rng: random.Rng) -> Exchange {
  spot = random_spot(model, edit rng)
  Exchange { command: "step {spot.word} {label}", reply: model.add_step(spot.gap, label) }
}

fn add_arrow(edit model: Model, edit rng: random.Rng) -> Exchange {
  // The rules about channels only apply where several messages share one.
  (from, to) = if rng.below(2) == 0 and rng.choice(model.arrows.keys()) is some((send, receive)) {
    (
      spot_on(model, model.line_of(send), edit rng),
      spot_on(model, model.line_of(receive), edit rng),
    )
  } else {
    (random_spot(model, edit rng), random_spot(model, edit rng))
  }

  reply = model.add_arrow(from.gap, to.gap, "call")
  Exchange { command: "arrow {from.word} {to.word} call", reply }
}

fn move(edit model: Model, id: Int, edit rng: random.Rng) -> Exchange {
  var others = copy model
  others.take_off_line(id)
  spot = random_spot(others, edit rng)
  Exchange { command: "move {id} {spot.word}", reply: model.move(id, spot.gap) }
}

fn relabel(edit model: Model, id: Int, label: Str) -> Exchange {
  Exchange { command: "label {id} {label}", reply: model.relabel(id, label) }
}

fn remove(edit model: Model, id: Int) -> Exchange {
  Exchange { command: "remove {id}", reply: model.remove(id) }
}

// ## Reads and writes

fn add_reads(edit model: Model, id: Int, names: [Text]) -> Exchange {
  Exchange { command: "read {id} {names.join(" ")}", reply: model.add_reads(id, names) }
}

fn add_writes(edit model: Model, id: Int, names: [Text]) -> Exchange {
  Exchange { command: "write {id} {names.join(" ")}", reply: model.add_writes(id, names) }
}

fn clear(edit model: Model, id: Int, name: Text) -> Exchange {
  Exchange { command: "clear {id} {name}", reply: model.clear(id, name) }
}

// ## The cures for hazards

fn random_switch(edit rng: random.Rng) -> Text {
  if rng.below(3) == 0 { "off" } else { "on" }
}

fn hold(edit model: Model, edit rng: random.Rng) -> Exchange {
  id = rng.choice(model.ids()) else return add_arrow(edit model, edit rng)
  switch = random_switch(edit rng)
  Exchange { command: "hold {id} {switch}", reply: model.hold(id, switch == "on") }
}

// Mostly it picks a channel that has messages.
fn fifo(edit model: Model, edit rng: random.Rng) -> Exchange {
  (from, to) = if rng.below(4) > 0 and rng.choice(model.arrows.keys()) is some(arrow) {
    model.channel_of(arrow)
  } else {
    (random_service(edit rng), random_service(edit rng))
  }

  switch = random_switch(edit rng)
  Exchange { command: "fifo {from} {to} {switch}", reply: model.fifo(from, to, switch == "on") }
}

// ## Edits that name what isn't there

// It names a service or an event that has been removed, or was never there.
fn stale_edit(model: Model, edit rng: random.Rng) -> Exchange {
  service = random_service(edit rng)
  if not model.services.has(service) {
    return Exchange { command: command_at(model, service, edit rng), reply: no_service(service) }
  }

  gone = List.filled_by(model.next_id + 1, id => id).filter(id => not model.ids().has(id))
  id = gone[rng.below(gone.size)]
  command = match rng.below(9) {
    0 => "move {id} {random_spot(model, edit rng).word}"
    1 => "remove {id}"
    2 => "label {id} late"
    3 => "read {id} x"
    4 => "write {id} x"
    5 => "clear {id} x"
    6 => "hold {id} on"
    7 => command_at(model, "before:{id}", edit rng)
    else => command_at(model, "after:{id}", edit rng)
  }

  Exchange { command, reply: "error missing there's no event {id}" }
}

// A command that has this place, and whose other arguments are in the diagram.
fn command_at(model: Model, place: Str, edit rng: random.Rng) -> Text {
  other = random_spot(model, edit rng).word
  moved = rng.choice(model.ids())
  match rng.below(4) {
    0 => "arrow {place} {other}"
    1 => "arrow {other} {place}"
    2 if moved is some(id) => "move {id} {place}"
    else => "step {place}"
  }
}

// ## Reading views and replies

fn number(word: Str) -> Int { word.to_int() else panic("not a number: {word}") }

fn expect_same_layout(model: Model, layout: Str) {
  var services = List<Text>(), lines = List<List<Int>>(), rows = Map<Int, Int>()
  var arrows = Set<(Int, Int)>(), races = List<(Int, Int, List<Text>)>()
  var reads = List<(Int, Text)>(), writes = List<(Int, Text)>(), held = List<Int>()
  var in_order = List<(Text, Text)>(), hazards = List<(Int, Int, List<Text>)>()
  for line in layout.lines() {
    words = line.words().list()
    match words[..] {
      ["service", name] => {
        services.push(name)
        lines.push([])
      }
      ["event", id, row, service, ..] => {
        lines[services.find(service) else panic("no such service")].push(number(id))
        expect number(row) == rows.size + 1
        rows[number(id)] = number(row)
        expect words[5..].join(" ") == (model.labels.get(number(id)) else "")
      }
      ["reads", id, ..] => reads.extend(words[2..].map(name => (number(id), "{name}")))
      ["writes", id, ..] => writes.extend(words[2..].map(name => (number(id), "{name}")))
      ["arrow", send, receive] => {
        expect rows.get(number(send)) is some(top)
          and rows.get(number(receive)) is some(bottom)
          and top < bottom
        arrows.add((number(send), number(receive)))
      }
      ["hazard", a, b, ..] =>
        hazards.push((number(a), number(b), words[3..].map(name => "{name}").sorted()))
      ["held", id] => held.push(number(id))
      ["fifo", from, to] => in_order.push((from, to))
      ["race", one, other, ..] => {
        (a, b) = (number(one), number(other))
        expect rows.get(a) is some(top) and rows.get(b) is some(bottom) and top < bottom
        races.push((min(a, b), max(a, b), words[3..].map(name => "{name}").sorted()))
      }
      else => {}
    }
  }

  expect services == model.services
  expect lines == model.lines
  expect arrows == model.arrows
  expect reads.sorted() == model.reads.keys().filter(((id, _)) => rows.has(id)).sorted()
  expect writes.sorted() == model.writes.keys().filter(((id, _)) => rows.has(id)).sorted()
  expect held == rows.keys().filter(id => model.held.has(id))
  expect in_order == model.in_order.keys().sorted()
  expect races.sorted() == model.races()
  expect hazards == model.hazards().sorted_by(((a, b, _)) => (rows[a], rows[b]))
}

// Reads the picture as a person would, looking down from each service's name for its events.
fn expect_same_picture(model: Model, picture: Str) {
  lines = picture.lines()
  if model.services.is_empty() {
    expect lines[1..] == ["(no services yet)", "end"]
    return
  }

  heading = lines[1]
  rows = lines[2..2 + model.ids().size].map(line => read_row(line))
  races = model.races()
  row_of = Map.of_pairs(List.filled_by(rows.size, at => (rows[at].id, at)))
  hazards = model.hazards().sorted_by(((a, b, _)) => (row_of[a], row_of[b]))
  expect heading.words().list().join(" ") == model.services.join(" ")
  for column, service in model.services {
    x = " {heading} ".find_bytes(" {service} ") else panic("a service has no heading")
    expect rows.filter(row => row.dot == x).map(row => row.id) == model.lines[column]
  }

  for row in rows {
    is_racing = races.any(((a, b, _)) => a == row.id or b == row.id)
    is_swapping = hazards.any(((a, b, _)) => a == row.id or b == row.id)
    expect (row.cells[row.dot] == '✗') == is_racing
    expect (row.cells[row.dot] == '!') == (is_swapping and not is_racing)
    expect row.caption.replace("y, x", "x, y") == model.caption(row.id, is_racing, is_swapping)
  }

  expect follow_arrows(heading, rows) == model.arrows.keys().sorted()

  ending = hazards.map(((a, b, names)) => "! {a} and {b} could swap on {names.join(", ")}")
    + model.in_order.keys().sorted().map(((from, to)) => "in order: {from} -> {to}")
    + ["end"]
  expect lines.last_items(ending.size).join("\n").replace("y, x", "x, y") == ending.join("\n")

  listed = lines[2 + rows.size..lines.size - ending.size]
  if races.is_empty() {
    expect listed == ["no races"]
  } else {
    expect listed.map(line => listed_race(line)).sorted() == races
  }
}

fn Model.caption(self, id: Int, is_racing: Bool, is_swapping: Bool) -> Text {
  var text: Text = @labels.get(id) else ""
  for (send, receive) in @arrows {
    if receive == id {
      text.add(" (from {send}{if @held.has(id) { ", held" } else { "" }})")
    }
  }

  reads = data_names.filter(name => @reads.has((id, name)))
  writes = data_names.filter(name => @writes.has((id, name)))
  if not reads.is_empty() { text.add(" [reads {reads.join(", ")}]") }
  if not writes.is_empty() { text.add(" [writes {writes.join(", ")}]") }
  if is_racing { text.add(" RACE") }
  if is_swapping { text.add(" HAZARD") }
  text.trim()
}

// Reads a line such as "✗ 2 and 4 race on x, y".
fn listed_race(line: Str) -> (Int, Int, List<Text>) {
  (pair, names) = line.cut_text(" race on ")
  ["✗", one, "and", other] = pair.words().list()[..] else panic("not a race: {line}")
  (a, b) = (number(one), number(other))
  (min(a, b), max(a, b), sorted_names(names else "", ", "))
}

fn sorted_names(text: Str, separator: Str) -> List<Text> {
  text.split_text(separator).map(name => "{name}").sorted()
}

// Returns the IDs on a chain such as "1@a -> 2@b", each of whose links has to be in the model.
fn expect_real_chain(model: Model, chain: Str) -> List<Int> {
  var ids = List<Int>()
  for tag in chain.split_text(" -> ") {
    (id, service) = tag.cut('@')
    expect model.services.find(service else "") is some(line) and model.lines[line].has(number(id))
    ids.push(number(id))
  }

  expect ids.size >= 2
  links = model.links()
  for i in 1..ids.size { expect links.has((ids[i - 1], ids[i])) }
  ids
}

// `edited` has had the edit that was refused.
fn expect_real_cycle(edited: Model, command: Str, reply: Str) {
  var chain: Text = reply.strip_prefix("error cycle an event would come before itself: ")
    else panic("a cycle got this reply: {reply}")

  // A refused arrow has no IDs. Its chain starts at the receive, and ends with the arrow itself.
  if command.starts_with("arrow ") {
    (send, receive) = (edited.next_id - 2, edited.next_id - 1)
    ["", start, sender, receiver] =
      chain.split_text("new@").list()[..] else panic("the new arrow isn't in {chain}")
    chain = "{receive}@{start}{send}@{sender}{receive}@{receiver}"
  }

  ids = expect_real_chain(edited, chain)
  expect ids.first() == ids.last()
}

fn expect_real_overtake(edited: Model, new_send: Int, reply: Str) {
  expect edited.overtakes()
    .any(pair => reply == "error overtake {pair.replace("send {new_send} ", "the new send ")}")
}

fn expect_right_reason(model: Model, edit state: State, a: Int, b: Int) {
  reply = run(edit state, "why {a} {b}")
  order = model.order()
  chain = reply.strip_prefix("ok ordered ") else {
    expect not order.has((a, b)) and not order.has((b, a))
    if reply.strip_prefix("ok race ") is some(names) {
      expect sorted_names(names, " ") == model.contested(a, b)
    } else {
      expect reply == "ok unordered" and model.contested(a, b).is_empty()
    }

    return
  }

  by_row = ids_by_row(state)
  early = model.early_receive(by_row, a, b) else model.early_receive(by_row, b, a)
  caveat = if early is some(receive) { " unless {receive} arrives early" } else { "" }
  expect chain.ends_with(caveat)

  ids = expect_real_chain(model, chain.trim_suffix(caveat))
  expect [ids[0], ids[ids.size - 1]].sorted() == [a, b].sorted()
}

// Whatever else is a hazard, the simplest ones are, and their cause is the lower event's trigger.
fn expect_simplest_hazards(model: Model, edit state: State) {
  order = model.order()
  for (a, b) in order {
    trigger = model.early_trigger(order, a, b) else continue
    expect run(edit state, "why {a} {b}").ends_with(" unless {trigger} arrives early")
  }
}

fn ids_by_row(state: State) -> List<Int> { state.diagram.events.map(event => Int(event.id)) }

// An event only loses its place to another if it's the one that was moved, or has to follow a
// receive that was lowered to just below its send. Returns whether one was lowered.
fn expect_steady_rows(model: Model, command: Str, before: [Int], after: [Int]) -> Bool {
  moved = if command.words().list()[..] is ["move", id, _] { number(id) } else { 0 }
  kept = after.filter(id => before.has(id) and id != moved)
  was = before.filter(id => kept.has(id))
  if kept == was { return false }

  edited = if command.starts_with("arrow ") { model.next_id - 1 } else { moved }
  (send, receive) = model.arrows.keys().first_where(((from, to)) => edited == from or edited == to)
    else panic("rows changed after {command}")
  row = after.find(send) else panic("a send has no row")
  expect after[row + 1] == receive

  order = model.order()
  for at, upper in was {
    for lower in was[at + 1..] {
      if kept.find(upper) is some(a) and kept.find(lower) is some(b) and a > b {
        expect upper == receive or order.has((receive, upper))
        expect lower != receive and not order.has((receive, lower))
      }
    }
  }

  true
}

fn lines_of(kind: Str, view: Str) -> Text {
  view.lines().filter(line => line.starts_with("{kind} ")).join("\n")
}

// The command's first word, and then "ok" or the error's code.
fn kind_of(command: Str, reply: Str) -> Text {
  "{command.cut(' ').0} {reply.trim_prefix("error ").cut(' ').0}"
}

fn empty_lines(services: [Text]) -> State {
  drawn(services.map(name => "service {name}").join("; "))
}

const kinds_to_reach: List<Text> = [
  "service ok", "service exists", "service missing", "drop ok", "drop busy", "drop missing",
  "step missing", "arrow missing", "arrow cycle", "move missing", "move cycle", "remove missing",
  "label missing", "read missing", "write missing", "clear missing", "clear ok",
  "race on x", "race on y", "race on x y", "receive lowered",
  "hold ok", "hold kind", "hold missing", "fifo ok", "fifo missing",
  "fifo overtake", "arrow overtake", "move overtake", "hazard",
  "merge ok", "merge missing", "merge itself",
]

test "random edits agree with the model" {
  var seen = Map<Text, Int>(), rounds_with_races = 0
  for seed in 0..120 {
    var rng = random.new(seed), model = Model(["a", "b", "c", "d"])
    var state = empty_lines(model.services)
    for _ in 0..100 {
      var edited = copy model
      rows_before = ids_by_row(state)
      exchange = any_edit(edit edited, rows_before, edit rng)
      reply = run(edit state, exchange.command)
      seen.increment(kind_of(exchange.command, reply))
      if edited.order().any(((a, b)) => a == b) {
        expect_real_cycle(edited, exchange.command, reply)
      } else if not edited.overtakes().is_empty() {
        expect_real_overtake(edited, model.next_id, reply)
      } else {
        expect reply == exchange.reply
        model = edited
      }

      if expect_steady_rows(model, exchange.command, rows_before, ids_by_row(state)) {
        seen.increment("receive lowered")
      }

      expect_same_layout(model, run(edit state, "layout"))
      expect_same_picture(model, run(edit state, "picture"))
      if rng.choice(model.ids()) is some(a) and rng.choice(model.ids()) is some(b) and a != b {
        expect_right_reason(model, edit state, a, b)
      }
    }

    // A random pair seldom races, so ask about each pair that does.
    for (a, b, names) in model.races() {
      expect_right_reason(model, edit state, a, b)
      seen.increment("race on {names.join(" ")}")
    }

    flagged = lines_of("race", run(edit state, "races"))
    expect flagged == lines_of("race", run(edit state, "layout"))
    if not flagged.is_empty() { rounds_with_races += 1 }

    hazards = lines_of("hazard", run(edit state, "races"))
    expect hazards == lines_of("hazard", run(edit state, "layout"))
    if not hazards.is_empty() { seen.increment("hazard") }
  }

  // The edits do reach the cases that matter.
  expect (seen.get("arrow cycle") else 0) + (seen.get("move cycle") else 0) > 300
  expect rounds_with_races > 30
  expect kinds_to_reach.filter(kind => (seen.get(kind) else 0) < 20) == []
}

// Tries this many random edits, and keeps the model in step with those that are accepted.
fn make_busy(
  edit model: Model,
  edit state: State,
  tries: Int,
  mix: [(BusyEdit, Int)],
  edit rng: random.Rng,
) {
  for _ in 0..tries {
    var edited = copy model
    exchange = busy_edit(edit edited, mix, edit rng)
    if run(edit state, exchange.command).starts_with("ok") { model = edited }
    expect model.overtakes() == []
  }
}

fn write_everywhere(edit model: Model, edit state: State) {
  for id in model.ids() {
    model.writes.add((id, "x"))
    expect run(edit state, "write {id} x") == "ok"
  }
}

// Among edits of every kind, few pairs get as far as the cures. Here every event writes one name.
test "hazards and their cures agree with the model on three busy lines" {
  mix: List<(BusyEdit, Int)> = [(:arrow, 2), (:hold, 2), (:fifo, 1), (:event, 1)]
  var seen = Map<Text, Int>()
  for seed in 0..160 {
    var rng = random.new(seed), model = Model(["a", "b", "c"])
    var state = empty_lines(model.services)
    make_busy(edit model, edit state, 90, mix, edit rng)
    write_everywhere(edit model, edit state)
    expect_same_layout(model, run(edit state, "layout"))
    for line in model.lines {
      if rng.choice(line) is some(a) and rng.choice(line) is some(b) and a != b {
        expect_right_reason(model, edit state, a, b)
      }
    }

    expect_simplest_hazards(model, edit state)
    hazards = model.hazards()
    for _ in 0..3 {
      if rng.choice(hazards) is some((a, b, _)) { expect_right_reason(model, edit state, a, b) }
    }

    without_hold = Model { ..model, held: Set() }.hazards()
    without_fifo = Model { ..model, in_order: Set() }.hazards()
    if without_hold != hazards { seen.increment("hold") }
    if without_fifo != hazards { seen.increment("fifo") }
    if without_hold.any(pair => without_fifo.has(pair) and not hazards.has(pair)) {
      seen.increment("both")
    }
  }

  expect ["hold", "fifo", "both"].filter(cure => (seen.get(cure) else 0) < 20) == []
}

// Among edits of every kind, few merges meet crossing messages. Here each pair of lines is tried.
test "merges agree with the model on four busy lines, and keep every row and every order" {
  mix: List<(BusyEdit, Int)> = [(:arrow, 1), (:hold, 1), (:fifo, 1), (:event, 5)]
  var seen = Map<Text, Int>()
  for seed in 0..80 {
    var rng = random.new(seed), model = Model(["a", "b", "c", "d"])
    var state = empty_lines(model.services)
    make_busy(edit model, edit state, 40, mix, edit rng)
    expect_right_merges(model, state, edit seen)
    write_everywhere(edit model, edit state)
    expect_right_merges(model, state, edit seen)
  }

  kinds = ["merge ok", "merge overtake", "few unflagged", "many unflagged"]
  expect kinds.filter(kind => (seen.get(kind) else 0) < 200) == []
}

fn expect_right_merges(model: Model, state: State, edit seen: Map<Text, Int>) {
  for service in model.services {
    for into in model.services {
      reply = expect_right_merge(model, state, service, into)
      seen.increment(kind_of("merge", reply))
      if reply.strip_prefix("ok unflagged ") is some(rest) {
        seen.increment(
          if number(rest.cut(':').0) > 10 { "many unflagged" } else { "few unflagged" }
        )
      }
    }
  }
}

// Returns the reply that it got.
fn expect_right_merge(model: Model, before: State, service: Text, into: Text) -> Text {
  var merged = copy model, state = copy before
  expected = merged.merge(service, into, ids_by_row(before))
  reply = run(edit state, "merge {service} {into}")
  if merged.overtakes().is_empty() {
    expect reply == expected
    expect ids_by_row(state) == ids_by_row(before)
    expect_same_layout(merged, run(edit state, "layout"))
    expect_same_picture(merged, run(edit state, "picture"))
    expect merged.order().has_all(model.order())
  } else {
    expect_real_overtake(merged, model.next_id, reply)
    expect state == before
  }

  reply
}
