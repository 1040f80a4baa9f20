// Reads views and replies as a client would, and expects them to say what the model does.
import ./helpers { ids_by_row, run }
import ./model { data_names, Model }
import ./state { State }
import ./tracing { follow_arrows, read_row }

pub fn number(word: Str) -> Int { word.to_int() else panic("not a number: {word}") }

pub fn expect_same_layout(model: Model, layout: Str) {
  var services = List<Text>(), lines = List<List<Int>>(), rows = Map<Int, Int>()
  var arrows = Set<(Int, Int)>(), races = List<(Int, Int, List<Text>)>()
  var reads = List<(Int, Text)>(), writes = List<(Int, Text)>(), held = List<Int>()
  var in_order = List<(Text, Text)>(), hazards = List<(Int, Int, List<Text>)>()
  for line in layout.lines() {
    words = line.words().list()
    match words[..] {
      ["service", name] => {
        services.push(name)
        lines.push([])
      }
      ["event", id, row, service, ..] => {
        lines[services.find(service) else panic("no such service")].push(number(id))
        expect number(row) == rows.size + 1
        rows[number(id)] = number(row)
        expect words[5..].join(" ") == (model.labels.get(number(id)) else "")
      }
      ["reads", id, ..] => reads.extend(words[2..].map(name => (number(id), "{name}")))
      ["writes", id, ..] => writes.extend(words[2..].map(name => (number(id), "{name}")))
      ["arrow", send, receive] => {
        expect rows.get(number(send)) is some(top)
          and rows.get(number(receive)) is some(bottom)
          and top < bottom
        arrows.add((number(send), number(receive)))
      }
      ["hazard", a, b, ..] =>
        hazards.push((number(a), number(b), words[3..].map(name => "{name}").sorted()))
      ["held", id] => held.push(number(id))
      ["fifo", from, to] => in_order.push((from, to))
      ["race", one, other, ..] => {
        (a, b) = (number(one), number(other))
        expect rows.get(a) is some(top) and rows.get(b) is some(bottom) and top < bottom
        races.push((min(a, b), max(a, b), words[3..].map(name => "{name}").sorted()))
      }
      else => {}
    }
  }

  expect services == model.services
  expect lines == model.lines
  expect arrows == model.arrows
  expect reads.sorted() == model.reads.keys().filter(((id, _)) => rows.has(id)).sorted()
  expect writes.sorted() == model.writes.keys().filter(((id, _)) => rows.has(id)).sorted()
  expect held == rows.keys().filter(id => model.held.has(id))
  expect in_order == model.in_order.keys().sorted()
  expect races.sorted() == model.races()
  expect hazards == model.hazards().sorted_by(((a, b, _)) => (rows[a], rows[b]))
}

// Reads the picture as a person would, looking down from each service's name for its events.
pub fn expect_same_picture(model: Model, picture: Str) {
  lines = picture.lines()
  if model.services.is_empty() {
    expect lines[1..] == ["(no services yet)", "end"]
    return
  }

  heading = lines[1]
  rows = lines[2..2 + model.ids().size].map(line => read_row(line))
  races = model.races()
  row_of = Map.of_pairs(List.filled_by(rows.size, at => (rows[at].id, at)))
  hazards = model.hazards().sorted_by(((a, b, _)) => (row_of[a], row_of[b]))
  expect heading.words().list().join(" ") == model.services.join(" ")
  for column, service in model.services {
    x = " {heading} ".find_bytes(" {service} ") else panic("a service has no heading")
    expect rows.filter(row => row.dot == x).map(row => row.id) == model.lines[column]
  }

  for row in rows {
    is_in_race = races.any(((a, b, _)) => a == row.id or b == row.id)
    is_in_hazard = hazards.any(((a, b, _)) => a == row.id or b == row.id)
    expect (row.cells[row.dot] == '✗') == is_in_race
    expect (row.cells[row.dot] == '!') == (is_in_hazard and not is_in_race)
    expect row.caption.replace("y, x", "x, y")
      == expected_caption(model, row.id, is_in_race, is_in_hazard)
  }

  expect follow_arrows(heading, rows) == model.arrows.keys().sorted()

  ending = hazards.map(((a, b, names)) => "! {a} and {b} could swap on {names.join(", ")}")
    + model.in_order.keys().sorted().map(((from, to)) => "in order: {from} -> {to}")
    + ["end"]
  expect lines.last_items(ending.size).join("\n").replace("y, x", "x, y") == ending.join("\n")

  listed = lines[2 + rows.size..lines.size - ending.size]
  if races.is_empty() {
    expect listed == ["no races"]
  } else {
    expect listed.map(line => listed_race(line)).sorted() == races
  }
}

fn expected_caption(model: Model, id: Int, is_in_race: Bool, is_in_hazard: Bool) -> Text {
  var text: Text = model.labels.get(id) else ""
  for (send, receive) in model.arrows {
    if receive == id {
      text.add(" (from {send}{if model.held.has(id) { ", held" } else { "" }})")
    }
  }

  reads = data_names.filter(name => model.reads.has((id, name)))
  writes = data_names.filter(name => model.writes.has((id, name)))
  if not reads.is_empty() { text.add(" [reads {reads.join(", ")}]") }
  if not writes.is_empty() { text.add(" [writes {writes.join(", ")}]") }
  if is_in_race { text.add(" RACE") }
  if is_in_hazard { text.add(" HAZARD") }
  text.trim()
}

// Reads a line such as "✗ 2 and 4 race on x, y".
fn listed_race(line: Str) -> (Int, Int, List<Text>) {
  (pair, names) = line.cut_text(" race on ")
  ["✗", one, "and", other] = pair.words().list()[..] else panic("not a race: {line}")
  (a, b) = (number(one), number(other))
  (min(a, b), max(a, b), sorted_names(names else "", ", "))
}

fn sorted_names(text: Str, separator: Str) -> List<Text> {
  text.split_text(separator).map(name => "{name}").sorted()
}

// Returns the IDs on a chain such as "1@a -> 2@b", each of whose links has to be in the model.
fn expect_real_chain(model: Model, chain: Str) -> List<Int> {
  var ids = List<Int>()
  for tag in chain.split_text(" -> ") {
    (id, service) = tag.cut('@')
    expect model.services.find(service else "") is some(line) and model.lines[line].has(number(id))
    ids.push(number(id))
  }

  expect ids.size >= 2
  links = model.links()
  for i in 1..ids.size { expect links.has((ids[i - 1], ids[i])) }
  ids
}

// `edited` has had the edit that was refused.
pub fn expect_real_cycle(edited: Model, command: Str, reply: Str) {
  var chain: Text = reply.strip_prefix("error cycle an event would come before itself: ")
    else panic("a cycle got this reply: {reply}")

  // A refused arrow has no IDs. Its chain starts at the receive, and ends with the arrow itself.
  if command.starts_with("arrow ") {
    (send, receive) = (edited.next_id - 2, edited.next_id - 1)
    ["", start, sender, receiver] =
      chain.split_text("new@").list()[..] else panic("the new arrow isn't in {chain}")
    chain = "{receive}@{start}{send}@{sender}{receive}@{receiver}"
  }

  ids = expect_real_chain(edited, chain)
  expect ids.first() == ids.last()
}

pub fn expect_real_overtake(edited: Model, new_send: Int, reply: Str) {
  expect edited.overtakes()
    .any(pair => reply == "error overtake {pair.replace("send {new_send} ", "the new send ")}")
}

pub fn expect_right_reason(model: Model, edit state: State, a: Int, b: Int) {
  reply = run(edit state, "why {a} {b}")
  order = model.order()
  chain = reply.strip_prefix("ok ordered ") else {
    expect not order.has((a, b)) and not order.has((b, a))
    if reply.strip_prefix("ok race ") is some(names) {
      expect sorted_names(names, " ") == model.contested(a, b)
    } else {
      expect reply == "ok unordered" and model.contested(a, b).is_empty()
    }

    return
  }

  by_row = ids_by_row(state)
  early = model.early_receive(by_row, a, b) else model.early_receive(by_row, b, a)
  caveat = if early is some(receive) { " unless {receive} arrives early" } else { "" }
  expect chain.ends_with(caveat)

  ids = expect_real_chain(model, chain.trim_suffix(caveat))
  expect [ids[0], ids[ids.size - 1]].sorted() == [a, b].sorted()
}

// Whatever else is a hazard, the simplest ones are, and their cause is the lower event's trigger.
pub fn expect_simplest_hazards(model: Model, edit state: State) {
  order = model.order()
  for (a, b) in order {
    trigger = model.early_trigger(order, a, b) else continue
    expect run(edit state, "why {a} {b}").ends_with(" unless {trigger} arrives early")
  }
}

// An event only loses its place to another if it's the one that was moved, or has to follow a
// receive that was lowered to just below its send. Returns whether one was lowered.
pub fn expect_steady_rows(model: Model, command: Str, before: [Int], after: [Int]) -> Bool {
  moved = if command.words().list()[..] is ["move", id, _] { number(id) } else { 0 }
  kept = after.filter(id => before.has(id) and id != moved)
  was = before.filter(id => kept.has(id))
  if kept == was { return false }

  edited = if command.starts_with("arrow ") { model.next_id - 1 } else { moved }
  (send, receive) = model.arrows.keys().first_where(((from, to)) => edited == from or edited == to)
    else panic("rows changed after {command}")
  row = after.find(send) else panic("a send has no row")
  expect after[row + 1] == receive

  order = model.order()
  for at, upper in was {
    for lower in was[at + 1..] {
      if kept.find(upper) is some(a) and kept.find(lower) is some(b) and a > b {
        expect upper == receive or order.has((receive, upper))
        expect lower != receive and not order.has((receive, lower))
      }
    }
  }

  true
}
