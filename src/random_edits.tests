// Picks random edits, makes them in the model, and words them as commands.
import random
import ./model { data_names, Gap, Model, no_service, service_names }

// A command, and the reply that it should get unless it makes a cycle or an overtake.
pub data Exchange { command: Text, reply: Text }

// Picks one of the choices, each as often as the weight beside it says.
fn weighted<T: Copy>(choices: [(T, Int)], edit rng: random.Rng) -> T {
  var left = rng.below(choices.sum(((_, weight)) => weight))
  for (choice, weight) in choices {
    if left < weight { return choice }
    left -= weight
  }

  panic("the draw is below the sum of the weights")
}

type AnyEdit = service | drop | stale | hold | fifo | merge | event

const any_edits: List<(AnyEdit, Int)> = [
  (:service, 1),
  (:drop, 1),
  (:stale, 1),
  (:hold, 1),
  (:fifo, 1),
  (:merge, 1),
  (:event, 9),
]

// `by_row` has the IDs as they're drawn, which only a merge needs.
pub fn any_edit(edit model: Model, by_row: [Int], edit rng: random.Rng) -> Exchange {
  if model.services.is_empty() { return add_service(edit model, edit rng) }
  match weighted(any_edits, edit rng) {
    :service => add_service(edit model, edit rng)
    :drop => drop_service(edit model, edit rng)
    :stale => stale_edit(model, edit rng)
    :hold => hold(edit model, edit rng)
    :fifo => fifo(edit model, edit rng)
    :merge => merge(edit model, by_row, edit rng)
    :event => event_edit(edit model, edit rng)
  }
}

// The edits that crowd a few lines with messages and cures.
pub type BusyEdit = arrow | hold | fifo | event

pub fn busy_edit(edit model: Model, mix: [(BusyEdit, Int)], edit rng: random.Rng) -> Exchange {
  match weighted(mix, edit rng) {
    :arrow => add_arrow(edit model, edit rng)
    :hold => hold(edit model, edit rng)
    :fifo => fifo(edit model, edit rng)
    :event => event_edit(edit model, edit rng)
  }
}

type EventEdit = arrow | step | move | remove | clear | read | write | label

const event_edits: List<(EventEdit, Int)> = [
  (:arrow, 3),
  (:step, 1),
  (:move, 3),
  (:remove, 1),
  (:clear, 1),
  (:read, 2),
  (:write, 2),
  (:label, 1),
]

fn event_edit(edit model: Model, edit rng: random.Rng) -> Exchange {
  id = rng.choice(model.ids()) else return add_arrow(edit model, edit rng)
  names = List.filled_by(1 + rng.below(2), _ => data_names[rng.below(data_names.size)])
  match weighted(event_edits, edit rng) {
    :arrow => add_arrow(edit model, edit rng)
    :step => add_step(edit model, "use {names[0]}", edit rng)
    :move => move(edit model, id, edit rng)
    :remove => remove(edit model, id)
    :clear if model.touches(id, names[0]) => clear(edit model, id, names[0])
    :clear | :read => add_reads(edit model, id, names)
    :write => add_writes(edit model, id, names)
    :label => relabel(edit model, id, "about {names[0]}")
  }
}

// ## Services

fn random_service(edit rng: random.Rng) -> Text { service_names[rng.below(service_names.size)] }

fn add_service(edit model: Model, edit rng: random.Rng) -> Exchange {
  (name, neighbor) = (random_service(edit rng), random_service(edit rng))
  if rng.below(2) == 0 {
    return Exchange { command: "service {name}", reply: model.add_service(name, none) }
  }

  Exchange { command: "service {name} before {neighbor}", reply: model.add_service(name, neighbor) }
}

fn drop_service(edit model: Model, edit rng: random.Rng) -> Exchange {
  name = random_service(edit rng)
  Exchange { command: "drop {name}", reply: model.drop_service(name) }
}

fn merge(edit model: Model, by_row: [Int], edit rng: random.Rng) -> Exchange {
  (service, into) = (random_service(edit rng), random_service(edit rng))
  Exchange { command: "merge {service} {into}", reply: model.merge(service, into, by_row) }
}

// ## Events

// A gap, and one of the ways to name it.
data Spot { gap: Gap, word: Text }

fn random_spot(model: Model, edit rng: random.Rng) -> Spot {
  line = rng.below(model.services.size)
  spot_on(model, line, edit rng)
}

fn spot_on(model: Model, line: Int, edit rng: random.Rng) -> Spot {
  ids = model.lines[line]
  index = rng.below(ids.size + 1)
  word = if index > 0 and rng.below(2) == 0 {
    "after:{ids[index - 1]}"
  } else if index < ids.size {
    "before:{ids[index]}"
  } else {
    model.services[line]
  }

  Spot { gap: Gap { line, index }, word }
}

fn add_step(edit model: Model, label: Str, edit rng: random.Rng) -> Exchange {
  spot = random_spot(model, edit rng)
  Exchange { command: "step {spot.word} {label}", reply: model.add_step(spot.gap, label) }
}

fn add_arrow(edit model: Model, edit rng: random.Rng) -> Exchange {
  // The rules about channels only apply where several messages share one.
  (from, to) = if rng.below(2) == 0 and rng.choice(model.arrows.keys()) is some((send, receive)) {
    (
      spot_on(model, model.line_of(send), edit rng),
      spot_on(model, model.line_of(receive), edit rng),
    )
  } else {
    (random_spot(model, edit rng), random_spot(model, edit rng))
  }

  reply = model.add_arrow(from.gap, to.gap, "call")
  Exchange { command: "arrow {from.word} {to.word} call", reply }
}

fn move(edit model: Model, id: Int, edit rng: random.Rng) -> Exchange {
  var others = copy model
  others.take_off_line(id)
  spot = random_spot(others, edit rng)
  Exchange { command: "move {id} {spot.word}", reply: model.move(id, spot.gap) }
}

fn relabel(edit model: Model, id: Int, label: Str) -> Exchange {
  Exchange { command: "label {id} {label}", reply: model.relabel(id, label) }
}

fn remove(edit model: Model, id: Int) -> Exchange {
  Exchange { command: "remove {id}", reply: model.remove(id) }
}

// ## Reads and writes

fn add_reads(edit model: Model, id: Int, names: [Text]) -> Exchange {
  Exchange { command: "read {id} {names.join(" ")}", reply: model.add_reads(id, names) }
}

fn add_writes(edit model: Model, id: Int, names: [Text]) -> Exchange {
  Exchange { command: "write {id} {names.join(" ")}", reply: model.add_writes(id, names) }
}

fn clear(edit model: Model, id: Int, name: Text) -> Exchange {
  Exchange { command: "clear {id} {name}", reply: model.clear(id, name) }
}

// ## The cures for hazards

fn random_switch(edit rng: random.Rng) -> Text {
  if rng.below(3) == 0 { "off" } else { "on" }
}

fn hold(edit model: Model, edit rng: random.Rng) -> Exchange {
  id = rng.choice(model.ids()) else return add_arrow(edit model, edit rng)
  switch = random_switch(edit rng)
  Exchange { command: "hold {id} {switch}", reply: model.hold(id, switch == "on") }
}

// Mostly it picks a channel that has messages.
fn fifo(edit model: Model, edit rng: random.Rng) -> Exchange {
  (from, to) = if rng.below(4) > 0 and rng.choice(model.arrows.keys()) is some(arrow) {
    model.channel_of(arrow)
  } else {
    (random_service(edit rng), random_service(edit rng))
  }

  switch = random_switch(edit rng)
  Exchange { command: "fifo {from} {to} {switch}", reply: model.fifo(from, to, switch == "on") }
}

// ## Edits that name what isn't there

// It names a service or an event that has been removed, or was never there.
fn stale_edit(model: Model, edit rng: random.Rng) -> Exchange {
  service = random_service(edit rng)
  if not model.services.has(service) {
    return Exchange { command: command_at(model, service, edit rng), reply: no_service(service) }
  }

  gone = List.filled_by(model.next_id + 1, id => id).filter(id => not model.ids().has(id))
  id = gone[rng.below(gone.size)]
  command = match rng.below(9) {
    0 => "move {id} {random_spot(model, edit rng).word}"
    1 => "remove {id}"
    2 => "label {id} late"
    3 => "read {id} x"
    4 => "write {id} x"
    5 => "clear {id} x"
    6 => "hold {id} on"
    7 => command_at(model, "before:{id}", edit rng)
    else => command_at(model, "after:{id}", edit rng)
  }

  Exchange { command, reply: "error missing there's no event {id}" }
}

// A command that has this place, and whose other arguments are in the diagram.
fn command_at(model: Model, place: Str, edit rng: random.Rng) -> Text {
  other = random_spot(model, edit rng).word
  moved = rng.choice(model.ids())
  match rng.below(4) {
    0 => "arrow {place} {other}"
    1 => "arrow {other} {place}"
    2 if moved is some(id) => "move {id} {place}"
    else => "step {place}"
  }
}
