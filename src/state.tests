// Makes the same random edits in a State and in the slow model, and compares the two.
import random
import ./comparing {
  expect_real_cycle, expect_real_overtake, expect_right_reason, expect_same_layout,
  expect_same_picture, expect_simplest_hazards, expect_steady_rows, number,
}
import ./helpers { drawn, ids_by_row, run }
import ./model { Model }
import ./random_edits { any_edit, busy_edit, BusyEdit }

fn lines_of(kind: Str, view: Str) -> Text {
  view.lines().filter(line => line.starts_with("{kind} ")).join("\n")
}

// The command's first word, and then "ok" or the error's code.
fn kind_of(command: Str, reply: Str) -> Text {
  "{command.cut(' ').0} {reply.trim_prefix("error ").cut(' ').0}"
}

fn empty_lines(services: [Text]) -> State {
  drawn(services.map(name => "service {name}").join("; "))
}

const kinds_to_reach: List<Text> = [
  "service ok", "service exists", "service missing", "drop ok", "drop busy", "drop missing",
  "step missing", "arrow missing", "arrow cycle", "move missing", "move cycle", "remove missing",
  "label missing", "read missing", "write missing", "clear missing", "clear ok",
  "race on x", "race on y", "race on x y", "receive lowered",
  "hold ok", "hold kind", "hold missing", "fifo ok", "fifo missing",
  "fifo overtake", "arrow overtake", "move overtake", "hazard",
  "merge ok", "merge missing", "merge itself",
]

test "random edits agree with the model" {
  var seen = Map<Text, Int>(), rounds_with_races = 0
  for seed in 0..120 {
    var rng = random.new(seed), model = Model(["a", "b", "c", "d"])
    var state = empty_lines(model.services)
    for _ in 0..100 {
      var edited = copy model
      rows_before = ids_by_row(state)
      exchange = any_edit(edit edited, rows_before, edit rng)
      reply = run(edit state, exchange.command)
      seen.increment(kind_of(exchange.command, reply))
      if edited.order().any(((a, b)) => a == b) {
        expect_real_cycle(edited, exchange.command, reply)
      } else if not edited.overtakes().is_empty() {
        expect_real_overtake(edited, model.next_id, reply)
      } else {
        expect reply == exchange.reply
        model = edited
      }

      if expect_steady_rows(model, exchange.command, rows_before, ids_by_row(state)) {
        seen.increment("receive lowered")
      }

      expect_same_layout(model, run(edit state, "layout"))
      expect_same_picture(model, run(edit state, "picture"))
      if rng.choice(model.ids()) is some(a) and rng.choice(model.ids()) is some(b) and a != b {
        expect_right_reason(model, edit state, a, b)
      }
    }

    // A random pair seldom races, so ask about each pair that does.
    for (a, b, names) in model.races() {
      expect_right_reason(model, edit state, a, b)
      seen.increment("race on {names.join(" ")}")
    }

    flagged = lines_of("race", run(edit state, "races"))
    expect flagged == lines_of("race", run(edit state, "layout"))
    if not flagged.is_empty() { rounds_with_races += 1 }

    hazards = lines_of("hazard", run(edit state, "races"))
    expect hazards == lines_of("hazard", run(edit state, "layout"))
    if not hazards.is_empty() { seen.increment("hazard") }
  }

  // The edits do reach the cases that matter.
  expect (seen.get("arrow cycle") else 0) + (seen.get("move cycle") else 0) > 300
  expect rounds_with_races > 30
  expect kinds_to_reach.filter(kind => (seen.get(kind) else 0) < 20) == []
}

// Tries this many random edits, and keeps the model in step with those that are accepted.
fn make_busy(
  edit model: Model,
  edit state: State,
  tries: Int,
  mix: [(BusyEdit, Int)],
  edit rng: random.Rng,
) {
  for _ in 0..tries {
    var edited = copy model
    exchange = busy_edit(edit edited, mix, edit rng)
    if run(edit state, exchange.command).starts_with("ok") { model = edited }
    expect model.overtakes() == []
  }
}

fn write_everywhere(edit model: Model, edit state: State) {
  for id in model.ids() {
    model.writes.add((id, "x"))
    expect run(edit state, "write {id} x") == "ok"
  }
}

// Among edits of every kind, few pairs get as far as the cures. Here every event writes one name.
test "hazards and their cures agree with the model on three busy lines" {
  mix: List<(BusyEdit, Int)> = [(:arrow, 2), (:hold, 2), (:fifo, 1), (:event, 1)]
  var seen = Map<Text, Int>()
  for seed in 0..160 {
    var rng = random.new(seed), model = Model(["a", "b", "c"])
    var state = empty_lines(model.services)
    make_busy(edit model, edit state, 90, mix, edit rng)
    write_everywhere(edit model, edit state)
    expect_same_layout(model, run(edit state, "layout"))
    for line in model.lines {
      if rng.choice(line) is some(a) and rng.choice(line) is some(b) and a != b {
        expect_right_reason(model, edit state, a, b)
      }
    }

    expect_simplest_hazards(model, edit state)
    hazards = model.hazards()
    for _ in 0..3 {
      if rng.choice(hazards) is some((a, b, _)) { expect_right_reason(model, edit state, a, b) }
    }

    without_hold = Model { ..model, held: Set() }.hazards()
    without_fifo = Model { ..model, in_order: Set() }.hazards()
    if without_hold != hazards { seen.increment("hold") }
    if without_fifo != hazards { seen.increment("fifo") }
    if without_hold.any(pair => without_fifo.has(pair) and not hazards.has(pair)) {
      seen.increment("both")
    }
  }

  expect ["hold", "fifo", "both"].filter(cure => (seen.get(cure) else 0) < 20) == []
}

// Among edits of every kind, few merges meet crossing messages. Here each pair of lines is tried.
test "merges agree with the model on four busy lines, and keep every row and every order" {
  mix: List<(BusyEdit, Int)> = [(:arrow, 1), (:hold, 1), (:fifo, 1), (:event, 5)]
  var seen = Map<Text, Int>()
  for seed in 0..80 {
    var rng = random.new(seed), model = Model(["a", "b", "c", "d"])
    var state = empty_lines(model.services)
    make_busy(edit model, edit state, 40, mix, edit rng)
    expect_right_merges(model, state, edit seen)
    write_everywhere(edit model, edit state)
    expect_right_merges(model, state, edit seen)
  }

  kinds = ["merge ok", "merge overtake", "few unflagged", "many unflagged"]
  expect kinds.filter(kind => (seen.get(kind) else 0) < 200) == []
}

fn expect_right_merges(model: Model, state: State, edit seen: Map<Text, Int>) {
  for service in model.services {
    for into in model.services {
      reply = expect_right_merge(model, state, service, into)
      seen.increment(kind_of("merge", reply))
      if reply.strip_prefix("ok unflagged ") is some(rest) {
        seen.increment(
          if number(rest.cut(':').0) > 10 { "many unflagged" } else { "few unflagged" }
        )
      }
    }
  }
}

// Returns the reply that it got.
fn expect_right_merge(model: Model, before: State, service: Text, into: Text) -> Text {
  var merged = copy model, state = copy before
  expected = merged.merge(service, into, ids_by_row(before))
  reply = run(edit state, "merge {service} {into}")
  if merged.overtakes().is_empty() {
    expect reply == expected
    expect ids_by_row(state) == ids_by_row(before)
    expect_same_layout(merged, run(edit state, "layout"))
    expect_same_picture(merged, run(edit state, "picture"))
    expect merged.order().has_all(model.order())
  } else {
    expect_real_overtake(merged, model.next_id, reply)
    expect state == before
  }

  reply
}
