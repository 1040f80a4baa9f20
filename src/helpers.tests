// Runs commands on a State, with no server.
import ./changes
import ./protocol
import ./queries
import ./state { State }
import ./views

// Returns the reply that a client would get, without its last line break.
pub fn run(edit state: State, line: Str) -> Text {
  reply = {
    match protocol.parse(line) {
      :change(change) => changes.answer(edit state, change, line)
      :ask(query) => queries.answer(state.diagram, query)
      :show(view) => "{view.name} {state.version}\n{views.render(state.diagram, view)}"
      :watch(_) | :quit => "ok"
    }
  } catch refusal {
    "error {refusal.message()}"
  }

  reply.trim_end()
}

// Makes these edits, which are separated by "; ".
pub fn expect_accepted(edit state: State, edits: Str) {
  for line in edits.split_text("; ") { expect run(edit state, line).starts_with("ok") }
}

// Returns the state after these edits, which all have to be accepted.
pub fn drawn(edits: Str) -> State {
  var state = State.new()
  expect_accepted(edit state, edits)
  state
}

pub fn three_services(edits: Str) -> State { drawn("service a; service b; service db; {edits}") }

pub fn four_services(edits: Str) -> State {
  drawn("service a; service b; service c; service db; {edits}")
}

// A view's lines, without its heading and its end.
pub fn shown(edit state: State, view: Str) -> Text {
  text = run(edit state, view)
  lines = text.lines()
  lines[1..lines.size - 1].join(" / ")
}

// All the races and hazards, as in "race 1 2 x / hazard 2 4 x".
pub fn flagged(edit state: State) -> Text { shown(edit state, "races") }

pub fn flagged_after(edit state: State, edits: Str) -> Text {
  expect_accepted(edit state, edits)
  flagged(edit state)
}

// The events from the top row down, as in "1@web 2@cart".
pub fn rows(state: State) -> Text { state.diagram.events.map(event => event.tag()).join(" ") }

pub fn ids_by_row(state: State) -> List<Int> { state.diagram.events.map(event => Int(event.id)) }
