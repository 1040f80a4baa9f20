// Runs commands on a State, with no server.
import ./protocol
import ./queries
import ./state { State }
import ./views

// Returns the reply that a client would get, without its last line break.
pub fn run(edit state: State, line: Str) -> Text {
  reply = {
    match protocol.parse(line) {
      :change(change) => state.apply(change, line)
      :ask(query) => queries.answer(state.diagram, query)
      :show(view) => "{view.name} {state.version}\n{views.render(state.diagram, view)}"
      :watch(_) | :quit => "ok"
    }
  } catch refusal {
    "error {refusal.message()}"
  }

  reply.trim_end()
}

// Returns the state after these edits, which are separated by "; " and all have to be accepted.
pub fn drawn(edits: Str) -> State {
  var state = State.new()
  for line in edits.split_text("; ") { expect run(edit state, line).starts_with("ok") }
  state
}

pub fn four_services(edits: Str) -> State {
  drawn("service a; service b; service c; service db; {edits}")
}

// The events from the top row down, as in "1@web 2@cart".
pub fn rows(state: State) -> Text { state.diagram.events.map(event => event.tag()).join(" ") }
