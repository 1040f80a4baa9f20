// Answers the requests that change nothing.
import unicode
import ./diagram { Diagram }
import ./event { EventId }
import ./order
import ./protocol { Command, Query }
import ./races
import ./refusal { Refusal }
import ./state { State }
import ./views

pub fn answer(state: State, query: Query) -> Text fails Refusal {
  match query {
    :why(one, other) => why(state.diagram, one, other)
    :show(view) => "{view.name} {state.version}\n{views.render(state.diagram, view)}"
    :help => help()
  }
}

fn why(diagram: Diagram, one: EventId, other: EventId) -> Text {
  (a, b) = (diagram.row_of(one), diagram.row_of(other))
  if a == b { fail Refusal.same_event }

  (upper, lower) = (min(a, b), max(a, b))  // A chain only ever goes down.
  if order.chain(diagram.events, upper, lower) is some(chain) {
    return "ok ordered {chain.map(row => diagram.events[row].tag()).join(" -> ")}\n"
  }

  contested = races.contested(diagram.events[upper], diagram.events[lower])
  if contested.is_empty() { "ok unordered\n" } else { "ok race {contested.join(" ")}\n" }
}

fn help() -> Text {
  var rows = List<List<Text>>()
  for command in Command.all { rows.push([command.usage, command.purpose]) }
  "help\n{unicode.format_table(rows, [])}end\n"
}
