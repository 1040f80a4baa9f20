// Answers the requests that change nothing.
import unicode
import ./diagram { Diagram }
import ./event { EventId }
import ./order
import ./protocol { Command, Query }
import ./refusal { Refusal }
import ./state { State }

pub fn answer(state: State, query: Query) -> Text fails Refusal {
  match query {
    :why(one, other) => why(state.diagram, one, other)
    :layout => layout(state)
    :help => help()
  }
}

fn why(diagram: Diagram, one: EventId, other: EventId) -> Text {
  (a, b) = (diagram.row_of(one), diagram.row_of(other))
  if a == b { fail Refusal.same_event }

  // A chain only ever goes down.
  chain = order.chain(diagram.events, min(a, b), max(a, b)) else return "ok unordered\n"
  "ok ordered {chain.map(row => diagram.events[row].tag()).join(" -> ")}\n"
}

fn layout(state: State) -> Text {
  var text = "layout {state.version}\n"
  for service in state.diagram.services { text.add("service {service}\n") }
  for row, event in state.diagram.events {
    text.add(
      "event {event.id} {row + 1} {event.service} {event.kind.name} {event.label}".trim_end()
    )
    text.add("\n")
  }

  for event in state.diagram.events {
    if event.kind is :send { text.add("arrow {event.id} {event.receive_id()}\n") }
  }

  text + "end\n"
}

fn help() -> Text {
  var rows = List<List<Text>>()
  for command in Command.all { rows.push([command.usage, command.purpose]) }
  "help\n{unicode.format_table(rows, [])}end\n"
}
