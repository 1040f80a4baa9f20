// Answers the requests that change nothing.
import unicode
import ./protocol { Command, Query }
import ./state { State }

pub fn answer(state: State, query: Query) -> Text {
  match query {
    :layout => layout(state)
    :help => help()
  }
}

fn layout(state: State) -> Text {
  var text = "layout {state.version}\n"
  for service in state.diagram.services { text.add("service {service}\n") }
  for row, event in state.diagram.events {
    text.add(
      "event {event.id} {row + 1} {event.service} {event.kind.name} {event.label}".trim_end()
    )
    text.add("\n")
  }

  for event in state.diagram.events {
    if event.kind is :send { text.add("arrow {event.id} {event.receive_id()}\n") }
  }

  text + "end\n"
}

fn help() -> Text {
  var rows = List<List<Text>>()
  for command in Command.all { rows.push([command.usage, command.purpose]) }
  "help\n{unicode.format_table(rows, [])}end\n"
}
