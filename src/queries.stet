// Answers the requests that change nothing.
import unicode
import ./diagram { Diagram }
import ./event { Event, EventId }
import ./order
import ./picture
import ./protocol { Command, Query }
import ./races
import ./refusal { Refusal }
import ./state { State }

pub fn answer(state: State, query: Query) -> Text fails Refusal {
  match query {
    :why(one, other) => why(state.diagram, one, other)
    :races => "races {state.version}\n{race_lines(state.diagram.events)}end\n"
    :picture => "picture {state.version}\n{picture.draw(state.diagram)}end\n"
    :layout => layout(state)
    :help => help()
  }
}

fn why(diagram: Diagram, one: EventId, other: EventId) -> Text {
  (a, b) = (diagram.row_of(one), diagram.row_of(other))
  if a == b { fail Refusal.same_event }

  (upper, lower) = (min(a, b), max(a, b))  // A chain only ever goes down.
  if order.chain(diagram.events, upper, lower) is some(chain) {
    return "ok ordered {chain.map(row => diagram.events[row].tag()).join(" -> ")}\n"
  }

  contested = races.contested(diagram.events[upper], diagram.events[lower])
  if contested.is_empty() { "ok unordered\n" } else { "ok race {contested.join(" ")}\n" }
}

fn race_lines(events: [Event]) -> Text {
  var text = ""
  for race in races.find(events) {
    upper = events[race.upper]
    lower = events[race.lower]
    text.add("race {upper.id} {lower.id} {races.contested(upper, lower).join(" ")}\n")
  }

  text
}

fn layout(state: State) -> Text {
  var text = "layout {state.version}\n"
  for service in state.diagram.services { text.add("service {service}\n") }
  for row, event in state.diagram.events {
    text.add(
      "event {event.id} {row + 1} {event.service} {event.kind.name} {event.label}".trim_end()
    )
    text.add("\n")
  }

  for event in state.diagram.events {
    if event.kind is :send { text.add("arrow {event.id} {event.receive_id()}\n") }
  }

  for event in state.diagram.events {
    if not event.reads.is_empty() { text.add("reads {event.id} {event.reads.join(" ")}\n") }
    if not event.writes.is_empty() { text.add("writes {event.id} {event.writes.join(" ")}\n") }
  }

  text + race_lines(state.diagram.events) + "end\n"
}

fn help() -> Text {
  var rows = List<List<Text>>()
  for command in Command.all { rows.push([command.usage, command.purpose]) }
  "help\n{unicode.format_table(rows, [])}end\n"
}
