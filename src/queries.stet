// Answers the questions that don't need a whole view.
import unicode
import ./diagram { Diagram }
import ./event { EventId }
import ./order
import ./protocol { Command, Query }
import ./races
import ./refusal { Refusal }

pub fn answer(diagram: Diagram, query: Query) -> Text fails Refusal {
  match query {
    :why(one, other) => why(diagram, one, other)
    :help => help()
  }
}

fn why(diagram: Diagram, one: EventId, other: EventId) -> Text {
  (a, b) = (diagram.row_of(one), diagram.row_of(other))
  if a == b { fail Refusal.same_event }

  (upper, lower) = (min(a, b), max(a, b))  // A chain only ever goes down.
  if order.chain(diagram.events, upper, lower) is some(chain) {
    return "ok ordered {chain.map(row => diagram.events[row].tag()).join(" -> ")}\n"
  }

  contested = races.contested(diagram.events[upper], diagram.events[lower])
  if contested.is_empty() { "ok unordered\n" } else { "ok race {contested.join(" ")}\n" }
}

fn help() -> Text {
  var rows = List<List<Text>>()
  for command in Command.all { rows.push([command.usage, command.purpose]) }
  "help\n{unicode.format_table(rows, [])}end\n"
}
