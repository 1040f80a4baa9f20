// Answers the questions that don't need a whole view.
import unicode
import ./chains { comes_before, is_chain }
import ./diagram { Diagram }
import ./event { EventId }
import ./hazards
import ./names { Name, names_differ }
import ./order
import ./pairs { conflict_on, Pair }
import ./protocol { Command, Query }
import ./races { is_race }
import ./refusal { Refusal }

pub fn answer(diagram: Diagram, query: Query) -> Text fails Refusal {
  match query {
    :why(one, other) => why(diagram, one, other)
    :help => help()
  }
}

fn why(diagram: Diagram, one: EventId, other: EventId) -> Text {
  // Any two events get an answer, and its first words are the right ones.
  claim succeeds
    == (one != other
      and diagram.events.any(event => event.id == one)
      and diagram.events.any(event => event.id == other))
  claim every a in 0..diagram.events.size {
    every b in 0..diagram.events.size {
      if succeeds and diagram.events[a].id == one and diagram.events[b].id == other {
        if comes_before(diagram.events, a, b) or comes_before(diagram.events, b, a) {
          result.starts_with("ok ordered ")
        } else if is_race(diagram.events, a, b) {
          result.starts_with("ok race ")
        } else {
          result == "ok unordered\n"
        }
      }
    }
  }

  claim never panics

  (one_row, other_row) = (diagram.row_of(one), diagram.row_of(other))
  if one_row == other_row { fail Refusal.same_event }

  match verdict(diagram, one_row, other_row) {
    :ordered(chain) => {
      tags = chain.map(row => diagram.events[row].tag())
      "ok ordered {tags.join(" -> ")}{caveat(diagram, one_row, other_row)}\n"
    }
    :race(contested) => "ok race {contested.join(" ")}\n"
    :unordered => "ok unordered\n"
  }
}

// Takes the rows of two events, in either order.
fn caveat(diagram: Diagram, a: Size, b: Size) -> Text {
  require a < diagram.events.size and b < diagram.events.size
  claim result.is_empty() != hazards.is_hazard(diagram, min(a, b), max(a, b))

  early = hazards.cause(diagram, min(a, b), max(a, b)) else return ""
  " unless {diagram.events[early].id} arrives early"
}

type Verdict = ordered(chain: List<Size>) | race(contested: List<Name>) | unordered

// Takes the rows of two events, in either order.
fn verdict(diagram: Diagram, a: Size, b: Size) -> Verdict {
  require a < diagram.events.size and b < diagram.events.size and a != b

  // **Why.** It's a real chain if there is one, or else a race if they race, with all of its data.
  claim (result is :ordered(_))
    == (comes_before(diagram.events, a, b) or comes_before(diagram.events, b, a))
  claim (result is :race(_)) == is_race(diagram.events, a, b)
  claim if result is :ordered(rows) {
    is_chain(diagram.events, rows, a, b) or is_chain(diagram.events, rows, b, a)
  }

  claim if result is :race(listed) {
    names_differ(listed) and every name: Name {
      listed.has(name) == conflict_on(diagram.events[a], diagram.events[b], name)
    }
  }

  (upper, lower) = (min(a, b), max(a, b))
  proof chains.chains_go_down(diagram.events, lower, upper)
  if order.chain(diagram.events, upper, lower) is some(chain) { return :ordered(chain) }

  contested = pairs.contested(diagram.events[upper], diagram.events[lower])
  if contested.is_empty() { :unordered } else { :race(contested) }
}

// **No mixed messages.** `why` and the views never disagree about whether a pair races.
pub proof fn agrees_with_the_views(diagram: Diagram, a: Size, b: Size) {
  require a < diagram.events.size and b < diagram.events.size and a != b
  claim (verdict(diagram, a, b) is :race(_))
    == races.find(diagram.events).has(Pair { upper: min(a, b), lower: max(a, b) })
}

fn help() -> Text {
  var rows = List<List<Text>>()
  for command in Command.all { rows.push([command.usage, command.purpose]) }
  "help\n{unicode.format_table(rows, [])}end\n"
}
