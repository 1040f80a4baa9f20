// Finds the warnings that a merge removes. A warning is a race or a hazard.
import ./chains
import ./diagram { Diagram }
import ./hazards { is_hazard }
import ./names { Name }
import ./pairs { conflict_on, is_listed_before, is_top_down, Pair }
import ./races { is_race }
import ./waits

pub spec fn is_flagged(diagram: Diagram, pair: Pair) -> Bool {
  pair.upper < pair.lower
    and (is_race(diagram.events, pair.upper, pair.lower)
      or is_hazard(diagram, pair.upper, pair.lower))
}

pub spec fn is_unflagged(before: Diagram, after: Diagram, pair: Pair) -> Bool {
  is_flagged(before, pair) and not is_flagged(after, pair)
}

// Each row reads and writes the same data in both.
pub spec fn touch_alike(before: Diagram, after: Diagram) -> Bool {
  after.events.size == before.events.size and every row, event in before.events {
    after.events[row].reads == event.reads and after.events[row].writes == event.writes
  }
}

// Returns the pairs that were flagged before a merge and aren't after it, from the top down.
pub fn unflagged(before: Diagram, after: Diagram) -> List<Pair> {
  proved require touch_alike(before, after)
  claim every pair: Pair { result.has(pair) == is_unflagged(before, after, pair) }

  claim is_top_down(result)

  (was_awaited, is_awaited) = (waits.by_row(before), waits.by_row(after))
  var lost = List<Pair>()
  for upper, event in before.events {
    for lower in upper + 1..before.events.size {
      invariant every pair: Pair {
        lost.has(pair)
          == (is_listed_before(pair, upper, lower) and is_unflagged(before, after, pair))
      }

      invariant is_top_down(lost)

      // In both diagrams, two events that contest some data are flagged unless one waits.
      proof is_flagged_unless_it_waits(before, Pair { upper, lower })
      proof is_flagged_unless_it_waits(after, Pair { upper, lower })
      if was_awaited[lower].has(upper) or not is_awaited[lower].has(upper) { continue }
      if not pairs.contested(event, before.events[lower]).is_empty() {
        lost.push(Pair { upper, lower })
      }
    }
  }

  lost
}

proof fn is_flagged_unless_it_waits(diagram: Diagram, pair: Pair) {
  require pair.upper < pair.lower < diagram.events.size
  claim is_flagged(diagram, pair)
    == (not waits.waits_for(diagram, pair.lower, pair.upper) and any name: Name {
      conflict_on(diagram.events[pair.upper], diagram.events[pair.lower], name)
    })

  waits.is_along_a_chain(diagram, pair.lower, pair.upper)
  chains.chains_go_down(diagram.events, pair.lower, pair.upper)
}
