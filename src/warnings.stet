// Finds the warnings that a merge removes. A warning is a race or a hazard.
import ./diagram { Diagram }
import ./hazards { is_hazard }
import ./races { is_race, is_top_down, Pair }
import ./waits

pub spec fn is_flagged(diagram: Diagram, pair: Pair) -> Bool {
  pair.upper < pair.lower
    and (is_race(diagram.events, pair.upper, pair.lower)
      or is_hazard(diagram, pair.upper, pair.lower))
}

// Each row reads and writes the same data in both.
pub spec fn touch_alike(before: Diagram, after: Diagram) -> Bool {
  after.events.size == before.events.size and every row, event in before.events {
    after.events[row].reads == event.reads and after.events[row].writes == event.writes
  }
}

// Returns the pairs that were flagged before a merge and aren't after it, from the top down.
pub fn unflagged(before: Diagram, after: Diagram) -> List<Pair> {
  proved require touch_alike(before, after)
  claim every pair: Pair {
    result.has(pair) == (is_flagged(before, pair) and not is_flagged(after, pair))
  }

  claim is_top_down(result)

  // Two events that contest some data are flagged unless one waits for the other.
  (was_awaited, is_awaited) = (waits.by_row(before), waits.by_row(after))
  var pairs = List<Pair>()
  for upper, event in before.events {
    for lower in upper + 1..before.events.size {
      if was_awaited[lower].has(upper) or not is_awaited[lower].has(upper) { continue }
      if not races.contested(event, before.events[lower]).is_empty() {
        pairs.push(Pair { upper, lower })
      }
    }
  }

  pairs
}
