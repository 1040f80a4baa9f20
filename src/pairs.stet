// What races and hazards have in common. Each is a pair of events that contest some data.
import ./event { Event, marks_differ }
import ./names { Name, names_differ }

// The rows of two events, with the higher one first.
pub data Pair { upper: Size, lower: Size }

// The order is strict, so no pair is there twice.
pub spec fn is_top_down(pairs: [Pair]) -> Bool {
  every later in 0..pairs.size {
    every earlier in 0..later {
      is_listed_before(pairs[earlier], pairs[later].upper, pairs[later].lower)
    }
  }
}

pub spec fn is_listed_before(pair: Pair, upper: Int, lower: Int) -> Bool {
  pair.upper < upper or (pair.upper == upper and pair.lower < lower)
}

// This restates SPEC.md's words, and shares nothing with the code below.
pub spec fn conflict_on(a: Event, b: Event, name: Name) -> Bool {
  (a.reads.has(name) or a.writes.has(name))
    and (b.reads.has(name) or b.writes.has(name))
    and (a.writes.has(name) or b.writes.has(name))
}

// The data that both events touch and at least one writes.
pub fn contested(a: Event, b: Event) -> List<Name> {
  claim every name: Name { result.has(name) == conflict_on(a, b, name) }
  claim result.is_empty() != any name: Name { conflict_on(a, b, name) }
  claim if marks_differ(a) { names_differ(result) }

  a.writes.filter(name => b.touches(name))
    + a.reads.filter(name => b.writes.has(name) and not a.writes.has(name))
}

// The rows that are in any of these pairs.
pub fn rows_in(pairs: [Pair]) -> Set<Size> {
  Set.of(pairs.flat_map(pair => [pair.upper, pair.lower]))
}

// The fixed words in a pair's line, as in "✗ 2 and 4 race on x, y".
pub data Wording { start: Str, between_ids: Str, before_data: Str, between_data: Str }

// Returns a line for each pair, with its two IDs and the data that it contests. It's inline so that
// the words are constants, which speeds up the largest views.
pub inline fn lines(events: [Event], pairs: [Pair], wording: Wording) -> Text {
  var text = ""
  for pair in pairs {
    upper = events[pair.upper]
    lower = events[pair.lower]
    listed = contested(upper, lower).join(wording.between_data)
    text.add(
      "{wording.start}{upper.id}{wording.between_ids}{lower.id}{wording.before_data}{listed}\n"
    )
  }

  text
}
