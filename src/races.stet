// Finds the pairs of events that could race.
import ./chains { arrows_point_down, comes_before }
import ./event { Event, marks_differ }
import ./names { Name, names_differ }
import ./order

// The rows of two events, with the higher one first.
pub data Pair { upper: Size, lower: Size }

// These two restate SPEC.md's rule, and share nothing with the code below.
pub spec fn conflict_on(a: Event, b: Event, name: Name) -> Bool {
  (a.reads.has(name) or a.writes.has(name))
    and (b.reads.has(name) or b.writes.has(name))
    and (a.writes.has(name) or b.writes.has(name))
}

pub spec fn is_race(events: [Event], a: Size, b: Size) -> Bool {
  a < events.size
    and b < events.size
    and a != b
    and not comes_before(events, a, b)
    and not comes_before(events, b, a)
    and any name: Name { conflict_on(events[a], events[b], name) }
}

// Returns each race once, from the top down.
pub fn find(events: [Event]) -> List<Pair> {
  proved require arrows_point_down(events)

  // **Races.** Every pair that's flagged is a race, and every race is flagged.
  claim every race in result {
    race.upper < race.lower and is_race(events, race.upper, race.lower)
  }

  claim lists_all(events, result, events.size)
  claim is_top_down(result)
  claim never panics

  var races = List<Pair>()
  for upper, event in events {
    if event.access_count() == 0 { continue }

    followers = order.followers(events, upper)
    for lower in upper + 1..events.size {
      // Without this, the proof needs the longer search.
      invariant every done in upper + 1..lower {
        if is_race(events, upper, done) { races.has(Pair { upper, lower: done }) }
      }

      proof order.is_exact(followers, lower)
      proof chains.chains_go_down(events, lower, upper)
      if not followers.has(lower) and not contested(event, events[lower]).is_empty() {
        races.push(Pair { upper, lower })
      }
    }
  }

  races
}

// **No false comfort.** If one event writes what another uses, engineers get either a race or
// the chain that orders them as they're drawn, and never both.
pub proof fn is_flagged_or_explained(events: [Event], writer: Size, user: Size, name: Name) {
  require arrows_point_down(events), writer < events.size, user < events.size, writer != user
  require events[writer].writes.has(name)
  require events[user].reads.has(name) or events[user].writes.has(name)
  claim find(events).has(Pair { upper: min(writer, user), lower: max(writer, user) })
    == (order.chain(events, min(writer, user), max(writer, user)) is none)

  chains.chains_go_down(events, max(writer, user), min(writer, user))
}

// It has every race whose upper event is above `end`.
pub spec fn lists_all(events: [Event], races: [Pair], end: Size) -> Bool {
  every upper in 0..end {
    every lower in upper + 1..events.size {
      if is_race(events, upper, lower) { races.has(Pair { upper, lower }) }
    }
  }
}

// The order is strict, so no pair is there twice.
pub spec fn is_top_down(pairs: [Pair]) -> Bool {
  every later in 0..pairs.size {
    every earlier in 0..later {
      is_listed_before(pairs[earlier], pairs[later].upper, pairs[later].lower)
    }
  }
}

pub spec fn is_listed_before(pair: Pair, upper: Int, lower: Int) -> Bool {
  pair.upper < upper or (pair.upper == upper and pair.lower < lower)
}

// The data that both events touch and at least one writes.
pub fn contested(a: Event, b: Event) -> List<Name> {
  claim every name: Name { result.has(name) == conflict_on(a, b, name) }
  claim result.is_empty() != any name: Name { conflict_on(a, b, name) }
  claim if marks_differ(a) { names_differ(result) }

  a.writes.filter(name => b.touches(name))
    + a.reads.filter(name => b.writes.has(name) and not a.writes.has(name))
}
