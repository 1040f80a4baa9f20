// Finds the pairs of events that could race.
import ./chains { arrows_point_down, comes_before }
import ./event { Event }
import ./names { Name }
import ./order
import ./pairs { conflict_on, is_listed_before, is_top_down, Pair }

// This restates SPEC.md's rule, and shares nothing with the code below.
pub spec fn is_race(events: [Event], a: Size, b: Size) -> Bool {
  a < events.size
    and b < events.size
    and a != b
    and not comes_before(events, a, b)
    and not comes_before(events, b, a)
    and any name: Name { conflict_on(events[a], events[b], name) }
}

// Returns each race once, from the top down.
pub fn find(events: [Event]) -> List<Pair> {
  proved require arrows_point_down(events)

  // **Races.** A pair is flagged exactly when it's a race.
  claim every race: Pair {
    result.has(race) == (race.upper < race.lower and is_race(events, race.upper, race.lower))
  }

  claim is_top_down(result)
  claim never panics

  var races = List<Pair>()
  for upper, event in events {
    if event.access_count() == 0 { continue }

    followers = order.followers(events, upper)
    for lower in upper + 1..events.size {
      invariant every pair: Pair {
        races.has(pair)
          == (is_listed_before(pair, upper, lower)
            and pair.upper < pair.lower
            and is_race(events, pair.upper, pair.lower))
      }

      invariant is_top_down(races)

      proof order.is_exact(followers, lower)
      proof chains.chains_go_down(events, lower, upper)
      if not followers.has(lower) and not pairs.contested(event, events[lower]).is_empty() {
        races.push(Pair { upper, lower })
      }
    }
  }

  races
}

// **A race or a chain.** If one event writes what another uses, engineers get either a race or the
// chain that orders them as they're drawn, and never both. A chain doesn't make the pair safe,
// since it may still be a hazard. For that, see is_flagged_or_waits in hazards.stet.
pub proof fn has_a_race_or_a_chain(events: [Event], writer: Size, user: Size, name: Name) {
  require arrows_point_down(events), writer < events.size, user < events.size, writer != user
  require events[writer].writes.has(name)
  require events[user].reads.has(name) or events[user].writes.has(name)
  claim find(events).has(Pair { upper: min(writer, user), lower: max(writer, user) })
    == (order.chain(events, min(writer, user), max(writer, user)) is none)

  chains.chains_go_down(events, max(writer, user), min(writer, user))
}
