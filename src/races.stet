// Finds the pairs of events that could race.
import ./event { Event }
import ./names { Name }
import ./order

// The rows of two events, with the higher one first.
pub data Race { upper: Size, lower: Size }

// Returns each race once, from the top down.
pub fn find(events: [Event]) -> List<Race> {
  var races = List<Race>()
  for upper, event in events {
    if event.access_count() == 0 { continue }

    followers = order.followers(events, upper)
    for lower in upper + 1..events.size {
      if not followers.has(lower) and not contested(event, events[lower]).is_empty() {
        races.push(Race { upper, lower })
      }
    }
  }

  races
}

// The data that both events touch and at least one writes.
pub fn contested(a: Event, b: Event) -> List<Name> {
  a.writes.filter(name => b.touches(name))
    + a.reads.filter(name => b.writes.has(name) and not a.writes.has(name))
}
