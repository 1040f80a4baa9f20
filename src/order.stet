// Works out which events must come before which. Events are named by their rows.
import ./event { Event, EventId }
import ./names { Name }

// The events that must come after one event.
pub type Followers {
  start: Size,
  // For each follower, the event before it on a chain from `start`.
  reached_from: List<Size?>,
}

// Finds them in one pass down the rows, so it doesn't follow an arrow that points up.
pub fn followers(events: [Event], start: Size) -> Followers {
  require start < events.size

  var reached_from = List<Size?>.filled(events.size, none)
  var first_on_line = Map<Name, Size>()  // where each service was first reached
  var in_flight = Map<EventId, Size>()   // each send that was reached, by its receive's ID
  for row in start..events.size {
    event = events[row]
    sender = if event.kind is :receive { in_flight.get(event.id) } else { none }
    previous = first_on_line.get(event.service) else sender
    if previous is none and row != start { continue }

    reached_from[row] = previous
    _ = first_on_line.get_or_insert(event.service, row)
    if event.kind is :send { in_flight[event.receive_id()] = row }
  }

  Followers { start, reached_from }
}

pub fn Followers.has(self, row: Size) -> Bool { @reached_from[row] is not none }

// Returns the rows on a chain from the start to this follower, including both. It never comes back
// to a service that it has left.
pub fn Followers.chain_to(self, row: Size) -> List<Size> {
  var rows: List<Size> = [row]
  while @reached_from[rows[0]] is some(previous) { rows.insert(0, previous) }
  rows
}

// Returns the rows on a chain from one event to another, if the first must come before the second.
pub fn chain(events: [Event], from: Size, to: Size) -> List<Size>? {
  require from < events.size and to < events.size

  reached = followers(events, from)
  if reached.has(to) { reached.chain_to(to) } else { none }
}
