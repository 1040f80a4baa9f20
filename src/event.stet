// One point on a service's line.
import ./names { Label, Name, names_differ }

// IDs count from 1 and are never used again, so an edit can't land on another event than the one
// that its author was looking at.
pub type EventId = distinct Int where it >= 0

// An arrow is a send and a receive, and the receive has the ID after the send's.
pub type Kind = step | send | receive

pub data Event {
  id: EventId,
  service: Name,
  kind: Kind,
  label: Label = "",
  reads: List<Name> = [],
  writes: List<Name> = [],
  is_held: Bool = false,  // A held receive's message waits until everything above it is done.
}

pub fn Event.touches(self, name: Name) -> Bool { @reads.has(name) or @writes.has(name) }

pub fn Event.access_count(self) -> Int { @reads.size + @writes.size }

// How a chain shows it.
pub fn Event.tag(self) -> Text { "{@id}@{@service}" }

pub fn Event.receive_id(self) -> EventId { EventId(Int(@id) + 1) }

// For either end of an arrow, the number in its send's ID.
pub fn Event.arrow(self) -> Int {
  if @kind is :receive { Int(@id) - 1 } else { Int(@id) }
}

pub fn is_arrow(from: Event, to: Event) -> Bool {
  // The claims about order use this too, so it's tied here to the IDs that clients are given.
  claim result == (from.kind is :send and to.kind is :receive and Int(to.id) == Int(from.id) + 1)

  from.kind is :send and to.kind is :receive and from.arrow() == to.arrow()
}

pub fn are_one_arrow(a: Event, b: Event) -> Bool { is_arrow(a, b) or is_arrow(b, a) }

pub spec fn ids_differ(events: [Event]) -> Bool {
  every a in 0..events.size {
    every b in 0..a { events[a].id != events[b].id }
  }
}

pub spec fn arrows_are_whole(events: [Event]) -> Bool {
  every event in events {
    event.kind is :step or any other in events { are_one_arrow(event, other) }
  }
}

pub spec fn marks_differ(event: Event) -> Bool {
  names_differ(event.reads) and names_differ(event.writes)
}
