// One point on a service's line.
import ./names { Label, Name }

// IDs count from 1 and are never used again, so an edit can't land on another event than the one
// that its author was looking at.
pub type EventId = distinct Int

// An arrow is a send and a receive, and the receive has the ID after the send's.
pub type Kind = step | send | receive

pub data Event {
  id: EventId,
  service: Name,
  kind: Kind,
  label: Label = "",
  reads: List<Name> = [],
  writes: List<Name> = [],
}

pub fn Event.touches(self, name: Name) -> Bool { @reads.has(name) or @writes.has(name) }

pub fn Event.access_count(self) -> Int { @reads.size + @writes.size }

// How a chain shows it.
pub fn Event.tag(self) -> Text { "{@id}@{@service}" }

pub fn Event.receive_id(self) -> EventId { EventId(Int(@id) + 1) }

pub fn is_arrow(from: Event, to: Event) -> Bool {
  from.kind is :send and to.kind is :receive and to.id == from.receive_id()
}

pub fn are_one_arrow(a: Event, b: Event) -> Bool { is_arrow(a, b) or is_arrow(b, a) }
