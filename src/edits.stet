// What each edit asks for, as README.md and NOTES.md put it. It's only for claims, and shares no
// code or limits with the edits themselves.
import ./diagram { Access }
import ./event { are_one_arrow, Event, EventId }
import ./names { Label, Name, names_differ }

// It's -1 if there's no such event.
pub spec fn row(events: [Event], id: EventId) -> Int {
  events.find_where(event => event.id == id) else -1
}

pub spec fn has_id(events: [Event], id: EventId) -> Bool { row(events, id) >= 0 }

// ## Services

pub spec fn can_add_service(services: [Name], name: Name, left_of: Name?) -> Bool {
  services.size < 32
    and not services.has(name)
    and if left_of is some(neighbor) { services.has(neighbor) } else { true }
}

pub spec fn with_service(services: [Name], name: Name, left_of: Name?) -> [Name] {
  column = services.find_where(service => left_of == service) else services.size
  services[..column] + [name] + services[column..]
}

pub spec fn can_drop_service(services: [Name], events: [Event], name: Name) -> Bool {
  services.has(name) and every event in events { event.service != name }
}

// ## Edits that move nothing

pub spec fn is_removed(before: [Event], after: [Event], id: EventId) -> Bool {
  has_id(before, id)
    and after == before.filter(
      event => event.id != id and not are_one_arrow(before[row(before, id)], event)
    )
}

pub spec fn is_relabeled(before: [Event], after: [Event], id: EventId, label: Label) -> Bool {
  at = row(before, id)
  at >= 0 and after == before.with_item_at(at, Event { ..before[at], label })
}

// The names that are new go at the end.
pub spec fn with_names(marks: [Name], added: [Name]) -> [Name] {
  claim every name: Name { result.has(name) == (marks.has(name) or added.has(name)) }
  claim if names_differ(marks) { names_differ(result) }

  last = added.last() else return marks
  so_far = with_names(marks, added[..added.size - 1])
  if so_far.has(last) { so_far } else { so_far + [last] }
}

pub spec fn marked_reads(event: Event, access: Access, added: [Name]) -> [Name] {
  if access is :read { with_names(event.reads, added) } else { event.reads }
}

pub spec fn marked_writes(event: Event, access: Access, added: [Name]) -> [Name] {
  if access is :write { with_names(event.writes, added) } else { event.writes }
}

pub spec fn can_mark(events: [Event], id: EventId, access: Access, added: [Name]) -> Bool {
  event = events.get(row(events, id)) else return false
  new_reads = marked_reads(event, access, added).size - event.reads.size
  new_writes = marked_writes(event, access, added).size - event.writes.size
  events.sum(other => other.reads.size + other.writes.size) + new_reads + new_writes <= 500
}

pub spec fn is_marked(
  before: [Event],
  after: [Event],
  id: EventId,
  access: Access,
  added: [Name],
) -> Bool {
  at = row(before, id)
  event = before.get(at) else return false
  has_new_marks(
    before,
    after,
    at,
    marked_reads(event, access, added),
    marked_writes(event, access, added),
  )
}

pub spec fn can_clear(events: [Event], id: EventId, name: Name) -> Bool {
  events.get(row(events, id)) is some(event) and (event.reads.has(name) or event.writes.has(name))
}

pub spec fn is_cleared(before: [Event], after: [Event], id: EventId, name: Name) -> Bool {
  at = row(before, id)
  event = before.get(at) else return false
  has_new_marks(
    before,
    after,
    at,
    without_name(event.reads, name),
    without_name(event.writes, name),
  )
}

pub spec fn without_name(names: [Name], name: Name) -> [Name] {
  names.filter(other => other != name)
}

// The event on row `at` now has these reads and writes, and nothing else has changed.
spec fn has_new_marks(
  before: [Event],
  after: [Event],
  at: Int,
  reads: [Name],
  writes: [Name],
) -> Bool {
  before.get(at) is some(was)
    and after.get(at) is some(now)
    and now.reads == reads
    and now.writes == writes
    and after == before.with_item_at(at, Event { ..was, reads: now.reads, writes: now.writes })
}
