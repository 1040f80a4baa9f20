// What each edit asks for, as README.md and NOTES.md put it. It's only for claims. It has its own
// lookups and its own copy of the quotas, so that a slip in the edits isn't made here too.
part edit_lemmas

import ./chains { Chain, comes_before, has_cycle, is_chain }
import ./channels { between, Channel, has_overtake, is_message, is_overtaken }
import ./diagram { Access, Diagram, Edit, Place }
import ./event { are_one_arrow, arrows_are_whole, Event, EventId, ids_differ, is_arrow, Kind }
import ./names { Label, Name, names_differ }
import ./rows { is_draft }

// `after` is `before` with this edit made and nothing else, and `ids` are the events that it added.
pub spec fn is_done(before: Diagram, after: Diagram, change: Edit, ids: [EventId]) -> Bool {
  after.services == services_after(before.services, change)
    and has_channels(before, after, change)
    and is_outcome(before.events, after.events, change, ids)
    and are_new_ids(before.next_id, change, ids)
    and after.next_id == before.next_id + ids.size
}

spec fn services_after(services: [Name], change: Edit) -> [Name] {
  match change {
    :add_service(name, left_of) => with_service(services, name, left_of)
    :drop_service(name) | :merge(name, _) => without_name(services, name)
    else => services
  }
}

pub spec fn has_channels(before: Diagram, after: Diagram, change: Edit) -> Bool {
  every channel: Channel {
    after.in_order.has(channel) == match change {
      :fifo(named, is_on) if channel == named => is_on
      :drop_service(name) if channel.from == name or channel.to == name => false
      :merge(service, into) => is_in_order_once_merged(before.in_order, channel, service, into)
      else => before.in_order.has(channel)
    }
  }
}

spec fn is_outcome(before: [Event], after: [Event], change: Edit, ids: [EventId]) -> Bool {
  match change {
    :add_service(_, _) | :drop_service(_) | :fifo(_, _) => after == before
    :merge(service, into) => is_merged(before, after, service, into)
    :add_step(place, label) => ids is [id] and has_new_step(before, after, id, place, label)
    :add_arrow(from, to, label) => has_new_arrow(before, after, ids, from, to, label)
    :move(id, place) => is_moved(before, after, id, place)
    :relabel(id, label) => is_relabeled(before, after, id, label)
    :remove(id) => is_removed(before, after, id)
    :mark(id, access, added) => is_marked(before, after, id, access, added)
    :clear(id, name) => is_cleared(before, after, id, name)
    :hold(id, is_on) => has_hold_set(before, after, id, is_on)
  }
}

spec fn are_new_ids(next_id: Int, change: Edit, ids: [EventId]) -> Bool {
  match change {
    :add_step(_, _) => ids is [id] and Int(id) == next_id
    :add_arrow(_, _, _) =>
      ids is [send, receive] and Int(send) == next_id and Int(receive) == next_id + 1
    else => ids.size == 0
  }
}

pub spec fn is_valid(diagram: Diagram, change: Edit) -> Bool {
  is_allowed(diagram, change)
    and not makes_cycle(diagram, change)
    and not makes_overtake(diagram, change)
}

// All that it names is there, and it keeps within the quotas.
pub spec fn is_allowed(diagram: Diagram, change: Edit) -> Bool {
  (services, events) = (diagram.services, diagram.events)
  match change {
    :add_service(name, left_of) => can_add_service(services, name, left_of)
    :drop_service(name) => can_drop_service(services, events, name)
    :merge(service, into) => services.has(service) and services.has(into) and service != into
    :add_step(place, _) => has_place(services, events, place) and events.size + 1 <= 1_000
    :add_arrow(from, to, _) => has_place(services, events, from)
      and has_place(services, events, to)
      and events.size + 2 <= 1_000
    :move(id, place) => has_id(events, id)
      and has_place(services, events, place)
      and place != :before(id)
      and place != :after(id)
    :relabel(id, _) | :remove(id) => has_id(events, id)
    :mark(id, access, added) => can_mark(events, id, access, added)
    :clear(id, name) => can_clear(events, id, name)
    :hold(id, _) => can_hold(events, id)
    :fifo(channel, _) => services.has(channel.from) and services.has(channel.to)
  }
}

// Events that needn't make a Diagram, and the IDs of the new ones.
pub spec data Outcome { events: List<Event>, ids: List<EventId> }

// If the edit were made as it was asked for, some event would come before itself.
pub spec fn makes_cycle(diagram: Diagram, change: Edit) -> Bool {
  change is :add_arrow(_, _, _) | :move(_, _) and any outcome: Outcome {
    is_asked_for(diagram, change, outcome) and has_cycle(outcome.events)
  }
}

// If it were made as it was asked for, a message would overtake on a channel that's in order.
pub spec fn makes_overtake(diagram: Diagram, change: Edit) -> Bool {
  match change {
    :add_arrow(_, _, _) | :move(_, _) => any outcome: Outcome {
      is_asked_for(diagram, change, outcome) and has_overtake(outcome.events, diagram.in_order)
    }
    :merge(service, into) => overtakes_once_merged(diagram, service, into)
    :fifo(channel, true) => any send in 0..diagram.events.size {
      any receive in 0..diagram.events.size {
        is_message(diagram.events, send, receive, channel)
          and is_overtaken(diagram.events, send, receive)
      }
    }
    else => false
  }
}

pub spec fn is_asked_for(diagram: Diagram, change: Edit, outcome: Outcome) -> Bool {
  ids_differ(outcome.events)
    and are_new_ids(diagram.next_id, change, outcome.ids)
    and is_outcome(diagram.events, outcome.events, change, outcome.ids)
}

// ## Events by their IDs

// It's -1 if there's no such event.
pub spec fn row(events: [Event], id: EventId) -> Int {
  events.find_where(event => event.id == id) else -1
}

pub spec fn with_id(events: [Event], id: EventId) -> Event? { events.get(row(events, id)) }

pub spec fn has_id(events: [Event], id: EventId) -> Bool { row(events, id) >= 0 }

// The ID has been given out, and its event has been removed.
pub spec fn is_retired(diagram: Diagram, id: EventId) -> Bool {
  Int(id) < diagram.next_id and not has_id(diagram.events, id)
}

// ## Services

pub spec fn can_add_service(services: [Name], name: Name, left_of: Name?) -> Bool {
  services.size < 32
    and not services.has(name)
    and if left_of is some(neighbor) { services.has(neighbor) } else { true }
}

pub spec fn with_service(services: [Name], name: Name, left_of: Name?) -> [Name] {
  column = services.find_where(service => left_of == service) else services.size
  services[..column] + [name] + services[column..]
}

pub spec fn can_drop_service(services: [Name], events: [Event], name: Name) -> Bool {
  services.has(name) and every event in events { event.service != name }
}

// ## Merging

pub spec fn once_merged(event: Event, service: Name, into: Name) -> Event {
  if event.service == service { Event { ..event, service: into } } else { event }
}

pub spec fn is_merged(before: [Event], after: [Event], service: Name, into: Name) -> Bool {
  after == before.map(event => once_merged(event, service, into))
}

// Some channel that becomes this one is in order.
pub spec fn is_in_order_once_merged(
  in_order: Set<Channel>,
  channel: Channel,
  service: Name,
  into: Name,
) -> Bool {
  (from, to) = (channel.from, channel.to)
  from != service
    and to != service
    and (in_order.has(channel)
      or (from == into and in_order.has(Channel { from: service, to }))
      or (to == into and in_order.has(Channel { from, to: service }))
      or (from == into and to == into and in_order.has(Channel { from: service, to: service })))
}

spec fn overtakes_once_merged(diagram: Diagram, service: Name, into: Name) -> Bool {
  events = diagram.events.map(event => once_merged(event, service, into))
  any send in 0..events.size {
    any receive in 0..events.size {
      is_in_order_once_merged(
        diagram.in_order,
        between(events[send], events[receive]),
        service,
        into,
      ) and is_overtaken(events, send, receive)
    }
  }
}

// ## Edits that move nothing

pub spec fn is_removed(before: [Event], after: [Event], id: EventId) -> Bool {
  has_id(before, id)
    and after == before.filter(
      event => event.id != id and not are_one_arrow(before[row(before, id)], event)
    )
}

pub spec fn is_relabeled(before: [Event], after: [Event], id: EventId, label: Label) -> Bool {
  at = row(before, id)
  at >= 0 and after == before.with_item_at(at, Event { ..before[at], label })
}

pub spec fn can_hold(events: [Event], id: EventId) -> Bool {
  with_id(events, id) is some(event) and event.kind is :receive
}

pub spec fn has_hold_set(before: [Event], after: [Event], id: EventId, is_held: Bool) -> Bool {
  at = row(before, id)
  at >= 0 and after == before.with_item_at(at, Event { ..before[at], is_held })
}

// The names that are new go at the end.
pub spec fn with_names(marks: [Name], added: [Name]) -> [Name] {
  claim every name: Name { result.has(name) == (marks.has(name) or added.has(name)) }
  claim if names_differ(marks) { names_differ(result) }

  last = added.last() else return marks
  so_far = with_names(marks, added[..added.size - 1])
  if so_far.has(last) { so_far } else { so_far + [last] }
}

pub spec fn marked_reads(event: Event, access: Access, added: [Name]) -> [Name] {
  if access is :read { with_names(event.reads, added) } else { event.reads }
}

pub spec fn marked_writes(event: Event, access: Access, added: [Name]) -> [Name] {
  if access is :write { with_names(event.writes, added) } else { event.writes }
}

pub spec fn can_mark(events: [Event], id: EventId, access: Access, added: [Name]) -> Bool {
  event = with_id(events, id) else return false
  new_reads = marked_reads(event, access, added).size - event.reads.size
  new_writes = marked_writes(event, access, added).size - event.writes.size
  events.sum(other => other.reads.size + other.writes.size) + new_reads + new_writes <= 500
}

pub spec fn is_marked(
  before: [Event],
  after: [Event],
  id: EventId,
  access: Access,
  added: [Name],
) -> Bool {
  at = row(before, id)
  event = before.get(at) else return false
  has_new_marks(
    before,
    after,
    at,
    marked_reads(event, access, added),
    marked_writes(event, access, added),
  )
}

pub spec fn can_clear(events: [Event], id: EventId, name: Name) -> Bool {
  with_id(events, id) is some(event) and (event.reads.has(name) or event.writes.has(name))
}

pub spec fn is_cleared(before: [Event], after: [Event], id: EventId, name: Name) -> Bool {
  at = row(before, id)
  event = before.get(at) else return false
  has_new_marks(
    before,
    after,
    at,
    without_name(event.reads, name),
    without_name(event.writes, name),
  )
}

pub spec fn without_name(names: [Name], name: Name) -> [Name] {
  names.filter(other => other != name)
}

// The event on row `at` now has these reads and writes, and nothing else has changed.
spec fn has_new_marks(
  before: [Event],
  after: [Event],
  at: Int,
  reads: [Name],
  writes: [Name],
) -> Bool {
  before.get(at) is some(was)
    and after.get(at) is some(now)
    and now.reads == reads
    and now.writes == writes
    and after == before.with_item_at(at, Event { ..was, reads: now.reads, writes: now.writes })
}

// ## Edits that put an event somewhere
// These say where events are on their lines, and leave the rows free.

pub spec fn is_above(events: [Event], a: EventId, b: EventId) -> Bool {
  row(events, a) < row(events, b)
}

// Apart from those with these IDs, it has the same events, in the same order on each line.
pub spec fn keeps_others(before: [Event], after: [Event], ids: [EventId]) -> Bool {
  (every event in before { ids.has(event.id) or after.has(event) })
    and (every event in after { ids.has(event.id) or before.has(event) })
    and every a in before {
      every b in before {
        if a.service == b.service and not ids.has(a.id) and not ids.has(b.id) {
          is_above(after, a.id, b.id) == is_above(before, a.id, b.id)
        }
      }
    }
}

pub spec fn has_place(services: [Name], events: [Event], place: Place) -> Bool {
  match place {
    :bottom_of(service) => services.has(service)
    :before(id) | :after(id) => has_id(events, id)
  }
}

pub spec fn is_on_line(events: [Event], place: Place, service: Name) -> Bool {
  match place {
    :bottom_of(name) => name == service
    :before(id) | :after(id) => has_id(events, id) and events[row(events, id)].service == service
  }
}

// This is for an event on the place's line.
pub spec fn is_above_place(events: [Event], id: EventId, place: Place) -> Bool {
  match place {
    :bottom_of(_) => true
    :before(neighbor) => is_above(events, id, neighbor)
    :after(neighbor) => id == neighbor or is_above(events, id, neighbor)
  }
}

// The event is on the place's line, below just those events that were above the place.
spec fn is_placed(before: [Event], after: [Event], id: EventId, place: Place) -> Bool {
  event = with_id(after, id) else return false
  is_on_line(before, place, event.service) and every other in before {
    if other.service == event.service and other.id != id {
      is_above(after, other.id, id) == is_above_place(before, other.id, place)
    }
  }
}

spec fn is_new(before: [Event], after: [Event], id: EventId, kind: Kind, label: Label) -> Bool {
  event = with_id(after, id) else return false
  not has_id(before, id) and event == Event { id, service: event.service, kind, label }
}

pub spec fn has_new_step(
  before: [Event],
  after: [Event],
  id: EventId,
  place: Place,
  label: Label,
) -> Bool {
  keeps_others(before, after, [id])
    and is_new(before, after, id, :step, label)
    and is_placed(before, after, id, place)
}

pub spec fn has_new_arrow(
  before: [Event],
  after: [Event],
  ids: [EventId],
  from: Place,
  to: Place,
  label: Label,
) -> Bool {
  [send, receive] = ids else return false
  keeps_others(before, after, ids)
    and is_new(before, after, send, :send, label)
    and is_new(before, after, receive, :receive, "")
    and is_placed(before, after, send, from)
    and is_placed(before, after, receive, to)
    and if with_id(after, send) is some(sent) and is_on_line(before, to, sent.service) {
      is_above(after, receive, send) == goes_back(before, sent.service, from, to)
    }
}

// Some event on the line is below `to` and above `from`, so these aren't two names for one gap.
pub spec fn goes_back(events: [Event], service: Name, from: Place, to: Place) -> Bool {
  any event in events {
    event.service == service
      and is_above_place(events, event.id, from)
      and not is_above_place(events, event.id, to)
  }
}

pub spec fn is_moved(before: [Event], after: [Event], id: EventId, place: Place) -> Bool {
  was = with_id(before, id) else return false
  now = with_id(after, id) else return false
  keeps_others(before, after, [id])
    and now == Event { ..was, service: now.service }
    and is_placed(before, after, id, place)
}

// They differ at most in their rows.
pub spec fn same_lines(a: [Event], b: [Event]) -> Bool {
  ids_differ(a) and ids_differ(b) and keeps_others(a, b, [])
}
