// The diagram, and the edits that it accepts. Only this module can change one.
import server/store
import ./event { Event, EventId }
import ./names { Label, Name }
import ./refusal { Refusal }

pub const max_services = 32
pub const max_events = 1_000

// Each event has a row to itself, which is its index in `events`. A service's line is the events
// that have that service, in the same order.
pub type Diagram {
  pub readonly services: List<Name> = [],  // from left to right
  pub readonly events: List<Event> = [],   // from top to bottom
  next_id: Int = 1,
}

pub Diagram is store.Row

pub fn Diagram.new() -> Diagram { Diagram {} }

// Where an event goes. It isn't given as a row, since other engineers' edits change the rows.
pub type Place = bottom_of(Name) | before(EventId) | after(EventId)

pub type Edit =
  | add_service(name: Name, left_of: Name?)
  | drop_service(Name)
  | add_step(place: Place, label: Label)
  | move(id: EventId, place: Place)
  | relabel(id: EventId, label: Label)
  | remove(EventId)

// Returns the IDs of the events that it added.
pub fn Diagram.apply(edit self, change: Edit) -> List<EventId> fails Refusal {
  match change {
    :add_service(name, left_of) => @add_service(name, left_of)
    :drop_service(name) => @drop_service(name)
    :add_step(place, label) => return [@add_step(place, label)]
    :move(id, place) => @move(id, place)
    :relabel(id, label) => @relabel(id, label)
    :remove(id) => @remove(id)
  }

  []
}

// ## Services

pub fn Diagram.column_of(self, service: Name) -> Size fails Refusal {
  @services.find(service) else fail Refusal.no_such_service(service)
}

fn Diagram.add_service(edit self, name: Name, left_of: Name?) {
  if @services.has(name) { fail Refusal.service_exists(name) }
  if @services.size >= max_services { fail Refusal.too_many(max_services, "services") }
  column = if left_of is some(neighbor) { @column_of(neighbor) } else { @services.size }
  @services.insert(column, name)
}

fn Diagram.drop_service(edit self, name: Name) {
  if @events.any(event => event.service == name) { fail Refusal.service_busy(name) }
  _ = @services.remove(@column_of(name))
}

// ## Events

pub fn Diagram.row_of(self, id: EventId) -> Size fails Refusal {
  @events.find_where(event => event.id == id) else fail Refusal.no_such_event(id)
}

// A place on a service's line, just above the event that's now on `row`.
data Gap { service: Name, row: Size }

fn Diagram.gap_at(self, place: Place) -> Gap {
  match place {
    :bottom_of(service) => {
      _ = @column_of(service)
      Gap { service, row: @events.size }
    }
    :before(id) => {
      row = @row_of(id)
      Gap { service: @events[row].service, row }
    }
    :after(id) => {
      row = @row_of(id)
      Gap { service: @events[row].service, row: row + 1 }
    }
  }
}

fn Diagram.check_room_for(self, new_events: Size) {
  if @events.size + new_events > max_events { fail Refusal.too_many(max_events, "events") }
}

fn Diagram.add_step(edit self, place: Place, label: Label) -> EventId {
  gap = @gap_at(place)
  @check_room_for(1)
  id = EventId(@next_id)
  @events.insert(gap.row, Event { id, service: gap.service, label })
  @next_id += 1
  id
}

fn Diagram.move(edit self, id: EventId, place: Place) {
  from = @row_of(id)
  if place == :before(id) or place == :after(id) { fail Refusal.next_to_itself }
  gap = @gap_at(place)
  to = if gap.row > from { gap.row - 1 } else { gap.row }
  moved = Event { ..@events.remove(from), service: gap.service }
  @events.insert(to, moved)
}

fn Diagram.relabel(edit self, id: EventId, label: Label) {
  row = @row_of(id)
  @events[row].label = label
}

fn Diagram.remove(edit self, id: EventId) { _ = @events.remove(@row_of(id)) }
