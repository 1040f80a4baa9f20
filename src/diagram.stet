// The diagram, and the edits that it accepts. Only this module can change one.
import server/store
import ./names { Name }
import ./refusal { Refusal }

pub const max_services = 32

pub type Diagram {
  pub readonly services: List<Name> = [],  // from left to right
}

pub Diagram is store.Row

pub fn Diagram.new() -> Diagram { Diagram {} }

pub type Edit = add_service(name: Name, left_of: Name?) | drop_service(Name)

pub fn Diagram.apply(edit self, change: Edit) fails Refusal {
  match change {
    :add_service(name, left_of) => @add_service(name, left_of)
    :drop_service(name) => @drop_service(name)
  }
}

// ## Services

pub fn Diagram.column_of(self, service: Name) -> Size fails Refusal {
  @services.find(service) else fail Refusal.no_such_service(service)
}

fn Diagram.add_service(edit self, name: Name, left_of: Name?) {
  if @services.has(name) { fail Refusal.service_exists(name) }
  if @services.size >= max_services { fail Refusal.too_many(max_services, "services") }
  column = if left_of is some(neighbor) { @column_of(neighbor) } else { @services.size }
  @services.insert(column, name)
}

fn Diagram.drop_service(edit self, name: Name) { _ = @services.remove(@column_of(name)) }
