// The diagram, and the edits that it accepts. Only this module can change one.
import server/store
import ./chains { arrows_point_down, Chain, comes_before, has_cycle, is_chain }
import ./channels { between, Channel, has_overtake, Message }
import ./edits
import ./event { are_one_arrow, arrows_are_whole, Event, EventId, ids_differ, marks_differ }
import ./names { Label, Name, names_differ }
import ./races { is_race }
import ./refusal { Refusal }
import ./rows

pub const max_services = 32
pub const max_events = 1_000

// The races can number half the square of this, and every one is listed.
pub const max_accesses = 500

// Each event has a row to itself, which is its index in `events`. A service's line is the events
// that have that service, in the same order.
pub type Diagram {
  pub readonly services: List<Name> = [],  // from left to right
  pub readonly events: List<Event> = [],   // from top to bottom
  pub readonly next_id: Int = 1,
  pub readonly in_order: Set<Channel> = Set(),
}
  // **Rows.** Every arrow arrives on a lower row than it leaves.
  // allow(slow-guard): it's only read from the server's own store, and has at most max_events.
  claim arrows_point_down(@events) and ids_differ(@events)
  claim @next_id >= 1 and every event in @events { Int(event.id) < @next_id }
  // allow(slow-guard): as above.
  claim arrows_are_whole(@events) and every event in @events { @services.has(event.service) }
  // allow(slow-guard): as above.
  claim names_differ(@services) and every event in @events { marks_differ(event) }
  // **Channels.** No edit has a message overtake another on a channel that's in order.
  claim every method {
    if not has_overtake(old @events, old @in_order) { not has_overtake(@events, @in_order) }
  }
  // **IDs.** Once an event has been removed, no event ever has its ID again.
  claim every method {
    every id: EventId {
      if edits.is_retired(old self, id) { edits.is_retired(self, id) }
    }
  }

// **No cycles.** This holds of every Diagram, so no combination of edits can break it.
pub proof fn no_event_comes_before_itself(diagram: Diagram, row: Int) {
  claim not comes_before(diagram.events, row, row)

  chains.chains_go_down(diagram.events, row, row)
}

// **Cures.** `hold` and `fifo` never change a row, a chain or a race.
pub proof fn cures_move_nothing(before: Diagram, after: Diagram, change: Edit, a: Size, b: Size) {
  require change is :hold(_, _) | :fifo(_, _), edits.is_done(before, after, change, [])
  claim after.events.map(event => event.id) == before.events.map(event => event.id)
  claim every chain: Chain {
    is_chain(after.events, chain.rows, a, b) == is_chain(before.events, chain.rows, a, b)
  }

  claim is_race(after.events, a, b) == is_race(before.events, a, b)

  prove every from: Int {
    every to: Int {
      chains.is_link(after.events, from, to) == chains.is_link(before.events, from, to)
    }
  }
}

// **Merges.** No event is added or lost, and each keeps its row and everything but its service.
pub proof fn merge_keeps_events(before: Diagram, after: Diagram, change: Edit) {
  require change is :merge(_, _), edits.is_done(before, after, change, [])
  claim after.events.size == before.events.size
  claim every row, event in before.events {
    after.events[row] == Event { ..event, service: after.events[row].service }
  }
}

// **No new races.** If one event came before another, it still does after a merge.
pub proof fn merge_keeps_order(before: Diagram, after: Diagram, change: Edit, a: Size, b: Size) {
  require change is :merge(_, _), edits.is_done(before, after, change, [])
  claim if comes_before(before.events, a, b) { comes_before(after.events, a, b) }
  claim if is_race(after.events, a, b) { is_race(before.events, a, b) }
}

// **No lost fifo.** A message whose channel was in order is still on such a channel after a merge.
pub proof fn merge_keeps_fifo(before: Diagram, after: Diagram, change: Edit, message: Message) {
  require change is :merge(_, _), edits.is_done(before, after, change, [])
  require channels.is_message(before.events, message.send, message.receive, message.channel)
  require before.in_order.has(message.channel)
  claim after.in_order.has(between(after.events[message.send], after.events[message.receive]))
}

pub Diagram is store.Row

pub fn Diagram.new() -> Diagram {
  claim not has_overtake(result.events, result.in_order)

  Diagram {}
}

// Where an event goes. It isn't given as a row, since other engineers' edits change the rows.
pub type Place = bottom_of(Name) | before(EventId) | after(EventId)

pub type Access = read | write

pub type Edit =
  | add_service(name: Name, left_of: Name?)
  | drop_service(Name)
  | merge(service: Name, into: Name)
  | add_step(place: Place, label: Label)
  | add_arrow(from: Place, to: Place, label: Label)
  | move(id: EventId, place: Place)
  | relabel(id: EventId, label: Label)
  | remove(EventId)
  | mark(id: EventId, access: Access, names: List<Name>)
  | clear(id: EventId, name: Name)
  | hold(id: EventId, is_on: Bool)
  | fifo(channel: Channel, is_on: Bool)

// Returns the IDs of the events that it added.
pub fn Diagram.apply(edit self, change: Edit) -> List<EventId> fails Refusal {
  // **Edits.** An edit does what was asked and nothing else, or is refused and does nothing.
  claim if succeeds { edits.is_done(old self, self, change, result) }
  claim if fails { identical(self, old self) }

  // **Refusals.** An allowed edit is refused only if it would make a cycle or an overtake. If it
  // would make both, it's refused as a cycle.
  claim succeeds == edits.is_valid(old self, change)
  claim (fails :cycle(_))
    == (edits.is_allowed(old self, change) and edits.makes_cycle(old self, change))
  claim (fails :overtake(_, _, _))
    == (edits.is_allowed(old self, change) and not edits.makes_cycle(old self, change) and fails)

  match change {
    :add_service(name, left_of) => @add_service(name, left_of)
    :drop_service(name) => @drop_service(name)
    :merge(service, into) => @merge(service, into)
    :add_step(place, label) => return [@add_step(place, label)]
    :add_arrow(from, to, label) => return @add_arrow(from, to, label)
    :move(id, place) => @move(id, place)
    :relabel(id, label) => @relabel(id, label)
    :remove(id) => @remove(id)
    :mark(id, access, names) => @mark(id, access, names)
    :clear(id, name) => @clear(id, name)
    :hold(id, is_on) => @hold(id, is_on)
    :fifo(channel, is_on) => @fifo(channel, is_on)
  }

  []
}

// ## Services

pub fn Diagram.column_of(self, service: Name) -> Size fails Refusal {
  @services.find(service) else fail Refusal.no_such_service(service)
}

fn Diagram.add_service(edit self, name: Name, left_of: Name?) {
  claim succeeds == edits.can_add_service(old @services, name, left_of)
  claim if succeeds {
    @services == edits.with_service(old @services, name, left_of)
  }

  if @services.has(name) { fail Refusal.service_exists(name) }
  if @services.size >= max_services { fail Refusal.too_many(max_services, "services") }
  column = if left_of is some(neighbor) { @column_of(neighbor) } else { @services.size }
  @services.insert(column, name)
}

fn Diagram.drop_service(edit self, name: Name) {
  claim succeeds == edits.can_drop_service(old @services, @events, name)
  claim if succeeds { @services == edits.without_name(old @services, name) }

  if @events.any(event => event.service == name) { fail Refusal.service_busy(name) }
  _ = @services.remove(@column_of(name))
  @in_order.retain(channel => channel.from != name and channel.to != name)
}

// No row changes, so every arrow still points down and there can't be a cycle. But messages that
// cross may come to share a channel that's in order.
fn Diagram.merge(edit self, service: Name, into: Name) {
  claim succeeds == edits.is_valid(old self, :merge(service, into))
  claim if succeeds { edits.is_done(old self, self, :merge(service, into), []) }

  column = @column_of(service)
  if @column_of(into) == column { fail Refusal.same_service }

  events = @events.map(event => Event { ..event, service: renamed(event.service, service, into) })
  in_order = Set.of(@in_order.map(channel => Channel {
    from: renamed(channel.from, service, into),
    to: renamed(channel.to, service, into),
  }))

  @refuse_overtake(events, in_order)

  _ = @services.remove(column)
  @events = events
  @in_order = in_order
}

fn renamed(name: Name, service: Name, into: Name) -> Name {
  if name == service { into } else { name }
}

// ## Events

pub fn Diagram.row_of(self, id: EventId) -> Size fails Refusal {
  @events.find_where(event => event.id == id) else fail Refusal.no_such_event(id)
}

// A place on a service's line, just above the event that's now on `row`.
data Gap { service: Name, row: Size }

fn Diagram.gap_at(self, place: Place) -> Gap {
  claim succeeds == edits.has_place(@services, @events, place)
  claim if succeeds { edits.is_on_line(@events, place, result.service) }
  claim if succeeds {
    every event in @events {
      edits.is_above_place(@events, event.id, place) == (edits.row(@events, event.id) < result.row)
    }
  }

  match place {
    :bottom_of(service) => {
      @refuse_missing_service(service)
      Gap { service, row: @events.size }
    }
    :before(id) => {
      row = @row_of(id)
      Gap { service: @events[row].service, row }
    }
    :after(id) => {
      row = @row_of(id)
      Gap { service: @events[row].service, row: row + 1 }
    }
  }
}

fn Diagram.add_step(edit self, place: Place, label: Label) -> EventId {
  claim succeeds == edits.is_allowed(old self, :add_step(place, label))
  claim if succeeds {
    edits.has_new_step(old @events, @events, result, place, label)
  }

  gap = @gap_at(place)
  @refuse_too_many_events(added: 1)
  id = EventId(@next_id)
  @events.insert(gap.row, Event { id, service: gap.service, kind: :step, label })
  @next_id += 1
  id
}

// Returns the IDs of the send and the receive.
fn Diagram.add_arrow(edit self, from: Place, to: Place, label: Label) -> List<EventId> {
  claim succeeds == edits.is_valid(old self, :add_arrow(from, to, label))
  claim (fails :cycle(_))
    == (edits.is_allowed(old self, :add_arrow(from, to, label))
      and edits.makes_cycle(old self, :add_arrow(from, to, label)))
  claim if succeeds {
    edits.has_new_arrow(old @events, @events, result, from, to, label)
  }

  start = @gap_at(from)
  end = @gap_at(to)
  @refuse_too_many_events(added: 2)
  send = Event { id: EventId(@next_id), service: start.service, kind: :send, label }
  receive = Event { id: send.receive_id(), service: end.service, kind: :receive }

  // The receive goes above the send only to stay above an event on its own line. So if both ends
  // name the same gap, the send is first.
  goes_above =
    end.row < start.row and @events[end.row..start.row].any(event => event.service == end.service)
  receive_row = if goes_above { end.row } else { max(end.row, start.row) + 1 }

  var draft = copy @events
  insert(edit draft, start.row, send)
  insert(edit draft, receive_row, receive)
  proof edits.arrow_makes_draft(self, draft, send, receive)
  prove edits.has_new_arrow(@events, draft, [send.id, receive.id], from, to, label)
  proof edits.draft_decides(self, :add_arrow(from, to, label), edits.Outcome {
    events: draft,
    ids: [send.id, receive.id],
  })

  @events = @assign_rows_or_refuse(draft, receive_row)
  proof edits.still_has_arrow(old @events, draft, @events, [send.id, receive.id], from, to, label)
  @next_id += 2
  [send.id, receive.id]
}

// Its claims say where each event ends up, which saves the prover a long search.
fn insert(edit events: List<Event>, at: Size, added: Event) {
  proved require ids_differ(events) and not edits.has_id(events, added.id)
  claim ids_differ(events) and edits.row(events, added.id) == at
  claim every event in old events {
    was = edits.row(old events, event.id)
    edits.row(events, event.id) == if was < at { was } else { was + 1 }
  }

  events.insert(at, added)
}

fn Diagram.move(edit self, id: EventId, place: Place) {
  claim succeeds == edits.is_valid(old self, :move(id, place))
  claim (fails :cycle(_))
    == (edits.is_allowed(old self, :move(id, place))
      and edits.makes_cycle(old self, :move(id, place)))
  claim if succeeds { edits.is_moved(old @events, @events, id, place) }

  from = @row_of(id)
  if place == :before(id) or place == :after(id) { fail Refusal.same_event }
  gap = @gap_at(place)
  to = if gap.row > from { gap.row - 1 } else { gap.row }

  var draft = copy @events
  moved = Event { ..draft.remove(from), service: gap.service }
  draft.insert(to, moved)
  proof edits.move_makes_draft(self, draft, from, to)
  prove edits.is_moved(@events, draft, id, place)
  proof edits.draft_decides(self, :move(id, place), edits.Outcome { events: draft, ids: [] })
  @events = @assign_rows_or_refuse(draft, to)
  proof edits.is_still_moved(old @events, draft, @events, id, place)
}

// Returns the draft in its new rows. Refuses one that has a cycle, or else one with an overtake.
fn Diagram.assign_rows_or_refuse(self, draft: [Event], edited: Size) -> List<Event> {
  proved require rows.is_draft(draft, edited)
  proved require arrows_are_whole(draft)
  claim if succeeds {
    arrows_point_down(result) and ids_differ(result) and arrows_are_whole(result)
  }

  claim if succeeds {
    every event in result { draft.has(event) }
  }

  claim if succeeds { edits.same_lines(draft, result) }
  claim if succeeds { not has_overtake(result, @in_order) }
  claim fails == (has_cycle(draft) or has_overtake(draft, @in_order))
  claim (fails :cycle(_)) == has_cycle(draft)

  assigned = rows.assign(draft, edited) catch cycle {
    fail Refusal.cycle(cycle.rows.map(row => @name_in_cycle(draft[row])))
  }

  prove every row in 0..assigned.size { not comes_before(assigned, row, row) } by {
    chains.chains_go_down(assigned, row, row)
  }

  proof edits.same_cycle(draft, assigned)
  proof edits.same_overtake(draft, assigned, @in_order)
  proof edits.same_overtake(assigned, draft, @in_order)
  @refuse_overtake(assigned, @in_order)
  assigned
}

fn Diagram.relabel(edit self, id: EventId, label: Label) {
  claim succeeds == edits.has_id(old @events, id)
  claim if succeeds { edits.is_relabeled(old @events, @events, id, label) }

  row = @row_of(id)
  @events[row].label = label
}

fn Diagram.remove(edit self, id: EventId) {
  claim succeeds == edits.has_id(old @events, id)
  claim if succeeds { edits.is_removed(old @events, @events, id) }

  removed = @events[@row_of(id)]
  @events.retain(event => event.id != id and not are_one_arrow(removed, event))
}

// ## Reads and writes

// Adds to what an event touches, so that two engineers who mark it at once both keep their marks.
fn Diagram.mark(edit self, id: EventId, access: Access, names: [Name]) {
  claim succeeds == edits.can_mark(old @events, id, access, names)
  claim if succeeds { edits.is_marked(old @events, @events, id, access, names) }

  row = @row_of(id)
  var reads = copy @events[row].reads, writes = copy @events[row].writes
  for at, name in names {
    invariant reads == edits.marked_reads(@events[row], access, names[..at])
    invariant writes == edits.marked_writes(@events[row], access, names[..at])

    _ = match access {
      :read => reads.push_unique(name)
      :write => writes.push_unique(name)
    }
  }

  elsewhere = @events.sum(event => event.access_count()) - @events[row].access_count()
  if elsewhere + reads.size + writes.size > max_accesses {
    fail Refusal.too_many(max_accesses, "reads and writes")
  }

  @events[row].reads = reads
  @events[row].writes = writes
}

fn Diagram.clear(edit self, id: EventId, name: Name) {
  claim succeeds == edits.can_clear(old @events, id, name)
  claim if succeeds { edits.is_cleared(old @events, @events, id, name) }

  row = @row_of(id)
  if not @events[row].touches(name) { fail Refusal.not_touched(id, name) }
  @events[row].reads.retain(other => other != name)
  @events[row].writes.retain(other => other != name)
}

// ## The cures for hazards

fn Diagram.hold(edit self, id: EventId, is_on: Bool) {
  claim succeeds == edits.can_hold(old @events, id)
  claim if succeeds { edits.has_hold_set(old @events, @events, id, is_on) }

  row = @row_of(id)
  if @events[row].kind is not :receive { fail Refusal.not_a_receive(id) }
  @events[row].is_held = is_on
}

fn Diagram.fifo(edit self, channel: Channel, is_on: Bool) {
  claim succeeds == edits.is_valid(old self, :fifo(channel, is_on))
  claim if succeeds { edits.has_channels(old self, self, :fifo(channel, is_on)) }

  @refuse_missing_service(channel.from)
  @refuse_missing_service(channel.to)
  if is_on {
    @refuse_overtake(@events, Set.of([channel]))
    @in_order.add(channel)
  } else {
    @in_order.swap_remove(channel)
  }
}

// ## Refusals that several edits share

fn Diagram.refuse_missing_service(self, service: Name) fails Refusal {
  if not @services.has(service) { fail Refusal.no_such_service(service) }
}

fn Diagram.refuse_too_many_events(self, added: Size) fails Refusal {
  if @events.size + added > max_events { fail Refusal.too_many(max_events, "events") }
}

// Takes the events as the edit would leave them, and the channels to look at.
fn Diagram.refuse_overtake(self, events: [Event], in_order: Set<Channel>) fails Refusal {
  proved require ids_differ(events)

  found = channels.find_overtake(events, in_order) else return
  fail Refusal.overtake(
    fast: @name_in_overtake(events[found.fast.send]),
    slow: @name_in_overtake(events[found.slow.send]),
    channel: found.slow.channel,
  )
}

fn Diagram.name_in_overtake(self, send: Event) -> Text {
  if @is_new(send) { "the new send" } else { "send {send.id}" }
}

fn Diagram.name_in_cycle(self, event: Event) -> Text {
  if @is_new(event) { "new@{event.service}" } else { event.tag() }
}

// The event is one that this edit would add. A refusal can't name it by its ID, since the events of
// a refused arrow never get theirs.
fn Diagram.is_new(self, event: Event) -> Bool { Int(event.id) >= @next_id }
