// Carries what is known of an edit's draft over to any other way of giving it rows.
part of edits

// ## A draft is fit to be given rows

pub proof fn arrow_makes_draft(before: Diagram, draft: [Event], send: Event, receive: Event) {
  require is_arrow(send, receive), Int(send.id) == before.next_id
  require ids_differ(draft), draft.has(send), draft.has(receive)
  require every event in before.events { draft.has(event) }
  require every event in draft {
    event == send or event == receive or before.events.has(event)
  }

  require every a in before.events {
    every b in before.events {
      is_above(draft, a.id, b.id) == is_above(before.events, a.id, b.id)
    }
  }

  claim is_draft(draft, row(draft, receive.id))
  claim arrows_are_whole(draft)
}

pub proof fn move_makes_draft(before: Diagram, draft: [Event], from: Size, to: Size) {
  require from < before.events.size, to < draft.size
  require draft.without(to) == before.events.without(from)
  require draft[to].id == before.events[from].id, draft[to].kind == before.events[from].kind
  claim is_draft(draft, to)
  claim arrows_are_whole(draft)
  claim every at in 0..before.events.size {
    row(before.events, before.events[at].id) == at
      and row(draft, before.events[at].id) == shifted(at, from, to)
  }

  // These say where each of the other events came from and went, which saves a long search.
  prove every at in 0..draft.size {
    if at != to { draft[at] == before.events[shifted(at, to, from)] }
  }

  prove every at in 0..draft.size {
    if at != from { draft.has(before.events[at]) }
  }
}

// Where the event on row `at` ends up when the one on row `from` moves to row `to`.
pub spec fn shifted(at: Int, from: Int, to: Int) -> Int {
  if at == from { return to }
  if from < at <= to { at - 1 } else if to <= at < from { at + 1 } else { at }
}

// ## Assigning rows doesn't undo an edit

proof fn still_keeps_others(before: [Event], draft: [Event], after: [Event], ids: [EventId]) {
  require keeps_others(before, draft, ids), same_lines(draft, after)
  claim keeps_others(before, after, ids)
}

proof fn is_still_placed(
  before: [Event],
  draft: [Event],
  after: [Event],
  id: EventId,
  place: Place,
) {
  require is_placed(before, draft, id, place), same_lines(draft, after)
  require every event in before { event.id == id or draft.has(event) }
  claim is_placed(before, after, id, place)
}

pub proof fn is_still_moved(
  before: [Event],
  draft: [Event],
  after: [Event],
  id: EventId,
  place: Place,
) {
  require is_moved(before, draft, id, place), same_lines(draft, after)
  claim is_moved(before, after, id, place)

  still_keeps_others(before, draft, after, [id])
  is_still_placed(before, draft, after, id, place)  // the one that moved
}

pub proof fn still_has_arrow(
  before: [Event],
  draft: [Event],
  after: [Event],
  ids: [EventId],
  from: Place,
  to: Place,
  label: Label,
) {
  require has_new_arrow(before, draft, ids, from, to, label), same_lines(draft, after)
  claim has_new_arrow(before, after, ids, from, to, label)
  claim every id: EventId {
    if has_id(after, id) { has_id(before, id) or ids.has(id) }
  }

  still_keeps_others(before, draft, after, ids)
  is_still_placed(before, draft, after, ids[0], from)  // the send
  is_still_placed(before, draft, after, ids[1], to)    // the receive
}

// ## Nor do rows affect whether it makes a cycle or an overtake

// An edit leaves nothing open but the rows, so the claims about it aren't loose.
pub proof fn outcomes_agree(diagram: Diagram, change: Edit, a: Outcome, b: Outcome) {
  require change is :add_arrow(_, _, _) | :move(_, _)
  require is_asked_for(diagram, change, a), is_asked_for(diagram, change, b)
  claim same_lines(a.events, b.events)

  match change {
    :add_arrow(from, to, label) =>
      arrows_agree(diagram.events, a.events, b.events, a.ids, from, to, label)
    :move(id, place) => moves_agree(diagram.events, a.events, b.events, id, place)
    else => {}
  }
}

proof fn moves_agree(before: [Event], a: [Event], b: [Event], id: EventId, place: Place) {
  require ids_differ(a), is_moved(before, a, id, place)
  require ids_differ(b), is_moved(before, b, id, place)
  claim same_lines(a, b)

  prove with_id(a, id) == with_id(b, id)
}

proof fn arrows_agree(
  before: [Event],
  a: [Event],
  b: [Event],
  ids: [EventId],
  from: Place,
  to: Place,
  label: Label,
) {
  require ids_differ(a), has_new_arrow(before, a, ids, from, to, label)
  require ids_differ(b), has_new_arrow(before, b, ids, from, to, label)
  claim same_lines(a, b)

  prove with_id(a, ids[0]) == with_id(b, ids[0])
  prove with_id(a, ids[1]) == with_id(b, ids[1])
}

// So the code need only look for them in its own draft.
pub proof fn draft_decides(diagram: Diagram, change: Edit, draft: Outcome) {
  require change is :add_arrow(_, _, _) | :move(_, _), is_asked_for(diagram, change, draft)
  require rows_fit(draft.events)
  claim makes_cycle(diagram, change) == has_cycle(draft.events)
  claim makes_overtake(diagram, change) == has_overtake(draft.events, diagram.in_order)

  prove every other: Outcome {
    if is_asked_for(diagram, change, other) and has_cycle(other.events) { has_cycle(draft.events) }
  } by {
    outcomes_agree(diagram, change, other, draft)
    same_cycle(other.events, draft.events)
  }

  prove every other: Outcome {
    if is_asked_for(diagram, change, other) and has_overtake(other.events, diagram.in_order) {
      has_overtake(draft.events, diagram.in_order)
    }
  } by {
    outcomes_agree(diagram, change, other, draft)  // so they differ only in their rows
    same_overtake(other.events, draft.events, diagram.in_order)
  }
}

// A chain's rows are Sizes, but a proof's lists have no limit. Any list in the code meets this.
pub spec fn rows_fit(events: [Event]) -> Bool { events.size <= 1 << 48 }

pub proof fn same_cycle(a: [Event], b: [Event]) {
  require same_lines(a, b), rows_fit(b)
  claim if has_cycle(a) { has_cycle(b) }

  prove every start in 0..a.size {
    every chain: Chain {
      if is_chain(a, chain.rows, start, start) { has_cycle(b) }
    }
  } by {
    same_chain(a, b, chain.rows, start, chain.rows.size - 1)
  }
}

proof fn same_chain(a: [Event], b: [Event], rows: [Size], start: Int, at: Int) {
  require same_lines(a, b), rows_fit(b), is_chain(a, rows, start, start), 1 <= at < rows.size
  claim comes_before(b, row(b, a[start].id), row(b, a[rows[at]].id))

  if at > 1 { same_chain(a, b, rows, start, at - 1) }
  chains.one_more_link(b, row(b, a[start].id), row(b, a[rows[at - 1]].id), row(b, a[rows[at]].id))
}

pub proof fn same_overtake(a: [Event], b: [Event], in_order: Set<Channel>) {
  require same_lines(a, b), rows_fit(b)
  claim if has_overtake(a, in_order) { has_overtake(b, in_order) }
}
