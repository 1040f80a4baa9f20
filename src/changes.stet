// Answers the requests that change the diagram.
import ./diagram { Diagram, Edit }
import ./edits
import ./event { EventId }
import ./refusal { Refusal }
import ./state { State }
import ./warnings

const max_listed_pairs = 10

// Makes an edit, and returns the reply to it.
pub fn answer(edit state: State, change: Edit, description: Str) -> Text fails Refusal {
  // This is what the server calls, so it has to keep what State.apply promises.
  claim if succeeds { state.version == old state.version + 1 } else { identical(state, old state) }
  claim if succeeds {
    any ids: List<EventId> { edits.is_done(old state.diagram, state.diagram, change, ids) }
  }

  // **No silent merges.** A merge's reply counts every pair that lost its warning.
  claim if succeeds and change is :merge(_, _) {
    has_count(result, warnings.unflagged(old state.diagram, state.diagram).size)
  }

  if change is :merge(_, _) {
    before = state.diagram
    _ = state.apply(change, description)
    merge_reply(before, state.diagram)
  } else {
    ids_reply(state.apply(change, description))
  }
}

fn ids_reply(new_ids: [EventId]) -> Text { "ok{new_ids.map(id => " {id}").join("")}\n" }

spec fn has_count(reply: Str, count: Size) -> Bool {
  if count == 0 { reply == "ok\n" } else { reply.starts_with("ok unflagged {count}: ") }
}

fn merge_reply(before: Diagram, after: Diagram) -> Text {
  proved require warnings.touch_alike(before, after)
  claim has_count(result, warnings.unflagged(before, after).size)

  unflagged = warnings.unflagged(before, after)
  if unflagged.is_empty() { return "ok\n" }

  listed = unflagged.first_items(max_listed_pairs)
    .map(pair => "{after.events[pair.upper].id} {after.events[pair.lower].id}")
  "ok unflagged {unflagged.size}: {listed.join(", ")}\n"
}
