// What the server saves.
import server/saved_state
import server/store
import ./diagram { Diagram, Edit }
import ./edits
import ./event { EventId }
import ./refusal { Refusal }
import ./warnings

const max_listed_pairs = 10

// The diagram is saved whole, since its rules are about the whole of it. Its quotas keep it small.
pub type State {
  pub readonly diagram: Diagram = Diagram.new(),
  pub readonly version: Int = 0,      // how many edits have been accepted
  pub readonly last_edit: Text = "",  // who made it and what they typed
}

pub State is store.Tables

pub const database = saved_state.Database<State>.new()

pub fn State.new() -> State { State {} }

pub State is saved_state.Stored {
  fn rules(_before: State, _after: State, edit _tx: saved_state.Tx) {}
}

// Makes an edit, and returns the reply to it.
pub fn State.apply(edit self, change: Edit, description: Str) -> Text fails Refusal {
  // Views are cached and sent by version, so the diagram mustn't change unless its version does.
  claim if succeeds { @version == old @version + 1 } else { identical(self, old self) }
  claim if succeeds {
    any ids: List<EventId> { edits.is_done(old @diagram, @diagram, change, ids) }
  }

  // **No silent merges.** A merge's reply counts every pair that lost its warning.
  claim if succeeds and change is :merge(_, _) {
    has_count(result, warnings.unflagged(old @diagram, @diagram).size)
  }

  before_merge: Diagram? = if change is :merge(_, _) { @diagram } else { none }
  new_ids = @diagram.apply(change)
  @version += 1
  @last_edit = description
  if before_merge is some(before) { return merge_reply(before, @diagram) }
  "ok{new_ids.map(id => " {id}").join("")}\n"
}

spec fn has_count(reply: Str, count: Size) -> Bool {
  if count == 0 { reply == "ok\n" } else { reply.starts_with("ok unflagged {count}: ") }
}

fn merge_reply(before: Diagram, after: Diagram) -> Text {
  proved require warnings.touch_alike(before, after)
  claim has_count(result, warnings.unflagged(before, after).size)

  unflagged = warnings.unflagged(before, after)
  if unflagged.is_empty() { return "ok\n" }

  listed = unflagged.first_items(max_listed_pairs)
    .map(pair => "{after.events[pair.upper].id} {after.events[pair.lower].id}")
  "ok unflagged {unflagged.size}: {listed.join(", ")}\n"
}
