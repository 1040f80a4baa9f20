// What the server saves.
import server/saved_state
import server/store
import ./diagram { Diagram, Edit }
import ./edits
import ./event { EventId }
import ./refusal { Refusal }

// The diagram is saved whole, since its rules are about the whole of it. Its quotas keep it small.
pub type State {
  pub readonly diagram: Diagram = Diagram.new(),
  pub readonly version: Int = 0,      // how many edits have been accepted
  pub readonly last_edit: Text = "",  // who made it and what they typed
}

pub State is store.Tables

pub const database = saved_state.Database<State>.new()

pub fn State.new() -> State { State {} }

pub State is saved_state.Stored {
  fn rules(_before: State, _after: State, edit _tx: saved_state.Tx) {}
}

// Makes an edit, and returns the IDs of the events that it added.
pub fn State.apply(edit self, change: Edit, description: Str) -> List<EventId> fails Refusal {
  // Views are cached and sent by version, so the diagram mustn't change unless its version does.
  claim if succeeds { @version == old @version + 1 } else { identical(self, old self) }
  claim if succeeds { edits.is_done(old @diagram, @diagram, change, result) }

  new_ids = @diagram.apply(change)
  @version += 1
  @last_edit = description
  new_ids
}
