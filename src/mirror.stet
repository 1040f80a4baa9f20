// The views that clients are sent. Each is rendered once, however many watch it or ask for it.
import ./protocol { View }
import ./state { database }
import ./views

pub data Rendering { version: Int, last_edit: Text, lines: Text }

pub type Cache { newest: Map<View, Frozen<Rendering>> = Map() }

pub shared port Renderings = Cache { get, put }

pub fn Cache.new() -> Cache { Cache {} }

fn Cache.get(self, view: View, version: Int) -> Frozen<Rendering>? {
  cached = try @newest.get(view)
  if cached.version == version { cached } else { none }
}

fn Cache.put(edit self, view: View, rendering: Frozen<Rendering>) { @newest[view] = rendering }

// Shows the state that's on disk. An unsaved one could be rolled back, and its version used again.
pub fn newest(view: View) -> Frozen<Rendering> {
  state = database.state()
  if Renderings.get(view, state.version) is some(cached) { return cached }

  lines = views.render(state.diagram, view)
  rendering = Frozen.of(Rendering { version: state.version, last_edit: state.last_edit, lines })
  Renderings.put(view, rendering)
  rendering
}
