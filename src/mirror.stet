// The updates that watchers are sent. Each is rendered once, however many are watching.
import ./protocol { View }
import ./state { State }
import ./views

data Update { version: Int, text: Frozen<Text> }

pub type Cache { newest: Map<View, Update> = Map() }

pub shared port Updates = Cache { get, put }

pub fn Cache.new() -> Cache { Cache {} }

fn Cache.get(self, view: View, version: Int) -> Frozen<Text>? {
  cached = try @newest.get(view)
  if cached.version == version { cached.text } else { none }
}

fn Cache.put(edit self, view: View, version: Int, text: Frozen<Text>) {
  @newest[view] = Update { version, text }
}

// `state` has to be a saved one, since only then does its version say what's in it.
pub fn update(state: State, view: View) -> Frozen<Text> {
  if Updates.get(view, state.version) is some(text) { return text }

  heading = "update {view.name} {state.version} {state.last_edit}".trim_end()
  text = Frozen.of("{heading}\n{views.render(state.diagram, view)}")
  Updates.put(view, state.version, text)
  text
}
