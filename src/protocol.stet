// Parses a line into a request.
import ./channels { Channel }
import ./diagram { Edit, Place }
import ./event { EventId }
import ./names { Label, Name }
import ./refusal { Refusal }

pub type Request = change(Edit) | ask(Query) | show(View) | watch(View?) | quit
pub type Query = why(EventId, EventId) | help
pub type View = picture | layout | races

// `view` is what the engineer is sent after each edit.
pub data Join { name: Name, view: View? }

pub table Command | usage: Str                       | purpose: Str {
  service         | "service NAME [before SERVICE]"  | "add a service's line"
  drop            | "drop SERVICE"                   | "remove a service that has no events"
  merge           | "merge SERVICE INTO"             | "put SERVICE's events on INTO's line, and remove SERVICE. If N pairs lose their race or hazard warning, it replies: ok unflagged N: ID ID, ... (the first ten)"
  step            | "step PLACE [LABEL]"             | "add a step at SERVICE (its bottom), before:ID or after:ID"
  arrow           | "arrow PLACE PLACE [LABEL]"      | "add a message from one place to another"
  move            | "move ID PLACE"                  | "move an event"
  label           | "label ID [LABEL]"               | "change what an event is called"
  remove          | "remove ID"                      | "remove a step, or both ends of an arrow"
  read            | "read ID DATA..."                | "say that an event reads some data"
  write           | "write ID DATA..."               | "say that an event writes some data"
  clear           | "clear ID DATA"                  | "say that it does neither"
  hold            | "hold ID on|off"                 | "say whether a receive waits until everything above it is done"
  fifo            | "fifo FROM TO on|off"            | "say whether messages from FROM to TO are handled in the order sent"
  races           | "races"                          | "list the races and hazards"
  why             | "why ID ID"                      | "show the chain that orders two events, and any hazard"
  picture         | "picture"                        | "draw the diagram"
  layout          | "layout"                         | "list the diagram, for a program to read"
  watch           | "watch picture|layout|races|off" | "choose what you're sent after each edit"
  help            | "help"                           | "list the commands"
  quit            | "quit"                           | "close the connection"
}

// What one engineer types is shown on the others' terminals, so it may have no control characters.
pub fn to_text(line: [u8]) -> Text fails Refusal {
  text = line.utf8() else fail Refusal.not_text
  if text.char_list().any(char => char.is_unsafe_to_print()) { fail Refusal.not_text }
  text.trim()
}

// Parses a connection's first line.
pub fn parse_join(line: Str) -> Join fails Refusal {
  match line.words().list()[..] {
    ["join", name] => Join { name: parse_name(name), view: :picture }
    ["join", name, view] => Join { name: parse_name(name), view: parse_watched(view) }
    else => fail Refusal.not_joined
  }
}

pub fn parse(line: Str) -> Request fails Refusal {
  words = line.words().list()
  match words[..] {
    ["service", name] => :change(:add_service(parse_name(name), none))
    ["service", name, "before", neighbor] =>
      :change(:add_service(parse_name(name), parse_name(neighbor)))
    ["drop", name] => :change(:drop_service(parse_name(name)))
    ["merge", service, into] => :change(:merge(parse_name(service), parse_name(into)))
    ["step", place, ..] => :change(:add_step(parse_place(place), parse_label(words[2..])))
    ["arrow", from, to, ..] =>
      :change(:add_arrow(parse_place(from), parse_place(to), parse_label(words[3..])))
    ["move", id, place] => :change(:move(parse_id(id), parse_place(place)))
    ["label", id, ..] => :change(:relabel(parse_id(id), parse_label(words[2..])))
    ["remove", id] => :change(:remove(parse_id(id)))
    ["read", id, _, ..] => :change(:mark(parse_id(id), :read, words[2..].map(parse_name)))
    ["write", id, _, ..] => :change(:mark(parse_id(id), :write, words[2..].map(parse_name)))
    ["clear", id, name] => :change(:clear(parse_id(id), parse_name(name)))
    ["hold", id, "on" | "off"] => :change(:hold(parse_id(id), words[2] == "on"))
    ["fifo", from, to, "on" | "off"] =>
      :change(:fifo(Channel { from: parse_name(from), to: parse_name(to) }, words[3] == "on"))
    ["why", one, other] => :ask(:why(parse_id(one), parse_id(other)))
    [word] if View.from_name(word) is some(view) => :show(view)
    ["watch", view] => :watch(parse_watched(view))
    ["help"] => :ask(:help)
    ["quit"] => :quit
    [word, ..] if Command.from_name(word) is some(command) => fail Refusal.usage(command.usage)
    else => fail Refusal.unknown_command
  }
}

fn parse_watched(word: Str) -> View? {
  if word == "off" { return none }
  view = View.from_name(word) else fail Refusal.bad_view
  view
}

fn parse_name(word: Str) -> Name { Name.of(word.lower_ascii()) else fail Refusal.bad_name }

fn parse_label(words: [Str]) -> Label { Label.of(words.join(" ")) else fail Refusal.bad_label }

fn parse_id(word: Str) -> EventId { EventId(word.parse_digits(10) else fail Refusal.bad_id) }

fn parse_place(word: Str) -> Place {
  match word.split(':').list()[..] {
    [service] => :bottom_of(parse_name(service))
    ["before", id] => :before(parse_id(id))
    ["after", id] => :after(parse_id(id))
    else => fail Refusal.bad_place
  }
}
