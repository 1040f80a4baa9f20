// Runs the built server on the most hazards that the quotas allow, with the longest names and every
// channel in order, and reads it back after a kill. Then it merges all the services into one.
import net
import ./client { ask, expect_ok, prompt_view, start_server }

const arrows = 500
const senders = 31

fn service(index: Int) -> Text { "s{index}".pad_end(32, 'x') }

// The senders take turns to send to the last service, whose receives all write the same data.
fn draw_largest(editor: net.Conn) {
  for i in 0..=senders { expect_ok(editor, "service {service(i)}") }
  for from in 0..=senders {
    for to in 0..=senders { expect_ok(editor, "fifo {service(from)} {service(to)} on") }
  }

  for i in 0..arrows {
    expect_ok(editor, "arrow {service(i % senders)} {service(senders)} {"l".repeat(120)}")
    expect_ok(editor, "write {2 * i + 2} {"d".repeat(32)}")
  }
}

fn expected_hazards() -> Int {
  var count = 0
  for a in 0..arrows {
    for b in 0..a {
      if a % senders != b % senders { count += 1 }
    }
  }

  count
}

fn hazard_lines(editor: net.Conn) -> Set<Text> {
  view = prompt_view(editor, "races")
  var lines = Set<Text>()
  for line in view.lines() {
    if line.starts_with("hazard ") { lines.add(line) }
  }

  lines
}

// It ends with every message on one channel that's in order, so no hazard is left. On the way,
// merges make hazards as well as removing them.
fn merge_all(editor: net.Conn) {
  last = service(senders)
  var before = hazard_lines(editor), made = 0
  for i in 0..senders {
    reply = ask(editor, "merge {service(i)} {last}")
    after = hazard_lines(editor)
    gone = before.count(line => not after.has(line))
    if not reply.starts_with("ok unflagged {gone}: ") { panic("a merge gave the wrong count") }
    made += after.size - (before.size - gone)
    before = after
  }

  if made == 0 { panic("no merge made a hazard") }

  layout = prompt_view(editor, "layout")
  if layout.count("\nservice ") != 1 { panic("a merged service is still there") }
  if layout.count("\nevent ") != 2 * arrows { panic("the merges added or lost an event") }
  if not prompt_view(editor, "picture").ends_with("\nno races\nin order: {last} -> {last}\nend\n") {
    panic("the merges left the wrong hazards or channels")
  }
}

fn main() {
  var server = start_server()
  editor = server.join("ann")
  draw_largest(editor)

  for (view, start) in [("races", "\nhazard "), ("layout", "\nhazard "), ("picture", "\n! ")] {
    if prompt_view(editor, view).count(start) != expected_hazards() { panic("wrong hazards") }
  }

  if not ask(editor, "why 2 1000").ends_with(" unless 1000 arrives early\n") { panic("wrong why") }
  if not ask(editor, "move 1000 before:2").starts_with("error overtake") { panic("it overtook") }

  layout = ask(editor, "layout", "\nend\n")
  reader = server.crash_and_rejoin()
  if ask(reader, "layout", "\nend\n") != layout { panic("the diagram changed in a restart") }
  merge_all(reader)
  server.stop()
}
