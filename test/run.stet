// Runs the built server over real sockets: the largest diagram that the quotas allow, with the most
// races and the longest names, mirrored to many watchers and then read back after a kill.
import net
import ./client { ask, expect_ok, read_through, start_server }

const watcher_count = 20
const accesses = 500

fn service(index: Int) -> Text { "s{index % 32}".pad_end(32, 'x') }

// Every pair of steps races unless they share a line. The arrows are all in flight at once.
fn draw_largest(editor: net.Conn) {
  label = "l".repeat(120)
  for i in 0..32 { expect_ok(editor, "service {service(i)}") }
  for i in 0..accesses {
    expect_ok(editor, "step {service(i)} {label}")
    expect_ok(editor, "write {i + 1} {"d".repeat(32)}")
  }

  for _ in 0..250 { expect_ok(editor, "arrow before:1 {service(1)} {label}") }
}

fn expected_races() -> Int {
  var count = 0
  for a in 0..accesses {
    for b in 0..a {
      if a % 32 != b % 32 { count += 1 }
    }
  }

  count
}

fn main() {
  var server = start_server()
  editor = server.join("ann")
  draw_largest(editor)

  var watchers = List<net.Conn>()
  for i in 0..watcher_count {
    watchers.push(server.connect())
    _ = ask(watchers[i], "join watcher-{i}", "\nend\n")
  }

  // No watcher is reading yet, and the editor still gets its replies.
  expect_ok(editor, "move 1000 after:2")
  expect_ok(editor, "why 999 482")
  if not ask(editor, "move 999 after:482").starts_with("error cycle") { panic("a cycle got in") }
  picture = ask(editor, "picture", "\nend\n")
  for watcher in watchers {
    update = read_through(watcher, "\nend\n")
    if update.cut('\n').1 != picture.cut('\n').1 { panic("a watcher has another picture") }
  }

  if ask(editor, "races", "\nend\n").count("\nrace ") != expected_races() { panic("wrong races") }

  layout = ask(editor, "layout", "\nend\n")
  reader = server.crash_and_rejoin()
  if ask(reader, "layout", "\nend\n") != layout { panic("the diagram changed in a restart") }
  server.stop()
}
