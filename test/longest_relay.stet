// Runs the built server on the longest relay that the quotas allow. One service passes on each of
// another's messages, so half the hazards are across two lines, until one merge removes them all.
import net
import ./client { ask, expect_ok, prompt_view, start_server }

const messages = 250

fn draw_largest(editor: net.Conn) {
  for name in ["a", "relay", "db", "spare"] { expect_ok(editor, "service {name}") }
  for i in 0..messages {
    expect_ok(editor, "arrow a relay")
    expect_ok(editor, "arrow relay db")
    expect_ok(editor, "read {4 * i + 2} x")
    expect_ok(editor, "write {4 * i + 4} x")
  }

  expect_ok(editor, "fifo relay db on")
}

fn main() {
  server = start_server()
  editor = server.join("ann")
  draw_largest(editor)

  // Each write could swap with the read and the write of every earlier message.
  hazards = messages * (messages - 1)
  for (view, start) in [("races", "\nhazard "), ("layout", "\nhazard "), ("picture", "\n! ")] {
    if prompt_view(editor, view).count(start) != hazards { panic("wrong hazards") }
  }

  if not ask(editor, "why 2 1000").ends_with(" unless 998 arrives early\n") { panic("wrong why") }

  // The merge puts the first channel in order too.
  expect_ok(editor, "fifo spare relay on")
  listed = "2 8, 2 12, 2 16, 2 20, 2 24, 2 28, 2 32, 2 36, 2 40, 2 44"
  if ask(editor, "merge spare a") != "ok unflagged {hazards}: {listed}\n" { panic("wrong reply") }
  if prompt_view(editor, "races").contains("\nhazard ") { panic("a hazard is left") }
  server.stop()
}
