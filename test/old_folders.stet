// Opens the data folders in old_folders/, which the server wrote before it had `hold` and `fifo`.
// One was then stopped and the other killed. Each had been sent:
//
//     service a; service b; service db; arrow a db; arrow b db; write 2 status; write 4 status
//
// The store's state.room and state.repeats are left out, since it makes them again.
import io
import ./client { ask, expect_ok, start_server }

const stopped = embed "old_folders/stopped/"
const killed = embed "old_folders/killed/"

const old_layout = """
  layout 7
  service a
  service b
  service db
  event 1 1 a send
  event 2 2 db receive
  event 3 3 b send
  event 4 4 db receive
  arrow 1 2
  arrow 3 4
  writes 2 status
  writes 4 status
  hazard 2 4 status
  end

  """

fn check_folder(folder: Str) {
  var server = start_server(folder)
  editor = server.join("ann")
  if ask(editor, "layout", "\nend\n") != old_layout { panic("an old diagram has changed") }
  if ask(editor, "step b") != "ok 5\n" { panic("an old diagram's next ID has changed") }

  // The folder now has edits of both kinds.
  for line in ["hold 4 on", "fifo a db on"] { expect_ok(editor, line) }
  reader = server.crash_and_rejoin()
  if not ask(reader, "layout", "\nend\n").ends_with("\nheld 4\nfifo a db\nend\n") {
    panic("the cures were lost")
  }

  server.stop()
}

fn main() {
  for (folder, files) in [("stopped", stopped[..]), ("killed", killed[..])] {
    io.make_folders("./{folder}")
    for (name, bytes) in files { io.save("./{folder}/{name}", bytes) }
    check_folder(folder)
  }
}
