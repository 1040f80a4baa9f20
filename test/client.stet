// Starts the built server and talks to it, for the scripts in this folder.
import exec
import net

pub fn start_server(port: net.Port, folder: Str = "data") -> exec.Child {
  program = Env.get("PROGRAM") else panic("PROGRAM isn't set")
  command = exec.any_program(program, ["--listen", "127.0.0.1:{port}", "--data", folder])
  :started(server) = exec.start(command, exec.Start { output: :pipe, error: :inherit })
    else panic("the server didn't start")
  if Exec.stream(server, :output)?.next() is none { panic("the server didn't start") }
  server
}

pub fn read_through(client: net.Conn, ending: Str) -> Text {
  var bytes = List<u8>()
  while not bytes.ends_with(ending) { bytes.append(client.next() else panic("the server hung up")) }
  bytes.into_text() else panic("a reply isn't UTF-8")
}

pub fn ask(client: net.Conn, line: Str, ending: Str = "\n") -> Text {
  client.add("{line}\n".bytes)
  read_through(client, ending)
}

pub fn expect_ok(client: net.Conn, line: Str) {
  if not ask(client, line).starts_with("ok") { panic("a request was refused") }
}

// A view takes under a tenth of a second, so this leaves room for a slow or busy machine.
pub fn prompt_view(editor: net.Conn, view: Str) -> Text {
  start = Clock.monotonic()
  text = ask(editor, view, "\nend\n")
  if Clock.monotonic() - start > 3s { panic("a view was slow") }
  text
}
