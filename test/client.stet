// Starts the built server and talks to it, for the scripts in this folder.
import exec
import net
import settings

pub type Server { process: exec.Child, port: net.Port, folder: Text }

pub fn start_server(folder: Str = "data") -> Server {
  port = settings.port("PORT") else panic("PORT isn't set")
  Server { process: start_process(port, folder), port, folder }
}

fn start_process(port: net.Port, folder: Str) -> exec.Child {
  program = Env.get("PROGRAM") else panic("PROGRAM isn't set")
  command = exec.any_program(program, ["--listen", "127.0.0.1:{port}", "--data", folder])
  :started(process) = exec.start(command, exec.Start { output: :pipe, error: :inherit })
    else panic("the server didn't start")
  if Exec.stream(process, :output)?.next() is none { panic("the server didn't start") }
  process
}

pub fn Server.connect(self) -> net.Conn { net.connect("127.0.0.1", @port) }

// Returns a connection that watches nothing.
pub fn Server.join(self, name: Str) -> net.Conn {
  client = @connect()
  expect_ok(client, "join {name} off")
  client
}

// Kills the server, starts it again on the same folder, and returns a new connection to it.
pub fn Server.crash_and_rejoin(edit self) -> net.Conn {
  _ = exec.stop(@process, :kill, 10s)
  @process = start_process(@port, @folder)
  @join("bob")
}

pub fn Server.stop(self) {
  if exec.stop(@process, :term, 10s) is not :exited(0) { panic("the server didn't stop cleanly") }
}

pub fn read_through(client: net.Conn, ending: Str) -> Text {
  var bytes = List<u8>()
  while not bytes.ends_with(ending) { bytes.append(client.next() else panic("the server hung up")) }
  bytes.into_text() else panic("a reply isn't UTF-8")
}

pub fn ask(client: net.Conn, line: Str, ending: Str = "\n") -> Text {
  client.add("{line}\n".bytes)
  read_through(client, ending)
}

pub fn expect_ok(client: net.Conn, line: Str) {
  if not ask(client, line).starts_with("ok") { panic("a request was refused") }
}

// A view takes under a tenth of a second, so this leaves room for a slow or busy machine.
pub fn prompt_view(editor: net.Conn, view: Str) -> Text {
  start = Clock.monotonic()
  text = ask(editor, view, "\nend\n")
  if Clock.monotonic() - start > 3s { panic("a view was slow") }
  text
}
