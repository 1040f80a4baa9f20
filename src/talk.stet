// Handles one connection. Nobody hears of an edit, even its author, until it's on disk.
import error
import net
import tasks
import server/listener
import server/rules
import ./changes
import ./diagram { Edit }
import ./mirror
import ./names { Name }
import ./protocol { View }
import ./queries
import ./refusal { Refusal }
import ./state { database }

const max_line_size = 1_024
const time_to_join = 1m

pub const options: listener.Options = listener.Options {
  files_per_connection: 0,
  memory_per_connection: 12 << 20,  // the picture of the largest diagram
  read_timeout: 30s,  // for a stall within a line, which someone may be typing key by key
  shutdown_timeout: 4s,
}

// `shown` is the version that this client was last sent as an update.
type Session { name: Name, view: View?, shown: Int? = none, has_quit: Bool = false }

pub fn handle_connection(edit connection: listener.Connection) {
  connection.mark_idle()
  first_line = tasks.limit_waits(time_to_join, () => connection.read_line(max_line_size))

  // A client that doesn't join may be speaking another protocol, so its later lines mustn't run.
  join = protocol.parse_join(protocol.to_text(first_line)) catch refusal {
    return connection.send(error_line(refusal))
  }

  connection.send("ok\n")
  connection.idle_timeout = forever  // An engineer may only watch. TCP keepalive drops a dead one.
  var session = Session { name: join.name, view: join.view }
  while not session.has_quit {
    session.send_update(edit connection)
    line = session.next_line(edit connection) else continue
    session.respond(edit connection, line) catch Refusal(refusal) {
      connection.send(error_line(refusal))
    }
  }
}

// An update has the whole view, so a client that falls behind skips to the newest, and needs no
// outbox.
fn Session.send_update(edit self, edit connection: listener.Connection) {
  view = @view else return
  rendering = mirror.newest(view)
  if @shown == rendering.version { return }

  @shown = rendering.version
  heading = "update {view.name} {rendering.version} {rendering.last_edit}"
  connection.send("{heading.trim_end()}\n")
  connection.send(rendering.lines)
}

// Waits for the client's next line. Returns none if an update is due first.
fn Session.next_line(self, edit connection: listener.Connection) -> List<u8>? {
  connection.mark_idle()  // A shutdown doesn't wait for a connection that is between requests.
  if @view is none { return connection.read_line(max_line_size) }

  shown = @shown
  news = database.watch(state => shown != state.version) catch failure {
    Log.line("can't watch the diagram: {failure}")
    fail listener.EndReason.aborted
  }

  connection.read_line_or(max_line_size, news.key, () => news.is_due())
}

fn Session.respond(edit self, edit connection: listener.Connection, line: [u8]) {
  text = protocol.to_text(line)
  if text.is_empty() { return }
  match protocol.parse(text) {
    :change(change) => connection.send(save(change, "{@name}: {text}"))
    :ask(query) => connection.send(queries.answer(database.state().diagram, query))
    :show(view) => {
      rendering = mirror.newest(view)
      connection.send("{view.name} {rendering.version}\n")
      connection.send(rendering.lines)
    }
    :watch(view) => {
      @view = view
      @shown = none
      connection.send("ok\n")
    }
    :quit => {
      @has_quit = true
      connection.send("ok\n")
    }
  }
}

fn save(change: Edit, description: Str) -> Text fails Refusal {
  database.change(
    rules.no_caller(),
    (state, _) => changes.answer(edit state, change, description),
  ) catch error.Error(failure) {
    Log.line("can't save an edit: {failure}")
    if failure.had_no_effect() {
      "error unsaved the server couldn't save that, so try again later\n"
    } else {
      "error unsure that may or may not have been saved, so look before you try again\n"
    }
  }
}

fn error_line(refusal: Refusal) -> Text { "error {refusal.message()}\n" }

// The listener calls this whenever a connection ends, unless handle_connection returned normally.
pub fn send_goodbye(socket: net.Conn, reason: listener.EndReason) {
  match reason {
    :full => _ = Net.write(socket, "bye the server is full\n")
    :draining => _ = Net.write(socket, "bye the server is stopping\n")
    :idle => _ = Net.write(socket, "bye you took too long\n")
    :too_long => _ = Net.write(socket, "bye a line is at most {max_line_size} bytes\n")
    :stopped(_) | :closed | :aborted => {}
  }
}
