// Handles one connection. An edit gets its reply only once it's on disk.
import error
import net
import server/listener
import server/rules
import ./diagram { Edit }
import ./protocol
import ./queries
import ./refusal { Refusal }
import ./state { database }

const max_line_size = 1_024

pub const options: listener.Options = listener.Options {
  files_per_connection: 0,
  request_read_timeout: 30s,
  shutdown_timeout: 4s,
}

pub fn handle_connection(edit connection: listener.Connection) {
  connection.mark_idle()
  first_line = connection.read_line(max_line_size)

  // A client that doesn't join may be speaking another protocol, so its later lines mustn't run.
  _ = protocol.parse_join(protocol.to_text(first_line)) catch refusal {
    return connection.send(error_line(refusal))
  }

  connection.send("ok\n")
  connection.idle_timeout = forever  // An engineer may think for hours.
  loop {
    connection.mark_idle()  // A shutdown doesn't wait for a connection that is between requests.
    line = connection.read_line(max_line_size)
    reply = respond(line) catch refusal { error_line(refusal) }
    connection.send(reply else return connection.send("ok\n"))
  }
}

// Returns the reply, or none if the client has quit.
fn respond(line: [u8]) -> Text? fails Refusal {
  text = protocol.to_text(line)
  if text.is_empty() { return "" }
  match protocol.parse(text) {
    :change(change) => save(change)
    :ask(query) => queries.answer(database.state(), query)
    :quit => none
  }
}

fn save(change: Edit) -> Text fails Refusal {
  database.change(rules.no_caller(), (state, _) => state.apply(change)) catch error.Error(failure) {
    Log.line("can't save an edit: {failure}")
    if failure.had_no_effect() {
      "error unsaved the server couldn't save that, so try again later\n"
    } else {
      "error unsure that may or may not have been saved, so look before you try again\n"
    }
  }
}

fn error_line(refusal: Refusal) -> Text { "error {refusal.message()}\n" }

// The listener calls this whenever a connection ends, unless handle_connection returned normally.
pub fn send_goodbye(socket: net.Conn, reason: listener.EndReason) {
  match reason {
    :full => _ = Net.write(socket, "bye the server is full\n")
    :draining => _ = Net.write(socket, "bye the server is stopping\n")
    :idle => _ = Net.write(socket, "bye you took too long\n")
    :too_long => _ = Net.write(socket, "bye a line is at most {max_line_size} bytes\n")
    :stopped(_) | :closed | :aborted => {}
  }
}
