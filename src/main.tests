// These tests run the real main on a simulated network, disk and clock.
import tasks
import server/scenarios { power_loss, send_sigterm, set_disk_fault, start, wait, write_bytes }

with scenarios

fn with_server(scenario: fn()) {
  scenarios.run(main, settings: ["--listen", "127.0.0.1:8090"], scenario)
}

// Sends a line on the named connection, which stays open, and returns what comes back.
fn send(connection: Str, line: Str) -> Text {
  write_bytes(connection, "{line}\n", 10s).bytes().utf8_lossy()
}

fn receive(connection: Str) -> Text { write_bytes(connection, "", 1s).bytes().utf8_lossy() }

fn join(name: Str) { expect send(name, "join {name}") == "ok\n" }

test "engineers share one diagram" {
  with_server(() => {
    for name in ["ann", "bob"] { join(name) }
    expect send("ann", "service cart") == "ok\n"
    expect send("bob", "service Web before cart") == "ok\n"
    expect send("bob", "service cart") == "error exists there's already a service cart\n"
    expect send("ann", "layout") == "layout 2\nservice web\nservice cart\nend\n"
    expect send("ann", "drop web\nlayout") == "ok\nlayout 3\nservice cart\nend\n"
  })
}

test "a client that doesn't join is closed, and its later lines aren't run" {
  with_server(() => {
    reply = write_bytes("stranger", "HELO\njoin eve\nservice cart\n", 1s)
    expect reply.bytes() == "error join begin with: join NAME\n"
    expect reply.is_closed()

    join("ann")
    expect send("ann", "layout") == "layout 0\nend\n"
  })
}

test "a mistake doesn't end the session, but quit does" {
  with_server(() => {
    join("ann")
    expect send("ann", "sevrice cart") == "error syntax there's no such command, so try: help\n"
    expect send("ann", "drop") == "error syntax write: drop SERVICE\n"
    expect send("ann", "drop \u{1b}[2J").starts_with("error syntax a line has to be UTF-8")
    expect send("ann", "\r\n  \nhelp").starts_with("help\nservice NAME [before SERVICE]  ")

    reply = write_bytes("ann", "quit\nlayout\n", 1s)
    expect reply.bytes() == "ok\n"
    expect reply.is_closed()
  })
}

test "a line that's too long ends the session" {
  with_server(() => {
    join("ann")
    expect send("ann", "x".repeat(1_025)) == "bye a line is at most 1024 bytes\n"
  })
}

test "an engineer may stay silent, and is told when the server stops" {
  with_server(() => {
    join("ann")
    wait(8h, jumps: 10)
    expect send("ann", "service cart") == "ok\n"
    send_sigterm()
    expect receive("ann") == "bye the server is stopping\n"
  })
}

test "when several engineers add the same service at once, one succeeds" {
  with_server(() => {
    names = ["ann", "bob", "cat"]
    for name in names { join(name) }
    replies = simulate(only: [], () => tasks.map(names, name => send(name, "service cart")))
    expect replies.count(reply => reply == "ok\n") == 1
    expect replies.count(reply => reply.starts_with("error exists")) == 2
  })
}

test "an edit that can't be saved is reported, and nobody sees it" {
  with_server(() => {
    join("ann")
    set_disk_fault(:full)
    expect send("ann", "service cart").starts_with("error unsaved")
    expect send("ann", "layout") == "layout 0\nend\n"

    set_disk_fault(:ok)
    expect send("ann", "service cart") == "ok\n"
  })
}

test "a confirmed edit survives a power failure" {
  with_server(() => {
    join("ann")
    expect send("ann", "service cart") == "ok\n"
    power_loss()
    start([])
    join("bob")
    expect send("bob", "layout") == "layout 1\nservice cart\nend\n"
  })
}
