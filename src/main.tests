// These tests run the real main on a simulated network, disk and clock.
import tasks
import server/scenarios {
  power_loss, send_sigterm, set_disk_fault, start, wait, write_bytes, write_bytes_until,
}
import ./helpers
import ./state { State }

with scenarios

fn with_server(scenario: fn()) {
  scenarios.run(main, settings: ["--listen", "127.0.0.1:8090"], scenario)
}

// Sends a line on the named connection, which stays open, and returns what comes back.
fn send(connection: Str, line: Str) -> Text {
  write_bytes(connection, "{line}\n", 10s).bytes().utf8_lossy()
}

fn receive(connection: Str) -> Text { write_bytes(connection, "", 1s).bytes().utf8_lossy() }

fn join(name: Str) { expect send(name, "join {name} off") == "ok\n" }

// Sends each connection's line at the same time, and returns the replies in the order of `lines`.
// The test runs again for other orders in which the server could get to them.
fn send_at_once(lines: [(Str, Str)]) -> List<Text> {
  simulate(only: [], () => tasks.map(lines, ((connection, line)) => send(connection, line)))
}

const readme: [u8] = embed "../README.md"

test "README.md's sessions run as they're shown" {
  page = readme.utf8_lossy()
  sessions = page.split_text("```").filter(block => block.starts_with("\n> "))
  expect sessions.size == 5
  session = sessions[each(0..5)]
  with_server(() => {
    for exchange in session.trim_prefix("\n> ").trim_end().split_text("\n> ") {
      (line, reply) = exchange.cut('\n')
      expect reply is some(shown) and send("ann", line) == "{shown}\n"
    }
  })
}

test "engineers share one diagram" {
  with_server(() => {
    for name in ["ann", "bob"] { join(name) }
    expect send("ann", "service cart") == "ok\n"
    expect send("bob", "service Web before cart") == "ok\n"
    expect send("bob", "service cart") == "error exists there's already a service cart\n"
    expect send("ann", "layout") == "layout 2\nservice web\nservice cart\nend\n"
    expect send("ann", "drop web\nlayout") == "ok\nlayout 3\nservice cart\nend\n"
  })
}

test "a client that doesn't join is closed, and its later lines aren't run" {
  with_server(() => {
    reply = write_bytes("stranger", "HELO\njoin eve\nservice cart\n", 1s)
    expect reply.bytes() == "error join begin with: join NAME\n"
    expect reply.is_closed()

    join("ann")
    expect send("ann", "layout") == "layout 0\nend\n"
  })
}

test "a mistake doesn't end the session, but quit does" {
  with_server(() => {
    join("ann")
    expect send("ann", "sevrice cart") == "error syntax there's no such command, so try: help\n"
    expect send("ann", "drop") == "error syntax write: drop SERVICE\n"
    expect send("ann", "drop \u{1b}[2J").starts_with("error syntax a line has to be UTF-8")
    expect send("ann", "\r\n  \nhelp").starts_with("help\nservice NAME [before SERVICE]  ")

    reply = write_bytes("ann", "quit\nlayout\n", 1s)
    expect reply.bytes() == "ok\n"
    expect reply.is_closed()
  })
}

test "a label's limit is in bytes, and a bad line within the size limit doesn't end the session" {
  with_server(() => {
    join("ann")
    _ = send("ann", "service a\nservice b\nservice c\nservice db")
    expect send("ann", "step a {"é".repeat(60)}") == "ok 1\n"
    expect send("ann", "step a {"é".repeat(61)}") == "error syntax a label is at most 120 bytes\n"
    expect send("ann", "step\ta")
      == "error syntax a line has to be UTF-8, with no control characters\n"
    for line in ["join bob", "x".repeat(1_024)] {
      expect send("ann", line) == "error syntax there's no such command, so try: help\n"
    }

    expect send("ann", "races") == "races 5\nend\n"
  })
}

test "a line that's too long ends the session" {
  with_server(() => {
    join("ann")
    expect send("ann", "x".repeat(1_025)) == "bye a line is at most 1024 bytes\n"
  })
}

test "a client that never joins, or never finishes a line, is closed" {
  with_server(() => {
    expect receive("silent") == ""
    _ = send("ann", "join ann {each("off", "picture")}")
    _ = write_bytes("ann", "service ", 1s)
    wait(31s)
    expect receive("ann") == "bye you took too long\n" and receive("silent") == ""
    wait(30s)
    expect receive("silent") == "bye you took too long\n"
  })
}

test "an engineer whose client sends each key may take over 30 seconds to type a line" {
  with_server(() => {
    join("ann")
    _ = send("ann", "service web")
    for key in "step web check that the basket is still in stock".bytes {
      expect write_bytes("ann", [key], 1s).bytes().utf8_lossy() == ""
    }

    expect send("ann", "") == "ok 1\n"
  })
}

type Typist = joining | editing | watching

// Ann pauses before each piece of a line, and Bob edits in the middle of each pause.
test "however a line is paced, only a long stall in it or a late join closes the connection" {
  typist = each(Typist.all)
  pauses = [each(1s, 45s, 70s), each(4s, 26s, 34s), each(4s, 26s, 34s), each(26s, 34s)]
  pieces = if typist is :joining {
    ["jo", "in a", "nn", " off\n"]
  } else {
    ["st", "ep", " web", "\n"]
  }

  with_server(() => {
    join("bob")
    _ = send("bob", "service web")
    _ = match typist {
      :joining => write_bytes("ann", "", 100ms)
      :editing => write_bytes("ann", "join ann off\n", 1s)
      :watching => write_bytes("ann", "join ann races\n", 1s)
    }

    var elapsed = 0s
    for i, pause in pauses {
      wait(pause / 2)
      expect send("bob", "service s{i}") == "ok\n"
      wait(pause / 2)
      elapsed += pause

      is_late = (i > 0 and pause > 30s) or (typist is :joining and elapsed > 1m)
      heard = write_bytes("ann", "", 100ms)
      expect heard.is_closed() == is_late
      expect heard.bytes().ends_with("bye you took too long\n") == is_late
      if is_late { return }

      reply = write_bytes("ann", pieces[i], 100ms).bytes()
      expect if i < pieces.size - 1 { reply.is_empty() } else { reply.starts_with("ok") }
    }
  })
}

test "a line that arrives while the server is busy with earlier ones hasn't stalled" {
  with_server(() => {
    _ = send("ann", "join ann {each("off", "races")}")
    _ = send("ann", "service web")
    set_disk_fault(:slow(4s))
    _ = write_bytes("ann", "{"step web\n".repeat(10)}step ", 1s)
    replies = write_bytes_until("ann", "web\n", 1m, _ => false)
    expect replies.bytes().contains("ok 11\n") and not replies.is_closed()
  })
}

test "an edit that's cut off when its connection closes isn't run" {
  with_server(() => {
    _ = send("ann", "join ann {each("off", "picture")}")
    _ = write_bytes("ann", "service car", 1s)
    scenarios.close("ann")
    wait(1s)
    join("bob")
    expect send("bob", "layout") == "layout 0\nend\n"
  })
}

test "an engineer may stay silent, and is told when the server stops" {
  with_server(() => {
    _ = send("ann", "join ann {each("off", "races")}")
    wait(8h, jumps: 10)
    expect send("ann", "watch off\nservice cart") == "ok\nok\n"
    send_sigterm()
    expect receive("ann") == "bye the server is stopping\n"
  })
}

test "when several engineers add the same service at once, one succeeds" {
  with_server(() => {
    names = ["ann", "bob", "cat"]
    for name in names { join(name) }
    replies = simulate(only: [], () => tasks.map(names, name => send(name, "service cart")))
    expect replies.count(reply => reply == "ok\n") == 1
    expect replies.count(reply => reply.starts_with("error exists")) == 2
  })
}

test "an edit that can't be saved is reported, and nobody sees it" {
  with_server(() => {
    join("ann")
    set_disk_fault(:full)
    expect send("ann", "service cart").starts_with("error unsaved")
    expect send("ann", "layout") == "layout 0\nend\n"

    set_disk_fault(:ok)
    expect send("ann", "service cart") == "ok\n"
  })
}

test "a confirmed edit survives a power failure" {
  with_server(() => {
    join("ann")
    expect send("ann", "service cart") == "ok\n"
    power_loss()
    start([])
    join("bob")
    expect send("bob", "layout") == "layout 1\nservice cart\nend\n"
  })
}

test "each kind of edit survives a power failure, and so does the count of IDs" {
  edits = [
    "service a",
    "service b before a",
    "service c",
    "drop c",
    "step a load",
    "step b",
    "write 1 x y x",
    "read 2 x y",
    "clear 1 y",
    "label 2 check",
    "arrow after:2 before:1 call",
    "move 3 before:2",
    "remove 4",
    "step a",
    "service d",
    "merge b d",
  ]
  with_server(() => {
    var unbroken = State.new()
    join("ann-0")
    for i, line in edits {
      expect send("ann-{i}", line) == "{helpers.run(edit unbroken, line)}\n"
      power_loss()
      start([])
      join("ann-{i + 1}")
      expect send("ann-{i + 1}", "layout") == "{helpers.run(edit unbroken, "layout")}\n"
    }

    expect unbroken.version == edits.size and helpers.rows(unbroken) == "2@d 1@a 5@a"
  })
}

test "holds and channels are counted, mirrored and saved, even if they're already so" {
  with_server(() => {
    join("ann")
    _ = send("ann", "service a\nservice b\nservice db\narrow a b")
    _ = send("watcher", "join watcher layout")
    for i, line in ["hold 2 on", "hold 2 on", "fifo db a on", "fifo a b on"] {
      expect send("ann", line) == "ok\n"
      expect receive("watcher").starts_with("update layout {5 + i} ann: {line}\n")
    }

    layout = send("ann", "layout")
    expect layout.starts_with("layout 8\n")
    expect layout.ends_with("\narrow 1 2\nheld 2\nfifo a b\nfifo db a\nend\n")

    if each(true, false) { power_loss() } else { send_sigterm() }
    start([])
    join("bob")
    expect send("bob", "layout") == layout
    expect send("bob", "drop db\nservice db\nremove 1") == "ok\nok\nok\n"
    expect send("bob", "layout").ends_with("\nservice db\nfifo a b\nend\n")
  })
}

// ## Mirroring

// The last view in some text, without its heading.
fn last_view(text: Str) -> Text {
  lines = text.lines()
  heading = lines.find_last_where(
    line => line.starts_with("update ") or line.starts_with("layout ")
  ) else panic("there's no view")
  lines[heading + 1..].join("\n")
}

test "an engineer gets the picture on joining, and after everyone's edits" {
  with_server(() => {
    expect send("ann", "join ann") == "ok\nupdate picture 0\n(no services yet)\nend\n"
    join("bob")
    expect send("bob", "service web") == "ok\n"
    expect receive("ann") == "update picture 1 bob: service web\n  web\nno races\nend\n"
    expect send("ann", "step web pay")
      == "ok 1\nupdate picture 2 ann: step web pay\n   web\n1  ●         pay\nno races\nend\n"

    expect send("bob", "remove 7").starts_with("error missing")
    expect receive("ann") == "" and receive("bob") == ""
  })
}

test "two engineers may join under one name" {
  with_server(() => {
    expect send("first", "join Ann off") == "ok\n"
    expect send("second", "join ann off") == "ok\n"
    _ = send("first", "service a\nservice b\nservice c\nservice db")
    _ = send("watcher", "join watcher races")
    expect send("first", "step a") == "ok 1\n"
    expect receive("watcher") == "update races 5 ann: step a\nend\n"
    expect send("second", "step b") == "ok 2\n"
    expect receive("watcher") == "update races 6 ann: step b\nend\n"
  })
}

test "a merge is one edit, which is mirrored and saved" {
  with_server(() => {
    join("ann")
    _ = send("ann", "service a\nservice b\nservice db")
    _ = send("bob", "join bob layout")
    expect send("ann", "step a\nstep a\nmerge a b") == "ok 1\nok 2\nok\n"
    merged = "service b\nservice db\nevent 1 1 b step\nevent 2 2 b step\nend\n"
    expect receive("bob").ends_with("update layout 6 ann: merge a b\n{merged}")

    power_loss()
    start([])
    join("cat")
    expect send("cat", "layout") == "layout 6\n{merged}"
  })
}

test "only a merge's author is told what it unflagged" {
  with_server(() => {
    join("ann")
    _ = send("ann", "service a\nservice b\nstep a\nstep b\nwrite 1 x\nwrite 2 x")
    expect send("bob", "join bob races").ends_with("\nrace 1 2 x\nend\n")
    expect send("ann", "merge a b") == "ok unflagged 1: 1 2\n"
    expect receive("bob") == "update races 7 ann: merge a b\nend\n"
  })
}

test "a watcher sees a race appear and go, until it stops watching" {
  with_server(() => {
    for name in ["ann", "bob"] { join(name) }
    _ = send("bob", "service a\nservice b\nstep a\nstep b\nwrite 1 x")
    expect send("ann", "watch races") == "ok\nupdate races 5 bob: write 1 x\nend\n"
    _ = send("bob", "read 2 x")
    expect receive("ann") == "update races 6 bob: read 2 x\nrace 1 2 x\nend\n"
    _ = send("bob", "arrow a before:2")
    expect receive("ann") == "update races 7 bob: arrow a before:2\nend\n"

    expect send("ann", "watch all").starts_with("error syntax")
    expect send("ann", "watch off") == "ok\n"
    _ = send("bob", "remove 3")
    expect receive("ann") == ""
  })
}

test "a view that's asked for is the one that watchers get, and is never stale" {
  with_server(() => {
    for name in ["ann", "bob"] { join(name) }
    expect send("ann", "service web\nlayout") == "ok\nlayout 1\nservice web\nend\n"
    expect send("bob", "watch layout") == "ok\nupdate layout 1 ann: service web\nservice web\nend\n"
    expect send("ann", "races") == "races 1\nend\n"
    expect send("ann", "drop web\nlayout\nraces") == "ok\nlayout 2\nend\nraces 2\nend\n"
    expect receive("bob") == "update layout 2 ann: drop web\nend\n"
  })
}

test "a watcher never sees an edit that wasn't saved, and does see the one that takes its version" {
  with_server(() => {
    _ = send("watcher", "join watcher layout")
    join("ann")
    set_disk_fault(:full)
    expect send("ann", "service lost").starts_with("error unsaved")
    expect receive("watcher") == ""

    set_disk_fault(:ok)
    expect send("ann", "service kept") == "ok\n"
    expect receive("watcher") == "update layout 1 ann: service kept\nservice kept\nend\n"
  })
}

test "nobody hears of an edit while the disk is still saving it" {
  with_server(() => {
    _ = send("watcher", "join watcher layout")
    for name in ["ann", "bob"] { join(name) }
    set_disk_fault(:slow(4s))
    expect write_bytes("ann", "service web\n", 1s).bytes() == ""
    expect send("bob", "layout") == "layout 0\nend\n" and receive("watcher") == ""

    wait(20s)
    expect receive("ann") == "ok\n"
    expect receive("watcher") == "update layout 1 ann: service web\nservice web\nend\n"
  })
}

test "an update doesn't lose a line that has partly arrived" {
  with_server(() => {
    _ = send("ann", "join ann races")
    join("bob")
    _ = write_bytes("ann", "step ", 1s)
    _ = send("bob", "service web")
    expect receive("ann") == "update races 1 bob: service web\nend\n"
    expect send("ann", "web").starts_with("ok 1\n")
  })
}

test "of two arrows that together make a cycle, only one is accepted" {
  with_server(() => {
    for name in ["ann", "bob"] { join(name) }
    _ = send("ann", "service a\nservice b\nstep a\nstep b")
    replies =
      send_at_once([("ann", "arrow after:1 before:2"), ("bob", "arrow after:2 before:1")]).sorted()
    expect replies[0].starts_with("error cycle") and replies[1] == "ok 3 4\n"
  })
}

test "of a fifo and a move that together make an overtake, only one is accepted" {
  with_server(() => {
    for name in ["ann", "bob"] { join(name) }
    _ = send("ann", "service a\nservice b\narrow a b\narrow a b")
    replies = send_at_once([("ann", "fifo a b on"), ("bob", "move 4 before:2")]).sorted()
    expect replies[0].starts_with("error overtake") and replies[1] == "ok\n"
  })
}

test "of a fifo and a merge that together make an overtake, only one is accepted" {
  with_server(() => {
    for name in ["ann", "bob"] { join(name) }
    _ = send("ann", "service a\nservice b\nservice db\narrow a db\narrow b before:2")
    replies = send_at_once([("ann", "fifo b db on"), ("bob", "merge a b")]).sorted()
    expect replies == ["error overtake send 3 would overtake send 1 on b -> db\n", "ok\n"]
  })
}

test "when two services are merged into each other at once, one is left, with all the events" {
  with_server(() => {
    for name in ["ann", "bob"] { join(name) }
    _ = send("ann", "service a\nservice b\nstep a\nstep b")
    replies = send_at_once([("ann", "merge a b"), ("bob", "merge b a")])
    (gone, kept) = if replies[0] == "ok\n" { ("a", "b") } else { ("b", "a") }
    expect replies.sorted() == ["error missing there's no service {gone}\n", "ok\n"]
    expect send("ann", "layout")
      == "layout 5\nservice {kept}\nevent 1 1 {kept} step\nevent 2 2 {kept} step\nend\n"
  })
}

test "five engineers who edit at once end with the same layout, and never go back" {
  with_server(() => {
    names = ["ann", "bob", "cat", "dan", "eve"]
    join("owner")
    _ = send("owner", "service hub\nstep hub")
    for name in names { _ = send(name, "join {name} layout") }
    replies = simulate(only: [], () => {
      tasks.map(names, name => send(name, "service {name}\narrow {name} before:1"))
    })

    final = send("owner", "layout")
    expect final.starts_with("layout 12\n")
    for i, name in names {
      received = replies[i] + receive(name)
      expect last_view(received) == last_view(final)

      updates = received.lines().filter(line => line.starts_with("update "))
      versions = updates.map(line => line.words().get(2)?.to_int() else panic("no version"))
      for at in 1..versions.size { expect versions[at - 1] < versions[at] }
    }
  })
}

test "a watcher that stops reading holds nobody up, and then skips to the newest version" {
  with_server(() => {
    _ = send("slow", "join slow layout")
    join("ann")
    _ = send("ann", "service web")
    for id in 1..=80 {
      expect send("ann", "step web {"x".repeat(120)}") == "ok {id}\n"
    }

    received = receive("slow")
    expect received.count("update ") < 60
    expect last_view(received) == last_view(send("ann", "layout"))
  })
}

// This runs many times, with a crash, a power loss or a disk fault at each step in turn.
test "whatever fails, an arrow is saved whole or not at all, and one that anyone saw is kept" {
  with_server(() => {
    join("ann")
    _ = send("ann", "service web")
    _ = send("watcher", "join watcher layout")
    (reply, update) = simulate(() => (send("ann", "arrow web web"), receive("watcher")))

    join("bob")
    layout = send("bob", "layout")
    was_saved =
      layout == "layout 2\nservice web\nevent 1 1 web send\nevent 2 2 web receive\narrow 1 2\nend\n"
    was_dropped = layout == "layout 1\nservice web\nend\n"
    expect was_saved
      or (was_dropped and not reply.starts_with("ok") and not update.contains("arrow"))
  })
}

test "whatever fails, a merge is saved whole or not at all, and one that was confirmed is kept" {
  edits = "service a; service b; arrow a b; fifo a b on"
  var apart = helpers.drawn(edits), merged = helpers.drawn("{edits}; merge a b")
  with_server(() => {
    join("ann")
    _ = send("ann", edits.replace("; ", "\n"))
    reply = simulate(() => send("ann", "merge a b"))

    join("bob")
    layout = send("bob", "layout")
    expect layout == "{helpers.run(edit merged, "layout")}\n"
      or (layout == "{helpers.run(edit apart, "layout")}\n" and not reply.starts_with("ok"))
  })
}

test "whatever fails while several engineers edit, each confirmed step is kept under its own ID" {
  with_server(() => {
    names = ["ann", "bob", "cat"]
    for name in names { join(name) }
    _ = send("ann", "service web")
    replies = simulate(() => tasks.map(names, name => send(name, "step web {name}")))

    join("dan")
    events = send("dan", "layout").lines().filter(line => line.starts_with("event "))
    for i, name in names {
      kept = events.filter(line => line.ends_with(" step {name}"))
      expect kept.size <= if replies[i].starts_with("error unsaved") { 0 } else { 1 }
      if replies[i].cut('\n').0.strip_prefix("ok ") is some(id) {
        expect kept.size == 1 and kept[0].starts_with("event {id} ")
      }
    }
  })
}
