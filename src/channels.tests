import ./helpers { drawn, rows, run, three_services }
import ./state { State }

fn expect_refused(edit state: State, line: Str, reply: Str) {
  before = copy state
  expect run(edit state, line) == "error {reply}"
  expect state == before
}

test "channels that are in order are listed alphabetically, until a service is dropped" {
  var state = drawn("service db; service a-b; service a; fifo db a on; fifo a-b a on; fifo a db on")
  expect run(edit state, "fifo A A on") == "ok"
  expect run(edit state, "layout").ends_with("\nfifo a a\nfifo a db\nfifo a-b a\nfifo db a\nend")
  for line in ["drop db", "service db", "fifo a a off", "fifo a a off"] {
    expect run(edit state, line) == "ok"
  }

  expect run(edit state, "layout")
    == "layout 11\nservice a-b\nservice a\nservice db\nfifo a-b a\nend"
  expect run(edit state, "picture").ends_with("\nno races\nin order: a-b -> a\nend")
}

test "fifo needs two services, and on or off" {
  var state = drawn("service a")
  line = "fifo {each("a nobody", "nobody a")} {each("on", "off")}"
  expect_refused(edit state, line, "missing there's no service nobody")
  expect_refused(edit state, each("fifo a a", "fifo a a 1"), "syntax write: fifo FROM TO on|off")
}

test "no edit can have a message overtake another on a channel that's in order" {
  var state = three_services("arrow a db; arrow a db; fifo db a on; fifo a db on")
  for line in ["move 4 before:2", "move 2 after:4", "move 1 after:3", "move 3 before:1"] {
    (fast, slow) = if line.contains("4") { (3, 1) } else { (1, 3) }
    expect_refused(edit state, line, "overtake send {fast} would overtake send {slow} on a -> db")
  }

  expect_refused(
    edit state,
    "arrow before:1 db",
    "overtake send 3 would overtake the new send on a -> db",
  )
  expect_refused(
    edit state,
    "arrow a before:4",
    "overtake the new send would overtake send 3 on a -> db",
  )
  expect run(edit state, "arrow after:4 before:1").starts_with("error cycle")
  expect run(edit state, "step b") == "ok 5"
}

test "a channel can't be put in order while its messages cross, or be joined by one that would" {
  var state = three_services("arrow a db; arrow a before:2")
  crossed = "overtake send 3 would overtake send 1 on a -> db"
  expect_refused(edit state, "fifo a db on", crossed)
  for line in ["fifo a db off", "fifo db a on", "move 3 b", "fifo a db on"] {
    expect run(edit state, line) == "ok"
  }

  expect_refused(edit state, "move 3 a", crossed)
  expect run(edit state, "move 3 before:1") == "ok"
  expect rows(state) == "3@a 1@a 4@db 2@db"
}

test "a cycle or a quota takes precedence over an overtake" {
  var state = drawn("service a; arrow a a; arrow a a; fifo a a on")
  expect_refused(edit state, "move 2 a", "overtake send 3 would overtake send 1 on a -> a")
  for line in ["arrow a before:2", "move 4 before:2"] {
    expect run(edit state, line).starts_with("error cycle")
  }

  expect run(edit state, "arrow before:1 a").starts_with("error overtake")
  for _ in 0..995 { _ = run(edit state, "step a") }
  expect_refused(edit state, "arrow before:1 a", "quota a diagram has at most 1000 events")
}

test "a merge is refused while it would put crossing messages on a channel that's in order" {
  (arrows, in_order, merged) = each(
    ("arrow a db; arrow b before:2", "a db", "b -> db"),
    ("arrow a db; arrow b before:2", "b db", "b -> db"),
    ("arrow db a; arrow db before:2; move 2 b", "db a", "db -> b"),
    ("arrow a b; arrow a before:2", "b a", "b -> b"),
    // The channel that's in order has no messages, and a's line is empty.
    ("arrow b db; arrow b before:2", "a db", "b -> db"),
  )
  var state = three_services("{arrows}; fifo {in_order} on")
  expect_refused(edit state, "merge a b", "overtake send 3 would overtake send 1 on {merged}")
  expect run(edit state, each("fifo {in_order} off", "move 4 after:2")) == "ok"
  expect run(edit state, "merge a b") == "ok"
}

test "a merge may leave messages crossing on a channel that isn't in order" {
  var state = three_services("arrow a db; arrow b before:2; fifo db a on")
  expect run(edit state, "merge a b") == "ok"
  expect rows(state) == "1@b 3@b 4@db 2@db"
}
