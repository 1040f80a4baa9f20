import ./helpers { drawn, flagged, four_services, rows, run, shown, three_services }

test "a step goes at the bottom of a line, or next to another event" {
  var state = drawn("service web; service cart")
  expect run(edit state, "step web show   the basket") == "ok 1"
  expect run(edit state, "step cart") == "ok 2"
  expect run(edit state, "step before:1 sign in") == "ok 3"
  expect run(edit state, "step after:3") == "ok 4"
  expect run(edit state, "layout") == """
    layout 6
    service web
    service cart
    event 3 1 web step sign in
    event 4 2 web step
    event 1 3 web step show the basket
    event 2 4 cart step
    end
    """
}

test "an event can move along its line, or to another" {
  var state = drawn("service web; service cart; step web; step web; step web; step cart")
  expect run(edit state, "move 3 before:1") == "ok"
  expect rows(state) == "3@web 1@web 2@web 4@cart"
  expect run(edit state, "move 3 after:1") == "ok"
  expect rows(state) == "1@web 3@web 2@web 4@cart"
  expect run(edit state, "move 1 cart") == "ok"
  expect rows(state) == "3@web 2@web 4@cart 1@cart"
}

test "a refused move leaves the event where it was" {
  var state = drawn("service web; step web; step web")
  expect run(edit state, "move 1 after:9") == "error missing there's no event 9"
  expect run(edit state, "move 1 cart") == "error missing there's no service cart"
  expect run(edit state, "move 1 after:1") == "error itself name two different events"
  expect rows(state) == "1@web 2@web" and state.version == 3
}

test "a removed event's ID isn't used again" {
  var state = drawn("service web; step web; remove 1")
  expect run(edit state, "step web") == "ok 2"
  expect run(edit state, "label 1 too late") == "error missing there's no event 1"
}

test "a label can be changed or cleared" {
  var state = drawn("service web; step web old; label 1 café ☕")
  expect state.diagram.events[0].label == "café ☕"
  expect run(edit state, "label 1 {"x".repeat(121)}") == "error syntax a label is at most 120 bytes"
  expect run(edit state, "label 1") == "ok"
  expect state.diagram.events[0].label == ""
}

test "a service can be dropped only when its line is empty" {
  var state = drawn("service web; step web")
  expect run(edit state, "drop web") == "error busy web still has events"
  expect run(edit state, "remove 1") == "ok"
  expect run(edit state, "drop web") == "ok"
}

test "a malformed argument is refused" {
  var state = drawn("service web; step web")
  line = each(
    "remove x",
    "remove -1",
    "remove 99999999999999999999",
    "step after:",
    "step in:1",
    "service café",
    "service {"x".repeat(33)}",
    "move 1",
  )
  expect run(edit state, line).starts_with("error syntax")
}

test "services and events have quotas" {
  var state = drawn("service web")
  for i in 1..32 { expect run(edit state, "service s{i}") == "ok" }
  expect run(edit state, "service more") == "error quota a diagram has at most 32 services"
  for i in 1..=1_000 { expect run(edit state, "step web") == "ok {i}" }
  expect run(edit state, "step web") == "error quota a diagram has at most 1000 events"
}

// ## Arrows

test "an arrow adds a send and a receive" {
  var state = drawn("service web; service cart")
  expect run(edit state, "arrow web cart add item") == "ok 1 2"
  expect run(edit state, "layout") == """
    layout 3
    service web
    service cart
    event 1 1 web send add item
    event 2 2 cart receive
    arrow 1 2
    end
    """
}

test "an arrow to a higher row lowers its receive, and only what has to follow that" {
  var state = drawn("service a; service b; service c; step b; step c; step a; step c; step b")
  expect run(edit state, "arrow after:3 before:1") == "ok 6 7"
  expect rows(state) == "2@c 3@a 6@a 7@b 1@b 4@c 5@b"
}

test "moving either end of an arrow keeps it pointing down" {
  var state = drawn("service a; service b; step b; arrow a b; step a")
  expect run(edit state, "move 3 before:1") == "ok"
  expect rows(state) == "2@a 3@b 1@b 4@a"
  expect run(edit state, "move 2 after:4") == "ok"
  expect rows(state) == "4@a 2@a 3@b 1@b"
}

test "arrows may cross" {
  var state = drawn("service a; service b; arrow a b")
  expect run(edit state, "arrow after:1 before:2") == "ok 3 4"
  expect run(edit state, "arrow before:4 after:3") == "ok 5 6"
  expect rows(state) == "1@a 3@a 5@b 6@a 4@b 2@b"
}

test "an edit that would make an event come before itself is refused, with the chain" {
  var state = drawn("service a; service b; service c; arrow a b; arrow b c; arrow c a")
  before = run(edit state, "layout")
  refused = "error cycle an event would come before itself:"
  expect run(edit state, "arrow after:2 before:1")
    == "{refused} new@a -> 1@a -> 2@b -> new@b -> new@a"
  expect run(edit state, "move 6 before:1")
    == "{refused} 6@a -> 1@a -> 2@b -> 3@b -> 4@c -> 5@c -> 6@a"
  expect run(edit state, "move 1 after:2") == "{refused} 2@b -> 1@b -> 2@b"
  expect run(edit state, "layout") == before
  expect run(edit state, "step a") == "ok 7"
}

test "a service can send to itself, if both ends name the same gap in any way" {
  var state = drawn("service a; service b; step a; step b; step a")
  (from, to) = (each("after:1", "before:3"), each("after:1", "before:3"))
  expect run(edit state, "arrow {from} {to}") == "ok 4 5"
  expect rows(state).replace("2@b ", "") == "1@a 4@a 5@a 3@a"
}

test "removing either end removes the whole arrow" {
  var state = drawn("service a; service b; arrow a b; arrow b a; arrow a b")
  expect run(edit state, "remove {each(3, 4)}") == "ok"
  expect rows(state) == "1@a 2@b 5@a 6@b"
}

test "an arrow needs room for both ends" {
  var state = drawn("service a")
  for _ in 0..999 { _ = run(edit state, "step a") }
  expect run(edit state, "arrow a a") == "error quota a diagram has at most 1000 events"
}

// ## Held receives

test "only a receive can be held" {
  var state = drawn("service a; service b; arrow a b; step a")
  switch = each("on", "off")
  expect run(edit state, "hold 1 {switch}") == "error kind event 1 isn't a receive"
  expect run(edit state, "hold 3 {switch}") == "error kind event 3 isn't a receive"
  expect run(edit state, "hold 9 {switch}") == "error missing there's no event 9"
  expect run(edit state, each("hold 2", "hold 2 yes")) == "error syntax write: hold ID on|off"
  expect state.version == 4

  for _ in 0..2 { expect run(edit state, "hold 2 {switch}") == "ok" }
  expect state.version == 6
}

test "held receives are listed by row, and the mark moves and is removed with its event" {
  var state = drawn("service a; service b; arrow a b; arrow a b; write 2 x; hold 4 on; hold 2 on")
  expect run(edit state, "layout").ends_with("\nwrites 2 x\nheld 2\nheld 4\nend")
  expect run(edit state, "move 2 a") == "ok"
  expect run(edit state, "layout").ends_with("\nwrites 2 x\nheld 4\nheld 2\nend")
  expect run(edit state, "picture").contains(" (from 1, held) [writes x]\n")
  expect run(edit state, "remove 1") == "ok"
  expect run(edit state, "layout").ends_with("\narrow 3 4\nheld 4\nend")
  expect run(edit state, "hold 4 off") == "ok"
  expect run(edit state, "layout").ends_with("\narrow 3 4\nend")
}

// ## Merging

test "merged lines interleave as they're drawn, and the old name is free again" {
  var state = three_services("step a one; step b two; step a three; step before:2 four")
  expect run(edit state, "merge a b") == "ok"
  expect run(edit state, "layout") == """
    layout 8
    service b
    service db
    event 1 1 b step one
    event 4 2 b step four
    event 2 3 b step two
    event 3 4 b step three
    end
    """
  expect run(edit state, "step a") == "error missing there's no service a"
  expect run(edit state, "service a") == "ok"
  expect run(edit state, "step a") == "ok 5"
}

test "a message between merged services becomes one like any other from a service to itself" {
  var state = three_services("arrow a b charge; write 2 total; hold 2 on; merge b a")
  expect run(edit state, "layout") == """
    layout 7
    service a
    service db
    event 1 1 a send charge
    event 2 2 a receive
    arrow 1 2
    writes 2 total
    held 2
    end
    """
  expect run(edit state, "why 1 2") == "ok ordered 1@a -> 2@a"

  var by_hand = drawn("service a; service db; arrow a a charge; write 2 total; hold 2 on")
  expect shown(edit state, "picture") == shown(edit by_hand, "picture")
}

test "a merge can turn a race into a hazard" {
  var state = three_services("arrow db a; arrow db b; write 2 x; write 4 x")
  expect flagged(edit state) == "race 2 4 x"
  expect run(edit state, "merge a b") == "ok"
  expect flagged(edit state) == "hazard 2 4 x"
  expect run(edit state, "why 2 4") == "ok ordered 2@b -> 4@b unless 4 arrives early"
}

test "a merge can flag a pair that was safe" {
  var state = four_services("arrow a b; arrow c db; step b; write 2 x; write 5 x")
  expect flagged(edit state) == ""
  expect run(edit state, "merge db b") == "ok"
  expect flagged(edit state) == "hazard 2 5 x"
  expect run(edit state, "why 2 5") == "ok ordered 2@b -> 5@b unless 4 arrives early"
}

test "a cure carries over a merge" {
  var state =
    three_services("arrow a db; arrow a db; write 2 x; write 4 x; fifo a db on; merge a b")
  expect flagged(edit state) == ""
  expect shown(edit state, "layout").ends_with(" / writes 4 x / fifo b db")
  expect run(edit state, "fifo b db off") == "ok"
  expect flagged(edit state) == "hazard 2 4 x"
}

test "a merge renames both ends of a channel, and lists each channel once" {
  var state =
    three_services("fifo a b on; fifo b a on; fifo a db on; fifo b db on; fifo db b on; merge a b")
  in_order = "fifo b b / fifo b db / fifo db b"
  expect shown(edit state, "layout") == "service b / service db / {in_order}"
  expect run(edit state, "service a") == "ok"
  expect shown(edit state, "layout") == "service b / service db / service a / {in_order}"
}

test "a merge needs two different services that are there" {
  var state = drawn("service a; service b; service db")
  before = copy state
  for line in ["merge a nobody", "merge nobody a", "merge nobody nobody", "merge nobody else"] {
    expect run(edit state, line) == "error missing there's no service nobody"
  }

  expect run(edit state, "merge a A") == "error itself name two different services"
  for line in ["merge a", "merge a b db"] {
    expect run(edit state, line) == "error syntax write: merge SERVICE INTO"
  }

  expect state == before and state.version == 3
}

test "the service that's merged into keeps its place, so a merge can rename one" {
  var state = three_services("service pay before b; merge b pay")
  expect state.diagram.services.join(" ") == "a pay db"
  expect run(edit state, "merge a db") == "ok"
  expect state.diagram.services.join(" ") == "pay db"
}

test "a rename keeps every warning" {
  var state =
    four_services("arrow a db; arrow b db; step c; write 2 x; write 4 x; read 5 x; fifo a db on")
  warnings = "race 2 5 x / race 4 5 x / hazard 2 4 x"
  expect flagged(edit state) == warnings
  for line in ["service store before db", "merge db store"] { expect run(edit state, line) == "ok" }
  expect flagged(edit state) == warnings
  expect shown(edit state, "layout").contains(" / fifo a store / ")
  expect run(edit state, "why 2 4") == "ok ordered 2@store -> 4@store unless 4 arrives early"
}

// ## The warnings that a merge removes

test "a merge says that a race went, when it changes a step's trigger" {
  var state = four_services("arrow a db; arrow c b; step db; step b; write 5 x; write 6 x")
  expect flagged(edit state) == "race 5 6 x"
  expect run(edit state, "merge b db") == "ok unflagged 1: 5 6"
  expect flagged(edit state) == ""
}

test "a merge says that a race went, when it gives a step a trigger" {
  var state = four_services("arrow a db; step b timer; write 2 x; write 3 x")
  expect run(edit state, "merge b db") == "ok unflagged 1: 2 3"
  expect flagged(edit state) == ""
}

test "a merge says that a hazard went, when it puts a service's timers in order" {
  var state = four_services("arrow b b; arrow before:2 b; write 2 x; write 4 x; fifo a b on")
  expect flagged(edit state) == "hazard 2 4 x"
  expect run(edit state, "merge a b") == "ok unflagged 1: 2 4"
  expect flagged(edit state) == ""
}

test "a merge can unflag a pair on two other lines" {
  var state = four_services("arrow c a; arrow b db; write 1 x; read 4 x")
  expect flagged(edit state) == "race 1 4 x"
  expect run(edit state, "merge a b") == "ok unflagged 1: 1 4"
  expect run(edit state, "why 1 4") == "ok ordered 1@c -> 2@b -> 3@b -> 4@db"
}

test "a merge lists all of exactly ten unflagged pairs" {
  var state = four_services("step a; step a; step b; step b; step b; step b; step b")
  for id in 1..=7 { expect run(edit state, "write {id} x") == "ok" }
  expect run(edit state, "merge a b")
    == "ok unflagged 10: 1 3, 1 4, 1 5, 1 6, 1 7, 2 3, 2 4, 2 5, 2 6, 2 7"
}

test "a merge counts every unflagged pair, and lists the first ten" {
  var state = four_services("step a; step a; step a; step b; step b; step b; step b")
  for id in 1..=7 { expect run(edit state, "write {id} x") == "ok" }
  expect run(edit state, "merge a b")
    == "ok unflagged 12: 1 4, 1 5, 1 6, 1 7, 2 4, 2 5, 2 6, 2 7, 3 4, 3 5"
  expect state.version == 19
}

test "unflagged pairs go by row, and not by ID, and one with several data counts once" {
  var state = four_services(
    "step a; step a; step b; move 2 before:1; move 1 a; read 1 x y; read 2 x; write 3 x y"
  )
  expect run(edit state, "merge a b") == "ok unflagged 2: 2 3, 3 1"
}
