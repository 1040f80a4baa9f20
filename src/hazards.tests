import ./helpers { flagged, flagged_after, four_services, run, three_services }

const two_writers = "arrow a db; arrow b db; write 2 status; write 4 status"

test "two writers are a hazard until the lower receive is held" {
  var state = three_services(two_writers)
  expect flagged(edit state) == "hazard 2 4 status"
  expect flagged_after(edit state, "hold 2 on") == "hazard 2 4 status"
  expect flagged_after(edit state, "hold 4 on") == ""
  expect flagged_after(edit state, "hold 4 off") == "hazard 2 4 status"
  expect flagged_after(edit state, "fifo a db on; fifo b db on") == "hazard 2 4 status"
}

test "why and the picture show a hazard, until it's cured" {
  var state = three_services(two_writers)
  expect run(edit state, each("why 4 2", "why 2 4"))
    == "ok ordered 2@db -> 4@db unless 4 arrives early"
  expect run(edit state, "picture") == """
    picture 7
       a         b         db
    1  ●────────────╮      │
    2  │         │  ╰─────>!         (from 1) [writes status] HAZARD
    3  │         ●──╮      │
    4  │         │  ╰─────>!         (from 3) [writes status] HAZARD
    no races
    ! 2 and 4 could swap on status
    end
    """

  expect run(edit state, "hold 4 on") == "ok"
  expect run(edit state, "why 4 2") == "ok ordered 2@db -> 4@db"
  expect run(edit state, "picture")
    .ends_with(">●         (from 3, held) [writes status]\nno races\nend")
}

test "steps after a receive are a hazard, unless the first is acknowledged once it's done" {
  var state =
    three_services("arrow a db; step db; arrow b db; step db; write 3 x; read 3 y; read 6 x y")
  expect flagged(edit state) == "hazard 3 6 x"
  expect run(edit state, "why 3 6") == "ok ordered 3@db -> 6@db unless 5 arrives early"
  expect run(edit state, "arrow after:3 before:4") == "ok 7 8"
  expect flagged(edit state) == ""
  expect flagged_after(edit state, "move 7 before:3") == "hazard 3 6 x"
}

test "an answer can beat our own bookkeeping, which has no trigger" {
  var state = three_services(
    "arrow a b charge; step a save pending; arrow b a paid; write 3 status; write 5 status"
  )
  expect flagged(edit state) == "hazard 3 5 status"
  expect flagged_after(edit state, "step db; read 6 status")
    == "race 3 6 status / race 5 6 status / hazard 3 5 status"
  expect run(edit state, "fifo b a on") == "ok"
  expect run(edit state, "picture") == """
    picture 11
       a         b         db
    1  ●──╮      │         │         charge
    2  │  ╰─────>●         │         (from 1)
    3  ✗         │         │         save pending [writes status] RACE HAZARD
    4  │  ╭──────●         │         paid
    5  ✗<─╯      │         │         (from 4) [writes status] RACE HAZARD
    6  │         │         ✗         [reads status] RACE
    ✗ 3 and 6 race on status
    ✗ 5 and 6 race on status
    ! 3 and 5 could swap on status
    in order: b -> a
    end
    """
}

test "one sender's messages are a hazard until their own channel is in order" {
  var state = three_services("arrow a db; arrow a db; write 2 x; write 4 x")
  expect flagged(edit state) == "hazard 2 4 x"
  expect flagged_after(edit state, "fifo db a on") == "hazard 2 4 x"
  expect flagged_after(edit state, "fifo a db on") == ""
  expect run(edit state, "picture")
    .ends_with("\nno races\nin order: a -> db\nin order: db -> a\nend")
}

test "a message is safe if it's queued behind a held one that's below the upper event" {
  var state = three_services("arrow b db; arrow a db; arrow a db; write 2 x; write 6 x")
  expect flagged(edit state) == "hazard 2 6 x"
  expect flagged_after(edit state, "fifo a db on") == "hazard 2 6 x"
  expect flagged_after(edit state, "fifo a db off; hold 4 on") == "hazard 2 6 x"
  expect flagged_after(edit state, "fifo a db on") == ""
  expect flagged_after(edit state, "move 4 before:2") == "hazard 2 6 x"
}

test "a channel that's in order only protects what its own receive triggers" {
  var state = three_services("arrow a db; step db; arrow a db; write 3 x; write 5 x; fifo a db on")
  expect flagged(edit state) == ""
  expect flagged_after(edit state, "arrow b after:3") == ""
  expect flagged_after(edit state, "move 7 before:3") == "hazard 3 5 x"
}

test "a timer can beat what follows its send, but not the send or what's above it" {
  var state =
    three_services("step a; arrow a a; step before:3; write 1 x; write 2 x; write 4 x; read 3 x")
  expect flagged(edit state) == "hazard 4 3 x"
}

test "a timer is a hazard only with what comes after it's set" {
  var state = four_services("arrow a db; arrow db db timer; write 2 x; write 4 x")
  expect flagged(edit state) == ""
  expect flagged_after(edit state, "move 3 before:2") == "hazard 2 4 x"
}

test "hazards end the layout, by row, and each has all its data" {
  var state = three_services(
    "arrow a db; arrow b before:2; step before:4; read 5 y z; write 5 x; write 4 y x; read 2 x z; "
      + "write 1 z; arrow a b; hold 7 on; fifo a b on"
  )
  expect run(edit state, "layout")
    .ends_with("\nheld 7\nfifo a b\nrace 1 5 z\nhazard 5 4 x y\nhazard 5 2 x\nhazard 4 2 x\nend")
}

// ## Swaps that involve more than one line

test "one slow message lets a whole call go first" {
  var state = four_services("arrow a db; arrow b db; arrow db c; arrow c db; write 2 x; write 8 x")
  expect flagged(edit state) == "hazard 2 8 x"
  expect run(edit state, "why 2 8") == "ok ordered 2@db -> 8@db unless 4 arrives early"
  expect flagged_after(edit state, each("hold 4 on", "hold 8 on")) == ""
}

test "a channel that's in order is no cure while its sends can swap" {
  var state = four_services(
    "arrow a c; arrow c db; arrow b c; arrow c db; write 4 x; write 8 x; fifo c db on"
  )
  expect flagged(edit state) == "hazard 4 8 x"
  expect run(edit state, "why 4 8") == "ok ordered 4@db -> 8@db unless 8 arrives early"
  expect flagged_after(edit state, "hold 6 on") == ""
  expect flagged_after(edit state, "fifo c db off") == "hazard 4 8 x"
}

test "events on two lines can be a hazard" {
  var state = four_services("arrow a db; arrow b db; arrow db c; write 2 x; read 6 x")
  expect flagged(edit state) == "hazard 2 6 x"
  expect run(edit state, "why 6 2") == "ok ordered 2@db -> 5@db -> 6@c unless 4 arrives early"
  expect run(edit state, "picture") == """
    picture 9
       a         b         c         db
    1  ●──────────────────────╮      │
    2  │         │         │  ╰─────>!         (from 1) [writes x] HAZARD
    3  │         ●────────────╮      │
    4  │         │         │  ╰─────>●         (from 3)
    5  │         │         │  ╭──────●
    6  │         │         !<─╯      │         (from 5) [reads x] HAZARD
    no races
    ! 2 and 6 could swap on x
    end
    """
  expect flagged_after(edit state, "hold 6 on") == "hazard 2 6 x"
  expect flagged_after(edit state, "hold 4 on") == ""
}

test "after two calls at once, what follows the second reply doesn't wait for the first" {
  var state =
    four_services("arrow a b; arrow a c; arrow b a; arrow c a; arrow a db; write 2 x; read 10 x")
  expect flagged(edit state) == "hazard 2 10 x"
  expect run(edit state, "why 2 10").ends_with(" unless 8 arrives early")
  expect flagged_after(edit state, "hold 8 on") == ""
}

test "calls that are made one by one need nothing held" {
  var state =
    four_services("arrow a b; arrow b a; arrow a c; arrow c a; arrow a db; write 2 x; read 10 x")
  expect flagged(edit state) == ""
}

test "a channel that's in order protects what follows on other lines" {
  var state = four_services("arrow a db; arrow b db; arrow a db; arrow db c; write 2 x; read 8 x")
  expect flagged(edit state) == "hazard 2 8 x"
  expect run(edit state, "why 2 8").ends_with(" unless 6 arrives early")
  expect flagged_after(edit state, "fifo a db on") == ""
}

test "messages that are passed on keep their order only if both channels do" {
  var state = four_services(
    "arrow a c; arrow c db; arrow a c; arrow c db; write 4 x; write 8 x; fifo c db on"
  )
  expect flagged(edit state) == "hazard 4 8 x"
  expect flagged_after(edit state, "fifo a c on") == ""
}

test "a hazard with two causes stays until both are held" {
  var state = four_services("arrow a db; arrow b db; arrow db c; arrow b c; write 2 x; read 8 x")
  chain = "ok ordered 2@db -> 5@db -> 6@c -> 8@c"
  expect flagged(edit state) == "hazard 2 8 x"
  expect run(edit state, "why 2 8") == "{chain} unless 8 arrives early"
  expect flagged_after(edit state, "hold 8 on") == "hazard 2 8 x"
  expect run(edit state, "why 2 8") == "{chain} unless 4 arrives early"
  expect flagged_after(edit state, "hold 4 on") == ""
}

// If c's sends swap, 8 is at the front of its channel while it waits for 4. README.md lists this
// among the rule's limits.
test "a design that hold and fifo can get stuck has no warning" {
  var state = four_services("arrow a c; arrow c db; arrow b c; arrow c db; write 4 x; write 8 x")
  expect flagged_after(edit state, "fifo c db on; hold 8 on") == ""
  expect run(edit state, "why 4 8") == "ok ordered 4@db -> 8@db"
}
