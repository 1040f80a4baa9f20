import ./helpers { drawn, rows, run }

test "a step goes at the bottom of a line, or next to another event" {
  var state = drawn("service web; service cart")
  expect run(edit state, "step web show   the basket") == "ok 1"
  expect run(edit state, "step cart") == "ok 2"
  expect run(edit state, "step before:1 sign in") == "ok 3"
  expect run(edit state, "step after:3") == "ok 4"
  expect run(edit state, "layout") == """
    layout 6
    service web
    service cart
    event 3 1 web step sign in
    event 4 2 web step
    event 1 3 web step show the basket
    event 2 4 cart step
    end
    """
}

test "an event can move along its line, or to another" {
  var state = drawn("service web; service cart; step web; step web; step web; step cart")
  expect run(edit state, "move 3 before:1") == "ok"
  expect rows(state) == "3@web 1@web 2@web 4@cart"
  expect run(edit state, "move 3 after:1") == "ok"
  expect rows(state) == "1@web 3@web 2@web 4@cart"
  expect run(edit state, "move 1 cart") == "ok"
  expect rows(state) == "3@web 2@web 4@cart 1@cart"
}

test "a refused move leaves the event where it was" {
  var state = drawn("service web; step web; step web")
  expect run(edit state, "move 1 after:9") == "error missing there's no event 9"
  expect run(edit state, "move 1 cart") == "error missing there's no service cart"
  expect run(edit state, "move 1 after:1") == "error itself an event can't move next to itself"
  expect rows(state) == "1@web 2@web" and state.version == 3
}

test "a removed event's ID isn't used again" {
  var state = drawn("service web; step web; remove 1")
  expect run(edit state, "step web") == "ok 2"
  expect run(edit state, "label 1 too late") == "error missing there's no event 1"
}

test "a label can be changed or cleared" {
  var state = drawn("service web; step web old; label 1 café ☕")
  expect state.diagram.events[0].label == "café ☕"
  expect run(edit state, "label 1 {"x".repeat(121)}") == "error syntax a label is at most 120 bytes"
  expect run(edit state, "label 1") == "ok"
  expect state.diagram.events[0].label == ""
}

test "a service can be dropped only when its line is empty" {
  var state = drawn("service web; step web")
  expect run(edit state, "drop web") == "error busy web still has events"
  expect run(edit state, "remove 1") == "ok"
  expect run(edit state, "drop web") == "ok"
}

test "a malformed argument is refused" {
  var state = drawn("service web; step web")
  line = each(
    "remove x",
    "remove -1",
    "remove 99999999999999999999",
    "step after:",
    "step in:1",
    "service café",
    "service {"x".repeat(33)}",
    "move 1",
  )
  expect run(edit state, line).starts_with("error syntax")
}

test "services and events have quotas" {
  var state = drawn("service web")
  for i in 1..32 { expect run(edit state, "service s{i}") == "ok" }
  expect run(edit state, "service more") == "error quota a diagram has at most 32 services"
  for i in 1..=1_000 { expect run(edit state, "step web") == "ok {i}" }
  expect run(edit state, "step web") == "error quota a diagram has at most 1000 events"
}
