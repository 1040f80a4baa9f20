import ./helpers { drawn, flagged, run }

test "two unordered events race if they touch the same data and one writes" {
  (first, second) = (each("read", "write"), each("read", "write"))
  var state = drawn("service a; service b; step a; step b; {first} 1 stock; {second} 2 stock")
  expect flagged(edit state) == if first == second == "read" { "" } else { "race 1 2 stock" }
}

test "different data doesn't race, but another spelling of the same name does" {
  var state = drawn("service a; service b; step a; step b; write 1 stock; write 2 price")
  expect flagged(edit state) == ""
  expect run(edit state, "read 2 STOCK") == "ok"
  expect flagged(edit state) == "race 1 2 stock"
}

test "a pair is flagged once, with all the data that it races on" {
  var state = drawn("service a; service b; step a; step b; write 1 x y x; read 1 x z w; read 2 x w")
  expect run(edit state, "write 2 x z") == "ok"
  expect run(edit state, "races") == "races 8\nrace 1 2 x z\nend"
  expect run(edit state, "why 2 1") == "ok race x z"
}

test "events on one line don't race, and nor does an event with itself" {
  var state = drawn("service a; step a; step a; write 1 x; read 1 x; write 2 x")
  expect flagged(edit state) == ""
}

test "a race comes and goes with the arrow that orders it" {
  var state = drawn("service a; service b; step a; step b; write 1 x; read 2 x")
  expect run(edit state, "arrow after:2 before:1") == "ok 3 4"
  expect flagged(edit state) == ""
  expect run(edit state, "move 3 before:2") == "ok"
  expect flagged(edit state) == "race 2 1 x"
  expect run(edit state, "move 2 before:3") == "ok"
  expect flagged(edit state) == ""
  expect run(edit state, "remove 4") == "ok"
  expect flagged(edit state) == "race 2 1 x"
}

test "the layout lists what each event touches, and clearing that ends a race" {
  var state = drawn("service a; service b; step b; arrow a b; write 1 x y; read 2 x; read 1 x")
  expect run(edit state, "layout").ends_with("reads 1 x\nwrites 1 x y\nreads 2 x\nrace 1 2 x\nend")
  expect run(edit state, "clear 1 x") == "ok"
  expect run(edit state, "layout").ends_with("arrow 2 3\nwrites 1 y\nreads 2 x\nend")
  expect run(edit state, "clear 1 x") == "error missing event 1 doesn't touch x"
}

test "reads and writes have a quota, which a refused edit doesn't use any of" {
  var state = drawn("service a; step a; step a")
  for i in 0..499 { expect run(edit state, "read 1 d{i}") == "ok" }
  expect run(edit state, "write 2 x y") == "error quota a diagram has at most 500 reads and writes"
  expect run(edit state, "write 2 z") == "ok"
  expect run(edit state, "write 2 z") == "ok"
  expect state.diagram.events[1].writes == ["z"]
}
