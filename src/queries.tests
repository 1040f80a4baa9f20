import ./helpers { drawn, run }

test "why shows the chain that orders two events, whichever is named first" {
  var state = drawn("service a; service b; service c; arrow a b; step b; arrow b c; step c")
  expect run(edit state, each("why 1 6", "why 6 1")) == "ok ordered 1@a -> 2@b -> 4@b -> 5@c -> 6@c"
  expect run(edit state, "why 2 3") == "ok ordered 2@b -> 3@b"
}

test "being on a higher row doesn't order two events" {
  var state = drawn("service a; service b; step b; arrow a b; step a")
  expect run(edit state, each("why 1 2", "why 1 4", "why 3 4")) == "ok unordered"
}

test "why needs two events" {
  var state = drawn("service a; step a")
  expect run(edit state, "why 1 1") == "error itself name two different events"
  expect run(edit state, "why 1 2") == "error missing there's no event 2"
}

test "help lists the cures" {
  expect help().contains(each("\nhold ID on|off  ", "\nfifo FROM TO on|off  "))
}

test "help lists merge" { expect help().contains("\nmerge SERVICE INTO  ") }

test "help explains a merge's reply" { expect help().contains("ok unflagged N: ID ID, ...") }
