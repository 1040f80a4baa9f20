import random
import ./helpers { drawn, run }
import ./tracing { follow_arrows, read_row }

test "a checkout with a race" {
  state = drawn(
    "service web; service orders; service stock; service pay; arrow web orders place order; "
      + "arrow orders stock reserve; arrow orders pay charge; step stock hold items; "
      + "write 7 inventory; step pay check items; read 8 inventory; arrow pay web receipt"
  )
  expect draw(state.diagram) == """
        web       orders    stock     pay
     1  ●──╮      │         │         │         place order
     2  │  ╰─────>●         │         │         (from 1)
     3  │         ●──╮      │         │         reserve
     4  │         │  ╰─────>●         │         (from 3)
     5  │         ●────────────╮      │         charge
     6  │         │         │  ╰─────>●         (from 5)
     7  │         │         ✗         │         hold items [writes inventory] RACE
     8  │         │         │         ✗         check items [reads inventory] RACE
     9  │  ╭──────────────────────────●         receipt
    10  ●<─╯      │         │         │         (from 9)
    ✗ 7 and 8 race on inventory

    """
}

test "arrows in flight together have their own lanes, and a service can send to itself" {
  state = drawn(
    "service a; service a-very-long-name; arrow a a-very-long-name; arrow after:1 before:2; "
      + "arrow before:4 a; arrow a-very-long-name a-very-long-name retry"
  )
  expect draw(state.diagram) == """
       a         a-very-long-name
    1  ●──╮      │
    3  ●────╮    │
    5  │  ┊ ┊ ╭──●
    4  │  ┊ ╰───>●                 (from 3)
    2  │  ╰─────>●                 (from 1)
    6  ●<─────╯  │                 (from 5)
    7  │         ●──╮              retry
    8  │         ●<─╯              (from 7)
    no races

    """
}

test "an empty diagram" {
  expect draw(Diagram.new()) == "(no services yet)\n"
  expect draw(drawn("service web").diagram) == "  web\nno races\n"
}

// ## Following arrows

// The diagram has only arrows, and none has been removed, so their ends are 1 and 2, 3 and 4, ...
fn expect_arrows_lead_home(diagram: Diagram, count: Size) {
  lines = draw(diagram).lines()
  rows = lines[1..1 + 2 * count].map(line => read_row(line))
  expect follow_arrows(lines[0], rows) == List.filled_by(count, i => (2 * i + 1, 2 * i + 2))
}

// Each way for three arrows to be nested, to overlap or to follow one another, from the top down.
fn orders_of_ends(above: List<Int> = []) -> List<List<Int>> {
  if above.size == 6 { return [above] }

  var orders = List<List<Int>>()
  for id in 1..=6 {
    earlier = if id % 2 == 0 { id - 1 } else { id - 2 }  // its own send, or the previous arrow's
    if not above.has(id) and (id == 1 or above.has(earlier)) {
      orders.append(orders_of_ends(above + [id]))
    }
  }

  orders
}

test "any three arrows among three services can each be followed to its own receive" {
  services = ["a", "b", "c"]
  expect orders_of_ends().size == 15
  order = orders_of_ends()[each(0..15)]
  for choice in 0..3.pow(6) {
    var state = drawn("service a; service b; service c; service from; service to")
    for _ in 0..3 { _ = run(edit state, "arrow from to") }
    for at, id in order {
      expect run(edit state, "move {id} {services[choice / 3.pow(at) % 3]}") == "ok"
    }

    for spare in ["from", "to"] { expect run(edit state, "drop {spare}") == "ok" }
    expect state.diagram.events.map(event => Int(event.id)) == order
    expect_arrows_lead_home(state.diagram, 3)
  }
}

test "arrows can be followed in a tangle, whose gaps are widened and whose lanes are used again" {
  var rng = random.new(each(0..10)), count: Size = 3
  var state = drawn("service a; service b; service c; arrow a a; arrow b b; arrow c c")
  while count < 60 {
    (from, to) = (1 + rng.below(2 * count), 1 + rng.below(2 * count))
    if run(edit state, "arrow after:{from} before:{to}").starts_with("error cycle") { continue }
    count += 1
    expect_arrows_lead_home(state.diagram, count)
  }

  expect draw(state.diagram).contains("┊ ┊ ┊ ┊ ┊")
}
