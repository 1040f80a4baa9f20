import ./helpers { drawn }

test "a checkout with a race" {
  state = drawn(
    "service web; service orders; service stock; service pay; arrow web orders place order; "
      + "arrow orders stock reserve; arrow orders pay charge; step stock hold items; "
      + "write 7 inventory; step pay check items; read 8 inventory; arrow pay web receipt"
  )
  expect draw(state.diagram) == """
        web       orders    stock     pay
     1  ●──╮      │         │         │         place order
     2  │  ╰─────>●         │         │         (from 1)
     3  │         ●──╮      │         │         reserve
     4  │         │  ╰─────>●         │         (from 3)
     5  │         ●────────────╮      │         charge
     6  │         │         │  ╰─────>●         (from 5)
     7  │         │         ✗         │         hold items [writes inventory] RACE
     8  │         │         │         ✗         check items [reads inventory] RACE
     9  │  ╭──────────────────────────●         receipt
    10  ●<─╯      │         │         │         (from 9)
    ✗ 7 and 8 race on inventory

    """
}

test "arrows in flight together have their own lanes, and a service can send to itself" {
  state = drawn(
    "service a; service a-very-long-name; arrow a a-very-long-name; arrow after:1 before:2; "
      + "arrow before:4 a; arrow a-very-long-name a-very-long-name retry"
  )
  expect draw(state.diagram) == """
       a         a-very-long-name
    1  ●──╮      │
    3  ●────╮    │
    5  │  ┊ ┊ ╭──●
    4  │  ┊ ╰───>●                 (from 3)
    2  │  ╰─────>●                 (from 1)
    6  ●<─────╯  │                 (from 5)
    7  │         ●──╮              retry
    8  │         ●<─╯              (from 7)
    no races

    """
}

test "an empty diagram" {
  expect draw(Diagram.new()) == "(no services yet)\n"
  expect draw(drawn("service web").diagram) == "  web\nno races\n"
}
