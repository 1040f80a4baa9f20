import ./helpers { drawn, run }
import ./state { State }

const arguments: List<Text> = [
  "", "a", "B", "nobody", "0", "1", "3", "9223372036854775807", "-1", "before", "before:1",
  "after:3", "after:9", ":", "é", "on", "off",
]

fn small_diagram() -> State { drawn("service a; service b; arrow a b; step b; write 1 a") }

// Either way there's a reply, and the diagram can still be drawn.
fn expect_done_or_refused(before: State, line: Str) {
  var state = copy before
  if run(edit state, line).starts_with("error ") { expect state == before }
  expect run(edit state, "picture").ends_with("\nend")
}

test "every command, with any odd arguments, is either done or changes nothing" {
  state = small_diagram()
  command = each(Command.all)
  for first in arguments {
    for second in arguments {
      for third in arguments {
        expect_done_or_refused(state, "{command.name} {first} {second} {third}")
      }
    }
  }
}

test "any text after a command is either done or changes nothing" (command: Command, rest: Text) {
  expect_done_or_refused(small_diagram(), "{command.name} {rest}")
}

test "no line can put a control character on another engineer's terminal" (line: List<u8>) {
  text = to_text(line) catch :not_text { return }
  expect text.bytes.all(byte => byte >= ' ' and byte != 0x7f)
}
