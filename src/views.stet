// The ways to show the whole diagram.
import ./channels
import ./diagram { Diagram }
import ./hazards
import ./pairs { Wording }
import ./picture
import ./protocol { View }
import ./races

// Returns the lines that follow a view's heading.
pub fn render(diagram: Diagram, view: View) -> Text {
  lines = match view {
    :picture => picture.draw(diagram)
    :layout => layout_lines(diagram) + warning_lines(diagram)
    :races => warning_lines(diagram)
  }

  lines + "end\n"
}

fn warning_lines(diagram: Diagram) -> Text {
  pairs.lines(diagram.events, races.find(diagram.events), plain("race "))
    + pairs.lines(diagram.events, hazards.find(diagram), plain("hazard "))
}

fn plain(start: Str) -> Wording {
  Wording { start, between_ids: " ", before_data: " ", between_data: " " }
}

fn layout_lines(diagram: Diagram) -> Text {
  var text = ""
  for service in diagram.services { text.add("service {service}\n") }
  for row, event in diagram.events {
    text.add(
      "event {event.id} {row + 1} {event.service} {event.kind.name} {event.label}".trim_end()
    )
    text.add("\n")
  }

  for event in diagram.events {
    if event.kind is :send { text.add("arrow {event.id} {event.receive_id()}\n") }
  }

  for event in diagram.events {
    if not event.reads.is_empty() { text.add("reads {event.id} {event.reads.join(" ")}\n") }
    if not event.writes.is_empty() { text.add("writes {event.id} {event.writes.join(" ")}\n") }
  }

  for event in diagram.events {
    if event.is_held { text.add("held {event.id}\n") }
  }

  for channel in channels.alphabetical(diagram.in_order) {
    text.add("fifo {channel.from} {channel.to}\n")
  }

  text
}
