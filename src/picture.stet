// Draws the diagram for a terminal. An arrow runs across its send's row to the gap beside the line
// that receives it, down a lane in that gap, and across to its receive.
import ./channels
import ./diagram { Diagram }
import ./event { Event, is_arrow }
import ./hazards
import ./pairs { Wording }
import ./races

const min_spacing = 10  // between two services' lines
const lane_margin = 3   // between a line and the nearest lane, with room for an arrowhead
const lane_spacing = 2

// `gap` is the gap to the right of the service with that index.
data Route { send_row: Size, receive_row: Size, gap: Size, lane: Size }

// `lines` has how far across each service's line is, and then the canvas's width.
type Canvas { cells: List<List<Char>>, lines: List<Size> }

pub fn draw(diagram: Diagram) -> Text {
  if diagram.services.is_empty() { return "(no services yet)\n" }

  events = diagram.events
  columns = events.map(event => column_of(diagram, event))
  routes = route_arrows(events, columns)
  var canvas = blank_canvas(line_positions(diagram, routes), events.size)

  // The lanes go first, so that an arrow that crosses one is drawn unbroken.
  for route in routes { canvas.draw_lane(route) }
  for route in routes {
    canvas.draw_ends(route, columns[route.send_row], columns[route.receive_row])
  }

  (race_pairs, hazard_pairs) = (races.find(events), hazards.find(diagram))
  (race_rows, hazard_rows) = (pairs.rows_in(race_pairs), pairs.rows_in(hazard_pairs))
  for row, column in columns {
    canvas.cells[row][canvas.lines[column]] = dot(race_rows.has(row), hazard_rows.has(row))
  }

  id_width = events.map(event => "{event.id}".size).max() else 0
  var text = "{" ".repeat(id_width)}  {heading(diagram, canvas.lines)}\n"
  for row, event in events {
    var line = "{"{event.id}".pad_start(id_width)}  "
    for cell in canvas.cells[row] { line.push_char(cell) }
    line.add(caption(events, row, race_rows.has(row), hazard_rows.has(row)))
    text.add("{line.trim_end()}\n")
  }

  if race_pairs.is_empty() { text.add("no races\n") }
  text
    + pairs.lines(events, race_pairs, sentence("✗ ", " race on "))
    + pairs.lines(events, hazard_pairs, sentence("! ", " could swap on "))
    + channel_list(diagram)
}

table dot(is_in_race: Bool, is_in_hazard: Bool) -> Char {
  true  | _     => '✗'
  false | true  => '!'
  false | false => '●'
}

fn column_of(diagram: Diagram, event: Event) -> Size {
  diagram.services.find(event.service) else panic("an event's service is in the diagram")
}

// Gives each arrow the first lane in its gap that's free from its send on.
fn route_arrows(events: [Event], columns: [Size]) -> List<Route> {
  // **Lanes.** Each arrow has a route between its own ends, and no two share a lane on any row.
  claim routes_all(events, result, events.size) and keep_apart(result)

  var routes = List<Route>()
  for send_row, send in events {
    if send.kind is not :send { continue }
    receive_row =
      events.find_where(other => is_arrow(send, other)) else panic("a send has a receive")
    to = columns[receive_row]
    gap = if columns[send_row] < to { to - 1 } else { to }

    in_flight = routes.filter(other => other.gap == gap and other.receive_row > send_row)
    taken = Set.of(in_flight.map(other => other.lane))
    var lane: Size = 0
    while taken.has(lane) { lane += 1 }
    routes.push(Route { send_row, receive_row, gap, lane })
  }

  routes
}

// The routes are just those of the arrows that leave above `end`.
spec fn routes_all(events: [Event], routes: [Route], end: Int) -> Bool {
  (every route in routes {
    route.send_row < end
      and events.get(route.send_row) is some(send)
      and events.get(route.receive_row) is some(receive)
      and is_arrow(send, receive)
  })
    and every row in 0..min(end, events.size) {
      if events[row].kind is :send {
        any route in routes { route.send_row == row }
      }
    }
}

// If two use the same lane, the first has arrived before the second leaves.
spec fn keep_apart(routes: [Route]) -> Bool {
  every later in 0..routes.size {
    every earlier in 0..later {
      (a, b) = (routes[earlier], routes[later])
      if a.gap == b.gap and a.lane == b.lane { a.receive_row < b.send_row }
    }
  }
}

// Each gap is wide enough for its lanes, and for the name above it.
fn line_positions(diagram: Diagram, routes: [Route]) -> List<Size> {
  var lines: List<Size> = [0]
  for gap, service in diagram.services {
    last_lane = routes.filter(route => route.gap == gap).map(route => route.lane).max() else 0
    for_lanes = 2 * lane_margin + last_lane * lane_spacing
    lines.push(lines[gap] + max(min_spacing, max(for_lanes, service.size + 2)))
  }

  lines
}

fn blank_canvas(lines: [Size], height: Size) -> Canvas {
  var row = List.filled(lines[lines.size - 1], Char(' '))
  for x in lines[..lines.size - 1] { row[x] = '│' }
  Canvas { cells: List.filled(height, row), lines }
}

fn Canvas.lane_position(self, route: Route) -> Size {
  @lines[route.gap] + lane_margin + route.lane * lane_spacing
}

fn Canvas.draw_lane(edit self, route: Route) {
  x = @lane_position(route)
  for row in route.send_row + 1..route.receive_row { @cells[row][x] = '┊' }
}

fn Canvas.draw_ends(edit self, route: Route, from_column: Size, to_column: Size) {
  (from, lane, to) = (@lines[from_column], @lane_position(route), @lines[to_column])
  @draw_across(route.send_row, from, lane)
  @cells[route.send_row][lane] = if from < lane { '╮' } else { '╭' }

  @draw_across(route.receive_row, lane, to)
  edit cells = @cells[route.receive_row]
  if lane < to {
    cells[lane] = '╰'
    cells[to - 1] = '>'
  } else {
    cells[lane] = '╯'
    cells[to + 1] = '<'
  }
}

fn Canvas.draw_across(edit self, row: Size, a: Size, b: Size) {
  for x in min(a, b)..=max(a, b) { @cells[row][x] = '─' }
}

fn heading(diagram: Diagram, lines: [Size]) -> Text {
  var text = ""
  for column, service in diagram.services { text = text.pad_end(lines[column]) + service }
  text
}

fn caption(events: [Event], row: Size, is_in_race: Bool, is_in_hazard: Bool) -> Text {
  event = events[row]
  var parts = List<Text>()
  if not event.label.is_empty() { parts.push(event.label) }
  if events.first_where(other => is_arrow(other, event)) is some(send) {
    parts.push(if event.is_held { "(from {send.id}, held)" } else { "(from {send.id})" })
  }

  if not event.reads.is_empty() { parts.push("[reads {event.reads.join(", ")}]") }
  if not event.writes.is_empty() { parts.push("[writes {event.writes.join(", ")}]") }
  if is_in_race { parts.push("RACE") }
  if is_in_hazard { parts.push("HAZARD") }
  parts.join(" ")
}

fn sentence(start: Str, verb: Str) -> Wording {
  Wording { start, between_ids: " and ", before_data: verb, between_data: ", " }
}

fn channel_list(diagram: Diagram) -> Text {
  var text = ""
  for channel in channels.alphabetical(diagram.in_order) {
    text.add("in order: {channel.from} -> {channel.to}\n")
  }

  text
}
