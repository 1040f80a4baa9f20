// Follows the arrows in a picture as a person would, with none of the code that drew them.

// `cells` is the whole line up to its caption, with blanks in place of the ID.
pub data DrawnRow { id: Int, cells: List<Char>, dot: Size, caption: Text }

pub fn read_row(line: Str) -> DrawnRow {
  id = line.trim().cut(' ').0
  margin = line.size - line.trim_start().size + id.size
  chars = (" ".repeat(margin) + line[margin..]).char_list()
  drawing = " │┊─╭╮╰╯<>●✗!".char_list()
  width = chars.find_where(char => not drawing.has(char)) else chars.size

  var caption = ""
  for char in chars[width..] { caption.push_char(char) }
  expect chars[..width].count(char => char is '●' | '✗' | '!') == 1
  DrawnRow {
    id: id.to_int() else panic("a row has no ID: {line}"),
    cells: chars[..width],
    dot: chars.find_where(char => char is '●' | '✗' | '!') else panic("a row has no dot: {line}"),
    caption,
  }
}

// The cells that arrows have passed through so far, as (row, x). Two arrows may cross in a cell,
// but if they went the same way there, nobody could tell which is which.
data Trails { across: Set<(Int, Int)> = Set(), down: Set<(Int, Int)> = Set() }

// Returns the IDs at the two ends of each arrow. Every stroke has to be part of one.
pub fn follow_arrows(heading: Str, rows: [DrawnRow]) -> List<(Int, Int)> {
  var arrows = List<(Int, Int)>(), trails = Trails {}
  for y, row in rows {
    for step in [-1, 1] {
      if row.cells.get(row.dot + step) == '─' {
        arrows.push((row.id, rows[trails.follow(rows, y, step)].id))
      }
    }
  }

  for y, row in rows {
    for x in 1..max(row.cells.size, heading.size) {
      if x == row.dot or trails.across.has((y, x)) { continue }

      cell = row.cells.get(x) else ' '
      is_under_name = x < heading.size and heading[x - 1] == ' ' and heading[x] != ' '
      expect cell is '│' | '┊' | ' '
      expect (cell == '│') == is_under_name
      expect (cell == '┊') == trails.down.has((y, x))
    }
  }

  arrows.sorted()
}

// Returns the row where the arrow ends. `step` is 1 if it leaves to the right, and -1 to the left.
fn Trails.follow(edit self, rows: [DrawnRow], top: Int, step: Int) -> Int {
  lane = @go_across(rows, top, rows[top].dot, step)
  expect rows[top].cells[lane] == if step == 1 { '╮' } else { '╭' }

  var y = top
  loop {
    expect @down.add((y, lane))
    y += 1
    if rows[y].cells[lane] is not '┊' | '─' { break }
  }

  corner = rows[y].cells[lane]
  expect corner is '╰' | '╯'
  expect @across.add((y, lane))
  onward = if corner == '╰' { 1 } else { -1 }
  head = @go_across(rows, y, lane, onward)
  expect rows[y].cells[head] == if onward == 1 { '>' } else { '<' }
  expect head + onward == rows[y].dot
  y
}

// Returns where the stroke that starts beside `from` turns or ends.
fn Trails.go_across(edit self, rows: [DrawnRow], y: Int, from: Int, step: Int) -> Int {
  var x = from
  loop {
    x += step
    expect @across.add((y, x))
    if rows[y].cells[x] != '─' { return x }
  }
}
