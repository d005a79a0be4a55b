// Reads a printed diagram back as a student would, from its characters alone. It uses nothing of
// the code that draws.

pub data Row {
  label: Text,
  value: Text,
  is_marked: Bool,
  sign: Char?,      // What's in the wall, if it's not a plain wall.
  arrow_to: Text?,  // A box's name, or for an arrow to a row, "box.label".
}

// A block's name is its number, as in "#3", and a frame's is its function's.
pub data Drawn { name: Text, x: Int, y: Int, width: Int, footer: Text, rows: List<Row> }

type Grid { rows: List<List<Char>> }

fn Grid.at(self, x: Int, y: Int) -> Char {
  row = @rows.get(y) else return ' '
  row.get(x) else ' '
}

fn Grid.text(self, from: Int, to: Int, y: Int) -> Text {
  var text = ""
  for x in from..to { text.push_char(@at(x, y)) }
  text
}

// Returns a page's picture, from its heading down.
pub fn picture(page: Str) -> List<Str> {
  lines = page.lines()[2..].filter(line => not line.ends_with("."))
  lines[..=lines.find_last_where(line => not line.is_empty()) else panic("there's a heading")]
}

// Returns a page's boxes, or none if it has no picture. It fails the test if the heading or a box
// is damaged, an arrow is broken or forks, or there's any mark that isn't a part of a box or an
// arrow.
pub fn read_page(page: Str) -> List<Drawn>? {
  lines = page.lines()
  top = try lines.find_where(line => line.contains("STACK") and line.ends_with("HEAP"))
  expect lines[top].words().list() == ["STACK", "HEAP"]
  grid = Grid {
    rows: lines[top + 1..].filter(line => not line.ends_with(".")).map(line => line.char_list()),
  }

  var boxes = List<Drawn>(), used = Set<(Int, Int)>()
  for y, row in grid.rows {
    for x, glyph in row {
      if glyph == '┌' and grid.at(x + 1, y) == ' ' { boxes.push(grid.read_box(x, y, edit used)) }
    }
  }

  outlines = copy boxes
  for edit box in boxes {
    for index, edit row in box.rows {
      if row.sign != '●' { continue }
      y = box.y + 1 + index
      (x, dx) = if grid.at(box.x, y) == '●' { (box.x, -1) } else { (box.x + box.width - 1, 1) }
      row.arrow_to = name_at(outlines, grid.follow(x, y, dx, edit used))
    }
  }

  for y, row in grid.rows {
    for x, glyph in row { expect glyph == ' ' or used.has((x, y)) }
  }

  boxes
}

// Reads the note for a row that has `○` or `✗`, and returns what its pointer leads to, or used to.
// That's named as in `arrow_to`.
pub fn noted_target(page: Str, box: Drawn, row: Row) -> Text {
  sign = row.sign else panic("only a sign has a note")
  subject = if row.label.is_empty() { "the value" } else { "`{row.label}`" }
  owner = if box.name.starts_with("#") { "block {box.name}" } else { "{box.name}" }
  verb = if sign == '✗' { "is dangling: it pointed to" } else { "points to" }
  start = "  {sign} {subject} in {owner} {verb} "
  note = page.lines().filter_map(line => line.strip_prefix(start)).first()
    else panic("a sign has no note")
  name = note.cut(',').0.replace("block ", "").replace("`", "").replace("the value", "")
  (label, some(holder)) = name.cut_text(" in ") else return name
  "{holder}.{label}"
}

fn Grid.read_box(self, x: Int, y: Int, edit used: Set<(Int, Int)>) -> Drawn {
  width = (@rows[y][x..].find('┐') else panic("a box has no top right corner")) + 1
  var rows = List<Row>(), at = y + 1
  while @at(x, at) != '└' {
    walls = [@at(x, at), @at(x + width - 1, at)]
    expect walls.all(wall => wall is '│' | '╎' | '●' | '○' | '✗' | '!')
    inside = @text(x + 2, x + width - 1, at)
    expect inside.is_ascii()
    (label, value) = inside.cut(' ')
    rows.push(Row {
      label,
      value: (value else "").trim(),
      is_marked: @at(x + 1, at) == '*',
      sign: walls.first_where(wall => wall is not '│' | '╎'),
      arrow_to: none,
    })

    at += 1
  }

  expect @at(x + width - 1, at) == '┘'
  for down in y..=at {
    for across in x..x + width { used.add((across, down)) }
  }

  name = @text(x + 2, x + width, y).cut(' ').0
  Drawn { name, x, y, width, footer: @text(x, x + width, at), rows }
}

// The ways out of each piece of line: left, right, up and down.
table ways(glyph: Char) -> Str {
  '─'  => "lr"
  '│'  => "ud"
  '┌'  => "rd"
  '┐'  => "ld"
  '└'  => "ru"
  '┘'  => "lu"
  '├'  => "rud"
  '┤'  => "lud"
  '┬'  => "lrd"
  '┴'  => "lru"
  else => ""
}

const headings: List<(Str, Int, Int)> = [("l", -1, 0), ("r", 1, 0), ("u", 0, -1), ("d", 0, 1)]

// Follows every branch of a line from a dot, and returns the cell that its one arrowhead points at.
fn Grid.follow(
  self,
  dot_x: Int,
  dot_y: Int,
  first_dx: Int,
  edit used: Set<(Int, Int)>,
) -> (Int, Int) {
  var pending: List<(Int, Int, Int, Int)> = [(dot_x + first_dx, dot_y, first_dx, 0)]
  var ends = List<(Int, Int)>()
  while pending.pop() is some((x, y, dx, dy)) {
    glyph = @at(x, y)
    used.add((x, y))
    if glyph == '●' and dy == 0 { continue }
    if (glyph, dx, dy) is ('►', 1, 0) | ('◄', -1, 0) | ('▼', 0, 1) {
      ends.push((x + dx, y + dy))
    } else if glyph == '│' and dy == 0 {
      pending.push((x + dx, y, dx, dy))
    } else {
      expect headings.any(((way, wx, wy)) => (wx, wy) == (-dx, -dy) and ways(glyph).contains(way))
      for (way, wx, wy) in headings {
        if ways(glyph).contains(way) and (wx, wy) != (-dx, -dy) {
          pending.push((x + wx, y + wy, wx, wy))
        }
      }
    }
  }

  expect ends.size == 1
  ends[0]
}

fn name_at(boxes: [Drawn], cell: (Int, Int)) -> Text {
  (x, y) = cell
  box = boxes.first_where(
    box => box.x <= x < box.x + box.width and box.y <= y <= box.y + box.rows.size
  ) else {
    panic("an arrow points at nothing")
  }

  if y == box.y { box.name } else { "{box.name}.{box.rows[y - box.y - 1].label}" }
}
