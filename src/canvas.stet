// A grid of characters that lasts from step to step, so that only what changes is drawn again.
//
// It knows where its boxes are. The layout is too clever to prove, so each box is checked as it's
// added, and so is each piece of an arrow. That costs no more than drawing them.
import ./layout { Rect }
import ./objects { ObjectId }

type Square { glyph: Char = ' ', is_in_box: Bool = false }

pub type Canvas {
  pub readonly boxes: Map<ObjectId, Rect> = Map(),
  squares: List<List<Square>>,
  lines: List<Text>,  // Each row as text, unless it's stale.
  stale: Set<Int> = Set(),
}
  // No two boxes share a square.
  claim every a, first in @boxes {
    every b, second in @boxes { a == b or are_apart(first, second) }
  }
  claim every _, box in @boxes {
    box.width > 0 and box.height > 0 and every x: Int {
      every y: Int {
        if covers(box, x, y) { square_at(@squares, x, y)?.is_in_box == true }
      }
    }
  }

spec fn are_apart(a: Rect, b: Rect) -> Bool {
  a.x + a.width <= b.x or b.x + b.width <= a.x or a.y + a.height <= b.y or b.y + b.height <= a.y
}

pub spec fn covers(box: Rect, x: Int, y: Int) -> Bool {
  box.x <= x < box.x + box.width and box.y <= y < box.y + box.height
}

spec fn square_at(squares: [List<Square>], x: Int, y: Int) -> Square? {
  if 0 <= y < squares.size and 0 <= x < squares[y].size { squares[y][x] } else { none }
}

pub spec fn Canvas.glyph(self, x: Int, y: Int) -> Char? { square_at(@squares, x, y)?.glyph }

pub fn Canvas.new(width: Int, height: Int) -> Canvas {
  claim result.boxes.is_empty()

  Canvas {
    squares: List.filled(height, List.filled(width, Square {})),
    lines: List<Text>.filled(height, ""),
  }
}

// Gives a box its place, which is then blank.
pub fn Canvas.add_box(edit self, id: ObjectId, box: Rect) {
  require not @boxes.has(id), box.width > 0, box.height > 0
  claim every other: ObjectId {
    @boxes.get(other) == if other == id { box } else { (old @boxes).get(other) }
  }

  claim every x: Int {
    every y: Int {
      @glyph(x, y) == if covers(box, x, y) { ' ' } else { (old self).glyph(x, y) }
    }
  }

  if not is_vacant(@squares, box) { panic("boxes that are alive together are apart") }
  prove every _, other in @boxes { are_apart(box, other) } by {
    spec x = max(box.x, other.x)
    spec y = max(box.y, other.y)
    prove are_apart(box, other) or (covers(box, x, y) and covers(other, x, y))
  }

  fill(edit @squares, box, Square { is_in_box: true })
  @boxes[id] = box
  @mark_stale(box)
}

pub fn Canvas.remove_box(edit self, id: ObjectId) {
  claim every other: ObjectId {
    @boxes.get(other) == if other == id { none } else { (old @boxes).get(other) }
  }

  claim every x: Int {
    every y: Int {
      @glyph(x, y) == if covers((old @boxes)[id], x, y) { ' ' } else { (old self).glyph(x, y) }
    }
  }

  box = @boxes.swap_remove(id) else panic("a box is added before it's removed")
  fill(edit @squares, box, Square {})
  @mark_stale(box)
}

fn is_vacant(squares: [List<Square>], area: Rect) -> Bool {
  claim if result {
    every x: Int {
      every y: Int {
        if covers(area, x, y) { square_at(squares, x, y)?.is_in_box == false }
      }
    }
  }

  for row in area.y..area.y + area.height {
    if squares[row][area.x..area.x + area.width].any(square => square.is_in_box) { return false }
  }

  true
}

fn fill(edit squares: List<List<Square>>, area: Rect, square: Square) {
  claim every x: Int {
    every y: Int {
      square_at(squares, x, y)
        == if covers(area, x, y) { square } else { square_at(old squares, x, y) }
    }
  }

  for row in area.y..area.y + area.height {
    invariant every x: Int {
      every y: Int {
        square_at(squares, x, y)
          == if covers(area, x, y) and y < row { square } else { square_at(old squares, x, y) }
      }
    }

    squares[row][area.x..area.x + area.width].fill(square)
  }
}

fn Canvas.mark_stale(edit self, area: Rect) {
  for y in area.y..area.y + area.height { @stale.add(y) }
}

// Writes one whole line of a box, counting from its top border.
pub fn Canvas.write(edit self, id: ObjectId, line: Int, text: Str) {
  claim identical(@boxes, old @boxes)

  // The text goes on that line of the box's place, and nothing else changes.
  claim every x: Int {
    every y: Int {
      box = @boxes[id]
      if covers(box, x, y) and y == box.y + line {
        @glyph(x, y) == text.char_list().get(x - box.x)
      } else {
        @glyph(x, y) == (old self).glyph(x, y)
      }
    }
  }

  box = @boxes[id]
  glyphs = text.char_list()
  if not 0 <= line < box.height or glyphs.size != box.width { panic("a line fits its box") }
  overwrite(edit @squares[box.y + line], box.x, glyphs)
  @stale.add(box.y + line)
}

fn overwrite(edit row: [Square], start: Int, glyphs: [Char]) {
  claim every x, was in old row {
    row[x] == Square {
      ..was,
      glyph: if start <= x < start + glyphs.size { glyphs[x - start] } else { was.glyph },
    }
  }

  for at, glyph in glyphs { row[start + at].glyph = glyph }
}

// Draws a piece of an arrow, or erases one with a space.
pub fn Canvas.put(edit self, x: Int, y: Int, glyph: Char) {
  claim identical(@boxes, old @boxes) and @glyph(x, y) == glyph
  claim every across: Int {
    every down: Int {
      (across == x and down == y) or @glyph(across, down) == (old self).glyph(across, down)
    }
  }

  // It's never over a box.
  claim every _, box in @boxes { not covers(box, x, y) }

  edit square = @squares[y][x]
  if square.is_in_box { panic("an arrow goes around the boxes") }
  square.glyph = glyph
  @stale.add(y)
}

// Returns the picture, without the blanks at its right and bottom.
pub fn Canvas.text(edit self) -> Text {
  claim identical(@boxes, old @boxes) and @squares == old @squares

  for y in @stale {
    row = @squares[y]
    edit line = @lines[y]
    line.clear()
    for square in row[..(row.find_last_where(square => square.glyph != ' ') else -1) + 1] {
      line.push_char(square.glyph)
    }
  }

  @stale.clear()
  var text = ""
  for line in @lines[..(@lines.find_last_where(line => not line.is_empty()) else -1) + 1] {
    text.add("{line}\n")
  }

  text
}

test "what's drawn stays until it's cleared" {
  var canvas = Canvas.new(6, 4)
  canvas.add_box(ObjectId(1), Rect { x: 1, y: 1, width: 1, height: 1 })
  canvas.add_box(ObjectId(2), Rect { x: 2, y: 1, width: 2, height: 1 })
  canvas.write(ObjectId(1), 0, "┌")
  canvas.write(ObjectId(2), 0, "ab")
  expect canvas.text() == "\n ┌ab\n"
  canvas.put(0, 0, '*')
  canvas.remove_box(ObjectId(2))
  expect canvas.text() == "*\n ┌\n"
}
