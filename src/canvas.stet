// A grid of characters that lasts from step to step, so that only what changes is drawn again.
import ./layout { Rect }

pub type Canvas {
  width: Int,
  glyphs: List<Char>,
  lines: List<Text>,  // Each row as text, unless it's stale.
  stale: Set<Int> = Set(),
}

pub fn Canvas.new(width: Int, height: Int) -> Canvas {
  Canvas {
    width,
    glyphs: List.filled(width * height, Char(' ')),
    lines: List<Text>.filled(height, ""),
  }
}

pub fn Canvas.put(edit self, x: Int, y: Int, glyph: Char) {
  require 0 <= x < @width

  @glyphs[y * @width + x] = glyph
  @stale.add(y)
}

pub fn Canvas.write(edit self, x: Int, y: Int, text: Str) {
  require 0 <= x, x + text.char_count() <= @width

  var at = x
  for glyph in text.chars {
    @glyphs[y * @width + at] = glyph
    at += 1
  }

  @stale.add(y)
}

pub fn Canvas.clear(edit self, area: Rect) {
  for y in area.y..area.y + area.height {
    @glyphs[y * @width + area.x..y * @width + area.x + area.width].fill(' ')
    @stale.add(y)
  }
}

// Returns the picture, without the blanks at its right and bottom.
pub fn Canvas.text(edit self) -> Text {
  for y in @stale {
    row = @glyphs[y * @width..(y + 1) * @width]
    edit line = @lines[y]
    line.clear()
    for glyph in row[..(row.find_last_where(glyph => glyph != ' ') else -1) + 1] {
      line.push_char(glyph)
    }
  }

  @stale.clear()
  var text = ""
  for line in @lines[..(@lines.find_last_where(line => not line.is_empty()) else -1) + 1] {
    text.add("{line}\n")
  }

  text
}

test "what's drawn stays until it's cleared" {
  var canvas = Canvas.new(6, 4)
  canvas.write(1, 1, "┌ab")
  expect canvas.text() == "\n ┌ab\n"
  canvas.put(0, 0, '*')
  canvas.clear(Rect { x: 2, y: 1, width: 2, height: 1 })
  expect canvas.text() == "*\n ┌\n"
}
