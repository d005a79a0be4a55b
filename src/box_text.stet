// Spells out the lines of a box, and says how large a box has to be to hold them.
import ./labels
import ./layout { Rect }
import ./machine { address_text }
import ./scene { Reading, Row }
import ./wires { Direction }

// A box has a top and a bottom border, with a line for each row between them.
pub const borders = 2

pub fn row_count(box: Rect) -> Int { box.height - borders }

// Returns the width of a box that fits a title, with its corners and an address along the bottom.
pub fn title_width(text: Str) -> Int { max(text.size + 4, "+ LOST  0x0000 +".size) }

// Returns the width of a box that fits a row, with its walls and a column for the change mark.
pub fn row_width(row: Row) -> Int { labels.label(row).size + row.value_text().size + 5 }

pub fn top(width: Int, title: Str, is_lost: Bool) -> Text {
  border(width, "┌ {title} ", "┐", is_lost)
}

pub fn bottom(width: Int, address: Int, is_lost: Bool, is_new: Bool) -> Text {
  tag = if is_lost { " LOST " } else if is_new { " new " } else { "" }
  border(width, "└{tag}", " {address_text(address)} ┘", is_lost)
}

fn border(width: Int, left: Str, right: Str, is_lost: Bool) -> Text {
  dash = if is_lost { "╌" } else { "─" }
  "{left}{dash.repeat(width - left.char_count() - right.char_count())}{right}"
}

// `arrow` is the way that the row's arrow leaves the box, if it has one.
pub fn line(width: Int, row: Row, arrow: Direction?, is_lost: Bool, is_marked: Bool) -> Text {
  wall: Char = if is_lost { '╎' } else { '│' }
  sign = sign_for(row.reading, has_arrow: arrow is not none) else wall
  (left, right) = if arrow == :left { (sign, wall) } else { (wall, sign) }
  mark = if is_marked { "*" } else { " " }
  value = row.value_text()
  label: Text = if row.is_in_scope { labels.label(row) } else { "" }
  "{left}{mark}{label.pad_end(width - 4 - value.size)}{value} {right}"
}

// Returns what's drawn in the wall beside a pointer.
pub fn sign_for(reading: Reading, has_arrow: Bool) -> Char? {
  match reading {
    :arrow(_, _, _) => if has_arrow { '●' } else { '○' }
    :dangling(_, _) => '✗'
    :outside(_, _, _) | :wild(_) => '!'
    :out_of_scope | :unset | :partly_set(_) | :number(_) | :null => none
  }
}

expect top(16, "main", is_lost: false) == "┌ main ────────┐"
expect bottom(16, 0x1000, is_lost: false, is_new: true) == "└ new ─ 0x1000 ┘"
expect bottom(18, 0x1000, is_lost: true, is_new: true) == "└ LOST ╌╌ 0x1000 ┘"
