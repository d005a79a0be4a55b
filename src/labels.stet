// The short texts that are written in boxes. They're all ASCII, so a byte is a column.
import ./objects { Object }
import ./program { Program }
import ./scene { Row }

const longest = 40

// One very long name would push every other box off the screen, so its middle is left out.
fn shorten(text: Str) -> Text {
  if text.size <= longest { return text }
  "{text.first_bytes(longest / 2 - 1)}..{text.last_bytes(longest / 2 - 1)}"
}

pub fn title(example: Program, object: Object) -> Text {
  match object.role {
    :frame(function) => shorten(example.functions[function].name)
    :block(number) => "#{number} {shorten(block_type(example, object))}"
    :variable(_, _) | :nowhere => panic("only frames and blocks have boxes")
  }
}

fn block_type(example: Program, block: Object) -> Text {
  name = example.types.name(block.type_id)
  item_size = example.types.size(block.type_id)
  if block.size == item_size { return name }
  if block.size % item_size == 0 {
    return example.types.name(block.type_id, block.size / item_size)
  }

  "{name}, {block.size.with_noun("byte", "bytes")}"
}

// A row that's out of scope is blank, so its box needs no room for a range.
pub fn label(row: Row) -> Text {
  if row.item_count == 1 or not row.is_in_scope { return shorten(row.cell.label) }
  index = row.cell.index else panic("only an array's items are folded")
  shorten("{row.cell.label.trim_suffix("]")}..{index + row.item_count - 1}]")
}

expect shorten("a".repeat(40)).size == 40
expect shorten("start{"x".repeat(99)}[7]") == "startxxxxxxxxxxxxxx..xxxxxxxxxxxxxxxx[7]"
