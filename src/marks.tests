// Checks which rows are marked as changed.
import ./test_helpers/picture_reader
import ./test_helpers/runner

type ByteIndex = Int where 0 <= it < 12

// Each line writes one byte of a struct that begins with no values.
test "a row is marked exactly when one of its bytes changes" (writes: [(ByteIndex, i8); 10]) {
  start = each("struct S s; char *c = (char *)&s;", "char *c = (char *)(struct S *)malloc(12);")
  statements = writes.map(((index, byte)) => "c[{index}] = {byte};").join(" ")
  all = runner.run(
    "struct S \{ int n; short a, b; int *p; }; int main() \{ {start} {statements} }"
  ).pages
  var bytes = Map<Int, i8>()
  for at, page in all.last_items(writes.size + 1)[..writes.size] {
    (index, byte) = writes[at]
    is_change = bytes.get(index) != byte
    bytes[index] = byte
    expect page.contains("Nothing changes.") == not is_change
    boxes = picture_reader.read_page(page) else continue
    rows = boxes.flat_map(box => box.rows.filter(row => row.is_marked))
    expect rows.map(row => row.label.trim_prefix("s.")) == [field_at(index)]
  }
}

table field_at(index: Int) -> Str {
  0..=3 => "n"
  4..=5 => "a"
  6..=7 => "b"
  else  => "p"
}
