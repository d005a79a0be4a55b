import ./test_helpers/runner

type Count = Int where 1 <= it <= 4

table Item    | declared: Str                      | title: Str {
  number      | "typedef short T0;"                | "short"
  pointer     | "typedef char *T0;"                | "char*"
  record      | "typedef struct \{ int x; } T0;"   | "T0"
  row_pointer | "typedef int R[7]; typedef R *T0;" | "int[7]*"
}

test "a block's title gives its dimensions in the order of its rows' indexes" (
  item: Item,
  outer: Count,
  inner: [Count; 2],
  is_nested: Bool,
) {
  var declarations = Text(item.declared), dimensions = inner[..if is_nested { 2 } else { 1 }]
  declarations.add("typedef T0 T{dimensions.map(count => "[{count}]").join("")};")
  page = runner.last_page(declarations, "T *p = calloc({outer}, sizeof(T));")

  // The block's last row has the greatest of each index, as in "[1][4]".
  last = page.lines().last_where(line => line.contains("│ [")) else panic("the block has rows")
  indexes = last.cut('[').1?.cut(' ').0 else panic("the row has a label")
  counts =
    indexes.split_in(ascii_set("[]")).filter_map(digits => digits.to_int()).map(index => index + 1)
  expect page.contains("┌ #1 {item.title}{counts.map(count => "[{count}]").join("")} ")
}
