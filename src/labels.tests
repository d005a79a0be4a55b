// Checks the titles of boxes.
import ./test_helpers/runner

type Count = Int where 1 <= it <= 4

table Item    | declared: Str                      | title: Str {
  number      | "typedef short T0;"                | "short"
  pointer     | "typedef char *T0;"                | "char*"
  record      | "typedef struct \{ int x; } T0;"   | "T0"
  row_pointer | "typedef int R[7]; typedef R *T0;" | "int[7]*"
}

test "a block's title gives its dimensions in the order of its rows' indexes" (
  item: Item,
  outer: Count,
  inner: [Count; 2],
  is_nested: Bool,
) {
  var declarations = Text(item.declared), dimensions = inner[..if is_nested { 2 } else { 1 }]
  declarations.add("typedef T0 T{dimensions.map(count => "[{count}]").join("")};")
  page = runner.last_page(declarations, "T *p = calloc({outer}, sizeof(T));")

  // The block's last row has the greatest of each index, as in "[1][4]".
  last = page.lines().last_where(line => line.contains("│ [")) else panic("the block has rows")
  indexes = last.cut('[').1?.cut(' ').0 else panic("the row has a label")
  counts =
    indexes.split_in(ascii_set("[]")).filter_map(digits => digits.to_int()).map(index => index + 1)
  expect page.contains("┌ #1 {item.title}{counts.map(count => "[{count}]").join("")} ")
}

test "a block of arrays has its own count first in its title" {
  source = """
    typedef int Row[5];
    typedef char Grid[3][4];
    int main(void) \{
      Row *m = calloc(2, sizeof(Row));
      Grid *g = calloc(2, sizeof(Grid));
      exit(0);
    }
    """
  expect runner.shown(source, from: 3, to: 3, is_folded: true) == """
    Step 3, line 5: Grid *g = calloc(2, sizeof(Grid));

    STACK                 HEAP
    ┌ main ────────┐
    │ m     0x1000 ●────┐
    │*g     0x1028 ●───┐│
    └────── 0xfff0 ┘   ││ ┌ #1 int[2][5] ┐
                       │└►│ [0][0..4]  0 │
                       │  │ [1][0..4]  0 │
                       │  └────── 0x1000 ┘
                       │
                       │
                       │  ┌ #2 char[2][3][4] ┐
                       └─►│ [0][0][0..3]   0 │
                          │ [0][1][0..3]   0 │
                          │ [0][2][0..3]   0 │
                          │ [1][0][0..3]   0 │
                          │ [1][1][0..3]   0 │
                          │ [1][2][0..3]   0 │
                          └ new ───── 0x1028 ┘

      Allocated block #2: 24 bytes at 0x1028.
    """
}
