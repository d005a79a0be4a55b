// Checks when a pointer's bytes still lead to its block, and when they're only numbers.
import ./test_helpers/runner { last_notes }

test "pointers that are swapped byte by byte, by way of an int, are still good" {
  body = """
    int *p = malloc(4), *q = malloc(4);
    char *x = (char *)&p, *y = (char *)&q;
    for (int i = 0; i < 4; i++) \{ int t = x[i]; x[i] = y[i]; y[i] = t; }
    free(q);
    q = NULL;
    free(p), p = NULL;
    """
  expect last_notes(body) == "Freed block #2."
}

// The ways to move a number, $N, with no arithmetic. It goes by way of the type $T.
table Passage | text: Str {
  cast        | `($T)$N`
  first       | `(1 ? $N : ($T)0)`
  second      | `(0 ? ($T)0 : $N)`
  comma       | `(0, $N)`
  assignment  | `(a.$T_part = $N)`
  struct_copy | `(a.$T_part = $N, b = a, b.$T_part)`
  call        | `pass_$T($N)`
}

type NumberType = char | short | int

// Copies a pointer, with this as each of its bytes, and then uses and frees its block by the copy.
fn copy_by(byte: Str) -> Text {
  passes = NumberType.all.map(kind => {
    `$T pass_$T($T n) { $T kept[] = {n}; return kept[0]; }`.replace("$T", kind.name)
  })

  """
    {passes.join(" ")}
    void copy(char *to, char *from) \{
      struct \{ char char_part; short short_part; int int_part; } a, b;
      for (int i = 0; i < 4; i++) to[i] = {byte};
    }
    int main() \{
      int *p = malloc(4), *q;
      copy((char *)&q, (char *)&p);
      p = NULL;
      *q = 7;
      free(q);
    }
    """
}

test "however a pointer's bytes travel, the copy is good" (way: [(Passage, NumberType); 4]) {
  var byte = "from[i]"
  for (passage, kind) in way {
    byte = passage.text.replace("$T", kind.name).replace("$N", byte)
  }

  all = runner.run(copy_by(byte)).pages
  expect all[all.size - 2].contains("✗ `q` in main is dangling: it pointed to block #1,")
  expect all.all(page => not page.contains("Lost block"))
}

test "a number that's cast or worked out from a pointer doesn't keep its block" {
  number = each("(int)p", "(char)p", "*(char *)&p + 1", "!p", "p - p")
  expect last_notes("int *p = malloc(8), n = {number}; p = NULL;")
    == "Lost block #1 (8 bytes): the program can't reach it to free it."
}
