// Checks that a pointer to an array works wherever a type is written.
import ./test_helpers/runner { refusal, shown }

test "a pointer to an array may be a variable, a parameter or a cast" {
  source = """
    // Pointers to rows
    void set(int (*r)[3]) \{ (*r)[2] = 9; }
    int main(void) \{
      int m[2][3] = \{\{1, 2, 3}, \{4, 5, 6}};
      int (*row)[3] = m;
      row = (int (*)[3])m + 1;
      set(row);
      return sizeof *row + m[1][2];
    }
    """
  expect shown(source, from: 3, to: 9) == """
    Step 3, line 5: int (*row)[3] = m;

        STACK               HEAP
        ┌ main ────────┐
      ┌►│ m[0][0]    1 │
      │ │ m[0][1]    2 │
      │ │ m[0][2]    3 │
      │ │ m[1][0]    4 │
      │ │ m[1][1]    5 │
      │ │ m[1][2]    6 │
      └─●*row   0xffdc │
        └────── 0xffdc ┘

    Step 4, line 6: row = (int (*)[3])m + 1;

        STACK               HEAP
        ┌ main ────────┐
        │ m[0][0]    1 │
        │ m[0][1]    2 │
        │ m[0][2]    3 │
      ┌►│ m[1][0]    4 │
      │ │ m[1][1]    5 │
      │ │ m[1][2]    6 │
      └─●*row   0xffe8 │
        └────── 0xffdc ┘

    Step 5, line 2: void set(int (*r)[3])

        STACK               HEAP
        ┌ main ────────┐
        │ m[0][0]    1 │
        │ m[0][1]    2 │
        │ m[0][2]    3 │
      ┌►│ m[1][0]    4 │
      │ │ m[1][1]    5 │
      │ │ m[1][2]    6 │
      ├─● row   0xffe8 │
      │ └────── 0xffdc ┘
      │ ┌ set ─────────┐
      └─● r     0xffe8 │
        └ new ─ 0xffd0 ┘

      Called from line 7.

    Step 6, line 2: (*r)[2] = 9;

        STACK               HEAP
        ┌ main ────────┐
        │ m[0][0]    1 │
        │ m[0][1]    2 │
        │ m[0][2]    3 │
      ┌►│ m[1][0]    4 │
      │ │ m[1][1]    5 │
      │ │*m[1][2]    9 │
      ├─● row   0xffe8 │
      │ └────── 0xffdc ┘
      │ ┌ set ─────────┐
      └─● r     0xffe8 │
        └────── 0xffd0 ┘

    Step 7, line 2: }

        STACK               HEAP
        ┌ main ────────┐
        │ m[0][0]    1 │
        │ m[0][1]    2 │
        │ m[0][2]    3 │
      ┌►│ m[1][0]    4 │
      │ │ m[1][1]    5 │
      │ │ m[1][2]    9 │
      └─● row   0xffe8 │
        └────── 0xffdc ┘

      set returns.

    Step 8, line 7: set(row);
      Nothing changes.

    Step 9, line 8: return sizeof *row + m[1][2];

        STACK               HEAP

      main returns 21.
    """
}

table Layer | text: Str {
  pointer   | "*$"
  fixed     | "*const $"
  pair      | "$[2]"
  triple    | "$[1 + 2]"
}

// Writes what C would around a name, which may be empty. The layer that's nearest to it comes
// first.
fn declarator(layers: [Layer], name: Str) -> Text {
  var text = Text(name)
  for layer in layers {
    if layer is :pair | :triple and text.starts_with("*") { text = "({text})" }
    text = layer.text.replace("$", text)
  }

  text
}

// Each `$` is the declarator of the type T around `inside`. Only that very type fits what's beside
// it.
table Place | inside: Str | text: Str {
  local     | "x"         | `int main() { short n, $, m; T *same = &x; short *other = &m; }`
  global    | "x"         | `short $; int main() { T *same = &x; }`
  open      | "*x[]"      | `int main() { short $ = {NULL, NULL}; T **same = x; assert(sizeof x == 8); }`
  field     | "x"         | `struct R { short $; } r; int main() { T *same = &r.x; }`
  alias     | "U"         | `typedef short $; int main() { U x; T *same = &x; }`
  parameter | "x"         | `void f(T); void f(short $) {} int main() {}`
  prototype | ""          | `void f(int, int, short $); void f(int a, int b, T x) {} int main() {}`
  result    | "*f(int n)" | `T *f(int); short $; static short $ { return NULL; } int main() { f(1); }`
  cast      | "*"         | `int main() { T *same = (short $)malloc(1); }`
  size      | ""          | `int main() { assert(sizeof(short $) == sizeof(T)); }`
}

test "a type that's written out is the one that typedefs make, wherever it's written" (
  layers: [Layer; 4],
) {
  set_time_limit(120s)
  for depth in 1..=layers.size {
    var typedefs = "typedef short T{depth};"
    for at in reverse 0..depth {
      typedefs.add("typedef T{at + 1} {layers[at].text.replace("$", "T{at}")};")
    }

    for place in Place.all {
      program = place.text.replace("$", declarator(layers[..depth], place.inside))
      expect runner.fault("{typedefs} typedef T0 T; {program}") is none
    }
  }
}

test "parentheses make no type that a typedef couldn't" {
  (source, reason) = each(
    ("int (*p)[];", "this needs a type whose size is known, and isn't zero"),
    ("int n = sizeof(int[]);", "this needs a type whose size is known, and isn't zero"),
    ("int m[2][] = \{\{1}};", "this needs a type whose size is known, and isn't zero"),
    ("void (*p)[2];", "this needs a type whose size is known, and isn't zero"),
    ("int (*f)(int);", "a pointer to a function isn't part of this machine's C"),
    ("int f(void)[2];", "a function can only return a number, a pointer or void"),
    ("int f(void)[];", "a function can only return a number, a pointer or void"),
    ("int m[2], *p = (int[2])m;", "`int*` can't be cast to `int[2]`"),
    ("int m[2][3], (*p)[2] = m;", "expected `int[2]*`, but this is `int[3]*`"),
    ("int {"(*".repeat(5000)}", "this is nested too deeply"),
  )
  expect refusal(source) == (1, reason)
}
