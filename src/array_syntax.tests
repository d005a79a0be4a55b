// Tests how arrays' sizes and pointers to arrays are written.
import random
import ./test_helpers/runner { refusal, shown }

test "an array's size may be worked out" {
  source = """
    #define N 5
    int main(void) \{
      char s[N + 1] = "José";
      short a[2 * (N - 4)] = \{7, 8};
      char raw[sizeof(short) + 1] = \{1};
      return sizeof s + sizeof a + sizeof raw;
    }
    """
  expect shown(source, from: 4, to: 5) == """
    Step 4, line 5: char raw[sizeof(short) + 1] = \{1};

    STACK               HEAP
    ┌ main ────────┐
    │ s[0]  74 'J' │
    │ s[1] 111 'o' │
    │ s[2] 115 's' │
    │ s[3]     -61 │
    │ s[4]     -87 │
    │ s[5]       0 │
    │ a[0]       7 │
    │ a[1]       8 │
    │*raw[0]     1 │
    │*raw[1]     0 │
    │*raw[2]     0 │
    └────── 0xffe8 ┘

    Step 5, line 6: return sizeof s + sizeof a + sizeof raw;

    STACK               HEAP

      main returns 13.
    """
}

test "a size that uses a variable's value is refused, with its line" {
  source = """
    int main(void) \{
      int n = 3;
      int a[1 + n];
      return 0;
    }
    """
  expect refusal(source)
    == (3, "expected a number, a defined name or `sizeof` in this size, but found `n`")
}

const terms: List<Text> = [
  "0", "1", "2", "7", "'a'", "N", "LOW", "2147483647", "sizeof(short)", "sizeof n",
  "sizeof(m[n++])",
]

fn arithmetic(edit rng: random.Rng, depth: Int) -> Text {
  if depth == 0 { return terms[rng.below(terms.size)] }
  left = arithmetic(edit rng, rng.below(depth))
  match rng.below(8) {
    0 => "({left})"
    1 => "{["-", "+"][rng.below(2)]} {left}"
    else => {
      symbol = ["+", "-", "*", "/", "%"][rng.below(5)]
      both = "{left} {symbol} {arithmetic(edit rng, depth - 1)}"
      if rng.below(2) == 0 { both } else { "({both})" }
    }
  }
}

// Returns what main returns, or none if the program goes wrong.
fn returned(source: Str) -> Int? {
  (_, rest) = shown(source).cut_text("main returns ")
  (try rest).cut('.').0.to_int()
}

// Each has an array of $S chars on its second line.
const sized_arrays: List<Text> = [
  "\ntypedef char T[$S]; int main() \{ return sizeof(T); }",
  "typedef char T[\n$S][1]; int main() \{ return sizeof(T); }",
  "struct R \{\nchar a[1][$S]; }; int main() \{ return sizeof(struct R); }",
  "int f(\nchar a[][$S]) \{ return sizeof *a; } int main() \{ return f(NULL); }",
]

test "a size is what the machine would work out, and is refused unless that's positive" (
  seed: Int,
) {
  set_time_limit(120s)
  var rng = random.new(seed)
  opening = "#define N 5\n#define LOW -3\nint n, m[2][3];"
  size = arithmetic(edit rng, 3)
  value = returned("{opening} int main() \{ return {size}; }")
  for text in sized_arrays {
    source = opening + text.replace("$S", size)
    if value is some(count) and 0 < count <= 0x10000 {
      expect returned(source) == count
    } else {
      expect refusal(source)?.0 == 4
    }
  }
}

fn size_refusal(size: Str) -> Text? { refusal("int n; char a[{size}];")?.1 }

expect size_refusal("2 - 2") == "an array's size has to be positive, but this is 0"
expect size_refusal("1 % 0") == "this size divides by zero"
expect size_refusal("65536 * 65536 / 65536") == "this size overflows an int"
expect size_refusal("1 + 0 * n")?.ends_with("but found `n`") == true
expect size_refusal("1 << 2") == "expected `]`, but found `<<`"

test "a size can't nest without end" {
  expect size_refusal(each("(", "- ", "sizeof ").repeat(5000)) == "this is nested too deeply"
}

test "a parameter's size may ask for that of an earlier one, but not for its value" {
  source =
    `char n; int f(short n, char a[][$S]) { return sizeof *a; } int main() { return f(1, NULL); }`
  expect returned(source.replace("$S", "sizeof n")) == 2
  expect refusal(source.replace("$S", "n")) is not none
}

test "a pointer to an array may be a variable, a parameter or a cast" {
  source = """
    // Pointers to rows
    void set(int (*r)[3]) \{ (*r)[2] = 9; }
    int main(void) \{
      int m[2][3] = \{\{1, 2, 3}, \{4, 5, 6}};
      int (*row)[3] = m;
      row = (int (*)[3])m + 1;
      set(row);
      return sizeof *row + m[1][2];
    }
    """
  expect shown(source, from: 3, to: 9) == """
    Step 3, line 5: int (*row)[3] = m;

        STACK               HEAP
        ┌ main ────────┐
      ┌►│ m[0][0]    1 │
      │ │ m[0][1]    2 │
      │ │ m[0][2]    3 │
      │ │ m[1][0]    4 │
      │ │ m[1][1]    5 │
      │ │ m[1][2]    6 │
      └─●*row   0xffdc │
        └────── 0xffdc ┘

    Step 4, line 6: row = (int (*)[3])m + 1;

        STACK               HEAP
        ┌ main ────────┐
        │ m[0][0]    1 │
        │ m[0][1]    2 │
        │ m[0][2]    3 │
      ┌►│ m[1][0]    4 │
      │ │ m[1][1]    5 │
      │ │ m[1][2]    6 │
      └─●*row   0xffe8 │
        └────── 0xffdc ┘

    Step 5, line 2: void set(int (*r)[3])

        STACK               HEAP
        ┌ main ────────┐
        │ m[0][0]    1 │
        │ m[0][1]    2 │
        │ m[0][2]    3 │
      ┌►│ m[1][0]    4 │
      │ │ m[1][1]    5 │
      │ │ m[1][2]    6 │
      ├─● row   0xffe8 │
      │ └────── 0xffdc ┘
      │ ┌ set ─────────┐
      └─● r     0xffe8 │
        └ new ─ 0xffd0 ┘

      Called from line 7.

    Step 6, line 2: (*r)[2] = 9;

        STACK               HEAP
        ┌ main ────────┐
        │ m[0][0]    1 │
        │ m[0][1]    2 │
        │ m[0][2]    3 │
      ┌►│ m[1][0]    4 │
      │ │ m[1][1]    5 │
      │ │*m[1][2]    9 │
      ├─● row   0xffe8 │
      │ └────── 0xffdc ┘
      │ ┌ set ─────────┐
      └─● r     0xffe8 │
        └────── 0xffd0 ┘

    Step 7, line 2: }

        STACK               HEAP
        ┌ main ────────┐
        │ m[0][0]    1 │
        │ m[0][1]    2 │
        │ m[0][2]    3 │
      ┌►│ m[1][0]    4 │
      │ │ m[1][1]    5 │
      │ │ m[1][2]    9 │
      └─● row   0xffe8 │
        └────── 0xffdc ┘

      set returns.

    Step 8, line 7: set(row);
      Nothing changes.

    Step 9, line 8: return sizeof *row + m[1][2];

        STACK               HEAP

      main returns 21.
    """
}

table Layer | text: Str {
  pointer   | "*$"
  fixed     | "*const $"
  pair      | "$[2]"
  triple    | "$[1 + 2]"
}

// Writes what C would around a name, which may be empty. The layer that's nearest to it comes
// first.
fn declarator(layers: [Layer], name: Str) -> Text {
  var text = Text(name)
  for layer in layers {
    if layer is :pair | :triple and text.starts_with("*") { text = "({text})" }
    text = layer.text.replace("$", text)
  }

  text
}

// Each `$` is the declarator of the type T around `inside`. Only that very type fits what's beside
// it.
table Place | inside: Str | text: Str {
  local     | "x"         | `int main() { short n, $, m; T *same = &x; short *other = &m; }`
  global    | "x"         | `short $; int main() { T *same = &x; }`
  open      | "*x[]"      | `int main() { short $ = {NULL, NULL}; T **same = x; assert(sizeof x == 8); }`
  field     | "x"         | `struct R { short $; } r; int main() { T *same = &r.x; }`
  alias     | "U"         | `typedef short $; int main() { U x; T *same = &x; }`
  parameter | "x"         | `void f(T); void f(short $) {} int main() {}`
  prototype | ""          | `void f(int, int, short $); void f(int a, int b, T x) {} int main() {}`
  result    | "*f(int n)" | `T *f(int); short $; static short $ { return NULL; } int main() { f(1); }`
  cast      | "*"         | `int main() { T *same = (short $)malloc(1); }`
  size      | ""          | `int main() { assert(sizeof(short $) == sizeof(T)); }`
}

test "a type that's written out is the one that typedefs make, wherever it's written" (
  layers: [Layer; 4],
) {
  set_time_limit(120s)
  for depth in 1..=layers.size {
    var typedefs = "typedef short T{depth};"
    for at in reverse 0..depth {
      typedefs.add("typedef T{at + 1} {layers[at].text.replace("$", "T{at}")};")
    }

    for place in Place.all {
      program = place.text.replace("$", declarator(layers[..depth], place.inside))
      expect runner.fault("{typedefs} typedef T0 T; {program}") is none
    }
  }
}

test "parentheses make no type that a typedef couldn't" {
  (source, reason) = each(
    ("int (*p)[];", "this needs a type whose size is known, and isn't zero"),
    ("int n = sizeof(int[]);", "this needs a type whose size is known, and isn't zero"),
    ("int m[2][] = \{\{1}};", "this needs a type whose size is known, and isn't zero"),
    ("void (*p)[2];", "this needs a type whose size is known, and isn't zero"),
    ("int (*f)(int);", "a pointer to a function isn't part of this machine's C"),
    ("int f(void)[2];", "a function can only return a number, a pointer or void"),
    ("int f(void)[];", "a function can only return a number, a pointer or void"),
    ("int m[2], *p = (int[2])m;", "`int*` can't be cast to `int[2]`"),
    ("int m[2][3], (*p)[2] = m;", "expected `int[2]*`, but this is `int[3]*`"),
    ("int {"(*".repeat(5000)}", "this is nested too deeply"),
  )
  expect refusal(source) == (1, reason)
}
