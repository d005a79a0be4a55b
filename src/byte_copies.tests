// Checks that a char with no value can be copied, and can't be used.
import ./test_helpers/picture_reader
import ./test_helpers/runner

test "a struct can be copied byte by byte, padding and all" {
  source = """
    struct Result \{ char grade; int mark; };
    void copy(char *to, char *from, int n) \{
      for (int i = 0; i < n; i++) to[i] = from[i];
    }
    int main(void) \{
      struct Result a, b;
      a.grade = 'A';
      a.mark = 91;
      copy((char *)&b, (char *)&a, sizeof a);
      printf("%c %d\\n", b.grade, b.mark);
      return 0;
    }
    """
  expect runner.shown(source, from: 33, to: 35) == """
    Step 33, line 4: }

        STACK                    HEAP
        ┌ main ─────────────┐
        │ a.grade    65 'A' │
        │ a.mark         91 │
        │ b.grade    65 'A' │
        │ b.mark         91 │
        └─────────── 0xffe8 ┘

      copy returns.

    Step 34, line 9: copy((char *)&b, (char *)&a, sizeof a);
      Nothing changes.

    Step 35, line 10: printf("%c %d\\n", b.grade, b.mark);
      Prints "A 91\\n".
    """
}

test "a char that's copied from one with no value loses its own" {
  source = """
    // Copying a byte with no value is fine. Using it is not.
    int main(void) \{
      char a[2];
      char b[2] = \{1, 2};
      b[1] = a[1];
      int n = b[1] + 1;
      return 0;
    }
    """
  expect runner.shown(source, from: 4) == """
    Step 4, line 5: b[1] = a[1];

    STACK               HEAP
    ┌ main ────────┐
    │ a[0]       ? │
    │ a[1]       ? │
    │ b[0]       1 │
    │*b[1]       ? │
    │              │
    └────── 0xffec ┘

    Step 5, line 6: int n = b[1] + 1;

    STACK               HEAP
    ┌ main ────────┐
    │ a[0]       ? │
    │ a[1]       ? │
    │ b[0]       1 │
    │ b[1]       ? │
    │*n          ? │
    └────── 0xffec ┘

      The program stops here: it reads a value that was never set, from `b` in main.
    """
}

test "using the value of such a copy stops the program, and writes nothing" {
  source = """
    int main(void) \{
      char from[2];
      char to[2] = \{1, 2};
      from[0] = 'A';
      for (int i = 0; (to[i] = from[i]); i++) \{}
      return 0;
    }
    """
  expect runner.shown(source, from: 8) == """
    Step 8, line 5: for (...; (to[i] = from[i]); ...)

    STACK                 HEAP
    ┌ main ──────────┐
    │ from[0] 65 'A' │
    │ from[1]      ? │
    │ to[0]   65 'A' │
    │ to[1]        2 │
    │ i            1 │
    └──────── 0xffec ┘

      The program stops here: it reads a value that was never set, from `from` in main.
    """
}

// The ways to copy the char $F to $T with no use of its value.
table Way     | text: Str {
  statement   | `$T = $F;`
  bracketed   | `(($T) = ($F));`
  by_pointers | `p = &$T, q = &$F, *p++ = *q++, p = q = NULL;`
  comma       | `0, $T = $F;`
  voided      | `(void)($T = $F);`
  first       | `1 ? $T = $F : 0;`
  second      | `0 ? 0 : ($T = $F);`
  initializer | `char kept$N = $F, after$N = ($T = kept$N, 0);`
  item        | `char kept$N[] = {1, $F}, after$N = ($T = kept$N[1], 0);`
  field       | `Pair kept$N = {1, $F}, whole$N = kept$N; $T = whole$N.c;`
}

type ByteIndex = Int where 0 <= it < 4

test "however a char is copied, it has a value afterwards exactly if its source had one" (
  start: [i8?; 4],
  copies: [(Way, ByteIndex, ByteIndex); 6],
) {
  var body = "char a[4], *p = NULL, *q = NULL;", bytes = start
  for index, byte in start {
    if byte is some(value) { body.add(" a[{index}] = {value};") }
  }

  for number, (way, to, from) in copies {
    line = way.text.replace("$T", "a[{to}]").replace("$F", "a[{from}]").replace("$N", "{number}")
    body.add("\n{line}")
    bytes[to] = bytes[from]
  }

  source = "typedef struct \{ int n; char c; } Pair; int main() \{ {body} }"
  expect runner.fault(source) is none
  last = runner.run(source).pages.last_where(page => page.contains("┌ main"))
  boxes = picture_reader.read_page(last else "") else panic("main is drawn")
  expect boxes[0].rows[..4].map(row => copy row.value.cut(' ').0)
    == bytes.map(byte => byte.map(value => "{value}") else "?")
}

test "a for loop's clauses can copy a char that has no value" {
  expect runner.fault(`int main() { char a, b; int i = 0; for (b = a; !i++; b = a); }`) is none
}

test "any other use of a char that has no value stops the program" {
  value = each("c", "(d = c)", "(0, d = c)", "(1 ? d = c : 0)")
  statement = each(
    "n = $V;",
    "short s = $V;",
    "d = (char)$V;",
    "d = (0, $V);",
    "d = 1 ? $V : 0;",
    "d = +$V;",
    "d |= $V;",
    "if ($V);",
    "$V && 0;",
    "$V ? 0 : 0;",
    "accept($V);",
    "return $V;",
    `printf("%c", $V);`,
  )
  body = "char c, d = 0; int n; {statement.replace("$V", value)}"
  expect runner.fault("void accept(char c) \{} int main() \{ {body} }")
    == "it reads a value that was never set, from `c` in main"
}

test "only a copy from a char to a char is let off" {
  statement = each("c;", "d = d = c;", "d = n;", "m = n;")
  fault = runner.fault("int main() \{ char c, d; int m, n; {statement} }")
  expect (fault else "").starts_with("it reads a value that was never set")
}
