// Checks that a char with no value can be copied, and can't be used.
import ./runs

test "a struct can be copied byte by byte, padding and all" {
  source = """
    struct Result \{ char grade; int mark; };
    void copy(char *to, char *from, int n) \{
      for (int i = 0; i < n; i++) to[i] = from[i];
    }
    int main(void) \{
      struct Result a, b;
      a.grade = 'A';
      a.mark = 91;
      copy((char *)&b, (char *)&a, sizeof a);
      printf("%c %d\\n", b.grade, b.mark);
      return 0;
    }
    """
  expect runs.shown(source, from: 33, to: 35) == """
    Step 33, line 4: }

        STACK                    HEAP
        ┌ main ─────────────┐
        │ a.grade    65 'A' │
        │ a.mark         91 │
        │ b.grade    65 'A' │
        │ b.mark         91 │
        └─────────── 0xffe8 ┘

      copy returns.

    Step 34, line 9: copy((char *)&b, (char *)&a, sizeof a);
      Nothing changes.

    Step 35, line 10: printf("%c %d\\n", b.grade, b.mark);
      Prints "A 91\\n".
    """
}

test "a char that's copied from one with no value loses its own" {
  source = """
    // Copying a byte with no value is fine. Using it is not.
    int main(void) \{
      char a[2];
      char b[2] = \{1, 2};
      b[1] = a[1];
      int n = b[1] + 1;
      return 0;
    }
    """
  expect runs.shown(source, from: 4) == """
    Step 4, line 5: b[1] = a[1];

    STACK               HEAP
    ┌ main ────────┐
    │ a[0]       ? │
    │ a[1]       ? │
    │ b[0]       1 │
    │*b[1]       ? │
    │              │
    └────── 0xffec ┘

    Step 5, line 6: int n = b[1] + 1;

    STACK               HEAP
    ┌ main ────────┐
    │ a[0]       ? │
    │ a[1]       ? │
    │ b[0]       1 │
    │ b[1]       ? │
    │*n          ? │
    └────── 0xffec ┘

      The program stops here: it reads a value that was never set, from `b` in main.
    """
}

test "using the value of such a copy stops the program, and writes nothing" {
  source = """
    int main(void) \{
      char from[2];
      char to[2] = \{1, 2};
      from[0] = 'A';
      for (int i = 0; (to[i] = from[i]); i++) \{}
      return 0;
    }
    """
  expect runs.shown(source, from: 8) == """
    Step 8, line 5: for (...; (to[i] = from[i]); ...)

    STACK                 HEAP
    ┌ main ──────────┐
    │ from[0] 65 'A' │
    │ from[1]      ? │
    │ to[0]   65 'A' │
    │ to[1]        2 │
    │ i            1 │
    └──────── 0xffec ┘

      The program stops here: it reads a value that was never set, from `from` in main.
    """
}
