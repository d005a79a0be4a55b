// Tests how arrays' sizes and pointers to arrays are written.
import ./compiler/compiler
import ./runs { shown }

// Returns the line and the reason, or none if the program isn't refused.
fn refusal(source: Str) -> (Int, Text)? {
  _ = compiler.compile(source) catch e { return (e.line, e.message) }
  none
}

test "an array's size may be worked out" {
  source = """
    #define N 5
    int main(void) \{
      char s[N + 1] = "José";
      short a[2 * (N - 4)] = \{7, 8};
      char raw[sizeof(short) + 1] = \{1};
      return sizeof s + sizeof a + sizeof raw;
    }
    """
  expect shown(source, from: 4, to: 5, width: 120) == """
    Step 4, line 5: char raw[sizeof(short) + 1] = \{1};

    STACK               HEAP
    ┌ main ────────┐
    │ s[0]  74 'J' │
    │ s[1] 111 'o' │
    │ s[2] 115 's' │
    │ s[3]     -61 │
    │ s[4]     -87 │
    │ s[5]       0 │
    │ a[0]       7 │
    │ a[1]       8 │
    │*raw[0]     1 │
    │*raw[1]     0 │
    │*raw[2]     0 │
    └────── 0xffe8 ┘

    Step 5, line 6: return sizeof s + sizeof a + sizeof raw;

    STACK               HEAP

      main returns 13.
    """
}

test "a size that uses a variable's value is refused, with its line" {
  source = """
    int main(void) \{
      int n = 3;
      int a[1 + n];
      return 0;
    }
    """
  expect refusal(source)
    == (3, "expected a number, a defined name or `sizeof` in this size, but found `n`")
}
