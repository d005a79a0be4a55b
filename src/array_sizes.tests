// Checks how an array's size is worked out.
import random
import ./test_helpers/runner { refusal, shown }

test "an array's size may be worked out" {
  source = """
    #define N 5
    int main(void) \{
      char s[N + 1] = "José";
      short a[2 * (N - 4)] = \{7, 8};
      char raw[sizeof(short) + 1] = \{1};
      return sizeof s + sizeof a + sizeof raw;
    }
    """
  expect shown(source, from: 4, to: 5) == """
    Step 4, line 5: char raw[sizeof(short) + 1] = \{1};

    STACK               HEAP
    ┌ main ────────┐
    │ s[0]  74 'J' │
    │ s[1] 111 'o' │
    │ s[2] 115 's' │
    │ s[3]     -61 │
    │ s[4]     -87 │
    │ s[5]       0 │
    │ a[0]       7 │
    │ a[1]       8 │
    │*raw[0]     1 │
    │*raw[1]     0 │
    │*raw[2]     0 │
    └────── 0xffe8 ┘

    Step 5, line 6: return sizeof s + sizeof a + sizeof raw;

    STACK               HEAP

      main returns 13.
    """
}

test "a size that uses a variable's value is refused, with its line" {
  source = """
    int main(void) \{
      int n = 3;
      int a[1 + n];
      return 0;
    }
    """
  expect refusal(source)
    == (3, "expected a number, a defined name or `sizeof` in this size, but found `n`")
}

const terms: List<Text> = [
  "0", "1", "2", "7", "'a'", "N", "LOW", "2147483647", "sizeof(short)", "sizeof n",
  "sizeof(m[n++])",
]

fn arithmetic(edit rng: random.Rng, depth: Int) -> Text {
  if depth == 0 { return terms[rng.below(terms.size)] }
  left = arithmetic(edit rng, rng.below(depth))
  match rng.below(8) {
    0 => "({left})"
    1 => "{["-", "+"][rng.below(2)]} {left}"
    else => {
      symbol = ["+", "-", "*", "/", "%"][rng.below(5)]
      both = "{left} {symbol} {arithmetic(edit rng, depth - 1)}"
      if rng.below(2) == 0 { both } else { "({both})" }
    }
  }
}

// Returns what main returns, or none if the program goes wrong.
fn returned(source: Str) -> Int? {
  (_, rest) = shown(source).cut_text("main returns ")
  (try rest).cut('.').0.to_int()
}

// Each has an array of $S chars on its second line.
const sized_arrays: List<Text> = [
  "\ntypedef char T[$S]; int main() \{ return sizeof(T); }",
  "typedef char T[\n$S][1]; int main() \{ return sizeof(T); }",
  "struct R \{\nchar a[1][$S]; }; int main() \{ return sizeof(struct R); }",
  "int f(\nchar a[][$S]) \{ return sizeof *a; } int main() \{ return f(NULL); }",
]

test "a size is what the machine would work out, and is refused unless that's positive" (
  seed: Int,
) {
  set_time_limit(120s)
  var rng = random.new(seed)
  opening = "#define N 5\n#define LOW -3\nint n, m[2][3];"
  size = arithmetic(edit rng, 3)
  value = returned("{opening} int main() \{ return {size}; }")
  for text in sized_arrays {
    source = opening + text.replace("$S", size)
    if value is some(count) and 0 < count <= 0x10000 {
      expect returned(source) == count
    } else {
      expect refusal(source)?.0 == 4
    }
  }
}

fn size_refusal(size: Str) -> Text? { refusal("int n; char a[{size}];")?.1 }

expect size_refusal("2 - 2") == "an array's size has to be positive, but this is 0"
expect size_refusal("1 % 0") == "this size divides by zero"
expect size_refusal("65536 * 65536 / 65536") == "this size overflows an int"
expect size_refusal("1 + 0 * n")?.ends_with("but found `n`") == true
expect size_refusal("1 << 2") == "expected `]`, but found `<<`"

test "a size can't nest without end" {
  expect size_refusal(each("(", "- ", "sizeof ").repeat(5000)) == "this is nested too deeply"
}

test "a parameter's size may ask for that of an earlier one, but not for its value" {
  source =
    `char n; int f(short n, char a[][$S]) { return sizeof *a; } int main() { return f(1, NULL); }`
  expect returned(source.replace("$S", "sizeof n")) == 2
  expect refusal(source.replace("$S", "n")) is not none
}
