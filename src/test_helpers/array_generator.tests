// Generates examples that write to arrays and point into them at random, which is what `--fold` has
// to follow.
import random

// $I is an index below 6, $J one below 12, $V a small value, and $A an array of 12 ints.
const statements: List<Text> = [
  `$A[$J] = $V;`,
  `$A[$J] = $V;`,
  `memset($A + $I, $V, 4 * $I);`,
  `memset($A, 0, 48);`,
  `memset($A, 1, 48);`,
  `memmove($A + $I, $A + $I, 24);`,
  `for (int i = $I; i < 6; i++) ((char *)$A)[4 * i] = 1;`,
  `p = $A + $J;`,
  `p = $A;`,
  `p = NULL;`,
  `t[$J] = $A + $J;`,
  `t[$J] = $A + 12;`,
  `t[$I] = t[$J];`,
  `t[$J] = NULL;`,
  `memset(t + $I, 0, 24);`,
  `p = (int *)(t + $J);`,
  `strcpy(r[$V].name + $I, "aaaa");`,
  `r[$V].link = $A + $J;`,
  `p = (int *)(r[$V].name + $J);`,
  `r[$V] = r[$V];`,
  `{ int b[12] = {$V, $V}; t[$J] = b + $J; b[$J] = 1; }`,
  `h = realloc(h, 48);`,
  `h = calloc(12, 4);`,
]

const arrays: List<Text> = ["a", "h", "m[0]", "m[1]"]

pub fn generate(seed: Int) -> Text {
  var rng = random.new(seed), source = """
    struct R \{ char name[12]; int *link; };
    int m[2][12], *t[12];
    int main() \{
      int a[12], *p, *h = malloc(48);
      struct R *r = calloc(2, sizeof *r);
    """
  for _ in 0..15 {
    for at, piece in statements[rng.below(statements.size)].split('$').list() {
      if at == 0 {
        source.add("\n{piece}")
        continue
      }

      source.add(match piece[0] {
        'A' => arrays[rng.below(arrays.size)]
        'I' => "{rng.below(6)}"
        'J' => "{rng.below(12)}"
        else => "{rng.below(2)}"
      })

      source.add(piece[1..])
    }
  }

  source + "\n}"
}
