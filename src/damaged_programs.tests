// Puts a student's slips into the examples, and checks that the command copes.
import random
import ./test_helpers/picture_reader
import ./test_helpers/runner
import ./tokens

const examples: [(Str, Str)] = embed "../examples/"

// These are the slips that students make, and most of them still compile.
const swaps: List<List<Text>> = [
  ["*", "&", "", "-", "!", "++"],
  ["0", "1", "2", "9", "300", "NULL", "2147483647", `"ab"`, "malloc(5)", "calloc(3, 8)"],
  ["int", "char", "short", "void", "int *", "char *", "void *"],
  ["<", ">", "==", "=", "+", "-", "+=", "&&", ",", "/", "<<"],
  [";", "; break;", "; continue;", "; return 0;", "; \{ int z; }", ""],
  ["next", "value", "prev", "name", "left", "right", "key", "first", "last"],
  ["head", "node", "link", "rest", "done", "tree", "root", "pupil", "old", "new", "size", "i", "p"],
  ["malloc", "free", "strlen", "strdup", "exit", "assert"],
  ["(", "( (void *)", "( (char *)", "( &", "( sizeof", "( 1 ? 0 :", ")", "[", "\{"],
]

fn damaged(seed: Int) -> Text {
  var rng = random.new(seed)
  var words =
    tokens.split(tokens.decode(examples[rng.below(examples.size)].1)).map(token => token.text)
  var left = 1 + rng.below(3)
  while left > 0 {
    at = rng.below(words.size)
    group = swaps.first_where(group => group.has(words[at])) else continue
    words[at] = group[rng.below(group.size)]
    left -= 1
  }

  words.join(" ")
}

test "a damaged example is refused or drawn, and never crashes the command" (seed: Int) {
  set_time_limit(120s)
  for variant in 0..8 {
    source = damaged(seed *% 8 +% variant)
    if runner.refusal(source) is not none { continue }
    for is_folded in [false, true] {
      run = runner.run(source, width: 80, max_steps: 150, is_folded: is_folded)
      if run.drawn_pages().last() is some(page) { _ = picture_reader.read_page(page) }
    }
  }
}
