import random
import ./compiler/compiler
import ./test_helpers/picture_reader
import ./test_helpers/runner
import ./tokens

// Returns the notes of the last step before main returns, or of the step that goes wrong.
fn last_notes(body: Str) -> Text {
  last = runner.last_page("int *id(int *p) \{ return p; }", body)
  notes = last.lines().filter(line => line.starts_with("  ") and line.ends_with("."))
  notes.map(line => line.trim()).join(" ")
}

expect last_notes("free(malloc(1));") == "Allocated block #1: 1 byte at 0x1000. Freed block #1."

expect last_notes("int *p = malloc(8); p = NULL;")
  == "Lost block #1 (8 bytes): the program can't reach it to free it."

expect last_notes("malloc(99999);") == "There's no room for the block, so the result is NULL."
expect last_notes("int n = 1; n = 1;") == "Nothing changes."
expect last_notes("int n; *(char *)&n = 1;") == ""
expect last_notes("if (0);") == "The test is false."
expect last_notes("return !id(NULL);") == "id returns NULL."
expect last_notes(`printf("%c\n", 27);`) == "Prints \"\u{fffd}\\n\"."

expect last_notes("int *p; \{ int n; p = &n; }")
  == "✗ `p` in main is dangling: it pointed to `n` in main, which is out of scope."

expect last_notes("int a[2], *p = a + 2, *q = a - 1;")
  == "! `p` in main points just past the end of `a` in main. ! `q` in main points outside `a` in main."

expect last_notes("char *p = malloc(300); p += 299;")
  == "○ `p` in main points to `[299]` in block #1, but there's no room for the arrow."

expect last_notes("int *p = malloc(4); p[1] = 0;")
  == "The program stops here: it reaches outside block #1, which has 4 bytes."

expect last_notes("int n; n++;")
  == "The program stops here: it reads a value that was never set, from `n` in main."

expect last_notes("int n; free(&n);")
  == "The program stops here: it frees `n` in main, which isn't on the heap."

expect last_notes(`struct N { char name[256]; struct N *next; } *head = NULL; head = head->next;`)
  == "The program stops here: it follows a NULL pointer."

expect last_notes(`int *p; for (int i = 0; i < 4; i++) ((char *)&p)[i] = -1; *p = 1;`)
  .ends_with("The program stops here: it uses a wild pointer.")

test "the introduction names the lists and trees" {
  source = """
    struct L \{ struct L *next; }; struct T \{ struct T *kids[2]; }; struct P \{ int x; };
    int main() \{ struct L *l = malloc(4); struct T *t = malloc(8); struct P *p = malloc(4); }
    """
  expect runner.run(source).introduction.ends_with(
    "meet.\nL is drawn as a list, along `next`.\nT is drawn as a tree, along `kids[0]`, `kids[1]`.\n\n"
  )
}

const examples: [(Str, Str)] = embed "../examples/"

// These are the slips that students make, and most of them still compile.
const swaps: List<List<Text>> = [
  ["*", "&", "", "-", "!", "++"],
  ["0", "1", "2", "9", "300", "NULL", "2147483647", `"ab"`, "malloc(5)", "calloc(3, 8)"],
  ["int", "char", "short", "void", "int *", "char *", "void *"],
  ["<", ">", "==", "=", "+", "-", "+=", "&&", ",", "/", "<<"],
  [";", "; break;", "; continue;", "; return 0;", "; \{ int z; }", ""],
  ["next", "value", "prev", "name", "left", "right", "key", "first", "last"],
  ["head", "node", "link", "rest", "done", "tree", "root", "pupil", "old", "new", "size", "i", "p"],
  ["malloc", "free", "strlen", "strdup", "exit", "assert"],
  ["(", "( (void *)", "( (char *)", "( &", "( sizeof", "( 1 ? 0 :", ")", "[", "\{"],
]

fn damaged(seed: Int) -> Text {
  var rng = random.new(seed)
  var words =
    tokens.split(tokens.decode(examples[rng.below(examples.size)].1)).map(token => token.text)
  var left = 1 + rng.below(3)
  while left > 0 {
    at = rng.below(words.size)
    group = swaps.first_where(group => group.has(words[at])) else continue
    words[at] = group[rng.below(group.size)]
    left -= 1
  }

  words.join(" ")
}

test "a damaged example is refused or drawn, and never crashes the command" (seed: Int) {
  set_time_limit(120s)
  for variant in 0..8 {
    source = damaged(seed *% 8 +% variant)
    if runner.refusal(source) is not none { continue }
    for is_folded in [false, true] {
      run = runner.run(source, width: 80, max_steps: 150, is_folded: is_folded)
      if run.drawn_pages().last() is some(page) { _ = picture_reader.read_page(page) }
    }
  }
}

test "pointers that are swapped byte by byte, by way of an int, are still good" {
  body = """
    int *p = malloc(4), *q = malloc(4);
    char *x = (char *)&p, *y = (char *)&q;
    for (int i = 0; i < 4; i++) \{ int t = x[i]; x[i] = y[i]; y[i] = t; }
    free(q);
    q = NULL;
    free(p), p = NULL;
    """
  expect last_notes(body) == "Freed block #2."
}

// The ways to move a number, $N, with no arithmetic. It goes by way of the type $T.
table Passage | text: Str {
  cast        | `($T)$N`
  first       | `(1 ? $N : ($T)0)`
  second      | `(0 ? ($T)0 : $N)`
  comma       | `(0, $N)`
  assignment  | `(a.$T_part = $N)`
  struct_copy | `(a.$T_part = $N, b = a, b.$T_part)`
  call        | `pass_$T($N)`
}

type NumberType = char | short | int

// Copies a pointer, with this as each of its bytes, and then uses and frees its block by the copy.
fn copy_by(byte: Str) -> Text {
  passes = NumberType.all.map(kind => {
    `$T pass_$T($T n) { $T kept[] = {n}; return kept[0]; }`.replace("$T", kind.name)
  })

  """
    {passes.join(" ")}
    void copy(char *to, char *from) \{
      struct \{ char char_part; short short_part; int int_part; } a, b;
      for (int i = 0; i < 4; i++) to[i] = {byte};
    }
    int main() \{
      int *p = malloc(4), *q;
      copy((char *)&q, (char *)&p);
      p = NULL;
      *q = 7;
      free(q);
    }
    """
}

test "however a pointer's bytes travel, the copy is good" (way: [(Passage, NumberType); 4]) {
  var byte = "from[i]"
  for (passage, kind) in way {
    byte = passage.text.replace("$T", kind.name).replace("$N", byte)
  }

  all = runner.run(copy_by(byte)).pages
  expect all[all.size - 2].contains("✗ `q` in main is dangling: it pointed to block #1,")
  expect all.all(page => not page.contains("Lost block"))
}

test "a number that's cast or worked out from a pointer doesn't keep its block" {
  number = each("(int)p", "(char)p", "*(char *)&p + 1", "!p", "p - p")
  expect last_notes("int *p = malloc(8), n = {number}; p = NULL;")
    == "Lost block #1 (8 bytes): the program can't reach it to free it."
}

// The ways to follow `p` to the byte that's `n` past it.
table Access | text: Str {
  read_item  | `return p[n];`
  write_item | `*(n + p) = 1;`
  kept       | `char *q = p + n; return *q;`
  passed     | `return *(char *)id((int *)(p + n));`
  moved      | `p += n; p -= n; p += n; printf("%s", p);`
  field      | `struct { char name[999]; int age; } *r = (void *)(p + n); r->age = 1;`
  copied     | `struct { int x, y; } *r = (void *)(p + n), s = *r;`
}

test "NULL is blamed however far it's moved" (access: Access, n: i16) {
  expect last_notes("char *p = NULL; int n = {n}; {access.text}")
    .ends_with("The program stops here: it follows a NULL pointer.")
}

test "an overwritten pointer is blamed whatever its address" (access: Access, n: i16, bits: i16) {
  // One that comes to exactly 0 can't be told from NULL.
  if bits == 0 or Int(bits) + n == 0 or Int(bits) + n == -1000 { return }
  expect last_notes("char *p; *(int *)&p = {bits}; int n = {n}; {access.text}")
    .ends_with("The program stops here: it uses a wild pointer.")
}

expect last_notes("int *p = NULL; free(p += 100);")
  == "! `p` in main points to nothing: it was made from NULL. The program stops here: it frees an address that was made from NULL, which isn't on the heap."

// These bytes come to 0, though each is from a pointer that was moved away from it.
expect last_notes("char *p = NULL, *q = p + 256; p++; *(char *)&p = *(char *)&q;")
  == "! `p` in main points to nothing: it was made from NULL. ! `q` in main points to nothing: it was made from NULL."

test "NULL may be moved, so long as it isn't followed" (n: i16) {
  expect last_notes("""
    char *p = NULL, *q = p + {n};
    int n = q - p, address = (int)&p[n];
    q -= n;
    free(q);
    printf("%d %d %d", n, address, q == NULL);
    """)
    == "Prints \"{n} {n} 1\"."
}

type ByteIndex = Int where 0 <= it < 12

// Each line writes one byte of a struct that begins with no values.
test "a row is marked exactly when one of its bytes changes" (writes: [(ByteIndex, i8); 10]) {
  start = each("struct S s; char *c = (char *)&s;", "char *c = (char *)(struct S *)malloc(12);")
  statements = writes.map(((index, byte)) => "c[{index}] = {byte};").join(" ")
  all = runner.run(
    "struct S \{ int n; short a, b; int *p; }; int main() \{ {start} {statements} }"
  ).pages
  var bytes = Map<Int, i8>()
  for at, page in all.last_items(writes.size + 1)[..writes.size] {
    (index, byte) = writes[at]
    is_change = bytes.get(index) != byte
    bytes[index] = byte
    expect page.contains("Nothing changes.") == not is_change
    boxes = picture_reader.read_page(page) else continue
    rows = boxes.flat_map(box => box.rows.filter(row => row.is_marked))
    expect rows.map(row => row.label.trim_prefix("s.")) == [field_at(index)]
  }
}

table field_at(index: Int) -> Str {
  0..=3 => "n"
  4..=5 => "a"
  6..=7 => "b"
  else  => "p"
}

// Counts the searches for paths in a folded run that shows no picture.
fn hidden_searches(source: Str) -> Int {
  example = compiler.compile(source)
  settings = Settings { width: 120, max_steps: 10_000, from: 10_001, is_folded: true }
  var lesson = Lesson.new(example, settings)
  expect lesson.play(settings, _ => {}) is :too_short(_)
  lesson.diagram.search_count()
}

// Each splits and joins the stretches of `s`, which has $N items, over and over.
table Sweep | text: Str {
  forward   | `for (int j = 0; j < $N; j++) s[j] = 0;`
  backward  | `for (int j = $N - 1; j >= 0; j--) s[j] = 0;`
  distinct  | `for (int j = 0; j < $N; j++) s[j] = j;`
}

type PupilCount = Int where 2 <= it <= 6

test "until a picture is shown, moving the same arrows more often takes no more searches" (
  count: PupilCount,
  sweep: Sweep,
  is_on_heap: Bool,
) {
  set_time_limit(120s)
  source = """
    struct Pupil \{ char name[$N]; int *marks; };
    int main() \{
      struct Pupil {if is_on_heap { "*all = malloc({count} * sizeof *all)" } else { "all[{count}]" }};
      for (int i = 0; i < {count}; i++) all[i].marks = malloc(4);
      for (int i = 0; i < {count}; i++) {sweep.text.replace("s[", "all[i].name[")}
    }
    """
  expect hidden_searches(source.replace("$N", "40")) <= hidden_searches(source.replace("$N", "20"))
}
