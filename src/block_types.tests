// Checks which type each block is drawn with.
import ./test_helpers/cast_generator { Kind }
import ./test_helpers/picture_reader
import ./test_helpers/runner { Run }

// Returns what `--from step --to step` prints after the key.
fn shown_at(source: Str, step: Int) -> Text { runner.shown(source, step, step) }

const helper = """
  typedef struct Node \{ int value; struct Node *next; } Node;
  void *xmalloc(int size) \{
    void *p = malloc(size);
    if (!p) printf("out of memory\\n");
    return p;
  }
  """

fn reuse_example(result: Str) -> Text {
  """
    {helper}
    int main(void) \{
      Node *head = xmalloc(sizeof(Node));
      head->value = 1;
      head->next = xmalloc(sizeof(Node));
      free(head->next);
      Node *other = xmalloc(sizeof(Node));
      return {result};
    }
    """
}

test "a field dangles in a block that came from a helper" {
  expect shown_at(reuse_example("0"), 18) == """
    Node is drawn as a list, along `next`.

    Step 18, line 12: Node *other = xmalloc(sizeof(Node));

    STACK                 HEAP
    ┌ main ────────┐
    │ head  0x1000 ●────┐
    │*other 0x1008 ●───┐│
    └────── 0xfff0 ┘   │└►┌ #1 Node ─────┐
                       │  │ value      1 │
                       │  │ next  0x1008 ✗
                       │  └────── 0x1000 ┘
                       │
                       │
                       └─►┌ #3 Node ─────┐
                          │ value      ? │
                          │ next       ? │
                          └────── 0x1008 ┘

      ✗ `next` in block #1 is dangling: it pointed to block #2, which was freed.
    """
}

test "a block has its type from the step that allocates it" {
  expect shown_at(reuse_example("0"), 3) == """
    Node is drawn as a list, along `next`.

    Step 3, line 3: void *p = malloc(size);

    STACK                 HEAP
    ┌ main ────────┐
    │ head       ? │
    │              │
    └────── 0xfff0 ┘    ┌►┌ #1 Node ─────┐
    ┌ xmalloc ─────┐    │ │ value      ? │
    │ size       8 │    │ │ next       ? │
    │*p     0x1000 ●────┘ └ new ─ 0x1000 ┘
    └────── 0xffe0 ┘

      Allocated block #1: 8 bytes at 0x1000.
    """
}

test "following a field that dangles in a helper's block stops the program" {
  expect shown_at(reuse_example("head->next->value"), 19) == """
    Node is drawn as a list, along `next`.

    Step 19, line 13: return head->next->value;

    STACK                 HEAP
    ┌ main ────────┐
    │ head  0x1000 ●────┐
    │ other 0x1008 ●───┐│
    └────── 0xfff0 ┘   │└►┌ #1 Node ─────┐
                       │  │ value      1 │
                       │  │ next  0x1008 ✗
                       │  └────── 0x1000 ┘
                       │
                       │
                       └─►┌ #3 Node ─────┐
                          │ value      ? │
                          │ next       ? │
                          └────── 0x1008 ┘

      ✗ `next` in block #1 is dangling: it pointed to block #2, which was freed.
      The program stops here: it follows a dangling pointer to block #2, which was freed.
    """
}

test "one helper serves several types" {
  source = """
    {helper}
    int main(void) \{
      Node *head = xmalloc(sizeof(Node));
      head->next = xmalloc(sizeof(Node));
      int *marks = xmalloc(3 * sizeof(int));
      marks[1] = 300;
      head = NULL;
      return 0;
    }
    """
  expect shown_at(source, 18) == """
    Node is drawn as a list, along `next`.

    Step 18, line 12: head = NULL;

    STACK                 HEAP
    ┌ main ────────┐
    │*head    NULL │
    │ marks 0x1010 ●───┐
    └────── 0xfff0 ┘   │  ┌ #1 Node ╌╌╌╌╌┐   ┌►┌ #2 Node ╌╌╌╌╌┐
                       │  ╎ value      ? ╎   │ ╎ value      ? ╎
                       │  ╎ next  0x1008 ●───┘ ╎ next       ? ╎
                       │  └ LOST  0x1000 ┘     └ LOST  0x1008 ┘
                       │
                       │
                       │  ┌ #3 int[3] ───┐
                       └─►│ [0]        ? │
                          │ [1]      300 │
                          │ [2]        ? │
                          └────── 0x1010 ┘

      Lost block #1 (8 bytes): the program can't reach it to free it.
      Lost block #2 (8 bytes): the program can't reach it to free it.
    """
}

test "a cast in a later step gives a type, and a block with none is bytes" {
  source = """
    int main(void) \{
      void *data = malloc(4);
      void *spare = malloc(2);
      *(int *)data = 300;
      return 0;
    }
    """
  expect shown_at(source, 4) == """
    Step 4, line 4: *(int *)data = 300;

    STACK                 HEAP
    ┌ main ────────┐
    │ data  0x1000 ●────┐
    │ spare 0x1008 ●───┐│
    └────── 0xfff0 ┘   │└►┌ #1 int ──────┐
                       │  │*         300 │
                       │  └────── 0x1000 ┘
                       │
                       │
                       └─►┌ #2 char[2] ──┐
                          │ [0]        ? │
                          │ [1]        ? │
                          └────── 0x1008 ┘
    """
}

test "a block that's used as two types keeps the first" {
  source = """
    typedef struct Node \{ int value; struct Node *next; } Node;
    int main(void) \{
      void *raw = malloc(8);
      int *pair = raw;
      Node *node = raw;
      node->value = 300;
      return 0;
    }
    """
  expect shown_at(source, 5) == """
    Step 5, line 6: node->value = 300;

    STACK                  HEAP
    ┌ main ────────┐
    │ raw   0x1000 ●─────┐
    │ pair  0x1000 ●────┐│
    │ node  0x1000 ●────┤└►┌ #1 int[2] ───┐
    └────── 0xffec ┘    └─►│*[0]      300 │
                           │ [1]        ? │
                           └────── 0x1000 ┘
    """
}

test "converting a dangling pointer gives no block a type" {
  source = """
    int main(void) \{
      void *first = malloc(4);
      free(first);
      void *second = malloc(4);
      int *stale = first;
      return 0;
    }
    """
  expect shown_at(source, 5) == """
    Step 5, line 5: int *stale = first;

    STACK                 HEAP
    ┌ main ─────────┐
    │ first  0x1000 ✗
    │ second 0x1000 ●───┐
    │*stale  0x1000 ✗   └►┌ #2 char[4] ──┐
    └─────── 0xffec ┘     │ [0]        ? │
                          │ [1]        ? │
                          │ [2]        ? │
                          │ [3]        ? │
                          └────── 0x1000 ┘

      ✗ `first` in main is dangling: it pointed to block #1, which was freed.
      ✗ `stale` in main is dangling: it pointed to block #1, which was freed.
    """
}

// Returns each block's type, as it's first drawn.
fn titles(source: Str) -> Text {
  run = runner.run("typedef struct Node \{ int value; struct Node *next; } Node; {source}")
  expect run.ending == :finished
  var found = List<Text>()
  for page in run.pages {
    while page.cut_text("┌ #{found.size + 1} ").1 is some(rest) { found.push(rest.cut(' ').0) }
  }

  found.join(" ")
}

expect titles(`void *get() { return malloc(8); } Node *g = get(); int main() {}`) == "Node"
expect titles(`int main() { void *v = malloc(0); int *p = v; }`) == "int[0]"
expect titles(`int main() { void *v = malloc(8); free(v); Node *n = v; }`) == "char[8]"
expect titles(`int main() { void *v = malloc(8); (int)v; (Node *)v; }`) == "Node"
expect titles(`struct S *f() { return malloc(4); } struct S { int x; }; int main() { f(); }`) == "S"
expect titles(`int main() { struct Hidden *h = malloc(8); (Node *)h; }`) == "char[8]"

// A block from `realloc` has the old one's type, if that had one.
expect titles(`int main() { int *p = malloc(4); void *v = realloc(p, 8); v = realloc(v, 12); }`)
  == "int int[2] int[3]"

expect titles(`int main() { int *p = malloc(4); short *s = realloc(p, 8); }`) == "int int[2]"

expect titles(`int main() { void *v = malloc(4); int *p = realloc(v, 8); p = v; }`)
  == "char[4] int[2]"

expect titles(`int main() { int *p = (int *)strdup("abc"); p = realloc(p, 8); }`)
  == "char[4] char[8]"

expect titles(`int main() { int *p = malloc(0); void *v = realloc(p, 4); }`) == "int[0] int"

expect titles(`int main() { int *p = malloc(4); realloc(p, -1); void *v = malloc(4); }`)
  == "int char[4]"

test "a field dangles in a block that a helper passed back through a `void **`" {
  source = """
    typedef struct Node \{ int value; struct Node *next; } Node;
    void get(void **out) \{ *out = malloc(sizeof(Node)); }
    int main() \{
      Node *head;
      get((void **)&head);
      get((void **)&head->next);
      free(head->next);
    }
    """
  expect shown_at(source, 11).contains("✗ `next` in block #1 is dangling")
}

test "a conversion that the run stops short of gives no type" {
  run = runner.run(`int main() { void *v = malloc(4); for (;;); (int *)v; }`, max_steps: 5)
  expect run.ending == :out_of_steps
  expect run.pages.any(page => page.contains("#1 char[4]"))
}

test "a block has one type for life, and its fields dangle, however it's converted" (seed: Int) {
  set_time_limit(120s)
  script = cast_generator.generate(seed, 24)
  Run { pages: shown, ending, .. } = runner.run(script.source, draws_every_step: true)
  expect ending == :finished
  kinds = script.worlds[script.worlds.size - 1].blocks.map(block => block.kind else Kind.bytes)
  for index, kind in kinds {
    title = "┌ #{index + 1} "
    for page in shown {
      expect page.count(title) == page.count("{title}{kind.title} ")
    }
  }

  for at, world in script.worlds {
    page = shown.last_where(page => page.contains(", line {cast_generator.first_line + at}: "))
      else panic("each line has a step")
    boxes = picture_reader.read_page(page) else panic("each step has a picture")
    for index, block in world.blocks {
      if block.is_freed { continue }
      box = boxes.first_where(box => box.name == "#{index + 1}") else panic("a block isn't drawn")
      dangles = block.link > 0 and not world.is_alive(block.link)
      marked = box.rows.filter(row => row.sign == '✗').map(row => row.label).join(" ")
      expect marked == if dangles { kinds[index].link_label else "" } else { "" }
    }
  }
}

test "each picture is just as if every cast were written at its allocation" (seed: Int) {
  set_time_limit(120s)
  script = cast_generator.generate(seed, 24)
  shown = runner.run(script.source, draws_every_step: true)
  twin = runner.run(script.twin, draws_every_step: true)
  expect shown.ending == :finished and twin.ending == :finished
  expect shown.introduction == twin.introduction and shown.pages.size == twin.pages.size
  for index, page in shown.pages {
    // The first line quotes the source.
    expect page.cut('\n').1 == twin.pages[index].cut('\n').1
  }
}
