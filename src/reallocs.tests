// Checks `realloc`.
import ./test_helpers/runner

test "a block that grows has moved, and a pointer to the old one dangles" {
  source = """
    int main(void) \{
      int *a = malloc(2 * sizeof(int));
      a[0] = 7;
      int *first = a;
      a = realloc(a, 3 * sizeof(int));
      return *first;
    }
    """
  expect runner.shown(source, from: 5) == """
    Step 5, line 5: a = realloc(a, 3 * sizeof(int));

    STACK                 HEAP
    ┌ main ────────┐
    │*a     0x1008 ●────┐
    │*first 0x1000 ✗    │
    └────── 0xfff0 ┘    │ ┌ #2 int[3] ───┐
                        └►│ [0]        7 │
                          │ [1]        ? │
                          │ [2]        ? │
                          └ new ─ 0x1008 ┘

      Allocated block #2: 12 bytes at 0x1008.
      Freed block #1.
      ✗ `first` in main is dangling: it pointed to block #1, which was freed.

    Step 6, line 6: return *first;

    STACK                 HEAP
    ┌ main ────────┐
    │ a     0x1008 ●────┐
    │ first 0x1000 ✗    │
    └────── 0xfff0 ┘    │ ┌ #2 int[3] ───┐
                        └►│ [0]        7 │
                          │ [1]        ? │
                          │ [2]        ? │
                          └────── 0x1008 ┘

      ✗ `first` in main is dangling: it pointed to block #1, which was freed.
      The program stops here: it follows a dangling pointer to block #1, which was freed.
    """
}

test "realloc can allocate, free, find no room, or refuse its pointer" {
  source = """
    int main(void) \{
      int *a = realloc(NULL, 4);
      int *b = calloc(1, 4);
      b = realloc(b, 0);
      a = realloc(a, 60000);
      int *c = realloc(&a, 8);
    }
    """
  expect runner.shown(source, from: 4) == """
    Step 4, line 4: b = realloc(b, 0);

    STACK                 HEAP
    ┌ main ────────┐
    │ a     0x1000 ●────┐
    │*b       NULL │    │
    │              │    └►┌ #1 int ──────┐
    └────── 0xffec ┘      │            ? │
                          └────── 0x1000 ┘

      Freed block #2.

    Step 5, line 5: a = realloc(a, 60000);

    STACK                 HEAP
    ┌ main ────────┐
    │*a       NULL │
    │ b       NULL │
    │              │      ┌ #1 int ╌╌╌╌╌╌┐
    └────── 0xffec ┘      ╎            ? ╎
                          └ LOST  0x1000 ┘

      There's no room for the block, so the result is NULL.
      Lost block #1 (4 bytes): the program can't reach it to free it.

    Step 6, line 6: int *c = realloc(&a, 8);

    STACK                 HEAP
    ┌ main ────────┐
    │ a       NULL │
    │ b       NULL │
    │*c          ? │      ┌ #1 int ╌╌╌╌╌╌┐
    └────── 0xffec ┘      ╎            ? ╎
                          └ LOST  0x1000 ┘

      The program stops here: it frees `a` in main, which isn't on the heap.
    """
}

test "a block that shrinks keeps its type, and loses what the rest led to" {
  source = """
    int main(void) \{
      int **t = calloc(3, sizeof *t);
      for (int i = 0; i < 3; i++) t[i] = calloc(1, sizeof(int));
      free(t[1]);
      void *u;
      u = realloc(t, 2 * sizeof *t);
    }
    """
  expect runner.shown(source, from: 17, to: 17) == """
    Step 17, line 6: u = realloc(t, 2 * sizeof *t);

    STACK                HEAP
    ┌ main ────────┐
    │*t     0x1000 ✗
    │              │
    │*u     0x1018 ●───┐                      ┌►┌ #2 int ──────┐
    └────── 0xffec ┘   │                      │ │            0 │
                       │                      │ └────── 0x1010 ┘
                       │                      │
                       │                      │
                       │                      │
                       │                      │
                       │                      │
                       │                      │
                       │                      │
                       │                      │ ┌ #4 int ╌╌╌╌╌╌┐
                       │                      │ ╎            0 ╎
                       │                      │ └ LOST  0x1020 ┘
                       │                      │
                       │                      │
                       └►┌ #5 int*[2] ──┐     │
                         │ [0]   0x1010 ●─────┘
                         │ [1]   0x1018 ✗
                         └ new ─ 0x1018 ┘

      Allocated block #5: 8 bytes at 0x1018.
      Freed block #1.
      Lost block #4 (4 bytes): the program can't reach it to free it.
      ✗ `t` in main is dangling: it pointed to block #1, which was freed.
      ✗ `[1]` in block #5 is dangling: it pointed to block #3, which was freed.
    """
}

fn last_page(body: Str) -> Text {
  runner.last_page("struct S \{ char name[4]; void *link; };", body)
}

test "a pointer to the old block dangles, even inside the new one" {
  page = last_page("struct S *s = malloc(8); s->link = s; s = realloc(s, {each(8, 9)}); malloc(8);")
  expect page.contains("link` in block #2 is dangling: it pointed to block #1, which was freed.")
}

test "a pointer that free refuses stops realloc for the same reason, at any size" {
  (pointer, size) = (each("freed", "p + 1", "&p", `"a"`, "wild", "none + 1"), each(-1, 0, 4, 99999))
  start = """
    int main() \{
      char *p = malloc(4), *freed = malloc(4), *none = NULL, *wild;
      free(freed);
      *(int *)&wild = (int)p;
    """
  reason = runner.fault("{start} free({pointer}); }")
  expect reason is not none and runner.fault("{start} realloc({pointer}, {size}); }") == reason
}

test "with no room beside the old block, or a negative size, it's left as it was" {
  page = last_page("int *p = calloc(1, 4), *q = realloc(p, {each(-1, 45049)});")
  expect page.contains("│*q       NULL │") and page.contains("│            0 │")
  expect page.trim().ends_with("There's no room for the block, so the result is NULL.")
  expect not page.contains("Freed")
}

test "realloc of NULL is malloc" {
  start = "void *all = malloc({each(8, 45056)}); int *p"
  size = each(-1, 0, 8)
  expect last_page("{start} = realloc(NULL, {size});").cut('\n').1
    == last_page("{start} = malloc({size});").cut('\n').1
}

test "a pointer from an array at the start of a block moves all of it" {
  page = last_page("struct S *s = calloc(1, 8); s = realloc(s->name, 8); s->link = s->link;")
  expect page.contains("Nothing changes.")
}

test "a block that's made and moved in one step is noted, and never drawn" {
  page = last_page(`char *s = realloc(realloc(strdup("a"), 9), 1);`)
  expect page.count("┌ #") == 1 and page.contains("┌ #3 char ") and page.contains(" 97 'a' │")
  expect page.count("Allocated") == 3 and page.count("Freed") == 2 and not page.contains("Lost")
}
