// Whole runs of the command, each with its exact output and exit code.
import server/scenarios { CommandResult, run_command }
import ./main

const clear = "\u{1b}[H\u{1b}[2J"

const key = """
  Key:  * changed   ? no value yet   ●──► pointer   ✗ dangling   ! stray   LOST unreachable
  A branch in a line is two arrows merging. Lines that cross don't meet.
  """

// `source` is in the file example.c.
fn check(arguments: Str, source: Str, expected: CommandResult, input: Str = "") {
  scenarios.run(main.main, autostart: false, files: [("example.c", source)], () => {
    expect run_command(arguments, input) == expected
  })
}

test "a program on standard input that returns its local's address is stopped when it follows that"
    with scenarios {
  source = """
    int *answer(void) \{
      int n = 42;
      return &n;
    }
    int main(void) \{
      int *p = answer();
      return *p;
    }
    """
  stdout = """
    {key}

    Step 4, line 3: return &n;

    STACK               HEAP
    ┌ main ────────┐
    │ p          ? │
    └────── 0xfff4 ┘

      answer returns 0xffe8.

    Step 5, line 6: int *p = answer();

    STACK               HEAP
    ┌ main ────────┐
    │*p     0xffe8 ✗
    └────── 0xfff4 ┘

      ✗ `p` in main is dangling: it pointed to `n` in answer, which is out of scope.

    Step 6, line 7: return *p;

    STACK               HEAP
    ┌ main ────────┐
    │ p     0xffe8 ✗
    └────── 0xfff4 ┘

      ✗ `p` in main is dangling: it pointed to `n` in answer, which is out of scope.
      The program stops here: it follows a dangling pointer to `n` in answer, which is out of scope.


    """
  stderr = "memdraw: line 7: the program stops: it follows a dangling pointer to `n` in answer, which is out of scope\n"
  check(
    "--width 100 --from 4",
    source,
    CommandResult { exit_code: 1, stdout, stderr },
    input: source,
  )
}

test "--max-steps stops an endless loop" with scenarios {
  source = """
    int main(void) \{
      int *p;
      while (1) p = malloc(sizeof(int));
    }
    """
  stdout = """
    {key}

    Step 5, line 3: while (1)

    STACK                HEAP
    ┌ main ────────┐
    │ p     0x1000 ●───┐
    └────── 0xfff4 ┘   │
                       └►┌ #1 int ──────┐
                         │            ? │
                         └────── 0x1000 ┘

      The test is true.

    Step 6, line 3: p = malloc(sizeof(int));

    STACK                HEAP
    ┌ main ────────┐
    │*p     0x1008 ●───┐
    └────── 0xfff4 ┘   │
                       │ ┌ #1 int ╌╌╌╌╌╌┐
                       │ ╎            ? ╎
                       │ └ LOST  0x1000 ┘
                       │
                       │
                       └►┌ #2 int ──────┐
                         │            ? │
                         └ new ─ 0x1008 ┘

      Allocated block #2: 4 bytes at 0x1008.
      Lost block #1 (4 bytes): the program can't reach it to free it.


    """
  stderr = "memdraw: stopped after 6 steps; --max-steps allows more\n"
  check("--width 100 --max-steps 6 --from 5 example.c", source, CommandResult {
    exit_code: 1,
    stdout,
    stderr,
  })
}

test "--pause draws every step, even one that changes nothing" with scenarios {
  source = """
    int main(void) \{
      int n = 1;
      n = 1;
    }
    """
  stdout = """
    {clear}{key}

    Press Enter to go on.{clear}Step 1, line 1: int main(void)

    STACK               HEAP
    ┌ main ────────┐
    │              │
    └ new ─ 0xfff4 ┘

    Press Enter to go on.{clear}Step 2, line 2: int n = 1;

    STACK               HEAP
    ┌ main ────────┐
    │*n          1 │
    └────── 0xfff4 ┘

    Press Enter to go on.{clear}Step 3, line 3: n = 1;

    STACK               HEAP
    ┌ main ────────┐
    │ n          1 │
    └────── 0xfff4 ┘

      Nothing changes.

    Press Enter to go on.{clear}Step 4, line 4: }

    STACK               HEAP

      main returns 0.

    Press Enter to go on.
    """
  check("--width 100 --pause example.c", source, CommandResult { stdout }, input: "\n\n\n\n\n")
}

test "a ring that wraps is lost all at once" with scenarios {
  source = """
    typedef struct Node \{ int v; struct Node *next; } Node;
    int main(void) \{
      Node *a = calloc(1, sizeof(Node));
      a->next = calloc(1, sizeof(Node));
      a->next->next = calloc(1, sizeof(Node));
      a->next->next->next = a;
      a = NULL;
    }
    """
  stdout = """
    {key}
    Node is drawn as a list, along `next`.

    Step 5, line 6: a->next->next->next = a;

    STACK                HEAP
    ┌ main ────────┐
    │ a     0x1000 ●───┐
    └────── 0xfff4 ┘   │
                       ├►┌ #1 Node ─────┐   ┌►┌ #2 Node ─────┐
                       │ │ v          0 │   │ │ v          0 │
                       │ │ next  0x1008 ●───┘ │ next  0x1010 ●─┐
                       │ └────── 0x1000 ┘     └────── 0x1008 ┘ │
                       │                                       │
                       │                                       │
                       │                                       │
                       │ ┌ #3 Node ─────┐◄─────────────────────┘
                       │ │ v          0 │
                       └─●*next  0x1000 │
                         └────── 0x1010 ┘

    Step 6, line 7: a = NULL;

    STACK                HEAP
    ┌ main ────────┐
    │*a       NULL │
    └────── 0xfff4 ┘
                       ┌►┌ #1 Node ╌╌╌╌╌┐   ┌►┌ #2 Node ╌╌╌╌╌┐
                       │ ╎ v          0 ╎   │ ╎ v          0 ╎
                       │ ╎ next  0x1008 ●───┘ ╎ next  0x1010 ●─┐
                       │ └ LOST  0x1000 ┘     └ LOST  0x1008 ┘ │
                       │                                       │
                       │                                       │
                       │                                       │
                       │ ┌ #3 Node ╌╌╌╌╌┐◄─────────────────────┘
                       │ ╎ v          0 ╎
                       └─● next  0x1000 ╎
                         └ LOST  0x1010 ┘

      Lost block #1 (8 bytes): the program can't reach it to free it.
      Lost block #2 (8 bytes): the program can't reach it to free it.
      Lost block #3 (8 bytes): the program can't reach it to free it.


    """
  check("--width 70 --from 5 --to 6 example.c", source, CommandResult { stdout })
}

test "an arrow into a folded array follows its item" with scenarios {
  source = """
    struct Bag \{ int items[12]; int *count; };
    int main(void) \{
      struct Bag *bag = calloc(1, sizeof *bag);
      bag->count = calloc(1, sizeof(int));
      int *p = bag->items + 5;
      *p = 7;
      p += 6;
      bag->items[5] = 0;
      exit(0);
    }
    """
  stdout = """
    {key}

    Step 5, line 6: *p = 7;

    STACK                 HEAP
    ┌ main ────────┐
    │ bag   0x1000 ●────┐
    │ p     0x1014 ●───┐│
    └────── 0xfff0 ┘   │└►┌ #1 Bag ────────┐   ┌►┌ #2 int ──────┐
                       │  │ items[0..4]  0 │   │ │            0 │
                       └─►│*items[5]     7 │   │ └────── 0x1038 ┘
                          │ items[6..11] 0 │   │
                          │                │   │
                          │ count   0x1038 ●───┘
                          └──────── 0x1000 ┘

    Step 6, line 7: p += 6;

    STACK                 HEAP
    ┌ main ────────┐
    │ bag   0x1000 ●────┐
    │*p     0x102c ●───┐│
    └────── 0xfff0 ┘   │└►┌ #1 Bag ────────┐   ┌►┌ #2 int ──────┐
                       │  │ items[0..4]  0 │   │ │            0 │
                       │  │ items[5]     7 │   │ └────── 0x1038 ┘
                       │  │ items[6..10] 0 │   │
                       └─►│ items[11]    0 │   │
                          │ count   0x1038 ●───┘
                          └──────── 0x1000 ┘

    Step 7, line 8: bag->items[5] = 0;

    STACK                 HEAP
    ┌ main ────────┐
    │ bag   0x1000 ●────┐
    │ p     0x102c ●───┐│
    └────── 0xfff0 ┘   │└►┌ #1 Bag ────────┐   ┌►┌ #2 int ──────┐
                       │  │ items[0..4]  0 │   │ │            0 │
                       │  │*items[5]     0 │   │ └────── 0x1038 ┘
                       │  │ items[6..10] 0 │   │
                       └─►│ items[11]    0 │   │
                          │ count   0x1038 ●───┘
                          └──────── 0x1000 ┘


    """
  check("--width 100 --fold --from 5 --to 7 example.c", source, CommandResult { stdout })
}

test "each way to allocate gives NULL when the heap is full" with scenarios {
  source = """
    int main(void) \{
      char *all = calloc(1, 45056);
      char *a = malloc(1), *b = calloc(-1, -1), *c = realloc(NULL, 0);
      char *d = strdup("");
      d = realloc(all, 0);
      printf("%s", d);
    }
    """
  stdout = """
    {key}

    Step 3, line 3: char *a = malloc(1), *b = calloc(-1, -1), *c = realloc(NULL, 0);

    STACK                HEAP
    ┌ globals ─────┐
    │ string1[0] 0 │
    └────── 0x0100 ┘
    ┌ main ────────┐     ┌ #1 char[45056] ┐
    │ all   0x1000 ●────►│ [0..45055]   0 │
    │*a       NULL │     └──────── 0x1000 ┘
    │*b       NULL │
    │*c       NULL │
    │              │
    └────── 0xffe4 ┘

      There's no room for the block, so the result is NULL.
      There's no room for the block, so the result is NULL.
      There's no room for the block, so the result is NULL.

    Step 4, line 4: char *d = strdup("");

    STACK                HEAP
    ┌ globals ─────┐
    │ string1[0] 0 │
    └────── 0x0100 ┘
    ┌ main ────────┐     ┌ #1 char[45056] ┐
    │ all   0x1000 ●────►│ [0..45055]   0 │
    │ a       NULL │     └──────── 0x1000 ┘
    │ b       NULL │
    │ c       NULL │
    │*d       NULL │
    └────── 0xffe4 ┘

      There's no room for the block, so the result is NULL.

    Step 5, line 5: d = realloc(all, 0);

    STACK                HEAP
    ┌ globals ─────┐
    │ string1[0] 0 │
    └────── 0x0100 ┘
    ┌ main ────────┐
    │*all   0x1000 ✗
    │ a       NULL │
    │ b       NULL │
    │ c       NULL │
    │ d       NULL │
    └────── 0xffe4 ┘

      Freed block #1.
      ✗ `all` in main is dangling: it pointed to block #1, which was freed.

    Step 6, line 6: printf("%s", d);

    STACK                HEAP
    ┌ globals ─────┐
    │ string1[0] 0 │
    └────── 0x0100 ┘
    ┌ main ────────┐
    │ all   0x1000 ✗
    │ a       NULL │
    │ b       NULL │
    │ c       NULL │
    │ d       NULL │
    └────── 0xffe4 ┘

      ✗ `all` in main is dangling: it pointed to block #1, which was freed.
      The program stops here: it follows a NULL pointer.


    """
  stderr = "memdraw: line 6: the program stops: it follows a NULL pointer\n"
  check("--width 100 --fold --from 3 example.c", source, CommandResult {
    exit_code: 1,
    stdout,
    stderr,
  })
}

test "an arrow that has no room is named in a note" with scenarios {
  source = """
    int main(void) \{
      int *first_one = calloc(1, sizeof(int));
      int **where = &first_one;
      free(*where);
      free(first_one);
    }
    """
  stdout = """
    {key}

    Step 3, line 3: int **where = &first_one;

    STACK                   HEAP
    ┌ main ────────────┐
    │ first_one 0x1000 ●──┐
    │*where     0xfff0 ○  │
    └────────── 0xfff0 ┘  └►┌ #1 int ──────┐
                            │            0 │
                            └────── 0x1000 ┘

      ○ `where` in main points to `first_one` in main, but there's no room for the arrow.

    Step 4, line 4: free(*where);

    STACK                   HEAP
    ┌ main ────────────┐
    │*first_one 0x1000 ✗
    │ where     0xfff0 ○
    └────────── 0xfff0 ┘

      Freed block #1.
      ✗ `first_one` in main is dangling: it pointed to block #1, which was freed.
      ○ `where` in main points to `first_one` in main, but there's no room for the arrow.

    Step 5, line 5: free(first_one);

    STACK                   HEAP
    ┌ main ────────────┐
    │ first_one 0x1000 ✗
    │ where     0xfff0 ○
    └────────── 0xfff0 ┘

      ✗ `first_one` in main is dangling: it pointed to block #1, which was freed.
      ○ `where` in main points to `first_one` in main, but there's no room for the arrow.
      The program stops here: it frees block #1 a second time.


    """
  stderr = "memdraw: line 5: the program stops: it frees block #1 a second time\n"
  check("--width 40 --from 3 example.c", source, CommandResult { exit_code: 1, stdout, stderr })
}

test "--from past the end shows only the key" with scenarios {
  source = """
    int main(void) \{
      int n = 1;
      return n;
    }
    """
  stdout = """
    {key}


    """
  stderr = "memdraw: there's no step 4: the program ends at step 3\n"
  check("--from 4 example.c", source, CommandResult { exit_code: 2, stdout, stderr })
}
