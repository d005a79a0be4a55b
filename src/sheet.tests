// Examples of `--fold`.
import ./test_helpers/runner { shown }

test "a buffer's unused bytes take one row" {
  source = """
    int main(void) \{
      char line[80] = "Ada";
      return 0;
    }
    """
  expect shown(source, from: 2, to: 2, is_folded: true) == """
    Step 2, line 2: char line[80] = "Ada";

    STACK                  HEAP
    ┌ main ───────────┐
    │*line[0]  65 'A' │
    │*line[1] 100 'd' │
    │*line[2]  97 'a' │
    │*line[3..79]   0 │
    └───────── 0xffa8 ┘
    """
}

test "a folded block keeps its title, and an arrow ends at its first row" {
  source = """
    int main(void) \{
      int *counts = calloc(100, sizeof(int));
      counts = NULL;
      return 0;
    }
    """
  expect shown(source, from: 2, to: 3, is_folded: true) == """
    Step 2, line 2: int *counts = calloc(100, sizeof(int));

    STACK                 HEAP
    ┌ main ─────────┐
    │*counts 0x1000 ●───┐
    └─────── 0xfff4 ┘   │
                        │ ┌ #1 int[100] ─┐
                        └►│ [0..99]    0 │
                          └ new ─ 0x1000 ┘

      Allocated block #1: 400 bytes at 0x1000.

    Step 3, line 3: counts = NULL;

    STACK                 HEAP
    ┌ main ─────────┐
    │*counts   NULL │
    └─────── 0xfff4 ┘
                          ┌ #1 int[100] ╌┐
                          ╎ [0..99]    0 ╎
                          └ LOST  0x1000 ┘

      Lost block #1 (400 bytes): the program can't reach it to free it.
    """
}

test "a folded row is marked when its items change" {
  source = """
    int main(void) \{
      int a[50];
      memset(a, 255, sizeof a);
      return 0;
    }
    """
  expect shown(source, from: 2, to: 3, is_folded: true) == """
    Step 2, line 2: int a[50];

    STACK               HEAP
    ┌ main ────────┐
    │*a[0..49]   ? │
    └────── 0xff30 ┘

    Step 3, line 3: memset(a, 255, sizeof a);

    STACK               HEAP
    ┌ main ────────┐
    │*a[0..49]  -1 │
    └────── 0xff30 ┘
    """
}

test "a stretch has four or more items of one innermost array" {
  source = """
    int g[12] = \{7, 7, 7, 1, 1, 1, 1};
    int m[2][4];
    int a, b, c, d;
    int main(void) \{
      return 0;
    }
    """
  expect shown(source, to: 1, is_folded: true) == """
    Step 1, line 4: int main(void)

    STACK               HEAP
    ┌ globals ─────┐
    │ g[0]       7 │
    │ g[1]       7 │
    │ g[2]       7 │
    │ g[3..6]    1 │
    │ g[7..11]   0 │
    │ m[0][0..3] 0 │
    │ m[1][0..3] 0 │
    │ a          0 │
    │ b          0 │
    │ c          0 │
    │ d          0 │
    └ new ─ 0x0100 ┘
    ┌ main ────────┐
    └ new ─ 0xfff8 ┘
    """
}

test "NULL folds, and a pointer that holds an address doesn't" {
  source = """
    int x = 7;
    int *t[12] = \{&x, &x, &x, &x};
    int main(void) \{
      return 0;
    }
    """
  expect shown(source, to: 1, is_folded: true) == """
    Step 1, line 3: int main(void)

          STACK                HEAP
          ┌ globals ──────┐
        ┌►│ x           7 │
        ├─● t[0]   0x0100 │
        ├─● t[1]   0x0100 │
        ├─● t[2]   0x0100 │
        └─● t[3]   0x0100 │
          │ t[4..11] NULL │
          └ new ── 0x0100 ┘
          ┌ main ─────────┐
          └ new ── 0xfff8 ┘
    """
}

test "the arrays in structs fold, and the structs don't" {
  source = """
    typedef struct \{ char name[16]; int grade; } Pupil;
    Pupil p[2] = \{\{"Al", 90}};
    int main(void) \{
      p[1].grade = 85;
      return 0;
    }
    """
  expect shown(source, from: 2, to: 2, is_folded: true) == """
    Step 2, line 4: p[1].grade = 85;

    STACK                       HEAP
    ┌ globals ─────────────┐
    │ p[0].name[0]  65 'A' │
    │ p[0].name[1] 108 'l' │
    │ p[0].name[2..15]   0 │
    │ p[0].grade        90 │
    │ p[1].name[0..15]   0 │
    │*p[1].grade        85 │
    └────────────── 0x0100 ┘
    ┌ main ────────────────┐
    └────────────── 0xfff8 ┘
    """
}

test "a folded block is named in a fault as any other is" {
  source = """
    int main(void) \{
      char *s = malloc(32);
      return strlen(s);
    }
    """
  expect shown(source, from: 2, is_folded: true) == """
    Step 2, line 2: char *s = malloc(32);

    STACK                HEAP
    ┌ main ────────┐
    │*s     0x1000 ●───┐
    └────── 0xfff4 ┘   │
                       │ ┌ #1 char[32] ─┐
                       └►│ [0..31]    ? │
                         └ new ─ 0x1000 ┘

      Allocated block #1: 32 bytes at 0x1000.

    Step 3, line 3: return strlen(s);

    STACK                HEAP
    ┌ main ────────┐
    │ s     0x1000 ●───┐
    └────── 0xfff4 ┘   │
                       │ ┌ #1 char[32] ─┐
                       └►│ [0..31]    ? │
                         └────── 0x1000 ┘

      The program stops here: it reads a value that was never set, from block #1.
    """
}

test "a box keeps its size, and a variable its row, as a stretch splits and joins" {
  source = """
    int main(void) \{
      int a[20] = \{0}, n = 1;
      a[9] = 1;
      a[9] = 0;
      n = 2;
    }
    """
  expect shown(source, from: 3, to: 5, is_folded: true) == """
    Step 3, line 3: a[9] = 1;

    STACK               HEAP
    ┌ main ────────┐
    │ a[0..8]    0 │
    │*a[9]       1 │
    │ a[10..19]  0 │
    │ n          1 │
    └────── 0xffa4 ┘

    Step 4, line 4: a[9] = 0;

    STACK               HEAP
    ┌ main ────────┐
    │ a[0..8]    0 │
    │*a[9]       0 │
    │ a[10..19]  0 │
    │ n          1 │
    └────── 0xffa4 ┘

    Step 5, line 5: n = 2;

    STACK               HEAP
    ┌ main ────────┐
    │ a[0..19]   0 │
    │              │
    │              │
    │*n          2 │
    └────── 0xffa4 ┘
    """
}

test "an arrow into a stretch ends at its own item" {
  source = `int a[20], *p = a + 9; int main(void) {}`
  text = shown(source, to: 1, is_folded: true)
  expect ["│ a[0..8]    0 │", "┌►│ a[9]       0 │", "│ a[10..19]  0 │"].all(
    row => text.contains(row)
  )
}

test "each row of an array is marked as it leaves its scope" {
  source = `int main(void) { { char s[80] = "Al"; } }`
  expect shown(source, from: 3, to: 3, is_folded: true).count("│*             │") == 3
}

test "a note names a single item, though its row is folded" {
  source = """
    int main(void) \{
      int m[2][300];
      for (int i = 0; i < 300; i++) m[0][i] = i;
      int *p = m[0], **far = malloc(4);
      *far = m[1];
    }
    """
  text = shown(source, from: 905, is_folded: true)
  expect text.contains("│ m[1][0..299] ")
  expect text.contains("○ the value in block #1 points to `m[1][0]` in main, but")
}

test "a long name loses its middle, and keeps its range" {
  expect shown("int {"x".repeat(50)}[100]; int main(void) \{}", is_folded: true)
    .contains("x..xxxxxxxxxxxx[0..99] 0 │")
}
