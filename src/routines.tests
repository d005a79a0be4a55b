import ./test_helpers/runner

test "memcpy copies pointers, and bytes that have no value" {
  source = """
    struct Cell \{ char tag; int *to; int spare; };
    int main(void) \{
      struct Cell a, b = \{ 0, NULL, 5 };
      a.tag = 'x', a.to = calloc(1, sizeof(int));
      memcpy(&b, &a, sizeof a);
      free(a.to);
    }
    """
  expect runner.shown(source, from: 4, to: 5) == """
    Step 4, line 5: memcpy(&b, &a, sizeof a);

    STACK                  HEAP
    ┌ main ─────────┐
    │ a.tag 120 'x' │
    │ a.to   0x1000 ●────┐
    │ a.spare     ? │    ├►┌ #1 int ──────┐
    │*b.tag 120 'x' │    │ │            0 │
    │*b.to   0x1000 ●────┘ └────── 0x1000 ┘
    │*b.spare     ? │
    └─────── 0xffe0 ┘

    Step 5, line 6: free(a.to);

    STACK                  HEAP
    ┌ main ─────────┐
    │ a.tag 120 'x' │
    │*a.to   0x1000 ✗
    │ a.spare     ? │
    │ b.tag 120 'x' │
    │*b.to   0x1000 ✗
    │ b.spare     ? │
    └─────── 0xffe0 ┘

      Freed block #1.
      ✗ `a.to` in main is dangling: it pointed to block #1, which was freed.
      ✗ `b.to` in main is dangling: it pointed to block #1, which was freed.
    """
}

test "memmove may overlap, and memcpy may not" {
  source = """
    int main(void) \{
      int a[3] = \{ 1, 2, 3 };
      memmove(a + 1, a, 2 * sizeof(int));
      memcpy(a, a + 2, sizeof(int));
      memcpy(a, a + 1, 2 * sizeof(int));
    }
    """
  expect runner.shown(source, from: 3) == """
    Step 3, line 3: memmove(a + 1, a, 2 * sizeof(int));

    STACK               HEAP
    ┌ main ────────┐
    │ a[0]       1 │
    │*a[1]       1 │
    │*a[2]       2 │
    └────── 0xffec ┘

    Step 4, line 4: memcpy(a, a + 2, sizeof(int));

    STACK               HEAP
    ┌ main ────────┐
    │*a[0]       2 │
    │ a[1]       1 │
    │ a[2]       2 │
    └────── 0xffec ┘

    Step 5, line 5: memcpy(a, a + 1, 2 * sizeof(int));

    STACK               HEAP
    ┌ main ────────┐
    │ a[0]       2 │
    │ a[1]       1 │
    │ a[2]       2 │
    └────── 0xffec ┘

      The program stops here: it copies between places that overlap.
    """
}

fn last_page(body: Str) -> Text {
  runner.last_page("struct S \{ char name[4]; int age; };", body)
}

// Returns why a call stops the program. It may name any of these pointers.
fn reason(call: Str) -> Text {
  source = """
    struct \{ char name[4]; int age; } s = \{"Anna", 0};
    int main() \{
      char word[6] = "ab", blank[4], *freed = malloc(4), *wild;
      free(freed);
      *(int *)&wild = 4096;
      {call};
    }
    """
  runner.fault(source) else "it runs"
}

test reason {
  "memcpy(NULL, freed, -1)"     => "its count is negative"
  "memmove(word, word, -1)"     => "its count is negative"
  "memset(NULL, 0, -1)"         => "its count is negative"
  "memcpy(NULL, freed, 0)"      => "it runs"
  "memmove(wild, word + 99, 0)" => "it runs"
  `memset("ab", 0, 0)`          => "it runs"
  "memcpy(NULL, freed, 1)"      => "it follows a dangling pointer to block #1, which was freed"
  "memmove(NULL, wild, 1)"      => "it uses a wild pointer"
  "memcpy(NULL, word, 1)"       => "it follows a NULL pointer"
  "memcpy(word + 1, word, 6)"   => "it reaches outside `word` in main, which has 6 bytes"
  "memcpy(word, s.name, 5)"     => "it reaches outside `s.name` in globals, which has 4 bytes"
  "memset(s.name, 0, 5)"        => "it reaches outside `s.name` in globals, which has 4 bytes"
  "memset(&s, 0, 2147483647)"   => "it reaches outside `s` in globals, which has 8 bytes"
  `memset("ab", 0, 1)`          => "it writes to a string literal"
  "memcpy(word, word, 1)"       => "it copies between places that overlap"
  "memcpy(word + 2, word, 3)"   => "it copies between places that overlap"
  "memcpy(word + 3, word, 3)"   => "it runs"
  "memcpy(word, word + 3, 3)"   => "it runs"
  "memcpy(word, blank, 4)"      => "it runs"
}

test "a pointer that's filled with zeros is NULL, and its block is lost" {
  page = last_page("int *p = malloc(4); memset(&p, 256, sizeof p);")
  expect page.contains("│*p       NULL │") and page.contains("Lost block #1")
}

test "memset writes a plain number, even from a byte of a pointer" {
  page = last_page("int *p = malloc(4), *q; memset(&q, ((char *)&p)[1], 4), p = NULL;")
  expect page.contains("`q` in main is wild") and page.contains("Lost block #1")
}

test "a pointer that's copied keeps its array, and stays stray" {
  page = last_page("struct S s; char *p = s.name + 4, *q; {each("memcpy", "memmove")}(&q, &p, 4);")
  expect page.contains("! `q` in main points just past the end of `s.name` in main.")
}

test "the memory routines give no block a type, and return their target" {
  call = each("memcpy(v, &n, 4)", "memmove(v, &n, 4)", "memset(v, 1, 4)", "memset(v, 1, 0)")
  expect last_page("int n = 1; void *v = malloc(4); int *p = {call};").contains("►┌ #1 int ")
  expect last_page("int n = 1; void *v = malloc(4), *w = {call};").contains("►┌ #1 char[4] ")
}

test "a call that stops the program loses none of its arguments' blocks" {
  page = last_page("memcpy(malloc(1), malloc(2), 2);")
  expect page.contains("it reaches outside block #1") and not page.contains("Lost")
}

test "strcpy keeps to a struct's array, and writes nothing if it can't" {
  source = """
    struct Pupil \{ char name[4]; int age; };
    int main(void) \{
      struct Pupil *p = malloc(sizeof *p);
      memset(p, 0, sizeof *p);
      strcpy(p->name, "Anna");
    }
    """
  expect runner.shown(source, from: 3) == """
    Step 3, line 4: memset(p, 0, sizeof *p);

    STACK                      HEAP
    ┌ globals ───────────┐
    │ string1[0]  65 'A' │
    │ string1[1] 110 'n' │
    │ string1[2] 110 'n' │   ┌►┌ #1 Pupil ────┐
    │ string1[3]  97 'a' │   │ │*name[0]    0 │
    │ string1[4]       0 │   │ │*name[1]    0 │
    └──────────── 0x0100 ┘   │ │*name[2]    0 │
    ┌ main ──────────────┐   │ │*name[3]    0 │
    │ p           0x1000 ●───┘ │*age        0 │
    └──────────── 0xfff4 ┘     └────── 0x1000 ┘

    Step 4, line 5: strcpy(p->name, "Anna");

    STACK                      HEAP
    ┌ globals ───────────┐
    │ string1[0]  65 'A' │
    │ string1[1] 110 'n' │
    │ string1[2] 110 'n' │   ┌►┌ #1 Pupil ────┐
    │ string1[3]  97 'a' │   │ │ name[0]    0 │
    │ string1[4]       0 │   │ │ name[1]    0 │
    └──────────── 0x0100 ┘   │ │ name[2]    0 │
    ┌ main ──────────────┐   │ │ name[3]    0 │
    │ p           0x1000 ●───┘ │ age        0 │
    └──────────── 0xfff4 ┘     └────── 0x1000 ┘

      The program stops here: it reaches outside `name` in block #1, which has 4 bytes.
    """
}

test "strings are copied, padded, joined, measured and compared" {
  source = """
    int main(void) \{
      char word[5];
      char *copy = strdup("ab");
      strncpy(word, copy, 4);
      size_t n = strlen(strcat(word, copy + 1));
      printf("%zu %d %d", n, strcmp(word, copy), strcmp(copy, copy + 1));
      strncpy(copy, word, 3);
      n = strlen(copy);
    }
    """
  expect runner.shown(source, from: 3) == """
    Step 3, line 3: char *copy = strdup("ab");

    STACK                     HEAP
    ┌ globals ──────────┐
    │ string1[0] 97 'a' │
    │ string1[1] 98 'b' │
    │ string1[2]      0 │     ┌ #1 char[3] ──┐
    └─────────── 0x0100 ┘   ┌►│ [0]   97 'a' │
    ┌ main ─────────────┐   │ │ [1]   98 'b' │
    │ word[0]         ? │   │ │ [2]        0 │
    │ word[1]         ? │   │ └ new ─ 0x1000 ┘
    │ word[2]         ? │   │
    │ word[3]         ? │   │
    │ word[4]         ? │   │
    │*copy       0x1000 ●───┘
    │                   │
    └─────────── 0xffe8 ┘

      Allocated block #1: 3 bytes at 0x1000.

    Step 4, line 4: strncpy(word, copy, 4);

    STACK                     HEAP
    ┌ globals ──────────┐
    │ string1[0] 97 'a' │
    │ string1[1] 98 'b' │
    │ string1[2]      0 │     ┌ #1 char[3] ──┐
    └─────────── 0x0100 ┘   ┌►│ [0]   97 'a' │
    ┌ main ─────────────┐   │ │ [1]   98 'b' │
    │*word[0]    97 'a' │   │ │ [2]        0 │
    │*word[1]    98 'b' │   │ └────── 0x1000 ┘
    │*word[2]         0 │   │
    │*word[3]         0 │   │
    │ word[4]         ? │   │
    │ copy       0x1000 ●───┘
    │                   │
    └─────────── 0xffe8 ┘

    Step 5, line 5: size_t n = strlen(strcat(word, copy + 1));

    STACK                     HEAP
    ┌ globals ──────────┐
    │ string1[0] 97 'a' │
    │ string1[1] 98 'b' │
    │ string1[2]      0 │     ┌ #1 char[3] ──┐
    └─────────── 0x0100 ┘   ┌►│ [0]   97 'a' │
    ┌ main ─────────────┐   │ │ [1]   98 'b' │
    │ word[0]    97 'a' │   │ │ [2]        0 │
    │ word[1]    98 'b' │   │ └────── 0x1000 ┘
    │*word[2]    98 'b' │   │
    │ word[3]         0 │   │
    │ word[4]         ? │   │
    │ copy       0x1000 ●───┘
    │*n               3 │
    └─────────── 0xffe8 ┘

    Step 6, line 6: printf("%zu %d %d", n, strcmp(word, copy), strcmp(copy, copy + 1));
      Prints "3 1 -1".

    Step 7, line 7: strncpy(copy, word, 3);

    STACK                     HEAP
    ┌ globals ──────────┐
    │ string1[0] 97 'a' │
    │ string1[1] 98 'b' │
    │ string1[2]      0 │     ┌ #1 char[3] ──┐
    └─────────── 0x0100 ┘   ┌►│ [0]   97 'a' │
    ┌ main ─────────────┐   │ │ [1]   98 'b' │
    │ word[0]    97 'a' │   │ │*[2]   98 'b' │
    │ word[1]    98 'b' │   │ └────── 0x1000 ┘
    │ word[2]    98 'b' │   │
    │ word[3]         0 │   │
    │ word[4]         ? │   │
    │ copy       0x1000 ●───┘
    │ n               3 │
    └─────────── 0xffe8 ┘

    Step 8, line 8: n = strlen(copy);

    STACK                     HEAP
    ┌ globals ──────────┐
    │ string1[0] 97 'a' │
    │ string1[1] 98 'b' │
    │ string1[2]      0 │     ┌ #1 char[3] ──┐
    └─────────── 0x0100 ┘   ┌►│ [0]   97 'a' │
    ┌ main ─────────────┐   │ │ [1]   98 'b' │
    │ word[0]    97 'a' │   │ │ [2]   98 'b' │
    │ word[1]    98 'b' │   │ └────── 0x1000 ┘
    │ word[2]    98 'b' │   │
    │ word[3]         0 │   │
    │ word[4]         ? │   │
    │ copy       0x1000 ●───┘
    │ n               3 │
    └─────────── 0xffe8 ┘

      The program stops here: it reaches outside block #1, which has 3 bytes.
    """
}

test reason {
  "strlen(s.name)"                 => "it reaches outside `s.name` in globals, which has 4 bytes"
  "strlen(blank)"                  => "it reads a value that was never set, from `blank` in main"
  "strdup(s.name)"                 => "it reaches outside `s.name` in globals, which has 4 bytes"
  "strdup(NULL)"                   => "it follows a NULL pointer"
  "strcmp(wild, NULL)"             => "it uses a wild pointer"
  "strcmp(s.name, NULL)"           => "it follows a NULL pointer"
  `strcmp(s.name, "Annb")`         => "it runs"
  `strcmp("Anna", s.name)`         => "it reaches outside `s.name` in globals, which has 4 bytes"
  "strcpy(NULL, blank)"            => "it reads a value that was never set, from `blank` in main"
  `strcpy(blank, "abc")`           => "it runs"
  `strcpy("ab", "c")`              => "it writes to a string literal"
  `strcpy("ab", "cde")`            => "it reaches outside `string1` in globals, which has 3 bytes"
  "strcpy(word + 2, word)"         => "it copies between places that overlap"
  "strcpy(word + 3, word)"         => "it runs"
  "strncpy(NULL, NULL, -1)"        => "its count is negative"
  "strncpy(NULL, freed, 0)"        => "it runs"
  "strncpy(word, s.name, 4)"       => "it runs"
  "strncpy(word, s.name, 5)"       => "it reaches outside `s.name` in globals, which has 4 bytes"
  "strncpy(blank, word, 5)"        => "it reaches outside `blank` in main, which has 4 bytes"
  "strncpy(word, word + 4, 5)"     => "it copies between places that overlap"
  "strncpy(word + 1, word, 1)"     => "it runs"
  "strncpy(word + 3, word + 2, 3)" => "it runs"
  "strcat(blank, wild)"            => "it uses a wild pointer"
  "strcat(blank, word)"            => "it reads a value that was never set, from `blank` in main"
  `strcat(word, "cde")`            => "it runs"
  `strcat(word, "cdef")`           => "it reaches outside `word` in main, which has 6 bytes"
  "strcat(word, word)"             => "it copies between places that overlap"
  "strcat(word + 3, word)"         => "it runs"
}

test "strcmp compares bytes as 0 to 255, and gives -1, 0 or 1" {
  calls = `strcmp("é", "z"), strcmp("a", "é"), strcmp("ab", "ab"), strcmp("a", "az")`
  expect last_page("printf(\"%d %d %d %d\", {calls});").contains(`Prints "1 -1 0 -1".`)
}

test "strdup gives NULL if there's no room" {
  page = last_page(`int *all = calloc(1, 45056); free(strdup("a")), free(all);`)
  expect page.contains("There's no room for the block, so the result is NULL.")
}

test "a string's block is char, whatever it's converted to later" {
  start = each(`strdup("abc")`, `strcpy(malloc(4), "abc")`, "strncpy(malloc(4), NULL, 0)")
  expect last_page("void *v = {start}; int *p = v;").contains("┌ #1 char[4] ")
}
