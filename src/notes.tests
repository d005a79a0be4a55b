// Checks the sentences that come with the pictures.
import ./test_helpers/runner { last_notes }

expect last_notes("free(malloc(1));") == "Allocated block #1: 1 byte at 0x1000. Freed block #1."

expect last_notes("int *p = malloc(8); p = NULL;")
  == "Lost block #1 (8 bytes): the program can't reach it to free it."

expect last_notes("malloc(99999);") == "There's no room for the block, so the result is NULL."
expect last_notes("int n = 1; n = 1;") == "Nothing changes."
expect last_notes("int n; *(char *)&n = 1;") == ""
expect last_notes("if (0);") == "The test is false."
expect last_notes("return !id(NULL);") == "id returns NULL."
expect last_notes(`printf("%c\n", 27);`) == "Prints \"\u{fffd}\\n\"."

expect last_notes("int *p; \{ int n; p = &n; }")
  == "✗ `p` in main is dangling: it pointed to `n` in main, which is out of scope."

expect last_notes("int a[2], *p = a + 2, *q = a - 1;")
  == "! `p` in main points just past the end of `a` in main. ! `q` in main points outside `a` in main."

expect last_notes("char *p = malloc(300); p += 299;")
  == "○ `p` in main points to `[299]` in block #1, but there's no room for the arrow."

expect last_notes("int *p = malloc(4); p[1] = 0;")
  == "The program stops here: it reaches outside block #1, which has 4 bytes."

expect last_notes("int n; n++;")
  == "The program stops here: it reads a value that was never set, from `n` in main."

expect last_notes("int n; free(&n);")
  == "The program stops here: it frees `n` in main, which isn't on the heap."

test "the introduction names the lists and trees" {
  source = """
    struct L \{ struct L *next; }; struct T \{ struct T *kids[2]; }; struct P \{ int x; };
    int main() \{ struct L *l = malloc(4); struct T *t = malloc(8); struct P *p = malloc(4); }
    """
  expect runner.run(source).introduction.ends_with(
    "meet.\nL is drawn as a list, along `next`.\nT is drawn as a tree, along `kids[0]`, `kids[1]`.\n\n"
  )
}
