# Reviews

## Third review, 2027-01-07: lists and trees, source text and the terminal
**Tried,** with nothing found beyond what's below:
- About 35 textbook lists and trees, each with 60 or more sets of keys, to see what they're
  recognized as. For 14 of them, a separate reader checked that the finished list runs left to
  right, or that each child is below its parent and on its own side. Sorted lists, queues, and
  plain, AVL and red-black trees were right every time.
- 4,600 runs of such programs with a student's slips put in, at widths from 40 to 200, some with
  `--fold`. None crashed, moved a block or drew one twice, and `--from` and `--to` gave the same
  pictures as the whole run.
- 35 small programs of odd C and odd text, compared with gcc, and each example cut at every byte.
- Terminals of 0 to 2,000 columns, `--pause` with odd keys and a replaced file, and odd options.
- Tries, union-find, grids, graphs, sentinels and deep recursion, for speed.

### Bugs, worst first
Both are fixed, the first by going by the fields' names. A tree that's walked by Morris's method may
still be misjudged.
1. **A search tree with parent pointers is called a list, and drawn as one.**

       typedef struct Node { int key; struct Node *left, *right, *parent; } Node;
       Node *root;
       void insert(int key) {
         Node *n = calloc(1, sizeof(Node)), **link = &root;
         n->key = key;
         while (*link) {
           n->parent = *link;
           link = key < n->parent->key ? &n->parent->left : &n->parent->right;
         }
         *link = n;
       }
       int main(void) { insert(1); insert(4); insert(2); insert(5); insert(3); }

   It should be "a tree, along `left`, `right`", with the root on top: SPEC.md says that trees are
   recognized, and NOTES.md that `parent` isn't counted. The command says "Node is drawn as a list,
   along `parent`". At step 61 the keys 3, 2, 4 and 5 stand in one line, with the root beneath them.
   Of the 720 orders of six keys, 358 are called a list, and 2 a tree along `parent` and one side.

   A tree that rotates each new key up to its root, as a splay tree does, was a list along `parent`
   for every order of 3, 5 and 6 keys. This one needs only `insert(1); insert(3); insert(2);`:

       void rotate(Node *x) {
         Node *p = x->parent, *g = p->parent, *inner;
         if (x == p->left) { inner = p->left = x->right; x->right = p; }
         else { inner = p->right = x->left; x->left = p; }
         if (inner) inner->parent = p;
         p->parent = x; x->parent = g;
         if (!g) root = x; else if (g->left == p) g->left = x; else g->right = x;
       }
       void insert(int key) {
         Node *n = calloc(1, sizeof(Node)), *p = NULL, **link = &root;
         while (*link) { p = *link; link = key < p->key ? &p->left : &p->right; }
         n->key = key; n->parent = p; *link = n;
         while (n->parent) rotate(n);
       }

   So were 3 of 80 treaps. With no `parent` field, 14 of 60 search trees were a list along `left`
   from their first step, when the program went on to walk them by Morris's method.
2. **A correct program that's saved as Latin-1 or Windows-1252 is blamed for an overrun.** Make it
   with the shell's `printf`, so that its "é" is the one byte 0xE9:

       printf 'int main(void) { char *s = malloc(5); strcpy(s, "Jos\351"); free(s); }' > name.c

   The string takes 5 bytes, and gcc runs this cleanly under its address sanitizer. The command
   should run it too, or else refuse the file for its encoding. It shows the "é" as three bytes that
   aren't in the file (-17, -65, -67), and stops with "it reaches outside block #1, which has 5
   bytes". `strlen` of that string gives 6, not 4, with no warning.

### Questions for the owner
All are settled. 2 is mended, and so are `char s[N + 1]` and `int (*p)[2]`. The rest stay as they
are, and README.md lists the C that's refused or differs.
1. **A tree whose children are in a block of their own is called a list.** With
   `struct Node { struct Node *parent; int n; struct Node **kids; }`, it's "a list, along `parent`",
   and the root comes last. Should pointers in a block that a node owns count as its branches?
2. **A doubly linked list is called a tree if its `prev` is never set,** and runs down the page as a
   staircase. That's a usual beginner's slip. Should a `prev` that's never used count as a branch?
3. **A search tree that's mirrored later is drawn back to front while it's built.** After inserting
   2, 1 and 3, the `left` child is on the right. A list that's reversed keeps the order that it was
   built in. Should a tree?
4. **An overrun of a row isn't stopped.** With `int m[2][3]`, `m[0][3] = 7` changes `m[1][0]` with
   no warning, though C forbids it, and the same slip in a struct's array is caught.

Too small to list above:
- `char s[N + 1]`, `int (*p)[2]`, `{.x = 1}`, `"a" "b"` and a `typedef` inside a function are
  refused, and README.md doesn't list them as lacking.
- A `//` comment that ends in `\` doesn't take in the next line, which C's does.
- `int x; (void)x;` stops as a read of a value that was never set.
- A run that `--to` ends early exits with 0, which README.md gives only for one that ran to its end.
- Appending 70 nodes by recursion takes 4 s to reach step 10,000, and 16 s at `--width 300`. Making
  and freeing a 40,000-byte buffer 1,000 times takes 28 s, with no picture printed.

## Second review, 2027-01-07: the library and `--fold`
**Tried,** with nothing found beyond what's below:
- 2,000 random programs that write to arrays, point into them and call the library, each with and
  without `--fold`. A separate reader unfolded the rows, and compared the values, marks, notes and
  950,000 arrows' targets. It checked the boxes' places too, and in 500 programs the width.
- The output of 400 of those, and of 45 small programs of awkward C, compared with gcc's.
- Hash tables, rosters, growing arrays, a sieve, and endless loops over large buffers, for speed.
- README.md's pictures, `--pause` with `--fold`, a full disk, and the command's own output.

### Bugs, worst first
Both are fixed.
1. **With `--fold`, one step of a class roster takes over a minute to show.**

       typedef struct { char name[32]; int *marks; } Pupil;
       int main(void) {
         Pupil *roster = malloc(60 * sizeof(Pupil));
         for (int i = 0; i < 60; i++) roster[i].marks = calloc(10, sizeof(int));
         for (int i = 0; i < 60; i++)
           for (int j = 0; j < 32; j++) roster[i].name[j] = 0;
         return 0;
       }

   `--fold --from 6000 --to 6000` should take a second or so. The run is within the default limit,
   a step writes at most one byte of a name (rule 6), and rosters are what the option is for. It
   took 76 s, against 0.2 s without `--fold`. With 30 pupils, step 3000 took 6 s, and with 90, step
   9000 took 103 s. Walking a pointer along a hash table of 1,009 buckets and 100 keys took 16 s,
   against 0.3 s.
2. **A block of arrays has its dimensions swapped in its title.**

       typedef int Row[5];
       int main(void) { Row *m = calloc(2, sizeof(Row)); free(m); }

   The block is two rows of five, so its title should be `int[2][5]`: the ticket for `--fold` says
   that a title gives the full type. At step 2 it's `#1 int[5][2]`, with or without `--fold`, above
   rows that read `[0][0..4]` and `[1][0..4]`. Three `char[16]` names are titled `char[16][3]`.

### Questions for the owner
All are settled, and stay as they are. README.md lists the C that's refused or differs.
1. **A struct that's copied into a `void *` block hides its dangling pointers.** After
   `void *copy = malloc(sizeof it); memcpy(copy, &it, sizeof it); free(it.p);`, the copy is drawn as
   `char[4]`, and only `it.p` is marked. That's how a generic container stores its items, and it's
   the harm that rule 3 forbids. Should a copy give its type to a block that has none?
2. **A signed `size_t` takes another branch than C does, with no warning.** For an empty string,
   `strlen(s) - 1 > 0` is false here and true in C, so that classic mistake seems to work. And the
   usual string hash, `size_t h = 5381; … h = h * 33 + *s++;`, stops with an overflow on "apple".
3. **Different rows can have the same label,** since a long one loses its middle. With `--fold`,
   `university.departments[0].courses[0].title` and the same in `departments[1]` are both
   `university.departme..ses[0].title[0..31]`. Their plain labels clash too. Should indexes be kept?
4. **`--fold` doesn't shorten an array that's later filled with distinct values** (NOTES.md's first
   open question). A new `int[100]` is then one row of `?` and 99 blank ones.

Too small to list above:
- `int m[2][2] = {1, 2, 3, 4};` is refused as "an array can't be assigned to", and
  `char s[] = {"abc"};` is refused too. README.md doesn't list either as lacking.
- A `/* */` comment that starts on an `#include` line and ends on the next is refused.
- `printf("a\0b")` prints past the 0.
- An array of strings that grows by one `realloc` for each takes 10 s to reach 300, and 46 s to
  reach 1,000, with or without `--fold`.

## Independent review, 2027-01-07
**Tried,** with nothing found beyond what's below:
- 1,000 random programs with loops and recursion, over lists, trees and blocks that own others, at
  widths from 40 to 200. A separate reader followed 2.6 million printed arrows, and checked their
  targets, the boxes' places and the lost marks.
- 368 programs of random arithmetic, compared with gcc.
- A hash table, a search tree, a dense graph, a sort of pointers, and endless loops and recursion.
- CR LF, a binary file, a folder, a link, the command's own output, a full disk, and `--pause` with
  no keyboard.

### Bugs, worst first
All four are fixed.
1. **A correct program is told that it lost a block and used a wild pointer.** It swaps two pointers
   byte by byte, with `int t = *x; *x++ = *y; *y++ = t;`, or copies one with
   `to[i] = i < n ? from[i] : 0;`. NOTES.md says that such a copy is as good as the original. The
   command marked it `!`, marked its block LOST, and stopped when it was followed.
2. **`total += visit();` gives a wrong value, with no warning,** if `visit` changes `total`. With
   `total` at 0, and a `visit` that adds 10 and returns 1, C gives 11 (C11 6.5.16.2), and so does
   gcc. The command showed 1.
3. **Following NULL is explained as a wild pointer, and the reverse** (rule 7). `head->next`, where
   `head` is NULL and `next` comes after `char name[256]`, gave "it uses a wild pointer", and so did
   `a[99] = 1` after a `malloc` that failed. A pointer whose bytes were overwritten with -1 gave "it
   follows a NULL pointer", just below a note that called it wild.
4. **A write to one byte of a new variable says "Nothing changes."** (rule 5). After
   `int x; char *c = (char *)&x; c[0] = 1;` the row should be marked as changed. It stayed `?`, with
   no mark, as it did for three of the four writes that copy an int or a pointer byte by byte.

### Questions for the owner
All are settled. 2, 3, 4, 6 and the heading are mended. 1, 5, 7 and `sizeof` stay as they are.
1. **A helper that clears its block through a `char *` hides dangling pointers.** With
   `void *zalloc(int n) { char *p = malloc(n); … return p; }`, each node is drawn as `char[8]`, and
   `free(a->next)` marks nothing. That follows the owner's rule that a block keeps its first type,
   but it's the harm that rule 3 forbids. A later type could be allowed to replace `char`.
2. **A tree that keeps gaining and losing nodes drifts down the page,** since freed nodes' rows
   aren't used again. A search tree that never has more than 4 nodes reaches 430 lines after 60
   insertions, and its arrows from the stack become `○`. So does a chain of two alternating types,
   or a queue whose `prev` is never set. An endless one with 256-byte nodes took 900 MB to show ten
   steps. Sharing those rows would keep it short, but it would look less like a tree.
3. **An overrun of an array inside a struct isn't stopped.** With `char name[4]; int age;`,
   `s.name[4] = 1` changes `age`, as on a real machine, since the bounds are the whole object's.
4. **Copying a struct byte by byte stops at its padding,** as "a value that was never set", though
   every field of `{ char grade; int mark; }` was. C allows that copy. A byte with no value could be
   copied as such, and only stop the program when it's used.
5. **A small picture can lack an arrow.** In a doubly linked queue whose nodes each own a name, with
   at most 7 blocks, 112 of 2,000 steps have a `○`, where other arrows hem a row in.
6. **The room for arrows can push a picture past `--width`.** A frame of 24 columns and a block of
   31 took 68 at `--width 60`. Less room would fit, but would turn some arrows into `○`.
7. **The search for lost blocks walks a whole ring** (NOTES.md). It changes no picture.

Too small to list above: `sizeof` is an `int`, so `-1 < sizeof(int)` is true, and the heading reads
"STACKHEAP" if `main`'s frame is too large to be made.
