# Reviews

## Independent review, 2027-01-07
**Tried,** with nothing found beyond what's below:
- 1,000 random programs with loops and recursion, over lists, trees and blocks that own others, at
  widths from 40 to 200. A separate reader followed 2.6 million printed arrows, and checked their
  targets, the boxes' places and the lost marks.
- 368 programs of random arithmetic, compared with gcc.
- A hash table, a search tree, a dense graph, a sort of pointers, and endless loops and recursion.
- CR LF, a binary file, a folder, a link, the command's own output, a full disk, and `--pause` with
  no keyboard.

### Bugs, worst first
All four are fixed.
1. **A correct program is told that it lost a block and used a wild pointer.** It swaps two pointers
   byte by byte, with `int t = *x; *x++ = *y; *y++ = t;`, or copies one with
   `to[i] = i < n ? from[i] : 0;`. NOTES.md says that such a copy is as good as the original. The
   command marked it `!`, marked its block LOST, and stopped when it was followed.
2. **`total += visit();` gives a wrong value, with no warning,** if `visit` changes `total`. With
   `total` at 0, and a `visit` that adds 10 and returns 1, C gives 11 (C11 6.5.16.2), and so does
   gcc. The command showed 1.
3. **Following NULL is explained as a wild pointer, and the reverse** (rule 7). `head->next`, where
   `head` is NULL and `next` comes after `char name[256]`, gave "it uses a wild pointer", and so did
   `a[99] = 1` after a `malloc` that failed. A pointer whose bytes were overwritten with -1 gave "it
   follows a NULL pointer", just below a note that called it wild.
4. **A write to one byte of a new variable says "Nothing changes."** (rule 5). After
   `int x; char *c = (char *)&x; c[0] = 1;` the row should be marked as changed. It stayed `?`, with
   no mark, as it did for three of the four writes that copy an int or a pointer byte by byte.

### Questions for the owner
All are settled. 2, 3, 4, 6 and the heading are mended. 1, 5, 7 and `sizeof` stay as they are.
1. **A helper that clears its block through a `char *` hides dangling pointers.** With
   `void *zalloc(int n) { char *p = malloc(n); … return p; }`, each node is drawn as `char[8]`, and
   `free(a->next)` marks nothing. That follows the owner's rule that a block keeps its first type,
   but it's the harm that rule 3 forbids. A later type could be allowed to replace `char`.
2. **A tree that keeps gaining and losing nodes drifts down the page,** since freed nodes' rows
   aren't used again. A search tree that never has more than 4 nodes reaches 430 lines after 60
   insertions, and its arrows from the stack become `○`. So does a chain of two alternating types,
   or a queue whose `prev` is never set. An endless one with 256-byte nodes took 900 MB to show ten
   steps. Sharing those rows would keep it short, but it would look less like a tree.
3. **An overrun of an array inside a struct isn't stopped.** With `char name[4]; int age;`,
   `s.name[4] = 1` changes `age`, as on a real machine, since the bounds are the whole object's.
4. **Copying a struct byte by byte stops at its padding,** as "a value that was never set", though
   every field of `{ char grade; int mark; }` was. C allows that copy. A byte with no value could be
   copied as such, and only stop the program when it's used.
5. **A small picture can lack an arrow.** In a doubly linked queue whose nodes each own a name, with
   at most 7 blocks, 112 of 2,000 steps have a `○`, where other arrows hem a row in.
6. **The room for arrows can push a picture past `--width`.** A frame of 24 columns and a block of 31
   took 68 at `--width 60`. Less room would fit, but would turn some arrows into `○`.
7. **The search for lost blocks walks a whole ring** (NOTES.md). It changes no picture.

Too small to list above: `sizeof` is an `int`, so `-1 < sizeof(int)` is true, and the heading reads
"STACKHEAP" if `main`'s frame is too large to be made.
