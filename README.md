# memdraw

memdraw is a command for students who are learning about pointers in C, and for those who teach
them. It runs a small C program on an invented machine, and after each step it draws the stack and
the heap as boxes and arrows, in plain text. It marks what the step changed, which pointers dangle
and which blocks have been lost. If the program makes a mistake, such as following NULL, memdraw
stops and explains it.

## Getting started
You need the Stet toolchain, but no C compiler. In this folder, build the command, and then ask it
for the fourth step of one of the examples:

    stet build -o memdraw
    ./memdraw examples/dangling.c --from 4 --to 4

It prints a key, and then the step:

    Key:  * changed   ? no value yet   ●──► pointer   ✗ dangling   ! stray   LOST unreachable
    A branch in a line is two arrows merging. Lines that cross don't meet.

    Step 4, line 7: int *new = malloc(sizeof(int));

    STACK                HEAP
    ┌ main ────────┐
    │ old   0x1000 ✗
    │*new   0x1000 ●───┐
    └────── 0xfff0 ┘   └►┌ #2 int ──────┐
                         │            ? │
                         └ new ─ 0x1000 ┘

      Allocated block #2: 4 bytes at 0x1000.
      ✗ `old` in main is dangling: it pointed to block #1, which was freed.

Here `old` was freed, and `new` has been given the same address. Only `new` has an arrow, and `old`
stays marked as dangling.

## More examples
The key is left out of these, along with any line that names a list or a tree.

Lists are laid out in lines and trees from the top down, and no box ever moves. Where blocks keep
being replaced, a new one may take the rows of freed ones, even above its parent.

    ./memdraw examples/list.c --width 100 --from 26 --to 26

    Step 26, line 15: *link = node;

       STACK                   HEAP
       ┌ main ────────┐
       │ head  0x1008 ●──────┐
       │              │      │
       └────── 0xfff0 ┘      └►┌ #2 Node ─────┐   ┌►┌ #3 Node ─────┐   ┌►┌ #1 Node ─────┐
       ┌ insert ──────┐        │ value     10 │   │ │ value     20 │   │ │ value     30 │
       │ link  0x100c ●───────►│*next  0x1010 ●───┤ │ next  0x1000 ●───┘ │ next    NULL │
       │ value     20 │        └────── 0x1008 ┘   │ └────── 0x1010 ┘     └────── 0x1000 ┘
       │ node  0x1010 ●───────┐                   │
       └────── 0xffdc ┘       └───────────────────┘

An array that grows by `realloc` moves, and leaves any pointer to its old block dangling:

    ./memdraw examples/grow.c --from 17 --to 17

    Step 17, line 12: int *bigger = realloc(items, room * sizeof(int));

    STACK                  HEAP
    ┌ main ─────────┐
    │ room        4 │
    │*items  0x1000 ✗
    │ n           2 │      ┌ #2 int[4] ───┐
    │*bigger 0x1008 ●─────►│ [0]       10 │
    └─────── 0xffe8 ┘      │ [1]       20 │
                           │ [2]        ? │
                           │ [3]        ? │
                           └ new ─ 0x1008 ┘

      Allocated block #2: 16 bytes at 0x1008.
      Freed block #1.
      ✗ `items` in main is dangling: it pointed to block #1, which was freed.

With `--fold`, an array's repeated items take one row. Without it, these globals take 99 rows:

    ./memdraw examples/pupils.c --fold --from 3 --to 3

    Step 3, line 12: last->grade = 85;

       STACK                            HEAP
       ┌ globals ──────────────────┐
       │ pupils[0].name[0]  65 'A' │
       │ pupils[0].name[1] 108 'l' │
       │ pupils[0].name[2..31]   0 │
       │ pupils[0].grade        90 │
       │ pupils[1].name[0]  66 'B' │
       │ pupils[1].name[1] 111 'o' │
       │ pupils[1].name[2..31]   0 │
       │ pupils[1].grade        75 │
     ┌►│ pupils[2].name[0..31]   0 │
     │ │*pupils[2].grade        85 │
     │ └─────────────────── 0x0100 ┘
     │ ┌ main ─────────────────────┐
     └─● last               0x0148 │
       └─────────────────── 0xfff4 ┘

## Running it
Give memdraw a C file, or send one to its standard input. It shows every step, unless `--from` and
`--to` choose some of them. `./memdraw --help` lists the options.

    ./memdraw examples/tree.c              # every step
    ./memdraw examples/tree.c --pause      # one step at a time, on a clear screen
    ./memdraw examples/pupils.c --fold     # one row for an array's repeated items
    ./memdraw --width 100 < examples/roster.c

Every picture fits `--width` if the run's widest frame and widest block do, with 4 columns between
them. `--max-steps` stops a program that runs on, after 10,000 steps by default.

| Exit code | Meaning |
|-|-|
| 0 | The program ran to its end or called `exit`, or `--to` ended the run. |
| 1 | The program went wrong, or `--max-steps` stopped it. |
| 2 | The program or an option was refused, or the run ends before `--from`. |
| 3 | Output was lost. |

### Reading a picture
| Mark | Meaning |
|-|-|
| `*`, `new` | This step changed the row, or made the box. |
| `?` | It hasn't been given a value. If only some of its bytes have, it looks like `0x??????01`. |
| `●──►` | A pointer. It ends at a box's top row for the whole block, or else at a variable, field or item. |
| `✗` | A dangling pointer, to a freed block or a variable that's out of scope. |
| `!` | A stray pointer, which has left its object or array, was made from NULL, or had its bytes overwritten. |
| `○` | A good pointer whose arrow has no room. A note names its target. |
| `LOST`, dashed walls | The program can no longer reach this block to free it. |

### Folding
`--fold` draws four or more neighboring items that show the same value as one row, in frames,
globals and blocks alike. Its label has their range, with both ends included, as in `m[1][0..3]`.
Numbers, characters, `NULL` and `?` fold, and a pointer that holds an address doesn't. A stretch
stays within one innermost array, and notes still name single items.

A stretch is as long as it can be, except where a mark or an arrow would be unclear:
- The items that a step changed are folded apart from the others, so `*` is true of a whole row.
- An item that an arrow ends at has its own row, unless it's the first of its array.

A box never changes its size. So an array has as many rows as it ever shows at once, and those that
it doesn't need at a step are blank.

The arrows that folding moves have to find new paths, which is slow if there are dozens. `--from`
skips most of that work, but not where a loop that moves them also calls a function, allocates or
walks a second pointer.

### Lists and trees
A struct's links are its fields that point to its own kind. If some have `prev`, `parent` or `back`
in their names, in capitals or not, and some don't, the former are never branches, whatever the run
does. The rest are judged among themselves: one that mostly answers another, by pointing back along
it, isn't a branch either. One branch makes a list, and more make a tree.

This is a guess, and **other shapes can be misjudged.** A tree with a `parent` and a `Node **kids`
is called a list, and so may one whose back pointer is named `up`. That only affects where the boxes
go, and never a value or what an arrow points to.

## Writing an example
The program's own `struct` and `typedef` declarations describe its types. A heap block has the type
of the first pointer, other than `void *`, that its address is converted to while it lives. That may
be in any later step or function, by a cast, an initializer, an assignment, an argument or a return,
and following a pointer counts too. The block is drawn with that type from the step that allocates
it, so one helper that returns `void *` can serve several types.

A block that's never converted is shown as bytes. One that's used as two types keeps the first, even
if that's `char`. So a pointer that's stored in a `char` buffer is shown as bytes, with no arrow and
no mark if it dangles.

A pointer that comes from an array in a struct belongs to that array, through any move, copy, cast
or call, so `s.name[4]` can't reach the next field. If such arrays nest, the innermost counts, and
an array of arrays counts as one. A struct's last array gets no exception: `char text[1]` has one
byte, however large its block is.

- **It has** `char`, `short`, `int`, `void`, pointers, arrays, structs, globals, functions, C's
  operators, casts, `sizeof`, `if`, `while`, `do`, `for`, `break`, `continue`, initializer lists,
  strings, `#define NAME NUMBER`, and the library below.
- **An array's size** may be made of numbers, defined names, `sizeof`, parentheses and `+ - * / %`.
  One that isn't positive, overflows, divides by zero or uses a variable's value is refused.
- **A pointer to an array,** as in `int (*row)[3]`, works wherever a type is written. A title or a
  message gives its type as `int[3]*`.
- **It lacks** other number types, unions, enums, `switch`, `goto`, function pointers, returning a
  struct, casting a number to a pointer, and the rest of the library.
- **It also refuses**
  - a designated initializer, as in `{.x = 1}`
  - an initializer without its inner braces, as in `int m[2][2] = {1, 2, 3, 4};`
  - a string in braces, as in `char s[] = {"abc"};`
  - strings side by side, as in `"a" "b"`
  - a `typedef` inside a function
  - a `/* */` comment that starts on an `#include` line and ends on a later one.
- **It differs from C** in these ways:
  - `sizeof` gives an `int`, and `size_t` is one, so `-1 < sizeof(int)` is true.
  - A `//` comment that ends in `\` doesn't take in the next line.
  - `int x; (void)x;` stops the program, as a read of a value that was never set.
  - `printf("a\0b")` prints past the 0.
  - With `int m[2][3]`, `m[0][3]` is `m[1][0]`, with no warning.
- **Save it as UTF-8.** A string or character constant that isn't UTF-8 is refused. A comment may
  hold any bytes.
- **The machine** is little-endian, with 4-byte ints and pointers. Its 64 KiB hold globals from
  0x0100, the heap from 0x1000, and a 16 KiB stack that grows down from the top.

### The library
These have C's arguments and results. A call is a part of its statement's step, with no frame. It
keeps to its pointer's object or array, and if it stops the program, it has changed nothing. A
program that defines one of these names gets its own.

| Name | On this machine |
|-|-|
| `malloc`, `calloc`, `free` | With no room, the result is NULL. |
| `realloc` | It always moves the block, even to shrink it, so a stale pointer always shows. **A real `realloc` may not move it.** The new block has the old one's type, if that had one, and any added bytes have no value. `realloc(NULL, n)` is `malloc(n)`, and otherwise a size of 0 frees the block and gives NULL. |
| `memcpy`, `memmove`, `memset` | A copy, `realloc`'s too, is like a struct assignment: a pointer stays good, stray or dangling, and a byte with no value stays without one. A pointer that's filled with zeros is NULL. They give no block a type. |
| `strlen`, `strcpy`, `strncpy`, `strcat`, `strcmp`, `strdup` | They convert their strings to `char *`. A missing final 0, or a byte with no value, stops the program. `strcmp` gives -1, 0 or 1. `strncpy` pads with zeros, but adds no final 0 of its own. `strdup`'s block is `char`. |
| `printf` | It knows `%d`, `%i`, `%zu`, `%x`, `%c`, `%s`, `%p` and `%%`. |
| `exit`, `EXIT_SUCCESS`, `EXIT_FAILURE` | The run ends with its frames in place, so that loses no block. The constants are 0 and 1. |
| `assert` | It stops the program if its test is false. |
| `size_t` | It's another name for `int`, so **it's signed,** unlike C's. `%zu` prints as `%d` does. |

In a memory routine or `strncpy`, a count of 0 touches nothing, whatever the pointers are, and a
negative one stops the program. So does a `memcpy`, `strcpy`, `strncpy` or `strcat` between places
that overlap.

## What's proved and what's tested
The proofs are about one part of memdraw at a time, and about calls that return. **It's only tested
that the parts fit together,** that your C is run as C would run it, that each value, mark and arrow
reaches the printed picture, and that the command doesn't crash.

### Proved
- **Dangling pointers.** A pointer counts as dangling exactly when the block or variable that it was
  made from has gone, whatever has that address later. Once its end is recorded, no row is still
  read as a good pointer to it. That a pointer keeps its object as it passes through an expression
  is only tested, and one in a block that's shown as bytes gets no mark at all.
- **Lost blocks.** A block counts as lost exactly when no chain of recorded pointers leads to it
  from a variable or an unfinished expression. A write or a copy records just the pointers that it
  makes and ends. That the search hears of every write, `malloc`, `free` and unfinished expression
  is only tested.
- **Steady boxes.** The picture has one box for each frame or block that it's been told is alive,
  and no others. No step changes a box's place. That the places look like a list or a tree is only
  tested.
- **Mistakes with memory.** A read or a write succeeds exactly inside the living object that its
  pointer was made from, and inside its array if it's been confined to one. But a read also needs
  bytes that have values, and a string literal can't be written. `free` succeeds exactly for NULL
  and the start of a living block. That each use of a struct's array confines its pointer, and the
  reason that's given for a mistake, are only tested.
- **Values.** A read gives back what was written there, if it fitted. A copy gives a byte a value
  exactly if its source had one, and neither a write nor a copy changes any other byte. A new block
  has no values, and overlaps nothing that's alive. Which assignments count as copies is only
  tested.
- **Changes.** A step reads a row again only if something in its box was made, written or ended, or
  what it pointed to has gone. In a box that was already there, a row counts as changed exactly when
  it's read as something new. That every row that's written is read again is only tested.
- **The library.** A `realloc`, or a memory or string routine, that stops the program has changed
  nothing. When `realloc` moves a block, it keeps the bytes that fit and ends the old block's life.
  `memcpy` and `memmove` copy each byte as it was. What `memset` and the string routines write and
  give is only tested.
- **Folding.** When an array is folded, each of its items goes into exactly one stretch. Two
  neighbors only count as equal if they have the same value, and aren't pointers that hold an
  address. Which equal neighbors are folded at each step, and their row's label, are only tested.
- **Lists and trees.** A link that's named as pointing back is never a branch, if its struct has
  another that isn't so named. The rest of recognizing them is only tested.

`stet prove --list-claims` lists every claim, with those that these rest on.

### Checked on every call
No two boxes overlap, each line fits its box, no arrow is drawn over a box, and a folded array fits
the rows that were kept for it. The proofs about memory and lost blocks rely on a few such checks
too, such as that no room is freed twice. If one ever failed, memdraw would stop with exit code 101
and not print that picture. That they never fail is only tested.

### Tested
Random programs are run, and their printed pictures are read back by following the lines, as a
student would. The boxes, values, arrows and marks are compared with a plain model. Other random
tests compare `--fold` with folding by hand, `--from` with the whole run, and a library call with
the same work written out. Loops, recursion and most of the C are tested by examples. Damaged
programs, and ones that fill the memory, are tested not to crash the command.

## Working on it
`stet test --scripts` runs the tests, and `stet prove` checks the proofs. NOTES.md has the rules
that this page leaves out.

src/compiler turns the C into instructions for src/machine.stet, whose memory keeps a journal of
each step. From that, scene.stet decodes only the rows that were affected, and reach.stet finds lost
blocks. A program is run three times:
1. block_types.stet finds each block's type.
2. survey.stet finds each box's size, life and links. Then structures.stet recognizes the lists and
   trees, and layout.stet gives every box its place.
3. lesson.stet prints the steps. diagram.stet patches one lasting picture, with text from
   box_text.stet and arrows from arrows.stet, which wires.stet routes. Until a picture is wanted,
   rows wait in stale.stet, and arrows wait in backlog.stet unless another path depends on them.

Both later runs follow the rows through view.stet, which is where `--fold` swaps in the stretches of
folds.stet and sheet.stet.

A file of tests is named for its module or its subject. src/test_helpers has what they share: the
runner, the picture reader, and the generators of random programs, with their models. The reader and
the models use none of the code that they check, and should stay that way.
