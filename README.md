# memdraw

Runs a small C program on an invented machine, and draws its stack and heap after each step. Lists
are laid out in lines and trees from the top down, and no box ever moves. Where blocks keep being
replaced, a new one may take the rows of freed ones, even above its parent.

    stet build -o memdraw
    ./memdraw examples/list.c --from 26 --to 26

    Step 26, line 15: *link = node;

       STACK                   HEAP
       ┌ main ────────┐
       │ head  0x1008 ●──────┐
       │              │      │
       └────── 0xfff0 ┘      └►┌ #2 Node ─────┐   ┌►┌ #3 Node ─────┐   ┌►┌ #1 Node ─────┐
       ┌ insert ──────┐        │ value     10 │   │ │ value     20 │   │ │ value     30 │
       │ link  0x100c ●───────►│*next  0x1010 ●───┤ │ next  0x1000 ●───┘ │ next    NULL │
       │ value     20 │        └────── 0x1008 ┘   │ └────── 0x1010 ┘     └────── 0x1000 ┘
       │ node  0x1010 ●───────┐                   │
       └────── 0xffdc ┘       └───────────────────┘

A pointer to freed memory stays marked, even when a new block has the same address:

    ./memdraw examples/dangling.c --from 4 --to 4

    Step 4, line 7: int *new = malloc(sizeof(int));

    STACK                HEAP
    ┌ main ────────┐
    │ old   0x1000 ✗
    │*new   0x1000 ●───┐
    └────── 0xfff0 ┘   └►┌ #2 int ──────┐
                         │            ? │
                         └ new ─ 0x1000 ┘

      Allocated block #2: 4 bytes at 0x1000.
      ✗ `old` in main is dangling: it pointed to block #1, which was freed.

An array that grows by `realloc` moves, and leaves any pointer to its old block dangling:

    ./memdraw examples/grow.c --from 17 --to 17

    Step 17, line 12: int *bigger = realloc(items, room * sizeof(int));

    STACK                  HEAP
    ┌ main ─────────┐
    │ room        4 │
    │*items  0x1000 ✗
    │ n           2 │      ┌ #2 int[4] ───┐
    │*bigger 0x1008 ●─────►│ [0]       10 │
    └─────── 0xffe8 ┘      │ [1]       20 │
                           │ [2]        ? │
                           │ [3]        ? │
                           └ new ─ 0x1008 ┘

      Allocated block #2: 16 bytes at 0x1008.
      Freed block #1.
      ✗ `items` in main is dangling: it pointed to block #1, which was freed.

With `--fold`, an array's repeated items take one row. Without it, these globals take 99:

    ./memdraw examples/pupils.c --fold --from 3 --to 3

    Step 3, line 12: last->grade = 85;

       STACK                            HEAP
       ┌ globals ──────────────────┐
       │ pupils[0].name[0]  65 'A' │
       │ pupils[0].name[1] 108 'l' │
       │ pupils[0].name[2..31]   0 │
       │ pupils[0].grade        90 │
       │ pupils[1].name[0]  66 'B' │
       │ pupils[1].name[1] 111 'o' │
       │ pupils[1].name[2..31]   0 │
       │ pupils[1].grade        75 │
     ┌►│ pupils[2].name[0..31]   0 │
     │ │*pupils[2].grade        85 │
     │ └─────────────────── 0x0100 ┘
     │ ┌ main ─────────────────────┐
     └─● last               0x0148 │
       └─────────────────── 0xfff4 ┘

## Running it
    ./memdraw examples/tree.c              # every step
    ./memdraw examples/tree.c --pause      # one step at a time, on a clear screen
    ./memdraw examples/pupils.c --fold     # one row for an array's repeated items
    ./memdraw --width 100 < examples/roster.c

Every picture fits `--width` if the run's widest frame and widest block do, with 4 columns between
them. `--max-steps` stops a program that runs on, after 10,000 steps by default. The exit code is 0
if the program ran to its end or called `exit`, or if `--to` ended the run. It's 1 if the program
went wrong or `--max-steps` stopped it, 2 if it or an option was refused, and 3 if output was lost.

| Mark | Meaning |
|-|-|
| `*`, `new` | This step changed the row, or made the box. |
| `?` | It hasn't been given a value. If only some of its bytes have, it looks like `0x??????01`. |
| `●──►` | A pointer. It ends at a box's top row for the whole block, or else at a variable, field or item. |
| `✗` | A dangling pointer, to a freed block or a variable that's out of scope. |
| `!` | A stray pointer, which has left its object or array, was made from NULL, or had its bytes overwritten. |
| `○` | A good pointer whose arrow has no room. A note names its target. |
| `LOST`, dashed walls | The program can no longer reach this block to free it. |

### Folding
`--fold` draws four or more neighboring items that show the same value as one row, in frames,
globals and blocks alike. Its label has their range, with both ends included, as in `m[1][0..3]`.
Numbers, characters, `NULL` and `?` fold, and a pointer that holds an address doesn't. A stretch
stays within one innermost array, and notes still name single items.

A stretch is as long as it can be, except where a mark or an arrow would be unclear:
- The items that a step changed are folded apart from the others, so `*` is true of a whole row.
- An item that an arrow ends at has its own row, unless it's the first of its array.

A box never changes its size. So an array has as many rows as it ever shows at once, and those that
it doesn't need at a step are blank.

The arrows that folding moves have to find new paths, which is slow if there are dozens. `--from`
skips most of that work, but not where a loop that moves them also calls a function, allocates or
walks a second pointer.

### Lists and trees
A struct's links are its fields that point to its own kind. If some have `prev`, `parent` or `back`
in their names, in capitals or not, and some don't, the former are never branches, whatever the run
does. The rest are judged among themselves: one that mostly answers another, by pointing back along
it, isn't a branch either. One branch makes a list, and more make a tree.

This is a guess, and **other shapes can be misjudged.** A tree with a `parent` and a `Node **kids`
is called a list, and so may one whose back pointer is named `up`. That only affects where the boxes
go, and never a value or what an arrow points to.

## Writing an example
The program's own `struct` and `typedef` declarations describe its types. A heap block has the type
of the first pointer, other than `void *`, that its address is converted to while it lives. That may
be in any later step or function, by a cast, an initializer, an assignment, an argument or a return,
and following a pointer counts too. The block is drawn with that type from the step that allocates
it, so one helper that returns `void *` can serve several types.

A block that's never converted is shown as bytes. One that's used as two types keeps the first, even
if that's `char`. So a pointer that's stored in a `char` buffer is shown as bytes, with no arrow and
no mark if it dangles.

A pointer that comes from an array in a struct belongs to that array, through any move, copy, cast
or call, so `s.name[4]` can't reach the next field. If such arrays nest, the innermost counts, and
an array of arrays counts as one. A struct's last array gets no exception: `char text[1]` has one
byte, however large its block is.

- **It has** `char`, `short`, `int`, `void`, pointers, arrays, structs, globals, functions, C's
  operators, casts, `sizeof`, `if`, `while`, `do`, `for`, `break`, `continue`, initializer lists,
  strings, `#define NAME NUMBER`, and the library below.
- **An array's size** may be made of numbers, defined names, `sizeof`, parentheses and `+ - * / %`.
  One that isn't positive, overflows, divides by zero or uses a variable's value is refused.
- **A pointer to an array,** as in `int (*row)[3]`, works wherever a type is written. A title or a
  message gives its type as `int[3]*`.
- **It lacks** other number types, unions, enums, `switch`, `goto`, function pointers, returning a
  struct, casting a number to a pointer, and the rest of the library.
- **It also refuses**
  - a designated initializer, as in `{.x = 1}`
  - an initializer without its inner braces, as in `int m[2][2] = {1, 2, 3, 4};`
  - a string in braces, as in `char s[] = {"abc"};`
  - strings side by side, as in `"a" "b"`
  - a `typedef` inside a function
  - a `/* */` comment that starts on an `#include` line and ends on a later one.
- **It differs from C** in these ways:
  - `sizeof` gives an `int`, and `size_t` is one, so `-1 < sizeof(int)` is true.
  - A `//` comment that ends in `\` doesn't take in the next line.
  - `int x; (void)x;` stops the program, as a read of a value that was never set.
  - `printf("a\0b")` prints past the 0.
  - With `int m[2][3]`, `m[0][3]` is `m[1][0]`, with no warning.
- **Save it as UTF-8.** A string or character constant that isn't UTF-8 is refused. A comment may
  hold any bytes.
- **The machine** is little-endian, with 4-byte ints and pointers. Its 64 KiB hold globals from
  0x0100, the heap from 0x1000, and a 16 KiB stack that grows down from the top.

### The library
These have C's arguments and results. A call is a part of its statement's step, with no frame. It
keeps to its pointer's object or array, and if it stops the program, it has changed nothing. A
program that defines one of these names gets its own.

| Name | On this machine |
|-|-|
| `malloc`, `calloc`, `free` | With no room, the result is NULL. |
| `realloc` | It always moves the block, even to shrink it, so a stale pointer always shows. **A real `realloc` may not move it.** The new block has the old one's type, if that had one, and any added bytes have no value. `realloc(NULL, n)` is `malloc(n)`, and otherwise a size of 0 frees the block and gives NULL. |
| `memcpy`, `memmove`, `memset` | A copy, `realloc`'s too, is like a struct assignment: a pointer stays good, stray or dangling, and a byte with no value stays without one. A pointer that's filled with zeros is NULL. They give no block a type. |
| `strlen`, `strcpy`, `strncpy`, `strcat`, `strcmp`, `strdup` | They convert their strings to `char *`. A missing final 0, or a byte with no value, stops the program. `strcmp` gives -1, 0 or 1. `strncpy` pads with zeros, but adds no final 0 of its own. `strdup`'s block is `char`. |
| `printf` | It knows `%d`, `%i`, `%zu`, `%x`, `%c`, `%s`, `%p` and `%%`. |
| `exit`, `EXIT_SUCCESS`, `EXIT_FAILURE` | The run ends with its frames in place, so that loses no block. The constants are 0 and 1. |
| `assert` | It stops the program if its test is false. |
| `size_t` | It's another name for `int`, so **it's signed,** unlike C's. `%zu` prints as `%d` does. |

In a memory routine or `strncpy`, a count of 0 touches nothing, whatever the pointers are, and a
negative one stops the program. So does a `memcpy`, `strcpy`, `strncpy` or `strcat` between places
that overlap.

## How it works
src/compiler turns the example into instructions for src/machine.stet, whose memory keeps a journal
of each step. From that, scene.stet decodes only the rows that were affected, and reach.stet finds
lost blocks. The example is run three times. The first run (block_types.stet) finds each block's
type. The second (survey.stet) lets structures.stet, layout.stet and packing.stet give every box its
place. In the third, diagram.stet patches one lasting canvas, and wires.stet routes the arrows.
With `--fold`, folds.stet follows each array's stretches in the last two runs, and sheet.stet gives
the diagram those rows in place of the scene's. A row isn't drawn until a picture is wanted, and an
arrow waits in backlog.stet until that or another path depends on it.

## What's proved and what's tested
The proofs are about one part at a time, and about calls that return. It's only tested that the
parts fit together, that your C is run as C would run it, that each value and mark reaches the
printed picture, and that the command doesn't crash.

### Proved
**Memory** (memory.stet, objects.stet)
- A pointer counts as dangling exactly when the object that it was made from has died. No change to
  memory revives an object or reuses its identity, so that lasts, whatever has its address later.
- A write succeeds exactly inside the living object that its pointer was made from, unless that's a
  string literal. A read succeeds exactly inside it too, if each byte has been given a value.
  For a pointer that's been confined to an array, both have to be inside that array as well.
- Once a pointer is confined to an array, it reaches just what it could before that's also in the
  array, wherever it's moved.
- A read gives back the value that was written there, if it fitted, and the object and array that a
  pointer was made from. A copy of a struct or a `char` carries them all, and each byte that it
  writes has a value exactly if its source had one. Neither a write nor a copy changes any other
  bytes.
- A new block overlaps no living object, and has no values yet.
- `free` succeeds exactly for NULL and for the start of a living block, and it ends no other
  object's life.
- No object's address, size or type changes once it's made.
- When a pointer's conversion is recorded, its block gets that type exactly if it's alive and has
  none yet. No other block's type changes.

*Only tested:* that each use of a struct's array confines its pointer, that a pointer keeps its
object and array as it passes through an expression, which assignments count as copies of a
`char`, the reason that's given for a mistake, that variables don't overlap each other, that freed
room is used again, and that every conversion is recorded and its type reaches the block's
allocation.

**The library** (routines.stet)
- A `realloc`, or a memory or string routine, that stops the program has written nothing, and has
  made or freed no block.
- `realloc` stops exactly for a pointer that `free` refuses. It makes a new block whenever one is
  asked for and there's room, and then the old one dies, so every pointer to it dangles. The new one
  has the bytes that fit, just as they were, and the rest have no value. No other object dies, and
  with no room, nothing changes.
- `memcpy`, `memmove`, `memset`, `strcpy`, `strncpy` and `strcat` change no byte that the program
  couldn't write through their first argument. `strlen` and `strcmp` change none.
- `memcpy` and `memmove` stop exactly if their count is negative, or if it's positive and they can't
  read the source or write the target, or `memcpy`'s two places overlap. Otherwise they copy each
  byte as it was.

*Only tested:* that `memcpy` and `memmove` write no more than their count; that a `realloc` that
moves a block changes no other object's bytes; what `memset` and the string routines read, write and
give, and when they stop; which reason is given; the types of the blocks from `realloc` and
`strdup`; and `exit` and `assert`.

**Lost blocks** (reach.stet)
- After each step, a block counts as lost exactly when no chain of pointers leads to it from a
  variable or an unfinished expression. A step marks just the blocks that it loses.
- The search learns of pointers from memory's journal. A write, a copy, a fill or the end of an
  object records there just the pointers that it makes and ends.

*Only tested:* that every `malloc` and `free` reaches the journal, that the search reads all of it,
and that an unfinished expression's pointers are known.

**Rows** (scene.stet)
- A step only decodes a row if something in its box was made, written or ended, or if the object
  that it pointed to died.
- When the journal says that an object died, each row that pointed to it is decoded. It then counts
  as dangling exactly if it's in scope and holds a pointer to a dead object. This covers only rows
  whose type is a pointer, so not a pointer that's kept in a block that's shown as bytes.
- In the boxes that were there before a step, a row counts as changed exactly when it's decoded to
  something new.

*Only tested:* that a row is decoded to the value that memory holds, that a write has just its own
rows decoded and marked, and the row that an arrow aims at.

**Folding** (stretches.stet, folds.stet)
- When an array is folded, each of its items goes into exactly one stretch, in order. A stretch is
  what's drawn as one row.
- Given which neighbors may be folded together, each run of four or more of them becomes one
  stretch, and every other item stays alone.
- Two neighbors only count as equal if they have the same value, and aren't pointers that hold an
  address.

*Only tested:* which neighbors may be folded together at each step. That is, that equal items of one
array are folded unless a mark or an arrow parts them, and that no others are. It's also only tested
that each stretch reaches the picture with the right label and mark, and that a run without `--fold`
isn't affected.

**Lists and trees** (structures.stet)
- A field that's named as pointing back is never among a struct's branches, if the struct has
  another link that isn't so named.

*Only tested:* which of the other links are branches, and that the boxes are laid out along them.

**Boxes** (diagram.stet, canvas.stet)
- Each box is drawn at the place that was planned for it, and no step changes that place. The
  picture has one box for each frame or block that it's been told is alive, and no others.
- Each row that has changed or lost a mark since the last picture is drawn for the next, if its box
  is still there. Beyond those, only the rows of boxes that are new or newly lost are. But after a
  step that adds a box or an arrow, so may be any row that has an arrow or is waiting for one. With
  `--fold`, so is each row that folding has moved, which may be all the rest of an array. Those get
  no mark. Following a step draws no row by itself.

*Only tested:* which rows folding has moved, that the arrows that move are those in the way, that
each is whole and ends at its target, and that `--from` and `--to` show the whole run's pictures.

### Checked on every call
If one of these ever failed, the command would stop with exit code 101 and not print that picture.
- **No two boxes in a picture overlap, each line fits its box, and no arrow is drawn over a box.**
  It's proved that no drawing gets past these checks. That the layout and the routing always pass
  them is only tested.
- With `--fold`, an array's rows fit the room that was kept for them.
- The proofs about memory rely on checks that frames and variables lie outside the heap, and that no
  room is given back twice.
- The proof about lost blocks relies on checks that no block is born twice, that its pointers end
  before it does, and that a lost block is never used again.

### The tests
Random programs are run, their printed pictures are read back by following the lines, and those are
compared with a plain model: each object drawn once, in one place, with nothing over it, and with
the right values, arrows, and marks for changed, dangling and lost.
- Some link and free the nodes of a crowded heap.
- Some have nested calls and scopes, `break`, `continue`, pointers to variables and fields, arrays
  of structs and struct copies. Their steps have to decode exactly the rows that the model says are
  affected. Some end with a mistake, whose reason and line are checked. They never run a line twice,
  so loops and recursion are tested by examples.
- Some convert their blocks late, and have to give the same pictures as with each cast at its
  allocation.
- Some call the library, and have to give the same pictures as with each call written out.
- Some call the memory and string routines with any offsets and counts, and their bytes, results
  and reasons for stopping are checked.
- Some write to arrays and point into them. Their pictures with `--fold` have to show what the plain
  ones do once those are folded by hand, in boxes that keep their place and size.
- Some are shown from a later step, and have to give the same pictures as their whole run.

Other random tests copy pointers byte by byte, write single bytes, copy bytes that have no value,
follow NULL and overwritten pointers, put calls in compound assignments, and reach past the ends of
arrays in structs. More try arrays' sizes against the machine's arithmetic, types that are written
out against typedefs, titles against their rows, strings against the file's bytes, and back links
under any writes.

Lost blocks are also compared with a search of raw memory, under partial pointers and overlapping
copies. The layout is tried on random lists, trees and frames, its height on blocks that keep being
replaced, and the printed lines at widths that the boxes barely fit. The rest of the compiler and
of recognizing lists and trees, and how far the search for lost blocks goes are tested by examples.
Damaged programs, and ones that fill the memory, are tested not to crash the command.
