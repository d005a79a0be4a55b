# memdraw

Runs a small C program on an invented machine, and draws its stack and heap after each step. Lists
are laid out in lines and trees from the top down, and no box ever moves.

    stet build -o memdraw
    ./memdraw examples/list.c --from 26 --to 26

    Step 26, line 15: *link = node;

       STACK                   HEAP
       ┌ main ────────┐
       │ head  0x1008 ●──────┐
       │              │      │
       └────── 0xfff0 ┘      └►┌ #2 Node ─────┐   ┌►┌ #3 Node ─────┐   ┌►┌ #1 Node ─────┐
       ┌ insert ──────┐        │ value     10 │   │ │ value     20 │   │ │ value     30 │
       │ link  0x100c ●───────►│*next  0x1010 ●───┤ │ next  0x1000 ●───┘ │ next    NULL │
       │ value     20 │        └────── 0x1008 ┘   │ └────── 0x1010 ┘     └────── 0x1000 ┘
       │ node  0x1010 ●───────┐                   │
       └────── 0xffdc ┘       └───────────────────┘

A pointer to freed memory stays marked, even when a new block has the same address:

    ./memdraw examples/dangling.c --from 4 --to 4

    Step 4, line 7: int *new = malloc(sizeof(int));

    STACK                HEAP
    ┌ main ────────┐
    │ old   0x1000 ✗
    │*new   0x1000 ●───┐
    └────── 0xfff0 ┘   └►┌ #2 int ──────┐
                         │            ? │
                         └ new ─ 0x1000 ┘

      Allocated block #2: 4 bytes at 0x1000.
      ✗ `old` in main is dangling: it pointed to block #1, which was freed.

## Running it
    ./memdraw examples/tree.c              # every step
    ./memdraw examples/tree.c --pause      # one step at a time, on a clear screen
    ./memdraw --width 100 < examples/roster.c

`--max-steps` stops a program that runs on, after 10,000 steps by default. The exit code is 0 if the
program ran to its end, 1 if it went wrong or was stopped, 2 if it or an option was refused, and 3
if output was lost.

| Mark | Meaning |
|-|-|
| `*`, `new` | This step changed the row, or made the box. |
| `?` | It hasn't been given a value. |
| `●──►` | A pointer. It ends at a box's top row for the whole block, or else at a variable, field or item. |
| `✗` | A dangling pointer, to a freed block or a variable that's out of scope. |
| `!` | A stray pointer, which has left its object or had its bytes overwritten. |
| `○` | A good pointer whose arrow has no room. A note names its target. |
| `LOST`, dashed walls | The program can no longer reach this block to free it. |

## Writing an example
The program's own `struct` and `typedef` declarations describe its types. A heap block has the type
of the first pointer, other than `void *`, that its address is converted to while it lives. That may
be in any later step or function, by a cast, an initializer, an assignment, an argument or a return,
and following a pointer counts too. The block is drawn with that type from the step that allocates
it, so one helper that returns `void *` can serve several types.

A block that's never converted is shown as bytes. One that's used as two types keeps the first, so a
pointer that's stored in a `char` buffer is shown as bytes, with no arrow and no mark if it dangles.

- **It has** `char`, `short`, `int`, `void`, pointers, arrays, structs, globals, functions, C's
  operators, casts, `sizeof`, `if`, `while`, `do`, `for`, `break`, `continue`, initializer lists,
  strings, `#define NAME NUMBER`, `malloc`, `calloc`, `free` and a simple `printf`.
- **It lacks** other number types, unions, enums, `switch`, `goto`, function pointers, returning a
  struct, casting a number to a pointer, and the rest of the library.
- **The machine** is little-endian, with 4-byte ints and pointers. Its 64 KiB hold globals from
  0x0100, the heap from 0x1000, and a 16 KiB stack that grows down from the top.

## How it works
src/compiler turns the example into instructions for src/machine.stet, whose memory keeps a journal
of each step. From that, scene.stet decodes only the rows that were affected, and reach.stet finds
lost blocks. The example is run three times. The first run (block_types.stet) finds each block's
type. The second (survey.stet) lets structures.stet and layout.stet give every box its place. In the
third, diagram.stet patches one lasting canvas, and wires.stet routes the arrows.

## What's proved and what's tested
**Proved,** of the machine's memory:
- A pointer counts as dangling exactly when the object that it was made from has died. No change to
  memory revives an object or reuses its identity, so that lasts, whatever has its address later.
- A read only succeeds inside the living object that its pointer was made from. A write succeeds
  exactly there, unless that's a string literal.
- Freeing an object succeeds exactly when the pointer is to the start of a living block, and it ends
  no other object's life.
- No object's address, size or type changes once it's made.

It's also proved that no step changes the plan that gives each box its place, and that recording a
conversion gives a type to the pointer's own block alone, exactly when that's alive and has none yet.

**Only tested:** that pointers carry the right object through a program, that every conversion is
recorded and its type reaches the block's allocation, and all of the drawing.

Random programs are run, their printed pictures are read back by following the lines, and those are
compared with a plain model: each object drawn once, in one place, with nothing over it, and with
the right values, arrows, and marks for changed, dangling and lost. Others convert their blocks
late, and have to give the same pictures as with each cast at its allocation. The compiler, the
recognition of lists and trees, and how little a step revisits are tested by examples. Damaged
programs, and ones that fill the memory, are tested not to crash the command.
