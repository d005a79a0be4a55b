# Notes

## Rules that must always hold
1. An object is drawn once, however many pointers reach it. With `--fold`, each item of an array is
   in exactly one row.
2. A box keeps its place, size and type for as long as it lives, and nothing is drawn over it.
3. A pointer to freed memory stays marked as dangling, even after that address is reused. That goes
   for a pointer field, however its own block was allocated, and for every pointer to a block that
   `realloc` has moved, even one inside the new block.
4. A block is marked as lost exactly when the program can no longer reach it.
5. The picture tells the truth: each value is what memory holds, each arrow ends at what its pointer
   points to, and what the step changed is marked.
6. A step revisits only the objects that it affects. The search for lost blocks may follow a whole
   ring to learn that nothing is lost, but those blocks aren't decoded or drawn again.
7. A mistake in the program is explained, with its line. It never crashes the command.
8. No access through an array in a struct reaches anything outside that array.
9. A byte that has no value never gains one by being copied.
10. A library call that stops the program has written nothing, and has made or freed no block.
11. A field that's named as pointing back is never a branch, if its struct has another link to its
    own kind that isn't so named. Its name is its whole label, so `parent.node` and `feedback[0]`
    both count.
12. A string holds only the bytes that were written in the source, and its final 0.
13. `--from` and `--to` show the same pictures as the whole run does at those steps, with or without
    `--fold`.

## Other rules
### Steps and boxes
- A step is a declaration, a statement, a test, a call, a return, or the end of a scope that has
  variables. One that changes nothing has no picture, unless it's the first shown, it goes wrong, or
  `--pause` is on.
- Writing the value that's already there isn't a change. Nor is writing to a struct's padding, which
  isn't drawn.
- A frame has a row for each of its function's variables, which is blank while that's out of scope.
- A freed block's box goes at once.
- A title gives a block's own count first, as in `int[2][5]`, and none if it has just one item.
- A name of more than 40 characters loses its middle in a box.

### Places and arrows
- A box is placed for the list or tree that it will join later. So a picture may have gaps where
  later boxes will go, and a list that's reversed keeps its boxes and turns its arrows around.
- To fit the width, a list wraps, a tree stacks its branches, and the room for arrows shrinks as far
  as it has to.
- A picture's height goes by how many blocks are alive at once. If a structure, or the whole heap,
  would be taller than one column of its living blocks ever is, each block takes the highest rows
  that are free. That never happens to a program that allocates nothing after its first `free`.
- An arrow may move to let in a new box or a link between neighbors. One that would span more than
  200 rows, or has no way through, is shown as `○` until its pointer changes, or folding moves
  either end.

### Folding
- Only the rows inside an array ever move, and a row isn't marked just for moving. An array's spare
  rows come at its end, and an array of arrays or of structs shares them among its items.
- Items that have the same few bytes set, such as `0x??????01`, fold as `?` does. A dangling or
  stray pointer doesn't fold, and nor do a block's spare bytes, like `byte 8`.
- An array that's out of scope keeps its rows, blank. One that never comes into scope has as many as
  if its items were all equal.

### Mistakes
- The program stops at a NULL, dangling, stray or out-of-bounds access, a read of a value that was
  never set, a bad `free`, a write to a string literal, a full stack, arithmetic that overflows or
  divides by zero, or a function other than `main` that ends without its result.
- An overrun's reason names the array as its rows do, or by its field if the object is drawn as
  another type. If the struct is dead or out of bounds, the reason names what the struct has left.
  But in a block that's too small for its struct, an array that fits is still named for an overrun
  that stays in the block.
- Moving NULL, as in `&p->next` or `p + 1`, doesn't stop the program. Following the result counts as
  following NULL, however far it was moved.
- A `char` with no value, padding included, may be assigned to a `char` or initialize one, if the
  assignment's own value is dropped. The target then has no value, which is a change if it had one.
  A cast, `?:` or comma on the way is a use, and so is passing or returning it.

### Pointers and lost blocks
- `free`, `realloc`, comparison and subtraction take no notice of which array a pointer belongs to,
  so `realloc(p->name, n)` moves the whole block if `name` is at its start.
- A pointer that's copied byte by byte is as good as the original, whatever types the bytes pass
  through, and even by a string routine. One that's put together from the bytes of two is wild,
  unless they share their object and array.
- `(int)p` is only a number. So is the result of any arithmetic on a pointer's byte, even `& 0xff`,
  what `memset` writes, and `strncpy`'s padding.
- A block isn't lost while an unfinished expression, an out-of-bounds pointer or even a part of a
  pointer still leads to it. One that `main` returns without freeing is lost, unless a global leads
  to it.

### A block's type
- A block's rows, marks, place and part in a list or tree are just as if the cast to its type had
  been written at the allocation. A conversion that comes after a fault or `--max-steps` gives it no
  type.
- If a block's first pointer is to a struct that's defined further down the file, the block has that
  type. If the struct is never defined, the block stays as bytes.
- `printf`'s `%s` converts its argument to `char *`.

### The library
- A call's picture and notes are as if its allocation, writes and `free` were written out in one
  statement.
- `malloc` gives the lowest free address, a multiple of 8. `realloc`'s new block goes where `malloc`
  would put it while the old one still lives.
- With no room or a negative size, `realloc` gives NULL, with `malloc`'s note, and leaves the old
  block alone. A pointer that `free` would refuse stops it with `free`'s reason, whatever the size.
- If a call has several reasons to stop, the order is count, source, target, overlap. Its target is
  checked as one write, so one that overruns a string literal is blamed for the overrun.
- Two places overlap if the source bytes that a copy would read, a final 0 included, meet those that
  it would write, padding included.
- The string routines read no further than they need. `strcmp` reads both strings in step, the left
  one first, so it stops for the earliest byte that it can't read. It compares bytes as 0 to 255.
- `exit`'s note gives its number whole, even outside 0 to 255. `assert` has no note.
- Even a prototype makes a library name the program's own, so it then needs a body. Using the name
  above that declaration is refused, except for `malloc`, `calloc`, `free`, `printf` and `size_t`,
  which are the built-in ones until then.

### The source
- An array's size is worked out in `int`s, as the machine would. It may have a sign or a character
  constant, but no cast or other operator outside a `sizeof`.
- `const` and `#include` are accepted and ignored, and so is `static` outside a function.
- Source that's nested more than about 200 deep is refused.
