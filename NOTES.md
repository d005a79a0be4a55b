# Notes

## Open questions
SPEC.md is a brief, so these were decided here. The owner may want otherwise.
- **What language are the examples in?** A small part of C, since that's where students meet
  pointers. Its `struct` declarations are the supplied type descriptions.
- **How can a box both keep its place and sit in a tidy list or tree,** when it's allocated before
  it's linked? The example is run once to see where each block ends up, and again to draw it. So a
  picture may have gaps where later boxes will go, and a list that's reversed keeps its boxes and
  turns its arrows around.
- **Is a block lost when `main` returns without freeing it?** Yes, unless a global leads to it.

## Rules that must always hold
1. An object is drawn once, however many pointers reach it.
2. A box keeps its place for as long as it lives, and nothing is drawn over it.
3. A pointer to freed memory stays marked as dangling, even after that address is reused.
4. A block is marked as lost exactly when my program can no longer reach it.
5. The picture tells the truth: each value is what memory holds, each arrow ends at what its pointer
   points to, and what the step changed is marked.
6. A step revisits only the objects that it affects.
7. A mistake in my program is explained, with its line. It never crashes the command.
