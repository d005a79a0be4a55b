// Checks that NULL may be moved, and that following it is told apart from following a wild pointer.
import ./test_helpers/runner { last_notes }

expect last_notes(`struct N { char name[256]; struct N *next; } *head = NULL; head = head->next;`)
  == "The program stops here: it follows a NULL pointer."

expect last_notes(`int *p; for (int i = 0; i < 4; i++) ((char *)&p)[i] = -1; *p = 1;`)
  .ends_with("The program stops here: it uses a wild pointer.")

// The ways to follow `p` to the byte that's `n` past it.
table Access | text: Str {
  read_item  | `return p[n];`
  write_item | `*(n + p) = 1;`
  kept       | `char *q = p + n; return *q;`
  passed     | `return *(char *)id((int *)(p + n));`
  moved      | `p += n; p -= n; p += n; printf("%s", p);`
  field      | `struct { char name[999]; int age; } *r = (void *)(p + n); r->age = 1;`
  copied     | `struct { int x, y; } *r = (void *)(p + n), s = *r;`
}

test "NULL is blamed however far it's moved" (access: Access, n: i16) {
  expect last_notes("char *p = NULL; int n = {n}; {access.text}")
    .ends_with("The program stops here: it follows a NULL pointer.")
}

test "an overwritten pointer is blamed whatever its address" (access: Access, n: i16, bits: i16) {
  // One that comes to exactly 0 can't be told from NULL.
  if bits == 0 or Int(bits) + n == 0 or Int(bits) + n == -1000 { return }
  expect last_notes("char *p; *(int *)&p = {bits}; int n = {n}; {access.text}")
    .ends_with("The program stops here: it uses a wild pointer.")
}

expect last_notes("int *p = NULL; free(p += 100);")
  == "! `p` in main points to nothing: it was made from NULL. The program stops here: it frees an address that was made from NULL, which isn't on the heap."

// These bytes come to 0, though each is from a pointer that was moved away from it.
expect last_notes("char *p = NULL, *q = p + 256; p++; *(char *)&p = *(char *)&q;")
  == "! `p` in main points to nothing: it was made from NULL. ! `q` in main points to nothing: it was made from NULL."

test "NULL may be moved, so long as it isn't followed" (n: i16) {
  expect last_notes("""
    char *p = NULL, *q = p + {n};
    int n = q - p, address = (int)&p[n];
    q -= n;
    free(q);
    printf("%d %d %d", n, address, q == NULL);
    """)
    == "Prints \"{n} {n} 1\"."
}
