#!/bin/sh
# Checks that the built program, $PROGRAM, soon shows a late step with --fold. Each should take less
# than a second, and the limit leaves room for a slow machine.
set -eu

expect_soon() {
  (ulimit -t 4; "$PROGRAM" "$1" --fold --from "$2" --to "$2" > out) \
    || { echo "step $2 of $1 wasn't shown within 4 s of CPU time"; exit 1; }
  grep -qF -- "$3" out || { echo "expected '$3' in step $2 of $1"; exit 1; }
}

# Each letter moves the rows of all the later pupils, and so their arrows.
cat > roster.c <<'END'
typedef struct { char name[32]; int *marks; } Pupil;
int main(void) {
  Pupil *roster = malloc(60 * sizeof(Pupil));
  for (int i = 0; i < 60; i++) roster[i].marks = calloc(10, sizeof(int));
  for (int i = 0; i < 60; i++)
    for (int j = 0; j < 32; j++) roster[i].name[j] = 0;
  for (int i = 0; i < 60; i++) free(roster[i].marks);
  free(roster);
  return 0;
}
END
expect_soon roster.c 6000 '[57].name[18..31] ?'
expect_soon roster.c 6432 '✗ `roster` in main is dangling: it pointed to block #1, which was freed.'

# So does a pointer, as it splits each stretch of empty buckets.
cat > table.c <<'END'
typedef struct Node { int key; struct Node *next; } Node;
int main(void) {
  Node **table = calloc(1009, sizeof(Node *));
  for (int i = 0; i < 100; i++) {
    Node *n = malloc(sizeof(Node));
    n->key = i * 37;
    n->next = table[n->key % 1009];
    table[n->key % 1009] = n;
  }
  int count = 0;
  for (Node **p = table; p < table + 1009; p++)
    if (*p) count++;
  return 0;
}
END
expect_soon table.c 3500 '#101 Node'

# Each item moves the rows of all those after it.
cat > backwards.c <<'END'
int main(void) {
  int *a = calloc(3000, sizeof(int));
  for (int i = 2999; i >= 0; i--) a[i] = i + 1;
  return 0;
}
END
expect_soon backwards.c 9000 '[2999]  3000'
