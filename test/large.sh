#!/bin/sh
# Runs examples that fill the machine's memory through the built program, $PROGRAM.
set -eu

expect_count() {
  found=$(grep -oF -- "$2" out | wc -l)
  [ "$found" -eq "$1" ] || { echo "expected '$2' $1 times, but found it $found times"; exit 1; }
}

# Shows only the last step, which the command itself reports when it's asked for a later one.
show_last_step() {
  last=$("$PROGRAM" "$@" --max-steps 1000000 --from 1000000 2>&1 | sed -n 's/.*ends at step //p')
  "$PROGRAM" "$@" --max-steps 1000000 --from "$last" > page
  sed -n '/^Step/,$p' page > out  # This leaves out the key.
}

# The longest list that fits is built, reversed and lost. Each node is drawn once.
cat > list.c <<'END'
typedef struct N { int value; struct N *next; } N;
int main() {
  N *head = NULL, *done = NULL, *n;
  while ((n = calloc(1, sizeof(N)))) { n->next = head; head = n; }
  while (head) { n = head; head = n->next; n->next = done; done = n; }
}
END
show_last_step list.c
expect_count 5632 '└ LOST'
expect_count 5631 '●'

# The longest list comes from a helper, and then every other node is freed.
cat > helper.c <<'END'
typedef struct N { struct N *next, *spare; } N;
N *head;
void *get() { return calloc(1, sizeof(N)); }
int main() {
  void *raw;
  while ((raw = get())) { N *n = raw; n->next = head; head = n; }
  for (N *n = head; n; n = n->next) { n->spare = n->next; n->next = n->spare->next; free(n->spare); }
}
END
show_last_step helper.c
expect_count 2816 ' N ─'
expect_count 2816 'is dangling'

# The deepest tree that fits.
cat > spine.c <<'END'
struct T { struct T *left, *right; } *root, *n;
int main() { while ((n = calloc(1, 8))) { n->left = root; root = n; } }
END
show_last_step spine.c
expect_count 5632 '┌ #'
expect_count 0 '└ LOST'

# Thousands of pointers dangle at once, and their address is used again.
cat > fan.c <<'END'
int **all, *again;
int main() {
  all = malloc(11000 * sizeof(int *));
  int *one = malloc(4);
  for (int i = 0; i < 11000; i++) all[i] = one;
  free(one);
  again = malloc(4);
}
END
show_last_step fan.c
expect_count 11000 'is dangling'

# A tree of at most 4 nodes stays short, though it has had 600.
cat > churn.c <<'END'
typedef struct T { int key; struct T *left, *right; } T;
T *insert(T *t, int key) {
  if (!t) { t = calloc(1, sizeof(T)); t->key = key; }
  else if (key < t->key) t->left = insert(t->left, key);
  else t->right = insert(t->right, key);
  return t;
}
T *drop_least(T *t) {
  if (!t->left) { T *rest = t->right; free(t); return rest; }
  t->left = drop_least(t->left);
  return t;
}
int main(void) {
  T *root = NULL;
  for (int i = 0; i < 600; i++) {
    root = insert(root, i * 7 % 11 + i);
    if (i >= 3) root = drop_least(root);
  }
  return 0;
}
END
"$PROGRAM" churn.c --width 120 --max-steps 1000000 > out
tallest=$(awk '/HEAP$/ { top = NR } /┘/ && NR - top >= most { most = NR - top + 1 } END { print most }' out)
[ "$tallest" -le 80 ] || { echo "a picture has $tallest lines"; exit 1; }

# The largest strings go through every routine.
cat > strings.c <<'END'
int main() {
  char *a = malloc(22528), *b;
  memset(a, 'x', 22527), a[22527] = 0;
  b = strdup(a);
  strcat(strncpy(b, "y", 22528), a + 1);
  memmove(b + 1, b, 22526);
  strcpy(a, b), memcpy(b, a, 22528);
  assert(strlen(b) == 22527 && strcmp(a, b) == 0);
  free(b), b = realloc(a, 22528), exit(0);
}
END
show_last_step strings.c
expect_count 3 "121 'y'"  # One is the literal's.
expect_count 22525 "120 'x'"

# The largest block that can move is full of pointers to itself.
cat > moved.c <<'END'
void **all;
int main() {
  all = malloc(22528);
  for (int i = 0; i < 5632; i++) all[i] = all + i;
  all = realloc(all, 22528);
}
END
show_last_step moved.c
expect_count 5632 'is dangling'

# Recursion without an end fills the stack.
echo 'int f(int n, int *up) { return f(n + 1, &n); } int main() { f(0, NULL); }' > deep.c
code=0
"$PROGRAM" deep.c --from 1024 > out 2> err || code=$?
[ "$code" -eq 1 ]
grep -qF 'the stack is full' err

# With --fold, the largest block is a few rows, even while a loop fills it and a pointer walks on.
cat > folded.c <<'END'
char *all;
int main() {
  all = malloc(45056);
  for (char *p = all; p < all + 45056; p++) *p = 'x';
}
END
show_last_step folded.c --fold
expect_count 1 "[0..45055] 120 'x'"
[ "$(wc -l < out)" -le 20 ] || { echo "the folded picture has $(wc -l < out) lines"; exit 1; }

# Pointers that hold an address all keep their rows.
show_last_step fan.c --fold
expect_count 11000 'is dangling'
show_last_step strings.c --fold
expect_count 1 "[2..22526] 120 'x'"
