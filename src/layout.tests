import random
import ./compiler/compiler
import ./test_helpers/link_generator
import ./test_helpers/scope_generator

fn plan_for(source: Str, width: Int) -> (Survey, Plan) {
  example = compiler.compile(source)
  found = survey.survey(example, 100_000)
  made = plan(found, structures.recognize(example.types, found), width)
  (found, made)
}

// Returns the blocks' places, in order of allocation.
fn blocks(source: Str, width: Int = 120) -> List<Rect> {
  (found, made) = plan_for(source, width)
  found.subjects.filter(subject => subject.is_block()).map(subject => made.places[subject.id])
}

fn list_example(body: Str) -> Text {
  """
    typedef struct N \{ struct N *next; } N;
    N *push(N *next) \{ N *n = malloc(4); n->next = next; return n; }
    int main() \{ {body} }
    """
}

// Returns the plan, once it's known that its boxes fit and have space between them.
fn check_apart(source: Str, width: Int) -> ignorable Plan {
  (found, made) = plan_for(source, width)
  for index, first in found.subjects {
    a = made.places[first.id]
    expect a.width >= first.width and a.height == first.height
    expect a.x >= 0 and a.y >= 0 and a.x + a.width < made.width and a.y + a.height < made.height
    expect a.x + a.width + edge <= width or a.x <= made.heap_x
    for second in found.subjects[..index] {
      if first.life.overlap(second.life) == 0 { continue }
      b = made.places[second.id]
      gap = if first.is_block() or second.is_block() { 2 } else { 0 }  // Frames touch.
      expect a.x >= b.x + b.width + 4
        or b.x >= a.x + a.width + 4
        or a.y >= b.y + b.height + gap
        or b.y >= a.y + a.height + gap
    }
  }

  made
}

type Width = Int where 40 <= it <= 200

test "boxes that are alive together have space between them, and fit the width" (
  seed: Int,
  width: Width,
) {
  made = check_apart(link_generator.generate(seed, 150).source, width)

  // No node of these programs is wider than 20.
  expect made.width <= max(width, made.heap_x + 20 + edge)
}

test "a list runs from left to right, and wraps" {
  source = list_example("N *head = push(push(push(NULL)));")
  [third, second, first] = blocks(source) else panic("there are three")
  expect first.x < second.x < third.x and first.y == second.y == third.y
  [wrapped, _, start] = blocks(source, 70) else panic("there are three")
  expect wrapped.x == start.x and wrapped.y > start.y
}

test "a tree's children are below it, each on its own side" {
  source = """
    struct T \{ struct T *left, *right; };
    int main() \{
      struct T *root = malloc(8);
      root->right = malloc(8); root->left = malloc(8); root->left->right = malloc(8);
    }
    """
  [root, right, left, inner] = blocks(source) else panic("there are four")
  expect left.x < root.x < right.x and left.x < inner.x
  expect root.y < left.y < inner.y and left.y == right.y
}

test "space is used again, so a long run with few blocks stays small" {
  body = each(
    "for (int i = 0; i < 300; i++) \{ N *n = push(NULL); free(n); }",
    "N *top = push(NULL); for (int i = 0; i < 300; i++) \{ N *n = push(top); free(n); }",
    "N **slot = malloc(4); for (int i = 0; i < 300; i++) \{ *slot = push(NULL); free(*slot); }",
    "N *a = push(NULL); for (int i = 0; i < 300; i++) \{ N *b = a->next = push(NULL); free(a); a = b; }",
  )
  expect plan_for(list_example(body), 120).1.height < 20
}

test "a large buffer that each node has for a moment isn't given room beside each node" {
  source = """
    struct N \{ char *buffer; struct N *next; } *head, *n;
    int main() \{
      for (int i = 0; i < 30; i++) \{ n = malloc(8); n->next = head; head = n; n->buffer = malloc(500); free(n->buffer); }
    }
    """
  expect plan_for(source, 120).1.height < 600
}

test "frames are stacked in order of their calls" {
  (found, made) =
    plan_for(`int g; int f(int n) { return n ? f(n - 1) : 0; } int main() { f(1); f(0); }`, 80)
  expect found.subjects.map(subject => made.places[subject.id].y) == [0, 3, 5, 8, 5]
}

// Inserts, removes and reverses the nodes of several lists, some of which own a buffer or a list.
fn churning_lists(seed: u16) -> Text {
  """
    typedef struct Item \{ struct Item *next; } Item;
    typedef struct N \{ char *text; Item *items; struct N *next; } N;
    N *heads[3];
    int seed = {seed};
    int below(int n) \{ seed = (seed * 1103 + 12345) % 65521; return seed / 7 % n; }
    int main() \{
      for (int i = 0; i < 80; i++) \{
        N **link = &heads[below(3)];
        while (*link && below(3)) link = &(*link)->next;
        N *n = *link, *rest;
        int choice = n ? below(9) : 0;
        if (choice < 3) \{ *link = calloc(1, sizeof(N)); (*link)->next = n; }
        else if (choice < 5) \{ *link = n->next; free(n->text); free(n); }
        else if (choice < 6) \{ free(n->text); n->text = malloc(1 + below(50)); }
        else if (choice < 8) \{ Item *item = malloc(4); item->next = n->items; n->items = item; }
        else for (*link = NULL; n; n = rest) \{ rest = n->next; n->next = *link; *link = n; }
      }
    }
    """
}

expect blocks(churning_lists(1)).size > 40

test "lists that change, and what their nodes own, stay apart and fit the width" (
  seed: u16,
  width: Width,
) {
  check_apart(churning_lists(seed), width)
}

test "so do nested frames, and the blocks that they point to" (seed: Int, width: Width) {
  check_apart(scope_generator.generate(seed, 100).source, width)
}

table Block | allocation: Str          | links: Int {
  tree      | "(struct T *)malloc(8)"  | 2
  list      | "(struct L *)malloc(4)"  | 1
  owner     | "(struct O *)malloc(12)" | 3
  array     | "(void **)malloc(8)"     | 2
}

// Replaces the blocks in a few variables, again and again. Each new block is linked from the last,
// or from any other. The kinds of block take turns.
fn replacements(seed: Int, kinds: [Block], most_alive: Int) -> Text {
  var rng = random.new(seed), slots = List<Block?>.filled(most_alive, none), last = 0
  var source = """
    struct T \{ struct T *left, *right; };
    struct L \{ struct L *next; };
    struct O \{ struct T *tree; struct L *list; void *other; };
    void *slots[{most_alive}];
    int main() \{
    """
  for turn in 0..200 {
    (slot, kind) = ((last + 1 + rng.below(most_alive - 1)) % most_alive, kinds[turn % kinds.size])
    source.add("free(slots[{slot}]); slots[{slot}] = {kind.allocation};\n")
    slots[slot] = kind
    parent = if rng.chance(0.8) { last } else { rng.below(most_alive) }
    if slots[parent] is some(holder) {
      source.add("((void **)slots[{parent}])[{rng.below(holder.links)}] = slots[{slot}];\n")
    }

    last = slot
  }

  source + "}"
}

type FewBlocks = Int where 2 <= it <= 6

test "the height goes by how many blocks are alive at once, whatever they make up" (
  seed: Int,
  kinds: [Block; 2],
  most_alive: FewBlocks,
  width: Width,
) {
  made = check_apart(replacements(seed, kinds, most_alive), width)

  // A block and the gap below it take 7 rows at most, and less than that is wasted above each.
  expect made.height <= 2 * edge + 2 * 7 * most_alive
}

test "a node that outlives its structure doesn't keep all of its rows" {
  source = """
    typedef struct T \{ struct T *left, *right; } T;
    T *roots[10];
    T *make(int depth) \{ T *t = calloc(1, 8); if (depth) t->left = make(depth - 1); return t; }
    void drop(T *t) \{ if (t) \{ drop(t->left); free(t); } }
    int main() \{ for (int i = 0; i < 10; i++) \{ roots[i] = make(10); drop(roots[i]->left); } }
    """
  expect plan_for(source, 120).1.height <= 2 * edge + 7 * 20
}

test "a tree keeps its shape if nothing is allocated after the first free" {
  source = """
    typedef struct T \{ struct T *left, *right; } T;
    int main() \{
      T *a = malloc(8), *b = a->left = malloc(8), *c = b->right = malloc(8);
      c->left = malloc(8), free(a);
      free(b);
    }
    """
  expect blocks(source, each(40, 120)).map(block => block.y) == [3, 9, 15, 21]
}
