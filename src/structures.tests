// Checks which structs are recognized as lists and trees, and along which fields.
import ./compiler/compiler
import ./test_helpers/runner { shown }

// Describes the forest, as in "list(next) 1>2 2>3", where the numbers are the blocks'.
fn recognized(fields: Str, body: Str) -> Text {
  example = compiler.compile("""
    typedef struct N \{ {fields} } N;
    N *make() \{ return calloc(1, sizeof(N)); }
    int main() \{ N *a = make(), *b = make(), *c = make(); {body} a = a; a = a; a = a; }
    """)
  found = survey.survey(example, 1000)
  structures = recognize(example.types, found)
  branches = structures.branches[TypeId(4)]
  var text = "{form_of(branches).name}({branches.map(branch => branch.label).join(" ")})"
  for index, member in structures.members {
    for child in member.children {
      text.add(" {number_of(found, index)}>{number_of(found, child)}")
    }
  }

  text
}

fn number_of(found: Survey, index: Int) -> Int {
  if found.subjects[index].object.role is :block(number) {
    number
  } else {
    panic("frames have no links")
  }
}

const next = "struct N *next;"

test "a list is recognized in whatever order it's linked" {
  expect recognized(next, "c->next = b; b->next = a;") == "list(next) 2>1 3>2"
}

test "a ring is cut at its newest link" {
  expect recognized(next, "a->next = b; b->next = c; c->next = a;") == "list(next) 1>2 2>3"
}

test "a ring that's grown from one node starts there" {
  body = "a->next = a; b->next = a; a->next = b; c->next = a; b->next = c;"
  expect recognized(next, body) == "list(next) 1>2 2>3"
}

test "a list that's reversed keeps the order that it was built in" {
  body = "a->next = b; b->next = c; a->next = NULL; b->next = a; c->next = b;"
  expect recognized(next, body) == "list(next) 1>2 2>3"
}

test "a node that's put in the middle of a list stays there when the list is reversed" {
  body = "a->next = b; c->next = b; a->next = c; a->next = NULL; c->next = a; b->next = c;"
  expect recognized(next, body) == "list(next) 1>2 1>3"
}

test "a doubly linked list is a list" {
  body = "a->next = b; b->prev = a; b->next = c; c->prev = b;"
  expect recognized("struct N *prev, *next;", body) == "list(next) 1>2 2>3"
  renamed = body.replace("next", "on").replace("prev", "off")
  expect recognized("struct N *on, *off;", renamed) == "list(on) 1>2 2>3"
}

test "a tree's parent pointers aren't branches" {
  expect recognized("struct N *up, *l, *r;", "a->up = b; b->l = a; c->up = b; b->r = c;")
    == "tree(l r) 2>1 2>3"
}

table Field | declared: Str | place: Str   | is_named_back: Bool {
  next      | "next"        | "next"       | false
  left      | "left"        | "left"       | false
  up        | "up"          | "up"         | false
  prev      | "prev"        | "prev"       | true
  previous  | "pPrevious"   | "pPrevious"  | true
  parent    | "PARENT"      | "PARENT"     | true
  back      | "go_back[1]"  | "go_back[0]" | true
}

type Node = a | b | c

// Each write is of one node's field, and may be answered by a field of the node that it points to.
data Write { from: Node, field: u8, to: Node?, answer: u8? }

fn statements(fields: [Field], writes: [Write]) -> Text {
  var body = ""
  for Write { from, field, to, answer } in writes {
    body.add("{from.name}->{fields[Int(field) % fields.size].place} = {to?.name else "NULL"};")
    if to is some(node) and answer is some(other) {
      body.add("{node.name}->{fields[Int(other) % fields.size].place} = {from.name};")
    }
  }

  body
}

// A `void *` can't be a branch, and has no say in which other fields are.
test "whatever a run does, fields that are named as pointing back count only if all are" (
  drawn: [Field; 4],
  writes: [Write; 8],
) {
  fields = Set.of(drawn).keys()
  body = statements(fields, writes)
  shape = recognized(fields.map(field => "struct N *{field.declared};").join(" "), body)
  if fields.all(field => field.is_named_back) {
    expect not shape.starts_with("single")
    return
  }

  untyped = fields.map(
    field => "{if field.is_named_back { "void" } else { "struct N" }} *{field.declared};"
  )
  expect shape == recognized(untyped.join(" "), body)
}

test "a struct whose links are all named as pointing back is judged by the run" {
  expect recognized("struct N *parent;", "a->parent = b;") == "list(parent) 1>2"
  expect recognized("struct N *back, *prev;", "a->back = b; b->prev = a;") == "list(back) 1>2"
  expect recognized("struct N *back, *prev;", "a->back = b; a->prev = c;")
    == "tree(back prev) 1>2 1>3"
}

test "a search tree whose insert sets `parent` on the way down has its root on top" {
  source = """
    typedef struct Node \{ int key; struct Node *left, *right, *parent; } Node;
    Node *root;
    void insert(int key) \{
      Node *n = calloc(1, sizeof(Node)), **link = &root;
      n->key = key;
      while (*link) \{
        n->parent = *link;
        link = key < n->parent->key ? &n->parent->left : &n->parent->right;
      }
      *link = n;
    }
    int main(void) \{ insert(1); insert(4); insert(2); insert(5); insert(3); }
    """
  expect shown(source, from: 61, to: 61) == """
    Node is drawn as a tree, along `left`, `right`.

    Step 61, line 12: }

       STACK                  HEAP
       ┌ globals ─────┐
       │ root  0x1000 ●──────────┐
       └────── 0x0100 ┘          │
                                 └►┌ #1 Node ──────┐◄───────────┐
                                   │ key         1 │            │
                                   │ left     NULL │            │
                                   │ right  0x1010 ●──┐         │
                                   │ parent   NULL │  │         │
                                   └─────── 0x1000 ┘  │         │
                                                      │         │
                                                      ▼         │
                            ┌────────────────►┌ #2 Node ──────┐◄│────────────────┐
                            │                 │ key         4 │ │                │
                            │         ┌───────● left   0x1020 │ │                │
                            │         │       │ right  0x1030 ●─│──────┐         │
                            │         │       │ parent 0x1000 ●─┘      │         │
                            │         │       └─────── 0x1010 ┘        │         │
                            │         │                                │         │
                            │         ▼                                ▼         │
                            │ ┌ #3 Node ──────┐◄───────────┐   ┌ #4 Node ──────┐ │
                            │ │ key         2 │            │   │ key         5 │ │
                            │ │ left     NULL │            │   │ left     NULL │ │
                            │ │ right  0x1040 ●──┐         │   │ right    NULL │ │
                            └─● parent 0x1010 │  │         │   │ parent 0x1010 ●─┘
                              └─────── 0x1020 ┘  │         │   └─────── 0x1030 ┘
                                                 │         │
                                                 ▼         │
                                         ┌ #5 Node ──────┐ │
                                         │ key         3 │ │
                                         │ left     NULL │ │
                                         │ right    NULL │ │
                                         │ parent 0x1020 ●─┘
                                         └─────── 0x1040 ┘

      main returns 0.
    """
}

test "so has one that rotates each new key up to its root" {
  source = """
    typedef struct Node \{ int key; struct Node *left, *right, *parent; } Node;
    Node *root;
    void rotate(Node *x) \{
      Node *p = x->parent, *g = p->parent, *inner;
      if (x == p->left) \{ inner = p->left = x->right; x->right = p; }
      else \{ inner = p->right = x->left; x->left = p; }
      if (inner) inner->parent = p;
      p->parent = x; x->parent = g;
      if (!g) root = x; else if (g->left == p) g->left = x; else g->right = x;
    }
    void insert(int key) \{
      Node *n = calloc(1, sizeof(Node)), *p = NULL, **link = &root;
      while (*link) \{ p = *link; link = key < p->key ? &p->left : &p->right; }
      n->key = key; n->parent = p; *link = n;
      while (n->parent) rotate(n);
    }
    int main(void) \{ insert(1); insert(3); insert(2); }
    """
  expect shown(source, from: 76, to: 76) == """
    Node is drawn as a tree, along `left`, `right`.

    Step 76, line 16: }

       STACK                      HEAP
       ┌ globals ─────┐
       │ root  0x1020 ●────────────────────┐
       └────── 0x0100 ┘                    │
       ┌ main ────────┐         ┌──────────┴►┌ #3 Node ──────┐◄───────────┐
       └────── 0xfff8 ┘         │            │ key         2 │            │
                                │         ┌──● left   0x1000 │            │
                                │         │  │ right  0x1010 ●─┐          │
                                │         │  │ parent   NULL │ └┐         │
                                │         │  └─────── 0x1020 ┘  │         │
                                │         │                     │         │
                                │         ▼                     ▼         │
                                │ ┌ #1 Node ──────┐     ┌ #2 Node ──────┐ │
                                │ │ key         1 │     │ key         3 │ │
                                │ │ left     NULL │     │ left     NULL │ │
                                │ │ right    NULL │     │ right    NULL │ │
                                └─● parent 0x1020 │     │ parent 0x1020 ●─┘
                                  └─────── 0x1000 ┘     └─────── 0x1010 ┘

      insert returns.
    """
}

test "a list whose `prev` is never set is still a list" {
  source = """
    typedef struct Node \{ int v; struct Node *prev, *next; } Node;
    int main(void) \{
      Node *a = calloc(1, sizeof(Node));
      a->next = calloc(1, sizeof(Node));
      a->next->next = calloc(1, sizeof(Node));
      exit(0);
    }
    """
  expect shown(source, from: 4, to: 4) == """
    Node is drawn as a list, along `next`.

    Step 4, line 5: a->next->next = calloc(1, sizeof(Node));

    STACK                HEAP
    ┌ main ────────┐
    │ a     0x1000 ●───┐
    └────── 0xfff4 ┘   │
                       └►┌ #1 Node ─────┐   ┌►┌ #2 Node ─────┐   ┌►┌ #3 Node ─────┐
                         │ v          0 │   │ │ v          0 │   │ │ v          0 │
                         │ prev    NULL │   │ │ prev    NULL │   │ │ prev    NULL │
                         │ next  0x1010 ●───┘ │*next  0x1020 ●───┘ │ next    NULL │
                         └────── 0x1000 ┘     └────── 0x1010 ┘     └ new ─ 0x1020 ┘

      Allocated block #3: 12 bytes at 0x1020.
    """
}

test "a rotated tree is still a tree, with the shape that lasted" {
  expect recognized("struct N *l, *r;", "a->r = b; b->r = c; b->l = a; a->r = NULL;")
    == "tree(l r) 2>3 2>1"
}

test "a tree gets the shape that it has when the call that changed it has returned" {
  example = compiler.compile("""
    struct T \{ struct T *l, *r; } *a, *b;
    void rotate() \{ b = a->r = malloc(8); for (int i = 0; i < 9; i++); b->l = a; a->r = NULL; }
    int main() \{ a = malloc(8); rotate(); }
    """)
  found = survey.survey(example, 1000)
  parents = recognize(example.types, found).members.filter_map(member => member.parent)
  expect parents.map(index => number_of(found, index)) == [2]
}

test "a node that's pushed after a pop joins the same list" {
  expect recognized(next, "b->next = a; c->next = b; free(c); c = make(); c->next = b;")
    == "list(next) 2>1 3>2 3>4"
}

test "a block hangs from its owner" {
  expect recognized("char *name;", "b->name = malloc(3);") == "single() 2>4"
}
