// Examples of lists and trees whose nodes have a field that's named as pointing back.
import ./test_helpers/runner { shown }

test "a search tree whose insert sets `parent` on the way down has its root on top" {
  source = """
    typedef struct Node \{ int key; struct Node *left, *right, *parent; } Node;
    Node *root;
    void insert(int key) \{
      Node *n = calloc(1, sizeof(Node)), **link = &root;
      n->key = key;
      while (*link) \{
        n->parent = *link;
        link = key < n->parent->key ? &n->parent->left : &n->parent->right;
      }
      *link = n;
    }
    int main(void) \{ insert(1); insert(4); insert(2); insert(5); insert(3); }
    """
  expect shown(source, from: 61, to: 61) == """
    Node is drawn as a tree, along `left`, `right`.

    Step 61, line 12: }

       STACK                  HEAP
       ┌ globals ─────┐
       │ root  0x1000 ●──────────┐
       └────── 0x0100 ┘          │
                                 └►┌ #1 Node ──────┐◄───────────┐
                                   │ key         1 │            │
                                   │ left     NULL │            │
                                   │ right  0x1010 ●──┐         │
                                   │ parent   NULL │  │         │
                                   └─────── 0x1000 ┘  │         │
                                                      │         │
                                                      ▼         │
                            ┌────────────────►┌ #2 Node ──────┐◄│────────────────┐
                            │                 │ key         4 │ │                │
                            │         ┌───────● left   0x1020 │ │                │
                            │         │       │ right  0x1030 ●─│──────┐         │
                            │         │       │ parent 0x1000 ●─┘      │         │
                            │         │       └─────── 0x1010 ┘        │         │
                            │         │                                │         │
                            │         ▼                                ▼         │
                            │ ┌ #3 Node ──────┐◄───────────┐   ┌ #4 Node ──────┐ │
                            │ │ key         2 │            │   │ key         5 │ │
                            │ │ left     NULL │            │   │ left     NULL │ │
                            │ │ right  0x1040 ●──┐         │   │ right    NULL │ │
                            └─● parent 0x1010 │  │         │   │ parent 0x1010 ●─┘
                              └─────── 0x1020 ┘  │         │   └─────── 0x1030 ┘
                                                 │         │
                                                 ▼         │
                                         ┌ #5 Node ──────┐ │
                                         │ key         3 │ │
                                         │ left     NULL │ │
                                         │ right    NULL │ │
                                         │ parent 0x1020 ●─┘
                                         └─────── 0x1040 ┘

      main returns 0.
    """
}

test "so has one that rotates each new key up to its root" {
  source = """
    typedef struct Node \{ int key; struct Node *left, *right, *parent; } Node;
    Node *root;
    void rotate(Node *x) \{
      Node *p = x->parent, *g = p->parent, *inner;
      if (x == p->left) \{ inner = p->left = x->right; x->right = p; }
      else \{ inner = p->right = x->left; x->left = p; }
      if (inner) inner->parent = p;
      p->parent = x; x->parent = g;
      if (!g) root = x; else if (g->left == p) g->left = x; else g->right = x;
    }
    void insert(int key) \{
      Node *n = calloc(1, sizeof(Node)), *p = NULL, **link = &root;
      while (*link) \{ p = *link; link = key < p->key ? &p->left : &p->right; }
      n->key = key; n->parent = p; *link = n;
      while (n->parent) rotate(n);
    }
    int main(void) \{ insert(1); insert(3); insert(2); }
    """
  expect shown(source, from: 76, to: 76) == """
    Node is drawn as a tree, along `left`, `right`.

    Step 76, line 16: }

       STACK                      HEAP
       ┌ globals ─────┐
       │ root  0x1020 ●────────────────────┐
       └────── 0x0100 ┘                    │
       ┌ main ────────┐         ┌──────────┴►┌ #3 Node ──────┐◄───────────┐
       └────── 0xfff8 ┘         │            │ key         2 │            │
                                │         ┌──● left   0x1000 │            │
                                │         │  │ right  0x1010 ●─┐          │
                                │         │  │ parent   NULL │ └┐         │
                                │         │  └─────── 0x1020 ┘  │         │
                                │         │                     │         │
                                │         ▼                     ▼         │
                                │ ┌ #1 Node ──────┐     ┌ #2 Node ──────┐ │
                                │ │ key         1 │     │ key         3 │ │
                                │ │ left     NULL │     │ left     NULL │ │
                                │ │ right    NULL │     │ right    NULL │ │
                                └─● parent 0x1020 │     │ parent 0x1020 ●─┘
                                  └─────── 0x1000 ┘     └─────── 0x1010 ┘

      insert returns.
    """
}

test "a list whose `prev` is never set is still a list" {
  source = """
    typedef struct Node \{ int v; struct Node *prev, *next; } Node;
    int main(void) \{
      Node *a = calloc(1, sizeof(Node));
      a->next = calloc(1, sizeof(Node));
      a->next->next = calloc(1, sizeof(Node));
      exit(0);
    }
    """
  expect shown(source, from: 4, to: 4) == """
    Node is drawn as a list, along `next`.

    Step 4, line 5: a->next->next = calloc(1, sizeof(Node));

    STACK                HEAP
    ┌ main ────────┐
    │ a     0x1000 ●───┐
    └────── 0xfff4 ┘   │
                       └►┌ #1 Node ─────┐   ┌►┌ #2 Node ─────┐   ┌►┌ #3 Node ─────┐
                         │ v          0 │   │ │ v          0 │   │ │ v          0 │
                         │ prev    NULL │   │ │ prev    NULL │   │ │ prev    NULL │
                         │ next  0x1010 ●───┘ │*next  0x1020 ●───┘ │ next    NULL │
                         └────── 0x1000 ┘     └────── 0x1010 ┘     └ new ─ 0x1020 ┘

      Allocated block #3: 12 bytes at 0x1020.
    """
}
