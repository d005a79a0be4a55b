import ./compiler/compiler
import ./sheet

const source = """
  struct Node \{ int value; struct Node *next; };
  void link(struct Node **where, struct Node *to) \{ *where = to; }
  int main() \{
    struct Node *a = malloc(8);
    link(&a->next, a);
    struct Node *b = malloc(8);
    a->next = b;
    b->value = -2000000000;
    link(&a, NULL);
    free(b);
  }
  """

test "it finds each box's life and widest row" {
  found = survey(compiler.compile(source), 100)
  lives = found.subjects.map(subject => (subject.life.start, subject.life.end))
  expect lives == [(1, 15), (2, 16), (3, 5), (7, 14), (10, 12)]
  expect found.subjects.map(subject => subject.caller) == [none, none, 0, none, 0]
  expect found.subjects[3].width == "|*value -2000000000 |".size
  expect (found.most_to_stack, found.most_to_heap) == (1, 3)
}

test "a link knows how full the heap was" {
  expect survey(compiler.compile(source), 100).links == [
    Link {
      from: 1,
      row: 1,
      to: 1,
      life: Period { start: 4, end: 8 },
      fullness: (2, -1),
      steps_full: 1,
    },
    Link {
      from: 1,
      row: 1,
      to: 3,
      life: Period { start: 8, end: 14 },
      fullness: (2, -1),
      steps_full: 4,
    },
  ]
}

test "it stops at the last step that's allowed" {
  found = survey(compiler.compile(`int main() { for (;;) malloc(1); }`), 7)
  expect found.subjects.map(subject => subject.life.end) == [8, 8, 8, 8]
}

fn rooms(found: Survey) -> sheet.Rooms {
  :folded(folded) = found.view else panic("the survey was for `--fold`")
  folded.rooms
}

test "a folded box has room for the most rows that each array shows, and for the widest" {
  folding = `int main() { int numbers[100] = {0}, n; numbers[50] = 1; numbers[50] = 0; }`
  found = survey(compiler.compile(folding), 100, is_folded: true)
  main = found.subjects[0]
  expect rooms(found)[main.id] == [3, 1] and main.height == 6
  expect main.width == "| numbers[51..99] 0 |".size
}

test "folding leaves the links as they are" {
  example = compiler.compile("""
    struct N \{ char name[32]; struct N *next; };
    int main() \{ struct N *n = malloc(sizeof *n); n->next = n; free(n); }
    """)
  links = survey(example, 100, is_folded: true).links
  expect links.size == 1 and links == survey(example, 100).links
}

test "a folded box has room for the stretches that a split pushes down" {
  split = `int main() { int a[8] = {0, 0, 0, 0, 0, 1, 2, 3}; if (1) {} a[4] = 9; }`
  found = survey(compiler.compile(split), 100, is_folded: true)
  expect rooms(found)[found.subjects[0].id] == [5]
}
