// Checks that a pointer from an array in a struct stays within that array.
import ./test_helpers/runner

test "a write past a struct's array stops, and leaves the next field alone" {
  source = """
    struct Student \{ char name[4]; int age; };
    int main(void) \{
      struct Student s = \{"Al", 20};
      s.name[4] = 1;
      return 0;
    }
    """
  expect runner.shown(source, from: 3, to: 3) == """
    Step 3, line 4: s.name[4] = 1;

    STACK                    HEAP
    ┌ main ─────────────┐
    │ s.name[0]  65 'A' │
    │ s.name[1] 108 'l' │
    │ s.name[2]       0 │
    │ s.name[3]       0 │
    │ s.age          20 │
    └─────────── 0xfff0 ┘

      The program stops here: it reaches outside `s.name` in main, which has 4 bytes.
    """
}

test "an array in a block keeps its bounds through a call" {
  source = """
    struct Row \{ int marks[2]; int total; };
    int last(int *marks) \{ return marks[2]; }
    int main(void) \{
      struct Row *rows = calloc(2, sizeof(struct Row));
      int n = last(rows[1].marks);
      return 0;
    }
    """
  expect runner.shown(source, from: 4) == """
    Step 4, line 2: return marks[2];

    STACK                 HEAP
    ┌ main ────────┐
    │ rows  0x1000 ●────┐
    │ n          ? │    │
    └────── 0xfff0 ┘    │ ┌ #1 Row[2] ─────┐
    ┌ last ────────┐    └►│ [0].marks[0] 0 │
    │ marks 0x100c ●────┐ │ [0].marks[1] 0 │
    └────── 0xffe4 ┘    │ │ [0].total    0 │
                        └►│ [1].marks[0] 0 │
                          │ [1].marks[1] 0 │
                          │ [1].total    0 │
                          └──────── 0x1000 ┘

      The program stops here: it reaches outside `[1].marks` in block #1, which has 8 bytes.
    """
}

test "a pointer that leaves a struct's array is stray, and may come back" {
  source = """
    struct Student \{ char name[4]; int age; };
    int main(void) \{
      struct Student s = \{"Al", 20};
      char *end = s.name + 4;
      end[-1] = 'x';
      end[-5] = 'y';
      return 0;
    }
    """
  expect runner.shown(source, from: 3) == """
    Step 3, line 4: char *end = s.name + 4;

    STACK                    HEAP
    ┌ main ─────────────┐
    │ s.name[0]  65 'A' │
    │ s.name[1] 108 'l' │
    │ s.name[2]       0 │
    │ s.name[3]       0 │
    │ s.age          20 │
    │*end        0xfff0 !
    └─────────── 0xffec ┘

      ! `end` in main points just past the end of `s.name` in main.

    Step 4, line 5: end[-1] = 'x';

    STACK                    HEAP
    ┌ main ─────────────┐
    │ s.name[0]  65 'A' │
    │ s.name[1] 108 'l' │
    │ s.name[2]       0 │
    │*s.name[3] 120 'x' │
    │ s.age          20 │
    │ end        0xfff0 !
    └─────────── 0xffec ┘

      ! `end` in main points just past the end of `s.name` in main.

    Step 5, line 6: end[-5] = 'y';

    STACK                    HEAP
    ┌ main ─────────────┐
    │ s.name[0]  65 'A' │
    │ s.name[1] 108 'l' │
    │ s.name[2]       0 │
    │ s.name[3] 120 'x' │
    │ s.age          20 │
    │ end        0xfff0 !
    └─────────── 0xffec ┘

      ! `end` in main points just past the end of `s.name` in main.
      The program stops here: it reaches outside `s.name` in main, which has 4 bytes.
    """
}

test "an array of arrays counts as one, and a pointer to the struct reaches all of it" {
  source = """
    struct Grid \{ char cells[2][2]; int turn; };
    int main(void) \{
      struct Grid g = \{\{\{1, 2}, \{3, 4}}, 0};
      (&g.cells[0][0])[3] = 9;
      ((char *)&g)[4] = 7;
      g.cells[1][2] = 5;
      return 0;
    }
    """
  expect runner.shown(source, from: 3) == """
    Step 3, line 4: (&g.cells[0][0])[3] = 9;

    STACK                  HEAP
    ┌ main ───────────┐
    │ g.cells[0][0] 1 │
    │ g.cells[0][1] 2 │
    │ g.cells[1][0] 3 │
    │*g.cells[1][1] 9 │
    │ g.turn        0 │
    └───────── 0xfff0 ┘

    Step 4, line 5: ((char *)&g)[4] = 7;

    STACK                  HEAP
    ┌ main ───────────┐
    │ g.cells[0][0] 1 │
    │ g.cells[0][1] 2 │
    │ g.cells[1][0] 3 │
    │ g.cells[1][1] 9 │
    │*g.turn        7 │
    └───────── 0xfff0 ┘

    Step 5, line 6: g.cells[1][2] = 5;

    STACK                  HEAP
    ┌ main ───────────┐
    │ g.cells[0][0] 1 │
    │ g.cells[0][1] 2 │
    │ g.cells[1][0] 3 │
    │ g.cells[1][1] 9 │
    │ g.turn        7 │
    └───────── 0xfff0 ┘

      The program stops here: it reaches outside `g.cells` in main, which has 4 bytes.
    """
}

// Where a struct can be. Its rows' labels start with `prefix`.
table Home | setup: Str                             | record: Str | prefix: Str | box: Str {
  variable | `Outer s = {0};`                       | "s"         | "s."        | "main"
  global   | ""                                     | "g"         | "g."        | "globals"
  item     | `Outer a[3] = {0};`                    | "a[1]"      | "a[1]."     | "main"
  block    | `Outer *b = calloc(1, sizeof(Outer));` | "(*b)"      | ""          | "block #1"
  in_block | `Outer *b = calloc(3, sizeof(Outer));` | "b[1]"      | "[1]."      | "block #1"
}

// The ways to get a pointer from an array of the struct $S. It starts `offset` bytes into that.
table Source  | text: Str             | label: Str     | size: Int | offset: Int {
  whole       | `$S.one.text`         | "one.text"     | 5         | 0
  address     | `&$S.one.text`        | "one.text"     | 5         | 0
  item        | `&$S.one.text[3]`     | "one.text"     | 5         | 3
  grid_row    | `$S.one.grid[1]`      | "one.grid"     | 8         | 4
  last        | `$S.last`             | "last"         | 4         | 0
  records     | `$S.many`             | "many"         | 32        | 0
  their_field | `&$S.many[1].tag`     | "many"         | 32        | 16
  innermost   | `($S.many + 1)->text` | "many[1].text" | 5         | 0
  same_size   | `$S.only`             | "only"         | 4         | 0
  its_inside  | `$S.only->all`        | "only[0].all"  | 4         | 0
}

// The ways for a pointer, $P, to travel.
table Passage | text: Str {
  cast        | `(char *)(void *)(int *)$P`
  away        | `($P + 1000 - 1000)`
  stepped     | `(kept = $P, kept--, ++kept)`
  chosen      | `(1 ? $P : NULL)`
  call        | `same($P)`
  struct_copy | `(from.p = $P, to = from, to.p)`
  bytes       | `by_bytes($P)`
  as_an_int   | `(from.p = $P, *(int *)&to.p = *(int *)&from.p, to.p)`
}

// The ways to reach `size` bytes at `p`.
table Access  | text: Str                       | size: Int {
  read_char   | `return *p;`                    | 1
  write_char  | `*p = 1;`                       | 1
  write_int   | `*(int *)p = 1;`                | 4
  update      | `*(short *)p += 1;`             | 2
  copy_char   | `char c = *p;`                  | 1
  copy_in     | `Word w = {0}; *(Word *)p = w;` | 4
  copy_out    | `Word w = *(Word *)p;`          | 4
  pass        | `accept(*(Word *)p);`           | 4
  print       | `printf("%s", p);`              | 1
  other_array | `*(int *)((Word *)p)->all = 1;` | 4
}

const declarations = """
  typedef struct \{ char all[4]; } Word;
  typedef struct \{ char tag, text[5]; short grid[2][2], count; } Inner;
  typedef struct \{ int first; Inner one, many[2]; Word only[1]; int last[1]; } Outer;
  Outer g;
  struct \{ char *p; } from, to;
  char *kept;
  char *same(char *p) \{ return p; }
  void accept(Word w) \{}
  char *by_bytes(char *p) \{
    char *q;
    for (int i = 0; i < 4; i++) ((char *)&q)[i] = ((char *)&p)[i];
    return q;
  }
  """

type Nudge = Int where -5 <= it <= 5

test "an access through a struct's array stops exactly when it leaves that array" (
  home: Home,
  source: Source,
  way: [Passage; 2],
  access: Access,
  is_near_end: Bool,
  nudge: Nudge,
) {
  var pointer = "(char *)({source.text.replace("$S", home.record)})"
  for passage in way { pointer = passage.text.replace("$P", pointer) }
  at = nudge + if is_near_end { source.size } else { 0 }
  body = "{home.setup} char *p = {pointer}; p += {at - source.offset}; {access.text}"
  fault = runner.fault("{declarations} int main() \{ {body} }")
  if 0 <= at and at + access.size <= source.size {
    expect fault is none
  } else {
    array = "`{home.prefix}{source.label}` in {home.box}"
    expect fault == "it reaches outside {array}, which has {source.size} bytes"
  }
}

// Returns why the statements stop, or "" if they don't.
fn reason(body: Str) -> Text {
  source = """
    typedef struct \{ char name[4]; int age, mark; } Pupil;
    typedef struct \{ Pupil pupils[2]; int count; } Class;
    int main() \{ {body} }
    """
  (runner.fault(source) else "").trim_prefix("it ")
}

test "a struct that's dead or out of bounds is blamed, and not its array" {
  expect reason("Pupil *p = malloc(12); char *c = p->name; free(p); c[4] = 1;")
    == "follows a dangling pointer to block #1, which was freed"
  expect reason("Pupil *p = NULL; p->name[{each(0, 4)}] = 1;") == "follows a NULL pointer"
  expect reason("Pupil *p = malloc(24); p[2].name[{each(0, 4, -1)}] = 1;")
    == "reaches outside block #1, which has 24 bytes"
  expect reason("Class c; c.pupils[{each(-1, 2, 9)}].name[0] = 1;")
    == "reaches outside `c.pupils` in main, which has 24 bytes"
}

test "a block that's too small for its struct can be used as far as it goes" {
  expect reason("Pupil *p = malloc(2); p->name[1] = 1;") == ""
  expect reason("Pupil *p = malloc(2); p->name[2] = 1;")
    == "reaches outside block #1, which has 2 bytes"
  expect reason("Pupil *p = malloc(sizeof p); p->name[4] = 1;")
    == "reaches outside block #1, which has 4 bytes"
  expect reason("Pupil *p = malloc(8); p->name[4] = 1;")
    == "reaches outside `name` in block #1, which has 4 bytes"
}

test "a struct's last array doesn't reach the spare room after it" {
  expect reason("struct \{ int n; char text[1]; } *p = malloc(99); p->text[1] = 0;")
    == "reaches outside `[0].text` in block #1, which has 1 byte"
}

test "an array that has no rows of its own goes by its field's name" {
  expect reason("char *raw = malloc(12); ((Pupil *)raw)->name[4] = 1;")
    == "reaches outside `name` in block #1, which has 4 bytes"
  expect reason("int raw[3]; ((Pupil *)raw)->name[4] = 1;")
    == "reaches outside `name` in `raw` in main, which has 4 bytes"
}

test "a cast back to the struct doesn't get a pointer out of its array" {
  expect reason("Pupil s; ((Pupil *)s.name)->age = 1;")
    == "reaches outside `s.name` in main, which has 4 bytes"
}

test "other pointers, free, comparison and subtraction go by the whole object" {
  expect reason("Pupil s; (&s.age)[1] = 1; ((char *)&s)[5] = 1;") == ""
  expect reason("Pupil *p = malloc(12); free(p->name);") == ""
  expect reason("Class c; return 1 / (c.pupils[1].name - c.pupils[0].name == 12);") == ""
  expect reason("Pupil s; return 1 / (s.name + 4 == (char *)&s.age);") == ""
  expect reason("Pupil *p = NULL; free(p->name);") == ""
}

test "a pointer that has left its array keeps its block, and dangles when that's freed" {
  text = runner.shown("""
    struct P \{ int age; char name[4]; };
    int main() \{
      char *c = ((struct P *)malloc(8))->name - 4;
      free(c);
    }
    """)
  expect text.contains("! `c` in main points outside `name` in block #1.")
  expect text.contains("✗ `c` in main is dangling") and not text.contains("Lost")
}
