// Checks that a pointer from an array in a struct stays within that array.
import ./runs

test "a write past a struct's array stops, and leaves the next field alone" {
  source = """
    struct Student \{ char name[4]; int age; };
    int main(void) \{
      struct Student s = \{"Al", 20};
      s.name[4] = 1;
      return 0;
    }
    """
  expect runs.shown(source, from: 3, to: 3) == """
    Step 3, line 4: s.name[4] = 1;

    STACK                    HEAP
    ┌ main ─────────────┐
    │ s.name[0]  65 'A' │
    │ s.name[1] 108 'l' │
    │ s.name[2]       0 │
    │ s.name[3]       0 │
    │ s.age          20 │
    └─────────── 0xfff0 ┘

      The program stops here: it reaches outside `s.name` in main, which has 4 bytes.
    """
}

test "an array in a block keeps its bounds through a call" {
  source = """
    struct Row \{ int marks[2]; int total; };
    int last(int *marks) \{ return marks[2]; }
    int main(void) \{
      struct Row *rows = calloc(2, sizeof(struct Row));
      int n = last(rows[1].marks);
      return 0;
    }
    """
  expect runs.shown(source, from: 4) == """
    Step 4, line 2: return marks[2];

    STACK                 HEAP
    ┌ main ────────┐
    │ rows  0x1000 ●────┐
    │ n          ? │    │
    └────── 0xfff0 ┘    │ ┌ #1 Row[2] ─────┐
    ┌ last ────────┐    └►│ [0].marks[0] 0 │
    │ marks 0x100c ●────┐ │ [0].marks[1] 0 │
    └────── 0xffe4 ┘    │ │ [0].total    0 │
                        └►│ [1].marks[0] 0 │
                          │ [1].marks[1] 0 │
                          │ [1].total    0 │
                          └──────── 0x1000 ┘

      The program stops here: it reaches outside `[1].marks` in block #1, which has 8 bytes.
    """
}

test "a pointer that leaves a struct's array is stray, and may come back" {
  source = """
    struct Student \{ char name[4]; int age; };
    int main(void) \{
      struct Student s = \{"Al", 20};
      char *end = s.name + 4;
      end[-1] = 'x';
      end[-5] = 'y';
      return 0;
    }
    """
  expect runs.shown(source, from: 3) == """
    Step 3, line 4: char *end = s.name + 4;

    STACK                    HEAP
    ┌ main ─────────────┐
    │ s.name[0]  65 'A' │
    │ s.name[1] 108 'l' │
    │ s.name[2]       0 │
    │ s.name[3]       0 │
    │ s.age          20 │
    │*end        0xfff0 !
    └─────────── 0xffec ┘

      ! `end` in main points just past the end of `s.name` in main.

    Step 4, line 5: end[-1] = 'x';

    STACK                    HEAP
    ┌ main ─────────────┐
    │ s.name[0]  65 'A' │
    │ s.name[1] 108 'l' │
    │ s.name[2]       0 │
    │*s.name[3] 120 'x' │
    │ s.age          20 │
    │ end        0xfff0 !
    └─────────── 0xffec ┘

      ! `end` in main points just past the end of `s.name` in main.

    Step 5, line 6: end[-5] = 'y';

    STACK                    HEAP
    ┌ main ─────────────┐
    │ s.name[0]  65 'A' │
    │ s.name[1] 108 'l' │
    │ s.name[2]       0 │
    │ s.name[3] 120 'x' │
    │ s.age          20 │
    │ end        0xfff0 !
    └─────────── 0xffec ┘

      ! `end` in main points just past the end of `s.name` in main.
      The program stops here: it reaches outside `s.name` in main, which has 4 bytes.
    """
}

test "an array of arrays counts as one, and a pointer to the struct reaches all of it" {
  source = """
    struct Grid \{ char cells[2][2]; int turn; };
    int main(void) \{
      struct Grid g = \{\{\{1, 2}, \{3, 4}}, 0};
      (&g.cells[0][0])[3] = 9;
      ((char *)&g)[4] = 7;
      g.cells[1][2] = 5;
      return 0;
    }
    """
  expect runs.shown(source, from: 3) == """
    Step 3, line 4: (&g.cells[0][0])[3] = 9;

    STACK                  HEAP
    ┌ main ───────────┐
    │ g.cells[0][0] 1 │
    │ g.cells[0][1] 2 │
    │ g.cells[1][0] 3 │
    │*g.cells[1][1] 9 │
    │ g.turn        0 │
    └───────── 0xfff0 ┘

    Step 4, line 5: ((char *)&g)[4] = 7;

    STACK                  HEAP
    ┌ main ───────────┐
    │ g.cells[0][0] 1 │
    │ g.cells[0][1] 2 │
    │ g.cells[1][0] 3 │
    │ g.cells[1][1] 9 │
    │*g.turn        7 │
    └───────── 0xfff0 ┘

    Step 5, line 6: g.cells[1][2] = 5;

    STACK                  HEAP
    ┌ main ───────────┐
    │ g.cells[0][0] 1 │
    │ g.cells[0][1] 2 │
    │ g.cells[1][0] 3 │
    │ g.cells[1][1] 9 │
    │ g.turn        7 │
    └───────── 0xfff0 ┘

      The program stops here: it reaches outside `g.cells` in main, which has 4 bytes.
    """
}
