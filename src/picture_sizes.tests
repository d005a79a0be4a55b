// Checks how tall and how wide the printed pictures are.
import ./test_helpers/link_generator
import ./test_helpers/picture_reader
import ./test_helpers/runner
import ./test_helpers/scope_generator

const search_tree = """
  typedef struct T \{ int key; struct T *left, *right; } T;
  T *insert(T *t, int key) \{
    if (!t) \{ t = calloc(1, sizeof(T)); t->key = key; }
    else if (key < t->key) t->left = insert(t->left, key);
    else t->right = insert(t->right, key);
    return t;
  }
  T *drop_least(T *t) \{
    if (!t->left) \{ T *rest = t->right; free(t); return rest; }
    t->left = drop_least(t->left);
    return t;
  }
  int main(void) \{
    T *root = NULL;
    for (int i = 0; i < 60; i++) \{
      root = insert(root, i * 7 % 11 + i);
      if (i >= 3) root = drop_least(root);
    }
    return 0;
  }
  """

const alternating_chain = """
  struct Odd \{ struct Even *next; };
  struct Even \{ int n; struct Odd *next; };
  int main(void) \{
    struct Odd *odd = malloc(4);
    for (int i = 0; i < 60; i++) \{
      struct Even *even = odd->next = malloc(8);
      free(odd);
      odd = even->next = malloc(4);
      free(even);
    }
  }
  """

const queue_without_prev = """
  typedef struct Q \{ int n; struct Q *prev, *next; } Q;
  int main(void) \{
    Q *head = calloc(1, sizeof(Q)), *tail = head;
    for (int i = 0; i < 60; i++) \{
      tail = tail->next = calloc(1, sizeof(Q));
      if (i >= 2) \{ Q *first = head; head = head->next; free(first); }
    }
  }
  """

test "a few nodes that keep being replaced stay near the top, and keep their arrows" {
  set_time_limit(120s)
  var arrows = 0, missing = 0
  for page in runner.run(each(search_tree, alternating_chain, queue_without_prev)).drawn_pages() {
    expect picture_reader.picture(page).size <= 80
    rows = (picture_reader.read_page(page) else panic("it has a picture")).flat_map(box => box.rows)
    arrows += rows.count(row => row.sign == '●')
    missing += rows.count(row => row.sign == '○')
  }

  expect missing * 20 < arrows + missing
}

const class_list = """
  typedef struct Student \{ int student_number; struct Student *next_in_class; } Student;
  void enrol(Student **list, int number) \{
    Student *first_student = *list;
    *list = malloc(sizeof(Student));
    (*list)->student_number = number;
    (*list)->next_in_class = first_student;
  }
  int main(void) \{
    Student *class_list = NULL;
    enrol(&class_list, 1);
    enrol(&class_list, 2);
    return 0;
  }
  """

fn widest_line(pages: [Text]) -> Int {
  pages.flat_map(page => picture_reader.picture(page).map(line => line.char_count())).max() else 0
}

test "a picture fits if its frames and blocks do, with 4 columns between them" {
  width = each(52..=56)
  expect widest_line(runner.run(class_list, width: width).drawn_pages()) <= width
}

test "a picture that has just enough room for its arrows keeps that room" {
  page = runner.run(class_list, width: 57)
    .drawn_pages()
    .first_where(page => page.starts_with("Step 12,"))
  expect (page else "").trim() == """
    Step 12, line 4: *list = malloc(sizeof(Student));

       STACK                         HEAP
       ┌ main ────────────────┐
     ┌►│*class_list    0x1008 ●────┐
     │ └────────────── 0xfff4 ┘    │
     │ ┌ enrol ───────────────┐    └►┌ #2 Student ──────────┐
     └─● list          0xfff4 │      │ student_number     ? │
       │ number             2 │      │ next_in_class      ? │
       │ first_student 0x1000 ●────┐ └ new ───────── 0x1008 ┘
       └────────────── 0xffe0 ┘    │
                                   │
                                   │
                                   └►┌ #1 Student ──────────┐
                                     │ student_number     1 │
                                     │ next_in_class   NULL │
                                     └────────────── 0x1000 ┘

      Allocated block #2: 8 bytes at 0x1008.
    """
}

// Returns the columns that the widest frame and the widest block need, as they're printed.
fn columns_needed(source: Str) -> Int {
  boxes = runner.run(source, width: 200)
    .drawn_pages()
    .flat_map(page => picture_reader.read_page(page) else [])
  frame = boxes.filter(box => not box.name.starts_with("#")).map(box => box.width).max() else 0
  block = boxes.filter(box => box.name.starts_with("#")).map(box => box.width).max()
  if block is some(width) { frame + 4 + width } else { frame }
}

// Reading a page back checks that each arrow is still whole.
fn check_fit(source: Str, spare: Int) {
  width = columns_needed(source) + spare
  pages = runner.run(source, width: width).drawn_pages()
  expect widest_line(pages) <= width
  for page in pages { expect picture_reader.read_page(page) is not none }
}

type Spare = Int where 0 <= it <= 12

test "no line is too wide if the boxes fit, in a random program" (
  seed: Int,
  has_calls: Bool,
  spare: Spare,
) {
  set_time_limit(120s)
  source = if has_calls {
    scope_generator.generate(seed, 20).source
  } else {
    link_generator.generate(seed, 20).source
  }

  check_fit(source, spare)
}

test "nor is one in a program with no blocks" {
  source = `int main() { int a_number_whose_name_fills_much_of_a_line, *p, **q = &p, ***r = &q; }`
  check_fit(source, each(0..=12))
}

test "the heading is two words when main's frame is too large to be made" {
  source = """
    int main(void) \{
      int a[5000];
      return 0;
    }
    """
  expect runner.shown(source) == """
    Step 1, line 1: int main(void)

    STACK HEAP

      The program stops here: the stack is full.
    """
}

test "a picture can be read however few boxes it has, at any width" {
  globals = each("", "int g;", "int g, *p = &g;")
  body = each("", "int a[5000];", "int *q = malloc(4);")
  pages = runner.run("{globals} int main() \{ {body} }", width: each(40, 120, 1000)).drawn_pages()
  expect picture_reader.read_page(pages[0]) is not none
}
