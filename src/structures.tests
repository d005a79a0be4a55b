import ./compiler/compiler

// Describes the forest, as in "list(next) 1>2 2>3", where the numbers are the blocks'.
fn recognized(fields: Str, body: Str) -> Text {
  example = compiler.compile("""
    typedef struct N \{ {fields} } N;
    N *make() \{ return calloc(1, sizeof(N)); }
    int main() \{ N *a = make(), *b = make(), *c = make(); {body} a = a; a = a; a = a; }
    """)
  found = survey.survey(example, 1000)
  structures = recognize(example.types, found)
  branches = structures.branches[TypeId(4)]
  var text = "{form_of(branches).name}({branches.map(branch => branch.label).join(" ")})"
  for index, member in structures.members {
    for child in member.children {
      text.add(" {number_of(found, index)}>{number_of(found, child)}")
    }
  }

  text
}

fn number_of(found: Survey, index: Int) -> Int {
  if found.subjects[index].object.role is :block(number) {
    number
  } else {
    panic("frames have no links")
  }
}

const next = "struct N *next;"

test "a list is recognized in whatever order it's linked" {
  expect recognized(next, "c->next = b; b->next = a;") == "list(next) 2>1 3>2"
}

test "a ring is cut at its newest link" {
  expect recognized(next, "a->next = b; b->next = c; c->next = a;") == "list(next) 1>2 2>3"
}

test "a ring that's grown from one node starts there" {
  body = "a->next = a; b->next = a; a->next = b; c->next = a; b->next = c;"
  expect recognized(next, body) == "list(next) 1>2 2>3"
}

test "a list that's reversed keeps the order that it was built in" {
  body = "a->next = b; b->next = c; a->next = NULL; b->next = a; c->next = b;"
  expect recognized(next, body) == "list(next) 1>2 2>3"
}

test "a node that's put in the middle of a list stays there when the list is reversed" {
  body = "a->next = b; c->next = b; a->next = c; a->next = NULL; c->next = a; b->next = c;"
  expect recognized(next, body) == "list(next) 1>2 1>3"
}

test "a doubly linked list is a list" {
  body = "a->next = b; b->prev = a; b->next = c; c->prev = b;"
  expect recognized("struct N *prev, *next;", body) == "list(next) 1>2 2>3"
  renamed = body.replace("next", "on").replace("prev", "off")
  expect recognized("struct N *on, *off;", renamed) == "list(on) 1>2 2>3"
}

test "a tree's parent pointers aren't branches" {
  expect recognized("struct N *up, *l, *r;", "a->up = b; b->l = a; c->up = b; b->r = c;")
    == "tree(l r) 2>1 2>3"
}

table Field | declared: Str | place: Str   | is_named_back: Bool {
  next      | "next"        | "next"       | false
  left      | "left"        | "left"       | false
  up        | "up"          | "up"         | false
  prev      | "prev"        | "prev"       | true
  previous  | "pPrevious"   | "pPrevious"  | true
  parent    | "PARENT"      | "PARENT"     | true
  back      | "go_back[1]"  | "go_back[0]" | true
}

type Node = a | b | c

// Each write is of one node's field, and may be answered by a field of the node that it points to.
data Write { from: Node, field: u8, to: Node?, answer: u8? }

fn statements(fields: [Field], writes: [Write]) -> Text {
  var body = ""
  for Write { from, field, to, answer } in writes {
    body.add("{from.name}->{fields[Int(field) % fields.size].place} = {to?.name else "NULL"};")
    if to is some(node) and answer is some(other) {
      body.add("{node.name}->{fields[Int(other) % fields.size].place} = {from.name};")
    }
  }

  body
}

// A `void *` can't be a branch, and has no say in which other fields are.
test "whatever a run does, fields that are named as pointing back count only if all are" (
  drawn: [Field; 4],
  writes: [Write; 8],
) {
  fields = Set.of(drawn).keys()
  body = statements(fields, writes)
  shape = recognized(fields.map(field => "struct N *{field.declared};").join(" "), body)
  if fields.all(field => field.is_named_back) {
    expect not shape.starts_with("single")
    return
  }

  untyped = fields.map(
    field => "{if field.is_named_back { "void" } else { "struct N" }} *{field.declared};"
  )
  expect shape == recognized(untyped.join(" "), body)
}

test "a struct whose links are all named as pointing back is judged by the run" {
  expect recognized("struct N *parent;", "a->parent = b;") == "list(parent) 1>2"
  expect recognized("struct N *back, *prev;", "a->back = b; b->prev = a;") == "list(back) 1>2"
  expect recognized("struct N *back, *prev;", "a->back = b; a->prev = c;")
    == "tree(back prev) 1>2 1>3"
}

test "a rotated tree is still a tree, with the shape that lasted" {
  expect recognized("struct N *l, *r;", "a->r = b; b->r = c; b->l = a; a->r = NULL;")
    == "tree(l r) 2>3 2>1"
}

test "a tree gets the shape that it has when the call that changed it has returned" {
  example = compiler.compile("""
    struct T \{ struct T *l, *r; } *a, *b;
    void rotate() \{ b = a->r = malloc(8); for (int i = 0; i < 9; i++); b->l = a; a->r = NULL; }
    int main() \{ a = malloc(8); rotate(); }
    """)
  found = survey.survey(example, 1000)
  parents = recognize(example.types, found).members.filter_map(member => member.parent)
  expect parents.map(index => number_of(found, index)) == [2]
}

test "a node that's pushed after a pop joins the same list" {
  expect recognized(next, "b->next = a; c->next = b; free(c); c = make(); c->next = b;")
    == "list(next) 2>1 3>2 3>4"
}

test "a block hangs from its owner" {
  expect recognized("char *name;", "b->name = malloc(3);") == "single() 2>4"
}
