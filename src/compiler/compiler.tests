import ../block_types { BlockTypes }
import ../machine { Machine, Step }
import ../survey

fn refusal(source: Str) -> Text {
  _ = compile(source) catch e { return "{e.line}:{e.column}: {e.message}" }
  "accepted"
}

// Describes the first struct of an example.
fn layout(source: Str) -> Text {
  example = compile("{source} int main() \{}")
  record = example.types.get(TypeId(4))
  fields =
    record.fields.map(field => "{field.name}:{example.types.name(field.type_id)}@{field.offset}")
  "{example.types.name(TypeId(4))} {record.size} {fields.join(" ")}"
}

expect layout("struct Node \{ char tag; struct Node *next, *prev; };")
  == "Node 12 tag:char@0 next:Node*@4 prev:Node*@8"

expect layout("typedef struct \{ short grid[2][3]; const char *names[2]; } Board, *Ref;")
  == "Board 20 grid:short[2][3]@0 names:char*[2]@12"

expect layout("typedef struct \{ int x; } *Ref;") == "struct 4 x:int@0"
expect layout("typedef struct \{ int x; } A, B; typedef A C;") == "A 4 x:int@0"
expect layout("typedef struct Tag \{ int x; } A;") == "Tag 4 x:int@0"
expect layout("typedef struct A A; struct A \{ A *self; };") == "A 4 self:A*@0"

expect refusal("struct A \{ struct A inner; };")
  == "1:21: this needs a type whose size is known, and isn't zero"

expect refusal("struct A \{ int x, x; };") == "1:19: `x` is already declared"

expect refusal("struct A \{ int x; }; struct A \{ int y; };")
  == "1:40: this struct is already defined"

expect refusal("struct A \{ int x[20000]; };") == "1:23: this is too large for the machine's memory"
expect refusal("struct A \{\n  float x;") == "2:3: `float` isn't part of this machine's C"
expect refusal("struct A \{ int x") == "1:17: expected `;`, but the file ends"
expect refusal("struct \{".repeat(1000)).ends_with("this is nested too deeply")

fn steps_of(source: Str) -> List<Step> {
  example = compile(source)
  var machine = Machine.new(example, BlockTypes.new()), steps = List<Step>()
  while not machine.is_finished(example) { steps.push(machine.step(example)) }
  steps
}

// Returns what main returns, or else the fault that stopped it.
fn outcome(source: Str) -> Text {
  steps = steps_of(source)
  last = steps[steps.size - 1]
  if last.fault is some(fault) { return "{fault}".cut('(').0.trim_prefix(":") }
  some(:returned(_, some(result))) = last.remarks.last() else panic("main returns a number")
  "{result.bits}"
}

fn in_main(body: Str) -> Text { "struct P \{ char tag; int x, y; }; int main() \{ {body} }" }

fn body_outcome(body: Str) -> Text { outcome(in_main(body)) }

fn body_refusal(body: Str) -> Text { refusal(in_main(body)).cut(' ').1 else "accepted" }

expect body_outcome("") == "0"
expect body_outcome("return 1 + 2 * 3 - 8 / 4 % 3 << 1 | 1;") == "11"
expect body_outcome("return -~5 + !0 + !7 + (3 < 4 == 1);") == "8"
expect body_outcome("int a = 5, b = a++, c = --a; a *= 2; return a * 100 + b * 10 + c;") == "1055"
expect body_outcome("char c = 127; int was = c++; return was * 1000 + c;") == "126872"
expect body_outcome("int n = 0; 0 && n++; 1 || n++; 2 && (n += 5); return n ? n : 9;") == "5"
expect body_outcome("int a[3], *p = a + 2; *p-- = 4; p[0] = 3; return *(1 + p) * (p - a);") == "4"
expect body_outcome("int m[2][3]; m[1][2] = 6; return m[1][2] + sizeof m + sizeof(m[0]);") == "42"
expect body_outcome("struct P a, b, *p = &b; a.y = 2; b = a; a.y = 3; return p->y;") == "2"
expect body_outcome("int n = 0x01020304; ((char *)&n)[1] = 0; return n;") == "16908292"
expect body_outcome("int n = 1; sizeof(n++); return n;") == "1"

expect body_outcome("int n; return n;") == "unset"
expect body_outcome("struct P *p = NULL; return p->y;") == "null_pointer"
expect body_outcome("int a[2], b; a[2] = 1;") == "out_of_bounds"
expect body_outcome("int a, b; return &a - &b;") == "unrelated_pointers"
expect body_outcome("return 2147483647 + 1;") == "overflow"

expect outcome(
  `int total = 3, zero; int f(int); int main() { return f(4) + total + zero; } int f(int n) { return n < 2 ? 1 : n * f(n - 1); }`
) == "27"

expect outcome(
  `struct P { int x; }; int bump(struct P p) { return ++p.x; } int main() { struct P p; p.x = 1; return bump(p) * 10 + p.x; }`
) == "21"

expect outcome(
  `int total; int visit() { total += 10; return 1; } int main() { total += visit(); return total; }`
) == "11"

expect outcome(`int *leak() { int n = 1; return &n; } int main() { return *leak(); }`) == "dangling"
expect outcome(`int f() {} int main() { return f(); }`) == "no_result"
expect outcome(`int main() { return main(); }`) == "stack_overflow"

expect body_refusal("int *p = 4;") == "expected `int*`, but this is `int`"
expect body_refusal("int *p = (int *)4;") == "`int` can't be cast to `int*`"
expect body_refusal("int n; char *p = &n;") == "expected `char*`, but this is `int*`"
expect body_refusal("struct P p; p.z = 1;") == "`P` has no field `z`"
expect body_refusal("struct P p; return !p;") == "this operator can't take `P` and `int`"
expect body_refusal("void *p; *p;") == "the size of `void` isn't known"
expect body_refusal("1 = 2;") == "this can't be assigned to"
expect body_refusal("n = 2;") == "`n` hasn't been declared"
expect body_refusal("(".repeat(5000)) == "this is nested too deeply"
expect refusal("") == "1:1: there's no `main` function"
expect refusal(`int f(); int main() { f(); }`) == "1:23: `f` has no body"
expect refusal(`int f(int); char f(int);`) == "1:23: `f` was declared with other types"
expect refusal(`int a[961];`) == "1:10: the globals are too large for the machine's memory"

expect body_outcome(`if (0) return 1; else if (NULL) return 2; else return 3;`) == "3"
expect body_outcome(`int n = 0; while (n < 5) n += 2; do n++; while (0); return n;`) == "7"
expect body_outcome(`int n = 1; { int n = 2; n++; } return n;`) == "1"
expect body_outcome(`int n = 0; for (;;) if (++n == 4) break; return n;`) == "4"

expect body_outcome(
  `int n = 0; for (int i = 0, j = 9; i < j; i++, j--) { if (i % 2) continue; n += j; } return n;`
) == "21"

expect body_refusal("break;") == "this isn't inside a loop"
expect body_refusal("if (1) int n;") == "expected an expression, but found `int`"
expect body_refusal(`{`.repeat(5000)) == "this is nested too deeply"

test "a variable dies however its scope is left" {
  way_out = each("", "break;", "continue;")
  expect body_outcome("int *p; do \{ int n = 1; p = &n; {way_out} } while (0); return *p;")
    == "dangling"
}

test "each step is reported under its own line and text" {
  source = "int main() \{\n  for (int i = 0; /* once */ i < 1; i++)\n    \{ int\n n; }\n}"
  example = compile(source)
  sites = steps_of(source).map(step => example.sites[step.site])
  expect sites.map(site => "{site.line} {site.text}") == [
    "1 int main()",
    "2 int i = 0;",
    "2 for (...; i < 1; ...)",
    "3 int n;",
    "4 }",
    "2 for (...; ...; i++)",
    "2 for (...; i < 1; ...)",
    "4 (the end of the for loop)",
    "5 }",
  ]
}

fn printed(body: Str) -> Text {
  var output = List<u8>()
  for step in steps_of(in_main(body)) {
    for remark in step.remarks {
      if remark is :printed(bytes) { output.extend(bytes) }
    }
  }

  output.utf8_lossy()
}

// Returns the type that each allocation's items are described by.
fn item_types(body: Str) -> List<Text> {
  example = compile(in_main(body))
  blocks = survey.survey(example, 100).subjects.filter(subject => subject.is_block())
  blocks.map(block => example.types.name(block.object.type_id))
}

expect item_types("struct P *p = malloc(12); void *v = (int **)calloc(2, 4); v = malloc(1);")
  == ["P", "int*", "char"]

expect body_outcome("int *p = calloc(3, 4); free(NULL); return p[2] + !malloc(70000);") == "1"
expect body_outcome("return !calloc(-1, -1) + !calloc(65536, 65536);") == "2"
expect body_outcome("int *p = malloc(4); free(p); free(p);") == "double_free"
expect body_outcome("int n; free(&n);") == "not_on_heap"

expect body_outcome(`int a[] = {1, (2, 3), 4,}; return sizeof a * 10 + a[1];`) == "123"
expect body_outcome(`struct P p[2] = {{'a', 2}, {0}}; return p[0].x + p[0].y + p[1].y;`) == "2"
expect body_outcome(`char s[] = "hi", *t[] = {"a", "bc"}; return sizeof s + t[1][1];`) == "102"
expect body_outcome(`char *s = "hi"; *s = 0;`) == "read_only"
expect body_outcome(`char s[2] = "hi"; printf("%s", s);`) == "out_of_bounds"
expect body_refusal(`int a[1] = {1, 2};`) == "this is more than `int[1]` holds"
expect body_refusal(`char s[1] = "hi";`) == "this string doesn't fit in `char[1]`"

expect printed(`printf("%d%% %x %c %s %p\n", -5, -1, 65, "é", malloc(1));`)
  == "-5% ffffffff A é 0x1000\n"

test "printf refuses a conversion that it doesn't know" {
  letters = each("f", "u", "z", "zd", "")
  expect body_refusal("printf(\"%{letters}\", 1);")
    == "printf only knows %d, %i, %zu, %x, %c, %s, %p and %%"
}

expect body_refusal("int n; strlen(&n);") == "expected `char*`, but this is `int*`"
expect body_refusal(`printf("%d");`) == "expected `,`, but found `)`"

expect printed(`size_t n = -1; printf("%zu %zuu", n, sizeof(size_t));`) == "-1 4u"
expect body_outcome(`int n = 2; const size_t *p = &n; return (size_t)-1 < *p;`) == "1"
expect layout("struct Row \{ size_t count; };") == "Row 4 count:int@0"
expect outcome(`typedef short size_t; int main() { return sizeof(size_t); }`) == "2"
expect outcome("#define size_t 3\nint main() \{ return (size_t); }") == "3"
expect body_outcome(`int size_t = 3; size_t++; return size_t;`) == "4"

table Place | text: Str {
  variable  | "n"
  pointee   | "*p"
  item      | "a[1]"
  field     | "r->n"
}

table Update  | symbol: Str {
  add         | "+"
  subtract    | "-"
  multiply    | "*"
  divide      | "/"
  remainder   | "%"
  shift_left  | "<<"
  shift_right | ">>"
  bit_and     | "&"
  bit_or      | "|"
  bit_xor     | "^"
}

type NumberType = char | short | int

// C11 6.5.16.2: no call comes between the read and the write of a compound assignment.
test "a compound assignment updates what's there after the call on its right" (
  kind: NumberType,
  place: Place,
  update: Update,
  start: i8,
  written: i8,
  right: i8,
) {
  left = place.text
  opening = """
    {kind.name} n, *p = &n, a[2];
    struct R \{ {kind.name} other, n; } record, *r = &record;
    int change() \{ {left} = {written}; return {right}; }
    int main() \{
      {left} = {start};
    """
  expect outcome("{opening} {left} {update.symbol}= change(); return {left}; }")
    == outcome("{opening} int x = change(); {left} = {left} {update.symbol} x; return {left}; }")
}

expect outcome(
  `int a[4], *p = a; int skip() { p++; return 2; } int main() { p += skip(); return p - a; }`
) == "3"

expect outcome(`int set(int *n) { return *n = 2; } int main() { int n; return n *= set(&n); }`)
  == "4"

test "a program's own meaning for a library name is the one that counts" {
  name = each("realloc", "memset", "strlen", "strdup", "exit", "assert", "EXIT_FAILURE", "size_t")
  source = each(
    `int $N(int n) { return n + 1; } int main() { return $N(6); }`,
    `int $N(int); int main() { return $N(6); } int $N(int n) { return n + 1; }`,
    `int $N = 7; int main() { return $N; }`,
    `int f(int $N) { return $N; } int main() { return f(7); }`,
    `typedef short $N; int main() { $N n = 7; return n; }`,
    "#define $N 7\nint main() \{ return $N; }",
  )
  expect outcome(source.replace("$N", name)) == "7"
}

expect refusal(`int main() { strlen("a"); } int strlen(char *s) { return 7; }`)
  == "1:14: `strlen` hasn't been declared"

expect refusal(`void exit(int); int main() { exit(1); }`) == "1:30: `exit` has no body"
expect outcome(`int main() { free(NULL); return 7; } void free(void *p) { 1 / 0; }`) == "7"
expect outcome(`int f(int strlen) { return strlen; } int main() { return f(strlen("ab")); }`) == "2"

test "a routine's instruction has the name and the number of arguments of its function" {
  function = each(Builtin.all)
  :routine(routine, count) = function.op else return
  expect routine.name == function.name and count == function.parameters.size
}
