import ./block_types
import ./compiler/compiler
import ./machine { Machine }

// Runs an example up to main's return, and returns the scene.
fn last_scene(source: Str) -> Scene {
  example = compiler.compile(source)
  var machine = Machine.new(example, block_types.rehearse(example, 1000)), scene = Scene.new()
  loop {
    step = machine.step(example)
    expect step.fault is none
    if machine.is_finished(example) { return scene }
    _ = scene.update(example, machine.memory, step)
  }
}

fn Scene.describe(self, row: Row) -> Text {
  match row.reading {
    :arrow(_, _, Target { card, row: some(index) }) => "to {@cards[card].rows[index].cell.label}"
    :arrow(_, _, _) => "to block"
    :dangling(_, _) => "dangling {row.value_text()}"
    :outside(_, _, _) => "outside"
    :wild(_) => "wild"
    :out_of_scope | :unset | :partly_set(_) | :number(_) | :null => row.value_text()
  }
}

fn shown(body: Str) -> Text {
  scene = last_scene("struct P \{ char tag; int y; }; int main() \{ {body} }")
  cards = scene.cards.keys().sorted().map(id => scene.cards[id])
  cards
    .map(card => card.rows.map(row => "{row.cell.label}={scene.describe(row)}").join(", "))
    .join(" | ")
}

expect shown(`struct P p; p.tag = 'a'; short s[2] = {-2};`)
  == "p.tag=97 'a', p.y=?, s[0]=-2, s[1]=0"

expect shown(`int n = 0; ((char *)&n)[1] = 1;`) == "n=256"

expect shown(`int n; short s; ((char *)&n)[1] = -2; *(char *)&s = 1;`) == "n=0x????fe??, s=0x??01"

expect shown(`struct P *p = malloc(8); char *t = &p->tag; int *y = &p->y;`)
  == "p=to block, t=to tag, y=to y | tag=?, y=?"

expect shown(`int *a = calloc(2, 4), *b = a + 1, *end = a + 2, **pp = &b;`)
  == "a=to [0], b=to [1], end=outside, pp=to b | [0]=0, [1]=0"

expect shown(`int *p = malloc(0); free(malloc(4));`) == "p=to block | "

expect shown(`int *p = malloc(4); free(p); int *q = malloc(4), *r = p;`)
  == "p=dangling 0x1000, q=to block, r=dangling 0x1000 | =?"

expect shown(`int *p; { int n; p = &n; }`) == "p=dangling 0xfff4, n="
expect shown(`int n = 1, *p = &n, *z = NULL; *(char *)&p = 4;`) == "n=1, p=wild, z=NULL"

test "a write into a large array reads one row again" {
  start = "int main() \{ int *a = calloc(1000, 4);"
  expect last_scene("{start} a[500] = 1; }").decode_count
    == last_scene("{start} }").decode_count + 1
}
