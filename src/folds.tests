import ./block_types
import ./compiler/compiler
import ./labels
import ./machine { Machine }

// Runs an example up to main's return, and returns the labels of the lines that the last step
// changed, or of just the new ones. A blank one is a dash.
fn affected(body: Str, only_new: Bool = false) -> Text {
  example = compiler.compile("int main() \{ {body} }")
  var machine = Machine.new(example, block_types.rehearse(example, 1000))
  var scene = Scene.new(), folds = Folds.new(), lines = Set<Line>()
  loop {
    step = machine.step(example)
    expect step.fault is none
    if machine.is_finished(example) { break }
    update = scene.update(example, machine.memory, step)
    refolded = folds.update(scene, update)
    lines = if only_new { folds.new_lines(refolded) } else { folds.changed_lines(refolded) }
  }

  lines.keys()
    .sorted_by(line => (line.card, line.section, line.index))
    .map(line => folds.row(scene, line).map(labels.label) else "-")
    .join(" ")
}

expect affected(`char s[9] = "ab";`) == "s[0] s[1] s[2..8]"
expect affected(`int m[2][4];`) == "m[0][0..3] m[1][0..3]"
expect affected(`struct { int x; } a[4];`) == "a[0].x a[1].x a[2].x a[3].x"
expect affected(`int *p = malloc(18);`) == "p [0..3] byte 16 byte 17"

// A changed item is apart for one step.
expect affected(`int a[9] = {1}; a[0] = 0;`) == "a[0]"
expect affected(`int a[9] = {1}; a[0] = 0; if (1) {}`) == "a[0..8] -"

// An item is apart for as long as an arrow ends at it, unless it's the first.
expect affected(`int a[9]; int *p = a;`) == "p"
expect affected(`int a[9], *p; p = a + 4;`) == "a[0..3] a[4] a[5..8] p"
expect affected(`int a[9], *p = a + 4, *q = p; p = NULL;`) == "p"
expect affected(`int a[9], *p = a + 4; p = NULL;`) == "a[0..8] - - p"
expect affected(`int a[9], **p = malloc(4); *p = a + 4; free(p);`) == "a[0..8] - - p"

// A stretch that's split pushes the later ones down.
const split = `int a[8] = {0, 0, 0, 0, 0, 1, 2, 3}; if (1) {} a[4] = 9;`

expect affected(split) == "a[0..3] a[4] a[5] a[6] a[7]"
expect affected(split, only_new: true) == "a[0..3] a[4]"
