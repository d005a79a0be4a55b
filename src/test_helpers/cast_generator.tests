// Generates examples that keep blocks in `void *` variables, and convert, link and free them at
// random, along with a plain model of what they do.
import random

const variable_names = ["a", "b", "c"]

// Every block has 8 bytes. `link_label` is the row of the last four, if those are a pointer.
pub table Kind | item: Str | title: Str | link_label: Str? {
  node         | "Node"    | "Node"     | "next"
  pointers     | "void *"  | "void*[2]" | "[1]"
  ints         | "int"     | "int[2]"   | none
  bytes        | "char"    | "char[8]"  | none
}

// Blocks are numbered from 1, and 0 stands for null. `link` is what the last four bytes point to.
pub data Block { kind: Kind? = none, link: Int = 0, is_freed: Bool = false }

pub data World { variables: [Int; 3] = [0; 3], blocks: List<Block> = [] }

// `worlds[i]` is the world after line `first_line + i`. The twin is the same program, except that
// each block is cast to its type where it's allocated.
pub data Script { source: Text, twin: Text, worlds: List<World> }

pub const first_line = 5

// In these, $T is an item's type, $K is its kind's name and $P is the pointer.
const conversions: List<Str> = [
  `($T *)$P;`,
  `($T *)(void *)$P;`,
  `{ $T *t = $P; }`,
  `{ $T *t[] = {NULL, $P}; }`,
  `{ $T *t; t = same($P); }`,
  `{ $T *t = NULL; t = t ? t : $P; }`,
  `{ $T *t = NULL; t = !t ? $P : t; }`,
  `accept_$K($P);`,
  `as_$K($P);`,
  // These follow a pointer that got its type with no conversion.
  `{ $T *t; *(void **)&t = $P; &*t; }`,
  `{ $T *t = NULL; &(!t ? $P : t)[0]; }`,
]

// These only look like conversions.
const decoys: List<Str> = [
  `sizeof(($T *)$P);`,
  `if (0) ($T *)$P;`,
  `{ $T *t = NULL; t == $P; }`,
  `{ $T *t = NULL; $P = !t ? $P : t; }`,
  `printf("%p", (void *)same($P));`,
]

fn fill(template: Str, kind: Kind, pointer: Str) -> Text {
  template.replace("$T", kind.item).replace("$K", kind.name).replace("$P", pointer)
}

pub fn World.is_alive(self, number: Int) -> Bool { number > 0 and not @blocks[number - 1].is_freed }

fn World.convert(edit self, number: Int, kind: Kind) {
  if @is_alive(number) and @blocks[number - 1].kind is none { @blocks[number - 1].kind = kind }
}

// Makes one random change, and returns the line that does the same. A cast may go at `$C1` for
// block 1, and so on.
fn World.act(edit self, edit rng: random.Rng) -> Text {
  (i, j, kind) = (rng.below(3), rng.below(3), Kind.all[rng.below(Kind.all.size)])
  (p, q, block) = (variable_names[i], variable_names[j], @variables[i])
  match rng.below(if @is_alive(block) { 12 } else { 6 }) {
    0..=2 => {
      @blocks.push(Block {})
      number = @blocks.size
      @variables[i] = number
      if rng.chance(0.3) { "{p} = $C{number} calloc(2, 4);" } else { "{p} = get({number});" }
    }
    3 | 4 => {
      @convert(block, kind)
      fill(conversions[rng.below(conversions.size)], kind, p)
    }
    5 => {
      @variables[i] = @variables[j]
      "{p} = {q};"
    }
    6 => fill(decoys[rng.below(decoys.size)], kind, p)
    7 | 8 => {
      @convert(block, :node)
      @convert(@variables[j], :node)
      @blocks[block - 1].link = @variables[j]
      "((Node *){p})->next = {q};"
    }
    9 => {
      @convert(block, :pointers)
      @blocks[block - 1].link = @variables[j]
      "((void **){p})[1] = {q};"
    }
    else => {
      @blocks[block - 1].is_freed = true
      "free({p});"
    }
  }
}

// `casts` has the cast, if any, that each block's allocation is written with.
fn program(take body: Text, casts: [Text]) -> Text {
  var functions = "void *same(void *p) \{ return p; }", choices = ""
  for kind in Kind.all {
    functions.add(fill(` void accept_$K($T *t) {} $T *as_$K(void *p) { return p; }`, kind, ""))
  }

  for index, cast in casts {
    if not cast.is_empty() { choices.add("n == {index + 1} ? (void *){cast}malloc(8) : ") }
    body = body.replace("$C{index + 1} ", cast)
  }

  """
    typedef struct Node \{ int key; struct Node *next; } Node;
    {functions}
    void *get(int n) \{ void *p = {choices}malloc(8); return p; }
    int main() \{ void *a = NULL, *b = NULL, *c = NULL;
    {body}}
    """
}

pub fn generate(seed: Int, length: Int) -> Script {
  var rng = random.new(seed), world = World {}, worlds = List<World>(), body = ""
  for _ in 0..length {
    body.add(world.act(edit rng) + "\n")
    worlds.push(world)
  }

  casts = world.blocks.map(block => block.kind.map(kind => "({kind.item} *)") else "")
  Script { source: program(body, List.filled(casts.size, "")), twin: program(body, casts), worlds }
}
