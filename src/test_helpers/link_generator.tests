// Generates examples that link, unlink and free nodes at random, along with a plain model of what
// they do. The model knows nothing of bytes or addresses.
import random

pub const variable_names = ["a", "b", "c", "d"]
pub const field_names = ["left", "right"]

// Nodes are numbered from 1, and 0 stands for null.
pub data Node { key: Int, links: [Int; 2], is_freed: Bool }

pub data World { variables: [Int; 4] = [0; 4], nodes: List<Node> = [] }

// `worlds[i]` is the world after the statement on line `first_line + i`.
pub data Script { source: Text, worlds: List<World> }

pub const first_line = 4

pub fn World.is_alive(self, number: Int) -> Bool { number > 0 and not @nodes[number - 1].is_freed }

// Searches from the variables, and returns the living nodes that weren't found.
pub fn World.lost(self) -> List<Int> {
  var found = Set<Int>(), pending = copy @variables[..]
  while pending.pop() is some(number) {
    if not @is_alive(number) or found.has(number) { continue }
    found.add(number)
    pending.extend(@nodes[number - 1].links)
  }

  List
    .filled_by(@nodes.size, i => i + 1)
    .filter(number => @is_alive(number) and not found.has(number))
}

// Makes one random change, and returns the statement that does the same.
fn World.act(edit self, edit rng: random.Rng) -> Text {
  (i, j, side) = (rng.below(4), rng.below(4), rng.below(2))
  (p, q, field) = (variable_names[i], variable_names[j], field_names[side])
  node = @variables[i]
  match if @is_alive(node) { rng.below(16) } else { rng.below(3) } {
    0 | 1 | 3 | 4 => {
      @nodes.push(Node { key: 0, links: [0, 0], is_freed: false })
      call = "calloc(1, sizeof(struct Node))"
      if @is_alive(node) and rng.chance(0.8) {
        @nodes[node - 1].links[side] = @nodes.size
        return "{p}->{field} = {call};"
      }

      @variables[i] = @nodes.size
      "{p} = {call};"
    }
    2 => {
      @variables[i] = @variables[j]
      "{p} = {q};"
    }
    5..=9 => {
      @nodes[node - 1].links[side] = @variables[j]
      "{p}->{field} = {q};"
    }
    10..=13 => {
      @variables[j] = @nodes[node - 1].links[side]
      "{q} = {p}->{field};"
    }
    14 => {
      @nodes[node - 1].key = rng.between(-2000, 2000)
      "{p}->key = {@nodes[node - 1].key};"
    }
    else => {
      @nodes[node - 1].is_freed = true
      "free({p});"
    }
  }
}

pub fn generate(seed: Int, length: Int) -> Script {
  var rng = random.new(seed), world = World {}, worlds = List<World>()
  var source = "struct Node \{ int key; struct Node *left, *right; };\nint main() \{\n"
  source.add("struct Node *a = NULL, *b = NULL, *c = NULL, *d = NULL;\n")
  for _ in 0..length {
    source.add(world.act(edit rng) + "\n")
    worlds.push(world)
  }

  Script { source: source + "}\n", worlds }
}
