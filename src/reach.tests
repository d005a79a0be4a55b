import random
import ./block_types { BlockTypes }
import ./compiler/compiler
import ./machine { Machine }
import ./memory { Memory, globals_start }
import ./objects { Object, Role, Value, pointer_into }
import ./test_helpers/link_generator
import ./types

data Loss { line: Int, block: Int }

// Runs an example, and returns what it loses, and how many blocks the searches came to.
fn follow(source: Str) -> (List<Loss>, Int) {
  example = compiler.compile(source)
  var machine = Machine.new(example, BlockTypes.new()), reach = Reach.new(), losses = List<Loss>()
  while not machine.is_finished(example) {
    step = machine.step(example)
    expect step.fault is none
    for id in reach.update(machine.memory.objects, step) {
      :block(block) = machine.memory.objects.get(id).role else panic("only blocks are lost")
      losses.push(Loss { line: example.sites[step.site].line, block })
    }
  }

  (losses, reach.visit_count())
}

test "a block is lost at the step when a full search stops finding it" (seed: Int) {
  script = link_generator.generate(seed, 120)
  (losses, _) = follow(script.source)
  for index, world in script.worlds {
    so_far = losses.filter(loss => loss.line <= link_generator.first_line + index)
    expect so_far.map(loss => loss.block).sorted() == world.lost()
  }
}

test "a block that's being returned isn't lost until it's dropped" {
  source = """
    int *make() \{ int *p = malloc(4); return p; }
    int *kept;
    int main() \{
      kept = make();
      make();
      int *local = make();
    }
    """
  expect follow(source).0 == [Loss { line: 5, block: 2 }, Loss { line: 7, block: 3 }]
}

test "a long list is built, walked and reversed with a few visits for each node" {
  add = each("n->next = head; head = n;", "if (tail) tail->next = n; else head = n; tail = n;")
  source = """
    struct Node \{ struct Node *next; } *head, *tail, *turned;
    int main() \{
      for (int i = 0; i < 500; i++) \{ struct Node *n = calloc(1, 4); {add} }
      for (struct Node *p = head; p; p = p->next) \{}
      while (head) \{ struct Node *n = head; head = n->next; n->next = turned; turned = n; }
    }
    """
  (losses, visits) = follow(source)
  expect losses.is_empty() and visits < 500 * 20
}

test "a block that many point to is seen to be safe without a look at each of them" {
  add = each("n->next = head; head = n;", "if (tail) tail->next = n; else head = n; tail = n;")
  source = """
    struct Node \{ struct Node *next; int *shared; } *head, *tail;
    int main() \{
      int *p = malloc(4);
      for (int i = 0; i < 500; i++) \{ struct Node *n = calloc(1, 8); n->shared = p; {add} }
      for (int i = 0; i < 500; i++) \{ p = head->shared; p = NULL; }
    }
    """
  (losses, visits) = follow(source)
  expect losses.is_empty() and visits < 500 * 20
}

// Searches memory itself, byte by byte, from a variable and what's held.
fn reachable(memory: Memory, roots: [ObjectId]) -> Set<ObjectId> {
  var found = Set<ObjectId>(), pending = copy roots
  while pending.pop() is some(id) {
    object = memory.objects.get(id)
    if not object.is_alive or found.has(id) { continue }
    found.add(id)
    for at in object.address..object.address + object.size {
      if memory.peek(at, 1)?.object() is some(target) { pending.push(target) }
    }
  }

  found
}

const room = 8  // Each object in the next test has this many bytes.

// Returns a pointer to any `size` bytes of one of these objects.
fn any_pointer(memory: Memory, ids: [ObjectId], size: Int, edit rng: random.Rng) -> Value {
  id = ids[rng.below(ids.size)]
  pointer_into(id, memory.objects.get(id).address + rng.below(room - size + 1))
}

// Makes one change, by pointers to the objects that are `usable`, and adds any new block to those.
fn scramble(edit memory: Memory, edit usable: List<ObjectId>, edit rng: random.Rng) {
  size = 1 << rng.below(3)
  to = any_pointer(memory, usable, size, edit rng)
  from = any_pointer(memory, usable, size, edit rng)
  match rng.below(10) {
    0..=2 => {
      block = memory.allocate(types.char, room)
      usable.push(block.object() else panic("there's room"))
      memory.store(to, size, block)
    }
    3..=5 => memory.store(to, size, from)
    6 => memory.store(to, size, Value { bits: 0 })
    7 | 8 => memory.copy_bytes(to, from, size)
    else => if usable.size > 1 {
      id = usable.remove(1 + rng.below(usable.size - 1))
      memory.free(pointer_into(id, memory.objects.get(id).address))
    }
  }
}

test "parts of pointers and overlapping copies lose what a search of memory does" (seed: Int) {
  var rng = random.new(seed), memory = Memory.new(), reach = Reach.new()
  var held = List<ObjectId>(), lost = Set<ObjectId>()
  role = Role.variable(ObjectId(0), 0)
  variable = memory.create(Object { role, address: globals_start, size: room, type_id: types.char })
  for number in 1..=60 {
    var usable = reachable(memory, held + [variable]).keys().sorted()
    for _ in 0..=rng.below(3) { scramble(edit memory, edit usable, edit rng) }
    held = List.filled_by(rng.below(3), _ => usable[rng.below(usable.size)])
    step = Step { number, site: 0, events: memory.take_journal(), remarks: [], held, fault: none }
    lost.extend(reach.update(memory.objects, step))

    found = reachable(memory, held + [variable])
    for index, object in memory.objects.all {
      expect lost.has(ObjectId(index)) == (object.is_alive and not found.has(ObjectId(index)))
    }
  }
}
