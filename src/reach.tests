import ./block_types { BlockTypes }
import ./compiler/compiler
import ./machine { Machine }
import ./scripts

data Loss { line: Int, block: Int }

// Runs an example, and returns what it loses, and how many blocks the searches came to.
fn follow(source: Str) -> (List<Loss>, Int) {
  example = compiler.compile(source)
  var machine = Machine.new(example, BlockTypes.new()), reach = Reach.new(), losses = List<Loss>()
  while not machine.is_finished(example) {
    step = machine.step(example)
    expect step.fault is none
    for id in reach.update(machine.memory.objects, step) {
      :block(block) = machine.memory.objects.get(id).role else panic("only blocks are lost")
      losses.push(Loss { line: example.sites[step.site].line, block })
    }
  }

  (losses, reach.visit_count())
}

test "a block is lost at the step when a full search stops finding it" (seed: Int) {
  script = scripts.generate(seed, 120)
  (losses, _) = follow(script.source)
  for index, world in script.worlds {
    so_far = losses.filter(loss => loss.line <= scripts.first_line + index)
    expect so_far.map(loss => loss.block).sorted() == world.lost()
  }
}

test "a block that's being returned isn't lost until it's dropped" {
  source = """
    int *make() \{ int *p = malloc(4); return p; }
    int *kept;
    int main() \{
      kept = make();
      make();
      int *local = make();
    }
    """
  expect follow(source).0 == [Loss { line: 5, block: 2 }, Loss { line: 7, block: 3 }]
}

test "a long list is built, walked and reversed with a few visits for each node" {
  add = each("n->next = head; head = n;", "if (tail) tail->next = n; else head = n; tail = n;")
  source = """
    struct Node \{ struct Node *next; } *head, *tail, *turned;
    int main() \{
      for (int i = 0; i < 500; i++) \{ struct Node *n = calloc(1, 4); {add} }
      for (struct Node *p = head; p; p = p->next) \{}
      while (head) \{ struct Node *n = head; head = n->next; n->next = turned; turned = n; }
    }
    """
  (losses, visits) = follow(source)
  expect losses.is_empty() and visits < 500 * 20
}

test "a block that many point to is seen to be safe without a look at each of them" {
  add = each("n->next = head; head = n;", "if (tail) tail->next = n; else head = n; tail = n;")
  source = """
    struct Node \{ struct Node *next; int *shared; } *head, *tail;
    int main() \{
      int *p = malloc(4);
      for (int i = 0; i < 500; i++) \{ struct Node *n = calloc(1, 8); n->shared = p; {add} }
      for (int i = 0; i < 500; i++) \{ p = head->shared; p = NULL; }
    }
    """
  (losses, visits) = follow(source)
  expect losses.is_empty() and visits < 500 * 20
}
