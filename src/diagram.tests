// Reads back the pictures of programs that link and free nodes, and compares them with a model.
import ./test_helpers/link_generator { World }
import ./test_helpers/picture_reader { Drawn }
import ./test_helpers/runner

// What a row should show: a key, NULL, or the node that it points or used to point to.
fn pointer_text(world: World, node: Int) -> Text {
  if node == 0 { "NULL" } else if world.is_alive(node) { "#{node}" } else { "dangling #{node}" }
}

fn expected_rows(world: World) -> Map<Text, List<Text>> {
  var boxes = Map<Text, List<Text>>()
  boxes["main"] = world.variables.map(node => pointer_text(world, node))
  for index, node in world.nodes {
    if node.is_freed { continue }
    boxes["#{index + 1}"] = [
      "{node.key}",
      pointer_text(world, node.links[0]),
      pointer_text(world, node.links[1]),
    ]
  }

  boxes
}

// Says what a row shows in the model's words. Where there's a sign, the block is in the page's
// notes.
fn shown_text(page: Str, box: Drawn, row: picture_reader.Row) -> Text {
  sign = row.sign else return row.value
  if row.arrow_to is some(target) { return target }
  block = picture_reader.noted_target(page, box, row)
  if sign == '✗' { "dangling {block}" } else { block }
}

// Checks that no box is drawn twice, or is anywhere but where it was first seen.
fn check_places(boxes: [Drawn], edit places: Map<Text, (Int, Int, Int, Int)>) {
  expect Set.of(boxes.map(box => box.name)).size == boxes.size
  for box in boxes {
    place = (box.x, box.y, box.width, box.rows.size)
    expect places.get_or_insert(box.name, place) == place
  }
}

fn check_script(seed: Int, length: Int, width: Int) {
  script = link_generator.generate(seed, length)
  shown = runner.run(script.source, width: width).pages
  expect shown.size == length + 3

  var before = expected_rows(World {}), places = Map<Text, (Int, Int, Int, Int)>()
  for index, world in script.worlds {
    page = shown[index + 2]
    now = expected_rows(world)
    boxes = picture_reader.read_page(page) else {
      expect now == before
      continue
    }

    check_places(boxes, edit places)
    expect Set.of(boxes.map(box => box.name)) == Set.of(now.keys())
    lost = world.lost().map(node => "#{node}")
    for box in boxes {
      expect box.rows.map(row => shown_text(page, box, row)) == now[box.name]
      expect box.footer.contains("LOST") == lost.has(box.name)
      expect box.footer.contains("new") == not before.has(box.name)
      for at, row in box.rows {
        expect row.is_marked == (before.has(box.name) and before[box.name][at] != now[box.name][at])
        if row.arrow_to is some(name) {
          expect boxes.any(target => target.name == name and target.footer.contains(row.value))
        }
      }
    }

    before = now
  }
}

table Width | columns: Int {
  narrow    | 40
  usual     | 120
  wide      | 250
}

test "every picture of a random program shows what a plain model holds" (seed: Int, width: Width) {
  set_time_limit(120s)
  check_script(seed, 30, width.columns)
}

test "so does every picture of a long one, with a crowded heap" {
  set_time_limit(120s)
  check_script(each(1, 2), 150, each(80, 160))
}

const examples: [(Str, Str)] = embed "../examples/"

test "each pointer in the examples has an unbroken arrow, and no block moves" {
  set_time_limit(120s)
  for (_, source) in examples {
    var places = Map<Text, (Int, Int, Int, Int)>()
    for page in runner.run(source).pages {
      boxes = picture_reader.read_page(page) else continue
      check_places(
        boxes.filter(box => box.name.starts_with("#") or box.name == "main"),
        edit places,
      )
      expect not page.contains("○")
    }
  }
}

test "arrows reach variables, fields and items, from the stack and from the heap" {
  source = """
    struct Pair \{ int a; int *b; };
    int main() \{
      int n, *p = &n, **pp = &p, items[2], *second = items + 1;
      void *self = &self;
      struct Pair *pair = malloc(8);
      int *field = &pair->a;
      pair->b = &n;
    }
    """
  shown = runner.run(source).pages
  boxes = picture_reader.read_page(shown[shown.size - 2]) else panic("the step has a picture")
  arrows =
    boxes.flat_map(box => box.rows.filter_map(row => row.arrow_to.map(to => "{row.label}>{to}")))
  expect arrows.join(" ")
    == "p>main.n pp>main.p second>main.items[1] self>main.self pair>#1 field>#1.a b>main.n"
}

test "a list's links run straight, whatever pointed at its nodes first" {
  source = """
    typedef struct N \{ int v; struct N *next; } N;
    int main() \{
      N *head = NULL;
      for (int i = 0; i < 5; i++) \{ N *n = calloc(1, 8); n->next = head; head = n; }
    }
    """
  shown = runner.run(source, width: 90).pages
  last = shown[shown.size - 1]
  expect last.count("┌►┌") == 3 and last.count("●───┘") == 3
}
