// Reads back the pictures of programs with nested calls and scopes, and compares them with a model.
import ./block_types
import ./compiler/compiler
import ./machine { Machine }
import ./scene { Scene }
import ./test_helpers/picture_reader { Drawn }
import ./test_helpers/runner { Run }
import ./test_helpers/scope_generator { Object, Place, Script, World, cell_size, name_in }

// Lists the cells that a box has rows for, whether or not they're in scope.
fn rows_of(script: Script, box: Str) -> List<Place> {
  var places = List<Place>()
  for object, made in script.objects {
    if made.box != box { continue }
    for cell in 0..made.cells.size { places.push(Place { object, cell }) }
  }

  places
}

fn boxes_of(world: World) -> List<Text> {
  blocks = world.objects.filter(object => object.is_alive and object.is_block())
  world.frames + blocks.map(block => block.box)
}

// What a row should show, apart from an address.
type Shown = blank | plain(Text) | arrow(Place) | dangling(Place)

fn expected(world: World, place: Place) -> Shown {
  object = world.objects.get(place.object) else return :blank
  if not object.is_alive { return :blank }
  match object.cells[place.cell].content {
    :unset => :plain("?")
    :number(number) => :plain("{number}")
    :null => :plain("NULL")
    :pointer(to) => if world.objects[to.object].is_alive { :arrow(to) } else { :dangling(to) }
  }
}

// Where a box was first seen. It's kept after the box has gone.
data Seen { x: Int, y: Int, width: Int, address: Int }

fn address(text: Str) -> Int {
  digits = (text.cut_text("0x").1 else panic("there's no address")).first_bytes(4)
  digits.parse_digits(16) else panic("an address isn't in hex")
}

type Reader { script: read Script, seen: Map<Text, Seen> = Map() }

fn Reader.address_of(self, world: World, place: Place) -> Int {
  box = world.objects[place.object].box
  row = rows_of(@script, box).find(place) else panic("each cell has a row")
  @seen[box].address + row * cell_size
}

fn Reader.check_row(self, page: Str, world: World, place: Place, row: picture_reader.Row) {
  shown = expected(world, place)
  if shown is :blank {
    expect row.label == "" and row.value == "" and row.sign is none
    return
  }

  Object { box, cells, .. } = world.objects[place.object]
  cell = cells[place.cell]
  expect row.label == cell.label
  subject = "{if cell.label.is_empty() { "the value in " } else { "" }}{name_in(box, cell.label)}"
  match shown {
    :blank => {}
    :plain(text) => expect row.value == text and row.sign is none
    :dangling(to) => {
      expect row.sign == '✗' and address(row.value) == @address_of(world, to)
      expect page.contains(
        "✗ {subject} is dangling: it pointed to {world.objects[to.object].obituary()}."
      )
    }
    :arrow(to) => {
      target = world.objects[to.object]
      is_whole = target.is_block() and target.kind == cell.kind.pointee
      label: Text = if is_whole { "" } else { target.cells[to.cell].label }
      expect address(row.value) == @address_of(world, to)
      if row.sign == '○' {
        expect page.contains("○ {subject} points to {name_in(target.box, label)}, but")
      } else {
        expect row.arrow_to == "{target.box}.{label}".trim_suffix(".")
      }
    }
  }
}

fn Reader.check_page(edit self, page: Str, before: World, world: World) {
  names = boxes_of(world)
  boxes: List<Drawn> = picture_reader.read_page(page) else {
    expect names == boxes_of(before) and world.lost() == before.lost()
    expect world.objects == before.objects
    return
  }

  expect boxes.map(box => box.name).sorted() == names.sorted()
  for Drawn { name: box, x, y, width, footer, .. } in boxes {
    here = Seen { x, y, width, address: address(footer) }
    expect @seen.get_or_insert(box, here) == here
  }

  (lost, earlier) = (world.lost(), boxes_of(before))
  for box in boxes {
    is_new = not earlier.has(box.name)
    expect box.footer.contains("LOST") == lost.has(box.name)
    expect box.footer.contains("new") == (is_new and not lost.has(box.name))
    places = rows_of(@script, box.name)
    expect box.rows.size == places.size
    for index, place in places {
      @check_row(page, world, place, box.rows[index])
      is_changed = expected(before, place) != expected(world, place)
      expect box.rows[index].is_marked == (is_changed and not is_new)
    }
  }
}

fn check_script(script: Script, width: Int) {
  Run { pages, ending, .. } = runner.run(script.source, width: width)
  expect pages.size == script.steps.size
  match script.fault {
    none => expect ending == :finished
    some(expected_reason) => {
      :faulted(line, reason) = ending else panic("the mistake wasn't noticed")
      expect reason == expected_reason
      expect script.source.lines()[line - 1] == script.steps[script.steps.size - 1].line
    }
  }

  var reader = Reader { script }, before = World {}
  lines = script.source.lines()
  for index, step in script.steps {
    page = pages[index]
    line = page.strip_prefix("Step {index + 1}, line ")?.cut(':').0.to_int()
    expect lines[(line else panic("a page has no heading")) - 1] == step.line
    reader.check_page(page, before, step.world)
    before = step.world
  }
}

type Width = Int where 40 <= it <= 200

test "every picture of a program with calls and scopes shows what a plain model holds" (
  seed: Int,
  width: Width,
) {
  set_time_limit(120s)
  check_script(scope_generator.generate(seed, 30), width)
}

test "so does every picture of a long one" {
  set_time_limit(120s)
  check_script(scope_generator.generate(each(1, 2), 100), 120)
}

test "a mistake is explained with its line, and changes nothing" (seed: Int) {
  set_time_limit(120s)
  check_script(scope_generator.generate(seed, 20, goes_wrong: true), 120)
}

// Lists the rows that a step has written, or that should show something else after it.
fn affected_rows(script: Script, before: World, step: scope_generator.Step) -> List<Place> {
  boxes_of(step.world).flat_map(box => rows_of(script, box)).filter(place => {
    step.written.has(place) or expected(before, place) != expected(step.world, place)
  })
}

test "a step decodes each row that it affects once, and no other" (seed: Int) {
  script = scope_generator.generate(seed, 60)
  example = compiler.compile(script.source)
  var machine = Machine.new(example, block_types.rehearse(example, 1000))
  var scene = Scene.new(), before = World {}
  for step in script.steps {
    earlier = scene.decode_count
    taken = machine.step(example)
    _ = scene.update(example, machine.memory, taken)
    expect scene.decode_count - earlier == affected_rows(script, before, step).size
    before = step.world
  }
}

// The tests above would show little if the programs stopped doing these things.
test "the programs often have each thing that they're meant to try" {
  scripts = List.filled_by(40, seed => scope_generator.generate(seed, 30))
  expect scripts.count(script => script.steps.any(step => has_stale_variable(step.world))) >= 10
  expect scripts.count(script => script.steps.any(step => step.world.frames.size > 3)) >= 10
  expect scripts.count(script => script.source.contains("return &")) >= 10
  for text in ["break;", "continue;", "= &v", "= &(*", "[1].", "calloc(2,", "free(v", " Node v"] {
    expect scripts.count(script => script.source.replace("\n", " ").contains(text)) >= 5
  }
}

test "they make each sort of mistake" {
  faults =
    List.filled_by(200, seed => scope_generator.generate(seed, 20, goes_wrong: true).fault else "")
  for sort in ["NULL", "never set", "outside", "freed", "scope", "heap", "second", "start"] {
    expect faults.any(fault => fault.contains(sort))
  }
}

// Says whether a pointer dangles because its variable went out of scope.
fn has_stale_variable(world: World) -> Bool {
  world.objects.any(object => {
    object.is_alive and object.cells.any(cell => {
      cell.content is :pointer(to)
        and not world.objects[to.object].is_alive
        and not world.objects[to.object].is_block()
    })
  })
}

// Returns what each picture shows in the wall beside the first row with this label.
fn signs(source: Str, label: Str) -> Text {
  var text = ""
  for page in runner.run(source).pages {
    boxes = picture_reader.read_page(page) else continue
    row = boxes.flat_map(box => box.rows).first_where(row => row.label == label)
    text.push_char(row?.sign else '-')
  }

  text
}

// The random programs never run a line twice.
test "a pointer still dangles when a loop or a call brings its variable back" {
  looping = `int *p; int main() { for (int i = 0; i < 2; i++) { int n; if (!i) p = &n; } }`
  expect signs(looping, "p") == "---●✗✗✗✗✗✗✗"
  calling = `int *p; void f(int n) { if (n) p = &n; } int main() { f(1); f(0); }`
  expect signs(calling, "p") == "--●✗✗✗✗"
}
