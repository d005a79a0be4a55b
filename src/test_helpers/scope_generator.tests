// Generates examples with nested calls and scopes, pointers to variables and fields, arrays of
// structs and struct copies, along with a plain model of each step. The model knows nothing of
// bytes or addresses.
import random

pub table Kind | type_name: Str | suffix: Str | pointee: Kind? {
  number       | "int"          | ""          | none
  node         | "Node"         | ""          | none
  nodes        | "Node"         | "[2]"       | none
  to_number    | "int *"        | ""          | :number
  to_node      | "Node *"       | ""          | :node
  to_link      | "Node **"      | ""          | :to_node
}

const node_fields: List<(Str, Kind)> = [("key", :number), ("num", :to_number), ("next", :to_node)]

const global_kinds: List<Kind> = [:node, :to_node]

pub data Place { object: Int, cell: Int }
pub type Content = unset | number(Int) | null | pointer(Place)

// A number or a pointer, which is one row of a box.
pub data Cell { label: Text, kind: Kind, content: Content = :unset }

// A variable or a block. `box` is its function's name, or its number, as in "#3".
pub data Object { box: Text, name: Text, kind: Kind, cells: List<Cell>, is_alive: Bool = true }

// `held` has the objects that unfinished expressions point to.
pub data World { objects: List<Object> = [], frames: List<Text> = [], held: List<Int> = [] }

// `line` is the source line that the step is reported under.
pub data Step { line: Text, world: World, written: List<Place> }

// `objects` has all that the source makes, even after a fault. If there's one, it's the last step.
pub data Script { source: Text, steps: List<Step>, objects: List<Object>, fault: Text? }

// Every number and pointer in these programs has this many bytes.
pub const cell_size = 4

// Names a row or a variable, or with no label a box, as the notes do.
pub fn name_in(box: Str, label: Str) -> Text {
  owner: Text = if box.starts_with("#") { "block {box}" } else { box }
  if label.is_empty() { owner } else { "`{label}` in {owner}" }
}

pub fn Object.is_block(self) -> Bool { @box.starts_with("#") }

pub fn Object.obituary(self) -> Text {
  "{name_in(@box, @name)}, which {if @is_block() { "was freed" } else { "is out of scope" }}"
}

// Searches from the variables and what's held, and returns the living blocks that weren't found.
pub fn World.lost(self) -> List<Text> {
  var found = Set<Int>(), pending = copy @held
  for index, object in @objects {
    if not object.is_block() { pending.push(index) }
  }

  while pending.pop() is some(index) {
    if not @objects[index].is_alive or found.has(index) { continue }
    found.add(index)
    for cell in @objects[index].cells {
      if cell.content is :pointer(target) { pending.push(target.object) }
    }
  }

  var boxes = List<Text>()
  for index, object in @objects {
    if object.is_alive and not found.has(index) { boxes.push(object.box) }
  }

  boxes
}

fn cells_of(kind: Kind, name: Str) -> List<Cell> {
  match kind {
    :node => node_fields.map(((field, of_field)) => Cell {
      label: "{name}.{field}".trim_prefix("."),
      kind: of_field,
    })
    :nodes => cells_of(:node, "{name}[0]") + cells_of(:node, "{name}[1]")
    else => [Cell { label: name, kind }]
  }
}

fn zeros(kind: Kind) -> List<Content> {
  cells_of(kind, "").map(cell => if cell.kind is :number { Content.number(0) } else { :null })
}

// An expression that can be assigned to, and where that would write.
type Path { text: Text, kind: Kind, place: Place }

// An expression, and what it gives for each cell.
type Source { text: Text, contents: List<Content> }

// How a run of statements ended.
type Exit = fell_through | broke | continued | returned(Content)

type Writer {
  rng: random.Rng,
  steps_left: Int,
  goes_wrong: Bool,
  fault: (Int, Text)? = none,  // The number of steps up to and including it, and its reason.
  world: World = World {},
  steps: List<Step> = [],
  written: List<Place> = [],
  functions: Text = "",  // Each is written as it runs, so it's only called once.
  function_count: Int = 0,
  body: Text = "",
  result: Kind = :number,
  visible: List<Int> = [],  // The variables that can be named here.
}

fn Writer.contents(self, place: Place, kind: Kind) -> List<Content> {
  cells = @world.objects[place.object].cells[place.cell..]
  cells[..cells_of(kind, "").size].map(cell => cell.content)
}

fn Writer.write(edit self, place: Place, contents: [Content]) {
  for index, content in contents {
    @world.objects[place.object].cells[place.cell + index].content = content
    @written.push(Place { ..place, cell: place.cell + index })
  }
}

// Lists a path, and all that it leads to by following up to `depth` pointers.
fn Writer.expand(self, path: Path, depth: Int) -> List<Path> {
  Place { object, cell } = path.place
  var parts = List<Path>(), targets = List<Path>()
  if path.kind is :node {
    for index, (field, kind) in node_fields {
      parts.push(Path {
        text: "{path.text}.{field}",
        kind,
        place: Place { object, cell: cell + index },
      })
    }
  } else if path.kind is :nodes {
    for index in 0..2 {
      place = Place { object, cell: index * node_fields.size }
      parts.push(Path { text: "{path.text}[{index}]", kind: :node, place })
    }
  } else if depth > 0 {
    targets = @targets(path)
  }

  var paths: List<Path> = [path]
  for part in parts { paths.append(@expand(part, depth)) }
  for target in targets { paths.append(@expand(target, depth - 1)) }
  paths
}

// A pointer into an array leads to the other item too.
fn Writer.targets(self, pointer: Path) -> List<Path> {
  kind = pointer.kind.pointee else return []
  :pointer(place) = @contents(pointer.place, pointer.kind)[0] else return []
  object = @world.objects[place.object]
  if not object.is_alive { return [] }
  var paths: List<Path> = [Path { text: "(*{pointer.text})", kind, place }]
  if kind is :node and object.kind is :nodes {
    step = if place.cell == 0 { 1 } else { -1 }
    other = Place { ..place, cell: place.cell + step * node_fields.size }
    paths.push(Path { text: "{pointer.text}[{step}]", kind, place: other })
  }

  paths
}

fn Writer.paths(self) -> List<Path> {
  @visible.flat_map(object => {
    Object { name, kind, .. } = @world.objects[object]
    @expand(Path { text: name, kind, place: Place { object, cell: 0 } }, 2)
  })
}

fn Writer.pick(edit self, paths: [Path]) -> Path? {
  if paths.is_empty() { none } else { paths[@rng.below(paths.size)] }
}

// Returns the new object's first cell.
fn Writer.create(edit self, box: Str, name: Str, kind: Kind) -> Place {
  @world.objects.push(Object { box, name, kind, cells: cells_of(kind, name) })
  Place { object: @world.objects.size - 1, cell: 0 }
}

fn Writer.allocate(edit self, item: Kind) -> Source {
  kind = if item is :node and @rng.chance(0.3) { Kind.nodes } else { item }
  count = if kind is :nodes { 2 } else { 1 }
  place = @create("#{@world.objects.count(object => object.is_block()) + 1}", "", kind)
  size = "sizeof({item.type_name})"
  contents: List<Content> = [:pointer(place)]
  if @rng.chance(0.3) { return Source { text: "malloc({count} * {size})", contents } }
  @write(place, zeros(kind))
  Source { text: "calloc({count}, {size})", contents }
}

// Makes up a value of any kind but an array. Only a struct can be copied before it's set.
fn Writer.source(edit self, kind: Kind, paths: [Path]) -> Source {
  choice = @rng.below(10)
  if choice < 3 or kind is :node {
    readable = paths.filter(path => {
      path.kind == kind and (kind is :node or @contents(path.place, kind) != [:unset])
    })

    if @pick(readable) is some(path) {
      return Source { text: path.text, contents: @contents(path.place, kind) }
    }
  }

  pointee = kind.pointee else {
    number = @rng.between(-2000, 2000)
    return Source { text: "{number}", contents: [:number(number)] }
  }

  // The latest variables die first, so they're the best to point to.
  near = paths.filter(path => path.kind == pointee).last_items(if choice < 6 { 3 } else { 99 })
  if choice < 7 and @pick(near) is some(path) {
    return Source { text: "&{path.text}", contents: [:pointer(path.place)] }
  }

  if choice < 9 { @allocate(pointee) } else { Source { text: "NULL", contents: [:null] } }
}

fn Writer.end_step(edit self, line: Str) {
  @steps.push(Step { line, world: @world, written: replace(edit @written, []) })
  @steps_left -= 1
}

// Adds a line that takes one step.
fn Writer.say(edit self, line: Str) {
  @body.add("{line}\n")
  @end_step(line)
}

// Returns the variable's declaration, without a value, and its first cell.
fn Writer.add_variable(edit self, kind: Kind) -> (Text, Place) {
  name = "v{@world.objects.size}"
  place = @create(@world.frames[@world.frames.size - 1], name, kind)
  @visible.push(place.object)
  ("{kind.type_name} {name}{kind.suffix}", place)
}

fn Writer.declare(edit self) {
  kind = Kind.all[@rng.below(Kind.all.size)]
  value: Source? = if @rng.chance(0.2) {
    none
  } else if kind is :nodes {
    Source { text: `{0}`, contents: zeros(kind) }
  } else {
    @source(kind, @paths())
  }

  (declaration, place) = @add_variable(kind)
  Source { text, contents } = value else return @say("{declaration};")
  @write(place, contents)
  @say("{declaration} = {text};")
}

fn Writer.assign(edit self) {
  paths = @paths()
  to = @pick(paths.filter(path => path.kind is not :nodes)) else panic("there are globals")
  value = @source(to.kind, paths)

  // Most statements should change something.
  if value.contents == @contents(to.place, to.kind) and @rng.chance(0.9) { return @assign() }
  @write(to.place, value.contents)
  @say("{to.text} = {value.text};")
}

fn Writer.free(edit self) {
  freeable = @paths().filter(path => {
    path.kind.pointee is not none and match @contents(path.place, path.kind)[0] {
      :pointer(Place { object, cell }) => {
        block = @world.objects[object]
        cell == 0 and block.is_alive and block.is_block() and not @world.held.has(object)
      }
      else => false
    }
  })

  path = @pick(freeable) else return @say("free(NULL);")
  if @contents(path.place, path.kind)[0] is :pointer(target) {
    @world.objects[target.object].is_alive = false
  }

  @say("free({path.text});")
}

// Lists the statements that would go wrong with this pointer, along with their reasons.
fn Writer.mistakes(self, pointer: Path) -> List<(Text, Text)> {
  (write, free) = ("*(int *){pointer.text} = 1;", "free({pointer.text});")
  content = @contents(pointer.place, pointer.kind)[0]
  if content is :null { return [(write, "it follows a NULL pointer")] }
  :pointer(to) = content else {
    Object { box, name, .. } = @world.objects[pointer.place.object]
    return [(free, "it reads a value that was never set, from {name_in(box, name)}")]
  }

  target = @world.objects[to.object]
  name = name_in(target.box, target.name)
  var found = List<(Text, Text)>()
  if target.is_alive {
    outside = "it reaches outside {name}, which has {target.cells.size * cell_size} bytes"
    for index in [-to.cell - 1, target.cells.size - to.cell] {
      found.push(("((int *){pointer.text})[{index}] = 1;", outside))
    }
  } else {
    found.push((write, "it follows a dangling pointer to {target.obituary()}"))
  }

  if not target.is_block() {
    found.push((free, "it frees {name}, which isn't on the heap"))
  } else if not target.is_alive {
    found.push((free, "it frees {name} a second time"))
  } else {
    line = if to.cell > 0 { free } else { "free((int *){pointer.text} + 1);" }
    found.push((line, "it frees a pointer that isn't to the start of {name}"))
  }

  found
}

// The rest of the program is still written, though it never runs.
fn Writer.go_wrong(edit self) {
  pointers = @paths().filter(path => path.kind.pointee is not none)
  all = pointers.flat_map(pointer => @mistakes(pointer))
  dangling = all.filter(((_, reason)) => reason.contains("dangling"))
  choices = if not dangling.is_empty() and @rng.chance(0.5) { dangling } else { all }
  (line, reason) = choices[@rng.below(choices.size)]
  @say(line)
  @fault = (@steps.size, reason)
}

// Ends the lives of all but the first `count` visible variables.
fn Writer.retire(edit self, count: Int) {
  for object in @visible.split_off(count) { @world.objects[object].is_alive = false }
}

// Writes a block. `outside_loop` counts the variables that a `break` would leave alive.
fn Writer.scope(edit self, depth: Int, outside_loop: Int?) -> Exit {
  outside = @visible.size
  @body.add("\{\n")
  @declare()
  exit = @statements(1 + @rng.below(6), depth + 1, outside_loop)
  @body.add("}\n")
  if exit is :fell_through {
    @retire(outside)
    @end_step("}")
  }

  exit
}

fn Writer.loop_once(edit self, depth: Int) -> Exit {
  @body.add("do\n")
  exit = @scope(depth, @visible.size)
  @body.add("while (0);\n")
  if exit is :fell_through | :continued { @end_step("while (0);") }
  if exit is :returned(_) { exit } else { :fell_through }
}

fn Writer.leave(edit self) -> Exit {
  value = @source(@result, @paths())
  @retire(global_kinds.size)
  _ = @world.frames.pop()
  held = @world.held.size
  if value.contents[0] is :pointer(to) { @world.held.push(to.object) }
  @say("return {value.text};")
  @world.held.truncate(held)
  :returned(value.contents[0])
}

// Writes the rest of a function whose parameters have been declared, and returns its result.
fn Writer.function(edit self, heading: Str, length: Int, depth: Int) -> Content {
  @say("{heading} \{")
  var exit = @statements(length, depth, none)
  if exit is :fell_through { exit = @leave() }
  @functions.add("{replace(edit @body, "")}}\n")
  :returned(result) = exit else panic("there's no loop to leave")
  result
}

// Calls a new function. Its result is assigned or dropped.
fn Writer.call(edit self, depth: Int) {
  paths = @paths()
  to = @pick(paths.filter(path => path.kind is not :node | :nodes)) else panic("there are globals")
  is_assigned = @rng.chance(0.8)
  var arguments = List<(Kind, Source)>()
  for _ in 0..@rng.below(4) {
    kind = Kind.all[@rng.below(Kind.all.size)]
    if kind is not :nodes { arguments.push((kind, @source(kind, paths))) }
  }

  @function_count += 1
  name = "f{@function_count}"
  caller = (replace(edit @body, ""), @visible.split_off(global_kinds.size), @result)
  @result = to.kind
  @world.frames.push(name)
  if is_assigned { @world.held.push(to.place.object) }
  var parameters = List<Text>()
  for (kind, argument) in arguments {
    (declaration, place) = @add_variable(kind)
    @write(place, argument.contents)
    parameters.push(declaration)
  }

  heading = "{to.kind.type_name} {name}({parameters.join(", ")})"
  result = @function(heading, @rng.below(8), depth + 1)
  (@body, @result) = (caller.0, caller.2)
  @visible.extend(caller.1)
  call = "{name}({arguments.map(((_, argument)) => argument.text).join(", ")});"
  if not is_assigned { return @say(call) }
  _ = @world.held.pop()
  @write(to.place, [result])
  @say("{to.text} = {call}")
}

fn Writer.statements(edit self, count: Int, depth: Int, outside_loop: Int?) -> Exit {
  for _ in 0..count {
    if @goes_wrong and @fault is none and @steps_left <= 0 { @go_wrong() }
    if @steps_left <= 0 { break }
    match @rng.below(24) {
      0..=2 => @declare()
      3 | 4 => @free()
      5 | 6 if depth < 4 => {
        exit = @scope(depth, outside_loop)
        if exit is not :fell_through { return exit }
      }
      7 | 8 if depth < 4 => {
        exit = @loop_once(depth)
        if exit is not :fell_through { return exit }
      }
      9..=12 if outside_loop is some(outside) => {
        is_break = @rng.chance(0.5)
        @retire(outside)
        @say(if is_break { "break;" } else { "continue;" })
        return if is_break { :broke } else { :continued }
      }
      13..=15 if depth < 5 => @call(depth)
      16 if @world.frames.last() != "main" => return @leave()
      else => @assign()
    }
  }

  :fell_through
}

// The script has about `length` steps.
pub fn generate(seed: Int, length: Int, goes_wrong: Bool = false) -> Script {
  var writer = Writer { rng: random.new(seed), steps_left: length, goes_wrong }
  var source = "typedef struct Node \{ int key; int *num; struct Node *next; } Node;\n"
  writer.world.frames.push("globals")
  for kind in global_kinds {
    (declaration, place) = writer.add_variable(kind)
    writer.write(place, zeros(kind))
    source.add("{declaration};\n")
  }

  writer.world.frames.push("main")
  _ = writer.function("int main()", length, 0)
  if writer.fault is some((count, _)) { writer.steps.truncate(count) }
  Script {
    source: source + writer.functions,
    steps: writer.steps,
    objects: writer.world.objects,
    fault: writer.fault?.1,
  }
}
