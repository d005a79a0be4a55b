// The sentences under a diagram: what the step did, and what each warning sign means.
import printf
import ./box_text { sign_for }
import ./faults { Fault }
import ./machine { Remark, Step, address_text }
import ./objects { ArrayField, ObjectId, Value }
import ./program { Program }
import ./scene { Spot, Update }
import ./sources { Sources }
import ./structures { Structures }
import ./types { Cell }

const key = """
  Key:  * changed   ? no value yet   ●──► pointer   ✗ dangling   ! stray   LOST unreachable
  A branch in a line is two arrows merging. Lines that cross don't meet.
  """

// Says how to read the diagrams, and which lists and trees were recognized.
pub fn introduction(example: Program, shapes: Structures) -> Text {
  var text = "{key}\n"
  for type_id, branches in shapes.branches {
    form = structures.form_of(branches)
    if form is :single { continue }
    fields = branches.map(branch => "`{branch.label}`").join(", ")
    text.add("{example.types.name(type_id)} is drawn as a {form.name}, along {fields}.\n")
  }

  "{text}\n"
}

// Names an object as in "block #2" or "`n` in main".
fn name(sources: Sources, id: ObjectId) -> Text {
  match sources.objects.get(id).role {
    :block(number) => "block #{number}"
    :frame(function) => sources.example.functions[function].name
    :nowhere => "an address that was made from NULL"
    :variable(frame, index) => "`{variable_name(sources, frame, index)}` in {name(sources, frame)}"
  }
}

fn variable_name(sources: Sources, frame: ObjectId, index: Int) -> Text {
  :frame(function) = sources.objects.get(frame).role else panic("a variable is in a frame")
  sources.example.functions[function].variables[index].name
}

// Names an array as its rows do. If its object is drawn as another type, it has no rows of its own.
fn array_name(sources: Sources, id: ObjectId, array: ArrayField) -> Text {
  (object, descriptions) = (sources.objects.get(id), sources.example.types)
  offset = array.address - object.address
  (box, whole) = if object.role is :variable(frame, index) {
    (
      frame,
      Cell { label: variable_name(sources, frame, index), type_id: object.type_id, offset: 0 },
    )
  } else {
    index = offset / descriptions.size(object.type_id)
    (id, descriptions.block_item(object.type_id, object.size, index))
  }

  field = descriptions.get(array.record).fields[array.index]
  match descriptions.field_label(whole, field.type_id, offset) {
    some(label) => "`{label}` in {name(sources, box)}"
    none => "`{field.name}` in {name(sources, id)}"
  }
}

// The object or array that a pointer has left.
type Bounds { name: Text, address: Int, size: Int }

fn bounds(sources: Sources, id: ObjectId, array: ArrayField?) -> Bounds {
  if array is some(field) {
    return Bounds { name: array_name(sources, id, field), address: field.address, size: field.size }
  }

  object = sources.objects.get(id)
  Bounds { name: name(sources, id), address: object.address, size: object.size }
}

fn is_block(sources: Sources, id: ObjectId) -> Bool { sources.objects.get(id).role is :block(_) }

// Names a dead object, and says how it died.
fn obituary(sources: Sources, id: ObjectId) -> Text {
  "{name(sources, id)}, which {if is_block(sources, id) { "was freed" } else { "is out of scope" }}"
}

fn size_text(sources: Sources, id: ObjectId) -> Text {
  sources.objects.get(id).size.with_noun("byte", "bytes")
}

// Says what a step did that the rows' change marks don't show.
pub fn happenings(sources: Sources, step: Step, update: Update) -> List<Text> {
  var lines = List<Text>()
  for event in step.events {
    match event {
      :born(id) if is_block(sources, id) => {
        address = address_text(sources.objects.get(id).address)
        lines.push("Allocated {name(sources, id)}: {size_text(sources, id)} at {address}.")
      }
      :died(id) if is_block(sources, id) => lines.push("Freed {name(sources, id)}.")
      else => {}
    }
  }

  lines.append(step.remarks.filter_map(remark => remark_text(sources, remark)))
  for id in update.lost {
    lines.push(
      "Lost {name(sources, id)} ({size_text(sources, id)}): the program can't reach it to free it."
    )
  }

  lines
}

fn remark_text(sources: Sources, remark: Remark) -> Text? {
  match remark {
    :called(function, site) => {
      callee = sources.example.functions[function]
      if site == callee.site { return none }  // Nothing in the source calls main at the start.
      "Called from line {sources.example.sites[site].line}."
    }
    :returned(function, result) => {
      callee = sources.example.functions[function]
      value = result else return "{callee.name} returns."
      "{callee.name} returns {result_text(value, sources.example.types.is_integer(callee.result))}."
    }
    :tested(is_true) => "The test is {is_true}."
    :printed(bytes) => "Prints \"{printf.replace_control_chars(bytes.utf8_lossy().replace("\n", `\n`).replace("\t", `\t`))}\"."
    :out_of_memory => "There's no room for the block, so the result is NULL."
    :exited(status) => "The program exits with {status}."
  }
}

fn result_text(value: Value, is_number: Bool) -> Text {
  if is_number {
    "{value.bits}"
  } else if value.bits == 0 {
    "NULL"
  } else {
    address_text(value.bits)
  }
}

// Explains a pointer that has a sign in place of an arrow.
pub fn flag(sources: Sources, spot: Spot) -> Text {
  reading = sources.row(spot).reading
  explanation = match reading {
    :dangling(_, id) => "is dangling: it pointed to {obituary(sources, id)}"
    :outside(_, id, _) if sources.objects.get(id).role is :nowhere =>
      "points to nothing: it was made from NULL"
    :outside(address, id, array) => {
      left = bounds(sources, id, array)
      "points {if address == left.address + left.size { "just past the end of" } else { "outside" }} {left.name}"
    }
    :wild(_) => "is wild: it wasn't made from any object's address"
    :arrow(_, _, target) =>
      "points to {row_name(sources, target.card, target.row)}, but there's no room for the arrow"
    :out_of_scope | :unset | :partly_set(_) | :number(_) | :null =>
      panic("only pointers are flagged")
  }

  sign = sign_for(reading, has_arrow: false) else panic("only pointers are flagged")
  "{sign} {row_name(sources, spot.card, spot.row)} {explanation}."
}

fn row_name(sources: Sources, card: ObjectId, which: Int?) -> Text {
  row = which else return name(sources, card)
  label = sources.row(Spot { card, row }).cell.label
  if label.is_empty() {
    "the value in {name(sources, card)}"
  } else {
    "`{label}` in {name(sources, card)}"
  }
}

pub fn fault_text(sources: Sources, fault: Fault) -> Text {
  match fault {
    :null_pointer => "it follows a NULL pointer"
    :wild_pointer => "it uses a wild pointer"
    :dangling(id) => "it follows a dangling pointer to {obituary(sources, id)}"
    :out_of_bounds(id, array) => {
      left = bounds(sources, id, array)
      "it reaches outside {left.name}, which has {left.size.with_noun("byte", "bytes")}"
    }
    :unset(id) => "it reads a value that was never set, from {name(sources, id)}"
    :read_only(_) => "it writes to a string literal"
    :double_free(id) => "it frees {name(sources, id)} a second time"
    :not_on_heap(id) => "it frees {name(sources, id)}, which isn't on the heap"
    :not_at_start(id) => "it frees a pointer that isn't to the start of {name(sources, id)}"
    :stack_overflow => "the stack is full"
    :division_by_zero => "it divides by zero"
    :overflow => "the result doesn't fit in 32 bits"
    :bad_shift => "it shifts by less than 0 or more than 31 bits"
    :unrelated_pointers => "it subtracts pointers to different objects"
    :no_result => "the function ends without returning a value"
    :false_assertion => "its assertion is false"
    :negative_count => "its count is negative"
    :overlap => "it copies between places that overlap"
  }
}
