// Type descriptions: how large each type is, and which of its bytes mean what.

pub type TypeId = distinct Int

pub const void = TypeId(0)
pub const char = TypeId(1)
pub const short = TypeId(2)
pub const int = TypeId(3)

pub const pointer_size = 4

// No value can be larger than the machine's memory.
const max_size = 0x10000

pub type Shape = void | integer | pointer(TypeId) | array(item: TypeId, count: Int) | record

pub data Field { name: Text, type_id: TypeId, offset: Int }

pub data Description {
  shape: Shape,
  size: Int,  // This is 0 for void, and for a struct whose fields aren't known yet.
  align: Int,
  // Pointers and arrays have none. Nor does a struct until it has a tag or typedef.
  name: Text? = none,
  fields: List<Field> = [],
}

// One number or pointer inside a value. It's drawn as a row of a box.
pub data Cell {
  label: Text,
  type_id: TypeId,
  offset: Int,
  index: Int? = none,  // Its index, if it's an array's item itself, and not just a field of one.
  array: Int? = none,  // The offset of the outermost array that it's inside.
}

pub type Problem = too_large | no_size

// There's one id for each type, so types are the same if their ids are.
pub type Types { all: List<Description>, derived: Map<Shape, TypeId> }

pub fn Types.new() -> Types {
  var all: List<Description> = [Description { shape: :void, size: 0, align: 1, name: "void" }]
  for (name, size) in [("char", 1), ("short", 2), ("int", 4)] {
    all.push(Description { shape: :integer, size, align: size, name })
  }

  Types { all, derived: Map() }
}

pub fn Types.get(self, id: TypeId) -> read Description { @all[Int(id)] }

pub fn Types.size(self, id: TypeId) -> Int { @get(id).size }

pub fn Types.is_integer(self, id: TypeId) -> Bool { @get(id).shape is :integer }

pub fn Types.is_record(self, id: TypeId) -> Bool { @get(id).shape is :record }

pub fn Types.pointee(self, id: TypeId) -> TypeId? {
  if @get(id).shape is :pointer(target) { target } else { none }
}

pub fn Types.is_scalar(self, id: TypeId) -> Bool { @get(id).shape is :integer | :pointer(_) }

fn Types.add(edit self, take description: Description) -> TypeId {
  @all.push(description)
  TypeId(@all.size - 1)
}

fn Types.derive(edit self, shape: Shape, size: Int, align: Int) -> TypeId {
  if @derived.get(shape) is some(known) { return known }
  id = @add(Description { shape, size, align })
  @derived[shape] = id
  id
}

pub fn Types.pointer_to(edit self, target: TypeId) -> TypeId {
  @derive(:pointer(target), pointer_size, pointer_size)
}

pub fn Types.array_of(edit self, item: TypeId, count: Int) -> TypeId {
  item_size = @size(item)
  if item_size == 0 or count <= 0 { fail Problem.no_size }
  if count > max_size / item_size { fail Problem.too_large }
  @derive(:array(item, count), item_size * count, @get(item).align)
}

// A struct is declared before it's defined, so that its fields can point to it.
pub fn Types.declare_record(edit self, take tag: Text?) -> TypeId {
  @add(Description { shape: :record, size: 0, align: 1, name: tag })
}

// A struct that has no tag goes by the first name that a typedef gives it.
pub fn Types.add_alias(edit self, id: TypeId, alias: Str) {
  if @is_record(id) and @get(id).name is none { @all[Int(id)].name = alias }
}

// Lays the fields out as C does: in order, each at a multiple of its alignment.
pub fn Types.define_record(edit self, id: TypeId, members: [(Text, TypeId)]) {
  var fields = List<Field>(), size = 0, align = 1
  for (name, type_id) in members {
    member = @get(type_id)
    if member.size == 0 { fail Problem.no_size }
    offset = size.round_up(member.align)
    fields.push(Field { name, type_id, offset })
    size = offset + member.size
    align = max(align, member.align)
  }

  if size == 0 { fail Problem.no_size }
  if size > max_size { fail Problem.too_large }
  edit record = @all[Int(id)]
  record.fields = fields
  record.size = size.round_up(align)
  record.align = align
}

// Returns a name such as "Node", "char*" or "int[2][3]". Given `outer_count`, it names an array of
// that many.
pub fn Types.name(self, id: TypeId, outer_count: Int? = none) -> Text {
  var base = id, suffix = "", counts = outer_count.map(count => "[{count}]") else ""
  loop {
    match @get(base).shape {
      :array(item, count) => {
        counts.add("[{count}]")
        base = item
      }
      :pointer(target) => {
        suffix = "*{counts}{suffix}"
        counts.clear()
        base = target
      }
      :void | :integer | :record => return "{@get(base).name else "struct"}{counts}{suffix}"
    }
  }
}

// Takes a value apart into its numbers and pointers, in order of their addresses. Each label starts
// with the whole value's, as in "shape.corners[2].x".
pub fn Types.cells(self, whole: Cell) -> List<Cell> {
  var cells = List<Cell>(), pending: List<Cell> = [whole]
  while pending.pop() is some(part) {
    description = @get(part.type_id)
    match description.shape {
      :void => {}
      :integer | :pointer(_) => cells.push(part)
      :array(item, count) => for index in reverse 0..count {
        pending.push(@item_of(part, item, index))
      }
      :record => for field in reverse description.fields { pending.push(field_of(part, field)) }
    }
  }

  cells
}

fn Types.item_of(self, array: Cell, item: TypeId, index: Int) -> Cell {
  offset = array.offset + index * @size(item)
  outermost = array.array else array.offset
  Cell { label: "{array.label}[{index}]", type_id: item, offset, index, array: outermost }
}

fn field_of(record: Cell, field: Field) -> Cell {
  label = if record.label.is_empty() { field.name } else { "{record.label}.{field.name}" }
  Cell { label, type_id: field.type_id, offset: record.offset + field.offset, array: record.array }
}

// Returns the label of the field with this type and offset, at any depth in a value.
pub fn Types.field_label(self, whole: Cell, type_id: TypeId, offset: Int) -> Text? {
  var part = copy whole
  while part.offset <= offset < part.offset + @size(part.type_id) {
    description = @get(part.type_id)
    if description.shape is :array(item, _) {
      part = @item_of(part, item, (offset - part.offset) / @size(item))
    } else {
      field = try description.fields.last_where(field => part.offset + field.offset <= offset)
      part = field_of(part, field)
      if part.type_id == type_id and part.offset == offset { return part.label }
    }
  }

  none
}

// Returns one of the items of a heap block of this size.
pub fn Types.block_item(self, item: TypeId, size: Int, index: Int) -> Cell {
  offset = index * @size(item)
  if size <= @size(item) { return Cell { label: "", type_id: item, offset } }
  Cell { label: "[{index}]", type_id: item, offset, index, array: 0 }
}

// Describes a heap block that's used as one or more items. Where the program asked for the wrong
// size, the cells that don't fit are left out, and the spare bytes are shown one by one.
pub fn Types.block_cells(self, item: TypeId, size: Int) -> List<Cell> {
  require @size(item) > 0

  item_size = @size(item)
  var cells = List<Cell>()
  for index in 0..size.ceil_div(item_size) { cells.append(@cells(@block_item(item, size, index))) }

  cells.retain(cell => cell.offset + @size(cell.type_id) <= size)
  described = if cells.last() is some(last) { last.offset + @size(last.type_id) } else { 0 }
  for offset in max(described, size - size % item_size)..size {
    cells.push(Cell { label: "byte {offset}", type_id: char, offset })
  }

  cells
}
