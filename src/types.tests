fn labels(cells: [Cell]) -> Text { cells.map(cell => "{cell.label}@{cell.offset}").join(" ") }

fn Types.record(edit self, name: Str, members: [(Text, TypeId)]) -> TypeId {
  id = @declare_record(name)
  @define_record(id, members)
  id
}

test "fields are padded as in C" {
  var types = Types.new()
  mixed = types.record("Mixed", [("a", char), ("b", int), ("c", short), ("d", char)])
  expect types.size(mixed) == 12
  expect labels(types.block_cells(mixed, 12)) == "a@0 b@4 c@8 d@10"
}

test "nested records and arrays are taken apart" {
  var types = Types.new()
  point = types.record("Point", [("x", short), ("y", short)])
  ends = types.array_of(point, 2)
  line = types.record("Line", [("ends", ends)])
  expect labels(types.cells(Cell { label: "l", type_id: line, offset: 8 }))
    == "l.ends[0].x@8 l.ends[0].y@10 l.ends[1].x@12 l.ends[1].y@14"
}

test "a block of the wrong size shows only what it holds" {
  var types = Types.new()
  pair = types.record("Pair", [("a", int), ("b", int)])
  expect labels(types.block_cells(pair, 4)) == "a@0"
  expect labels(types.block_cells(int, 10)) == "[0]@0 [1]@4 byte 8@8 byte 9@9"
  expect types.block_cells(int, 0).is_empty()
}

test "a cell knows its index, and the outermost array that it's in" {
  var types = Types.new()
  row = types.array_of(int, 2)
  grid = types.array_of(row, 2)
  board = types.record("Board", [("turn", int), ("grid", grid)])
  expect types.block_cells(board, 20).map(cell => (cell.index, cell.array))
    == [(none, none), (0, 4), (1, 4), (0, 4), (1, 4)]
  expect types.block_cells(board, 40)[5..7].map(cell => (cell.index, cell.array))
    == [(none, 0), (0, 0)]
  expect types.block_cells(int, 9).map(cell => (cell.index, cell.array))
    == [(0, 0), (1, 0), (none, none)]
}

test "a type has one id and a readable name" {
  var types = Types.new()
  text = types.pointer_to(char)
  expect types.pointer_to(char) == text and types.pointer_to(int) != text
  row = types.array_of(text, 3)
  grid = types.array_of(row, 2)
  expect types.name(grid) == "char*[2][3]"
}

test "a type needs a size that the machine can hold" {
  var types = Types.new()
  node = types.declare_record("Node")
  expect types.define_record(node, [("inner", node)]) fails :no_size
  expect types.array_of(int, 0) fails :no_size
  expect types.array_of(int, Int.max_value()) fails :too_large
}
