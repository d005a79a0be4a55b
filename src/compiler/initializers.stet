// Compiles string literals, and the first values of variables.
part of compiler

// A literal is a global of its own, so a pointer to it has a row to point at.
fn Compiler.string_literal(edit self, bytes: [u8]) -> Operand {
  type_id = @array_of(types.char, bytes.size + 1)
  @literal_count += 1
  literal = Variable { name: "string{@literal_count}", type_id, offset: 0, literal: copy bytes }
  index = @make_room(program.globals, literal)
  @variable(:global(index), program.globals, index)
}

// Says whether a list or a string comes next. C sets whatever those leave out to zero.
fn Compiler.sees_items(self, type_id: TypeId) -> Bool {
  @sees("\{") or (@peek().kind is :string(_) and @output.types.get(type_id).shape is :array(_, _))
}

// Looks ahead to find the length of an array such as `int a[] = {1, 2}`.
fn Compiler.count_items(self) -> Int {
  if @peek().kind is :string(bytes) { return bytes.size + 1 }
  if not @sees("\{") { fail @unexpected("the array's items") }

  var depth = 0, count = 0
  for index in @at + 1..@tokens.size {
    text = @tokens[index].text
    if depth == 0 and text == "}" { break }
    if depth == 0 and (index == @at + 1 or @tokens[index - 1].text == ",") { count += 1 }
    if text is "\{" | "(" | "[" { depth += 1 }
    if text is "}" | ")" | "]" { depth -= 1 }
  }

  count
}

// Sets the part of a variable that's `offset` bytes into it. `address` pushes the variable's.
fn Compiler.initializer(edit self, address: Op, offset: Int, type_id: TypeId) {
  max_depth 200

  if not @sees_items(type_id) {
    @emit(copy address)
    @advance_by(offset)
    assigned = @assign(type_id)
    return @discard(assigned)
  }

  if not @eat("\{") { return @string_initializer(address, offset, type_id) }
  var index = 0
  while not @eat("}") {
    (part_type, part_offset) = @part_of(type_id, index)
      else fail @error_at(@at, "this is more than {@type_name(type_id)} holds")

    // `{0}` clears anything, and the variable is already clear.
    if @peek().kind is :number(0) and @tokens[@at + 1].text == "}" {
      @at += 1
    } else {
      @initializer(address, offset + part_offset, part_type)
    }

    index += 1
    if not @sees("}") { @expect_symbol(",") }
  }
}

// Returns the type and offset of what the item at `index` in a list sets.
fn Compiler.part_of(self, whole: TypeId, index: Int) -> (TypeId, Int)? {
  description = @output.types.get(whole)
  match description.shape {
    :array(item, count) => if index < count {
      (item, index * @output.types.size(item))
    } else {
      none
    }
    :record => description.fields.get(index).map(field => (field.type_id, field.offset))
    :void | :integer | :pointer(_) => if index == 0 { (whole, 0) } else { none }
  }
}

fn Compiler.string_initializer(edit self, address: Op, offset: Int, type_id: TypeId) {
  :string(bytes) = copy @peek().kind else panic("sees_items saw a string")
  @at += 1
  fits = @output.types.get(type_id).shape is :array(item, count)
    and item == types.char
    and bytes.size <= count
  if not fits {
    fail @error("this string doesn't fit in {@type_name(type_id)}")
  }

  for index, byte in bytes {
    @emit(address)
    @advance_by(offset + index)
    @emit(:push(byte))
    @emit(:store(1))
    @emit(:discard)
  }
}
