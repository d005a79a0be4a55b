// Compiles the operands of expressions: names, calls, fields, items and the prefix operators.
part of compiler

// Describes what an expression's code leaves on the machine's stack. That's nothing if its type is
// void, and an address if it's a place, a struct or an array.
type Operand {
  type_id: TypeId,
  is_place: Bool = false,
  is_null: Bool = false,        // It's 0 or NULL, as written.
  char_copies: List<Int> = [],  // The `copy_char` instructions that its value may come from.
}

const number = Operand { type_id: types.int }

fn Compiler.type_name(self, type_id: TypeId) -> Text { "`{@output.types.name(type_id)}`" }

// An array is used as a pointer to its first item.
fn Compiler.decayed(edit self, type_id: TypeId) -> TypeId {
  :array(item, _) = @output.types.get(type_id).shape else return type_id
  @output.types.pointer_to(item)
}

fn Compiler.value_of(edit self, operand: Operand) -> Operand {
  if not operand.is_place { return operand }
  if @output.types.is_scalar(operand.type_id) { @emit(:load(@output.types.size(operand.type_id))) }
  Operand { type_id: @decayed(operand.type_id) }
}

fn Compiler.scalar_of(edit self, operand: Operand) -> Operand {
  value = @value_of(operand)
  if not @output.types.is_scalar(value.type_id) {
    fail @error("expected a number or a pointer, but this is {@type_name(value.type_id)}")
  }

  value
}

fn Compiler.is_pointer(self, operand: Operand) -> Bool {
  @output.types.pointee(operand.type_id) is not none
}

// Says whether a value can be used as another type without a cast.
fn Compiler.fits(self, value: Operand, to: TypeId) -> Bool {
  if value.type_id == to { return true }
  target = @output.types.pointee(to)
    else return @output.types.is_integer(to) and @output.types.is_integer(value.type_id)

  source = @output.types.pointee(value.type_id) else return value.is_null
  source == types.void or target == types.void
}

fn Compiler.convert(edit self, operand: Operand, to: TypeId) {
  value = @value_of(operand)
  if not @fits(value, to) {
    fail @error("expected {@type_name(to)}, but this is {@type_name(value.type_id)}")
  }

  @reinterpret(value, to)
}

fn Compiler.reinterpret(edit self, value: Operand, to: TypeId) {
  if @output.types.pointee(to) is some(item) and item != types.void { @emit(:convert(item)) }
  if value.type_id != to and @output.types.is_integer(to) {
    if @is_pointer(value) { @emit(:as_number) }
    @emit(:narrow(@output.types.size(to)))
  }
}

// Compiles an expression whose value isn't wanted.
fn Compiler.effect(edit self) {
  operand = @expression()
  @discard(operand)
}

fn Compiler.discard(edit self, operand: Operand) {
  for at in operand.char_copies { @output.code[at].op = :copy_char(false) }
  if @value_of(operand).type_id != types.void { @emit(:discard) }
}

fn Compiler.unary(edit self) -> Operand {
  max_depth 200

  symbol = @peek().text
  if @eat("sizeof") {
    size = @size_of()
    @emit(:push(size))
    return number
  }

  if @parenthesized_type() is some(to) { return @cast(to) }
  if not "* & ++ -- - + ! ~".words().has(symbol) { return @postfix() }

  @at += 1
  operand = @unary()
  match symbol {
    "*" => @dereference(operand)
    "&" => {
      if not operand.is_place { fail @error("this has no address") }
      Operand { type_id: @output.types.pointer_to(operand.type_id) }
    }
    "++" => @increment(operand, :add)
    "--" => @increment(operand, :subtract)
    "!" => @with_constant(operand, :equal, 0)
    "~" => @with_constant(operand, :bit_xor, -1)
    "-" => @with_constant(operand, :multiply, -1)
    else => @with_constant(operand, :multiply, 1)
  }
}

fn Compiler.parenthesized_type(edit self) -> TypeId? {
  if not @eat("(") { return none }
  if not @sees_type() {
    @at -= 1
    return none
  }

  base = @base_type()
  Declarator { type_id, is_open_array, .. } = @declarator(base, :nothing)
  if is_open_array { fail @error(explain(:no_size)) }
  @expect_symbol(")")
  type_id
}

fn Compiler.size_of(edit self) -> Int {
  start = @output.code.size
  type_id = @parenthesized_type() else @unary().type_id
  @output.code.truncate(start)  // The operand isn't run.
  @known_size(type_id)
}

fn Compiler.known_size(self, type_id: TypeId) -> Int {
  size = @output.types.size(type_id)
  if size == 0 { fail @error("the size of {@type_name(type_id)} isn't known") }
  size
}

// A number can't be made into a pointer, since it wouldn't know its object.
fn Compiler.cast(edit self, to: TypeId) -> Operand {
  operand = @unary()
  if to == types.void {
    @discard(operand)
    return Operand { type_id: to }
  }

  value = @scalar_of(operand)
  if not @fits(value, to) and not (@is_pointer(value) and @output.types.is_scalar(to)) {
    fail @error("{@type_name(value.type_id)} can't be cast to {@type_name(to)}")
  }

  @reinterpret(value, to)
  Operand { type_id: to }
}

fn Compiler.dereference(edit self, operand: Operand) -> Operand {
  pointer = @value_of(operand).type_id
  target = @output.types.pointee(pointer)
    else fail @error("expected a pointer, but this is {@type_name(pointer)}")

  _ = @known_size(target)

  // This counts as a conversion, since the pointer may have had none, if it was set through a
  // `void **` or chosen by `?:`.
  @emit(:convert(target))
  Operand { type_id: target, is_place: true }
}

fn Compiler.postfix(edit self) -> Operand {
  var operand = @primary()
  loop {
    if @eat("[") {
      array = @value_of(operand)
      index = @expression()
      @expect_symbol("]")
      address = @apply(:add, array, index)
      operand = @dereference(address)
    } else if @eat(".") {
      operand = @field(operand)
    } else if @eat("->") {
      record = @dereference(operand)
      operand = @field(record)
    } else if @eat("++") {
      operand = @increment_after(operand, :add, :subtract)
    } else if @eat("--") {
      operand = @increment_after(operand, :subtract, :add)
    } else {
      return operand
    }
  }
}

fn Compiler.field(edit self, record: Operand) -> Operand {
  name = @name()
  fields = @output.types.get(record.type_id).fields
  index = fields.find_where(field => field.name == name)
    else fail @error("{@type_name(record.type_id)} has no field `{name}`")

  types.Field { type_id, offset, .. } = fields[index]
  @advance_by(offset)
  if @output.types.get(type_id).shape is :array(_, _) { @emit(:confine(record.type_id, index)) }
  Operand { type_id, is_place: true }
}

fn Compiler.advance_by(edit self, offset: Int) {
  if offset == 0 { return }
  @emit(:push(offset))
  @emit(:advance(1))
}

fn Compiler.primary(edit self) -> Operand {
  if @peek().kind is :number(value) {
    @at += 1
    return @constant(value)
  }

  if copy @peek().kind is :string(bytes) {
    @at += 1
    return @string_literal(bytes)
  }

  if @eat("NULL") {
    @emit(:push(0))
    return Operand { type_id: @output.types.pointer_to(types.void), is_null: true }
  }

  if @eat("(") {
    inner = @expression()
    @expect_symbol(")")
    return inner
  }

  if not @sees_name() { fail @unexpected("an expression") }
  name = @name()
  match @look_up(name) {
    some(:local(index)) => @variable(:local(index), @function, index)
    some(:global(index)) => @variable(:global(index), program.globals, index)
    some(:parameter(type_id)) => Operand { type_id, is_place: true }
    some(:function(function)) => @call(function)
    some(:alias(_)) => fail @error("`{name}` is a type, and not a value")
    none => @library_name(name)
  }
}

fn Compiler.constant(edit self, value: Int) -> Operand {
  @emit(:push(value))
  Operand { type_id: types.int, is_null: value == 0 }
}

fn Compiler.variable(edit self, address: Op, function: Int, index: Int) -> Operand {
  @emit(address)
  Operand { type_id: @output.functions[function].variables[index].type_id, is_place: true }
}

fn Compiler.call(edit self, function: Int) -> Operand {
  _ = @first_calls.get_or_insert(function, @at - 1)
  @arguments(copy @parameter_types[function])
  @emit(:call(function))
  Operand { type_id: @output.functions[function].result }
}

fn Compiler.arguments(edit self, parameters: [TypeId]) {
  @expect_symbol("(")
  for index, type_id in parameters {
    if index > 0 { @expect_symbol(",") }
    argument = @assignment()
    @convert(argument, type_id)
  }

  @expect_symbol(")")
}
