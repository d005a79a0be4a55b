// Compiles the operators that stand between two operands, by C's order of precedence.
part of compiler

table binary_operator(symbol: Str) -> (Operator, Int)? {
  "|"  => (:bit_or, 1)
  "^"  => (:bit_xor, 2)
  "&"  => (:bit_and, 3)
  "==" => (:equal, 4)
  "!=" => (:not_equal, 4)
  "<"  => (:less, 5)
  "<=" => (:at_most, 5)
  ">"  => (:greater, 5)
  ">=" => (:at_least, 5)
  "<<" => (:shift_left, 6)
  ">>" => (:shift_right, 6)
  "+"  => (:add, 7)
  "-"  => (:subtract, 7)
  "*"  => (:multiply, 8)
  "/"  => (:divide, 8)
  "%"  => (:remainder, 8)
  else => none
}

fn is_comparison(operator: Operator) -> Bool {
  operator is :equal | :not_equal | :less | :at_most | :greater | :at_least
}

fn Compiler.expression(edit self) -> Operand {
  var operand = @assignment()
  while @eat(",") {
    @discard(operand)
    next = @assignment()
    operand = @value_of(next)
  }

  operand
}

fn Compiler.assignment(edit self) -> Operand {
  max_depth 200

  left = @conditional()
  if @eat("=") {
    @check_assignable(left)
    return @assign(left.type_id)
  }

  symbol = @peek().text.strip_suffix("=") else return left
  (operator, _) = binary_operator(symbol) else return left
  @at += 1
  @check_updatable(left)
  right = @assignment()
  @update(operator, left, right)
}

fn Compiler.check_assignable(self, operand: Operand) {
  if not operand.is_place { fail @error("this can't be assigned to") }
}

// Compiles a value, and stores it at the address that's on the stack.
fn Compiler.assign(edit self, type_id: TypeId) -> Operand {
  if @output.types.get(type_id).shape is :array(_, _) {
    fail @error("an array can't be assigned to")
  }

  right = @assignment()
  if type_id == types.char and right.type_id == types.char and right.is_place {
    // It counts as used until `discard` finds otherwise.
    return Operand { type_id, char_copies: [@emit(:copy_char(true))] }
  }

  @convert(right, type_id)
  size = @output.types.size(type_id)
  @emit(if @output.types.is_record(type_id) { :copy_record(size) } else { :store(size) })
  Operand { type_id }
}

fn Compiler.check_updatable(self, place: Operand) {
  @check_assignable(place)
  if not @output.types.is_scalar(place.type_id) {
    fail @error("expected a number or a pointer, but this is {@type_name(place.type_id)}")
  }
}

// The place is read after the right operand has run, since a call there may change it.
fn Compiler.update(
  edit self,
  operator: Operator,
  place: Operand,
  right_operand: Operand,
) -> Operand {
  right = @value_of(right_operand)
  size = @output.types.size(place.type_id)
  @emit(:load_under(size))
  current = Operand { type_id: place.type_id }
  updated = @apply(operator, current, right)
  @convert(updated, current.type_id)
  @emit(:store(size))
  current
}

fn Compiler.increment(edit self, place: Operand, operator: Operator) -> Operand {
  @check_updatable(place)
  one = @constant(1)
  @update(operator, place, one)
}

// The old value is worked out from the new one.
fn Compiler.increment_after(
  edit self,
  place: Operand,
  change: Operator,
  undo: Operator,
) -> Operand {
  updated = @increment(place, change)
  earlier = @with_constant(updated, undo, 1)
  @convert(earlier, updated.type_id)
  updated
}

fn Compiler.with_constant(edit self, operand: Operand, operator: Operator, value: Int) -> Operand {
  left = @value_of(operand)
  right = @constant(value)
  @apply(operator, left, right)
}

fn Compiler.conditional(edit self) -> Operand {
  condition = @logical_or()
  if not @eat("?") { return condition }
  _ = @scalar_of(condition)
  to_second = @emit(:jump_if_zero(0))
  first_operand = @expression()
  first = @value_of(first_operand)
  to_end = @emit(:jump(0))
  @expect_symbol(":")
  @land(to_second)
  second_operand = @assignment()
  second = @value_of(second_operand)
  @land(to_end)

  if @output.types.is_integer(first.type_id) and @output.types.is_integer(second.type_id) {
    return Operand { ..number, char_copies: first.char_copies + second.char_copies }
  }

  if second.is_null and @is_pointer(first) { return Operand { type_id: first.type_id } }
  if @fits(first, second.type_id) { return Operand { type_id: second.type_id } }
  fail @error("the two choices are {@type_name(first.type_id)} and {@type_name(second.type_id)}")
}

fn Compiler.logical_or(edit self) -> Operand {
  var left = @logical_and()
  while @eat("||") {
    _ = @with_constant(left, :equal, 0)
    to_true = @emit(:jump_if_zero(0))
    right = @logical_and()
    left = @end_short_circuit(right, to_true, 1)
  }

  left
}

fn Compiler.logical_and(edit self) -> Operand {
  var left = @binary(1)
  while @eat("&&") {
    _ = @scalar_of(left)
    to_false = @emit(:jump_if_zero(0))
    right = @binary(1)
    left = @end_short_circuit(right, to_false, 0)
  }

  left
}

fn Compiler.end_short_circuit(edit self, right: Operand, shortcut: Int, result: Int) -> Operand {
  _ = @with_constant(right, :not_equal, 0)
  to_end = @emit(:jump(0))
  @land(shortcut)
  @emit(:push(result))
  @land(to_end)
  number
}

fn Compiler.binary(edit self, lowest: Int) -> Operand {
  var left = @unary()
  while binary_operator(@peek().text) is some((operator, level)) and level >= lowest {
    @at += 1
    value = @value_of(left)
    right = @binary(level + 1)
    left = @apply(operator, value, right)
  }

  left
}

// The left operand has to be a value already, since the right one's code has been emitted.
fn Compiler.apply(edit self, operator: Operator, left: Operand, right_operand: Operand) -> Operand {
  right = @value_of(right_operand)
  is_left_number = @output.types.is_integer(left.type_id)
  is_right_number = @output.types.is_integer(right.type_id)
  are_pointers = (@is_pointer(left) or left.is_null) and (@is_pointer(right) or right.is_null)
  if (is_left_number and is_right_number) or (are_pointers and is_comparison(operator)) {
    @emit(:binary(operator))
    return number
  }

  if operator is :add and is_left_number and @is_pointer(right) {
    @emit(:exchange)
    return @apply(operator, right, left)
  }

  if @output.types.pointee(left.type_id) is some(item) {
    if operator is :add | :subtract and is_right_number {
      @emit(:advance(if operator is :add { @known_size(item) } else { -@known_size(item) }))
      return Operand { type_id: left.type_id }
    }

    if operator is :subtract and left.type_id == right.type_id {
      @emit(:distance(@known_size(item)))
      return number
    }
  }

  fail @error("this operator can't take {@type_name(left.type_id)} and {@type_name(right.type_id)}")
}
