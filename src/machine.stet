// The invented machine, which runs a program one step at a time.
import ./block_types { BlockTypes }
import ./faults { Fault }
import ./memory { Event, Memory, globals_start }
import ./objects { Object, ObjectId, Origin, Value, null, pointer_into }
import ./program { Op, Operator, Piece, Program }
import ./routines
import ./types

// What a step did, apart from changing memory.
pub type Remark =
  | called(function: Int, from_site: Int)
  | returned(function: Int, result: Value?)
  | tested(Bool)
  | printed(List<u8>)
  | out_of_memory
  | exited(status: Int)

pub data Step {
  number: Int,  // The first is 1.
  site: Int,
  events: List<Event>,
  remarks: List<Remark>,
  held: List<ObjectId>,  // What unfinished expressions point to, such as a result being returned.
  fault: Fault?,
}

// Stands in for a result that the next instruction drops.
const unused = Value { bits: 0 }

type Call { frame: ObjectId, function: Int, return_to: Int, variables: List<ObjectId?> }

pub type Machine {
  pub readonly memory: Memory,
  pub readonly block_types: BlockTypes,
  pub readonly step_count: Int = 0,
  nowhere: ObjectId,
  calls: List<Call> = [],
  operands: List<Value> = [],
  remarks: List<Remark> = [],
  next: Int = 0,
  site: Int = 0,
  has_stopped: Bool = false,  // By a fault, or by `exit`.
}

// `block_types` has what a rehearsal of the example found, or nothing if this is the rehearsal.
pub fn Machine.new(example: Program, take block_types: BlockTypes) -> Machine {
  var memory = Memory.new(), variables = List<ObjectId?>()
  globals = example.functions[program.globals]
  frame = memory.create(Object {
    role: :frame(program.globals),
    address: globals_start,
    size: globals.size,
    type_id: types.void,
  })

  for index, variable in globals.variables {
    id = memory.create(Object {
      role: :variable(frame, index),
      address: globals_start + variable.offset,
      size: example.types.size(variable.type_id),
      type_id: variable.type_id,
      is_read_only: variable.literal is not none,
    })

    memory.initialize(id, variable.literal else [])
    variables.push(id)
  }

  nowhere = memory.create(Object { role: :nowhere, address: 0, size: 0, type_id: types.void })
  Machine {
    memory,
    block_types,
    nowhere,
    calls: [Call { frame, function: program.globals, return_to: 0, variables }],
  }
}

pub fn Machine.is_finished(self, example: Program) -> Bool {
  @has_stopped or example.code[@next].op is :halt
}

// Runs one statement, test, call or return. Every loop has a test, so this always ends.
pub fn Machine.step(edit self, example: Program) -> Step {
  require not @is_finished(example)

  var fault: Fault? = none
  @run_to_pause(example) catch e { fault = e }
  if fault is not none { @has_stopped = true }
  @step_count += 1
  Step {
    number: @step_count,
    site: @site,
    events: @memory.take_journal(),
    remarks: replace(edit @remarks, []),
    held: @operands.filter_map(value => value.object()),
    fault,
  }
}

fn Machine.run_to_pause(edit self, example: Program) {
  loop {
    instruction = example.code[@next]
    @site = instruction.site
    @next += 1
    @execute(example, instruction.op)
    if instruction.op is :pause(_) | :call(_) | :leave(_) | :exit { return }
  }
}

fn Machine.pop(edit self) -> Value {
  @operands.pop() else panic("the compiler balances the stack")
}

fn Machine.top(self) -> Value { @operands[@operands.size - 1] }

fn Machine.push_number(edit self, bits: Int) { @operands.push(Value { bits }) }

fn Machine.replace_arguments(edit self, count: Int, result: Value) {
  @operands.truncate(@operands.size - count)
  @operands.push(result)
}

fn Machine.push_address(edit self, variable: ObjectId?) {
  id = variable else panic("a variable is only named while it's in scope")
  @operands.push(pointer_into(id, @memory.objects.get(id).address))
}

fn Machine.origin_of(self, pointer: Value) -> Origin? {
  if pointer == null { Origin { object: @nowhere } } else { pointer.origin }
}

// A pointer that's made from NULL remembers that, so that following it is explained rightly.
fn Machine.moved(self, pointer: Value, bytes: Int) -> Value {
  moved = Value { bits: fit(pointer.bits + bytes), origin: @origin_of(pointer) }
  if moved.bits == 0 and moved.object() == @nowhere { null } else { moved }
}

// An operand stays on the stack until it's been used, so that a fault doesn't lose its block.
fn Machine.execute(edit self, example: Program, op: Op) {
  last = @operands.size - 1
  match op {
    :push(number) => @push_number(number)
    :local(index) => @push_address(@calls[@calls.size - 1].variables[index])
    :global(index) => @push_address(@calls[0].variables[index])
    :load(size) => @operands[last] = @memory.load(@top(), size)
    :load_under(size) => @operands.insert(last, @memory.load(@operands[last - 1], size))
    :store(size) => {
      @memory.store(@operands[last - 1], size, @operands[last])
      _ = @operands.remove(last - 1)
    }
    :copy_record(size) => {
      @memory.copy_bytes(@operands[last - 1], @operands[last], size)
      _ = @pop()
    }
    :copy_char(is_used) => {
      value = if is_used { @memory.load(@top(), 1) } else { unused }
      @memory.copy_bytes(@operands[last - 1], @top(), 1)
      _ = @pop()
      @operands[last - 1] = value
    }
    :advance(scale) => {
      count = @pop().bits
      @operands[last - 1] = @moved(@top(), count * scale)
    }
    :confine(record, field) =>
      @operands[last] = @memory.objects.confine(@top(), example.types, record, field)
    :distance(scale) => {
      if @origin_of(@operands[last - 1])?.object != @origin_of(@top())?.object {
        fail Fault.unrelated_pointers
      }

      from = @pop().bits
      @operands[last - 1] = Value { bits: fit((@top().bits - from) / scale) }
    }
    :binary(operator) => {
      right = @pop().bits
      @operands[last - 1] = Value { bits: compute(operator, @top().bits, right) }
    }
    // A number keeps its origin, since it may be a part of a pointer that's being copied.
    :narrow(size) => @operands[last].bits = narrow(@top().bits, size)
    :as_number => @operands[last].origin = none
    :convert(item) => @block_types.convert(@memory.objects, @top(), item)
    :discard => _ = @pop()
    :exchange => @operands.swap(last - 1, last)
    :jump(to) => @next = to
    :jump_if_zero(to) => if @pop().bits == 0 { @next = to }
    :declare(index, is_zeroed) => {
      id = @declare(example, index)
      if is_zeroed { @memory.initialize(id, []) }
    }
    :retire(index) => @retire(index)
    :call(function) => @call(example, function)
    :leave(has_result) => @leave(example, has_result)
    :allocate => @allocate(example)
    :allocate_zeroed => @allocate_zeroed(example)
    :reallocate => @reallocate(example)
    :duplicate => @duplicate()
    :free => {
      @memory.free(@top())
      _ = @pop()
    }
    :routine(routine, count) =>
      @replace_arguments(count, routines.run(edit @memory, routine, @operands.last_items(count)))
    :print(pieces) => @print(pieces)
    :assert => if @pop().bits == 0 { fail Fault.false_assertion }
    :exit => {
      @remarks.push(:exited(@top().bits))
      @has_stopped = true
    }
    :pause(:test) => @remarks.push(:tested(@top().bits != 0))
    :pause(:statement) => {}
    :halt => panic("main's return is the last step")
  }
}

fn Machine.declare(edit self, example: Program, index: Int) -> ObjectId {
  edit call = @calls[@calls.size - 1]
  variable = example.functions[call.function].variables[index]
  id = @memory.create(Object {
    role: :variable(call.frame, index),
    address: @memory.objects.get(call.frame).address + variable.offset,
    size: example.types.size(variable.type_id),
    type_id: variable.type_id,
  })

  call.variables[index] = id
  id
}

fn Machine.retire(edit self, index: Int) {
  if @calls[@calls.size - 1].variables[index].take() is some(id) { @memory.destroy(id) }
}

fn Machine.call(edit self, example: Program, function: Int) {
  callee = example.functions[function]
  first = @operands.size - callee.parameter_count

  // A struct is passed by its address. Check those first, so that a fault leaves no frame half
  // made.
  for index, parameter in callee.variables[..callee.parameter_count] {
    if example.types.is_record(parameter.type_id) {
      _ = @memory.check(@operands[first + index], example.types.size(parameter.type_id))
    }
  }

  frame = @memory.push_frame(function, callee.size)
  variables = List<ObjectId?>.filled(callee.variables.size, none)
  @calls.push(Call { frame, function, return_to: @next, variables })
  for index, argument in @operands.split_off(first) {
    id = @declare(example, index)
    Object { address, size, type_id, .. } = @memory.objects.get(id)
    place = pointer_into(id, address)
    if example.types.is_record(type_id) {
      @memory.copy_bytes(place, argument, size)
    } else {
      @memory.store(place, size, argument)
    }
  }

  @remarks.push(:called(function, @site))
  @site = callee.site
  @next = callee.entry else panic("every function that's called has a body")
}

fn Machine.leave(edit self, example: Program, has_result: Bool) {
  Call { frame, function, return_to, .. } = @calls[@calls.size - 1]
  if not has_result and example.functions[function].result != types.void { fail Fault.no_result }
  for index in 0..example.functions[function].variables.size { @retire(index) }
  @memory.pop_frame(frame)
  _ = @calls.pop()
  @remarks.push(:returned(function, if has_result { @top() } else { none }))
  @next = return_to
}

// Returns the type that the next block will be drawn with.
fn Machine.next_item(self, example: Program) -> types.TypeId {
  @block_types.item(example.types, @memory.block_count + 1)
}

// Ends a call that asked for a new block. It's null only if there was no room.
fn Machine.give_block(edit self, argument_count: Int, block: Value) {
  if block == null { @remarks.push(:out_of_memory) }
  @replace_arguments(argument_count, block)
}

fn Machine.allocate(edit self, example: Program) {
  block = @memory.allocate(@next_item(example), @top().bits)
  @give_block(1, block)
}

fn Machine.allocate_zeroed(edit self, example: Program) {
  (count, size) = (@operands[@operands.size - 2].bits, @top().bits)
  block = if count < 0 or size < 0 {
    null
  } else {
    @memory.allocate(@next_item(example), count * size)
  }

  if block.object() is some(id) { @memory.initialize(id, []) }
  @give_block(2, block)
}

fn Machine.reallocate(edit self, example: Program) {
  claim if fails { identical(self, old self) }

  (pointer, size) = (@operands[@operands.size - 2], @top().bits)
  moved = routines.reallocate(edit @memory, @next_item(example), pointer, size)
  if @block_types.given_to(@memory.objects, pointer) is some(item) {
    @block_types.convert(@memory.objects, moved, item)
  }

  only_frees = size == 0 and pointer != null
  if only_frees { @replace_arguments(2, null) } else { @give_block(2, moved) }
}

fn Machine.duplicate(edit self) {
  block = routines.duplicate(edit @memory, @top())

  // Before a cast can give it another type.
  @block_types.convert(@memory.objects, block, types.char)
  @give_block(1, block)
}

fn Machine.print(edit self, pieces: [Piece]) {
  first = @operands.size - pieces.count(piece => piece is not :text(_))
  var output = List<u8>(), at = first
  for piece in pieces {
    match piece {
      :text(bytes) => output.extend(bytes)
      :decimal => output.extend("{@operands[at].bits}")
      :hex => output.extend(Int(u32.wrap(@operands[at].bits)).hex(1))
      :address => output.extend(address_text(@operands[at].bits))
      :letter => output.push(u8.wrap(@operands[at].bits))
      :string => output.extend(routines.string_bytes(@memory, @operands[at]))
    }

    if piece is not :text(_) { at += 1 }
  }

  @operands.truncate(first)
  @remarks.push(:printed(output))
}

pub fn address_text(bits: Int) -> Text { "0x{Int(u32.wrap(bits)).hex(4)}" }

fn fit(number: Int) -> Int { Int(i32.of(number) else fail Fault.overflow) }

// Converting to a smaller type keeps the low bytes, as it does on common machines.
fn narrow(bits: Int, size: Int) -> Int {
  match size {
    1 => Int(i8.wrap(bits))
    2 => Int(i16.wrap(bits))
    else => bits
  }
}

// Both numbers fit in an int. Where C leaves the result undefined, this fails.
pub fn compute(operator: Operator, left: Int, right: Int) -> Int {
  if operator is :divide | :remainder and right == 0 { fail Fault.division_by_zero }
  if operator is :shift_left | :shift_right and not 0 <= right < 32 { fail Fault.bad_shift }
  fit(match operator {
    :add => left + right
    :subtract => left - right
    :multiply => left * right
    :divide => left / right
    :remainder => left % right
    :shift_left => left * (1 << right)
    :shift_right => left >> right
    :bit_and => left & right
    :bit_or => left | right
    :bit_xor => left ^ right
    :less => Int(left < right)
    :at_most => Int(left <= right)
    :greater => Int(left > right)
    :at_least => Int(left >= right)
    :equal => Int(left == right)
    :not_equal => Int(left != right)
  })
}
