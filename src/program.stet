// A compiled example: the machine's instructions, and the descriptions that explain its bytes.
import ./types { TypeId, Types }

pub type Operator =
  | add
  | subtract
  | multiply
  | divide
  | remainder
  | shift_left
  | shift_right
  | bit_and
  | bit_or
  | bit_xor
  | less
  | at_most
  | greater
  | at_least
  | equal
  | not_equal

// A part of printf's format. Each but `text` prints one argument.
pub type Piece = text(List<u8>) | decimal | hex | letter | string | address

// The library's functions that only read and write memory. Each has its name in C.
pub type Routine = memcpy | memmove | memset | strlen | strcmp | strcpy | strncpy | strcat

// A step that has just ended. Those that call or return end by themselves.
pub type Pause = statement | test

// The machine works on a stack of values. Each comment gives the top of it, before and after.
pub type Op =
  | push(Int)  // -> number
  | local(index: Int)  // -> address
  | global(index: Int)  // -> address
  | load(size: Int)  // address -> value
  | load_under(size: Int)  // address right -> address value right
  | store(size: Int)  // address value -> value
  | copy_record(size: Int)  // to from -> to
  | copy_char(is_used: Bool)  // to from -> the char, which needs a value only if it's used
  | advance(scale: Int)  // pointer count -> pointer
  | confine(record: TypeId, field: Int)  // array's address -> the same, kept to that array
  | distance(scale: Int)  // pointer pointer -> count
  | binary(Operator)  // left right -> number
  | narrow(size: Int)  // number -> the same, as a number of that size
  | as_number  // pointer -> its address, which leads to no object
  | convert(item: TypeId)  // pointer -> the same, as a pointer to that type
  | discard
  | exchange
  | jump(to: Int)
  | jump_if_zero(to: Int)                 // value ->
  | declare(index: Int, is_zeroed: Bool)  // Begins a local variable's life.
  | retire(index: Int)                    // Ends it.
  | call(function: Int)                   // arguments ->
  | leave(has_result: Bool)               // The result stays on the stack.
  | allocate                              // size -> pointer
  | allocate_zeroed                       // count size -> pointer
  | reallocate                            // pointer size -> pointer
  | duplicate                             // string -> pointer
  | free                                  // pointer ->
  | routine(Routine, count: Int)          // that many arguments -> result
  | print(List<Piece>)                    // arguments ->
  | assert                                // value ->
  | exit                                  // Ends the run, with the number that's on top.
  | pause(Pause)
  | halt

// The statement, test or heading that a step is reported under.
pub data Site { line: Int, text: Text }

pub data Instruction { op: Op, site: Int }

pub data Variable {
  name: Text,
  type_id: TypeId,
  offset: Int,
  literal: List<u8>? = none,  // A string literal is a global that can't be changed.
}

pub data Function {
  name: Text,
  result: TypeId,
  parameter_count: Int = 0,  // The parameters are the first variables.
  variables: List<Variable> = [],
  size: Int = 0,
  entry: Int? = none,  // This is none until the body has been seen.
  site: Int = 0,
}

// The globals are the variables of this function, whose code starts the program.
pub const globals = 0

pub data Program {
  types: Types,
  functions: List<Function>,
  code: List<Instruction> = [],
  sites: List<Site> = [],
}
