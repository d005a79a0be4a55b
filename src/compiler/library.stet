// Compiles the built-in functions and constants, whose names a program may also take for its own.
part of compiler

// These may be used above a program's own declaration of them, and are built in until then.
const core_functions = "malloc calloc free printf"

// Refuses a use of the library's name where the program's own, further down, was surely meant.
fn Compiler.check_library_uses(self) {
  for name, token in @library_uses {
    if @look_up(name) is not none and not core_functions.words().has(name) {
      fail @error_at(token, "`{name}` hasn't been declared")
    }
  }
}

fn Compiler.library_name(edit self, name: Str) -> Operand {
  _ = @library_uses.get_or_insert(name, @at - 1)
  match name {
    "malloc" => {
      @emit(:push(1))
      @arguments([types.int])
      @allocation(is_zeroed: false)
    }
    "calloc" => {
      @arguments([types.int, types.int])
      @allocation(is_zeroed: true)
    }
    "free" => {
      any_pointer = @output.types.pointer_to(types.void)
      @arguments([any_pointer])
      @emit(:free)
      Operand { type_id: types.void }
    }
    "realloc" => {
      any_pointer = @output.types.pointer_to(types.void)
      @arguments([any_pointer, types.int])
      @emit(:reallocate)
      Operand { type_id: any_pointer }
    }
    "strdup" => {
      string = @output.types.pointer_to(types.char)
      @arguments([string])
      @emit(:duplicate)
      @emit(:convert(types.char))  // The block has its type before any cast can give it another.
      Operand { type_id: string }
    }
    "printf" => @printf()
    "assert" => @assertion()
    "exit" => {
      @arguments([types.int])
      @emit(:exit)
      Operand { type_id: types.void }
    }
    "EXIT_SUCCESS" => @constant(0)
    "EXIT_FAILURE" => @constant(1)
    else => @routine_call(Routine.from_name(name) else fail @error("`{name}` hasn't been declared"))
  }
}

fn Compiler.routine_call(edit self, routine: Routine) -> Operand {
  (result, parameters) = @signature(routine)
  @arguments(parameters)
  @emit(:routine(routine, parameters.size))
  Operand { type_id: result }
}

// Returns the types of a routine's result and parameters.
fn Compiler.signature(edit self, routine: Routine) -> (TypeId, List<TypeId>) {
  any_pointer = @output.types.pointer_to(types.void)
  string = @output.types.pointer_to(types.char)
  match routine {
    :memcpy | :memmove => (any_pointer, [any_pointer, any_pointer, types.int])
    :memset => (any_pointer, [any_pointer, types.int, types.int])
    :strlen => (types.int, [string])
    :strcmp => (types.int, [string, string])
    :strcpy | :strcat => (string, [string, string])
    :strncpy => (string, [string, string, types.int])
  }
}

fn Compiler.allocation(edit self, is_zeroed: Bool) -> Operand {
  @emit(:allocate(is_zeroed))
  Operand { type_id: @output.types.pointer_to(types.void) }
}

fn Compiler.assertion(edit self) -> Operand {
  @expect_symbol("(")
  operand = @assignment()
  @expect_symbol(")")
  _ = @with_constant(operand, :not_equal, 0)
  @emit(:assert)
  Operand { type_id: types.void }
}

table conversion(letters: [u8]) -> Piece? {
  "d" or "i" or "zu" => :decimal
  "x"                => :hex
  "c"                => :letter
  "s"                => :string
  "p"                => :address
  "%"                => :text(['%'])
  else               => none
}

fn Compiler.printf(edit self) -> Operand {
  @expect_symbol("(")
  :string(format) = copy @peek().kind else fail @unexpected("a format in quotes")
  @at += 1
  pieces =
    parse_format(format) else fail @error("printf only knows %d, %i, %zu, %x, %c, %s, %p and %%")
  for piece in pieces {
    wanted = match piece {
      :text(_) => continue
      :decimal | :hex | :letter => types.int
      :string => @output.types.pointer_to(types.char)
      :address => @output.types.pointer_to(types.void)
    }

    @expect_symbol(",")
    argument = @assignment()
    @convert(argument, wanted)
  }

  @expect_symbol(")")
  @emit(:print(pieces))
  Operand { type_id: types.void }
}

fn parse_format(format: [u8]) -> List<Piece>? {
  var pieces = List<Piece>(), rest = format
  loop {
    (text, after) = rest.cut('%')
    pieces.push(:text(text))
    remainder = after else return pieces
    size = if remainder.starts_with("z") { 2 } else { 1 }
    pieces.push(try conversion(try remainder.slice(0, size)))
    rest = remainder[size..]
  }
}
