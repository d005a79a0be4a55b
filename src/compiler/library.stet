// Compiles the built-in functions and constants, whose names a program may also take for its own.
part of compiler

// A `pointer` is a `void *`, and a `string` is a `char *`.
type BuiltinType = void | int | pointer | string

// All the library's functions but `printf` and `assert`, whose arguments have no fixed types.
table Builtin | result: BuiltinType | parameters: List<BuiltinType> | op: Op {
  malloc      | :pointer            | [:int]                        | :allocate
  calloc      | :pointer            | [:int, :int]                  | :allocate_zeroed
  realloc     | :pointer            | [:pointer, :int]              | :reallocate
  strdup      | :string             | [:string]                     | :duplicate
  free        | :void               | [:pointer]                    | :free
  memcpy      | :pointer            | [:pointer, :pointer, :int]    | :routine(:memcpy, 3)
  memmove     | :pointer            | [:pointer, :pointer, :int]    | :routine(:memmove, 3)
  memset      | :pointer            | [:pointer, :int, :int]        | :routine(:memset, 3)
  strlen      | :int                | [:string]                     | :routine(:strlen, 1)
  strcmp      | :int                | [:string, :string]            | :routine(:strcmp, 2)
  strcpy      | :string             | [:string, :string]            | :routine(:strcpy, 2)
  strncpy     | :string             | [:string, :string, :int]      | :routine(:strncpy, 3)
  strcat      | :string             | [:string, :string]            | :routine(:strcat, 2)
  exit        | :void               | [:int]                        | :exit
}

// These may be used above a program's own declaration of them, and are built in until then.
const core_functions = "malloc calloc free printf"

// Refuses a use of the library's name where the program's own, further down, was surely meant.
fn Compiler.check_library_uses(self) {
  for name, token in @library_uses {
    if @look_up(name) is not none and not core_functions.words().has(name) {
      fail @error_at(token, "`{name}` hasn't been declared")
    }
  }
}

fn Compiler.library_name(edit self, name: Str) -> Operand {
  _ = @library_uses.get_or_insert(name, @at - 1)
  match name {
    "printf" => @printf()
    "assert" => @assertion()
    "EXIT_SUCCESS" => @constant(0)
    "EXIT_FAILURE" => @constant(1)
    else => @builtin_call(Builtin.from_name(name) else fail @error("`{name}` hasn't been declared"))
  }
}

fn Compiler.builtin_call(edit self, function: Builtin) -> Operand {
  var parameters = List<TypeId>()
  for parameter in function.parameters { parameters.push(@type_of(parameter)) }
  @arguments(parameters)
  @emit(function.op)
  Operand { type_id: @type_of(function.result) }
}

fn Compiler.type_of(edit self, kind: BuiltinType) -> TypeId {
  match kind {
    :void => types.void
    :int => types.int
    :pointer => @output.types.pointer_to(types.void)
    :string => @output.types.pointer_to(types.char)
  }
}

fn Compiler.assertion(edit self) -> Operand {
  @expect_symbol("(")
  operand = @assignment()
  @expect_symbol(")")
  _ = @with_constant(operand, :not_equal, 0)
  @emit(:assert)
  Operand { type_id: types.void }
}

table conversion(letters: [u8]) -> Piece? {
  "d" or "i" or "zu" => :decimal
  "x"                => :hex
  "c"                => :letter
  "s"                => :string
  "p"                => :address
  "%"                => :text(['%'])
  else               => none
}

fn Compiler.printf(edit self) -> Operand {
  @expect_symbol("(")
  :string(format) = copy @peek().kind else fail @unexpected("a format in quotes")
  @at += 1
  pieces =
    parse_format(format) else fail @error("printf only knows %d, %i, %zu, %x, %c, %s, %p and %%")
  for piece in pieces {
    wanted = match piece {
      :text(_) => continue
      :decimal | :hex | :letter => types.int
      :string => @output.types.pointer_to(types.char)
      :address => @output.types.pointer_to(types.void)
    }

    @expect_symbol(",")
    argument = @assignment()
    @convert(argument, wanted)
  }

  @expect_symbol(")")
  @emit(:print(pieces))
  Operand { type_id: types.void }
}

fn parse_format(format: [u8]) -> List<Piece>? {
  var pieces = List<Piece>(), rest = format
  loop {
    (text, after) = rest.cut('%')
    pieces.push(:text(text))
    remainder = after else return pieces
    size = if remainder.starts_with("z") { 2 } else { 1 }
    pieces.push(try conversion(try remainder.slice(0, size)))
    rest = remainder[size..]
  }
}
