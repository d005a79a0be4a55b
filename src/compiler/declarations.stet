// Compiles functions and variables.
part of compiler

// The program starts at its first instruction, and jumps over the functions' bodies. So it sets
// each global in turn, and then calls main.
fn Compiler.whole_file(edit self) {
  while @peek().kind is not :end {
    if @eat("typedef") { @typedef() } else { @top_level_declaration() }
  }

  @check_library_uses()
  for function, token in @first_calls {
    Function { name, entry, .. } = @output.functions[function]
    if entry is none { fail @error_at(token, "`{name}` has no body") }
  }

  some(:function(main)) = @look_up("main") else fail @error("there's no `main` function")
  Function { entry, parameter_count, site, .. } = @output.functions[main]
  if entry is none or parameter_count > 0 { fail @error("`main` needs a body, and no parameters") }
  @site = site
  @emit(:call(main))
  @emit(:halt)
}

fn Compiler.top_level_declaration(edit self) {
  first = @begin_site()
  _ = @eat("static")
  base = @base_type()
  if @function_name() is some(name) { return @function_declaration(first, base, name) }

  @variables(base)
  @end_site(first)
}

// Looks ahead, and returns the token of the name that's being declared, if it's a function's.
fn Compiler.function_name(self) -> Int? {
  var at = @at
  while @tokens[at].text is "*" | "const" | "(" { at += 1 }
  if is_name(@tokens[at]) and @tokens[at + 1].text == "(" { at } else { none }
}

fn Compiler.function_declaration(edit self, first: Int, base: TypeId, name_token: Int) {
  Declarator { name, type_id: result, is_open_array, parameters } = @declarator(base, :function)
  if is_open_array or (result != types.void and not @output.types.is_scalar(result)) {
    fail @error_at(name_token, "a function can only return a number, a pointer or void")
  }

  function = @declare_function(name, result, parameters.map(parameter => parameter.type_id))
  if @eat(";") { return }
  if @output.functions[function].entry is not none { fail @error("`{name}` already has a body") }

  @end_site(first)
  skip = @emit(:jump(0))
  @output.functions[function].entry = @output.code.size
  @output.functions[function].site = @site
  @function = function
  @scopes.push(Scope {})
  for parameter in parameters {
    if parameter.name.is_empty() { fail @error("each parameter needs a name") }
    _ = @add_variable(parameter.name, parameter.type_id)
  }

  @expect_symbol("\{")
  @block_items()
  @add_site(@at - 1, "}")
  returns_zero = name == "main" and result != types.void
  if returns_zero { @emit(:push(0)) }
  @emit(:leave(returns_zero))
  _ = @scopes.pop()
  @function = program.globals
  @land(skip)
}

// Returns the function's index, which it already has if it was declared earlier.
fn Compiler.declare_function(edit self, name: Str, result: TypeId, parameters: [TypeId]) -> Int {
  if @look_up(name) is some(:function(known)) {
    if @output.functions[known].result != result or @parameter_types[known] != parameters {
      fail @error("`{name}` was declared with other types")
    }

    return known
  }

  function = @output.functions.size
  @define(name, :function(function))
  @output.functions.push(Function { name, result, parameter_count: parameters.size })
  @parameter_types[function] = parameters
  function
}

fn Compiler.parameters(edit self) -> List<Declarator> {
  var parameters = List<Declarator>()
  @expect_symbol("(")
  if @sees("void") and @tokens[@at + 1].text == ")" { @at += 1 }
  while not @eat(")") {
    if not parameters.is_empty() and not @eat(",") { fail @unexpected("`,` or `)`") }
    base = @base_type()
    @scopes.push(Scope {
      names: Map.of(parameters, earlier => (earlier.name, Meaning.parameter(earlier.type_id))),
    })

    declared = @declarator(base, :optional_name)
    _ = @scopes.pop()
    type_id = if declared.is_open_array {
      @output.types.pointer_to(declared.type_id)
    } else {
      @decayed(declared.type_id)
    }

    if @output.types.size(type_id) == 0 { fail @error(explain(:no_size)) }
    parameters.push(Declarator { name: declared.name, type_id })
  }

  parameters
}

// Compiles the rest of a declaration such as `int a = 1, *b;`.
fn Compiler.variables(edit self, base: TypeId) {
  if @eat(";") { return }
  loop {
    @declare_variable(base)
    if not @eat(",") { break }
  }

  @expect_symbol(";")
}

fn Compiler.declare_variable(edit self, base: TypeId) {
  declared = @declarator(base)
  has_value = @eat("=")
  var type_id = declared.type_id
  if declared.is_open_array {
    if not has_value { fail @error(explain(:no_size)) }
    type_id = @array_of(type_id, @count_items())
  }

  index = @add_variable(declared.name, type_id)
  is_global = @function == program.globals
  if not is_global { @emit(:declare(index, has_value and @sees_items(type_id))) }
  if has_value {
    @initializer(if is_global { :global(index) } else { :local(index) }, 0, type_id)
  }
}

fn Compiler.add_variable(edit self, name: Str, type_id: TypeId) -> Int {
  index = @make_room(@function, Variable { name, type_id, offset: 0 })
  @define(name, if @function == program.globals { :global(index) } else { :local(index) })
  index
}

// Gives a variable its own bytes in a function's frame, and returns its index there.
fn Compiler.make_room(edit self, function: Int, take variable: Variable) -> Int {
  size = @output.types.size(variable.type_id)
  if size == 0 { fail @error(explain(:no_size)) }
  variable.offset = @output.functions[function].size
  end = (variable.offset + size).round_up(types.pointer_size)
  if function == program.globals and end > memory.heap_start - memory.globals_start {
    fail @error("the globals are too large for the machine's memory")
  }

  edit owner = @output.functions[function]
  owner.size = end
  owner.variables.push(variable)
  owner.variables.size - 1
}
