// Reads type descriptions: structs, typedefs, and the stars and brackets around a name.
part of compiler

// If the first brackets are empty, as in `int a[]`, then `type_id` is the type of an item.
type Declarator { name: Text, type_id: TypeId, is_open_array: Bool }

table basic_type(word: Str) -> TypeId? {
  "void"  => types.void
  "char"  => types.char
  "short" => types.short
  "int"   => types.int
  else    => none
}

table explain(problem: types.Problem) -> Str {
  :too_large => "this is too large for the machine's memory"
  :no_size   => "this needs a type whose size is known, and isn't zero"
}

fn Compiler.sees_type(self) -> Bool {
  @sees("struct") or @sees("const") or @named_type() is not none
}

fn Compiler.base_type(edit self) -> TypeId {
  max_depth 200

  _ = @eat("const")
  type_id = if @eat("struct") {
    @struct_type()
  } else {
    named = @named_type() else fail @unexpected("a type")
    @at += 1
    named
  }

  _ = @eat("const")
  type_id
}

// Returns the type that the next token names. A program may have its own meaning for `size_t`.
fn Compiler.named_type(self) -> TypeId? {
  word = @peek().text
  match @look_up(word) {
    some(:alias(type_id)) => type_id
    none if word == "size_t" and @sees_name() => types.int
    else => basic_type(word)
  }
}

fn Compiler.struct_type(edit self) -> TypeId {
  record = if @sees("\{") { @output.types.declare_record("struct") } else { @tagged_struct() }
  if not @eat("\{") { return record }

  var members = Map<Text, TypeId>()
  while not @eat("}") {
    base = @base_type()
    loop {
      Declarator { name, type_id, is_open_array } = @declarator(base)
      if is_open_array or @output.types.size(type_id) == 0 { fail @error(explain(:no_size)) }
      if members.has(name) { fail @error("`{name}` is already declared") }
      members[name] = type_id
      if not @eat(",") { break }
    }

    @expect_symbol(";")
  }

  if @output.types.size(record) > 0 { fail @error("this struct is already defined") }
  fields = members.map((name, type_id) => (name, type_id))
  @output.types.define_record(record, fields) catch problem { fail @error(explain(problem)) }
  record
}

fn Compiler.tagged_struct(edit self) -> TypeId {
  tag = @name()
  if not @tags.has(tag) { @tags[tag] = @output.types.declare_record(tag) }
  @tags[tag]
}

fn Compiler.stars(edit self, base: TypeId) -> TypeId {
  var type_id = base
  while @eat("*") {
    type_id = @output.types.pointer_to(type_id)
    _ = @eat("const")
  }

  type_id
}

fn Compiler.declarator(edit self, base: TypeId) -> Declarator {
  item = @stars(base)
  name = @name()
  @brackets(name, item)
}

fn Compiler.brackets(edit self, name: Str, item: TypeId) -> Declarator {
  is_open_array = @sees("[") and @tokens[@at + 1].text == "]"
  if is_open_array { @at += 2 }

  var counts = List<Int>(), type_id = item
  while @eat("[") {
    counts.push(@array_size())
    @expect_symbol("]")
  }

  for count in reverse counts { type_id = @array_of(type_id, count) }
  Declarator { name, type_id, is_open_array }
}

fn Compiler.array_of(edit self, item: TypeId, count: Int) -> TypeId {
  @output.types.array_of(item, count) catch problem { fail @error(explain(problem)) }
}

fn Compiler.typedef(edit self) {
  base = @base_type()
  loop {
    Declarator { name, type_id, is_open_array } = @declarator(base)
    if is_open_array { fail @error(explain(:no_size)) }
    @define(name, :alias(type_id))
    if @output.types.get(type_id).name == "struct" { @output.types.rename(type_id, name) }
    if not @eat(",") { break }
  }

  @expect_symbol(";")
}
