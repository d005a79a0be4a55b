// Reads type descriptions: structs, typedefs, and the stars, parentheses and brackets around a
// name.
part of compiler

// If the first brackets are empty, as in `int a[]`, then `type_id` is the type of an item.
type Declarator {
  name: Text = "",
  type_id: TypeId,  // For a function, this is its result.
  is_open_array: Bool = false,
  parameters: List<Declarator> = [],
}

// What stands in the middle of a declarator. A cast has nothing, and a function has its name and
// parameters.
type Middle = name | optional_name | nothing | function

type Layer = pointer | array(count: Int) | open_array

table basic_type(word: Str) -> TypeId? {
  "void"  => types.void
  "char"  => types.char
  "short" => types.short
  "int"   => types.int
  else    => none
}

table explain(problem: types.Problem) -> Str {
  :too_large => "this is too large for the machine's memory"
  :no_size   => "this needs a type whose size is known, and isn't zero"
}

fn Compiler.sees_type(self) -> Bool {
  @sees("struct") or @sees("const") or @named_type() is not none
}

fn Compiler.base_type(edit self) -> TypeId {
  max_depth 200

  _ = @eat("const")
  type_id = if @eat("struct") {
    @struct_type()
  } else {
    named = @named_type() else fail @unexpected("a type")
    @at += 1
    named
  }

  _ = @eat("const")
  type_id
}

// Returns the type that the next token names. A program may have its own meaning for `size_t`.
fn Compiler.named_type(self) -> TypeId? {
  word = @peek().text
  match @look_up(word) {
    some(:alias(type_id)) => type_id
    none if word == "size_t" and @sees_name() => types.int
    else => basic_type(word)
  }
}

fn Compiler.struct_type(edit self) -> TypeId {
  record = if @sees("\{") { @output.types.declare_record(none) } else { @tagged_struct() }
  if not @eat("\{") { return record }

  var members = Map<Text, TypeId>()
  while not @eat("}") {
    base = @base_type()
    loop {
      Declarator { name, type_id, is_open_array, .. } = @declarator(base)
      if is_open_array or @output.types.size(type_id) == 0 { fail @error(explain(:no_size)) }
      if members.has(name) { fail @error("`{name}` is already declared") }
      members[name] = type_id
      if not @eat(",") { break }
    }

    @expect_symbol(";")
  }

  if @output.types.size(record) > 0 { fail @error("this struct is already defined") }
  fields = members.map((name, type_id) => (name, type_id))
  @output.types.define_record(record, fields) catch problem { fail @error(explain(problem)) }
  record
}

fn Compiler.tagged_struct(edit self) -> TypeId {
  tag = @name()
  if not @tags.has(tag) { @tags[tag] = @output.types.declare_record(tag) }
  @tags[tag]
}

fn Compiler.declarator(edit self, base: TypeId, middle: Middle = :name) -> Declarator {
  var declared = Declarator { type_id: base }
  for layer in @layers(middle, edit declared) {
    if declared.is_open_array { fail @error(explain(:no_size)) }
    match layer {
      :pointer => declared.type_id = @output.types.pointer_to(declared.type_id)
      :array(count) => declared.type_id = @array_of(declared.type_id, count)
      :open_array => declared.is_open_array = true
    }
  }

  declared
}

// Reads a declarator, and returns its layers from the base type outward. So `int *(*p)[3]` gives a
// pointer, an array and a pointer. What's in the middle goes in `declared`.
fn Compiler.layers(edit self, middle: Middle, edit declared: Declarator) -> List<Layer> {
  max_depth 200

  var stars = List<Layer>(), enclosed = List<Layer>(), brackets = List<Layer>()
  while @eat("*") {
    stars.push(:pointer)
    _ = @eat("const")
  }

  if @sees("(") and @tokens[@at + 1].text == "*" {
    @at += 1
    enclosed = @layers(middle, edit declared)
    @expect_symbol(")")
    if @sees("(") {
      fail @error_at(@at, "a pointer to a function isn't part of this machine's C")
    }
  } else if middle is :name | :function or (middle is :optional_name and @sees_name()) {
    declared.name = @name()
    if middle is :function { declared.parameters = @parameters() }
  }

  while @eat("[") {
    brackets.push(if @sees("]") { :open_array } else { :array(@array_size()) })
    @expect_symbol("]")
  }

  stars + brackets.reversed() + enclosed
}

fn Compiler.array_of(edit self, item: TypeId, count: Int) -> TypeId {
  @output.types.array_of(item, count) catch problem { fail @error(explain(problem)) }
}

fn Compiler.typedef(edit self) {
  base = @base_type()
  loop {
    Declarator { name, type_id, is_open_array, .. } = @declarator(base)
    if is_open_array { fail @error(explain(:no_size)) }
    @define(name, :alias(type_id))
    @output.types.add_alias(type_id, name)
    if not @eat(",") { break }
  }

  @expect_symbol(";")
}
