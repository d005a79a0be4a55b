fn refusal(source: Str) -> Text {
  _ = compile(source) catch e { return "{e.line}:{e.column}: {e.message}" }
  "accepted"
}

// Describes the first struct of an example.
fn layout(source: Str) -> Text {
  example = compile(source)
  record = example.types.get(TypeId(4))
  fields =
    record.fields.map(field => "{field.name}:{example.types.name(field.type_id)}@{field.offset}")
  "{record.name} {record.size} {fields.join(" ")}"
}

expect layout("struct Node \{ char tag; struct Node *next, *prev; };")
  == "Node 12 tag:char@0 next:Node*@4 prev:Node*@8"

expect layout("typedef struct \{ short grid[2][3]; const char *names[2]; } Board, *Ref;")
  == "Board 20 grid:short[2][3]@0 names:char*[2]@12"

expect layout("typedef struct A A; struct A \{ A *self; };") == "A 4 self:A*@0"

expect refusal("struct A \{ struct A inner; };")
  == "1:21: this needs a type whose size is known, and isn't zero"

expect refusal("struct A \{ int x, x; };") == "1:19: `x` is already declared"

expect refusal("struct A \{ int x; }; struct A \{ int y; };")
  == "1:40: this struct is already defined"

expect refusal("struct A \{ int x[20000]; };") == "1:23: this is too large for the machine's memory"
expect refusal("struct A \{\n  float x;") == "2:3: `float` isn't part of this machine's C"
expect refusal("struct A \{ int x") == "1:17: expected `;`, but the file ends"
expect refusal("struct \{".repeat(1000)).ends_with("this is nested too deeply")
