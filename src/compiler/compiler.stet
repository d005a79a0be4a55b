// Compiles an example, written in a small part of C, in one pass.
part type_syntax
part array_sizes
part declarations
part expressions
part operators
part statements
part initializers
part library

import scan
import ../machine
import ../memory
import ../program { Function, Instruction, Op, Operator, Piece, Program, Site, Variable }
import ../tokens { Token }
import ../types { TypeId, Types }

const keywords = "break char const continue do else for if int return short sizeof static struct typedef void while NULL"
const unsupported = "auto bool case default double enum extern float goto long register signed switch union unsigned volatile"

// A name is a `parameter` only in the rest of its list, where `sizeof` may ask for its size.
type Meaning = alias(TypeId) | function(Int) | local(Int) | global(Int) | parameter(TypeId)

type Scope { names: Map<Text, Meaning> = Map() }

// `depth` counts the scopes around the loop's body. The lists hold jumps that have yet to land.
type Loop { depth: Int, breaks: List<Int> = [], continues: List<Int> = [] }

type Compiler {
  source: Str,
  lines: scan.LineIndex,
  tokens: List<Token>,
  output: Program,
  at: Int = 0,  // The index of the next token.
  tags: Map<Text, TypeId> = Map(),
  scopes: List<Scope> = [Scope {}],
  loops: List<Loop> = [],
  parameter_types: Map<Int, List<TypeId>> = Map(),  // By function.
  first_calls: Map<Int, Int> = Map(),  // The token at which each function is first called.
  library_uses: Map<Text, Int> = Map(),  // The same for each of the library's names.
  function: Int = program.globals,  // The one that's being compiled.
  site: Int = 0,
  literal_count: Int = 0,
}

pub fn compile(file: [u8]) -> Program fails scan.ParseError {
  source = tokens.decode(file)
  globals = Function { name: "globals", result: types.void }
  output = Program { types: Types.new(), functions: [globals] }
  var compiler = Compiler {
    source: source.text,
    lines: scan.LineIndex.new(source.text),
    tokens: tokens.split(source),
    output,
  }

  compiler.whole_file() catch TooDeep {} { fail compiler.error("this is nested too deeply") }
  take compiler.output
}

fn Compiler.peek(self) -> read Token { @tokens[@at] }

fn Compiler.sees(self, text: Str) -> Bool { @peek().text == text }

fn Compiler.eat(edit self, text: Str) -> Bool {
  is_next = @sees(text)
  if is_next { @at += 1 }
  is_next
}

fn Compiler.expect_symbol(edit self, text: Str) {
  if not @eat(text) { fail @unexpected("`{text}`") }
}

fn is_name(token: Token) -> Bool {
  token.kind is :word
    and not keywords.words().has(token.text)
    and not unsupported.words().has(token.text)
}

fn Compiler.sees_name(self) -> Bool { is_name(@peek()) }

fn Compiler.name(edit self) -> Text {
  if not @sees_name() { fail @unexpected("a name") }
  @at += 1
  @tokens[@at - 1].text
}

fn Compiler.error_at(self, token: Int, message: Str) -> scan.ParseError {
  scan.new(@source).error_at(@tokens[token].start, message)
}

// Blames the token that was just read, since that's where a mistake is noticed.
fn Compiler.error(self, message: Str) -> scan.ParseError { @error_at(max(@at - 1, 0), message) }

fn Compiler.unexpected(self, wanted: Str) -> scan.ParseError {
  found = @peek().text
  message = if @peek().kind is :end {
    "expected {wanted}, but the file ends"
  } else if unsupported.words().has(found) {
    "`{found}` isn't part of this machine's C"
  } else {
    "expected {wanted}, but found `{found}`"
  }

  @error_at(@at, message)
}

fn Compiler.look_up(self, name: Str) -> Meaning? {
  for scope in reverse @scopes {
    if scope.names.get(name) is some(meaning) { return meaning }
  }

  none
}

fn Compiler.define(edit self, name: Str, meaning: Meaning) {
  if @scopes[@scopes.size - 1].names.has(name) { fail @error("`{name}` is already declared") }
  @scopes[@scopes.size - 1].names[name] = meaning
}

// Returns the instruction's position.
fn Compiler.emit(edit self, take op: Op) -> ignorable Int {
  @output.code.push(Instruction { op, site: @site })
  @output.code.size - 1
}

// Points an earlier jump at the next instruction.
fn Compiler.land(edit self, jump: Int) {
  to = @output.code.size
  edit op = @output.code[jump].op
  op = if op is :jump(_) { :jump(to) } else { :jump_if_zero(to) }
}

// Starts a new site at the next token, and returns that token's index for `end_site`.
fn Compiler.begin_site(edit self) -> Int {
  @add_site(@at, "")
  @at
}

fn Compiler.add_site(edit self, token: Int, text: Str) {
  @output.sites.push(Site { line: @lines.line_at(@tokens[token].start), text })
  @site = @output.sites.size - 1
}

// Gives the site the text that's been read since it began, on one line and without comments.
fn Compiler.end_site(edit self, first: Int) {
  var text = ""
  for index in first..@at {
    token = @tokens[index]
    if index > first and @tokens[index - 1].start + @tokens[index - 1].text.size < token.start {
      text.add(" ")
    }

    text.add(token.text)
  }

  @output.sites[@site].text = text
}
