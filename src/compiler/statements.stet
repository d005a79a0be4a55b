// Compiles statements. Each one that does something ends with a pause, which is a step's end.
part of compiler

// Compiles up to and including a block's closing brace.
fn Compiler.block_items(edit self) {
  while not @eat("}") {
    if @sees_type() { @local_declaration() } else { @statement() }
  }
}

fn Compiler.local_declaration(edit self) {
  first = @begin_site()
  base = @base_type()
  @variables(base)
  @end_step(first)
}

fn Compiler.end_step(edit self, first: Int) {
  @end_site(first)
  @emit(:pause(:statement))
}

fn Compiler.statement(edit self) {
  max_depth 200

  match @peek().text {
    ";" => @at += 1
    "\{" => @block()
    "if" => @if_statement()
    "while" => @while_loop()
    "do" => @do_loop()
    "for" => @for_loop()
    "break" | "continue" => @jump_statement()
    "return" => @return_statement()
    else => @expression_statement()
  }
}

fn Compiler.expression_statement(edit self) {
  first = @begin_site()
  @effect()
  @expect_symbol(";")
  @end_step(first)
}

fn Compiler.return_statement(edit self) {
  first = @begin_site()
  @at += 1
  result = @output.functions[@function].result
  if result != types.void {
    operand = @expression()
    @convert(operand, result)
  }

  @expect_symbol(";")
  @end_site(first)
  @emit(:leave(result != types.void))
}

fn Compiler.block(edit self) {
  @at += 1
  @scopes.push(Scope {})
  @block_items()
  @close_scope("}")
}

// The end of a scope is a step of its own if any variables die there.
fn Compiler.close_scope(edit self, text: Str) {
  @add_site(@at - 1, text)
  start = @output.code.size
  @retire_from(@scopes.size - 1)
  if @output.code.size > start { @emit(:pause(:statement)) }
  _ = @scopes.pop()
}

// Ends the lives of the variables in the scopes from `depth` inward.
fn Compiler.retire_from(edit self, depth: Int) {
  var dying = List<Int>()
  for scope in @scopes[depth..] {
    for _, meaning in scope.names {
      if meaning is :local(index) { dying.push(index) }
    }
  }

  for index in dying { @emit(:retire(index)) }
}

// Compiles a keyword and its condition, and returns the jump that's taken if that's false.
fn Compiler.condition(edit self, keyword: Str) -> Int {
  first = @begin_site()
  @expect_symbol(keyword)
  @expect_symbol("(")
  operand = @expression()
  @expect_symbol(")")
  @end_site(first)
  @branch_on(operand)
}

fn Compiler.branch_on(edit self, operand: Operand) -> Int {
  _ = @with_constant(operand, :not_equal, 0)
  @emit(:pause(:test))
  @emit(:jump_if_zero(0))
}

fn Compiler.if_statement(edit self) {
  to_else = @condition("if")
  @statement()
  if not @eat("else") { return @land(to_else) }
  to_end = @emit(:jump(0))
  @land(to_else)
  @statement()
  @land(to_end)
}

// Returns the body's breaks. Its continues land just after it.
fn Compiler.loop_body(edit self) -> List<Int> {
  @loops.push(Loop { depth: @scopes.size })
  @statement()
  finished = @loops.pop() else panic("the loop was pushed above")
  for jump in finished.continues { @land(jump) }
  finished.breaks
}

fn Compiler.end_loop(edit self, again: Int, to_end: Int, breaks: [Int]) {
  @emit(:jump(again))
  @land(to_end)
  for jump in breaks { @land(jump) }
}

fn Compiler.while_loop(edit self) {
  start = @output.code.size
  to_end = @condition("while")
  breaks = @loop_body()
  @end_loop(start, to_end, breaks)
}

fn Compiler.do_loop(edit self) {
  @at += 1
  start = @output.code.size
  breaks = @loop_body()
  to_end = @condition("while")
  @expect_symbol(";")
  @end_loop(start, to_end, breaks)
}

// The third clause is compiled where it's written, so the code jumps around it.
fn Compiler.for_loop(edit self) {
  @at += 1
  @expect_symbol("(")
  @scopes.push(Scope {})
  if @sees_type() { @local_declaration() } else if not @eat(";") { @expression_statement() }

  test_start = @output.code.size
  first = @begin_site()
  operand = if @sees(";") { @constant(1) } else { @expression() }
  @end_clause(first, "for (...; ", "; ...)")
  @expect_symbol(";")
  to_end = @branch_on(operand)
  to_body = @emit(:jump(0))

  next_start = @output.code.size
  if not @sees(")") {
    clause = @begin_site()
    @effect()
    @end_clause(clause, "for (...; ...; ", ")")
    @emit(:pause(:statement))
  }

  @expect_symbol(")")
  @emit(:jump(test_start))
  @land(to_body)
  breaks = @loop_body()
  @end_loop(next_start, to_end, breaks)
  @close_scope("(the end of the for loop)")
}

// A clause such as `p` would be puzzling by itself, so it's shown in its place.
fn Compiler.end_clause(edit self, first: Int, before: Str, after: Str) {
  @end_site(first)
  @output.sites[@site].text = "{before}{@output.sites[@site].text}{after}"
}

fn Compiler.jump_statement(edit self) {
  first = @begin_site()
  is_break = @sees("break")
  @at += 1
  depth = @loops.last()?.depth else fail @error("this isn't inside a loop")
  @expect_symbol(";")
  @retire_from(depth)
  @end_step(first)
  jump = @emit(:jump(0))
  edit innermost = @loops[@loops.size - 1]
  if is_break { innermost.breaks.push(jump) } else { innermost.continues.push(jump) }
}
