// Compiles statements. Each one that does something ends with a pause, which is a step's end.
part of compiler

// Compiles up to and including a block's closing brace.
fn Compiler.block_items(edit self) {
  while not @eat("}") {
    if @sees_type() { @local_declaration() } else { @statement() }
  }
}

fn Compiler.local_declaration(edit self) {
  first = @begin_site()
  base = @base_type()
  @variables(base)
  @end_step(first)
}

fn Compiler.end_step(edit self, first: Int) {
  @end_site(first)
  @emit(:pause(:statement))
}

fn Compiler.statement(edit self) {
  if @eat(";") { return }
  if @sees("return") { return @return_statement() }
  @expression_statement()
}

fn Compiler.expression_statement(edit self) {
  first = @begin_site()
  @effect()
  @expect_symbol(";")
  @end_step(first)
}

fn Compiler.return_statement(edit self) {
  first = @begin_site()
  @at += 1
  result = @output.functions[@function].result
  if result != types.void {
    operand = @expression()
    @convert(operand, result)
  }

  @expect_symbol(";")
  @end_site(first)
  @emit(:leave(result != types.void))
}
