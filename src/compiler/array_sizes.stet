// Works out the size between an array's brackets, by the machine's own arithmetic.
part of compiler

fn Compiler.array_size(edit self) -> Int {
  first = @at
  size = @size_terms(1)
  if size <= 0 {
    fail @error_at(first, "an array's size has to be positive, but this is {size}")
  }

  size
}

fn Compiler.size_terms(edit self, lowest: Int) -> Int {
  var left = @size_operand()
  while binary_operator(@peek().text) is some((operator, level))
      and operator is :add | :subtract | :multiply | :divide | :remainder
      and level >= lowest {
    @at += 1
    right = @size_terms(level + 1)
    left = @work_out(operator, left, right)
  }

  left
}

fn Compiler.size_operand(edit self) -> Int {
  max_depth 200

  if @eat("sizeof") { return @size_of() }
  if @eat("+") { return @size_operand() }
  if @eat("-") {
    value = @size_operand()
    return @work_out(:subtract, 0, value)
  }

  if @eat("(") {
    inner = @size_terms(1)
    @expect_symbol(")")
    return inner
  }

  :number(value) =
    @peek().kind else fail @unexpected("a number, a defined name or `sizeof` in this size")
  @at += 1
  value
}

fn Compiler.work_out(self, operator: Operator, left: Int, right: Int) -> Int {
  machine.compute(operator, left, right) catch fault {
    fail @error(
      if fault is :division_by_zero {
        "this size divides by zero"
      } else {
        "this size overflows an int"
      }
    )
  }
}
