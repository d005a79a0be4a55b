import ./program { Function, Instruction, Variable }
import ./types { Types }

// Runs `body` as a function with one int variable, and returns all of its steps.
fn run_body(body: [Op]) -> List<Step> {
  var ops: List<Op> = [:call(1), :halt]
  ops.extend(body)
  counter = Variable { name: "n", type_id: types.int, offset: 0 }
  example = Program {
    types: Types.new(),
    functions: [
      Function { name: "globals", result: types.void },
      Function { name: "main", result: types.int, variables: [counter], size: 4, entry: 2 },
    ],
    code: ops.map(op => Instruction { op, site: 0 }),
  }

  var machine = Machine.new(example, BlockTypes.new()), steps = List<Step>()
  while not machine.is_finished(example) { steps.push(machine.step(example)) }
  steps
}

test "a call, a statement and a return are a step each" {
  steps = run_body([
    :declare(0, false),
    :local(0),
    :push(7),
    :store(4),
    :discard,
    :pause(:statement),
    :local(0),
    :load(4),
    :leave(true),
  ])
  expect steps.map(step => step.remarks) == [[:called(1, 0)], [], [:returned(1, Value { bits: 7 })]]
}

test "a fault is the last step" {
  steps = run_body([:declare(0, false), :local(0), :load(4), :leave(true)])
  expect steps.size == 2 and steps[1].fault is some(:unset(_))
}

test "a block that's being returned is held" {
  steps = run_body([:push(4), :allocate, :leave(true)])
  expect steps[1].held == [ObjectId(3)]
}

expect compute(:divide, -7, 2) == -3 and compute(:remainder, -7, 2) == -1
expect compute(:divide, -2147483648, -1) fails :overflow
expect compute(:remainder, 1, 0) fails :division_by_zero
expect compute(:shift_left, 1, 32) fails :bad_shift

test "no operator panics" (operator: Operator, left: i32, right: i32) {
  result = compute(operator, left, right) catch _ { return }
  expect i32.of(result) is not none
}
