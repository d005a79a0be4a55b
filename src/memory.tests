test "a number reads back, and its low byte comes first" (number: i32) {
  var memory = Memory.new()
  block = memory.allocate(types.int, 4)
  memory.store(block, 4, Value { bits: number })
  expect memory.load(block, 4) == Value { bits: number }
  expect memory.load(block, 1).bits == Int(i8.wrap(number))
}

test "a pointer dangles even after its address is reused" {
  var memory = Memory.new()
  stale = memory.allocate(types.int, 4)
  memory.free(stale)
  fresh = memory.allocate(types.int, 4)
  expect fresh.bits == stale.bits
  memory.store(fresh, 4, Value { bits: 7 })
  expect memory.load(stale, 4) fails :dangling(_)
  expect memory.free(stale) fails :double_free(_)
  expect memory.load(fresh, 4).bits == 7
}

test "a pointer can't stray into the next block" {
  var memory = Memory.new()
  first = memory.allocate(types.int, 8)
  second = memory.allocate(types.int, 8)
  expect first.plus(8).bits == second.bits
  expect memory.store(first.plus(each(-1, 5, 8)), 4, Value { bits: 0 }) fails :out_of_bounds(
    _, none,
  )
  expect memory.free(first.plus(4)) fails :not_at_start(_)
}

test "freeing NULL does nothing, and a wild pointer can't be freed or followed" {
  var memory = Memory.new()
  block = memory.allocate(types.int, 4)
  wild = Value { bits: block.bits }
  expect memory.free(null) succeeds
  expect memory.free(wild) fails :wild_pointer
  expect memory.load(wild, 4) fails :wild_pointer
  expect memory.check(block, 4) == block.object()
}

test "a new block has no values, whatever was there before" {
  var memory = Memory.new()
  earlier = memory.allocate(types.int, 4)
  memory.store(earlier, 4, Value { bits: 7 })
  memory.free(earlier)
  later = memory.allocate(types.int, 4)
  expect memory.load(later, 4) fails :unset(_)
}

test "a pointer survives a copy byte by byte, but not a changed byte" {
  var memory = Memory.new()
  block = memory.allocate(types.char, 8)
  memory.store(block, 4, block)
  for index in 0..4 {
    memory.store(block.plus(4 + index), 1, memory.load(block.plus(index), 1))
  }

  expect memory.load(block.plus(4), 4) == block
  memory.store(block.plus(7), 1, Value { bits: 0 })
  expect memory.load(block.plus(4), 4) == Value { bits: block.bits }
}

test "the journal has each birth, write, link and death" {
  var memory = Memory.new()
  block = memory.allocate(types.char, 4)
  id = ObjectId(0)
  memory.store(block, 4, block)
  memory.free(block)
  expect memory.take_journal()
    == [:born(id), :linked(id, id, 4), :wrote(id, heap_start, 4), :linked(id, id, -4), :died(id)]
  expect memory.take_journal().is_empty()
}

test "the heap and the stack run out" {
  var memory = Memory.new()
  expect memory.allocate(types.char, each(-1, 0xb001, Int.max_value())) == null
  expect memory.allocate(types.char, 0xb000).bits == heap_start
  expect memory.push_frame(1, 0x4000) fails :stack_overflow
}
