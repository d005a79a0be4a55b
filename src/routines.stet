// The library's routines for memory and strings.
//
// Each checks its count, its source, its target and then any overlap, and only then writes. So a
// call that stops the program has changed nothing.
import ./faults { Fault }
import ./memory { Memory, can_write }
import ./objects { Object, ObjectId, Value, can_reach, null, pointer_into }
import ./program { Routine }
import ./types { TypeId }

// The arguments and the result are C's.
pub fn run(edit memory: Memory, routine: Routine, arguments: [Value]) -> Value {
  claim if fails or routine is :strlen | :strcmp { identical(memory, old memory) }
  claim memory.objects.all == old memory.objects.all

  // No byte changes that the program couldn't have written through the first argument itself.
  claim every at: Int {
    memory.byte(at) == (old memory).byte(at)
      or can_write(memory.objects.all, Value { ..arguments[0], bits: at }, 1)
  }

  // `memcpy` and `memmove` stop only for a good reason, and otherwise copy each byte as it was.
  claim if routine is :memcpy | :memmove and arguments is [to, from, Value { bits: count, .. }] {
    is_apart = to.bits + count <= from.bits or from.bits + count <= to.bits
    can_copy =
      can_reach(memory.objects.all, from, count) and can_write(memory.objects.all, to, count)
    succeeds == (count == 0 or (count > 0 and can_copy and (is_apart or routine is :memmove)))
      and every index in 0..count {
        fails or memory.byte(to.bits + index) == (old memory).byte(from.bits + index)
      }
  }

  if routine is :memcpy | :memmove | :memset | :strncpy {
    if arguments[2].bits < 0 { fail Fault.negative_count }
    if arguments[2].bits == 0 { return arguments[0] }
  }

  match routine {
    :memcpy => copy_apart(edit memory, arguments[0], arguments[1], arguments[2].bits)
    :memmove => memory.copy_bytes(arguments[0], arguments[1], arguments[2].bits)
    :memset => memory.fill(arguments[0], arguments[2].bits, u8.wrap(arguments[1].bits))
    :strlen => return Value { bits: string_size(memory, arguments[0]) - 1 }
    :strcmp => return Value { bits: compare(memory, arguments[0], arguments[1]) }
    :strcpy => copy_string(edit memory, arguments[0], arguments[1])
    :strncpy => copy_padded(edit memory, arguments[0], arguments[1], arguments[2].bits)
    :strcat => append(edit memory, arguments[0], arguments[1])
  }

  arguments[0]
}

spec fn can_free(all: [Object], pointer: Value) -> Bool {
  id = pointer.object() else return pointer.bits == 0
  0 <= Int(id) < all.size
    and all[Int(id)].role is :block(_)
    and all[Int(id)].is_alive
    and all[Int(id)].address == pointer.bits
}

// Moves a block to a new one of `item`s, even to shrink it, so that a stale pointer always shows.
// Returns null if there's no room, or if a size of 0 has only freed it.
pub fn reallocate(edit memory: Memory, item: TypeId, pointer: Value, size: Int) -> Value {
  // It stops just where `free` would, and has then done nothing.
  claim succeeds == can_free(old memory.objects.all, pointer)
  claim if fails { identical(memory, old memory) }

  // There's a new block whenever one is wanted and there's room.
  claim if succeeds {
    only_frees = size == 0 and pointer.origin is not none
    (result.origin is not none) == (not only_frees and (old memory).has_room(size))
  }

  // With no room, nothing changes.
  claim if succeeds and result.origin is none and size != 0 {
    memory.objects.all == old memory.objects.all and memory.only_differs_in(old memory, 0, 0)
  }

  // The old block dies, so every pointer to it dangles, wherever that's kept. No other object dies.
  claim every index, object in old memory.objects.all {
    is_freed =
      succeeds and pointer.object() == ObjectId(index) and (size == 0 or result.origin is not none)
    memory.objects.all[index].is_alive == (object.is_alive and not is_freed)
  }

  // The new block has the bytes that fit, just as they were, and the rest have no value.
  claim if succeeds and result.origin is not none and pointer.object() is some(id) {
    can_reach(memory.objects.all, result, size) and every index in 0..size {
      if index < memory.objects.get(id).size {
        memory.byte(result.bits + index) == (old memory).byte(pointer.bits + index)
      } else {
        memory.byte(result.bits + index) is some((_, false, _))
      }
    }
  }

  id = memory.check_free(pointer) else return memory.allocate(item, size)
  if size == 0 {
    memory.free(pointer)
    return null
  }

  moved = memory.allocate(item, size)
  if moved.origin is none { return moved }

  // The whole block moves, even if the pointer came from an array at its start.
  memory.copy_bytes(moved, pointer_into(id, pointer.bits), min(size, memory.objects.get(id).size))
  memory.free(pointer)
  moved
}

// Returns a new block that has a copy of a string, or null if there's no room.
pub fn duplicate(edit memory: Memory, string: Value) -> Value {
  claim if fails { identical(memory, old memory) }

  size = string_size(memory, string)
  block = memory.allocate(types.char, size)
  if block.origin is not none { memory.copy_bytes(block, string, size) }
  block
}

// Returns a string without its final 0.
pub fn string_bytes(memory: Memory, string: Value) -> [u8] {
  from memory

  memory.raw_bytes(string.bits, string_size(memory, string) - 1)
}

fn byte_at(memory: Memory, string: Value, index: Int) -> u8 {
  u8.wrap(memory.load(string.plus(index), 1).bits)
}

// Counts a string's bytes, with its final 0, but reads no more than `limit`.
fn string_size(memory: Memory, string: Value, limit: Int? = none) -> Int {
  var size = 1
  while byte_at(memory, string, size - 1) != 0 and size != limit { size += 1 }
  size
}

fn compare(memory: Memory, left: Value, right: Value) -> Int {
  var index = 0
  loop {
    (first, second) = (byte_at(memory, left, index), byte_at(memory, right, index))
    if first != second or first == 0 { return (Int(first) - Int(second)).sign() }
    index += 1
  }
}

fn check_copy(memory: Memory, to: Value, written: Int, from: Value, size: Int) {
  _ = memory.check(from, size)
  _ = memory.check_write(to, written)
  if from.bits < to.bits + written and to.bits < from.bits + size { fail Fault.overlap }
}

fn copy_apart(edit memory: Memory, to: Value, from: Value, size: Int) {
  check_copy(memory, to, size, from, size)
  memory.copy_bytes(to, from, size)
}

fn copy_string(edit memory: Memory, to: Value, from: Value) {
  size = string_size(memory, from)
  copy_apart(edit memory, to, from, size)
}

fn copy_padded(edit memory: Memory, to: Value, from: Value, count: Int) {
  size = string_size(memory, from, limit: count)
  check_copy(memory, to, count, from, size)
  memory.copy_bytes(to, from, size)
  if size < count { memory.fill(to.plus(size), count - size, 0) }
}

fn append(edit memory: Memory, to: Value, from: Value) {
  size = string_size(memory, from)
  end = to.plus(string_size(memory, to) - 1)
  copy_apart(edit memory, end, from, size)
}
