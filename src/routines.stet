// The library's routines for memory and strings.
//
// Each checks its count, its source, its target and then any overlap, and only then writes. So a
// call that stops the program has changed nothing.
import ./faults { Fault }
import ./memory { Memory }
import ./objects { Value }
import ./program { Routine }

// The arguments and the result are C's.
pub fn run(edit memory: Memory, routine: Routine, arguments: [Value]) -> Value {
  if arguments[2].bits < 0 { fail Fault.negative_count }
  if arguments[2].bits == 0 { return arguments[0] }

  match routine {
    :memcpy => copy_apart(edit memory, arguments[0], arguments[1], arguments[2].bits)
    :memmove => memory.copy_bytes(arguments[0], arguments[1], arguments[2].bits)
    :memset => memory.fill(arguments[0], arguments[2].bits, u8.wrap(arguments[1].bits))
  }

  arguments[0]
}

fn copy_apart(edit memory: Memory, to: Value, from: Value, size: Int) {
  _ = memory.check(from, size)
  _ = memory.check_write(to, size)
  if from.bits < to.bits + size and to.bits < from.bits + size { fail Fault.overlap }
  memory.copy_bytes(to, from, size)
}
