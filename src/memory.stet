// The invented machine's memory: 64 KiB of little-endian bytes.
//
// Beside each byte it keeps whether it has been given a value, and which object's address it's a
// part of. It also keeps a journal, so that the picture can follow a step without searching for
// what changed.
import ./faults { Fault }
import ./objects {
  Object, ObjectId, Objects, Origin, Value, can_reach, has_died, keeps_history, null,
}
import ./spans { Spans }
import ./types { TypeId }

pub const globals_start = 0x0100  // Nothing lies below this, so null is never an address.
pub const heap_start = 0x1000
const stack_limit = 0xc000
const memory_size = 0x10000

const block_align = 8
const call_overhead = 8  // A real machine would keep the return address here.

pub type Event =
  | born(ObjectId)
  | died(ObjectId)
  | wrote(ObjectId, address: Int, size: Int)
  // The holder now has more, or fewer, bytes of pointers to the target.
  | linked(holder: ObjectId, target: ObjectId, bytes: Int)

pub type Memory {
  pub readonly objects: Objects,
  bytes: List<u8>,
  is_set: List<Bool>,
  origins: List<Origin?>,
  heap: Spans,
  pub readonly block_count: Int = 0,
  stack_top: Int = memory_size,
  journal: List<Event> = [],
}
  claim every method { keeps_history(old @objects.all, @objects.all) }
  claim @bytes.size == memory_size and @is_set.size == memory_size and @origins.size == memory_size
  // Only the heap's own addresses are ever free, and no living block has one that is.
  claim @heap.is_taken(Int.min_value(), heap_start) and @heap.is_taken(stack_limit, Int.max_value())
  claim every object in @objects.all {
    if object.is_alive { is_in_its_area(object, @heap) }
  }
  // A living block shares no byte with any other living object.
  claim every i, block in @objects.all {
    every j, other in @objects.all {
      if i != j and block.role is :block(_) and block.is_alive and other.is_alive {
        are_apart(block, other)
      }
    }
  }

// A block takes a multiple of 8 bytes. Even an empty one takes some, so that no two blocks have one
// address.
spec fn end_of(object: Object) -> Int {
  room = if object.role is :block(_) { (max(object.size, 1) + 7) / 8 * 8 } else { object.size }
  object.address + room
}

spec fn are_apart(a: Object, b: Object) -> Bool { end_of(a) <= b.address or end_of(b) <= a.address }

spec fn is_in_its_area(object: Object, heap: Spans) -> Bool {
  if object.role is :block(_) {
    heap_start <= object.address
      and end_of(object) <= stack_limit
      and heap.is_taken(object.address, end_of(object))
  } else {
    end_of(object) <= heap_start or stack_limit <= object.address
  }
}

// All that's known about one byte.
pub spec fn Memory.byte(self, at: Int) -> (u8, Bool, Origin?)? {
  if 0 <= at < memory_size { (@bytes[at], @is_set[at], @origins[at]) } else { none }
}

pub spec fn Memory.only_differs_in(self, earlier: Memory, address: Int, size: Int) -> Bool {
  every at in 0..memory_size {
    address <= at < address + size or @byte(at) == earlier.byte(at)
  }
}

spec fn Memory.has_values(self, address: Int, size: Int) -> Bool {
  every at in address..address + size { @byte(at) is some((_, true, _)) }
}

// The value is in the range of a char, a short, or an int or pointer.
spec fn fits(value: Value, size: Int) -> Bool {
  (size == 1 and -0x80 <= value.bits < 0x80)
    or (size == 2 and -0x8000 <= value.bits < 0x8000)
    or (size == 4 and -0x8000_0000 <= value.bits < 0x8000_0000)
}

// These bytes are the value's, low byte first, and each has its origin.
spec fn Memory.holds(self, address: Int, size: Int, value: Value) -> Bool {
  1 <= size <= 4 and every index in 0..size {
    @byte(address + index) == (u8.wrap(value.bits >> (8 * index)), true, value.origin)
  }
}

// The journal's total for the bytes of a holder that are part of a pointer to a target.
spec fn link_total(journal: [Event], holder: ObjectId, target: ObjectId) -> Int {
  journal.sum(event => if event is :linked(from, to, bytes) and from == holder and to == target {
    bytes
  } else {
    0
  })
}

spec fn Memory.bytes_leading_to(self, target: ObjectId) -> Int {
  @origins.count(origin => origin?.object == target)
}

// Since `earlier`, the journal has recorded just the pointer bytes that memory has gained and lost,
// and has put them down to this holder.
spec fn Memory.has_noted_links(self, earlier: Memory, holder: ObjectId) -> Bool {
  every from: ObjectId {
    every target: ObjectId {
      gained = @bytes_leading_to(target) - earlier.bytes_leading_to(target)
      noted = link_total(@journal, from, target) - link_total(earlier.journal, from, target)
      noted == if from == holder { gained } else { 0 }
    }
  }
}

pub fn Memory.new() -> Memory {
  Memory {
    objects: Objects.new(),
    bytes: List.filled(memory_size, u8(0)),
    is_set: List.filled(memory_size, false),
    origins: List<Origin?>.filled(memory_size, none),
    heap: Spans.new(heap_start, stack_limit),
  }
}

// Returns what has happened since the last call.
pub fn Memory.take_journal(edit self) -> List<Event> {
  claim result == old @journal and identical(self, Memory { ..old self, journal: [] })

  replace(edit @journal, [])
}

// Begins the life of a frame or a variable.
pub fn Memory.create(edit self, object: Object) -> ObjectId {
  require object.role is not :block(_)
  require object.address + object.size <= heap_start or stack_limit <= object.address
  claim @only_differs_in(old self, object.address, object.size)

  @begin_life(object)
}

// The object's bytes have no values yet.
fn Memory.begin_life(edit self, object: Object) -> ObjectId {
  proved require is_in_its_area(object, @heap)
  proved require every other in @objects.all {
    if other.is_alive and (object.role is :block(_) or other.role is :block(_)) {
      are_apart(object, other)
    }
  }

  id = @objects.add(object)
  @is_set[object.address..object.address + object.size].fill(false)
  @journal.push(:born(id))
  id
}

// Ends an object's life, along with the pointers that it holds.
pub fn Memory.destroy(edit self, id: ObjectId) {
  claim has_died(@objects.all, id) and @journal.last() == :died(id)
  claim @has_noted_links(old self, id)
  claim @only_differs_in(old self, @objects.get(id).address, @objects.get(id).size)

  Object { address, size, .. } = @objects.get(id)
  @set_origins(id, address, size, none)
  @objects.kill(id)
  @journal.push(:died(id))
}

pub fn Memory.push_frame(edit self, function: Int, size: Int) -> ObjectId {
  address = @stack_top - size - call_overhead
  if address < stack_limit { fail Fault.stack_overflow }
  @stack_top = address
  @create(Object { role: :frame(function), address, size, type_id: types.void })
}

pub fn Memory.pop_frame(edit self, frame: ObjectId) {
  @stack_top += @objects.get(frame).size + call_overhead
  @destroy(frame)
}

fn room_for(size: Int) -> Int { max(size, 1).round_up(block_align) }

pub spec fn Memory.has_room(self, size: Int) -> Bool {
  0 <= size <= memory_size and @heap.has_room((max(size, 1) + 7) / 8 * 8)
}

// Returns null if there's no room. The lowest free address is used, so a student soon sees reuse.
pub fn Memory.allocate(edit self, item: TypeId, size: Int) -> Value {
  // The result is null, or points to the start of a new block of that size.
  claim match result.object() {
    none => result.bits == 0 and @objects.all == old @objects.all
    some(id) => Int(id) == old @objects.all.size
      and result.origin == Origin { object: id }
      and @objects.all
        == old @objects.all
          + [Object { role: :block(@block_count), address: result.bits, size, type_id: item }]
  }

  // It's only null if there's no room.
  claim (result.origin is not none) == (old self).has_room(size)

  // The block overlaps no object that's alive.
  claim every other in old @objects.all {
    if result.origin is not none and other.is_alive {
      result.bits + size <= other.address or other.address + other.size <= result.bits
    }
  }

  // It has no values yet, and no other byte changes.
  claim if result.origin is not none {
    every at in result.bits..result.bits + size { @byte(at) is some((_, false, _)) }
  }

  claim @only_differs_in(old self, result.bits, if result.origin is none { 0 } else { size })

  if not 0 <= size <= memory_size { return null }
  address = @heap.acquire(room_for(size)) else return null
  @block_count += 1
  id = @begin_life(Object { role: :block(@block_count), address, size, type_id: item })
  objects.pointer_into(id, address)
}

pub fn Memory.free(edit self, pointer: Value) {
  claim if pointer.object() is some(id) and 0 <= Int(id) < old @objects.all.size {
    block = (old @objects.all)[Int(id)]
    succeeds == (block.role is :block(_) and block.is_alive and block.address == pointer.bits)
  }

  // `free(NULL)` succeeds and does nothing, and freeing a wild pointer fails.
  claim if pointer.origin is none { succeeds == (pointer.bits == 0) }
  claim if fails or pointer.origin is none { identical(self, old self) }

  // Freeing kills that block, and no other object.
  claim every index, object in old @objects.all {
    is_freed = succeeds and pointer.object() == ObjectId(index)
    @objects.all[index].is_alive == (object.is_alive and not is_freed)
  }

  claim if succeeds and pointer.object() is some(id) {
    @only_differs_in(old self, pointer.bits, @objects.get(id).size)
  }

  id = @check_free(pointer) else return
  block = @objects.get(id)
  @destroy(id)
  @heap.release(block.address, room_for(block.size))
}

// Returns the block that freeing a pointer would end, or none if it's null.
pub fn Memory.check_free(self, pointer: Value) -> ObjectId? {
  id = pointer.object() else {
    if pointer.bits == 0 { return none }
    fail Fault.wild_pointer
  }

  block = @objects.get(id)
  if block.role is not :block(_) { fail Fault.not_on_heap(id) }
  if not block.is_alive { fail Fault.double_free(id) }
  if pointer.bits != block.address { fail Fault.not_at_start(id) }
  id
}

// Returns the object that holds the bytes, if the pointer may be used to reach them.
pub fn Memory.check(self, pointer: Value, size: Int) -> ObjectId {
  claim succeeds == can_reach(@objects.all, pointer, size)

  match @objects.aim(pointer, size) {
    :inside(id) => id
    :null => fail Fault.null_pointer
    :wild => fail Fault.wild_pointer
    :dangling(id) => fail Fault.dangling(id)
    :outside(id) if @objects.get(id).role is :nowhere => fail Fault.null_pointer
    :outside(id) => fail Fault.out_of_bounds(id, @objects.array_overrun(pointer, size))
  }
}

pub spec fn can_write(all: [Object], pointer: Value, size: Int) -> Bool {
  can_reach(all, pointer, size) and pointer.object() is some(id) and not all[Int(id)].is_read_only
}

pub fn Memory.check_write(self, pointer: Value, size: Int) -> ObjectId {
  id = @check(pointer, size)
  if @objects.get(id).is_read_only { fail Fault.read_only(id) }
  id
}

// Decodes a signed number from raw bytes, or returns none if any of them has no value. It has an
// origin only if they all have the same one, so a pointer that's partly overwritten is wild.
pub fn Memory.peek(self, address: Int, size: Int) -> Value? {
  require size > 0
  claim (result is not none) == @has_values(address, size)
  claim every value: Value {
    if fits(value, size) and @holds(address, size, value) { result == value }
  }

  claim if result is some(value) {
    every source: Origin {
      (value.origin == source) == every at in address..address + size { @origins[at] == source }
    }
  }

  var bits = Int(i8.wrap(@bytes[address + size - 1])), origin = @origins[address]
  for at in reverse address..address + size - 1 {
    invariant every value: Value {
      if fits(value, size) and @holds(address, size, value) {
        bits == value.bits >> (8 * (at - address))
      }
    }

    bits = bits * 256 + Int(@bytes[at])
  }

  for at in address..address + size {
    if not @is_set[at] { return none }
    if @origins[at] != origin { origin = none }
  }

  Value { bits, origin }
}

// This checks nothing, so it's only for bytes that `load` has already read.
pub fn Memory.raw_bytes(self, address: Int, size: Int) -> [u8] { @bytes[address..address + size] }

pub fn Memory.load(self, pointer: Value, size: Int) -> Value {
  claim succeeds == (can_reach(@objects.all, pointer, size) and @has_values(pointer.bits, size))
  claim every value: Value {
    if succeeds and fits(value, size) and @holds(pointer.bits, size, value) { result == value }
  }

  id = @check(pointer, size)
  @peek(pointer.bits, size) else fail Fault.unset(id)
}

pub fn Memory.store(edit self, pointer: Value, size: Int, value: Value) {
  require 1 <= size <= 4
  claim succeeds == can_write(old @objects.all, pointer, size)
  claim if fails { identical(self, old self) }
  claim if succeeds { @holds(pointer.bits, size, value) }
  claim @only_differs_in(old self, pointer.bits, size) and @objects.all == old @objects.all
  claim if pointer.object() is some(id) { @has_noted_links(old self, id) }
  claim if succeeds and pointer.object() is some(id) {
    @journal.last() == :wrote(id, pointer.bits, size)
  }

  // A read gives back the value, along with the object that a pointer was made from.
  claim if succeeds { @has_values(pointer.bits, size) }
  claim if succeeds and fits(value, size) and @load(pointer, size) returns found { found == value }

  // No living block changes, unless the pointer was made from it.
  claim every index, block in @objects.all {
    if block.role is :block(_) and block.is_alive and pointer.object() != ObjectId(index) {
      every at in block.address..block.address + block.size { @byte(at) == (old self).byte(at) }
    }
  }

  id = @check_write(pointer, size)
  for index in 0..size {
    @bytes[pointer.bits + index] = u8.wrap(value.bits >> (8 * index))
  }

  @is_set[pointer.bits..pointer.bits + size].fill(true)
  @set_origins(id, pointer.bits, size, value.origin)
  @journal.push(:wrote(id, pointer.bits, size))
}

// The bytes may have no value yet, and then the copy's don't either. The two places may overlap.
pub fn Memory.copy_bytes(edit self, to: Value, from: Value, size: Int) {
  claim succeeds
    == (can_write(old @objects.all, to, size) and can_reach(old @objects.all, from, size))
  claim if fails { identical(self, old self) }
  claim @only_differs_in(old self, to.bits, size) and @objects.all == old @objects.all
  claim if to.object() is some(id) { @has_noted_links(old self, id) }
  claim if succeeds and to.object() is some(id) { @journal.last() == :wrote(id, to.bits, size) }
  claim if succeeds {
    every index in 0..size { @byte(to.bits + index) == (old self).byte(from.bits + index) }
  }

  _ = @check(from, size)
  id = @check_write(to, size)
  origins = copy @origins[from.bits..from.bits + size]
  @bytes.copy_items(from.bits, to.bits, size)
  @is_set.copy_items(from.bits, to.bits, size)
  for index, origin in origins { @set_origins(id, to.bits + index, 1, origin) }

  @journal.push(:wrote(id, to.bits, size))
}

// Sets each byte to a plain number, which is no part of any pointer.
pub fn Memory.fill(edit self, to: Value, size: Int, byte: u8) {
  require size >= 0
  claim succeeds == can_write(old @objects.all, to, size)
  claim if fails { identical(self, old self) }
  claim @only_differs_in(old self, to.bits, size) and @objects.all == old @objects.all
  claim if to.object() is some(id) { @has_noted_links(old self, id) }
  claim if succeeds and to.object() is some(id) { @journal.last() == :wrote(id, to.bits, size) }
  claim if succeeds {
    every at in to.bits..to.bits + size { @byte(at) == (byte, true, none) }
  }

  id = @check_write(to, size)
  @bytes[to.bits..to.bits + size].fill(byte)
  @is_set[to.bits..to.bits + size].fill(true)
  @set_origins(id, to.bits, size, none)
  @journal.push(:wrote(id, to.bits, size))
}

// Gives a new object its first bytes, and sets the rest to zero.
pub fn Memory.initialize(edit self, id: ObjectId, first: [u8]) {
  require first.size <= @objects.get(id).size
  claim @only_differs_in(old self, @objects.get(id).address, @objects.get(id).size)

  Object { address, size, .. } = @objects.get(id)
  @bytes[address..address + size].fill(0)
  @bytes[address..address + first.size].copy_from(first)
  @is_set[address..address + size].fill(true)
  @journal.push(:wrote(id, address, size))
}

fn Memory.set_origins(edit self, holder: ObjectId, address: Int, size: Int, origin: Origin?) {
  require size >= 0
  claim identical(self, Memory { ..old self, origins: @origins, journal: @journal })
  claim @has_noted_links(old self, holder)
  claim every at in 0..memory_size {
    @origins[at] == if address <= at < address + size { origin } else { (old @origins)[at] }
  }

  for at in address..address + size {
    invariant every from: ObjectId {
      every target: ObjectId {
        gained = @bytes_leading_to(target) - (old self).bytes_leading_to(target)
        unnoted = if origin?.object == target { at - address } else { 0 }
        noted = link_total(@journal, from, target) - link_total(old @journal, from, target)
        noted == if from == holder { gained - unnoted } else { 0 }
      }
    }

    if replace(edit @origins[at], origin) is some(was) {
      note_link(edit @journal, holder, was.object, -1)
    }
  }

  if origin?.object is some(target) { note_link(edit @journal, holder, target, size) }
}

// The bytes of one pointer make one event.
fn note_link(edit journal: List<Event>, holder: ObjectId, target: ObjectId, bytes: Int) {
  claim every from: ObjectId {
    every to: ObjectId {
      link_total(journal, from, to)
        == link_total(old journal, from, to)
          + if from == holder and to == target { bytes } else { 0 }
    }
  }

  if journal.last() is some(:linked(from, to, earlier)) and from == holder and to == target {
    journal[journal.size - 1] = :linked(holder, target, earlier + bytes)
  } else {
    journal.push(:linked(holder, target, bytes))
  }
}
