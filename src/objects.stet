// Every object that a run has made, living or dead.
//
// An address can be reused, but an id never is. A pointer carries the id of the object that it was
// made from, and that's how it's known to dangle whatever has its address now.
import ./types { TypeId }

pub type ObjectId = distinct Int

pub type Role =
  | frame(function: Int)
  | variable(frame: ObjectId, index: Int)  // The index is among its function's variables.
  | block(number: Int)                     // Blocks are numbered from 1 as they're allocated.
  | nowhere                                // The empty object that a moved NULL is made from.

pub data Object {
  role: Role,
  address: Int,
  size: Int,
  type_id: TypeId,  // For a block, this is the type of each item.
  is_read_only: Bool = false,
  is_alive: Bool = true,
}

// An array that's a field of a struct.
pub data ArrayField {
  address: Int,
  size: Int,
  record: TypeId,
  index: Int,       // Among the struct's fields.
  overhangs: Bool,  // Its struct doesn't fit in the object, as in a block that's too small.
}

// A pointer that came from an array in a struct only reaches the bytes from `start` up to `end`.
// `array` is the innermost such array that was itself in bounds.
pub data Fence { start: Int, end: Int, array: ArrayField? }

// What a pointer was made from.
pub data Origin { object: ObjectId, fence: Fence? = none }

// A number, or a pointer along with what it was made from.
pub data Value { bits: Int, origin: Origin? = none }

// The pointer that the program writes as NULL.
pub const null = Value { bits: 0 }

pub fn Value.object(self) -> ObjectId? { @origin?.object }

pub fn Value.plus(self, offset: Int) -> Value { Value { ..self, bits: @bits + offset } }

// Returns a pointer that may reach all of an object.
pub fn pointer_into(object: ObjectId, address: Int) -> Value {
  Value { bits: address, origin: Origin { object } }
}

// What a pointer leads to.
pub type Aim =
  | null
  | wild  // It wasn't made from any object's address.
  | dangling(ObjectId)
  | outside(ObjectId)  // The object is alive, but the pointer has left it or its fence.
  | inside(ObjectId)

pub type Objects { pub readonly all: List<Object> = [] }
  claim every method { keeps_history(old @all, @all) }

// No object is forgotten, moved, resized or given another type or role, and none that has died
// comes back.
pub spec fn keeps_history(before: [Object], after: [Object]) -> Bool {
  after.size >= before.size and every index, object in before {
    after[index].address == object.address
      and after[index].size == object.size
      and after[index].type_id == object.type_id
      and after[index].role == object.role
      and (object.is_alive or not after[index].is_alive)
  }
}

pub spec fn has_died(all: [Object], id: ObjectId) -> Bool {
  0 <= Int(id) < all.size and not all[Int(id)].is_alive
}

pub fn Objects.new() -> Objects { Objects {} }

pub fn Objects.get(self, id: ObjectId) -> read Object { @all[Int(id)] }

pub fn Objects.add(edit self, object: Object) -> ObjectId {
  // The id has never been used.
  claim Int(result) == old @all.size and @all == old @all + [object]

  @all.push(object)
  ObjectId(@all.size - 1)
}

pub fn Objects.kill(edit self, id: ObjectId) {
  claim has_died(@all, id) and @all.size == old @all.size
  claim every index, object in old @all { index == Int(id) or @all[index] == object }

  @all[Int(id)].is_alive = false
}

// Says what a pointer leads to, if it's used to reach `size` bytes.
pub fn Objects.aim(self, pointer: Value, size: Int) -> Aim {
  claim (result is :dangling(_)) == (pointer.object() is some(id) and has_died(@all, id))
  claim (result is :inside(_)) == can_reach(@all, pointer, size)
  claim if result is :inside(id) | :outside(id) | :dangling(id) { pointer.object() == id }

  origin = pointer.origin else return if pointer.bits == 0 { :null } else { :wild }
  id = origin.object
  if not @get(id).is_alive { return :dangling(id) }
  is_inside = @extent(id).holds(pointer.bits, size) and @bounds(origin).holds(pointer.bits, size)
  if is_inside { :inside(id) } else { :outside(id) }
}

fn Fence.holds(self, address: Int, size: Int) -> Bool { @start <= address <= @end - size }

fn Objects.extent(self, id: ObjectId) -> Fence {
  Object { address, size, .. } = @get(id)
  Fence { start: address, end: address + size, array: none }
}

fn Objects.bounds(self, origin: Origin) -> Fence { origin.fence else @extent(origin.object) }

// Takes a pointer to a struct's field, which is an array, and keeps it to that array from now on.
pub fn Objects.confine(
  self,
  pointer: Value,
  descriptions: types.Types,
  record: TypeId,
  index: Int,
) -> Value {
  claim result.bits == pointer.bits and result.object() == pointer.object()

  // Wherever it's moved, it reaches just what it could before that's also in the array.
  claim every at: Int {
    every size: Int {
      end = pointer.bits + descriptions.size(descriptions.get(record).fields[index].type_id)
      can_reach(@all, Value { ..result, bits: at }, size)
        == (can_reach(@all, Value { ..pointer, bits: at }, size)
          and pointer.bits <= at
          and at + size <= end)
    }
  }

  field = descriptions.get(record).fields[index]
  (address, size) = (pointer.bits, descriptions.size(field.type_id))
  origin = pointer.origin else return pointer
  outer = @bounds(origin)
  overhangs = not @extent(origin.object).holds(address - field.offset, descriptions.size(record))
  fence = Fence {
    start: max(address, outer.start),
    end: min(address + size, outer.end),
    array: if outer.holds(address, size) {
      ArrayField { address, size, record, index, overhangs }
    } else {
      outer.array
    },
  }

  Value { bits: address, origin: Origin { ..origin, fence } }
}

// Returns the array that explains why some bytes are out of a pointer's reach, or none if its
// object does.
pub fn Objects.array_overrun(self, pointer: Value, size: Int) -> ArrayField? {
  origin = try pointer.origin
  array = try @bounds(origin).array
  if array.overhangs and not @extent(origin.object).holds(pointer.bits, size) { return none }
  array
}

// The bytes all belong to the object that the pointer was made from, and that's still alive.
// They're inside its fence too, if it has one.
pub spec fn can_reach(all: [Object], pointer: Value, size: Int) -> Bool {
  pointer.origin is some(Origin { object: id, fence })
    and 0 <= Int(id) < all.size
    and all[Int(id)].is_alive
    and all[Int(id)].address <= pointer.bits
    and pointer.bits + size <= all[Int(id)].address + all[Int(id)].size
    and if fence is some(Fence { start, end, .. }) {
      start <= pointer.bits and pointer.bits + size <= end
    } else {
      true
    }
}

// Every change keeps the history, so a pointer that dangles once dangles for good.
pub proof fn dangles_for_good(earlier: Objects, later: Objects, pointer: Value, size: Int) {
  require keeps_history(earlier.all, later.all)

  claim if earlier.aim(pointer, size) is :dangling(_) { later.aim(pointer, size) is :dangling(_) }
}
