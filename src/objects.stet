// Every object that a run has made, living or dead.
//
// An address can be reused, but an id never is. A pointer carries the id of the object that it was
// made from, and that's how it's known to dangle whatever has its address now.
import ./types { TypeId }

pub type ObjectId = distinct Int

pub type Role =
  | frame(function: Int)
  | variable(frame: ObjectId, index: Int)  // The index is among its function's variables.
  | block(number: Int)                     // Blocks are numbered from 1 as they're allocated.
  | nowhere                                // The empty object that a moved NULL is made from.

pub data Object {
  role: Role,
  address: Int,
  size: Int,
  type_id: TypeId,  // For a block, this is the type of each item.
  is_read_only: Bool = false,
  is_alive: Bool = true,
}

// A number, or a pointer along with the object that it was made from.
pub data Value { bits: Int, origin: ObjectId? = none }

// What a pointer leads to.
pub type Aim =
  | null
  | wild  // It wasn't made from any object's address.
  | dangling(ObjectId)
  | outside(ObjectId)  // The object is alive, but the pointer has left its bounds.
  | inside(ObjectId)

pub type Objects { pub readonly all: List<Object> = [] }
  claim every method { keeps_history(old @all, @all) }

// No object is forgotten, moved, resized or given another type or role, and none that has died
// comes back.
pub spec fn keeps_history(before: [Object], after: [Object]) -> Bool {
  after.size >= before.size and every index, object in before {
    after[index].address == object.address
      and after[index].size == object.size
      and after[index].type_id == object.type_id
      and after[index].role == object.role
      and (object.is_alive or not after[index].is_alive)
  }
}

pub spec fn has_died(all: [Object], id: ObjectId) -> Bool {
  0 <= Int(id) < all.size and not all[Int(id)].is_alive
}

pub fn Objects.new() -> Objects { Objects {} }

pub fn Objects.get(self, id: ObjectId) -> read Object { @all[Int(id)] }

pub fn Objects.add(edit self, object: Object) -> ObjectId {
  // The id has never been used.
  claim Int(result) == old @all.size and @all == old @all + [object]

  @all.push(object)
  ObjectId(@all.size - 1)
}

pub fn Objects.kill(edit self, id: ObjectId) {
  claim has_died(@all, id) and @all.size == old @all.size
  claim every index, object in old @all { index == Int(id) or @all[index] == object }

  @all[Int(id)].is_alive = false
}

// Says what a pointer leads to, if it's used to reach `size` bytes.
pub fn Objects.aim(self, pointer: Value, size: Int) -> Aim {
  claim (result is :dangling(_)) == (pointer.origin is some(id) and has_died(@all, id))
  claim (result is :inside(_)) == can_reach(@all, pointer, size)
  claim if result is :inside(id) | :outside(id) | :dangling(id) { pointer.origin == id }

  id = pointer.origin else return if pointer.bits == 0 { :null } else { :wild }
  object = @get(id)
  if not object.is_alive { return :dangling(id) }
  offset = pointer.bits - object.address
  if 0 <= offset <= object.size - size { :inside(id) } else { :outside(id) }
}

// The bytes all belong to the object that the pointer was made from, and that's still alive.
pub spec fn can_reach(all: [Object], pointer: Value, size: Int) -> Bool {
  pointer.origin is some(id)
    and 0 <= Int(id) < all.size
    and all[Int(id)].is_alive
    and all[Int(id)].address <= pointer.bits
    and pointer.bits + size <= all[Int(id)].address + all[Int(id)].size
}

// Every change keeps the history, so a pointer that dangles once dangles for good.
pub proof fn dangles_for_good(earlier: Objects, later: Objects, pointer: Value, size: Int) {
  require keeps_history(earlier.all, later.all)

  claim if earlier.aim(pointer, size) is :dangling(_) { later.aim(pointer, size) is :dangling(_) }
}
