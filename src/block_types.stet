// The type that each heap block is drawn with: that of the first pointer, other than `void *`, that
// its address is converted to while it lives. One from `realloc` begins with the old block's.
//
// That may come long after the block's box is first drawn. So an example is rehearsed to find the
// types, and the runs that follow begin with them. What a program does never depends on them.
import ./machine { Machine }
import ./objects { Object, Objects, Value }
import ./program { Program }
import ./types { TypeId }

pub type BlockTypes { pub readonly items: Map<Int, TypeId> = Map() }  // By the blocks' numbers.

pub fn BlockTypes.new() -> BlockTypes { BlockTypes {} }

pub fn rehearse(example: Program, max_steps: Int) -> BlockTypes {
  var machine = Machine.new(example, BlockTypes.new())
  while not machine.is_finished(example) and machine.step_count < max_steps {
    _ = machine.step(example)
  }

  machine.block_types
}

spec fn leads_to_living_block(all: [Object], pointer: Value, number: Int) -> Bool {
  pointer.object() is some(id)
    and 0 <= Int(id) < all.size
    and all[Int(id)].is_alive
    and all[Int(id)].role == :block(number)
}

// Records that a pointer has become a pointer to `item`.
pub fn BlockTypes.convert(edit self, objects: Objects, pointer: Value, item: TypeId) {
  // Only the pointer's own block can change, and only if it's alive and has no type yet.
  claim every number: Int {
    is_first = leads_to_living_block(objects.all, pointer, number) and not (old @items).has(number)
    if is_first {
      @items.get(number) == item
    } else {
      @items.get(number) == (old @items).get(number)
    }
  }

  object = objects.get(pointer.object() else return)
  if object.is_alive and object.role is :block(number) and not @items.has(number) {
    @items[number] = item
  }
}

// Returns the type that a pointer's block has been given, even if it has since been freed.
pub fn BlockTypes.given_to(self, objects: Objects, pointer: Value) -> TypeId? {
  :block(number) = objects.get(try pointer.object()).role else return none
  @items.get(number)
}

// A block is plain bytes if it has no type, or if that's a struct that's never defined.
pub fn BlockTypes.item(self, descriptions: types.Types, number: Int) -> TypeId {
  if @items.get(number) is some(item) and descriptions.size(item) > 0 { item } else { types.char }
}
