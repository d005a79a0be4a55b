// The mistakes that stop an example.
import ./objects { ArrayField, ObjectId }

pub type Fault =
  | null_pointer
  | wild_pointer
  | dangling(ObjectId)
  // The array, if it's that and not the object that was left.
  | out_of_bounds(ObjectId, ArrayField?)
  | unset(ObjectId)
  | read_only(ObjectId)
  | double_free(ObjectId)
  | not_on_heap(ObjectId)
  | not_at_start(ObjectId)
  | stack_overflow
  | division_by_zero
  | overflow
  | bad_shift
  | unrelated_pointers
  | no_result
  | false_assertion
  | negative_count
  | overlap
