// The mistakes that stop an example.
import ./objects { ObjectId }

pub type Fault =
  | null_pointer
  | wild_pointer
  | dangling(ObjectId)
  | out_of_bounds(ObjectId)
  | unset(ObjectId)
  | read_only(ObjectId)
  | double_free(ObjectId)
  | not_on_heap(ObjectId)
  | not_at_start(ObjectId)
  | stack_overflow
  | division_by_zero
  | overflow
  | bad_shift
  | unrelated_pointers
  | no_result
