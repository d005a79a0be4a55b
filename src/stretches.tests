import ./objects { ObjectId }
import ./scene { Reading, Target }
import ./types { Cell }

// Each letter is a row's value.
fn folded(values: Str) -> Text {
  joins = List.filled_by(values.size, row => row > 0 and values[row] == values[row - 1])
  fold(joins, 0, values.size).map(stretch => values[stretch.first..stretch.end]).join(" ")
}

expect folded("") == ""
expect folded("aaa") == "a a a"
expect folded("aaaa") == "aaaa"
expect folded("abbbbbcccaaaadddd") == "a bbbbb c c c aaaa dddd"
expect fold([true; 9], 2, 7) == [Stretch { first: 2, end: 7 }]

fn item(index: Int?, reading: Reading) -> Row {
  Row { cell: Cell { label: "", type_id: types.int, offset: 0, index }, is_in_scope: true, reading }
}

test "equal items repeat, within one array" {
  reading = each(Reading.unset, :null, :number(7), :partly_set([1, none]))
  expect repeats(item(0, reading), item(1, reading))
  expect not repeats(item(0, :number(8)), item(1, reading))
  expect not repeats(item(3, reading), item(0, reading))
  expect not repeats(item(none, reading), item(none, reading))
}

test "a pointer that holds an address never repeats" {
  id = ObjectId(1)
  reading = each(
    Reading.wild(8),
    :dangling(8, id),
    :outside(8, id, none),
    :arrow(8, id, Target { card: id, row: none }),
  )
  expect not repeats(item(0, reading), item(1, reading))
}

test "the new stretches are those that weren't there before" (
  before: [Bool; 16],
  after: [Bool; 16],
) {
  (earlier, now) = (fold(before, 0, 16), fold(after, 0, 16))
  expect find_new(earlier, now).map(index => now[index])
    == now.filter(stretch => not earlier.has(stretch))
}
