// Decides which of a card's rows `--fold` draws as one.
import ./scene { Row }

const shortest_fold = 4

// The rows of a card from `first` up to, but not including, `end`. They're drawn as one.
pub data Stretch { first: Int, end: Int }

// Says whether a row is the next item of the same array as the one above, and may be folded with
// it.
pub fn repeats(above: Row, row: Row) -> Bool {
  row.cell.index is some(index)
    and index > 0
    and row.reading is :out_of_scope | :unset | :partly_set(_) | :number(_) | :null
    and row.reading == above.reading
}

// Deals out the rows from `first` to `end`. `joins` says of each row whether it may be folded with
// the one above.
pub fn fold(joins: [Bool], first: Int, end: Int) -> List<Stretch> {
  require 0 <= first <= end <= joins.size

  var stretches = List<Stretch>(), start = first
  while start < end {
    stop = if joins[start + 1..end].find(false) is some(at) { start + 1 + at } else { end }
    if stop - start >= shortest_fold {
      stretches.push(Stretch { first: start, end: stop })
    } else {
      for row in start..stop { stretches.push(Stretch { first: row, end: row + 1 }) }
    }

    start = stop
  }

  stretches
}
