// Decides which of a card's rows `--fold` draws as one.
import ./scene { Row }

const shortest_fold = 4

// The rows of a card from `first` up to, but not including, `end`. They're drawn as one.
pub data Stretch { first: Int, end: Int }

spec fn Stretch.has(self, row: Int) -> Bool { @first <= row < @end }

// It's a single row, or four or more that all join.
spec fn is_sound(stretch: Stretch, joins: [Bool]) -> Bool {
  stretch.end == stretch.first + 1
    or (stretch.end >= stretch.first + 4
      and every row in stretch.first + 1..stretch.end { joins.get(row) == true })
}

// This row and the next three all join.
spec fn starts_four(joins: [Bool], row: Int, end: Int) -> Bool {
  row + 4 <= end
    and joins.get(row + 1) == true
    and joins.get(row + 2) == true
    and joins.get(row + 3) == true
}

// Says whether a row is the next item of the same array as the one above, and may be folded with
// it.
pub fn repeats(above: Row, row: Row) -> Bool {
  // Folding hides no value, and no arrow or warning sign.
  claim if result { row.reading == above.reading }
  claim if row.reading is :arrow(_, _, _) | :dangling(_, _) | :outside(_, _, _) | :wild(_) {
    not result
  }

  row.cell.index is some(index)
    and index > 0
    and row.reading is :out_of_scope | :unset | :partly_set(_) | :number(_) | :null
    and row.reading == above.reading
}

// Deals out the rows from `first` to `end`. `joins` says of each row whether it may be folded with
// the one above.
pub fn fold(joins: [Bool], first: Int, end: Int) -> List<Stretch> {
  require 0 <= first <= end <= joins.size

  // Each row is in exactly one stretch, and they're in order.
  claim every row: Int {
    result.count(stretch => stretch.has(row)) == if first <= row < end { 1 } else { 0 }
  }

  claim every at in 1..result.size { result[at - 1].end == result[at].first }

  // Only four or more rows that join are folded, and any four that join are in one stretch.
  claim every stretch in result { is_sound(stretch, joins) }
  claim every row in first..end {
    if starts_four(joins, row, end) {
      every stretch in result {
        if stretch.has(row) { stretch.has(row + 3) }
      }
    }
  }

  var stretches = List<Stretch>(), start = first
  while start < end {
    stop = if joins[start + 1..end].find(false) is some(at) { start + 1 + at } else { end }
    if stop - start >= shortest_fold {
      stretches.push(Stretch { first: start, end: stop })
    } else {
      for row in start..stop { stretches.push(Stretch { first: row, end: row + 1 }) }
    }

    start = stop
  }

  stretches
}

// Returns the indexes of the stretches in `now` that aren't in `earlier`. Both have to be in order.
pub fn find_new(earlier: [Stretch], now: [Stretch]) -> List<Int> {
  var found = List<Int>(), at = 0
  for index, stretch in now {
    // Skip those that have gone.
    while at < earlier.size and earlier[at] != stretch and earlier[at].first <= stretch.first {
      at += 1
    }

    if at < earlier.size and earlier[at] == stretch { at += 1 } else { found.push(index) }
  }

  found
}
