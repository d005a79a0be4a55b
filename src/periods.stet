// Periods of a run, such as the life of a box or of an arrow.

// The steps from `start` up to, but not including, `end`.
pub data Period { start: Int, end: Int }

pub fn Period.overlap(self, other: Period) -> Int {
  max(min(@end, other.end) - max(@start, other.start), 0)
}

pub fn Period.hull(self, other: Period) -> Period {
  Period { start: min(@start, other.start), end: max(@end, other.end) }
}

pub type Edge = start | end

// The period with this index starts or ends.
pub data Change { index: Int, edge: Edge }

// Lists the periods' starts and ends in order of their steps. Within a step, `first` says which of
// the two come first, and then they're in order of their indexes.
pub fn timeline(periods: [Period], first: Edge) -> List<Change> {
  var changes = List<(Int, Change)>()
  for index, period in periods {
    changes.push((period.start, Change { index, edge: :start }))
    changes.push((period.end, Change { index, edge: :end }))
  }

  changes.sort_by(((step, change)) => (step, change.edge != first))
  changes.map(((_, change)) => change)
}

test "the chosen edge comes first within a step" {
  periods = [Period { start: 2, end: 3 }, Period { start: 1, end: 2 }]
  expect timeline(periods, first: :start).map(change => change.index) == [1, 0, 1, 0]
  expect timeline(periods, first: :end).map(change => change.index) == [1, 1, 0, 0]
}
