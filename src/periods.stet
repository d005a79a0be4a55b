// Periods of a run, such as the life of a box or of an arrow.

// The steps from `start` up to, but not including, `end`.
pub data Period { start: Int, end: Int }

pub fn Period.overlap(self, other: Period) -> Int {
  max(min(@end, other.end) - max(@start, other.start), 0)
}

pub fn Period.hull(self, other: Period) -> Period {
  Period { start: min(@start, other.start), end: max(@end, other.end) }
}

pub type Edge = start | end

// The period with this index starts or ends.
pub data Boundary { index: Int, edge: Edge }

// Lists the periods' starts and ends in order of their steps. Within a step, `first` says which of
// the two come first, and then they're in order of their indexes.
pub fn timeline(periods: [Period], first: Edge) -> List<Boundary> {
  var boundaries = List<(Int, Boundary)>()
  for index, period in periods {
    boundaries.push((period.start, Boundary { index, edge: :start }))
    boundaries.push((period.end, Boundary { index, edge: :end }))
  }

  boundaries.sort_by(((step, boundary)) => (step, boundary.edge != first))
  boundaries.map(((_, boundary)) => boundary)
}

test "the chosen edge comes first within a step" {
  periods = [Period { start: 2, end: 3 }, Period { start: 1, end: 2 }]
  expect timeline(periods, first: :start).map(boundary => boundary.index) == [1, 0, 1, 0]
  expect timeline(periods, first: :end).map(boundary => boundary.index) == [1, 1, 0, 0]
}
