// Moves blocks up into the rows of freed ones.
//
// A structure is arranged with every block that it ever has, so one that keeps gaining and losing
// blocks would drift down the page.
import ./arrange { column_gap, line_gap, row_gap }
import ./layout { Rect }
import ./periods { Boundary }
import ./survey { Subject }

// Returns the number of rows that these blocks take. `rects` has a place for each subject.
pub fn height_of(rects: [Rect], blocks: [Int]) -> Int {
  blocks.map(index => rects[index].y + rects[index].height).max() else 0
}

// Gives the blocks new rows, if they take more than one column of the living ones would ever need.
// They have to be in order of birth.
pub fn close_up(edit rects: [Rect], subjects: [Subject], blocks: [Int]) {
  height = height_of(rects, blocks)
  if height <= tallest_column(subjects, blocks) { return }
  raised = highest_places(rects, subjects, blocks)
  if raised.any(rect => rect.y + rect.height >= height) { return }
  for at, index in blocks { rects[index] = raised[at] }
}

// Returns the most rows that the living blocks would take at any step, one above another. No
// arrangement is taller than that, unless it has a block that came after another was freed.
fn tallest_column(subjects: [Subject], blocks: [Int]) -> Int {
  // A step may allocate before it frees, so those that start come before those that end.
  lives = blocks.map(index => subjects[index].life)
  var rows = 0, most = 0
  for Boundary { index, edge } in periods.timeline(lives, first: :start) {
    height = subjects[blocks[index]].height + line_gap
    rows += if edge is :start { height } else { -height }
    most = max(most, rows)
  }

  most
}

// Each block keeps its columns, and goes as high as those that are alive at its birth allow.
fn highest_places(rects: [Rect], subjects: [Subject], blocks: [Int]) -> List<Rect> {
  var places = List<Rect>(), living = List<(Rect, Int)>()  // From the top down, with their ends.
  for index in blocks {
    life = subjects[index].life
    living.retain(((_, end)) => end > life.start)
    var place = Rect { ..rects[index], y: 0 }
    for (other, _) in living {
      if other.y >= place.y + place.height + row_gap { break }
      if shares_columns(place, other) { place.y = max(place.y, other.y + other.height + row_gap) }
    }

    living.insert(living.partition_point(((other, _)) => other.y <= place.y), (place, life.end))
    places.push(place)
  }

  places
}

fn shares_columns(a: Rect, b: Rect) -> Bool {
  a.x < b.x + b.width + column_gap and b.x < a.x + a.width + column_gap
}
