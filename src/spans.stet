// Hands out parts of a range of numbers, always the lowest that's long enough.

data Span { start: Int, end: Int }

// The free spans are in order, and no two of them touch.
pub type Spans { free: List<Span> }

pub fn Spans.new(start: Int, end: Int) -> Spans { Spans { free: [Span { start, end }] } }

// Returns the start of the part, or none if there's no room.
pub fn Spans.acquire(edit self, size: Int) -> Int? {
  require size > 0

  index = try @free.find_where(span => span.end - span.start >= size)
  start = @free[index].start
  @free[index].start += size
  if @free[index].start == @free[index].end { _ = @free.remove(index) }
  start
}

pub fn Spans.release(edit self, start: Int, size: Int) {
  var joined = Span { start, end: start + size }
  index = @free.partition_point(span => span.start < start)
  if index < @free.size and @free[index].start == joined.end {
    joined.end = @free.remove(index).end
  }

  if index > 0 and @free[index - 1].end == start {
    @free[index - 1].end = joined.end
  } else {
    @free.insert(index, joined)
  }
}

type Small = Int where 1 <= it <= 6
type Request = acquire(Small) | release(u8)

test "it agrees with a search of a plain row of flags" (requests: List<Request>) {
  var spans = Spans.new(0, 20), is_used = [false; 20], held = List<(Int, Int)>()
  for request in requests {
    match request {
      :acquire(size) => {
        starts = List.filled_by(21 - size, start => start)
        lowest = starts.find_where(start => not is_used[start..start + size].has(true))
        expect spans.acquire(size) == lowest
        start = lowest else continue
        is_used[start..start + size].fill(true)
        held.push((start, size))
      }
      :release(choice) => if not held.is_empty() {
        (start, size) = held.remove(Int(choice) % held.size)
        spans.release(start, size)
        is_used[start..start + size].fill(false)
      }
    }
  }
}
