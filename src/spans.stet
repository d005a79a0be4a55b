// Hands out parts of a range of numbers, always the lowest that's long enough.

data Span { start: Int, end: Int }

// The free spans are in order, and no two of them touch.
pub type Spans { free: List<Span> }

pub fn Spans.new(start: Int, end: Int) -> Spans { Spans { free: [Span { start, end }] } }

// Returns the start of the part, or none if there's no room.
pub fn Spans.acquire(edit self, size: Int) -> Int? {
  require size > 0

  index = try @free.find_where(span => span.end - span.start >= size)
  start = @free[index].start
  @free[index].start += size
  if @free[index].start == @free[index].end { _ = @free.remove(index) }
  start
}

pub fn Spans.release(edit self, start: Int, size: Int) {
  var joined = Span { start, end: start + size }
  index = @free.partition_point(span => span.start < start)
  if index < @free.size and @free[index].start == joined.end {
    joined.end = @free.remove(index).end
  }

  if index > 0 and @free[index - 1].end == start {
    @free[index - 1].end = joined.end
  } else {
    @free.insert(index, joined)
  }
}
