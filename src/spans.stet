// Hands out parts of a range of numbers, always the lowest that's long enough.

data Span { start: Int, end: Int }

pub type Spans { free: List<Span> }
  // The free spans are in order, and no two of them touch.
  claim every span in @free { span.start < span.end }
  claim every j in 0..@free.size {
    every i in 0..j { @free[i].end < @free[j].start }
  }

// None of the numbers from `start` up to `end` is free.
pub spec fn Spans.is_taken(self, start: Int, end: Int) -> Bool {
  every span in @free { span.end <= start or end <= span.start }
}

pub spec fn Spans.has_room(self, size: Int) -> Bool {
  any span in @free { span.end - span.start >= size }
}

pub fn Spans.new(start: Int, end: Int) -> Spans {
  require start < end
  claim every from: Int {
    every to: Int { result.is_taken(from, to) == (to <= start or end <= from) }
  }

  Spans { free: [Span { start, end }] }
}

// Returns the start of the part, or none if there's no room.
pub fn Spans.acquire(edit self, size: Int) -> Int? {
  require size > 0
  claim (result is not none) == (old self).has_room(size)
  claim if result is some(start) { @is_taken(start, start + size) }

  // What was taken stays taken, and the new part has none of it.
  claim every from: Int {
    every to: Int {
      if (old self).is_taken(from, to) {
        @is_taken(from, to) and if result is some(start) { to <= start or start + size <= from }
      }
    }
  }

  index = try @free.find_where(span => span.end - span.start >= size)
  start = @free[index].start
  @free[index].start += size
  if @free[index].start == @free[index].end { _ = @free.remove(index) }
  start
}

// Gives back a part that was taken.
pub fn Spans.release(edit self, start: Int, size: Int) {
  require size > 0
  claim not @is_taken(start, start + size)

  // Nothing else becomes free.
  claim every from: Int {
    every to: Int {
      if from < to and (old self).is_taken(from, to) and (to <= start or start + size <= from) {
        @is_taken(from, to)
      }
    }
  }

  var joined = Span { start, end: start + size }
  index = @free.partition_point(span => span.start < start)
  if (index > 0 and @free[index - 1].end > start)
      or (index < @free.size and @free[index].start < joined.end) {
    panic("a part is only released once")
  }

  if index < @free.size and @free[index].start == joined.end {
    joined.end = @free.remove(index).end
  }

  if index > 0 and @free[index - 1].end == start {
    @free[index - 1].end = joined.end
  } else {
    @free.insert(index, joined)
  }
}
