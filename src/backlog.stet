// The arrows that have yet to be drawn or erased. Finding a path is slow, and folding can move the
// same arrows at step after step, so that work waits until it's needed. By then, much of it isn't.
//
// A path depends on the arrows that are there when it's found. So the work keeps its order, and an
// arrow is only dropped if it would be erased before any other is drawn. That changes no picture.
import ./scene { Spot }
import ./wires { Terminal }

// An arrow to draw, once those in `erased` have gone.
pub data Job { erased: Set<Spot>, spot: Spot, from: Terminal, to: Terminal }

pub type Backlog {
  pub readonly jobs: List<Job> = [],
  erased: Set<Spot> = Set(),    // These go after the last job.
  pointers: Set<Spot> = Set(),  // The rows that have asked for an arrow, and still want it.
}

pub fn Backlog.new() -> Backlog { Backlog {} }

pub fn Backlog.draw(edit self, spot: Spot, from: Terminal, to: Terminal) {
  @pointers.add(spot)
  @jobs.push(Job { erased: replace(edit @erased, Set()), spot, from, to })
}

// Does nothing if the row has no arrow.
pub fn Backlog.erase(edit self, spot: Spot) {
  claim every job in @jobs {
    any earlier in old @jobs { earlier.spot == job.spot }
  }

  if not @pointers.swap_remove(spot) { return }
  @erased.add(spot)
  while @jobs.last() is some(last) and @erased.swap_remove(last.spot) {
    var dropped = @jobs.remove(@jobs.size - 1)
    if dropped.erased.size > @erased.size { swap(edit dropped.erased, edit @erased) }  // For speed.
    @erased.add_all(dropped.erased)
  }
}

// Hands over the jobs, and the arrows to erase after them.
pub fn Backlog.clear(edit self) -> (List<Job>, Set<Spot>) {
  (replace(edit @jobs, []), replace(edit @erased, Set()))
}
