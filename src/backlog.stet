// The arrows that have yet to be drawn or erased. Finding a path is slow, and folding can move the
// same arrows at step after step, so that work waits until it's needed. By then, much of it isn't.
//
// A path depends on the arrows that are there when it's found. So the work keeps its order, and an
// arrow is only dropped if it would be erased before any other is drawn. That changes no picture.
import ./drawing { Drawing }
import ./layout { Rect }
import ./objects { ObjectId }
import ./scene { Spot }
import ./wires { Terminal }

// This only bounds the memory that's used. It's more than all the pointers that the machine can
// hold.
const most_jobs = 50_000

// An arrow to draw, once those in `erased` have gone.
type Job { erased: Set<Spot>, spot: Spot, from: Terminal, to: Terminal }

pub type Backlog {
  drawing: Drawing,  // This lags behind, so it's private, and only `catch_up` gives it out.
  jobs: List<Job> = [],
  erased: Set<Spot> = Set(),    // These go after the last job.
  pointers: Set<Spot> = Set(),  // The rows that have asked for an arrow, and still want it.
}

pub spec fn Backlog.boxes(self) -> Map<ObjectId, Rect> { @drawing.canvas.boxes }

// The row's arrow is drawn, or is waiting to be.
pub spec fn Backlog.has_arrow(self, spot: Spot) -> Bool {
  @drawing.has_arrow(spot) or any job in @jobs { job.spot == spot }
}

pub spec fn Backlog.has_no_new_arrow(self, earlier: Backlog) -> Bool {
  every spot: Spot {
    if @has_arrow(spot) { earlier.has_arrow(spot) }
  }
}

pub fn Backlog.new(take drawing: Drawing) -> Backlog { Backlog { drawing } }

// Counts the searches for paths that have been made so far.
pub fn Backlog.search_count(self) -> Int { @drawing.search_count() }

pub fn Backlog.draw(edit self, spot: Spot, from: Terminal, to: Terminal) {
  @pointers.add(spot)
  @jobs.push(Job { erased: replace(edit @erased, Set()), spot, from, to })
}

// Does nothing if the row has no arrow.
pub fn Backlog.erase(edit self, spot: Spot) {
  claim every job in @jobs {
    any earlier in old @jobs { earlier.spot == job.spot }
  }

  if not @pointers.swap_remove(spot) { return }
  @erased.add(spot)
  while @jobs.last() is some(last) and @erased.swap_remove(last.spot) {
    var dropped = @jobs.remove(@jobs.size - 1)
    if dropped.erased.size > @erased.size { swap(edit dropped.erased, edit @erased) }  // For speed.
    @erased.add_all(dropped.erased)
  }
}

// Does the work that's waiting, and returns the drawing, which is then up to date.
pub fn Backlog.catch_up(edit self) -> edit Drawing {
  if not @jobs.is_empty() or not @erased.is_empty() { @work() }
  @drawing
}

pub fn Backlog.catch_up_if_full(edit self) {
  if @jobs.size > most_jobs { @work() }
}

fn Backlog.work(edit self) {
  claim @has_no_new_arrow(old self) and identical(@boxes(), (old self).boxes())

  for job in replace(edit @jobs, []) {
    for spot in job.erased { @drawing.disconnect(spot) }
    @drawing.connect(job.spot, job.from, job.to)
  }

  for spot in replace(edit @erased, Set()) { @drawing.disconnect(spot) }
}
