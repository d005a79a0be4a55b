// Finds a short and plain path for an arrow, by an A* search over tiles and directions.
part of wires

// Nobody can follow a line that's several screens tall, so the target is named instead.
const tallest_arrow = 200
const slack = 16  // How many rows a path may stray above or below its ends.

const level_cost = 2
const upright_cost = 3
const bend_cost = 7
const crossing_cost = 12
const planned_cost = 10  // An arrow here will have to move when the box comes.
const hugging_cost = 3
const side_entry_cost = 12  // From above, an arrow looks best at the middle of a box's top.
const off_center_cost = 3
const wrong_side_cost = 40

// A step of a path, into the tile at x and y.
data Move { x: Int, y: Int, direction: Direction }

// The least cost found for a move, and the direction of the move before it. It's left over from an
// earlier search unless `round` is this one. A search is mostly moving these and candidates around,
// so both are kept small.
type Arrival { round: Int = 0, cost: i32 = 0, previous: Direction? = none }

// The lowest rank goes first.
type Candidate { rank: Int, cost: i32, x: i32, y: i32, direction: Direction, is_last: Bool }

// Orders paths by the least that they can cost in all. If that ties, the one that has come further
// goes first, so a line turns as late as it can.
//
// It's one number because comparing pairs makes a search about a tenth slower. The total's weight
// is more than any cost, which is an i32, so the cost only ever settles a tie.
fn rank_of(total: Int, cost_so_far: Int) -> Int {
  total_weight = 1 << 32
  total * total_weight - cost_so_far
}

// `rest` is the least that a path can cost after this move.
fn Candidate.new(move: Move, cost: Int, rest: Int, is_last: Bool) -> Candidate {
  Candidate {
    rank: rank_of(cost + rest, cost),
    cost: i32(cost),
    x: i32(move.x),
    y: i32(move.y),
    direction: move.direction,
    is_last,
  }
}

fn Candidate.move(self) -> Move { Move { x: @x, y: @y, direction: @direction } }

// This is kept between searches, so that each one only touches what it explores.
type Search {
  width: Int,
  arrivals: List<Arrival>,
  queue: Heap<Candidate> = Heap(),
  round: Int = 0,
  top: Int = 0,
  bottom: Int = 0,
  right: Int = 0,
}

fn Search.new(width: Int, height: Int) -> Search {
  rows = min(height, tallest_arrow + 2 * slack + 1)
  Search { width, arrivals: List.filled(rows * width * Direction.all.size, Arrival {}) }
}

fn Search.arrival(self, move: Move) -> edit Arrival {
  @arrivals[((move.y - @top) * @width + move.x) * 4 + Int(move.direction)]
}

fn is_sooner(a: Candidate, b: Candidate) -> Bool { a.rank < b.rank }

fn Search.offer(edit self, previous: Direction?, candidate: Candidate) {
  round = @round
  edit arrival = @arrival(candidate.move())
  if arrival.round == round and arrival.cost <= candidate.cost { return }
  arrival = Arrival { round, cost: candidate.cost, previous }
  @queue.push(candidate, is_sooner)
}

fn Search.path_to(self, last: Move) -> List<Move> {
  var path: List<Move> = [last], move = last
  while @arrival(move).previous is some(direction) {
    move = Move { x: move.x - move.direction.dx, y: move.y - move.direction.dy, direction }
    path.push(move)
  }

  path.reverse()
  path
}

fn Terminal.is_whole_box(self) -> Bool { @y == @box.y }

// Returns the least that it can cost to get from a tile to one of the target's arrowheads.
fn Terminal.distance(self, x: Int, y: Int) -> Int {
  (left, right) = (@box.x - 1, @box.x + @box.width)
  if not @is_whole_box() {
    return min((x - left).abs(), (x - right).abs()) * level_cost + (y - @y).abs() * upright_cost
  }

  max(max(left - x, x - right), 0) * level_cost + max(@y - 1 - y, y - @y) * upright_cost
}

// Returns the way that an arrowhead in this tile would point, and what it costs to end there.
fn Terminal.entrance(self, source: Terminal, x: Int, y: Int) -> (Direction, Int)? {
  side_cost = if @is_whole_box() and source.y < @y - 2 { side_entry_cost } else { 0 }
  if y == @y and x == @box.x - 1 { return (:right, side_cost) }

  // A pointer needs its right side for its own arrow.
  if y == @y and x == @box.x + @box.width {
    return (:left, if @is_pointer { wrong_side_cost } else { side_cost })
  }

  if @is_whole_box() and y == @y - 1 and @box.x < x < @box.x + @box.width - 1 {
    return (:down, (x - @box.x - @box.width / 2).abs() * off_center_cost)
  }

  none
}

// The width only comes into it if the best path goes past that. A narrower search can settle ties
// another way, and so would move arrows that fit.
fn Wires.find_path(edit self, source: Terminal, target: Terminal) -> List<Move>? {
  if (source.y - target.y).abs() > tallest_arrow { return none }
  path = try @find_path_within(@width, source, target)
  if path.all(move => move.x < @max_width) { return path }
  @find_path_within(@max_width, source, target)
}

fn Wires.find_path_within(
  edit self,
  columns: Int,
  source: Terminal,
  target: Terminal,
) -> List<Move>? {
  @search.round += 1
  @search.right = columns
  @search.queue.clear()
  @search.top = max(min(source.y, target.y) - slack, 0)
  @search.bottom = min(max(source.y, target.y) + slack + 1, @height)
  @offer_starts(source, target)

  while @search.queue.pop(is_sooner) is some(best) {
    if best.cost > @search.arrival(best.move()).cost { continue }
    if best.is_last { return @search.path_to(best.move()) }
    here = @tile(best.x, best.y)
    may_turn = here.arms == 0 and here.ground is :open
    for direction in Direction.all {
      is_turn = direction != best.direction
      if is_turn and (not may_turn or direction.arm == best.direction.back_arm) { continue }
      move = Move { x: Int(best.x) + direction.dx, y: Int(best.y) + direction.dy, direction }

      (extra, is_last) = @price(move, source, target) else continue
      cost = Int(best.cost)
        + extra
        + (if direction.dy == 0 { level_cost } else { upright_cost })
        + Int(is_turn) * bend_cost
      @search.offer(best.direction, Candidate(move, cost, target.distance(move.x, move.y), is_last))
    }
  }

  none
}

// An arrow within one column of boxes, as from frame to frame or down to what a node owns, keeps to
// the left of it. That leaves the right for those that go on to other columns.
fn Wires.offer_starts(edit self, source: Terminal, target: Terminal) {
  is_in_column = 0 <= target.box.x - source.box.x <= indent
  starts = [
    (source.box.x + source.box.width, Direction.right, if is_in_column { bend_cost } else { 0 }),
    (source.box.x - 1, Direction.left, if is_in_column { 0 } else { bend_cost }),
  ]
  for (x, direction, cost) in starts {
    // A pointer to itself needs one side for its arrowhead.
    if not 0 <= x < @search.right
        or @tile(x, source.y).arms != 0
        or (direction is :left and target.entrance(source, x, source.y) is not none) {
      continue
    }

    move = Move { x, y: source.y, direction }
    @search.offer(none, Candidate(move, cost, target.distance(x, source.y), is_last: false))
  }
}

// Returns what a move costs beyond its length, and whether it ends the path, or none if it's
// barred.
fn Wires.price(self, move: Move, source: Terminal, target: Terminal) -> (Int, Bool)? {
  Move { x, y, direction } = move
  if not 0 <= x < @search.right or not @search.top <= y < @search.bottom { return none }
  if x == source.box.x + source.box.width and y == source.y { return none }  // Its own way out.
  tile = @tile(x, y)
  if target.entrance(source, x, y) is some((inward, cost)) and tile.arms == 0 {
    return if direction == inward { (cost, true) } else { none }
  }

  if tile.ground is not :open { return none }
  if tile.arms == 0 {
    is_over_box = y + 1 < @height and @tile(x, y + 1).ground is :solid
    is_under_box = y > 0 and @tile(x, y - 1).ground is :solid
    return (
      Int(tile.is_planned) * planned_cost + Int(is_over_box or is_under_box) * hugging_cost,
      false,
    )
  }

  if tile.arms.count_ones() != 2 or (tile.arms & direction.back_arm) != 0 { return none }
  if tile.across == @net_of(target) { return (0, true) }
  if (tile.arms & direction.arm) == 0 { (crossing_cost, false) } else { none }
}
