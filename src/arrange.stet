// Arranges the blocks of each structure: a list from left to right, a tree from the top down, and
// whatever else a block owns beside it or below it.
import ./periods { Period }
import ./structures { Structures }
import ./survey { Survey }
import ./types { TypeId }

// The space that some boxes take together, and the steps for which they need it.
pub data Extent { width: Int, height: Int, life: Period }

// Where a block is within one of the `structures`.
pub data Position { structure: Int, x: Int, y: Int, width: Int }

pub data Arranged { structures: List<Extent>, positions: List<Position?> }  // Frames have none.

// These gaps leave room for arrows.
pub const column_gap = 5
pub const row_gap = 2
pub const line_gap = 3
pub const indent = 4
const most_tracks = 10

// A block, along with all that's been arranged around it so far. `x` and `y` place that group
// within its anchor's, and the block's own box is `inset` columns into its top row.
type Group {
  extent: Extent,
  box_width: Int,
  room: Int,
  inset: Int = 0,
  anchor: Int? = none,
  x: Int = 0,
  y: Int = 0,
}

// Groups that use the same space at different times.
type Lane { members: List<Int>, width: Int, height: Int }

type Arranger { found: read Survey, shapes: read Structures, groups: List<Group> }

// `room` is the number of columns that a structure may take.
pub fn arrange(found: Survey, shapes: Structures, room: Int) -> Arranged {
  var arranger = Arranger { found, shapes, groups: lone_groups(found, room) }
  var roots = List<Int>()
  for index, subject in found.subjects {
    if subject.is_block() and shapes.members[index].parent is none { roots.push(index) }
  }

  order = arranger.preorder(roots, _ => true)
  for index in order { arranger.share_room(index) }
  for index in reverse order {
    arranger.arrange_children(index)
    if shapes.members[index].form is :list and not shapes.is_in_list(found, index) {
      arranger.arrange_list(index)
    }
  }

  var origins = List.filled(found.subjects.size, (0, 0, 0))
  var positions = List<Position?>.filled(found.subjects.size, none)
  for structure, root in roots { origins[root] = (structure, 0, 0) }
  for index in order {
    group = arranger.groups[index]
    (structure, left, top) = origins[group.anchor else index]
    origins[index] = (structure, left + group.x, top + group.y)
    positions[index] = Position {
      structure,
      x: left + group.x + group.inset,
      y: top + group.y,
      width: group.box_width,
    }
  }

  Arranged { structures: roots.map(root => arranger.groups[root].extent), positions }
}

// Blocks of one type and size get one width, so that they line up.
fn lone_groups(found: Survey, room: Int) -> List<Group> {
  var widths = Map<(TypeId, Int), Int>()
  for subject in found.subjects {
    edit width = widths.get_or_insert((subject.object.type_id, subject.object.size), 0)
    width = max(width, subject.width)
  }

  found.subjects.map(subject => {
    width = widths[(subject.object.type_id, subject.object.size)]
    Group {
      extent: Extent { width, height: subject.height, life: subject.life },
      box_width: width,
      room,
    }
  })
}

// Lists each block before its children, and a block's best supported child last. In a list, that
// puts a node that was there for a while between the two that it came between.
fn Arranger.preorder(self, roots: [Int], follows: fn(Int) -> Bool) -> List<Int> {
  var order = List<Int>(), pending = copy roots
  while pending.pop() is some(index) {
    order.push(index)
    pending.append(@shapes.members[index].children.filter(follows))
  }

  order
}

fn gap_beside(child_count: Int) -> Int { column_gap - 1 + min(child_count, most_tracks) }

// Leaves space for a block's children to go beside it, if that would still let a short list fit.
fn Arranger.share_room(edit self, index: Int) {
  member = @shapes.members[index]
  Group { room, box_width, .. } = @groups[index]
  beside = room - box_width - gap_beside(member.children.size)
  for child in member.children {
    goes_beside = member.form is :single and beside >= 2 * @groups[child].box_width + column_gap
    @groups[child].room = if goes_beside { beside } else { room }
  }
}

// Uses the first arrangement that fits. The last is no wider than its widest part.
fn Arranger.arrange_children(edit self, index: Int) {
  member = @shapes.members[index]
  children = member.children.filter(child => not @shapes.is_in_list(@found, child))
  if children.is_empty() { return }

  var lanes = List<Lane>()
  by_row = children.sorted_by(child => @shapes.members[child].row)
  for same_row in by_row.chunks_by(child => @shapes.members[child].row) {
    for members in share_lanes(same_row.map(child => @groups[child].extent.life)) {
      lanes.push(@lane_of(members.map(at => same_row[at])))
    }
  }

  Group { extent, room, .. } = @groups[index]
  widest = lanes.map(lane => lane.width).max() else 0
  beside = extent.width + gap_beside(lanes.size)
  if member.form is :tree and @spread_below(index, lanes) { return }
  if member.form is :single and beside + widest <= room {
    @stack_up(index, lanes, beside, 0)
  } else {
    @stack_up(
      index,
      lanes,
      if indent + widest <= room { indent } else { 0 },
      extent.height + row_gap,
    )
  }
}

fn Arranger.lane_of(self, take members: List<Int>) -> Lane {
  width = members.map(index => @groups[index].extent.width).max() else 0
  height = members.map(index => @groups[index].extent.height).max() else 0
  Lane { members, width, height }
}

// Moves a group into its anchor's, which grows to hold it.
fn Arranger.attach(edit self, anchor: Int, index: Int, x: Int, y: Int) {
  @groups[index] = Group { ..@groups[index], anchor, x, y }
  added = @groups[index].extent
  edit whole = @groups[anchor].extent
  whole.width = max(whole.width, x + added.width)
  whole.height = max(whole.height, y + added.height)
  whole.life = whole.life.hull(added.life)
}

fn Arranger.stack_up(edit self, index: Int, lanes: [Lane], x: Int, top: Int) {
  var y = top
  for lane in lanes {
    for child in lane.members { @attach(index, child, x, y) }
    y += lane.height + row_gap
  }
}

// Puts a tree's children side by side, with their parent centered above them. Returns false, and
// changes nothing, if that's too wide.
fn Arranger.spread_below(edit self, index: Int, lanes: [Lane]) -> Bool {
  var lefts = List<Int>(), centers = List<Int>(), right = -column_gap
  for lane in lanes {
    first = @groups[lane.members[0]]
    lefts.push(right + column_gap)
    centers.push(right + column_gap + first.inset + first.box_width / 2)
    right += column_gap + lane.width
  }

  Group { extent, room, .. } = @groups[index]
  var center = (centers[0] + centers[centers.size - 1]) / 2
  if lanes.size == 1 {
    // An only child stays on its own side.
    branches = @shapes.branches[@found.subjects[index].object.type_id]
    is_left = @shapes.members[lanes[0].members[0]].row <= branches[0].row
    center += (extent.width + column_gap) / 2 * (if is_left { 1 } else { -1 })
  }

  inset = center - extent.width / 2
  shift = max(-inset, 0)
  if shift + max(right, inset + extent.width) > room { return false }
  @groups[index].inset = shift + inset
  @groups[index].extent.width += shift + inset
  for at, lane in lanes {
    for child in lane.members {
      @attach(index, child, shift + lefts[at], extent.height + row_gap)
    }
  }

  true
}

// One line of a list. Its nodes are paired with their columns.
type Line { nodes: List<(Int, Int)>, extent: Extent }

// Runs a list from left to right, and wraps it like text.
fn Arranger.arrange_list(edit self, head: Int) {
  var lines = List<Line>(), x = 0, slot = @groups[head].extent
  room = @groups[head].room
  for node in @preorder([head], child => @shapes.is_in_list(@found, child)) {
    extent = @groups[node].extent

    // A node takes over the last one's place if they're never alive together.
    if node != head and slot.life.overlap(extent.life) > 0 {
      x += slot.width + column_gap
      slot = extent
    }

    if node == head or (x > 0 and x + extent.width > room) {
      lines.push(Line { nodes: [], extent })
      (x, slot) = (0, extent)
    }

    slot = cover(slot, extent)
    edit line = lines[lines.size - 1]
    line.nodes.push((node, x))
    line.extent = cover(line.extent, extent)
  }

  var y = 0
  for lane in share_lanes(lines.map(line => line.extent.life)) {
    var height = 0
    for at in lane {
      for (node, left) in lines[at].nodes {
        if node != head { @attach(head, node, left, y) }
      }

      height = max(height, lines[at].extent.height)
    }

    y += height + line_gap
  }
}

fn cover(a: Extent, b: Extent) -> Extent {
  Extent {
    width: max(a.width, b.width),
    height: max(a.height, b.height),
    life: a.life.hull(b.life),
  }
}

// Deals periods out to as few lanes as possible, so that none overlap in a lane. A lane lists its
// periods' indexes in order, and the lanes are in order of their first.
fn share_lanes(periods: [Period]) -> List<List<Int>> {
  var lanes = List<List<Int>>(), ends = Heap<(Int, Int)>()
  for index in List.filled_by(periods.size, i => i).sorted_by(i => periods[i].start) {
    var lane = lanes.size
    if ends.peek() is some((end, soonest)) and end <= periods[index].start {
      lane = soonest
      ends.pop((a, b) => a < b)
    } else {
      lanes.push([])
    }

    lanes[lane].push(index)
    ends.push((periods[index].end, lane), (a, b) => a < b)
  }

  for edit lane in lanes { lane.sort() }
  lanes.sort()
  lanes
}
