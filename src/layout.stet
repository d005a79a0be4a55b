// Gives every box of a run its one place: frames in a column on the left, and each of the heap's
// structures in a band of rows on the right. Boxes only share space if their lives don't overlap.
import ./arrange { Arranged, Extent }
import ./objects { ObjectId }
import ./packing
import ./spans { Spans }
import ./structures { Structures }
import ./survey { Subject, Survey }

pub data Rect { x: Int, y: Int, width: Int, height: Int }

pub data Plan {
  places: Map<ObjectId, Rect>,
  stack_x: Int,
  heap_x: Int,
  width: Int,  // These include the space around the boxes that arrows may use.
  height: Int,
}

const edge = 3  // The space for arrows above, below and to the right of the heap.
const band_gap = 2

// `width` is the number of columns to aim for. Only a box that's too wide by itself goes past it.
pub fn plan(found: Survey, shapes: Structures, width: Int) -> Plan {
  // The gutters beside the stack have a column for each arrow, up to a share of the width.
  stack_x = if found.most_to_stack == 0 { 0 } else { 2 + min(found.most_to_stack, width / 10) }
  frame_width = found.subjects
      .filter_map(subject => if subject.is_block() { none } else { subject.width })
      .max()
    else 0
  heap_x = stack_x + frame_width + 4 + min(found.most_to_heap, width / 8)

  var rects = List<Rect>()
  arranged = arrange.arrange(found, shapes, width - heap_x - edge)
  for index, subject in found.subjects {
    height = subject.height
    if arranged.positions[index] is some(position) {
      rects.push(Rect { x: heap_x + position.x, y: position.y, width: position.width, height })
    } else {
      y = if subject.caller is some(caller) { rects[caller].y + rects[caller].height } else { 0 }
      rects.push(Rect { x: stack_x, y, width: frame_width, height })
    }
  }

  choose_rows(edit rects, found.subjects, arranged)
  var places = Map<ObjectId, Rect>(), right = heap_x, bottom = 0
  for index, rect in rects {
    places[found.subjects[index].id] = rect
    right = max(right, rect.x + rect.width)
    bottom = max(bottom, rect.y + rect.height)
  }

  Plan { places, stack_x, heap_x, width: right + edge, height: bottom + edge }
}

// Moves each block from its row in its structure to its row in the picture. Both a structure and
// the whole heap are closed up, since a band is kept for as long as any of its blocks lives.
fn choose_rows(edit rects: [Rect], subjects: [Subject], arranged: Arranged) {
  var members = List.filled(arranged.structures.size, List<Int>()), blocks = List<Int>()
  for index, position in arranged.positions {
    members[position?.structure else continue].push(index)
    blocks.push(index)
  }

  var extents = List<Extent>()
  for structure, extent in arranged.structures {
    packing.close_up(edit rects, subjects, members[structure])
    extents.push(Extent { ..extent, height: packing.height_of(rects, members[structure]) })
  }

  for structure, top in choose_bands(extents) {
    for index in members[structure] { rects[index].y += top }
  }

  packing.close_up(edit rects, subjects, blocks)
  for index in blocks { rects[index].y += edge }
}

// Returns each structure's top row. The highest band that's free for its whole life is used.
fn choose_bands(extents: [Extent]) -> List<Int> {
  // At each step, those that end come before those that start.
  var changes = List<(Int, Bool, Int)>()
  for index, extent in extents {
    changes.push((extent.life.start, true, index))
    changes.push((extent.life.end, false, index))
  }

  changes.sort()
  var rows = Spans.new(0, Int.max_value()), tops = List.filled(extents.size, 0)
  for (_, is_start, index) in changes {
    height = extents[index].height + band_gap
    if is_start {
      tops[index] = rows.acquire(height) else panic("the rows never run out")
    } else {
      rows.release(tops[index], height)
    }
  }

  tops
}
