// Gives every box of a run its one place: frames in a column on the left, and each of the heap's
// structures in a band of rows on the right. Boxes only share space if their lives don't overlap.
import ./arrange { Arranged, Extent }
import ./objects { ObjectId }
import ./packing
import ./periods
import ./spans { Spans }
import ./structures { Structures }
import ./survey { Subject, Survey }

pub data Rect { x: Int, y: Int, width: Int, height: Int }

pub data Plan {
  places: Map<ObjectId, Rect>,
  stack_x: Int,
  heap_x: Int,
  width: Int,  // These include the space around the boxes that arrows may use.
  height: Int,
  max_width: Int? = none,  // Nothing may be drawn past this. It's none if the boxes can't fit.
}

const least_gap = 4     // Between the stack and the heap.
const turning_room = 2  // An arrow needs this many columns to leave a box and come back.
const edge = 3          // The space for arrows above, below and to the right of the heap.
const band_gap = 2

// `width` is the number of columns to fit in. The picture only goes past it if the widest frame and
// block can't stand side by side there.
pub fn plan(found: Survey, shapes: Structures, width: Int) -> Plan {
  frame_width = widest(found, of_blocks: false) else 0
  spare =
    width - frame_width - (widest(found, of_blocks: true).map(block => least_gap + block) else 0)
  (stack_x, gutter) = choose_gutters(found, width, spare)
  heap_x = stack_x + frame_width + least_gap + gutter

  var rects = List<Rect>()
  arranged = arrange.arrange(found, shapes, width - heap_x - edge)
  for index, subject in found.subjects {
    height = subject.height
    if arranged.positions[index] is some(position) {
      rects.push(Rect { x: heap_x + position.x, y: position.y, width: position.width, height })
    } else {
      y = if subject.caller is some(caller) { rects[caller].y + rects[caller].height } else { 0 }
      rects.push(Rect { x: stack_x, y, width: frame_width, height })
    }
  }

  choose_rows(edit rects, found.subjects, arranged)
  var places = Map<ObjectId, Rect>(), right = heap_x, bottom = 0
  for index, rect in rects {
    places[found.subjects[index].id] = rect
    right = max(right, rect.x + rect.width)
    bottom = max(bottom, rect.y + rect.height)
  }

  max_width = if spare >= 0 { width } else { none }
  Plan { places, stack_x, heap_x, width: right + edge, height: bottom + edge, max_width }
}

fn widest(found: Survey, of_blocks: Bool) -> Int? {
  found.subjects
    .filter_map(subject => if subject.is_block() == of_blocks { subject.width } else { none })
    .max()
}

// Returns the columns for arrows to the left of the stack, and the extra ones to its right. There's
// one for each arrow, up to a share of the width. If the boxes fit but that much doesn't, the two
// gutters share what's spare.
fn choose_gutters(found: Survey, width: Int, spare: Int) -> (Int, Int) {
  left = if found.most_to_stack == 0 {
    0
  } else {
    turning_room + min(found.most_to_stack, width / 10)
  }

  right = min(found.most_to_heap, width / 8)
  if not 0 <= spare < left + right { return (left, right) }
  if left == 0 or spare < turning_room { return (0, min(right, spare)) }
  narrowed = max(spare * left / (left + right), turning_room)
  (narrowed, min(right, spare - narrowed))
}

// Moves each block from its row in its structure to its row in the picture. Both a structure and
// the whole heap are closed up, since a band is kept for as long as any of its blocks lives.
fn choose_rows(edit rects: [Rect], subjects: [Subject], arranged: Arranged) {
  var members = List.filled(arranged.structures.size, List<Int>()), blocks = List<Int>()
  for index, position in arranged.positions {
    members[position?.structure else continue].push(index)
    blocks.push(index)
  }

  var extents = List<Extent>()
  for structure, extent in arranged.structures {
    packing.close_up(edit rects, subjects, members[structure])
    extents.push(Extent { ..extent, height: packing.height_of(rects, members[structure]) })
  }

  for structure, top in choose_bands(extents) {
    for index in members[structure] { rects[index].y += top }
  }

  packing.close_up(edit rects, subjects, blocks)
  for index in blocks { rects[index].y += edge }
}

// Returns each structure's top row. The highest band that's free for its whole life is used.
fn choose_bands(extents: [Extent]) -> List<Int> {
  // A band that's given up in a step can be taken in that same step.
  lives = extents.map(extent => extent.life)
  var rows = Spans.new(0, Int.max_value()), tops = List.filled(extents.size, 0)
  for boundary in periods.timeline(lives, first: :end) {
    height = extents[boundary.index].height + band_gap
    match boundary.edge {
      :start => tops[boundary.index] = rows.acquire(height) else panic("the rows never run out")
      :end => rows.release(tops[boundary.index], height)
    }
  }

  tops
}
