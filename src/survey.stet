// Runs an example without drawing it, to learn each box's type, size, life and links. A box can't
// move, so its place has to suit the list or tree that it will join later.
import ./block_types { BlockTypes }
import ./box_text
import ./labels
import ./machine { Machine }
import ./memory { Memory }
import ./objects { Object, ObjectId }
import ./periods { Period }
import ./program { Program }
import ./scene { Scene, Spot, Update }
import ./view { Gauge, Need, View }

// A frame or a block. Subjects refer to each other by their index in the survey.
pub data Subject {
  id: ObjectId,
  object: Object,
  width: Int,
  height: Int,
  row_count: Int,  // Before any folding.
  life: Period,
  caller: Int?,  // The frame above this one, if this is a frame.
}

// How well a step shows the heap's structures: the number of blocks, and then minus the number of
// frames, since a structure is at rest when the function that changes it has returned.
pub type Fullness = (Int, Int)

// A pointer from one block to another. It lasted for `steps_full` steps at its greatest `fullness`.
pub data Link { from: Int, row: Int, to: Int, life: Period, fullness: Fullness, steps_full: Int }

pub data Survey {
  block_types: BlockTypes,
  subjects: List<Subject> = [],  // In order of birth.
  links: List<Link> = [],        // If the same link is made many times, only the fullest is kept.
  most_to_stack: Int = 0,        // The most arrows from frames to frames at one time.
  most_to_heap: Int = 0,         // The same, from frames to blocks.
  view: View = :plain,           // What the subjects' sizes were measured for.
}

type Arrow { to: Int, start: Int }
type Census { step: Int, fullness: Fullness }

type Surveyor {
  found: Survey,
  indexes: Map<ObjectId, Int> = Map(),
  link_indexes: Map<(Int, Int, Int), Int> = Map(),
  arrows: Map<(Int, Int), Arrow> = Map(),  // By subject and row.
  frames: List<Int> = [],
  blocks: Int = 0,
  to_stack: Int = 0,
  to_heap: Int = 0,
  peaks: List<Census> = [],  // The steps that no later step has been fuller than.
}

pub fn survey(example: Program, max_steps: Int, is_folded: Bool = false) -> Survey {
  var surveyor = Surveyor {
    found: Survey { block_types: block_types.rehearse(example, max_steps) },
  }

  var machine = Machine.new(example, surveyor.found.block_types), scene = Scene.new()
  var gauge = Gauge.new(is_folded)
  while not machine.is_finished(example) and machine.step_count < max_steps {
    step = machine.step(example)
    update = scene.update(example, machine.memory, step)
    surveyor.follow(example, machine.memory, scene, update, step.number)
    gauge.measure(scene, update, need => surveyor.enlarge(need))
  }

  for id, _ in scene.cards { surveyor.close(id, machine.step_count + 1) }
  surveyor.found.view = gauge.into_view()
  take surveyor.found
}

fn Surveyor.follow(
  edit self,
  example: Program,
  memory: Memory,
  scene: Scene,
  update: Update,
  step: Int,
) {
  for id in update.closed { @close(id, step) }
  for id in update.opened {
    @open(example, id, memory.objects.get(id), scene.cards[id], step)
  }

  for spot in update.changed { @change(scene, spot, step) }

  @found.most_to_stack = max(@found.most_to_stack, @to_stack)
  @found.most_to_heap = max(@found.most_to_heap, @to_heap)
  fullness = (@blocks, -@frames.size)
  while @peaks.last() is some(last) and last.fullness < fullness { _ = @peaks.pop() }
  @peaks.push(Census { step, fullness })
}

fn Surveyor.enlarge(edit self, need: Need) {
  edit subject = @found.subjects[@indexes[need.card]]
  subject.width = max(subject.width, need.width)
  subject.height += need.added_lines
}

pub fn Subject.is_block(self) -> Bool { @object.role is :block(_) }

fn Surveyor.open(
  edit self,
  example: Program,
  id: ObjectId,
  object: Object,
  card: scene.Card,
  step: Int,
) {
  width = box_text.title_width(labels.title(example, object))
  index = @found.subjects.size
  caller = if object.role is :frame(_) { @frames.last() } else { none }
  life = Period { start: step, end: step }
  @found.subjects.push(Subject {
    id,
    object,
    width,
    height: box_text.borders,
    row_count: card.rows.size,
    life,
    caller,
  })

  @indexes[id] = index
  if object.role is :frame(_) { @frames.push(index) } else { @blocks += 1 }
}

fn Surveyor.close(edit self, id: ObjectId, step: Int) {
  index = @indexes.swap_remove(id) else panic("a card is opened before it's closed")
  @found.subjects[index].life.end = step
  for row in 0..@found.subjects[index].row_count { @end_arrow(index, row, step) }
  if @found.subjects[index].is_block() { @blocks -= 1 } else { _ = @frames.pop() }
}

fn Surveyor.change(edit self, scene: Scene, spot: Spot, step: Int) {
  index = @indexes[spot.card]
  row = scene.row(spot)
  @end_arrow(index, spot.row, step)
  if row.reading is :arrow(_, _, target) {
    to = @indexes[target.card]
    @arrows[(index, spot.row)] = Arrow { to, start: step }
    @count_arrow(index, to, 1)
  }
}

fn Surveyor.count_arrow(edit self, from: Int, to: Int, change: Int) {
  if @found.subjects[from].is_block() { return }
  if @found.subjects[to].is_block() { @to_heap += change } else { @to_stack += change }
}

fn Surveyor.end_arrow(edit self, from: Int, row: Int, step: Int) {
  Arrow { to, start } = @arrows.swap_remove((from, row)) else return
  @count_arrow(from, to, -1)
  if not @found.subjects[from].is_block() or not @found.subjects[to].is_block() { return }

  first = @peaks.partition_point(peak => peak.step < start)
  fullness = @peaks[first].fullness
  steps_full = @peaks.partition_point(peak => peak.fullness >= fullness) - first
  link = Link { from, row, to, life: Period { start, end: step }, fullness, steps_full }
  index = @link_indexes.get_or_insert((from, row, to), @found.links.size)
  if index == @found.links.size {
    @found.links.push(link)
  } else if (fullness, steps_full)
      > (@found.links[index].fullness, @found.links[index].steps_full) {
    @found.links[index] = link
  }
}
