// Keeps the picture up to date, by drawing again only the boxes, rows and arrows that a step
// changed. A step only notes which those are, and they're drawn when they're needed.
part diagram_proof

import ./backlog { Backlog, Job }
import ./box_text
import ./canvas { Canvas }
import ./labels
import ./layout { Plan, Rect }
import ./marks { Marks }
import ./objects { ObjectId }
import ./scene { Card, Spot, Update }
import ./sources { Sources }
import ./stale { Stale }
import ./wires { Terminal, Wire, Wires }

// A link that's longer than this has to wind anyway, and takes the paths that are left.
const neighbor_distance = 50

// This only bounds the memory that's used. It's more than all the pointers that the machine can
// hold.
const longest_backlog = 50_000

pub type Diagram {
  plan: Plan,
  canvas: Canvas,
  wires: Wires,
  arrows: Map<Spot, Wire> = Map(),
  nets: Map<u32, Set<Spot>> = Map(),
  backlog: Backlog = Backlog.new(),  // The wires, arrows and nets lag behind by this.
  marks: Marks = Marks {},
  stale: Stale = Stale {},
  // The pointers that have a sign in place of an arrow in the last picture, which a note has to
  // explain.
  pub readonly flagged: Set<Spot> = Set(),
}
  // A box is only ever drawn at its place in the plan, and no step changes that.
  claim every card, box in @canvas.boxes { @plan.places.get(card) == box }
  claim every method { identical(@plan, old @plan) }

pub fn Diagram.new(take plan: Plan) -> Diagram {
  Diagram { canvas: Canvas.new(plan.width, plan.height), wires: Wires.new(plan), plan }
}

// Tests use this to see how much work has been done.
pub fn Diagram.search_count(self) -> Int { @wires.search_count() }

pub fn Diagram.text(edit self, sources: Sources) -> Text {
  // No picture is read before its stale rows are drawn.
  claim before Canvas.text(_) { Diagram.draw_stale returned _ }

  @catch_up()
  @draw_stale(sources)

  // With no blocks, the heap's column may be past the edge.
  heap_x = if @plan.max_width is some(width) {
    min(@plan.heap_x, width - "HEAP".size)
  } else {
    @plan.heap_x
  }

  heading = "{" ".repeat(@plan.stack_x)}STACK ".pad_end(heap_x)
  "{heading}HEAP\n{@canvas.text()}"
}

pub fn Diagram.apply(edit self, sources: Sources, update: Update) {
  // The boxes in the picture are those that have been opened and not closed.
  claim @has_boxes_after(old self, update.opened, update.closed)

  // A step may never be shown, so it draws no row yet.
  claim Diagram.draw_row never called

  // A row is only to be drawn again if it or its box has changed, it has a mark to lose, or its
  // arrow may have to make way for a new box or a new arrow.
  claim every spot in @stale.rows {
    (old @stale.rows).has(spot)
      or update.changed.has(spot)
      or update.opened.has(spot.card)
      or update.lost.has(spot.card)
      or (old @marks.changed_rows).has(spot)
      or (old self).may_move(sources.cards, update, spot)
  }

  claim every card in @stale.borders {
    (old @stale.borders).has(card)
      or update.opened.has(card)
      or update.lost.has(card)
      or (old @marks.new_boxes).has(card)
  }

  // Every row that has changed or has a mark to lose is to be drawn, for as long as its box is
  // there.
  claim every spot: Spot {
    if not update.closed.has(spot.card)
        and (update.changed.has(spot)
          or (old @marks.changed_rows).has(spot)
          or (old @stale.rows).has(spot)) {
      @stale.rows.has(spot)
    }
  }

  // The marks are on just the rows that changed, except in a new box or by moving.
  claim every spot: Spot {
    @marks.changed_rows.has(spot)
      == (update.changed.has(spot)
        and not update.opened.has(spot.card)
        and not update.moved.has(spot))
  }

  claim every card: ObjectId { @marks.new_boxes.has(card) == update.opened.has(card) }

  faded = replace(edit @marks, Marks.of(update))
  @stale.follow(@plan, sources.cards, update, faded)
  pointers = @clear_the_way(sources, update)
  @connect_all(sources, pointers)
  @stale.rows.add_all(pointers)
}

fn Diagram.draw_stale(edit self, sources: Sources) {
  // Just the stale rows are drawn, and only stale borders.
  claim before Diagram.draw_row(_, _, spot) { (old @stale.rows).has(spot) }
  claim before Diagram.draw_borders(_, _, card) { (old @stale.borders).has(card) }
  claim every spot in old @stale.rows {
    any Diagram.draw_row(_, _, drawn) returned _ { drawn == spot }
  }

  claim @stale.rows.is_empty() and @stale.borders.is_empty()

  @flagged.retain(spot => sources.cards.has(spot.card))
  for card in replace(edit @stale.borders, Set()) { @draw_borders(sources, card) }
  for spot in replace(edit @stale.rows, Set()) { @draw_row(sources, spot) }
}

// Removes and adds boxes, and erases the arrows that are out of date or in the way. Returns the
// rows that may need an arrow.
fn Diagram.clear_the_way(edit self, sources: Sources, update: Update) -> Set<Spot> {
  claim identical(@marks, old @marks) and identical(@stale, old @stale)
  claim @has_boxes_after(old self, update.opened, update.closed)
  claim every spot in update.changed {
    if shows_arrow(sources.cards, spot) { result.has(spot) }
  }

  claim every spot in result {
    update.changed.has(spot) or (old self).may_move(sources.cards, update, spot)
  }

  renewed = update.changed.filter(spot => sources.row(spot).reading is :arrow(_, _, _))
  var pointers = Set.of(renewed)
  for spot in update.changed {
    invariant @has_no_new_arrow(old self)

    @backlog.erase(spot)
  }

  for at, card in update.closed {
    invariant @has_no_new_arrow(old self) and @has_boxes_after(old self, [], update.closed[..at])

    @erase_box(card)
  }

  for card in update.opened {
    // Any row that's added had an arrow before the step.
    invariant @has_no_new_arrow(old self)
    invariant every spot in pointers {
      update.changed.has(spot) or (old self).may_move(sources.cards, update, spot)
    }

    pointers.add_all(@make_way(card))
    @canvas.add_box(card, @plan.places[card])
  }

  for spot in renewed {
    invariant @has_no_new_arrow(old self)

    // The same goes for these.
    invariant every other in pointers {
      update.changed.has(other) or (old self).may_move(sources.cards, update, other)
    }

    pointers.add_all(@claim_right_of_way(sources, spot))
  }

  pointers
}

fn Diagram.connect_all(edit self, sources: Sources, pointers: Set<Spot>) {
  claim identical(@marks, old @marks) and identical(@stale, old @stale)
  claim identical(@canvas.boxes, old @canvas.boxes)

  for spot in pointers.keys().sorted_by(spot => @precedence(sources, spot)) {
    if @ends(sources, spot) is some((from, to)) { @backlog.draw(spot, from, to) }
  }

  if @backlog.jobs.size > longest_backlog { @catch_up() }
}

fn Diagram.erase_box(edit self, card: ObjectId) {
  claim @has_no_new_arrow(old self)
  claim every other: ObjectId {
    @canvas.boxes.has(other) == (other != card and (old @canvas.boxes).has(other))
  }

  box = @plan.places[card]
  for row in 0..box_text.row_count(box) { @backlog.erase(Spot { card, row }) }
  @catch_up()
  @wires.vacate(box)
  @canvas.remove_box(card)
}

// Erases the arrows that cross a new box's place, and returns their pointers.
fn Diagram.make_way(edit self, card: ObjectId) -> Set<Spot> {
  claim @has_no_new_arrow(old self)
    and every spot in result { has_arrow(old @nets, old @backlog.jobs, spot) }

  @catch_up()
  var displaced = Set<Spot>()
  for net in @wires.occupy(@plan.places[card]) { displaced.add_all(@nets[net]) }
  for spot in displaced { @backlog.erase(spot) }
  @catch_up()
  displaced
}

// The links that make a structure have the first choice of paths, shortest first, and those from
// the stack go around them.
fn Diagram.precedence(self, sources: Sources, spot: Spot) -> (Bool, Int) {
  (from, to) = @ends(sources, spot) else return (false, 0)
  (from.box.x < @plan.heap_x, (from.box.x - to.box.x).abs() + 2 * (from.y - to.y).abs())
}

// Erases the lesser arrows that are in the way of a new link between neighbors, and returns their
// pointers.
fn Diagram.claim_right_of_way(edit self, sources: Sources, spot: Spot) -> Set<Spot> {
  claim @has_no_new_arrow(old self)
  claim every other in result {
    has_arrow(old @nets, old @backlog.jobs, other) and shows_arrow(sources.cards, spot)
  }

  var displaced = Set<Spot>()
  (from, to) = @ends(sources, spot) else return displaced
  precedence = @precedence(sources, spot)
  if precedence > (false, neighbor_distance) { return displaced }

  @catch_up()
  for net in @wires.rivals(from, to) {
    members = @nets.get(net) else continue
    displaced.extend(members.filter(other => @precedence(sources, other) > precedence).keys())
  }

  for other in displaced { @backlog.erase(other) }
  displaced
}

// Works through the backlog. This has to come before any look at the wires, or any change to a box.
fn Diagram.catch_up(edit self) {
  claim @has_no_new_arrow(old self) and identical(@canvas.boxes, old @canvas.boxes)

  (jobs, erased) = @backlog.clear()
  for job in jobs {
    for spot in job.erased { @disconnect(spot) }
    @connect(job)
  }

  for spot in erased { @disconnect(spot) }
}

fn Diagram.disconnect(edit self, spot: Spot) {
  claim only_shrank(@nets, old @nets) and identical(@canvas.boxes, old @canvas.boxes)

  wire = @arrows.swap_remove(spot) else return
  @wires.erase(edit @canvas, wire)
  _ = @nets[wire.net].swap_remove(spot)
  if @nets[wire.net].is_empty() { _ = @nets.swap_remove(wire.net) }
}

fn Diagram.connect(edit self, job: Job) {
  claim identical(@canvas.boxes, old @canvas.boxes)
  claim every spot: Spot {
    if is_in_a_net(@nets, spot) { is_in_a_net(old @nets, spot) or spot == job.spot }
  }

  wire = @wires.connect(edit @canvas, job.from, job.to) else return
  @arrows[job.spot] = wire
  @nets.get_or_insert(wire.net, Set()).add(job.spot)
}

// Returns where a row's arrow starts and ends, if it has one.
fn Diagram.ends(self, sources: Sources, spot: Spot) -> (Terminal, Terminal)? {
  :arrow(_, _, target) = sources.row(spot).reading else return none
  (@terminal(sources, spot.card, spot.row), @terminal(sources, target.card, target.row))
}

fn Diagram.terminal(self, sources: Sources, card: ObjectId, which: Int?) -> Terminal {
  box = @plan.places[card]
  row = which else return Terminal { box, y: box.y }
  type_id = sources.row(Spot { card, row }).cell.type_id
  Terminal {
    box,
    y: box.y + 1 + row,
    is_pointer: sources.example.types.pointee(type_id) is not none,
  }
}

fn Diagram.draw_borders(edit self, sources: Sources, card: ObjectId) {
  Rect { width, height, .. } = @plan.places[card]
  object = sources.objects.get(card)
  is_lost = sources.cards[card].is_lost
  @canvas.write(card, 0, box_text.top(width, labels.title(sources.example, object), is_lost))
  @canvas.write(
    card,
    height - 1,
    box_text.bottom(width, object.address, is_lost, @marks.new_boxes.has(card)),
  )
}

fn Diagram.draw_row(edit self, sources: Sources, spot: Spot) {
  row = sources.row(spot)
  arrow = @arrows.get(spot)?.direction
  if arrow is none and box_text.sign_for(row.reading, has_arrow: false) is not none {
    @flagged.add(spot)
  } else {
    _ = @flagged.swap_remove(spot)
  }

  (width, is_lost) = (@plan.places[spot.card].width, sources.cards[spot.card].is_lost)
  text = box_text.line(width, row, arrow, is_lost, is_marked: @marks.changed_rows.has(spot))
  @canvas.write(spot.card, 1 + spot.row, text)
}
