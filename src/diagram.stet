// Keeps the picture up to date, by drawing again only the boxes, rows and arrows that a step
// changed. A step only notes which those are, and they're drawn when they're needed.
part diagram_proof

import ./arrows { shows_arrow }
import ./backlog { Backlog }
import ./box_text
import ./canvas { Canvas }
import ./drawing { Drawing }
import ./labels
import ./layout { Plan, Rect }
import ./marks { Marks }
import ./objects { ObjectId }
import ./scene { Card, Spot, Update }
import ./sources { Sources }
import ./stale { Stale }

pub type Diagram {
  plan: Plan,
  backlog: Backlog,
  marks: Marks = Marks {},
  stale: Stale = Stale {},
  // The pointers that have a sign in place of an arrow in the last picture, which a note has to
  // explain.
  pub readonly flagged: Set<Spot> = Set(),
}
  // A box is only ever drawn at its place in the plan, and no step changes that.
  claim every card, box in @backlog.boxes() { @plan.places.get(card) == box }
  claim every method { identical(@plan, old @plan) }

pub fn Diagram.new(take plan: Plan) -> Diagram {
  Diagram { backlog: Backlog.new(Drawing.new(plan)), plan }
}

// Tests use this to see how much work has been done.
pub fn Diagram.search_count(self) -> Int { @backlog.search_count() }

pub fn Diagram.text(edit self, sources: Sources) -> Text {
  // No picture is read before its stale rows are drawn.
  claim before Canvas.text(_) { Diagram.draw_stale returned _ }

  @draw_stale(sources)

  // With no blocks, the heap's column may be past the edge.
  heap_x = if @plan.max_width is some(width) {
    min(@plan.heap_x, width - "HEAP".size)
  } else {
    @plan.heap_x
  }

  heading = "{" ".repeat(@plan.stack_x)}STACK ".pad_end(heap_x)
  "{heading}HEAP\n{@backlog.catch_up().text()}"
}

pub fn Diagram.apply(edit self, sources: Sources, update: Update) {
  // The boxes in the picture are those that have been opened and not closed.
  claim @has_boxes_after(old self, update.opened, update.closed)

  // A step may never be shown, so it draws no row yet.
  claim Diagram.draw_row never called

  // A row is only to be drawn again if it or its box has changed, it has a mark to lose, or its
  // arrow may have to make way for a new box or a new arrow.
  claim every spot in @stale.rows {
    (old @stale.rows).has(spot)
      or update.changed.has(spot)
      or update.opened.has(spot.card)
      or update.lost.has(spot.card)
      or (old @marks.changed_rows).has(spot)
      or (old self).may_move(sources.cards, update, spot)
  }

  claim every card in @stale.borders {
    (old @stale.borders).has(card)
      or update.opened.has(card)
      or update.lost.has(card)
      or (old @marks.new_boxes).has(card)
  }

  // Every row that has changed or has a mark to lose is to be drawn, for as long as its box is
  // there.
  claim every spot: Spot {
    if not update.closed.has(spot.card)
        and (update.changed.has(spot)
          or (old @marks.changed_rows).has(spot)
          or (old @stale.rows).has(spot)) {
      @stale.rows.has(spot)
    }
  }

  // The marks are on just the rows that changed, except in a new box or by moving.
  claim every spot: Spot {
    @marks.changed_rows.has(spot)
      == (update.changed.has(spot)
        and not update.opened.has(spot.card)
        and not update.moved.has(spot))
  }

  claim every card: ObjectId { @marks.new_boxes.has(card) == update.opened.has(card) }

  faded = replace(edit @marks, Marks.of(update))
  @stale.follow(@plan, sources.cards, update, faded)
  pointers = @rearrange(sources, update)
  arrows.draw_all(edit @backlog, @plan, sources, pointers)
  @stale.rows.add_all(pointers)
}

// Removes and adds boxes, and erases the arrows that are out of date or in the way. Returns the
// rows that need a new arrow.
fn Diagram.rearrange(edit self, sources: Sources, update: Update) -> Set<Spot> {
  claim identical(self, Diagram { ..old self, backlog: @backlog })
  claim @has_boxes_after(old self, update.opened, update.closed)
  claim every spot in update.changed {
    if shows_arrow(sources.cards, spot) { result.has(spot) }
  }

  claim every spot in result {
    update.changed.has(spot) or (old self).may_move(sources.cards, update, spot)
  }

  for spot in update.changed { @backlog.erase(spot) }
  @remove_boxes(update.closed)
  renewed = update.changed.filter(spot => sources.row(spot).reading is :arrow(_, _, _))
  var pointers = Set.of(renewed)
  pointers.add_all(@add_boxes(update.opened))
  pointers.add_all(arrows.claim_right_of_way(edit @backlog, @plan, sources, renewed))
  pointers
}

fn Diagram.remove_boxes(edit self, cards: [ObjectId]) {
  claim @backlog.has_no_new_arrow(old @backlog) and @has_boxes_after(old self, [], cards)

  for at, card in cards {
    invariant @backlog.has_no_new_arrow(old @backlog)
      and @has_boxes_after(old self, [], cards[..at])

    for row in 0..box_text.row_count(@plan.places[card]) { @backlog.erase(Spot { card, row }) }
    @backlog.catch_up().remove_box(card)
  }
}

// Returns the pointers whose arrows had to make way.
fn Diagram.add_boxes(edit self, cards: [ObjectId]) -> Set<Spot> {
  claim @backlog.has_no_new_arrow(old @backlog) and @has_boxes_after(old self, cards, [])
  claim every spot in result { cards.size > 0 and (old @backlog).has_arrow(spot) }

  var displaced = Set<Spot>()
  for card in cards {
    displaced.add_all(arrows.make_way(edit @backlog, @plan.places[card]))
    @backlog.catch_up().add_box(card, @plan.places[card])
  }

  displaced
}

fn Diagram.draw_stale(edit self, sources: Sources) {
  // Just the stale rows are drawn, and only stale borders.
  claim before Diagram.draw_row(_, _, spot) { (old @stale.rows).has(spot) }
  claim before Diagram.draw_borders(_, _, card) { (old @stale.borders).has(card) }
  claim every spot in old @stale.rows {
    any Diagram.draw_row(_, _, drawn) returned _ { drawn == spot }
  }

  claim @stale.rows.is_empty() and @stale.borders.is_empty()

  @flagged.retain(spot => sources.cards.has(spot.card))
  for card in replace(edit @stale.borders, Set()) { @draw_borders(sources, card) }
  for spot in replace(edit @stale.rows, Set()) { @draw_row(sources, spot) }
}

fn Diagram.draw_borders(edit self, sources: Sources, card: ObjectId) {
  Rect { width, height, .. } = @plan.places[card]
  object = sources.objects.get(card)
  is_lost = sources.cards[card].is_lost
  edit drawing = @backlog.catch_up()
  drawing.write(card, 0, box_text.top(width, labels.title(sources.example, object), is_lost))
  drawing.write(
    card,
    height - 1,
    box_text.bottom(width, object.address, is_lost, @marks.new_boxes.has(card)),
  )
}

fn Diagram.draw_row(edit self, sources: Sources, spot: Spot) {
  row = sources.row(spot)
  edit drawing = @backlog.catch_up()
  arrow = drawing.direction(spot)
  if arrow is none and box_text.sign_for(row.reading, has_arrow: false) is not none {
    @flagged.add(spot)
  } else {
    _ = @flagged.swap_remove(spot)
  }

  (width, is_lost) = (@plan.places[spot.card].width, sources.cards[spot.card].is_lost)
  text = box_text.line(width, row, arrow, is_lost, is_marked: @marks.changed_rows.has(spot))
  drawing.write(spot.card, 1 + spot.row, text)
}
