// What the lines of a box show: one row each, or with `--fold`, one stretch each. The choice is
// made once, for a `Gauge`, and the survey and the lesson then work the same either way.
import ./box_text { row_width }
import ./folds { Folds, Refolded }
import ./objects { ObjectId }
import ./scene { Card, Scene, Update }
import ./sheet { Rooms, Sheet }

// Measures the boxes during the survey.
pub type Gauge = plain | folded(Folds, Rooms)

// A box has to be at least this wide, and to have this many more lines.
pub data Need { card: ObjectId, width: Int = 0, added_lines: Int = 0 }

// Fills the boxes during the lesson.
pub type View = plain | folded(Sheet)

pub fn Gauge.new(is_folded: Bool) -> Gauge {
  if is_folded { :folded(Folds.new(), Map()) } else { :plain }
}

// Follows a step of the scene, and passes on what that asks of each box.
pub fn Gauge.measure(edit self, scene: Scene, update: Update, meet: fn(Need)) {
  match edit self {
    :plain => measure_rows(scene, update, meet)
    :folded(folds, rooms) => measure_stretches(edit folds, edit rooms, scene, update, meet)
  }
}

fn measure_rows(scene: Scene, update: Update, meet: fn(Need)) {
  for card in update.opened {
    rows = scene.cards[card].rows
    var need = Need { card, added_lines: rows.size }
    for row in rows { need.width = max(need.width, row_width(row)) }
    meet(need)
  }

  for spot in update.changed {
    meet(Need { card: spot.card, width: row_width(scene.row(spot)) })
  }
}

// A box can't change its size later, so a section has room for the most that it ever shows.
fn measure_stretches(
  edit folds: Folds,
  edit rooms: Rooms,
  scene: Scene,
  update: Update,
  meet: fn(Need),
) {
  refolded = folds.update(scene, update)
  for card in update.opened { rooms[card] = List.filled(folds.section_count(card), 0) }
  for Refolded { card, section, .. } in refolded {
    edit room = rooms[card][section]
    added_lines = max(folds.stretches(card, section).size - room, 0)
    room += added_lines
    meet(Need { card, added_lines })
  }

  for line in folds.new_lines(refolded) {
    row = folds.row(scene, line) else panic("a new line has a stretch")
    meet(Need { card: line.card, width: row_width(row) })
  }
}

// Returns the view that fits the boxes that were measured, ready for the first step.
pub fn Gauge.into_view(take self) -> View {
  match take self {
    :plain => :plain
    :folded(_, rooms) => :folded(Sheet.new(rooms))
  }
}

// Follows a step of the scene, and returns what that did to this view's cards.
pub fn View.follow(edit self, scene: Scene, take update: Update) -> Update {
  match edit self {
    :plain => update
    :folded(sheet) => sheet.update(scene, update)
  }
}

// These have a row for each line of their boxes.
pub fn View.cards(self, scene: Scene) -> read Map<ObjectId, Card> {
  match self {
    :plain => scene.cards
    :folded(sheet) => sheet.cards
  }
}
