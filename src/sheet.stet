// The scene's cards as `--fold` shows them, with a row for each line of the box. The diagram draws
// these just as it does the scene's own.
import ./folds { Folds, Line }
import ./objects { ObjectId }
import ./scene { Card, Row, Scene, Spot, Target, Update }
import ./types { Cell }

const blank = Row { cell: Cell { label: "", type_id: types.void, offset: 0 }, is_in_scope: false }

// The number of lines that each card's box keeps for each of its sections.
pub type Rooms = Map<ObjectId, List<Int>>

pub type Sheet {
  pub readonly cards: Map<ObjectId, Card> = Map(),
  pub readonly rooms: Rooms,
  tops: Map<ObjectId, List<Int>> = Map(),  // Each section's first row.
  folds: Folds = Folds.new(),
}

pub fn Sheet.new(take rooms: Rooms) -> Sheet { Sheet { rooms } }

// Follows a step of the scene, and returns what it did to these cards.
pub fn Sheet.update(edit self, scene: Scene, update: Update) -> Update {
  refolded = @folds.update(scene, update)
  var lines = @folds.changed_lines(refolded)
  lines.extend(lines.keys().flat_map(line => @folds.pointers_to(line)))
  for card in update.closed { @close(card) }
  for card in update.opened { @open(card) }
  for card in update.lost { @cards[card].is_lost = true }

  marked = Set.of(@folds.marked_lines())
  var changed = List<Spot>(), moved = Set<Spot>()
  for line in lines {
    spot = @place(line)
    row = @row(scene, line)
    is_marked = marked.has(line) or @has_left_scope(scene, line)
    if not is_marked and row == @cards[spot.card].rows[spot.row] { continue }
    @cards[spot.card].rows[spot.row] = row
    changed.push(spot)
    if not is_marked { moved.add(spot) }
  }

  Update { ..update, changed, moved }
}

fn Sheet.open(edit self, card: ObjectId) {
  var tops = List<Int>(), height = 0
  for room in @rooms[card] {
    tops.push(height)
    height += room
  }

  @tops[card] = tops
  @cards[card] = Card { rows: List.filled(height, blank) }
}

fn Sheet.close(edit self, card: ObjectId) {
  _ = @tops.swap_remove(card)
  _ = @cards.swap_remove(card)
}

fn Sheet.place(self, line: Line) -> Spot {
  if line.index >= @rooms[line.card][line.section] { panic("the survey left room for each line") }
  Spot { card: line.card, row: @tops[line.card][line.section] + line.index }
}

// Returns what a line shows, with any arrow aimed at the line that has its target.
fn Sheet.row(self, scene: Scene, line: Line) -> Row {
  var row = @folds.row(scene, line) else return blank
  if row.reading is :arrow(address, id, Target { card, row: some(item) }) {
    target = @place(@folds.line_of(Spot { card, row: item }))
    row.reading = :arrow(address, id, Target { card, row: target.row })
  }

  row
}

// When an array leaves its scope, each line that showed it is marked, though it now needs fewer.
fn Sheet.has_left_scope(self, scene: Scene, line: Line) -> Bool {
  @folds.stretch(line) is none and not @row(scene, Line { ..line, index: 0 }).is_in_scope
}
