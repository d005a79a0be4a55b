// Keeps each card's stretches up to date, though not yet where they're drawn. A step only has the
// arrays folded again that it changed, left a mark in, or moved an arrow to or from.
import ./objects { ObjectId }
import ./scene { Row, Scene, Spot, Target, Update }
import ./stretches { Stretch }

// An outermost array, or one row that's in no array. A box keeps some lines for each.
type Section { first: Int, end: Int, stretches: List<Stretch> = [] }

// `joins` says of each row whether it may be folded with the one above.
type Folding { joins: List<Bool>, sections: List<Section> }

// The place of one of a section's stretches. It's blank while the section has fewer.
pub data Line { card: ObjectId, section: Int, index: Int }

// A section that a step has folded again, and the stretches that it had before.
pub type Refolded { pub readonly card: ObjectId, pub readonly section: Int, earlier: List<Stretch> }

pub type Folds {
  cards: Map<ObjectId, Folding> = Map(),
  changed: Set<Spot> = Set(),              // By the last step.
  targets: Map<Spot, Spot> = Map(),        // The row that each arrow ends at.
  pointers: Map<Spot, Set<Spot>> = Map(),  // The same, the other way around.
}

pub fn Folds.new() -> Folds { Folds {} }

// Returns the sections that it has folded again.
pub fn Folds.update(edit self, scene: Scene, update: Update) -> List<Refolded> {
  var touched = replace(edit @changed, Set.of(update.changed)), stale = Set<(ObjectId, Int)>()
  touched.extend(update.changed)
  for card in update.closed {
    folding = @cards.swap_remove(card) else panic("a card is opened before it's closed")
    for row in 0..folding.joins.size { @end_arrow(Spot { card, row }, edit touched) }
  }

  for card in update.opened {
    rows = scene.cards[card].rows
    @cards[card] = Folding { joins: List.filled(rows.size, false), sections: sections_of(rows) }
    for row in 0..rows.size { touched.add(Spot { card, row }) }
    for section in 0..@cards[card].sections.size { stale.add((card, section)) }
  }

  for spot in update.changed { @follow_arrow(scene, spot, edit touched) }
  for spot in touched {
    @rejoin(scene, spot, edit stale)
    @rejoin(scene, Spot { ..spot, row: spot.row + 1 }, edit stale)
  }

  var refolded = List<Refolded>()
  for (card, section) in stale { refolded.push(@refold(card, section)) }
  refolded
}

spec fn covers_once(sections: [Section], end: Int) -> Bool {
  every row: Int {
    sections.count(section => section.first <= row < section.end)
      == if 0 <= row < end { 1 } else { 0 }
  }
}

fn sections_of(rows: [Row]) -> List<Section> {
  // Each row is in exactly one section.
  claim covers_once(result, rows.size)

  var sections = List<Section>(), first = 0
  for last in 0..rows.size {
    invariant 0 <= first <= last and covers_once(sections, first)

    end = last + 1
    array = rows[first].cell.array
    if array is none or rows.get(end)?.cell.array != array {
      sections.push(Section { first, end })
      first = end
    }
  }

  sections
}

// Adds to `touched` the rows that the arrow ended at, and now ends at.
fn Folds.follow_arrow(edit self, scene: Scene, spot: Spot, edit touched: Set<Spot>) {
  @end_arrow(spot, edit touched)
  :arrow(_, _, Target { card, row: some(row) }) = scene.row(spot).reading else return
  target = Spot { card, row }
  @targets[spot] = target
  @pointers.get_or_insert(target, Set()).add(spot)
  touched.add(target)
}

fn Folds.end_arrow(edit self, spot: Spot, edit touched: Set<Spot>) {
  target = @targets.swap_remove(spot) else return
  _ = @pointers[target].swap_remove(spot)
  if @pointers[target].is_empty() { _ = @pointers.swap_remove(target) }
  touched.add(target)
}

// Decides again whether a row, if there is one, may be folded with the one above.
fn Folds.rejoin(edit self, scene: Scene, spot: Spot, edit stale: Set<(ObjectId, Int)>) {
  did_join = @cards.get(spot.card)?.joins.get(spot.row) else return
  if @may_join(scene, spot) == did_join { return }
  @cards[spot.card].joins[spot.row] = not did_join
  stale.add((spot.card, @section_of(spot)))
}

// A mark and an arrow have to say which items they mean, so either one can break a stretch.
fn Folds.may_join(self, scene: Scene, spot: Spot) -> Bool {
  above = Spot { ..spot, row: spot.row - 1 }
  spot.row > 0
    and stretches.repeats(scene.row(above), scene.row(spot))
    and @changed.has(above) == @changed.has(spot)
    and not @pointers.has(spot)
    and (not @pointers.has(above) or scene.row(above).cell.index == 0)
}

fn Folds.refold(edit self, card: ObjectId, section: Int) -> Refolded {
  edit folding = @cards[card]
  Section { first, end, .. } = folding.sections[section]
  now = stretches.fold(folding.joins, first, end)
  Refolded { card, section, earlier: replace(edit folding.sections[section].stretches, now) }
}

// Returns the lines whose items the last step changed, and then the others that it gave a different
// stretch, or left blank.
pub fn Folds.changed_lines(self, refolded: [Refolded]) -> Set<Line> {
  var lines = @marked_lines()
  for Refolded { card, section, earlier } in refolded {
    now = @stretches(card, section)
    for index in 0..max(earlier.size, now.size) {
      if earlier.get(index) != now.get(index) { lines.push(Line { card, section, index }) }
    }
  }

  Set.of(lines)
}

// Returns the lines that show something that no line did before the last step. A stretch that
// splits pushes all the later ones down, so these may be far fewer than those that changed.
pub fn Folds.new_lines(self, refolded: [Refolded]) -> Set<Line> {
  var lines = @marked_lines()
  for Refolded { card, section, earlier } in refolded {
    for index in stretches.find_new(earlier, @stretches(card, section)) {
      lines.push(Line { card, section, index })
    }
  }

  Set.of(lines)
}

// Returns the lines whose items the last step changed.
pub fn Folds.marked_lines(self) -> List<Line> { @changed.map(spot => @line_of(spot)) }

pub fn Folds.stretches(self, card: ObjectId, section: Int) -> [Stretch] {
  @cards[card].sections[section].stretches
}

pub fn Folds.section_count(self, card: ObjectId) -> Int { @cards[card].sections.size }

fn Folds.section_of(self, spot: Spot) -> Int {
  @cards[spot.card].sections.partition_point(section => section.end <= spot.row)
}

pub fn Folds.line_of(self, spot: Spot) -> Line {
  section = @section_of(spot)
  folded = @stretches(spot.card, section)
  Line {
    card: spot.card,
    section,
    index: folded.partition_point(stretch => stretch.end <= spot.row),
  }
}

pub fn Folds.stretch(self, line: Line) -> Stretch? {
  @stretches(line.card, line.section).get(line.index)
}

// Returns what a line shows, or none if it's blank.
pub fn Folds.row(self, scene: Scene, line: Line) -> Row? {
  Stretch { first, end } = try @stretch(line)
  Row { ..scene.row(Spot { card: line.card, row: first }), item_count: end - first }
}

// Returns the lines whose arrows end at this one.
pub fn Folds.pointers_to(self, line: Line) -> List<Line> {
  stretch = @stretch(line) else return []
  spots = @pointers.get(Spot { card: line.card, row: stretch.first }) else return []
  spots.keys().map(spot => @line_of(spot))
}
