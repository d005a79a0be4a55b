// Decodes memory into what the picture shows, though not yet where. A step only has the rows read
// again that it wrote, or whose pointers it left dangling.
import ./machine { Step, address_text }
import ./memory { Memory }
import ./objects { Object, ObjectId, Value }
import ./program { Program }
import ./reach { Reach }
import ./types { Cell, TypeId }

// A card is what one box shows: a frame or a heap block. It goes by that object's id.
pub data Card { rows: List<Row>, is_lost: Bool = false }

// The cell's offset is from the start of the card's object.
pub data Row { cell: Cell, is_in_scope: Bool, reading: Reading = :out_of_scope }

pub data Spot { card: ObjectId, row: Int }

// An arrow ends at a row, or with none, at a block as a whole.
pub data Target { card: ObjectId, row: Int? }

pub type Reading =
  | out_of_scope
  | unset
  | number(Int)
  | null
  | arrow(address: Int, ObjectId, Target)
  | dangling(address: Int, ObjectId)
  | outside(address: Int, ObjectId)
  | wild(address: Int)

// What a step did to the scene.
pub data Update {
  opened: List<ObjectId> = [],
  closed: List<ObjectId> = [],
  changed: List<Spot> = [],
  lost: List<ObjectId> = [],
}

pub type Scene {
  pub readonly cards: Map<ObjectId, Card> = Map(),
  pub readonly decode_count: Int = 0,
  watchers: Map<ObjectId, Set<Spot>> = Map(),  // The rows that point to each living object.
  reach: Reach = Reach.new(),
}

pub fn Scene.new() -> Scene { Scene {} }

pub fn Scene.row(self, spot: Spot) -> read Row { @cards[spot.card].rows[spot.row] }

pub fn Update.is_empty(self) -> Bool { self == Update {} }

pub fn Scene.update(edit self, example: Program, memory: Memory, step: Step) -> Update {
  var update = Update {}, stale = Set<Spot>()
  for event in step.events {
    match event {
      :born(id) => {
        if @open(example, memory.objects.get(id), id) { update.opened.push(id) }
        @set_scope(memory, id, true, edit stale)
      }
      :died(id) => {
        if @close(id) { update.closed.push(id) }
        @set_scope(memory, id, false, edit stale)
        if @watchers.swap_remove(id) is some(pointers) { stale.add_all(pointers) }
      }
      :wrote(id, address, size) => stale.extend(@spots_over(example, memory, id, address, size))
      :linked(_, _, _) => {}
    }
  }

  for spot in stale {
    if @cards.has(spot.card) and @read_again(example, memory, spot) { update.changed.push(spot) }
  }

  update.lost = @reach.update(memory.objects, step)
  for id in update.lost { @cards[id].is_lost = true }
  update
}

// Returns whether the object gets a card. One that died in the step that made it doesn't.
fn Scene.open(edit self, example: Program, object: Object, id: ObjectId) -> Bool {
  if not object.is_alive { return false }
  cells = match object.role {
    :variable(_, _) => return false
    :block(_) => example.types.block_cells(object.type_id, object.size)
    :frame(function) => example.functions[function].variables.flat_map(variable => {
      program.Variable { name, type_id, offset, .. } = variable
      example.types.cells(Cell { label: name, type_id, offset })
    })
  }

  if object.role == :frame(program.globals) and cells.is_empty() { return false }
  @cards[id] = Card { rows: cells.map(cell => Row { cell, is_in_scope: false }) }
  true
}

fn Scene.close(edit self, id: ObjectId) -> Bool {
  card = @cards.swap_remove(id) else return false
  for index, row in card.rows { @stop_watching(row.reading, Spot { card: id, row: index }) }
  true
}

fn watched_object(reading: Reading) -> ObjectId? {
  if reading is :arrow(_, id, _) | :outside(_, id) { id } else { none }
}

fn Scene.stop_watching(edit self, reading: Reading, spot: Spot) {
  id = watched_object(reading) else return
  if edit @watchers.get(id) is some(spots) { _ = spots.swap_remove(spot) }
}

// Returns the card that an object is shown on.
pub fn card_of(memory: Memory, id: ObjectId) -> ObjectId {
  if memory.objects.get(id).role is :variable(frame, _) { frame } else { id }
}

// Shows or hides the rows of a variable or a block. A frame's rows belong to its variables.
fn Scene.set_scope(
  edit self,
  memory: Memory,
  id: ObjectId,
  is_in_scope: Bool,
  edit stale: Set<Spot>,
) {
  object = memory.objects.get(id)
  if object.role is :frame(_) { return }
  card = card_of(memory, id)
  edit rows = (@cards.get(card) else return).rows
  offset = object.address - memory.objects.get(card).address
  for row in rows_before(rows, offset)..rows_before(rows, offset + object.size) {
    rows[row].is_in_scope = is_in_scope
    stale.add(Spot { card, row })
  }
}

// Counts the rows that start before an offset.
fn rows_before(rows: [Row], offset: Int) -> Int {
  rows.partition_point(row => row.cell.offset < offset)
}

// Returns the rows that have any of these bytes of an object.
fn Scene.spots_over(
  self,
  example: Program,
  memory: Memory,
  id: ObjectId,
  address: Int,
  size: Int,
) -> List<Spot> {
  card = card_of(memory, id)
  rows = (@cards.get(card) else return []).rows
  offset = address - memory.objects.get(card).address
  first =
    rows.partition_point(row => row.cell.offset + example.types.size(row.cell.type_id) <= offset)
  List.filled_by(rows_before(rows, offset + size) - first, index => Spot {
    card,
    row: first + index,
  })
}

// Returns whether the row has changed.
fn Scene.read_again(edit self, example: Program, memory: Memory, spot: Spot) -> Bool {
  @decode_count += 1
  reading = @decode(example, memory, spot)
  earlier = replace(edit @cards[spot.card].rows[spot.row].reading, reading)
  if reading == earlier { return false }
  @stop_watching(earlier, spot)
  if watched_object(reading) is some(id) { @watchers.get_or_insert(id, Set()).add(spot) }
  true
}

fn Scene.decode(self, example: Program, memory: Memory, spot: Spot) -> Reading {
  Row { cell, is_in_scope, .. } = @row(spot)
  if not is_in_scope { return :out_of_scope }
  address = memory.objects.get(spot.card).address + cell.offset
  value = memory.peek(address, example.types.size(cell.type_id)) else return :unset
  pointee = example.types.pointee(cell.type_id) else return :number(value.bits)
  match memory.objects.aim(value, 1) {
    :null => :null
    :wild => :wild(value.bits)
    :dangling(id) => :dangling(value.bits, id)
    // Only an empty block's own address is outside it.
    :outside(id) if value.bits != memory.objects.get(id).address => :outside(value.bits, id)
    :inside(id) | :outside(id) =>
      :arrow(value.bits, id, @target(example, memory, id, value.bits, pointee))
  }
}

// A struct and its first field have one address, so the pointer's type says which is meant.
fn Scene.target(
  self,
  example: Program,
  memory: Memory,
  id: ObjectId,
  address: Int,
  pointee: TypeId,
) -> Target {
  object = memory.objects.get(id)
  if object.role is :block(_) and address == object.address {
    is_only_item = pointee == object.type_id and object.size <= example.types.size(pointee)
    if is_only_item or pointee == types.void or object.size == 0 {
      return Target { card: id, row: none }
    }
  }

  card = card_of(memory, id)
  offset = address - memory.objects.get(card).address
  Target { card, row: rows_before(@cards[card].rows, offset + 1) - 1 }
}

pub fn Row.value_text(self) -> Text {
  match @reading {
    :out_of_scope => ""
    :unset => "?"
    :number(code) if @cell.type_id == types.char and ' ' <= code <= '~' =>
      "{code} '{Char(u8(code))}'"
    :number(number) => "{number}"
    :null => "NULL"
    :arrow(address, _, _) | :dangling(address, _) | :outside(address, _) | :wild(address) =>
      address_text(address)
  }
}
