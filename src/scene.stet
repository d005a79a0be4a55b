// Decodes memory into what the picture shows, though not yet where. A step only has the rows read
// again that it wrote, or whose pointers it left dangling.
part scene_proof

import ./machine { Step, address_text }
import ./memory { Event, Memory }
import ./objects { ArrayField, Object, ObjectId, Value, has_died }
import ./program { Program }
import ./reach { Reach }
import ./types { Cell, TypeId }

// A card is what one box shows: a frame or a heap block. It goes by that object's id.
pub data Card { rows: List<Row>, is_lost: Bool = false }

// The cell's offset is from the start of the card's object.
pub data Row {
  cell: Cell,
  is_in_scope: Bool,
  reading: Reading = :out_of_scope,
  item_count: Int = 1,  // A folded row stands for the items after its own too.
}

pub data Spot { card: ObjectId, row: Int }

// An arrow ends at a row, or with none, at a block as a whole.
pub data Target { card: ObjectId, row: Int? }

pub type Reading =
  | out_of_scope
  | unset
  | partly_set(List<u8?>)  // The low byte comes first.
  | number(Int)
  | null
  | arrow(address: Int, ObjectId, Target)
  | dangling(address: Int, ObjectId)
  | outside(address: Int, ObjectId, ArrayField?)
  | wild(address: Int)

// What a step did to the cards.
pub data Update {
  opened: List<ObjectId> = [],
  closed: List<ObjectId> = [],
  changed: List<Spot> = [],
  moved: Set<Spot> = Set(),  // The changed rows that get no mark, as only folding changed them.
  lost: List<ObjectId> = [],
}

pub type Scene {
  pub readonly cards: Map<ObjectId, Card> = Map(),
  pub readonly decode_count: Int = 0,
  watchers: Map<ObjectId, Set<Spot>> = Map(),  // The rows that point to each living object.
  reach: Reach = Reach.new(),
}
  claim lists_watchers(@watchers, @cards)

pub fn Scene.new() -> Scene { Scene {} }

pub fn Scene.row(self, spot: Spot) -> read Row { @cards[spot.card].rows[spot.row] }

// Rows that have only moved don't count.
pub fn Update.has_changes(self) -> Bool {
  @changed.size > @moved.size or @opened.size > 0 or @closed.size > 0 or @lost.size > 0
}

pub fn Scene.update(edit self, example: Program, memory: Memory, step: Step) -> Update {
  // A row is only read again if the step affected it.
  claim before Scene.decode(_, _, _, spot) {
    any event in step.events { affects(event, memory, old @cards, spot) }
  }

  // Nor does any other row change, so a dangling mark stays until its own box is affected.
  claim every spot in result.changed {
    any event in step.events { affects(event, memory, old @cards, spot) }
  }

  // A row that pointed to an object that has died in this step is marked as dangling, unless it has
  // been given another value or has left its scope.
  claim every id: ObjectId {
    every spot: Spot {
      if step.events.has(:died(id))
          and watches(old @cards, spot, id)
          and not result.opened.has(spot.card)
          and row_at(@cards, spot) is some(row) {
        marks_dangling(example, memory, spot.card, row)
      }
    }
  }

  // No row still shows a good pointer to an object that has died in this step.
  claim every id: ObjectId {
    if step.events.has(:died(id)) and has_died(memory.objects.all, id) {
      every spot: Spot { not watches(@cards, spot, id) }
    }
  }

  // The rows that are reported as changed are just those that did, on cards that were there before.
  claim every spot: Spot {
    if @cards.has(spot.card) and not result.opened.has(spot.card) {
      result.changed.has(spot) == (reading_at(@cards, spot) != reading_at(old @cards, spot))
    }
  }

  // The cards that become lost are just those of the blocks that do.
  claim every id: ObjectId {
    result.lost.has(id) == (@reach.is_lost(id) and not (old @reach).is_lost(id))
  }

  claim every id: ObjectId {
    is_marked_lost(@cards, id)
      == (result.lost.has(id) or (is_marked_lost(old @cards, id) and not result.closed.has(id)))
  }

  var update = Update {}, stale = Set<Spot>()
  for at, event in step.events {
    invariant identical(@reach, old @reach) and update.changed.is_empty()
    invariant every spot in stale {
      any cause in step.events { affects(cause, memory, old @cards, spot) }
    }

    invariant every id: ObjectId {
      every spot: Spot {
        if watches(@cards, spot, id) {
          watches(old @cards, spot, id)
            and (stale.has(spot) or not step.events[..at].has(:died(id)))
        }
      }
    }

    invariant every spot: Spot {
      if @cards.has(spot.card) and not update.opened.has(spot.card) {
        reading_at(@cards, spot) == reading_at(old @cards, spot)
      }
    }

    invariant every id: ObjectId {
      is_marked_lost(@cards, id) == (is_marked_lost(old @cards, id) and not update.closed.has(id))
    }

    match event {
      :born(id) => {
        if @open(example, memory.objects.get(id), id) { update.opened.push(id) }
        @set_scope(memory, id, true, edit stale)
      }
      :died(id) => {
        if @close(id) { update.closed.push(id) }
        @set_scope(memory, id, false, edit stale)
        if @watchers.get(id) is some(pointers) { stale.add_all(pointers) }
      }
      :wrote(id, address, size) => stale.extend(@spots_over(example, memory, id, address, size))
      :linked(_, _, _) => {}
    }
  }

  update.changed = @read_all_again(example, memory, stale)
  update.lost = @reach.update(memory.objects, step)
  @mark_lost(update.lost)
  update
}

fn Scene.mark_lost(edit self, ids: [ObjectId]) {
  claim identical(@reach, old @reach)
  claim every spot: Spot { row_at(@cards, spot) == row_at(old @cards, spot) }
  claim every id: ObjectId {
    @cards.has(id) == (old @cards).has(id)
      and is_marked_lost(@cards, id) == (is_marked_lost(old @cards, id) or ids.has(id))
  }

  for id in ids { @cards[id].is_lost = true }
}

// Returns the rows that have changed.
fn Scene.read_all_again(
  edit self,
  example: Program,
  memory: Memory,
  stale: Set<Spot>,
) -> List<Spot> {
  claim has_same_cards(@cards, old @cards) and identical(@reach, old @reach)
  claim every spot: Spot {
    result.has(spot) == (reading_at(@cards, spot) != reading_at(old @cards, spot))
  }

  claim every spot: Spot {
    if not stale.has(spot) { not result.has(spot) }
  }

  claim every spot in stale {
    if row_at(@cards, spot) is some(row) { marks_dangling(example, memory, spot.card, row) }
  }

  var changed = List<Spot>()
  for spot in stale {
    invariant lists_watchers(@watchers, @cards)
    invariant has_same_cards(@cards, old @cards) and identical(@reach, old @reach)
    invariant every other: Spot {
      changed.has(other) == (reading_at(@cards, other) != reading_at(old @cards, other))
    }

    invariant every other in changed { stale.has(other) and not _rest.has(other) }
    invariant every other in stale {
      if not _rest.has(other) and row_at(@cards, other) is some(row) {
        marks_dangling(example, memory, other.card, row)
      }
    }

    if @cards.has(spot.card) and @read_again(example, memory, spot) { changed.push(spot) }
  }

  changed
}

// Returns whether the object gets a card. One that died in the step that made it doesn't.
fn Scene.open(edit self, example: Program, object: Object, id: ObjectId) -> Bool {
  require not @cards.has(id)
  claim identical(@reach, old @reach)
    and @cards.has(id) == result
    and not is_marked_lost(@cards, id)
  claim every other: ObjectId { other == id or @cards.get(other) == (old @cards).get(other) }
  claim every spot: Spot {
    spot.card != id or reading_at(@cards, spot) is none | some(:out_of_scope)
  }

  if not object.is_alive { return false }
  cells = match object.role {
    :variable(_, _) | :nowhere => return false
    :block(_) => example.types.block_cells(object.type_id, object.size)
    :frame(function) => example.functions[function].variables.flat_map(variable => {
      program.Variable { name, type_id, offset, .. } = variable
      example.types.cells(Cell { label: name, type_id, offset })
    })
  }

  if object.role == :frame(program.globals) and cells.is_empty() { return false }
  @cards[id] = Card { rows: cells.map(cell => Row { cell, is_in_scope: false }) }
  true
}

fn Scene.close(edit self, id: ObjectId) -> Bool {
  claim identical(@reach, old @reach) and not @cards.has(id) and result == (old @cards).has(id)
  claim every other: ObjectId { other == id or @cards.get(other) == (old @cards).get(other) }

  card = @cards.swap_remove(id) else return false
  for index, row in card.rows {
    invariant every target: ObjectId {
      every spot: Spot {
        is_listed(@watchers, target, spot)
          == (watches(old @cards, spot, target) and (spot.card != id or spot.row >= index))
      }
    }

    stop_watching(edit @watchers, row.reading, Spot { card: id, row: index })
  }

  true
}

fn watched_object(reading: Reading) -> ObjectId? {
  if reading is :arrow(_, id, _) | :outside(_, id, _) { id } else { none }
}

fn stop_watching(edit watchers: Map<ObjectId, Set<Spot>>, reading: Reading, spot: Spot) {
  claim every id: ObjectId {
    every other: Spot {
      is_listed(watchers, id, other)
        == (is_listed(old watchers, id, other)
          and not (other == spot and watched_object(reading) == id))
    }
  }

  id = watched_object(reading) else return
  edit spots = watchers.get(id) else return
  _ = spots.swap_remove(spot)
  if spots.is_empty() { _ = watchers.swap_remove(id) }
}

// Returns the card that an object is shown on.
pub fn card_of(memory: Memory, id: ObjectId) -> ObjectId {
  if memory.objects.get(id).role is :variable(frame, _) { frame } else { id }
}

// Shows or hides the rows of a variable or a block. A frame's rows belong to its variables.
fn Scene.set_scope(
  edit self,
  memory: Memory,
  id: ObjectId,
  is_in_scope: Bool,
  edit stale: Set<Spot>,
) {
  claim has_same_cards(@cards, old @cards) and has_same_readings(@cards, old @cards)
  claim identical(@reach, old @reach)
  claim every spot in old stale { stale.has(spot) }
  claim every spot in stale { (old stale).has(spot) or is_on_card(memory, id, spot.card) }

  object = memory.objects.get(id)
  if object.role is :frame(_) { return }
  card = card_of(memory, id)
  edit rows = (@cards.get(card) else return).rows
  offset = object.address - memory.objects.get(card).address
  for row in rows_before(rows, offset)..rows_before(rows, offset + object.size) {
    rows[row].is_in_scope = is_in_scope
    stale.add(Spot { card, row })
  }
}

// Counts the rows that start before an offset.
fn rows_before(rows: [Row], offset: Int) -> Int {
  rows.partition_point(row => row.cell.offset < offset)
}

// Returns the rows that have any of these bytes of an object.
fn Scene.spots_over(
  self,
  example: Program,
  memory: Memory,
  id: ObjectId,
  address: Int,
  size: Int,
) -> List<Spot> {
  claim every spot in result { is_on_card(memory, id, spot.card) }

  card = card_of(memory, id)
  rows = (@cards.get(card) else return []).rows
  offset = address - memory.objects.get(card).address
  first =
    rows.partition_point(row => row.cell.offset + example.types.size(row.cell.type_id) <= offset)
  List.filled_by(rows_before(rows, offset + size) - first, index => Spot {
    card,
    row: first + index,
  })
}

// Returns whether the row has changed.
fn Scene.read_again(edit self, example: Program, memory: Memory, spot: Spot) -> Bool {
  claim has_same_cards(@cards, old @cards) and identical(@reach, old @reach)
  claim every other: Spot {
    (reading_at(@cards, other) != reading_at(old @cards, other)) == (result and other == spot)
  }

  claim every other: Spot {
    other == spot or row_at(@cards, other) == row_at(old @cards, other)
  }

  claim row_at(@cards, spot) is some(row) and marks_dangling(example, memory, spot.card, row)

  @decode_count += 1
  reading = @decode(example, memory, spot)
  earlier = replace(edit @cards[spot.card].rows[spot.row].reading, reading)
  if reading == earlier { return false }
  stop_watching(edit @watchers, earlier, spot)
  if watched_object(reading) is some(id) { @watchers.get_or_insert(id, Set()).add(spot) }
  true
}

fn Scene.decode(self, example: Program, memory: Memory, spot: Spot) -> Reading {
  claim marks_dangling(example, memory, spot.card, Row { ..@row(spot), reading: result })

  Row { cell, is_in_scope, .. } = @row(spot)
  if not is_in_scope { return :out_of_scope }
  address = memory.objects.get(spot.card).address + cell.offset
  size = example.types.size(cell.type_id)
  value = memory.peek(address, size) else return read_bytes(memory, address, size)
  pointee = example.types.pointee(cell.type_id) else return :number(value.bits)
  match memory.objects.aim(value, 1) {
    :null => :null
    :wild => :wild(value.bits)
    :dangling(id) => :dangling(value.bits, id)
    :outside(id) if not is_empty_block_at(memory.objects.get(id), value.bits) =>
      :outside(value.bits, id, memory.objects.array_overrun(value, 1))
    :inside(id) | :outside(id) =>
      :arrow(value.bits, id, @target(example, memory, id, value.bits, pointee))
  }
}

// An empty block's own address is outside it, and yet isn't stray.
fn is_empty_block_at(object: Object, address: Int) -> Bool {
  object.role is :block(_) and object.size == 0 and object.address == address
}

// Reads a row that has no value as a whole, though some of its bytes may have been written.
fn read_bytes(memory: Memory, address: Int, size: Int) -> Reading {
  claim result is :unset | :partly_set(_)

  bytes = List.filled_by(size, at => memory.peek(address + at, 1).map(byte => u8.wrap(byte.bits)))
  if bytes.all(byte => byte is none) { :unset } else { :partly_set(bytes) }
}

// A struct and its first field have one address, so the pointer's type says which is meant.
fn Scene.target(
  self,
  example: Program,
  memory: Memory,
  id: ObjectId,
  address: Int,
  pointee: TypeId,
) -> Target {
  object = memory.objects.get(id)
  if object.role is :block(_) and address == object.address {
    is_only_item = pointee == object.type_id and object.size <= example.types.size(pointee)
    if is_only_item or pointee == types.void or object.size == 0 {
      return Target { card: id, row: none }
    }
  }

  card = card_of(memory, id)
  offset = address - memory.objects.get(card).address
  Target { card, row: rows_before(@cards[card].rows, offset + 1) - 1 }
}

pub fn Row.value_text(self) -> Text {
  match @reading {
    :out_of_scope => ""
    :unset => "?"
    :partly_set(bytes) => {
      digits = bytes.reversed().map(byte => byte.map(known => Int(known).hex(2)) else "??")
      "0x{digits.join("")}"
    }
    :number(code) if @cell.type_id == types.char and ' ' <= code <= '~' =>
      "{code} '{Char(u8(code))}'"
    :number(number) => "{number}"
    :null => "NULL"
    :arrow(address, _, _) | :dangling(address, _) | :outside(address, _, _) | :wild(address) =>
      address_text(address)
  }
}
