// The terms that the scene's claims are written in.
part of scene

spec fn lists_watchers(watchers: Map<ObjectId, Set<Spot>>, cards: Map<ObjectId, Card>) -> Bool {
  opaque
  every id: ObjectId {
    every spot: Spot { is_listed(watchers, id, spot) == watches(cards, spot, id) }
  }
}

spec fn row_at(cards: Map<ObjectId, Card>, spot: Spot) -> Row? {
  card = cards.get(spot.card) else return none
  card.rows.get(spot.row)
}

spec fn reading_at(cards: Map<ObjectId, Card>, spot: Spot) -> Reading? {
  row_at(cards, spot)?.reading
}

// Returns the object that the pointer in a row's bytes was made from. Only claims use this.
fn origin_in(example: Program, memory: Memory, card: ObjectId, cell: Cell) -> ObjectId? {
  _ = try example.types.pointee(cell.type_id)
  address = memory.objects.get(card).address + cell.offset
  memory.peek(address, example.types.size(cell.type_id))?.object()
}

// The row shows a dangling pointer exactly if it's in scope, and its pointer's object has died.
spec fn marks_dangling(example: Program, memory: Memory, card: ObjectId, row: Row) -> Bool {
  origin = if row.is_in_scope { origin_in(example, memory, card, row.cell) } else { none }
  if origin is some(id) and has_died(memory.objects.all, id) {
    row.reading is :dangling(_, shown) and shown == id
  } else {
    row.reading is not :dangling(_, _) and watched_object(row.reading) == origin
  }
}

// The row shows a pointer to this object, and doesn't mark it as dangling.
spec fn watches(cards: Map<ObjectId, Card>, spot: Spot, id: ObjectId) -> Bool {
  reading_at(cards, spot) is some(reading) and watched_object(reading) == id
}

spec fn is_listed(watchers: Map<ObjectId, Set<Spot>>, id: ObjectId, spot: Spot) -> Bool {
  watchers.get(id) is some(spots) and spots.has(spot)
}

// The event happened in the row's own box, or ended the life of what the row pointed to.
spec fn affects(event: Event, memory: Memory, cards: Map<ObjectId, Card>, spot: Spot) -> Bool {
  match event {
    :born(id) | :wrote(id, _, _) => is_on_card(memory, id, spot.card)
    :died(id) => is_on_card(memory, id, spot.card) or watches(cards, spot, id)
    :linked(_, _, _) => false
  }
}

spec fn is_on_card(memory: Memory, id: ObjectId, card: ObjectId) -> Bool {
  object = memory.objects.all.get(Int(id)) else return false
  card == if object.role is :variable(frame, _) { frame } else { id }
}

spec fn is_marked_lost(cards: Map<ObjectId, Card>, id: ObjectId) -> Bool {
  cards.get(id)?.is_lost == true
}

// Each card is there, or not, and is marked as lost, or not, just as it was.
spec fn has_same_cards(cards: Map<ObjectId, Card>, earlier: Map<ObjectId, Card>) -> Bool {
  every id: ObjectId { cards.get(id)?.is_lost == earlier.get(id)?.is_lost }
}

spec fn has_same_readings(cards: Map<ObjectId, Card>, earlier: Map<ObjectId, Card>) -> Bool {
  every spot: Spot { reading_at(cards, spot) == reading_at(earlier, spot) }
}
