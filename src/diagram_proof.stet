// The terms that the diagram's claims are written in.
part of diagram

// The row has an arrow, and the step brings a box or an arrow that may need its place.
spec fn Diagram.may_move(self, cards: Map<ObjectId, Card>, update: Update, spot: Spot) -> Bool {
  @backlog.has_arrow(spot)
    and (update.opened.size > 0 or any changed in update.changed { shows_arrow(cards, changed) })
}

spec fn Diagram.has_boxes_after(
  self,
  earlier: Diagram,
  opened: [ObjectId],
  closed: [ObjectId],
) -> Bool {
  every card: ObjectId {
    @backlog.boxes().has(card)
      == (opened.has(card) or (earlier.backlog.boxes().has(card) and not closed.has(card)))
  }
}
