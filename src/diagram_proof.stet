// The terms that the diagram's claims are written in.
part of diagram

spec fn is_in_a_net(nets: Map<u32, Set<Spot>>, spot: Spot) -> Bool {
  any net: u32 { nets.get(net) is some(members) and members.has(spot) }
}

// The row's arrow is drawn, or is waiting to be.
spec fn has_arrow(nets: Map<u32, Set<Spot>>, jobs: [Job], spot: Spot) -> Bool {
  is_in_a_net(nets, spot) or any job in jobs { job.spot == spot }
}

spec fn Diagram.has_no_new_arrow(self, earlier: Diagram) -> Bool {
  every spot: Spot {
    if has_arrow(@nets, @backlog.jobs, spot) { has_arrow(earlier.nets, earlier.backlog.jobs, spot) }
  }
}

spec fn only_shrank(nets: Map<u32, Set<Spot>>, earlier: Map<u32, Set<Spot>>) -> Bool {
  every spot: Spot {
    if is_in_a_net(nets, spot) { is_in_a_net(earlier, spot) }
  }
}

spec fn shows_arrow(cards: Map<ObjectId, Card>, spot: Spot) -> Bool {
  cards.get(spot.card) is some(card) and card.rows.get(spot.row)?.reading is some(:arrow(_, _, _))
}

// The row has an arrow, and the step brings a box or an arrow that may need its place.
spec fn Diagram.may_move(self, cards: Map<ObjectId, Card>, update: Update, spot: Spot) -> Bool {
  has_arrow(@nets, @backlog.jobs, spot)
    and (update.opened.size > 0 or any changed in update.changed { shows_arrow(cards, changed) })
}

spec fn Diagram.has_boxes_after(
  self,
  earlier: Diagram,
  opened: [ObjectId],
  closed: [ObjectId],
) -> Bool {
  every card: ObjectId {
    @canvas.boxes.has(card)
      == (opened.has(card) or (earlier.canvas.boxes.has(card) and not closed.has(card)))
  }
}
