// The parts of the boxes that have to be drawn again for the next picture. They add up over the
// steps that aren't shown.
import ./box_text
import ./layout { Plan }
import ./marks { Marks }
import ./objects { ObjectId }
import ./scene { Card, Spot, Update }

pub data Stale { rows: Set<Spot> = Set(), borders: Set<ObjectId> = Set() }

// `faded` has the marks of the step before, which this one takes away.
pub fn Stale.follow(
  edit self,
  plan: Plan,
  cards: Map<ObjectId, Card>,
  update: Update,
  faded: Marks,
) {
  claim every spot: Spot {
    is_due = (old @rows).has(spot) or faded.changed_rows.has(spot) or update.changed.has(spot)
    if is_due {
      @rows.has(spot) or update.closed.has(spot.card)
    } else {
      not @rows.has(spot) or update.opened.has(spot.card) or update.lost.has(spot.card)
    }
  }

  @rows.add_all(faded.changed_rows)
  @borders.add_all(faded.new_boxes)
  @rows.extend(update.changed)
  for card in update.opened + update.lost {
    @borders.add(card)
    add_rows(edit @rows, card, cards[card].rows.size)
  }

  for card in update.closed {
    _ = @borders.swap_remove(card)
    remove_rows(edit @rows, card, box_text.row_count(plan.places[card]))
  }
}

fn add_rows(edit rows: Set<Spot>, card: ObjectId, count: Int) {
  claim every spot: Spot {
    rows.has(spot) == ((old rows).has(spot) or (spot.card == card and 0 <= spot.row < count))
  }

  for row in 0..count { rows.add(Spot { card, row }) }
}

fn remove_rows(edit rows: Set<Spot>, card: ObjectId, count: Int) {
  claim every spot: Spot {
    rows.has(spot) == ((old rows).has(spot) and not (spot.card == card and 0 <= spot.row < count))
  }

  for row in 0..count { _ = rows.swap_remove(Spot { card, row }) }
}
