// What a picture marks as the work of its step.
import ./objects { ObjectId }
import ./scene { Spot, Update }

pub data Marks { changed_rows: Set<Spot> = Set(), new_boxes: Set<ObjectId> = Set() }

pub fn Marks.of(update: Update) -> Marks {
  var marks = Marks { new_boxes: Set.of(update.opened) }
  for spot in update.changed {
    if not marks.new_boxes.has(spot.card) and not update.moved.has(spot) {
      marks.changed_rows.add(spot)
    }
  }

  marks
}
