// Decides where each arrow starts and ends, and which have the first choice of paths.
import ./backlog { Backlog }
import ./layout { Plan, Rect }
import ./objects { ObjectId }
import ./scene { Card, Spot }
import ./sources { Sources }
import ./wires { Terminal }

// A link that's longer than this has to wind anyway, and takes the paths that are left.
const neighbor_distance = 50

pub spec fn shows_arrow(cards: Map<ObjectId, Card>, spot: Spot) -> Bool {
  cards.get(spot.card) is some(card) and card.rows.get(spot.row)?.reading is some(:arrow(_, _, _))
}

// Erases the arrows that cross a new box's place, and returns their pointers.
pub fn make_way(edit backlog: Backlog, box: Rect) -> Set<Spot> {
  claim backlog.has_no_new_arrow(old backlog) and identical(backlog.boxes(), (old backlog).boxes())
  claim every spot in result { (old backlog).has_arrow(spot) }

  displaced = backlog.catch_up().reserve(box)
  for spot in displaced { backlog.erase(spot) }
  displaced
}

// Erases the lesser arrows that are in the way of any new link between neighbors, and returns their
// pointers.
pub fn claim_right_of_way(
  edit backlog: Backlog,
  plan: Plan,
  sources: Sources,
  renewed: [Spot],
) -> Set<Spot> {
  claim backlog.has_no_new_arrow(old backlog) and identical(backlog.boxes(), (old backlog).boxes())
  claim every spot in result {
    (old backlog).has_arrow(spot) and any link in renewed { shows_arrow(sources.cards, link) }
  }

  var displaced = Set<Spot>()
  for spot in renewed {
    displaced.add_all(erase_rivals(edit backlog, plan, sources, spot))
  }

  displaced
}

fn erase_rivals(edit backlog: Backlog, plan: Plan, sources: Sources, spot: Spot) -> Set<Spot> {
  claim backlog.has_no_new_arrow(old backlog) and identical(backlog.boxes(), (old backlog).boxes())
  claim every other in result {
    (old backlog).has_arrow(other) and shows_arrow(sources.cards, spot)
  }

  (from, to) = ends(plan, sources, spot) else return Set()
  own = precedence(plan, sources, spot)
  if own > (false, neighbor_distance) { return Set() }

  rivals = backlog.catch_up().rivals(from, to)
  displaced = Set.of(rivals.filter(other => precedence(plan, sources, other) > own))
  for other in displaced { backlog.erase(other) }
  displaced
}

pub fn draw_all(edit backlog: Backlog, plan: Plan, sources: Sources, pointers: Set<Spot>) {
  claim identical(backlog.boxes(), (old backlog).boxes())

  if pointers.is_empty() { return }
  for spot in pointers.keys().sorted_by(spot => precedence(plan, sources, spot)) {
    if ends(plan, sources, spot) is some((from, to)) { backlog.draw(spot, from, to) }
  }

  backlog.catch_up_if_full()
}

// The links that make a structure have the first choice of paths, shortest first, and those from
// the stack go around them.
fn precedence(plan: Plan, sources: Sources, spot: Spot) -> (Bool, Int) {
  (from, to) = ends(plan, sources, spot) else return (false, 0)
  (from.box.x < plan.heap_x, (from.box.x - to.box.x).abs() + 2 * (from.y - to.y).abs())
}

// Returns where a row's arrow starts and ends, if it has one.
fn ends(plan: Plan, sources: Sources, spot: Spot) -> (Terminal, Terminal)? {
  :arrow(_, _, target) = sources.row(spot).reading else return none
  (terminal(plan, sources, spot.card, spot.row), terminal(plan, sources, target.card, target.row))
}

fn terminal(plan: Plan, sources: Sources, card: ObjectId, which: Int?) -> Terminal {
  box = plan.places[card]
  row = which else return Terminal { box, y: box.y }
  type_id = sources.row(Spot { card, row }).cell.type_id
  Terminal {
    box,
    y: box.y + 1 + row,
    is_pointer: sources.example.types.pointee(type_id) is not none,
  }
}
