// The boxes and arrows that are on the canvas. An arrow goes by the row that it starts from.
import ./canvas { Canvas }
import ./layout { Plan, Rect }
import ./objects { ObjectId }
import ./scene { Spot }
import ./wires { Direction, Terminal, Wire, Wires }

pub type Drawing {
  pub readonly canvas: Canvas,
  wires: Wires,
  arrows: Map<Spot, Wire> = Map(),
  nets: Map<u32, Set<Spot>> = Map(),
}

pub spec fn Drawing.has_arrow(self, spot: Spot) -> Bool {
  any net: u32 { @nets.get(net) is some(members) and members.has(spot) }
}

pub fn Drawing.new(plan: Plan) -> Drawing {
  Drawing { canvas: Canvas.new(plan.width, plan.height), wires: Wires.new(plan) }
}

pub fn Drawing.search_count(self) -> Int { @wires.search_count() }

// Returns the way that a row's arrow leaves its box, if it has one.
pub fn Drawing.direction(self, spot: Spot) -> Direction? { @arrows.get(spot)?.direction }

// Keeps new arrows off a box's place, and returns those that cross it already. They have to be
// erased before the box is added.
pub fn Drawing.reserve(edit self, box: Rect) -> Set<Spot> {
  var crossing = Set<Spot>()
  for net in @wires.occupy(box) { crossing.add_all(@nets[net]) }
  crossing
}

pub fn Drawing.add_box(edit self, card: ObjectId, box: Rect) { @canvas.add_box(card, box) }

pub fn Drawing.remove_box(edit self, card: ObjectId) {
  @wires.vacate(@canvas.boxes[card])
  @canvas.remove_box(card)
}

// Returns the arrows that could spoil a new one.
pub fn Drawing.rivals(self, from: Terminal, to: Terminal) -> List<Spot> {
  claim every spot in result { @has_arrow(spot) }

  var found = List<Spot>()
  for net in @wires.rivals(from, to) {
    members = @nets.get(net) else continue
    found.append(members.keys())
  }

  found
}

// Does nothing if there's no room for the arrow.
pub fn Drawing.connect(edit self, spot: Spot, from: Terminal, to: Terminal) {
  claim identical(@canvas.boxes, old @canvas.boxes)
  claim every other: Spot {
    if @has_arrow(other) { (old self).has_arrow(other) or other == spot }
  }

  wire = @wires.connect(edit @canvas, from, to) else return
  @arrows[spot] = wire
  @nets.get_or_insert(wire.net, Set()).add(spot)
}

pub fn Drawing.disconnect(edit self, spot: Spot) {
  claim identical(@canvas.boxes, old @canvas.boxes)
  claim every other: Spot {
    if @has_arrow(other) { (old self).has_arrow(other) }
  }

  wire = @arrows.swap_remove(spot) else return
  @wires.erase(edit @canvas, wire)
  _ = @nets[wire.net].swap_remove(spot)
  if @nets[wire.net].is_empty() { _ = @nets.swap_remove(wire.net) }
}

pub fn Drawing.write(edit self, card: ObjectId, line: Int, text: Str) {
  @canvas.write(card, line, text)
}

pub fn Drawing.text(edit self) -> Text { @canvas.text() }
