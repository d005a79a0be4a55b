// The lines of arrows, on the same grid as the canvas.
//
// The arrows to one target are a net. They may merge, at a three-way junction, and they cross other
// nets only at right angles. So a reader who follows a line always comes to one arrowhead.
part routing

import ./arrange { indent }
import ./canvas { Canvas }
import ./layout { Plan, Rect }

pub table Direction | dx: Int | dy: Int | arm: u8 | back_arm: u8 | head: Char {
  right             | 1       | 0       | 1       | 4            | '►'
  down              | 0       | 1       | 2       | 8            | '▼'
  left              | -1      | 0       | 4       | 1            | '◄'
  up                | 0       | -1      | 8       | 2            | '▲'
}

const crossing: u8 = 15
const doorway = 4  // An arrow needs this many columns beside a wall to get away cleanly.

// The glyph for each set of arms. At a crossing, the upright line passes over the other.
const glyphs: List<Char> = "   ┌ ─┐┬ └│├┘┴┤│".char_list()

// A margin is the column beside a box's wall. It's kept for the arrows that start or end there.
type Ground = open | margin | solid

// What the router knows about one character's place in the picture.
type Tile {
  ground: Ground = :open,
  is_planned: Bool = false,  // A box is here at some time in the run.
  arms: u8 = 0,
  exits: u8 = 0,    // The arms that lead toward an arrowhead. An arrowhead has none.
  across: u32 = 0,  // The net of the level line, and of the upright one. They differ at a crossing.
  upright: u32 = 0,
}

// A row of a box, where an arrow starts or ends. The top row stands for the whole box.
pub data Terminal { box: Rect, y: Int, is_pointer: Bool = false }

// An arrow that's been drawn. It leaves its box's wall in this direction, into the tile at x and y.
pub data Wire { x: Int, y: Int, direction: Direction, net: u32 }

pub type Wires { width: Int, height: Int, max_width: Int, tiles: List<Tile>, search: Search }

pub fn Wires.new(plan: Plan) -> Wires {
  var tiles = List.filled(plan.width * plan.height, Tile {})
  for area in Set.of(plan.places.values()) {
    for y in area.y..area.y + area.height {
      for x in max(area.x - 1, 0)..=area.x + area.width {
        tiles[y * plan.width + x].is_planned = true
      }
    }
  }

  Wires {
    width: plan.width,
    height: plan.height,
    max_width: plan.max_width else plan.width,
    tiles,
    search: Search.new(plan.width, plan.height),
  }
}

pub fn Wires.search_count(self) -> Int { @search.round }

fn Wires.tile(self, x: Int, y: Int) -> edit Tile { @tiles[y * @width + x] }

fn Wires.net_of(self, target: Terminal) -> u32 { u32(target.y * @width + target.box.x + 1) }

// Claims the ground for a box, and returns the nets that are in its way, which have to be erased.
pub fn Wires.occupy(edit self, box: Rect) -> Set<u32> {
  var nets = Set<u32>()
  for y in box.y..box.y + box.height {
    for x in max(box.x - 1, 0)..=box.x + box.width {
      edit tile = @tile(x, y)
      tile.ground = if box.x <= x < box.x + box.width { :solid } else { :margin }
      if tile.arms != 0 { nets.extend([tile.across, tile.upright]) }
    }
  }

  nets
}

// Returns the nets that could spoil a new arrow: those that pass just outside either of its ends,
// and its own, which it might join somewhere awkward.
pub fn Wires.rivals(self, source: Terminal, target: Terminal) -> Set<u32> {
  var nets = Set.of([@net_of(target)])
  for Terminal { box, y, .. } in [source, target] {
    for step in 0..doorway {
      for x in [box.x - 1 - step, box.x + box.width + step] {
        if 0 <= x < @width and @tile(x, y).arms != 0 {
          nets.extend([@tile(x, y).across, @tile(x, y).upright])
        }
      }
    }
  }

  nets
}

pub fn Wires.vacate(edit self, box: Rect) {
  for y in box.y..box.y + box.height {
    for x in max(box.x - 1, 0)..=box.x + box.width { @tile(x, y).ground = :open }
  }
}

// Draws an arrow, or returns none if it would be very long or there's no way through.
pub fn Wires.connect(edit self, edit canvas: Canvas, source: Terminal, target: Terminal) -> Wire? {
  net = @net_of(target)
  path = try @find_path(source, target)
  for index, Move { x, y, direction } in path {
    edit tile = @tile(x, y)
    is_empty = tile.arms == 0
    tile.arms |= direction.back_arm
    if path.get(index + 1) is some(next) {
      tile.arms |= next.direction.arm
      tile.exits |= next.direction.arm
    }

    if is_empty or direction.dy == 0 { tile.across = net }
    if is_empty or direction.dx == 0 { tile.upright = net }
    canvas.put(x, y, if tile.exits == 0 { direction.head } else { glyphs[tile.arms] })
  }

  Wire { x: path[0].x, y: path[0].y, direction: path[0].direction, net }
}

// Erases an arrow as far as its head, or the junction where another joins it.
pub fn Wires.erase(edit self, edit canvas: Canvas, wire: Wire) {
  var x = wire.x, y = wire.y, direction = wire.direction
  loop {
    edit tile = @tile(x, y)
    is_crossing = tile.arms == crossing
    tile.arms &= ~direction.back_arm
    if is_crossing {
      if direction.dy == 0 { tile.across = tile.upright } else { tile.upright = tile.across }
    } else if tile.arms != tile.exits or tile.exits == 0 {
      canvas.put(x, y, glyphs[tile.arms])
      return
    } else {
      exit = tile.exits
      direction =
        Direction.all.first_where(way => way.arm == exit) else panic("a line has one exit")
    }

    tile.arms &= ~direction.arm
    tile.exits &= ~direction.arm
    canvas.put(x, y, glyphs[tile.arms])
    (x, y) = (x + direction.dx, y + direction.dy)
  }
}
