import ./objects { ObjectId }

const left_box = Rect { x: 0, y: 0, width: 3, height: 5 }
const upper_box = Rect { x: 10, y: 1, width: 3, height: 2 }
const lower_box = Rect { x: 10, y: 5, width: 3, height: 2 }

type Bench { wires: Wires, canvas: Canvas }

fn Bench.new() -> Bench {
  boxes = [left_box, upper_box, lower_box]
  places = Map.of(boxes, box => (ObjectId(box.y), box))
  var wires = Wires.new(Plan { places, stack_x: 0, heap_x: 10, width: 16, height: 8 })
  var canvas = Canvas.new(16, 8)
  for box in boxes {
    _ = wires.occupy(box)
    canvas.add_box(ObjectId(box.y), box)
    for line in 0..box.height { canvas.write(ObjectId(box.y), line, "###") }
  }

  Bench { wires, canvas }
}

fn Bench.connect(edit self, y: Int, to: Rect) -> Wire {
  source = Terminal { box: left_box, y }
  @wires.connect(edit @canvas, source, Terminal { box: to, y: to.y }) else panic("there's room")
}

test "arrows to one box merge, and one can be erased without the other" {
  var bench = Bench.new()
  first = bench.connect(1, upper_box)
  _ = bench.connect(3, upper_box)
  expect bench.canvas.text() == """
    ###
    ###─────┬►###
    ###     │ ###
    ###─────┘
    ###
              ###
              ###

    """
  bench.wires.erase(edit bench.canvas, first)
  expect bench.canvas.text() == """
    ###
    ###     ┌►###
    ###     │ ###
    ###─────┘
    ###
              ###
              ###

    """
}

test "arrows to different boxes cross, and leave nothing behind" {
  var bench = Bench.new()
  blank = bench.canvas.text()
  first = bench.connect(3, upper_box)
  second = bench.connect(2, lower_box)
  expect bench.canvas.text() == """
    ###
    ###     ┌►###
    ###────┐│ ###
    ###────│┘
    ###    │
           └─►###
              ###

    """
  for wire in each([first, second], [second, first]) { bench.wires.erase(edit bench.canvas, wire) }
  expect bench.canvas.text() == blank
}

test "a new box reports the nets in its way" {
  var bench = Bench.new()
  wire = bench.connect(1, upper_box)
  expect bench.wires.occupy(Rect { x: 6, y: 0, width: 1, height: 3 }).keys() == [wire.net]
}

test "there's no arrow if there's no way through" {
  var bench = Bench.new()
  _ = bench.wires.occupy(Rect { x: 6, y: 0, width: 1, height: 8 })
  target = Terminal { box: upper_box, y: 1 }
  expect bench.wires.connect(edit bench.canvas, Terminal { box: left_box, y: 1 }, target) is none
}
