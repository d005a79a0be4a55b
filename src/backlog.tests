import ./layout { Plan }

// Each digit asks for that row's arrow, or erases it if it's after a minus. Returns the work that's
// left, in the same form.
fn work(requests: Str) -> Text {
  plan = Plan { places: Map(), stack_x: 0, heap_x: 0, width: 1, height: 1 }
  var backlog = Backlog.new(Drawing.new(plan)), left = List<Text>()
  end = Terminal { box: Rect { x: 0, y: 0, width: 1, height: 1 }, y: 0 }
  for word in requests.words() {
    row = word.to_int() else panic("it's a number")
    spot = Spot { card: ObjectId(1), row: row.abs() }
    if row < 0 { backlog.erase(spot) } else { backlog.draw(spot, end, end) }
  }

  for job in backlog.jobs {
    left.append(job.erased.map(spot => "-{spot.row}"))
    left.push("{job.spot.row}")
  }

  (left + backlog.erased.map(spot => "-{spot.row}")).join(" ")
}

expect work("1 2 3 -2 -3") == "1"
expect work("1 -2") == "1"

// The second arrow has to go around the first.
expect work("1 2 -1 1") == "1 2 -1 1"

// Once the second has gone too, nothing depends on the first.
expect work("1 2 -1 1 -1 1 -2 -1 3") == "3"
expect work("1 2 -1 3 -3") == "1 2 -1"
