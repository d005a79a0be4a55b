import ./layout { Rect }
import ./objects { ObjectId }

// Each digit asks for that row's arrow, or erases it if it's after a minus. Returns the work that's
// left, in the same form.
fn work(requests: Str) -> Text {
  var backlog = Backlog.new(), left = List<Text>()
  end = Terminal { box: Rect { x: 0, y: 0, width: 1, height: 1 }, y: 0 }
  for word in requests.words() {
    row = word.to_int() else panic("it's a number")
    spot = Spot { card: ObjectId(1), row: row.abs() }
    if row < 0 { backlog.erase(spot) } else { backlog.draw(spot, end, end) }
  }

  (jobs, erased) = backlog.clear()
  for job in jobs {
    left.append(job.erased.map(spot => "-{spot.row}"))
    left.push("{job.spot.row}")
  }

  (left + erased.map(spot => "-{spot.row}")).join(" ")
}

expect work("1 2 3 -2 -3") == "1"
expect work("1 -2") == "1"

// The second arrow has to go around the first.
expect work("1 2 -1 1") == "1 2 -1 1"

// Once the second has gone too, nothing depends on the first.
expect work("1 2 -1 1 -1 1 -2 -1 3") == "3"
expect work("1 2 -1 3 -3") == "1 2 -1"
