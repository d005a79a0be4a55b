type Small = Int where 1 <= it <= 6
type Request = acquire(Small) | release(u8)

test "it agrees with a search of a plain row of flags" (requests: List<Request>) {
  var spans = Spans.new(0, 20), is_used = [false; 20], held = List<(Int, Int)>()
  for request in requests {
    match request {
      :acquire(size) => {
        starts = List.filled_by(21 - size, start => start)
        lowest = starts.find_where(start => not is_used[start..start + size].has(true))
        expect spans.acquire(size) == lowest
        start = lowest else continue
        is_used[start..start + size].fill(true)
        held.push((start, size))
      }
      :release(choice) => if not held.is_empty() {
        (start, size) = held.remove(Int(choice) % held.size)
        spans.release(start, size)
        is_used[start..start + size].fill(false)
      }
    }
  }
}
