// Calls the routines at random, and checks the printed pictures against a plain model.
import random
import ./program { Routine }
import ./test_helpers/picture_reader
import ./test_helpers/runner

const array_size = 6

table Array | text: Str | variable: Str {
  alone     | "a"       | "a"
  first     | "s.b"     | "s"
  second    | "s.c"     | "s"
}

// With no array, it's NULL.
data Place { array: Array?, offset: Int }

data Stop { reason: Text }

// The bytes of each array in turn.
type Model { bytes: List<u8?> }

fn Place.text(self) -> Text { "({@array?.text else "(char *)NULL"} + {@offset})" }

// Returns where the model keeps the byte that's `index` past a place.
fn Place.slot(self, index: Int) -> Int {
  array = @array else fail Stop { reason: "it follows a NULL pointer" }
  if not 0 <= @offset + index < array_size {
    fail Stop { reason: "it reaches outside `{array.text}` in main, which has {array_size} bytes" }
  }

  Int(array) * array_size + @offset + index
}

fn Model.use(self, place: Place, index: Int) -> u8 {
  @bytes[place.slot(index)] else fail Stop {
    reason: "it reads a value that was never set, from `{place.array?.variable else ""}` in main",
  }
}

// Returns a string's bytes, with its final 0 if that's among the first `limit`.
fn Model.string(self, place: Place, limit: Int = 99) -> List<u8?> {
  var found = List<u8?>()
  for index in 0..limit {
    byte = @use(place, index)
    found.push(byte)
    if byte == 0 { break }
  }

  found
}

// Returns a call's number, or 0 if its result is its target.
fn Model.call(edit self, routine: Routine, to: Place, from: Place, count: Int, fill: Int) -> Int {
  if has_count(routine) and count < 0 { fail Stop { reason: "its count is negative" } }
  if routine is :strlen { return @string(to).size - 1 }
  if routine is :strcmp {
    for index in 0..99 {
      (left, right) = (@use(to, index), @use(from, index))
      if left != right {
        return if left < right { -1 } else { 1 }
      }

      if left == 0 { return 0 }
    }
  }

  var source = List<u8?>(), start = 0
  if routine is :memcpy | :memmove {
    for index in 0..count { source.push(@bytes[from.slot(index)]) }
  } else if routine is not :memset {
    source = @string(from, if routine is :strncpy { count } else { 99 })
  }

  if routine is :strcat { start = @string(to).size - 1 }
  var written = List<Int>()
  for index in 0..if has_count(routine) { count } else { source.size } {
    written.push(to.slot(start + index))
  }

  for index in 0..source.size {
    if routine is not :memmove and written.has(from.slot(index)) {
      fail Stop { reason: "it copies between places that overlap" }
    }
  }

  source.grow_to(written.size, if routine is :memset { u8.wrap(fill) } else { 0 })
  for index, slot in written { @bytes[slot] = source[index] }
  0
}

fn has_count(routine: Routine) -> Bool { routine is :memcpy | :memmove | :memset | :strncpy }

fn call_text(routine: Routine, to: Place, from: Place, count: Int, fill: Int) -> Text {
  arguments = match routine {
    :strlen => to.text()
    :strcmp | :strcpy | :strcat => "{to.text()}, {from.text()}"
    :memcpy | :memmove | :strncpy => "{to.text()}, {from.text()}, {count}"
    :memset => "{to.text()}, {fill}, {count}"
  }

  call = "{routine.name}({arguments})"
  if routine is :strlen | :strcmp { call } else { "(char *){call} - {to.text()}" }
}

fn any_place(edit rng: random.Rng) -> Place {
  Place {
    array: if rng.chance(0.05) { none } else { Array.all[rng.below(3)] },
    offset: rng.below(8) - 1,
  }
}

fn any_byte(edit rng: random.Rng) -> Int { [0, 0, 97, 97, 98, 200, 256][rng.below(7)] }

// Returns the values in main's frame, as the last picture shows them.
fn last_values(source: Str) -> List<Text> {
  pages = runner.run(source).drawn_pages()
  boxes = picture_reader.read_page(pages[pages.size - 1]) else panic("the page has a picture")
  boxes[0].rows.map(row => copy row.value.cut(' ').0)
}

test "the routines do what a plain model does, and one that stops has written nothing" (seed: Int) {
  set_time_limit(120s)
  var rng = random.new(seed), model = Model { bytes: List<u8?>.filled(3 * array_size, none) }
  var source = `int main() { char a[6]; struct { char b[6], c[6]; } s; int n = 0;`, number = 0
  for slot in 0..model.bytes.size {
    if rng.chance(0.1) { continue }
    byte = any_byte(edit rng)
    source.add(" {Array.all[slot / array_size].text}[{slot % array_size}] = {byte};")
    model.bytes[slot] = u8.wrap(byte)
  }

  // A call that stops is tried as the end of the program so far, and then left out.
  for _ in 0..12 {
    routine = Routine.all[rng.below(Routine.all.size)]
    (to, from) = (any_place(edit rng), any_place(edit rng))
    (count, fill) = (rng.below(7) - 1, any_byte(edit rng))
    longer = "{source}\nn = {call_text(routine, to, from, count, fill)};"
    var reason: Text? = none
    {
      number = model.call(routine, to, from, count, fill)
      source = longer
    } catch stop {
      reason = stop.reason
    }

    whole = "{longer} 1 / 0; }"
    expect runner.fault(whole) == (reason else "it divides by zero")
    bytes = model.bytes.map(byte => byte.map(value => "{i8.wrap(value)}") else "?")
    expect last_values(whole) == bytes + ["{number}"]
  }
}
