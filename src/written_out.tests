// Checks that a library call gives the same pictures and notes as its allocation, writes and `free`
// do, when they're written out in one statement.
import random
import ./test_helpers/picture_reader
import ./test_helpers/runner

data Twins { call: Text, written_out: Text }

fn copies(to: Str, from: Str, size: Int) -> Text {
  List.filled_by(size, at => "((char *){to})[{at}] = ((char *){from})[{at}]").join(", ")
}

// Makes one random change to blocks of pointers. `sizes` has that of the living block, if any, that
// each of the variables p0 to p2 points to. A size may end partway through a pointer.
fn act(edit sizes: [Int?; 3], edit rng: random.Rng) -> Twins {
  i = rng.below(3)
  j = (i + 1 + rng.below(2)) % 3
  (p, q, size) = ("p{i}", "p{j}", 4 + rng.below(10))
  room = sizes[i] else {
    sizes[i] = size
    return Twins { call: "{p} = realloc(NULL, {size})", written_out: "{p} = malloc({size})" }
  }

  item = "{p}[{rng.below(room / 4)}]"
  count = if rng.chance(0.7) { 4 } else { 1 + rng.below(room) }
  match rng.below(12) {
    0..=2 => {
      sizes[i] = none
      sizes[j] = size
      Twins {
        call: "{q} = realloc({p}, {size})",
        written_out: "{q} = malloc({size}), {copies(q, p, min(size, room))}, free({p})",
      }
    }
    3 => {
      sizes[i] = none
      Twins { call: "{p} = realloc({p}, 0)", written_out: "free({p}), {p} = NULL" }
    }
    4 => Twins {
      call: "{item} = strdup(word)",
      written_out: "{item} = malloc(2), {copies(item, "word", 2)}",
    }
    5 => {
      byte = rng.below(2)
      writes = List.filled_by(count, at => "((char *){p})[{at}] = {byte}")
      Twins { call: "memset({p}, {byte}, {count})", written_out: writes.join(", ") }
    }
    6 | 7 if sizes[j] is some(other) and count <= other => Twins {
      call: "{if rng.chance(0.5) { "memcpy" } else { "memmove" }}({p}, {q}, {count})",
      written_out: copies(p, q, count),
    }
    else => {
      link = "{item} = p{rng.below(3)}"
      Twins { call: link, written_out: link }
    }
  }
}

fn pictures_of(statements: [Text]) -> List<Text> {
  start = `char word[] = "a"; void **p0 = NULL, **p1 = NULL, **p2 = NULL;`
  source = "int main() \{ {start}\n{statements.join(";\n")}; }"
  run = runner.run(source)
  expect run.ending == :finished
  run.drawn_pages()
}

test "each picture is just as if every call were written out" (seed: Int) {
  set_time_limit(120s)
  var rng = random.new(seed), sizes: [Int?; 3] = [none; 3], script = List<Twins>()
  for _ in 0..24 { script.push(act(edit sizes, edit rng)) }

  (shown, twin) = (
    pictures_of(script.map(twins => twins.call)),
    pictures_of(script.map(twins => twins.written_out)),
  )
  expect shown.size == twin.size
  for index, page in shown {
    // The first line quotes the source.
    expect page.cut('\n').1 == twin[index].cut('\n').1
    expect picture_reader.read_page(page) is not none
  }
}
