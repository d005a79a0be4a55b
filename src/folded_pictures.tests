// Reads back a program's pictures with and without `--fold`, and folds the plain ones by hand.
import ./test_helpers/array_generator
import ./test_helpers/picture_reader { Drawn, Row }
import ./test_helpers/runner { first_pictures }
import ./test_helpers/scope_generator

// Takes a label such as "m[1][2]" apart, into "m[1]" and "2". It's none for a variable or a field.
fn item(label: Str) -> (Str, Str)? {
  (array, index) = (try label.strip_suffix("]")).cut_last('[')
  (array, try index)
}

// Returns the name of a row's first item.
fn first_item(label: Str) -> Text {
  (start, rest) = label.cut_text("..")
  if rest is none { start } else { "{start}]" }
}

// Says where a row's arrow ends, as in "main.a[3]", by the note if it has no room.
fn target(page: Str, box: Drawn, row: Row) -> Text? {
  if row.sign == '○' { return picture_reader.noted_target(page, box, row) }
  row.arrow_to.map(name => first_item(name))
}

// A row that isn't blank. An arrow that has no room counts as one that has.
data Shown { label: Text, value: Text, is_marked: Bool, sign: Char?, target: Text? }

fn shown_rows(page: Str, box: Drawn) -> List<Shown> {
  box.rows.filter(row => not row.value.is_empty()).map(row => Shown {
    label: row.label,
    value: row.value,
    is_marked: row.is_marked,
    sign: if row.sign == '○' { '●' } else { row.sign },
    target: target(page, box, row),
  })
}

// `targets` has the labels of the rows that arrows end at.
fn fold_by_hand(rows: [Shown], targets: [Text]) -> List<Shown> {
  var folded = List<Shown>()
  kind = rows.map(row => {
    (array, index) = item(row.label) else return (row.label, false, "", false)
    is_apart = row.sign is not none or (index != "0" and targets.has(row.label))
    (Text(if is_apart { row.label } else { array }), not is_apart, row.value, row.is_marked)
  })

  for run in List.filled_by(rows.size, at => at).chunks_by(at => kind[at]) {
    (first, last) = (rows[run[0]], rows[run[run.size - 1]])
    if kind[run[0]].1 and run.size >= 4 {
      index = item(last.label)?.1 else panic("it's an item")
      folded.push(Shown { ..first, label: "{first.label.trim_suffix("]")}..{index}]" })
    } else {
      folded.append(run.map(at => rows[at]))
    }
  }

  folded
}

// Returns a page's heading and notes, apart from those about arrows that have no room.
fn words(page: Str) -> List<Str> {
  page.lines()
    .filter(line => line.starts_with("Step") or (line.ends_with(".") and not line.contains("○")))
}

// Where a box was first seen, and the fewest blank rows that it has had.
data Seen { place: (Int, Int, Int, Int), blanks: Int }

// Returns the fewest blank rows that each block has had.
fn check_folding(source: Str, width: Int) -> List<Int> {
  (plain_pages, folded_pages) =
    (first_pictures(source, width, false), first_pictures(source, width, true))
  expect folded_pages.map(page => words(page).join("\n"))
    == plain_pages.map(page => words(page).join("\n"))

  var seen = Map<Text, Seen>()
  for step, page in folded_pages {
    plain_page = plain_pages[step]
    plain = picture_reader.read_page(plain_page) else panic("each step has a picture")
    boxes = picture_reader.read_page(page) else panic("each step has a picture")
    expect boxes.map(box => box.name).sorted() == plain.map(box => box.name).sorted()
    targets = plain.flat_map(box => box.rows.filter_map(row => target(plain_page, box, row)))
    for box in boxes {
      twin = plain.first_where(other => other.name == box.name) else panic("the names are the same")
      own = targets.filter_map(name => name.strip_prefix("{box.name}.").map(label => Text(label)))
      rows = shown_rows(page, box)
      expect rows == fold_by_hand(shown_rows(plain_page, twin), own)
      expect box.footer.contains("LOST") == twin.footer.contains("LOST")
      expect box.footer.contains("new") == twin.footer.contains("new")
      if twin.rows.all(row => not row.is_marked or not row.value.is_empty()) {
        expect box.rows.all(row => not row.is_marked or not row.value.is_empty())
      }

      here = Seen {
        place: (box.x, box.y, box.width, box.rows.size),
        blanks: box.rows.size - rows.size,
      }

      edit first = seen.get_or_insert(box.name, here)
      expect first.place == here.place and box.rows.size <= twin.rows.size
      first.blanks = min(first.blanks, here.blanks)
    }
  }

  seen.keys().filter(name => name.starts_with("#")).map(name => seen[name].blanks)
}

type Width = Int where 40 <= it <= 200

test "a folded picture shows what the plain one does, in boxes that keep their place and size" (
  seed: Int,
  width: Width,
) {
  set_time_limit(120s)

  // Each block is one array, so at some step it needs all its rows.
  expect check_folding(array_generator.generate(seed), width).all(blanks => blanks == 0)
}

test "so does that of a loop that clears an array, or walks along one" {
  set_time_limit(120s)
  _ = check_folding(
    each(
      `int main() { int a[40]; for (int i = 0; i < 40; i++) a[i] = 0; }`,
      `int main() { char s[9] = "", *p = s; while (p < s + 9) p++; }`,
    ),
    80,
  )
}

test "with no long arrays, folding changes nothing" (seed: Int, width: Width) {
  set_time_limit(120s)
  source = scope_generator.generate(seed, 20).source
  expect first_pictures(source, width, true) == first_pictures(source, width, false)
}

// The first test would show little if the programs stopped doing these things.
test "the programs run to their end, and often have each thing that they're meant to try" {
  set_time_limit(120s)
  runs =
    List.filled_by(20, seed => first_pictures(array_generator.generate(seed), 120, true).join(""))
  expect runs.all(run => run.contains("main returns"))
  for text in ["✗ `t[", "! `t[", "LOST", "0x??????01", "*m[1][0..", "►│ a[0.."] {
    expect runs.count(run => run.contains(text)) >= 2
  }
}
