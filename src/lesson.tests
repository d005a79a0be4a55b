// Checks that the steps that aren't shown do little work, and change no later picture.
import ./compiler/compiler
import ./test_helpers/array_generator
import ./test_helpers/link_generator
import ./test_helpers/runner { first_pictures }
import ./test_helpers/scope_generator

// Counts the searches for paths in a folded run that shows no picture.
fn hidden_searches(source: Str) -> Int {
  example = compiler.compile(source)
  settings = Settings { width: 120, max_steps: 10_000, from: 10_001, is_folded: true }
  var lesson = Lesson.new(example, settings)
  expect lesson.play(settings, _ => {}) is :too_short(_)
  lesson.diagram.search_count()
}

// Each splits and joins the stretches of `s`, which has $N items, over and over.
table Sweep | text: Str {
  forward   | `for (int j = 0; j < $N; j++) s[j] = 0;`
  backward  | `for (int j = $N - 1; j >= 0; j--) s[j] = 0;`
  distinct  | `for (int j = 0; j < $N; j++) s[j] = j;`
}

type PupilCount = Int where 2 <= it <= 6

test "until a picture is shown, moving the same arrows more often takes no more searches" (
  count: PupilCount,
  sweep: Sweep,
  is_on_heap: Bool,
) {
  set_time_limit(120s)
  source = """
    struct Pupil \{ char name[$N]; int *marks; };
    int main() \{
      struct Pupil {if is_on_heap { "*all = malloc({count} * sizeof *all)" } else { "all[{count}]" }};
      for (int i = 0; i < {count}; i++) all[i].marks = malloc(4);
      for (int i = 0; i < {count}; i++) {sweep.text.replace("s[", "all[i].name[")}
    }
    """
  expect hidden_searches(source.replace("$N", "40")) <= hidden_searches(source.replace("$N", "20"))
}

type Width = Int where 40 <= it <= 200

// Arrows wait to be drawn while steps aren't shown, which must never change where they go.
test "a run that starts to show at any step has the whole run's pictures" (
  seed: Int,
  width: Width,
  is_folded: Bool,
) {
  set_time_limit(120s)
  for source in [
    array_generator.generate(seed),
    link_generator.generate(seed, 20).source,
    scope_generator.generate(seed, 10).source,
  ] {
    whole = first_pictures(source, width, is_folded)
    for from in [whole.size / 2, whole.size - 3] {
      expect first_pictures(source, width, is_folded, from) == whole[from - 1..]
    }
  }
}
