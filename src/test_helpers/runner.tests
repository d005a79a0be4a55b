// Runs whole examples for the tests. `run` is the one way to do that, and the rest are shorthands.
import ../compiler/compiler
import ../lesson { Ending, Settings }

const step_limit = 10_000

// The introduction has the key, and then there's a page for each step that's shown.
pub data Run { introduction: Text, pages: List<Text>, ending: Ending }

// The defaults are the command's. The test fails if the program runs out of steps, unless it has
// chosen its own `max_steps`.
pub fn run(
  source: Str,
  from: Int = 1,
  to: Int? = none,
  width: Int = 120,
  max_steps: Int? = none,
  draws_every_step: Bool = false,
  is_folded: Bool = false,
) -> Run {
  var pages = List<Text>()
  settings = Settings {
    width,
    max_steps: max_steps else step_limit,
    from,
    to,
    draws_every_step,
    is_folded,
  }

  ending = lesson.present(compiler.compile(source), settings, page => pages.push(page))
  if max_steps is none { expect ending is not :out_of_steps }
  introduction = pages.remove(0)
  Run { introduction, pages, ending }
}

// Returns the pages that have a picture.
pub fn Run.drawn_pages(self) -> List<Text> { @pages.filter(page => page.contains("HEAP\n")) }

// Returns what's printed after the key.
pub fn shown(source: Str, from: Int = 1, to: Int? = none, is_folded: Bool = false) -> Text {
  Run { introduction, pages, .. } = run(source, from, to, is_folded: is_folded)
  shapes = introduction.cut_text("don't meet.\n").1 else panic("the key comes first")
  "{shapes}{pages.join("")}".trim()
}

// Returns up to 200 steps, each with a picture, so that runs can be compared page by page.
pub fn first_pictures(source: Str, width: Int, is_folded: Bool, from: Int = 1) -> List<Text> {
  run(
    source,
    from,
    width: width,
    max_steps: 200,
    draws_every_step: true,
    is_folded: is_folded,
  ).pages
}

// Returns the last page before main returns, or that of the step that goes wrong.
pub fn last_page(declarations: Str, body: Str) -> Text {
  pages = run("{declarations} int main() \{ {body} }").pages
  pages.last_where(page => not page.contains("main returns")) else panic("main is called")
}

// Returns the notes on that page, as one line. The body may call `id`, which returns its pointer.
pub fn last_notes(body: Str) -> Text {
  lines = last_page("int *id(int *p) \{ return p; }", body).lines()
  notes = lines.filter(line => line.starts_with("  ") and line.ends_with("."))
  notes.map(line => line.trim()).join(" ")
}

// Returns why the program stops, or none if it doesn't.
pub fn fault(source: Str) -> Text? {
  if run(source, from: step_limit + 1).ending is :faulted(_, reason) { reason } else { none }
}

// Returns the line and the reason, or none if the program isn't refused.
pub fn refusal(source: Str) -> (Int, Text)? {
  _ = compiler.compile(source) catch e { return (e.line, e.message) }
  none
}
