// Runs whole examples for other tests.
import ../compiler/compiler
import ../lesson { Settings }

// Returns what's printed after the key.
pub fn shown(source: Str, from: Int = 1, to: Int? = none, width: Int = 100) -> Text {
  var text = ""
  settings = Settings { width, max_steps: 1000, from, to }
  _ = lesson.present(compiler.compile(source), settings, page => text.add(page))
  (text.cut_text("don't meet.\n").1 else panic("the key comes first")).trim()
}

// Returns the last page before main returns, or that of the step that goes wrong.
pub fn last_page(declarations: Str, body: Str) -> Text {
  text = shown("{declarations} int main() \{ {body} }")
  text.split_text("Step ").last_where(page => not page.contains("main returns"))
    else panic("main is called")
}

// Returns each page that has a picture, of a program that has to run to its end or to a fault.
pub fn drawn_pages(source: Str, width: Int) -> List<Text> {
  var pages = List<Text>()
  ending = lesson.present(compiler.compile(source), Settings { width, max_steps: 10_000 }, page => {
    if page.contains("HEAP\n") { pages.push(page) }
  })

  expect ending is not :out_of_steps
  pages
}

// Returns a page's picture, from its heading down.
pub fn picture(page: Str) -> List<Str> {
  lines = page.lines()[2..].filter(line => not line.ends_with("."))
  lines[..=lines.find_last_where(line => not line.is_empty()) else panic("there's a heading")]
}

// Returns why the program stops, or none if it doesn't.
pub fn fault(source: Str) -> Text? {
  settings = Settings { width: 100, max_steps: 1000, from: 1001 }
  ending = lesson.present(compiler.compile(source), settings, _ => {})
  expect ending is not :out_of_steps
  if ending is :faulted(_, reason) { reason } else { none }
}
