// Runs whole examples for other tests.
import ./compiler/compiler
import ./lesson { Settings }

// Returns what `--width 100` prints after the key.
pub fn shown(source: Str, from: Int = 1, to: Int? = none) -> Text {
  var text = ""
  settings = Settings { width: 100, max_steps: 1000, from, to }
  _ = lesson.present(compiler.compile(source), settings, page => text.add(page))
  (text.cut_text("don't meet.\n").1 else panic("the key comes first")).trim()
}

// Returns why the program stops, or none if it doesn't.
pub fn fault(source: Str) -> Text? {
  settings = Settings { width: 100, max_steps: 1000, from: 1001 }
  ending = lesson.present(compiler.compile(source), settings, _ => {})
  expect ending is not :out_of_steps
  if ending is :faulted(_, reason) { reason } else { none }
}
