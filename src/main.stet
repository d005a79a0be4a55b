// memdraw [FILE]
//
// Runs a small C program on an invented machine, and draws its stack and heap after each step.
import cli
import io
import system
import ./compiler/compiler
import ./lesson { Settings }

const narrowest = 40
const widest = 1000
const usual_width = 120
const closed_pipe: u8 = 141  // Quitting a pager early is no error, so end as other tools do.
const clear_screen = "\u{1b}[H\u{1b}[2J"

type Width = Int where narrowest <= it <= widest
type StepNumber = Int where it >= 1

// Draws the stack and the heap after each step of a small C program.
data Options {
  file: cli.File?,
  pause: Bool,                     // show one step at a time, and wait for Enter
  fold: Bool,                      // draw four or more equal neighbors in an array as one row
  from: StepNumber = 1,            // the first step to show
  to: StepNumber?,                 // the last step to show
  width: Width?,                   // the columns to fit in (default: the terminal's, or else 120)
  max_steps: StepNumber = 10_000,  // stop after this many steps, in case the program never ends
}
  where from <= (to else from), "--from is after --to",
    not pause or file is not none, "--pause needs a FILE, since it reads the keyboard"

Options is cli.Cli { file as "FILE", pause as "-p --pause", width as "-w --width" }

fn report(exit_code: u8, message: Str) -> u8 {
  io.report(exit_code, "memdraw: {system.unquoted_line(message)}")
}

fn read_source(file: cli.File?) -> List<u8> {
  input = io.reader_or_stdin(file?.path())
  input.read_all()
}

fn screen_width() -> Int {
  :ok(columns, _) = Terminal.size(:output) else return usual_width
  columns.clamp(narrowest, widest)
}

// Each page starts at the top of the screen, so the boxes stand still from one to the next.
fn show_and_wait(page: Str) {
  io.write_stdout("{clear_screen}{page}Press Enter to go on.")
  _ = io.read_stdin_line(system.no_limit)
}

fn main() -> u8 {
  options = cli.read<Options>("memdraw") catch e { return cli.report(e) }
  source = read_source(options.file) catch e { return report(2, "{e}") }
  example = compiler.compile(source) catch e {
    return report(2, "line {e.line}, column {e.column}: {e.message}")
  }

  Options { pause, fold, from, to, max_steps, .. } = options
  width = options.width else screen_width()
  settings = Settings { width, max_steps, from, to, draws_every_step: pause, is_folded: fold }
  ending = lesson.present(example, settings, page => {
    if pause { show_and_wait(page) } else { io.write_stdout(page) }
  }) catch e {
    if e.reason is :closed { return closed_pipe }
    return report(3, "the output is incomplete: {e}")
  }

  match ending {
    :finished => 0
    :faulted(line, reason) => report(1, "line {line}: the program stops: {reason}")
    :out_of_steps => report(1, "stopped after {max_steps} steps; --max-steps allows more")
    :too_short(steps) => report(2, "there's no step {from}: the program ends at step {steps}")
  }
}
