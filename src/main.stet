// memdraw [FILE]
//
// Runs a small C program on an invented machine, and draws its stack and heap after each step.
import cli
import io
import system
import ./compiler/compiler
import ./lesson { Settings }

type Width = Int where 40 <= it <= 1000
type StepCount = Int where it >= 1

// Draws the stack and the heap after each step of a small C program.
data Options {
  file: cli.File?,
  width: Width = 120,             // the number of columns that a diagram should fit in
  max_steps: StepCount = 10_000,  // stop after this many steps, in case the program never ends
}

Options is cli.Cli { file as "FILE", width as "-w --width" }

fn report(exit_code: u8, message: Str) -> u8 {
  io.report(exit_code, "memdraw: {system.unquoted_line(message)}")
}

fn read_source(file: cli.File?) -> Text {
  input = io.reader_or_stdin(file?.path())
  input.read_all().utf8_lossy()
}

fn main() -> u8 {
  options = cli.read<Options>("memdraw") catch e { return cli.report(e) }
  source = read_source(options.file) catch e { return report(2, "{e}") }
  example = compiler.compile(source) catch e {
    return report(2, "line {e.line}, column {e.column}: {e.message}")
  }

  settings = Settings { width: options.width, max_steps: options.max_steps }
  ending = lesson.present(example, settings, page => io.write_stdout(page)) catch e {
    return report(3, "the output is incomplete: {e}")
  }

  match ending {
    :finished => 0
    :faulted(line, reason) => report(1, "line {line}: the program stops: {reason}")
    :out_of_steps => report(1, "stopped after {options.max_steps} steps; --max-steps allows more")
  }
}
