// carousel [FILE]
//
// Reads a station's script, puts it on the air, and prints what each viewer sees.
import cli
import io
import system
import ./paint { Look }
import ./report
import ./schedule
import ./script { Script }
import ./transmitter { RowsPerFrame, Transmitter }

// Broadcasts a magazine of television text pages, and shows what its viewers see.
data Options {
  file: cli.FileOrDash?,     // the station's script (default: standard input)
  show: Show = :screens,     // what to print
  plain: Bool,               // draw screens without color
  rows: RowsPerFrame = 4,    // rows that fit between two frames
  repeats: schedule.Spare?,  // spare turns for popular pages (default: twice the pages)
}

Options is cli.Cli { file as "FILE", show as "--show" }

type Show = screens | waits | schedule

fn main() -> u8 {
  // Nothing is printed through Console, even by a library, since it can't report lost output.
  claim Console.print never called and Console.line never called

  options = cli.read<Options>("carousel", prints_help: false) catch e {
    if e.reason is not :help { return cli.report(e) }
    return print(write => for line in e.help { write("{line}\n") })
  }

  input = io.reader_or_stdin(options.file?.path()).read_all() catch e {
    return report_error(2, "{e}")
  }

  Script { magazine, viewers } = script.parse(input) catch mistake {
    place = if mistake.line is some(line) { "line {line}: " } else { "" }
    return report_error(1, "{place}{mistake.message}")
  }

  spare = options.repeats else (2 * magazine.pages.size)
  last_press = viewers.filter_map(viewer => viewer.presses.last()?.time).max() else 0
  air = Transmitter(magazine, spare, options.rows, last_press)
  look: Look = if options.plain { :plain } else { :colored }
  print(write => match options.show {
    :screens => report.write_viewings(air, viewers, look, write)
    :waits => report.write_viewings(air, viewers, none, write)
    :schedule => write(report.describe_loop(air))
  })
}

// Prints what `fill` writes on standard output, and returns the exit code.
fn print(fill: fn(fn([u8]) fails io.Error) fails io.Error) -> u8 {
  io.with_stdout(fill) catch e {
    if e.reason is :closed { return 141 }  // The reader went away, and SIGPIPE is ignored.
    return report_error(3, "the output is incomplete: {e.text()}")
  }

  0
}

// Prints the message on standard error, with any control characters escaped, and returns the code.
fn report_error(exit_code: u8, message: Str) -> u8 {
  io.report(exit_code, "carousel: {system.unquoted_line(message)}")
}
