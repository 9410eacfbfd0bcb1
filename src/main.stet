import cli
import io
import ./nights { Span }
import ./rate_file
import ./report

// Changes prices in a hotel's rate file.
type Command =
  | show(file: cli.File, dates: Span)  // list each night's prices

Command is cli.Cli

const bad_input: u8 = 2

fn main() -> u8 {
  command = cli.read<Command>("ratepatch", reject_repeats: true) catch e { return cli.report(e) }
  run(command) catch e {
    return match e {
      io.Error(failure) => complain(bad_input, "{failure.unquoted()}")
      rate_file.InvalidLine(line) =>
        complain(bad_input, "line {line.number}: {line.mistake.message}")
    }
  }

  0
}

fn complain(exit_code: u8, message: Str) -> u8 {
  io.print_error("ratepatch: {message}")
  exit_code
}

fn run(command: Command) {
  match command {
    :show(file, dates) => show(file.path(), dates)
  }
}

fn show(path: Path, dates: Span) {
  io.write_stdout(report.calendar(rate_file.parse(io.read_text(path)), dates))
}
