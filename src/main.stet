// reconcile [FILE]
import cli
import io
import system
import ./plant { Plant }
import ./plant_file

// Reconciles the weighings of a sorting plant by weighted least squares.
data Options {
  file: cli.FileOrDash?,  // the plant's layout and weighings, or standard input if there's none
}

Options is cli.Cli { file as "FILE" }

table Exit    | code: u8 {
  clean       | 0
  bad_input   | 2
  output_lost | 3
}

type Failure { exit: Exit, message: Text }

fn read_plant(file: cli.FileOrDash?) -> Plant fails Failure {
  bytes = io.reader_or_stdin(file?.path()).read_all() catch e {
    fail Failure { exit: :bad_input, message: "{e}" }
  }

  text = bytes.utf8() else fail Failure { exit: :bad_input, message: "the input isn't UTF-8" }
  plant_file.parse(text) catch mistake {
    place = if mistake.line_number is some(number) { "line {number}: " } else { "" }
    fail Failure { exit: :bad_input, message: place + mistake.message }
  }
}

fn run(options: Options) -> Exit fails Failure {
  plant = read_plant(options.file)
  output = "{plant.streams.size} streams, {plant.weighings.size} weighings\n"
  io.with_stdout(print => print(output)) catch e {
    fail Failure { exit: :output_lost, message: "the report is incomplete: {e}" }
  }

  :clean
}

fn main() -> u8 {
  options = cli.read<Options>("reconcile") catch e { return cli.report(e) }
  exit = run(options) catch failure {
    return io.report(failure.exit.code, "reconcile: {system.unquoted_line(failure.message)}")
  }

  exit.code
}
