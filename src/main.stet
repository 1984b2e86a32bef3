// The command: it reads a plant, prints the report and chooses the exit code.
import cli
import io
import system
import ./brief
import ./fit
import ./numbers
import ./plant { Plant }
import ./plant_file
import ./reconciliation { Reconciliation }
import ./report
import ./threshold { Threshold }

// Reconciles the weighings of a sorting plant by weighted least squares.
data Options {
  file: cli.FileOrDash?,  // the plant's layout and weighings, or standard input if there's none
  threshold: Threshold = 3.0,  // suspect a scale that disagrees by more standard deviations
  drop_suspects: Bool,  // work out the flows without the suspect weighings
  decimals: numbers.Decimals?,  // how many to print, or else as the scales need, and 2 for a %
  brief: Bool,  // print one line for the shift log, in place of the report
}

Options is cli.Cli { file as "FILE", threshold as "-t --threshold Z" }

table Exit         | code: u8 {
  clean            | 0
  suspects_found   | 1
  bad_input        | 2
  output_lost      | 3
  rounding_trouble | 4
}

type Failure { exit: Exit, message: Text }

fn read_plant(file: cli.FileOrDash?) -> Plant fails Failure {
  bytes = io.reader_or_stdin(file?.path()).read_all() catch e {
    fail Failure { exit: :bad_input, message: "{e}" }
  }

  text = bytes.utf8() else fail Failure { exit: :bad_input, message: "the input isn't UTF-8" }
  plant_file.parse(text) catch mistake {
    place = if mistake.line_number is some(number) { "line {number}: " } else { "" }
    fail Failure { exit: :bad_input, message: place + mistake.message }
  }
}

fn run(options: Options) -> Exit fails Failure {
  // Rounding trouble, which includes a failed check of the balances, leaves no report.
  claim before io.with_stdout(_) { Reconciliation.new returned _ }
  claim if Reconciliation.new failed _ { fails Failure { exit: :rounding_trouble, .. } }

  // What's printed is the report, or its one line, on flows that balance, at the user's threshold.
  // The exit code is the same for both.
  claim if succeeds {
    any output_for(plant, outcome, chosen) returned text {
      io.printed() == text
        and identical(chosen, options)
        and read_plant returned plant
        and Reconciliation.new(plant, options.threshold, options.drop_suspects) returned outcome
        and outcome.flows.balance(plant)
        and outcome.flows.are_known_where_determined(plant, outcome.dropped)
        and outcome.diagnosis.threshold == options.threshold
        and result == if outcome.diagnosis.findings.is_empty() { :clean } else { :suspects_found }
    }
  }

  plant = read_plant(options.file)
  outcome = Reconciliation(
    plant, options.threshold, options.drop_suspects,
  ) catch fit.RoundingTrouble {} {
    fail Failure {
      exit: :rounding_trouble,
      message: "rounding would spoil the answer for this plant, so there's no report",
    }
  }

  output = output_for(plant, outcome, options)
  io.with_stdout(print => print(output)) catch e {
    fail Failure { exit: :output_lost, message: "the report is incomplete: {e}" }
  }

  if outcome.diagnosis.findings.is_empty() { :clean } else { :suspects_found }
}

fn output_for(plant: Plant, outcome: Reconciliation, options: Options) -> Text {
  claim if options.brief { brief.write(plant, outcome) returned result }
  claim if not options.brief { report.write(plant, outcome, _) returned result }

  if options.brief { return brief.write(plant, outcome) }
  report.write(plant, outcome, options.decimals)
}

fn main() -> u8 {
  claim if Reconciliation.new failed _ { result == 4 and io.with_stdout never called }
  claim if run returned :clean { result == 0 }
  claim if run returned :suspects_found { result == 1 }

  options = cli.read<Options>("reconcile") catch e { return cli.report(e) }
  exit = run(options) catch failure {
    return io.report(failure.exit.code, "reconcile: {system.unquoted_line(failure.message)}")
  }

  exit.code
}
