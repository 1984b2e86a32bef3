// These tests run the real main on a simulated machine. The main_*.tests files go on to the
// figures, --brief and shift logs.
import server/scenarios { CommandResult, run_command, start_command }
import ./samples { amplifier }

pub const belt = """
  machines screen
  stream feed outside -> screen
  stream overs screen -> outside
  weigh feed total 100 +- 3
  weigh overs total 95 +- 4

  """

const readme: Str = embed "../README.md"
const small_example: Str = embed "../examples/small.plant"

pub const spoiled = CommandResult {
  exit_code: 4,
  stderr: "reconcile: rounding would spoil the answer for this plant, so there's no report\n",
}

pub fn with_tool(scene: fn()) {
  scenarios.run(main, autostart: false, files: [("belt", belt)], scene)
}

pub fn refusal(message: Str) -> CommandResult {
  CommandResult { exit_code: 2, stderr: "reconcile: {message}\n" }
}

pub fn expect_line(options: Str, plant: Str, exit_code: u8, line: Str) {
  with_tool(() => {
    expect run_command("--brief {options}", input: plant)
      == CommandResult { exit_code, stdout: "{line}\n" }
    expect run_command(options, input: plant).exit_code == exit_code
  })
}

// The report and its options

test "the report has the flows and the weighings" with scenarios {
  expected = """
    Corrected flows, with one standard deviation
    stream  material  flow   +-
    feed    total     98.2  2.4
    overs   total     98.2  2.4

    Weighings
    line  scale  stream  material  reading   +-  adjustment  disagreement
       4  -      feed    total       100.0  3.0        -1.8          1.00
       5  -      overs   total        95.0  4.0         3.2          1.00
    Chi-square is 1.00, from 1 independent check.

    Suspect scales, at a threshold of 3 standard deviations
    None.

    """
  with_tool(() => {
    expect run_command("belt") == CommandResult { stdout: expected }
    expect run_command("belt --decimals 3").stdout.contains(" 98.200  2.400\n")
    expect run_command("belt --decimals -1").exit_code == 2
  })
}

test "README.md's first run is as it shows" with scenarios {
  [_, plant, _, commands, _, report, ..] =
    readme.split_text("```\n").list() else panic("it has one")
  expect plant == small_example and commands.ends_with("\ntmp/main examples/small.plant\n")
  with_tool(() => {
    expect run_command("", input: plant) == CommandResult { exit_code: 1, stdout: report }
    expect run_command("--drop-suspects", input: plant).stdout.contains("fiber    total     15.05")
  })
}

test "a plant with no weighings has no table of them" with scenarios {
  plant = "machines m\nstream in outside -> m\nstream out m -> outside\n"
  expected = """
    Corrected flows, with one standard deviation
    stream  material          flow  +-
    in      total     undetermined
    out     total     undetermined

    Suspect scales, at a threshold of 3 standard deviations
    None.

    """
  with_tool(() => {
    expect run_command("", input: plant) == CommandResult { stdout: expected }
  })
}

test "the user's threshold decides who is named, and suspects exit with 1" with scenarios {
  with_tool(() => {
    expect run_command("belt -t 1").exit_code == 0
    strict = run_command("belt --threshold 0.9")
    expect strict.exit_code == 1 and strict.stdout.contains("which 1 of these 2 is faulty")
    for bad in ["0", "-1", "nan", "inf", "x"] { expect run_command("belt -t {bad}").exit_code == 2 }
  })
}

test "suspects are dropped only on request" with scenarios {
  plant = belt + "weigh feed total 160 +- 3"
  with_tool(() => {
    kept = run_command("", input: plant)
    expect kept.stdout.contains("feed    total     122.3  1.9\n")
    expect kept.stdout.ends_with("To leave them out, pass --drop-suspects.\n")

    dropped = run_command("--drop-suspects", input: plant)
    expect dropped.exit_code == 1
    expect dropped.stdout.contains("feed    total     98.2  2.4\n")
    expect dropped.stdout.contains("160.0  3.0     dropped         16.09  suspect\n")
    expect dropped.stdout.ends_with("The corrected flows leave the suspects out.\n")
    expect run_command("belt --drop-suspects") == run_command("belt")
  })
}

test "flows with a negative sum are marked, get no number and exit with 0" with scenarios {
  plant = """
    materials paper pet hdpe
    machines baler
    stream feed outside -> baler
    stream bales baler -> outside
    weigh feed total 10 +- 0.1
    weigh feed paper 15 +- 0.1
    """
  expected = """
    Corrected flows, with one standard deviation
    stream  material          flow    +-
    feed    total            10.00  0.10
    feed    paper            15.00  0.10
    feed    pet       undetermined        negative in sum: check the layout and the scales
    feed    hdpe      undetermined        negative in sum: check the layout and the scales
    bales   total            10.00  0.10
    bales   paper            15.00  0.10
    bales   pet       undetermined        negative in sum: check the layout and the scales
    bales   hdpe      undetermined        negative in sum: check the layout and the scales

    Weighings
    line  scale  stream  material  reading    +-  adjustment  disagreement
       5  -      feed    total       10.00  0.10        0.00     unchecked
       6  -      feed    paper       15.00  0.10        0.00     unchecked
    Chi-square is 0.00, from 0 independent checks.

    Suspect scales, at a threshold of 3 standard deviations
    None, but nothing checks 2 weighings.

    """
  with_tool(() => {
    expect run_command("", input: plant) == CommandResult { stdout: expected }
  })
}

// Reading the plant

test "the plant comes from a file or from standard input" with scenarios {
  with_tool(() => {
    expect run_command("belt").exit_code == 0
    expect run_command("", input: belt) == run_command("belt")
    expect run_command("-", input: belt) == run_command("belt")
  })
}

test "a pasted space parts two words, as an ordinary one does" with scenarios {
  pasted = """
    materials paper pet\u{a0}hdpe
    machines\u{2009}baler
    stream feed outside -> baler
    stream bales baler -> outside
    weigh feed total 10\u{202f}+-\u{a0}0.1\u{a0}# belt
    weigh feed paper 4 +- 0.1\u{3000}scale\u{a0}bench

    """
  expected = """
    Corrected flows, with one standard deviation
    stream  material          flow    +-
    feed    total            10.00  0.10
    feed    paper             4.00  0.10
    feed    pet       undetermined
    feed    hdpe      undetermined
    bales   total            10.00  0.10
    bales   paper             4.00  0.10
    bales   pet       undetermined
    bales   hdpe      undetermined

    Weighings
    line  scale  stream  material  reading    +-  adjustment  disagreement
       5  -      feed    total       10.00  0.10        0.00     unchecked
       6  bench  feed    paper        4.00  0.10        0.00     unchecked
    Chi-square is 0.00, from 0 independent checks.

    Suspect scales, at a threshold of 3 standard deviations
    None, but nothing checks 2 weighings.

    """
  with_tool(() => {
    expect run_command("", input: pasted) == CommandResult { stdout: expected }
    expect run_command("", input: belt + "weigh feed total 1\u{a0}200 +- 20") == refusal(
      "line 6: expected: weigh STREAM MATERIAL|total READING +- UNCERTAINTY [scale NAME]"
    )
  })
}

test "a byte-order mark, CR LF, a # in a name and any way to write +- are read" with scenarios {
  lines = [
    "\u{feff}unit kg / h",
    "machines m#1",
    "stream in outside -> m#1",
    "stream out m#1 -> outside# to the baler",
    "weigh in total 100.2 ± 0.3 scale belt#2",
    "weigh out total 100.7 +/- 0.4",
  ]
  expected = """
    Corrected flows in kg / h, with one standard deviation
    stream  material  flow  +-
    in      total      100  <1
    out     total      100  <1

    Weighings
    line  scale   stream  material  reading  +-  adjustment  disagreement
       5  belt#2  in      total         100  <1           0          1.00
       6  -       out     total         101  <1           0          1.00
    Chi-square is 1.00, from 1 independent check.

    Suspect scales, at a threshold of 3 standard deviations
    None.

    """
  with_tool(() => {
    expect run_command("- --decimals 0", input: lines.join("\r\n"))
      == CommandResult { stdout: expected }
  })
}

test "a stream that leads nowhere is refused with its line" with scenarios {
  plant = """
    machines m bin
    stream in outside -> m
    stream out m -> outside
    stream spill m -> bin
    weigh in total 10 +- 1
    """
  with_tool(() => {
    expect run_command("", input: plant) == refusal(
      "line 4: nothing can flow through 'spill', since it's neither on a way through the plant "
        + "nor on a loop. Is a stream missing or reversed?"
    )
  })
}

test "bad input exits with 2 and prints no report" with scenarios {
  with_tool(() => {
    expect run_command("x") == refusal("\"x\": no such file or folder")
    expect run_command("", input: "") == refusal("the plant has no streams")
    expect run_command("", input: belt + "weigh feed total x +- 1")
      == refusal("line 6: 'x' isn't a number")
    scenarios.write_file("binary", [u8(0xff)])
    expect run_command("binary") == refusal("the input isn't UTF-8")
  })
}

// Runs that end without a report

// 3^34 is the first power of 3 that a float can't hold. Nothing checks a weighing here, so the fit
// has no objection, and only the check of the balances can notice.
test "flows that don't balance exit with 4 and print no report" with scenarios {
  with_tool(() => { expect run_command("", input: amplifier(34)) == spoiled })
}

test "equations that are too ill conditioned exit with 4 and print no report" with scenarios {
  product = "weigh product total 3 +- 1"
  with_tool(() => {
    expect run_command("", input: amplifier(9) + product).exit_code == 0
    expect run_command("", input: amplifier(each(10, 12)) + product) == spoiled
  })
}

test "a reader that goes away ends the tool with 141" with scenarios {
  with_tool(() => {
    process = start_command("belt")
    process.close_output()
    expect process.wait_for_exit(1m) == 141
  })
}
