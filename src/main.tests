// These tests run the real main on a simulated machine.
import server/scenarios { CommandResult, run_command, start_command }
import ./samples { amplifier }

const belt = """
  machines screen
  stream feed outside -> screen
  stream overs screen -> outside
  weigh feed total 100 +- 3
  weigh overs total 95 +- 4

  """

fn with_tool(scene: fn()) {
  scenarios.run(main, autostart: false, files: [("belt", belt)], scene)
}

fn refusal(message: Str) -> CommandResult {
  CommandResult { exit_code: 2, stderr: "reconcile: {message}\n" }
}

test "the report has the flows and the weighings" with scenarios {
  expected = """
    Corrected flows, with one standard deviation
    stream  material  flow   +-
    feed    total     98.2  2.4
    overs   total     98.2  2.4

    Weighings
    line  scale  stream  material  reading   +-  adjustment  disagreement
       4  -      feed    total       100.0  3.0        -1.8          1.00
       5  -      overs   total        95.0  4.0         3.2          1.00
    Chi-square is 1.00, from 1 independent check.

    Suspect scales, at a threshold of 3 standard deviations
    None.

    """
  with_tool(() => {
    expect run_command("belt") == CommandResult { stdout: expected }
    expect run_command("belt --decimals 3").stdout.contains(" 98.200  2.400\n")
    expect run_command("belt --decimals -1").exit_code == 2
  })
}

test "the user's threshold decides who is named, and suspects exit with 1" with scenarios {
  with_tool(() => {
    expect run_command("belt -t 1").exit_code == 0
    strict = run_command("belt --threshold 0.9")
    expect strict.exit_code == 1 and strict.stdout.contains("which 1 of these 2 is faulty")
    for bad in ["0", "-1", "nan", "inf", "x"] { expect run_command("belt -t {bad}").exit_code == 2 }
  })
}

test "suspects are dropped only on request" with scenarios {
  plant = belt + "weigh feed total 160 +- 3"
  with_tool(() => {
    kept = run_command("", input: plant)
    expect kept.stdout.contains("feed    total     122.3  1.9\n")
    expect kept.stdout.ends_with("To leave them out, pass --drop-suspects.\n")

    dropped = run_command("--drop-suspects", input: plant)
    expect dropped.exit_code == 1
    expect dropped.stdout.contains("feed    total     98.2  2.4\n")
    expect dropped.stdout.contains("160.0  3.0     dropped         16.09  suspect\n")
    expect dropped.stdout.ends_with("The corrected flows leave the suspects out.\n")
    expect run_command("belt --drop-suspects") == run_command("belt")
  })
}

test "the plant comes from a file or from standard input" with scenarios {
  with_tool(() => {
    expect run_command("belt").exit_code == 0
    expect run_command("", input: belt) == run_command("belt")
    expect run_command("-", input: belt) == run_command("belt")
  })
}

test "bad input exits with 2 and prints no report" with scenarios {
  with_tool(() => {
    expect run_command("x") == refusal("\"x\": no such file or folder")
    expect run_command("", input: "") == refusal("the plant has no streams")
    expect run_command("", input: belt + "weigh feed total x +- 1")
      == refusal("line 6: 'x' isn't a number")
    scenarios.write_file("binary", [u8(0xff)])
    expect run_command("binary") == refusal("the input isn't UTF-8")
  })
}

test "flows with a negative sum are marked, get no number and exit with 0" with scenarios {
  plant = """
    materials paper pet hdpe
    machines baler
    stream feed outside -> baler
    stream bales baler -> outside
    weigh feed total 10 +- 0.1
    weigh feed paper 15 +- 0.1
    """
  expected = """
    Corrected flows, with one standard deviation
    stream  material          flow    +-
    feed    total            10.00  0.10
    feed    paper            15.00  0.10
    feed    pet       undetermined        negative in sum: check the layout and the scales
    feed    hdpe      undetermined        negative in sum: check the layout and the scales
    bales   total            10.00  0.10
    bales   paper            15.00  0.10
    bales   pet       undetermined        negative in sum: check the layout and the scales
    bales   hdpe      undetermined        negative in sum: check the layout and the scales

    Weighings
    line  scale  stream  material  reading    +-  adjustment  disagreement
       5  -      feed    total       10.00  0.10        0.00     unchecked
       6  -      feed    paper       15.00  0.10        0.00     unchecked
    Chi-square is 0.00, from 0 independent checks.

    Suspect scales, at a threshold of 3 standard deviations
    None, but nothing checks 2 weighings.

    """
  with_tool(() => {
    expect run_command("", input: plant) == CommandResult { stdout: expected }
  })
}

test "a pasted space parts two words, as an ordinary one does" with scenarios {
  pasted = """
    materials paper pet\u{a0}hdpe
    machines\u{2009}baler
    stream feed outside -> baler
    stream bales baler -> outside
    weigh feed total 10\u{202f}+-\u{a0}0.1\u{a0}# belt
    weigh feed paper 4 +- 0.1\u{3000}scale\u{a0}bench

    """
  expected = """
    Corrected flows, with one standard deviation
    stream  material          flow    +-
    feed    total            10.00  0.10
    feed    paper             4.00  0.10
    feed    pet       undetermined
    feed    hdpe      undetermined
    bales   total            10.00  0.10
    bales   paper             4.00  0.10
    bales   pet       undetermined
    bales   hdpe      undetermined

    Weighings
    line  scale  stream  material  reading    +-  adjustment  disagreement
       5  -      feed    total       10.00  0.10        0.00     unchecked
       6  bench  feed    paper        4.00  0.10        0.00     unchecked
    Chi-square is 0.00, from 0 independent checks.

    Suspect scales, at a threshold of 3 standard deviations
    None, but nothing checks 2 weighings.

    """
  with_tool(() => {
    expect run_command("", input: pasted) == CommandResult { stdout: expected }
    expect run_command("", input: belt + "weigh feed total 1\u{a0}200 +- 20") == refusal(
      "line 6: expected: weigh STREAM MATERIAL|total READING +- UNCERTAINTY [scale NAME]"
    )
  })
}

// The table comes after the flows, and the rest is as it would be without the figures' lines.
fn expect_figures(plant: Str, options: Str, expected: Str) {
  commented_out = plant.replace("\npurity", "\n#").replace("\nrecovery", "\n#")
  with_tool(() => {
    plain = run_command(options, input: commented_out)
    (flows, some(rest)) = plain.stdout.cut_text("\n\n") else panic("there's a report")
    expect run_command(options, input: plant)
      == CommandResult { exit_code: plain.exit_code, stdout: "{flows}\n\n{expected}\n\n{rest}" }
  })
}

test "purity and recovery get a table after the flows" with scenarios {
  plant = """
    unit t/h
    materials paper pet other
    machines screen optical qc
    stream feed outside -> screen
    stream fiber screen -> outside
    stream unders screen -> optical
    stream bottles optical -> outside
    stream rest optical -> qc
    stream return qc -> screen
    stream residue qc -> outside
    weigh feed total 22.042 +- 0.44
    weigh fiber total 14.200 +- 0.28
    weigh fiber pet 0.131 +- 0.02
    weigh fiber other 0.330 +- 0.03
    weigh bottles total 4.774 +- 0.1
    weigh bottles paper 0.055 +- 0.02
    weigh bottles other 0.128 +- 0.02
    weigh return total 1.305 +- 0.03
    weigh residue total 3.347 +- 0.07
    weigh residue paper 0.576 +- 0.05
    weigh residue pet 0.223 +- 0.02
    purity pet in bottles at least 95%
    purity pet + other in fiber at most 2%
    recovery pet from feed to bottles at least 93.5%
    recovery total from feed to fiber + bottles
    recovery pet from feed to unders
    recovery total from feed to fiber + bottles + residue at least 99.9%
    purity paper + pet + other in feed
    """
  expected = """
    Purity and recovery, with one standard deviation
    line  figure                                                      percent     +-  target          verdict
      22  purity pet in bottles                                         96.16   0.60  at least 95%    too close to call
      23  purity pet + other in fiber                                    3.26   0.26  at most 2%      missed
      24  recovery pet from feed to bottles                             92.83   0.55  at least 93.5%  too close to call
      25  recovery total from feed to fiber + bottles                   84.97   0.33
      26  recovery pet from feed to unders                       undetermined
      27  recovery total from feed to fiber + bottles + residue        100.00  <0.01  at least 99.9%  met
      28  purity paper + pet + other in feed                           100.00  <0.01
    """
  expect_figures(plant, "", expected)
}

test "a figure can come before its weighings, and keeps its target if it's undetermined"
    with scenarios {
  plant = """
    materials pet hdpe film
    machines optical
    stream feed outside -> optical
    stream left optical -> outside
    stream right optical -> outside
    stream rest optical -> outside
    purity   pet + hdpe  in left + right  at least 90.0%  # the two bunkers together
    weigh feed total 10 +- 0.2
    weigh feed film 2 +- 0.05
    weigh rest total 2.5 +- 0.1
    weigh rest film 1.8 +- 0.05
    recovery pet + hdpe from feed to left + right
    recovery pet from feed to left + right at least 80%
    purity film in left at most 5%
    recovery pet from feed to left + right + rest
    """
  expected = """
    Purity and recovery, with one standard deviation
    line  figure                                              percent    +-  target          verdict
       7  purity pet + hdpe in left + right                     97.33  0.95  at least 90.0%  met
      12  recovery pet + hdpe from feed to left + right         91.25  1.42
      13  recovery pet from feed to left + right         undetermined        at least 80%
      14  purity film in left                            undetermined        at most 5%
      15  recovery pet from feed to left + right + rest  undetermined
    """
  expect_figures(plant, "", expected)
}

test "a figure is never clamped, and is flagged if it's impossible" with scenarios {
  plant = """
    materials paper pet
    machines screen
    stream feed outside -> screen
    stream fiber screen -> outside
    stream fines screen -> outside
    stream spill screen -> outside
    weigh fiber total 10 +- 0.1
    weigh fiber paper 15 +- 0.1
    weigh fines total 30 +- 0.1
    weigh fines paper 30.1 +- 0.1
    weigh spill total 0.2 +- 0.1
    weigh spill pet 0.1 +- 0.1
    purity paper in fiber at least 95%
    purity pet in fiber
    purity paper in fines at least 95%
    purity pet in fines at most 1%
    purity pet in spill at most 10%
    recovery paper from spill to fiber
    recovery total from fiber to fines
    """
  expected = """
    Purity and recovery, with one standard deviation
    line  figure                                      percent    +-  target        verdict
      13  purity paper in fiber                        150.00  1.80  at least 95%  impossible: check the layout and the scales
      14  purity pet in fiber                          -50.00  1.80                impossible: check the layout and the scales
      15  purity paper in fines                        100.33  0.47  at least 95%  met
      16  purity pet in fines                           -0.33  0.47  at most 1%    met
      17  purity pet in spill                 too little flow        at most 10%
      18  recovery paper from spill to fiber  too little flow
      19  recovery total from fiber to fines           300.00  3.16
    """
  expect_figures(plant, "", expected)
}

test "a target that the suspects decide is only judged once they're dropped" with scenarios {
  plant = """
    machines screen baler
    stream feed outside -> screen
    stream fiber screen -> baler
    stream bales baler -> outside
    stream residue screen -> outside
    weigh feed total 20 +- 0.3 scale infeed
    weigh fiber total 18.9 +- 0.1 scale fiber-belt
    weigh bales total 15.1 +- 0.2 scale floor
    weigh residue total 5.1 +- 0.2 scale residue-belt
    recovery total from feed to bales at least 77%
    recovery total from feed to bales at least 70%
    recovery total from feed to bales at least 90%
    recovery total from feed to residue at most 20%
    recovery total from feed to residue
    """
  expected = """
    Purity and recovery, with one standard deviation
    line  figure                               percent    +-  target        verdict
      10  recovery total from feed to bales      81.18  0.63  at least 77%  depends on the suspects
      11  recovery total from feed to bales      81.18  0.63  at least 70%  met
      12  recovery total from feed to bales      81.18  0.63  at least 90%  missed
      13  recovery total from feed to residue    18.82  0.63  at most 20%   depends on the suspects
      14  recovery total from feed to residue    18.82  0.63
    """
  expect_figures(plant, "", expected)

  dropped = """
    Purity and recovery, with one standard deviation
    line  figure                               percent   +-  target        verdict
      10  recovery total from feed to bales       74.9  0.7  at least 77%  missed
      11  recovery total from feed to bales       74.9  0.7  at least 70%  met
      12  recovery total from feed to bales       74.9  0.7  at least 90%  missed
      13  recovery total from feed to residue     25.1  0.7  at most 20%   missed
      14  recovery total from feed to residue     25.1  0.7
    """
  expect_figures(plant, "--drop-suspects --decimals 1", dropped)
}

test "the threshold doesn't move a target's limits, and a keyword can be a name" with scenarios {
  plant = """
    materials in to
    machines m n
    stream from outside -> m
    stream at m -> outside
    stream a outside -> n
    stream b n -> outside
    weigh from total 100 +- 4
    weigh from in 50 +- 1.5
    weigh a total 10 +- 0.1
    weigh a to 5 +- 0.1
    weigh b to 7 +- 0.1
    purity in in from at least 44.9%
    purity in in from at least 45%
    purity in in from at least 55%
    purity in in from at least 55.1%
    recovery to from from to at at most 101%
    purity to in b at least 40%
    """
  expected = """
    Purity and recovery, with one standard deviation
    line  figure                       percent     +-  target          verdict
      12  purity in in from              50.00   2.50  at least 44.9%  met
      13  purity in in from              50.00   2.50  at least 45%    too close to call
      14  purity in in from              50.00   2.50  at least 55%    too close to call
      15  purity in in from              50.00   2.50  at least 55.1%  missed
      16  recovery to from from to at   100.00  <0.01  at most 101%    met
      17  purity to in b                 60.00   0.93  at least 40%    depends on the suspects
    """
  expect_figures(plant, "-t 4", expected)
}

fn expect_line(options: Str, plant: Str, exit_code: u8, line: Str) {
  with_tool(() => {
    expect run_command("--brief {options}", input: plant)
      == CommandResult { exit_code, stdout: "{line}\n" }
    expect run_command(options, input: plant).exit_code == exit_code
  })
}

const line_example: Str = embed "../examples/line.plant"

test "--brief prints one line, at the user's threshold" with scenarios {
  (options, exit_code, line) = each(
    ("", u8(1), "Faulty: fiber-belt (line 15)"),
    ("--drop-suspects", u8(1), "Faulty: fiber-belt (line 15)"),
    ("-t 7", u8(0), "No suspects"),
  )
  expect_line(options, line_example, exit_code, line)
}

test "--brief lists each faulty weighing, worst first, whatever the decimals" with scenarios {
  plant = """
    machines shredder magnet baler
    stream feed outside -> shredder
    stream shred shredder -> magnet
    stream steel magnet -> outside
    stream rest magnet -> baler
    stream bales baler -> outside
    weigh feed total 20.0 +- 0.2 scale infeed
    weigh feed total 22.0 +- 0.2 scale weighbridge
    weigh shred total 20.0 +- 0.2 scale belt-1
    weigh shred total 18.0 +- 0.2
    weigh steel total 2.0 +- 0.1 scale skip
    weigh rest total 18.0 +- 0.2 scale belt-2
    weigh bales total 18.0 +- 0.2 scale baler
    weigh bales total 14.0 +- 0.2 scale weighbridge
    """
  line = "Faulty: weighbridge (line 14), weighbridge (line 8), shred total (line 10)"
  expect_line("--decimals {each(0, 5)}", plant, 1, line)
}

const contract_example: Str = embed "../examples/contract.plant"

test "--brief counts only the figures that have a target" with scenarios {
  expect_line("", contract_example, 0, "No suspects, 7 unchecked; targets met: 1 of 3")
}

test "--brief leaves out the targets if there are none" with scenarios {
  plant = """
    machines screen
    stream feed outside -> screen
    stream fiber screen -> outside
    stream rest screen -> outside
    recovery total from feed to fiber
    """
  expect_line("", plant, 0, "No suspects")
}

test "--brief only counts a target that the suspects decide once they're dropped" with scenarios {
  plant = line_example + """
    recovery total from feed to fiber at most 72%
    recovery pet from feed to bottles at least 85%
    purity pet in rejects at most 60%
    purity pet in bottles
    """
  (options, met_count) = each(("", 1), ("--drop-suspects", 2))
  expect_line(options, plant, 1, "Faulty: fiber-belt (line 15); targets met: {met_count} of 3")
}

test "--brief says when the readings are impossible, and still exits with 0" with scenarios {
  plant = """
    materials paper pet
    machines m
    stream in outside -> m
    stream out m -> outside
    weigh in total 10 +- 0.1
    weigh in paper 15 +- 0.1
    purity paper in in at least 90%
    """
  line = "No suspects, 2 unchecked; check the layout and the scales; targets met: 0 of 1"
  expect_line("", plant, 0, line)
}

// Five belt scales are read in turn. The true flows are 20, 14, 8, 6 and 2.
fn shift_log(rounds: Size, fiber: Int = 14, bottles: Int = 6) -> Text {
  layout = """
    machines screen optical
    stream feed outside -> screen
    stream fiber screen -> outside
    stream unders screen -> optical
    stream bottles optical -> outside
    stream rejects optical -> screen

    """
  round = """
    weigh feed total 20 +- 2% scale feed-belt
    weigh fiber total {fiber} +- 2% scale fiber-belt
    weigh unders total 8 +- 2% scale unders-belt
    weigh bottles total {bottles} +- 2% scale bottles-belt
    weigh rejects total 2 +- 2% scale rejects-belt

    """
  layout + round.repeat(rounds) + "recovery total from feed to fiber at least 72%\n"
}

test "two scales that the data can't tell apart all shift are both named" with scenarios {
  expected = """
    The data can't tell which 5 of these 10 are faulty:
      feed-belt (feed total, line 7) disagrees by 6.97
      fiber-belt (fiber total, line 8) disagrees by 7.76
      feed-belt (feed total, line 12) disagrees by 6.97
      fiber-belt (fiber total, line 13) disagrees by 7.76
      feed-belt (feed total, line 17) disagrees by 6.97
      fiber-belt (fiber total, line 18) disagrees by 7.76
      feed-belt (feed total, line 22) disagrees by 6.97
      fiber-belt (fiber total, line 23) disagrees by 7.76
      feed-belt (feed total, line 27) disagrees by 6.97
      fiber-belt (fiber total, line 28) disagrees by 7.76
    Not every set of scales was tried, so others may explain the data as well.
    """
  with_tool(() => {
    result = run_command("", input: shift_log(5, fiber: 17))
    expect result.exit_code == 1 and result.stdout.contains("standard deviations\n{expected}")
    expect result.stdout.contains("72.79  0.22  at least 72%  depends on the suspects\n")
  })
}

test "one scale that's off all shift is named, and not two sound ones" with scenarios {
  names = List.filled_by(8, round => "bottles-belt (line {10 + 5 * round})").join(", ")
  line = "Faulty: {names}; not every set of scales was tried; targets met: 0 of 1"
  expect_line("", shift_log(8, bottles: 3), 1, line)
}

const one_screen = """
  machines screen
  stream feed outside -> screen
  stream fiber screen -> outside
  stream rest screen -> outside

  """

const sound_round = """
  weigh feed total 20 +- 2%
  weigh fiber total 14 +- 2%
  weigh rest total 6 +- 2%

  """

const after_wild_readings = "; not every set of scales was tried; check the layout and the scales"

test "a few near-zero readings are named, and not the rounds that outvote them" with scenarios {
  (wild_count, rounds) = each((2, 100), (4, 13), (2, 800))
  plant =
    one_screen + "weigh feed total 0.01 +- 2%\n".repeat(wild_count) + sound_round.repeat(rounds)
  names = List.filled_by(wild_count, at => "feed total (line {5 + at})").join(", ")
  expect_line("", plant, 1, "Faulty: {names}{after_wild_readings}")
}

test "near-zero readings are named even if they balance each other" with scenarios {
  wild = """
    weigh feed total 0.02 +- 2%
    weigh fiber total 0.014 +- 2%
    weigh rest total 0.006 +- 2%

    """
  with_tool(() => {
    line = run_command("--brief", input: one_screen + wild + sound_round.repeat(100)).stdout
    expect line.count("(line") == 3 and [5, 6, 7].all(number => line.contains("(line {number})"))
  })
}

test "reading one scale twice doesn't outvote another, but a second scale does" with scenarios {
  (second, line) = each(
    ("infeed", "Faulty: outfeed (line 6) or infeed (line 4) or infeed (line 5)"),
    ("spare", "Faulty: outfeed (line 6)"),
  )
  plant = """
    machines m
    stream in outside -> m
    stream out m -> outside
    weigh in total 110 +- 1 scale infeed
    weigh in total 110 +- 1 scale {second}
    weigh out total 100 +- 1 scale outfeed
    """
  expect_line("", plant, 1, line)
}

test "repeats that name no scale are one series, and are dropped as rivals" with scenarios {
  plant = """
    materials paper pet hdpe
    machines baler
    stream feed outside -> baler
    stream bales baler -> outside
    weigh feed total 10 +- 0.1
    weigh feed paper 4.0 +- 0.1
    weigh feed paper 4.2 +- 0.1
    weigh bales paper 41 +- 0.1
    """
  expected = """
    The data can't tell which 1 of these 3 is faulty:
      feed paper (line 6) disagrees by 261.63
      feed paper (line 7) disagrees by 260.22
      bales paper (line 8) disagrees by 301.29
    """
  with_tool(() => {
    result = run_command("--drop-suspects", input: plant)
    expect result.exit_code == 1 and result.stdout.contains(expected)
    expect result.stdout.contains("feed    paper     undetermined\n")
  })
}

test "--brief gives the same message for bad input or rounding trouble, and no line"
    with scenarios {
  with_tool(() => {
    expect run_command("--brief", input: belt + "\npurity pet in overs at most 2%")
      == refusal("line 7: no material named 'pet' is declared above")
    expect run_command("--brief", input: amplifier(34)) == spoiled
  })
}

const spoiled = CommandResult {
  exit_code: 4,
  stderr: "reconcile: rounding would spoil the answer for this plant, so there's no report\n",
}

// 3^34 is the first power of 3 that a float can't hold. Nothing checks a weighing here, so the fit
// has no objection, and only the check of the balances can notice.
test "flows that don't balance exit with 4 and print no report" with scenarios {
  with_tool(() => { expect run_command("", input: amplifier(34)) == spoiled })
}

test "equations that are too ill conditioned exit with 4 and print no report" with scenarios {
  product = "weigh product total 3 +- 1"
  with_tool(() => {
    expect run_command("", input: amplifier(9) + product).exit_code == 0
    expect run_command("", input: amplifier(10) + product) == spoiled
  })
}

// Two rival weighings cut the amplifier short. Without them, its equations are too ill conditioned
// if its product is weighed, and otherwise its flows don't balance.
test "rounding trouble without the suspects costs a verdict, and not the report" with scenarios {
  plant = each(amplifier(10) + "weigh product total 3 +- 1\n", amplifier(34)) + """
    weigh hub5-mixer15 total 3 +- 0.001
    weigh hub5-mixer15 total 3.1 +- 0.001
    recovery total from hub5-mixer15 to hub5-mixer15 at least 90%
    """
  with_tool(() => {
    expect run_command("--drop-suspects", input: plant) == spoiled
    kept = run_command("", input: plant)
    expect kept.exit_code == 1 and kept.stdout.contains("90%  depends on the suspects\n")
  })
}

test "a reader that goes away ends the tool with 141" with scenarios {
  with_tool(() => {
    process = start_command("belt")
    process.close_output()
    expect process.wait_for_exit(1m) == 141
  })
}
