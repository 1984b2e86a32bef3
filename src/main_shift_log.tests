// Runs the command on logs, in which a scale is read more than once.
import server/scenarios { CommandResult, run_command }
import ./main { expect_line, with_tool }

const two_machines = """
  machines screen optical
  stream feed outside -> screen
  stream fiber screen -> outside
  stream unders screen -> optical
  stream bottles optical -> outside
  stream rejects optical -> screen

  """

// Their five belt scales are read in turn. The true flows are 20, 14, 8, 6 and 2.
fn round(feed: F64 = 20.0, fiber: F64 = 14.0, bottles: F64 = 6.0) -> Text {
  """
    weigh feed total {feed} +- 2% scale feed-belt
    weigh fiber total {fiber} +- 2% scale fiber-belt
    weigh unders total 8 +- 2% scale unders-belt
    weigh bottles total {bottles} +- 2% scale bottles-belt
    weigh rejects total 2 +- 2% scale rejects-belt

    """
}

fn shift_log(rounds: Size, fiber: F64 = 14.0, bottles: F64 = 6.0) -> Text {
  two_machines
    + round(fiber: fiber, bottles: bottles).repeat(rounds)
    + "recovery total from feed to fiber at least 72%\n"
}

const one_screen = """
  machines screen
  stream feed outside -> screen
  stream fiber screen -> outside
  stream rest screen -> outside

  """

const sound_round = """
  weigh feed total 20 +- 2%
  weigh fiber total 14 +- 2%
  weigh rest total 6 +- 2%

  """

const after_wild_readings = "; not every set of scales was tried; check the layout and the scales"

// Scales that are off throughout

test "reading one scale twice doesn't outvote another, but a second scale does" with scenarios {
  (second, line) = each(
    ("infeed", "Faulty: outfeed (line 6) or infeed (line 4) or infeed (line 5)"),
    ("spare", "Faulty: outfeed (line 6)"),
  )
  plant = """
    machines m
    stream in outside -> m
    stream out m -> outside
    weigh in total 110 +- 1 scale infeed
    weigh in total 110 +- 1 scale {second}
    weigh out total 100 +- 1 scale outfeed
    """
  expect_line("", plant, 1, line)
}

test "a scale that two others outvote is dropped alone" with scenarios {
  plant = """
    machines m
    stream in outside -> m
    stream out m -> outside
    weigh in total 110 +- 1 scale infeed
    weigh in total 110 +- 1 scale spare
    weigh out total 100 +- 1 scale outfeed
    """
  expected = """
    Corrected flows, with one standard deviation
    stream  material   flow   +-
    in      total     110.0  0.7
    out     total     110.0  0.7

    Weighings
    line  scale    stream  material  reading   +-  adjustment  disagreement
       4  infeed   in      total       110.0  1.0         0.0          0.00
       5  spare    in      total       110.0  1.0         0.0          0.00
       6  outfeed  out     total       100.0  1.0     dropped          8.16  suspect
    Chi-square is 0.00, from 1 independent check.

    Suspect scales, at a threshold of 3 standard deviations
    Faulty:
      outfeed (out total, line 6) disagrees by 8.16
    Each disagreement above is measured with the other faults set aside.
    The corrected flows leave the suspects out.

    """
  with_tool(() => {
    expect run_command("--drop-suspects", input: plant)
      == CommandResult { exit_code: 1, stdout: expected }
  })
}

test "repeats that name no scale are one series, and are dropped as rivals" with scenarios {
  plant = """
    materials paper pet hdpe
    machines baler
    stream feed outside -> baler
    stream bales baler -> outside
    weigh feed total 10 +- 0.1
    weigh feed paper 4.0 +- 0.1
    weigh feed paper 4.2 +- 0.1
    weigh bales paper 41 +- 0.1
    """
  expected = """
    The data can't tell which 1 of these 3 is faulty:
      feed paper (line 6) disagrees by 261.63
      feed paper (line 7) disagrees by 260.22
      bales paper (line 8) disagrees by 301.29
    """
  with_tool(() => {
    result = run_command("--drop-suspects", input: plant)
    expect result.exit_code == 1 and result.stdout.contains(expected)
    expect result.stdout.contains("feed    paper     undetermined\n")
  })
}

test "two scales that the data can't tell apart all shift are both named" with scenarios {
  expected = """
    The data can't tell which 5 of these 10 are faulty:
      feed-belt (feed total, line 7) disagrees by 6.97
      fiber-belt (fiber total, line 8) disagrees by 7.76
      feed-belt (feed total, line 12) disagrees by 6.97
      fiber-belt (fiber total, line 13) disagrees by 7.76
      feed-belt (feed total, line 17) disagrees by 6.97
      fiber-belt (fiber total, line 18) disagrees by 7.76
      feed-belt (feed total, line 22) disagrees by 6.97
      fiber-belt (fiber total, line 23) disagrees by 7.76
      feed-belt (feed total, line 27) disagrees by 6.97
      fiber-belt (fiber total, line 28) disagrees by 7.76
    Not every set of scales was tried, so others may explain the data as well.
    """
  with_tool(() => {
    result = run_command("", input: shift_log(5, fiber: 17.0))
    expect result.exit_code == 1 and result.stdout.contains("standard deviations\n{expected}")
    expect result.stdout.contains("72.79  0.22  at least 72%  depends on the suspects\n")
  })
}

test "one scale that's off all shift is named, and not two sound ones" with scenarios {
  names = List.filled_by(8, round => "bottles-belt (line {10 + 5 * round})").join(", ")
  line = "Faulty: {names}; not every set of scales was tried; targets met: 0 of 1"
  expect_line("", shift_log(8, bottles: 3.0), 1, line)
}

// Wild readings

test "a few near-zero readings are named, and not the rounds that outvote them" with scenarios {
  (wild_count, rounds) = each((2, 100), (4, 13), (2, 800))
  plant =
    one_screen + "weigh feed total 0.01 +- 2%\n".repeat(wild_count) + sound_round.repeat(rounds)
  names = List.filled_by(wild_count, at => "feed total (line {5 + at})").join(", ")
  expect_line("", plant, 1, "Faulty: {names}{after_wild_readings}")
}

test "near-zero readings are named even if they balance each other" with scenarios {
  wild = """
    weigh feed total 0.02 +- 2%
    weigh fiber total 0.014 +- 2%
    weigh rest total 0.006 +- 2%

    """
  with_tool(() => {
    line = run_command("--brief", input: one_screen + wild + sound_round.repeat(100)).stdout
    expect line.count("(line") == 3 and [5, 6, 7].all(number => line.contains("(line {number})"))
  })
}

test "a wild reading is named beside a scale that's off all shift" with scenarios {
  usual = round(bottles: 3.0)
  plant = two_machines
    + usual.repeat(6)
    + round(feed: 30.0, bottles: 3.0)
    + usual.repeat(13)
    + "recovery total from feed to bottles at least 28%"
  names = List.filled_by(20, at => "bottles-belt (line {10 + 5 * at})").join(", ")
  line =
    "Faulty: {names}, feed-belt (line 37); not every set of scales was tried; targets met: 1 of 1"
  expect_line("--drop-suspects", plant, 1, line)
}

// README.md gives this limit, and the advice to remove the reading. It's the feed's scale that's
// off.
test "a wild reading can get a sound series blamed alone, until it's removed" with scenarios {
  usual = round(feed: 23.0)
  plant = two_machines + usual + round(feed: 23.0, fiber: 0.01) + usual
  line = "Faulty: fiber-belt (line 13), fiber-belt (line 8), fiber-belt (line 18)"
  expect_line("", plant, 1, line)
  with_tool(() => {
    again = run_command("--brief", input: plant.replace("weigh fiber total 0.01", "#")).stdout
    expect again.count("feed-belt") == 3 and again.count("fiber-belt") == 2
  })
}
