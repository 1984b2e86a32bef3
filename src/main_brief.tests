// Runs the command with --brief.
import server/scenarios { run_command }
import ./main { belt, expect_line, refusal, spoiled, with_tool }
import ./samples { amplifier }

const line_example: Str = embed "../examples/line.plant"
const contract_example: Str = embed "../examples/contract.plant"

test "--brief prints one line, at the user's threshold" with scenarios {
  (options, exit_code, line) = each(
    ("", u8(1), "Faulty: fiber-belt (line 15)"),
    ("--drop-suspects", u8(1), "Faulty: fiber-belt (line 15)"),
    ("-t 7", u8(0), "No suspects"),
  )
  expect_line(options, line_example, exit_code, line)
}

test "--brief lists each faulty weighing, worst first, whatever the decimals" with scenarios {
  plant = """
    machines shredder magnet baler
    stream feed outside -> shredder
    stream shred shredder -> magnet
    stream steel magnet -> outside
    stream rest magnet -> baler
    stream bales baler -> outside
    weigh feed total 20.0 +- 0.2 scale infeed
    weigh feed total 22.0 +- 0.2 scale weighbridge
    weigh shred total 20.0 +- 0.2 scale belt-1
    weigh shred total 18.0 +- 0.2
    weigh steel total 2.0 +- 0.1 scale skip
    weigh rest total 18.0 +- 0.2 scale belt-2
    weigh bales total 18.0 +- 0.2 scale baler
    weigh bales total 14.0 +- 0.2 scale weighbridge
    """
  line = "Faulty: weighbridge (line 14), weighbridge (line 8), shred total (line 10)"
  expect_line("--decimals {each(0, 5)}", plant, 1, line)
}

test "--brief says how many are faulty, of scales that it can't tell apart" with scenarios {
  plant = """
    machines m
    stream in outside -> m
    stream out m -> outside
    weigh in total 100 +- 1 scale a
    weigh in total 120 +- 1 scale b
    weigh out total 150 +- 1 scale c
    """
  expect_line("", plant, 1, "Faulty: 2 of a (line 4) or c (line 6) or b (line 5)")
}

test "--brief counts only the figures that have a target" with scenarios {
  expect_line("", contract_example, 0, "No suspects, 7 unchecked; targets met: 1 of 3")
}

test "--brief leaves out the targets if there are none" with scenarios {
  plant = """
    machines screen
    stream feed outside -> screen
    stream fiber screen -> outside
    stream rest screen -> outside
    recovery total from feed to fiber
    """
  expect_line("", plant, 0, "No suspects")
}

test "--brief only counts a target that the suspects decide once they're dropped" with scenarios {
  plant = line_example + """
    recovery total from feed to fiber at most 72%
    recovery pet from feed to bottles at least 85%
    purity pet in rejects at most 60%
    purity pet in bottles
    """
  (options, met_count) = each(("", 1), ("--drop-suspects", 2))
  expect_line(options, plant, 1, "Faulty: fiber-belt (line 15); targets met: {met_count} of 3")
}

test "--brief says when the readings are impossible, and still exits with 0" with scenarios {
  plant = """
    materials paper pet
    machines m
    stream in outside -> m
    stream out m -> outside
    weigh in total 10 +- 0.1
    weigh in paper 15 +- 0.1
    purity paper in in at least 90%
    """
  line = "No suspects, 2 unchecked; check the layout and the scales; targets met: 0 of 1"
  expect_line("", plant, 0, line)
}

test "--brief gives the same message for bad input or rounding trouble, and no line"
    with scenarios {
  with_tool(() => {
    expect run_command("--brief", input: belt + "\npurity pet in overs at most 2%")
      == refusal("line 7: no material named 'pet' is declared above")
    expect run_command("--brief", input: amplifier(34)) == spoiled
  })
}
