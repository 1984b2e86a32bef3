// Runs the command on plants that ask for purities and recoveries.
import server/scenarios { CommandResult, run_command }
import ./main { spoiled, with_tool }
import ./samples { amplifier }

// The table comes after the flows, and the rest is as it would be without the figures' lines.
fn expect_figures(plant: Str, options: Str, expected: Str) {
  commented_out = plant.replace("\npurity", "\n#").replace("\nrecovery", "\n#")
  with_tool(() => {
    plain = run_command(options, input: commented_out)
    (flows, some(rest)) = plain.stdout.cut_text("\n\n") else panic("there's a report")
    expect run_command(options, input: plant)
      == CommandResult { exit_code: plain.exit_code, stdout: "{flows}\n\n{expected}\n\n{rest}" }
  })
}

test "purity and recovery get a table after the flows" with scenarios {
  plant = """
    unit t/h
    materials paper pet other
    machines screen optical qc
    stream feed outside -> screen
    stream fiber screen -> outside
    stream unders screen -> optical
    stream bottles optical -> outside
    stream rest optical -> qc
    stream return qc -> screen
    stream residue qc -> outside
    weigh feed total 22.042 +- 0.44
    weigh fiber total 14.200 +- 0.28
    weigh fiber pet 0.131 +- 0.02
    weigh fiber other 0.330 +- 0.03
    weigh bottles total 4.774 +- 0.1
    weigh bottles paper 0.055 +- 0.02
    weigh bottles other 0.128 +- 0.02
    weigh return total 1.305 +- 0.03
    weigh residue total 3.347 +- 0.07
    weigh residue paper 0.576 +- 0.05
    weigh residue pet 0.223 +- 0.02
    purity pet in bottles at least 95%
    purity pet + other in fiber at most 2%
    recovery pet from feed to bottles at least 93.5%
    recovery total from feed to fiber + bottles
    recovery pet from feed to unders
    recovery total from feed to fiber + bottles + residue at least 99.9%
    purity paper + pet + other in feed
    """
  expected = """
    Purity and recovery, with one standard deviation
    line  figure                                                      percent     +-  target          verdict
      22  purity pet in bottles                                         96.16   0.60  at least 95%    too close to call
      23  purity pet + other in fiber                                    3.26   0.26  at most 2%      missed
      24  recovery pet from feed to bottles                             92.83   0.55  at least 93.5%  too close to call
      25  recovery total from feed to fiber + bottles                   84.97   0.33
      26  recovery pet from feed to unders                       undetermined
      27  recovery total from feed to fiber + bottles + residue        100.00  <0.01  at least 99.9%  met
      28  purity paper + pet + other in feed                           100.00  <0.01
    """
  expect_figures(plant, "", expected)
}

test "a figure can come before its weighings, and keeps its target if it's undetermined"
    with scenarios {
  plant = """
    materials pet hdpe film
    machines optical
    stream feed outside -> optical
    stream left optical -> outside
    stream right optical -> outside
    stream rest optical -> outside
    purity   pet + hdpe  in left + right  at least 90.0%  # the two bunkers together
    weigh feed total 10 +- 0.2
    weigh feed film 2 +- 0.05
    weigh rest total 2.5 +- 0.1
    weigh rest film 1.8 +- 0.05
    recovery pet + hdpe from feed to left + right
    recovery pet from feed to left + right at least 80%
    purity film in left at most 5%
    recovery pet from feed to left + right + rest
    """
  expected = """
    Purity and recovery, with one standard deviation
    line  figure                                              percent    +-  target          verdict
       7  purity pet + hdpe in left + right                     97.33  0.95  at least 90.0%  met
      12  recovery pet + hdpe from feed to left + right         91.25  1.42
      13  recovery pet from feed to left + right         undetermined        at least 80%
      14  purity film in left                            undetermined        at most 5%
      15  recovery pet from feed to left + right + rest  undetermined
    """
  expect_figures(plant, "", expected)
}

test "a figure is never clamped, and is flagged if it's impossible" with scenarios {
  plant = """
    materials paper pet
    machines screen
    stream feed outside -> screen
    stream fiber screen -> outside
    stream fines screen -> outside
    stream spill screen -> outside
    weigh fiber total 10 +- 0.1
    weigh fiber paper 15 +- 0.1
    weigh fines total 30 +- 0.1
    weigh fines paper 30.1 +- 0.1
    weigh spill total 0.2 +- 0.1
    weigh spill pet 0.1 +- 0.1
    purity paper in fiber at least 95%
    purity pet in fiber
    purity paper in fines at least 95%
    purity pet in fines at most 1%
    purity pet in spill at most 10%
    recovery paper from spill to fiber
    recovery total from fiber to fines
    """
  expected = """
    Purity and recovery, with one standard deviation
    line  figure                                      percent    +-  target        verdict
      13  purity paper in fiber                        150.00  1.80  at least 95%  impossible: check the layout and the scales
      14  purity pet in fiber                          -50.00  1.80                impossible: check the layout and the scales
      15  purity paper in fines                        100.33  0.47  at least 95%  met
      16  purity pet in fines                           -0.33  0.47  at most 1%    met
      17  purity pet in spill                 too little flow        at most 10%
      18  recovery paper from spill to fiber  too little flow
      19  recovery total from fiber to fines           300.00  3.16
    """
  expect_figures(plant, "", expected)
}

test "a target that the suspects decide is only judged once they're dropped" with scenarios {
  plant = """
    machines screen baler
    stream feed outside -> screen
    stream fiber screen -> baler
    stream bales baler -> outside
    stream residue screen -> outside
    weigh feed total 20 +- 0.3 scale infeed
    weigh fiber total 18.9 +- 0.1 scale fiber-belt
    weigh bales total 15.1 +- 0.2 scale floor
    weigh residue total 5.1 +- 0.2 scale residue-belt
    recovery total from feed to bales at least 77%
    recovery total from feed to bales at least 70%
    recovery total from feed to bales at least 90%
    recovery total from feed to residue at most 20%
    recovery total from feed to residue
    """
  expected = """
    Purity and recovery, with one standard deviation
    line  figure                               percent    +-  target        verdict
      10  recovery total from feed to bales      81.18  0.63  at least 77%  depends on the suspects
      11  recovery total from feed to bales      81.18  0.63  at least 70%  met
      12  recovery total from feed to bales      81.18  0.63  at least 90%  missed
      13  recovery total from feed to residue    18.82  0.63  at most 20%   depends on the suspects
      14  recovery total from feed to residue    18.82  0.63
    """
  expect_figures(plant, "", expected)

  dropped = """
    Purity and recovery, with one standard deviation
    line  figure                               percent   +-  target        verdict
      10  recovery total from feed to bales       74.9  0.7  at least 77%  missed
      11  recovery total from feed to bales       74.9  0.7  at least 70%  met
      12  recovery total from feed to bales       74.9  0.7  at least 90%  missed
      13  recovery total from feed to residue     25.1  0.7  at most 20%   missed
      14  recovery total from feed to residue     25.1  0.7
    """
  expect_figures(plant, "--drop-suspects --decimals 1", dropped)
}

test "the threshold doesn't move a target's limits, and a keyword can be a name" with scenarios {
  plant = """
    materials in to
    machines m n
    stream from outside -> m
    stream at m -> outside
    stream a outside -> n
    stream b n -> outside
    weigh from total 100 +- 4
    weigh from in 50 +- 1.5
    weigh a total 10 +- 0.1
    weigh a to 5 +- 0.1
    weigh b to 7 +- 0.1
    purity in in from at least 44.9%
    purity in in from at least 45%
    purity in in from at least 55%
    purity in in from at least 55.1%
    recovery to from from to at at most 101%
    purity to in b at least 40%
    """
  expected = """
    Purity and recovery, with one standard deviation
    line  figure                       percent     +-  target          verdict
      12  purity in in from              50.00   2.50  at least 44.9%  met
      13  purity in in from              50.00   2.50  at least 45%    too close to call
      14  purity in in from              50.00   2.50  at least 55%    too close to call
      15  purity in in from              50.00   2.50  at least 55.1%  missed
      16  recovery to from from to at   100.00  <0.01  at most 101%    met
      17  purity to in b                 60.00   0.93  at least 40%    depends on the suspects
    """
  expect_figures(plant, "-t 4", expected)
}

// Two rival weighings cut the amplifier short. Without them, its equations are too ill conditioned
// if its product is weighed, and otherwise its flows don't balance.
test "rounding trouble without the suspects costs a verdict, and not the report" with scenarios {
  plant = each(amplifier(10) + "weigh product total 3 +- 1\n", amplifier(34)) + """
    weigh hub5-mixer15 total 3 +- 0.001
    weigh hub5-mixer15 total 3.1 +- 0.001
    recovery total from hub5-mixer15 to hub5-mixer15 at least 90%
    """
  with_tool(() => {
    expect run_command("--drop-suspects", input: plant) == spoiled
    kept = run_command("", input: plant)
    expect kept.exit_code == 1 and kept.stdout.contains("90%  depends on the suspects\n")
  })
}
