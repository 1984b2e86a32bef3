import ./numbers { Decimals }
import ./plant_file
import ./reconciliation { Reconciliation }
import ./report
import ./samples { plant_with_faults, with_figures }

// Returns what the report says of a plant's one figure, with single spaces.
fn shown(layout: Str, line: Str, decimals: Decimals? = none, drop_suspects: Bool = false) -> Text {
  plant = plant_file.parse("{layout}\n{line}")
  text = report.write(plant, Reconciliation(plant, 3.0, drop_suspects), decimals)
  (_, some(rest)) = text.cut_text(plant.figures[0].wording) else panic("the figure has a row")
  rest.lines()[0].words().list().join(" ")
}

// A plant with one stream, s, which carries paper and pet.
fn bale(weighings: [Str]) -> Text {
  "materials paper pet\nstream s outside -> outside\n"
    + weighings.map(each => "weigh s {each}").join("\n")
}

test "a figure has two decimals, unless others are asked for" {
  plant = bale(["total 100 +- 4", "pet 50 +- 1.5"])
  expect shown(plant, "purity pet in s") == "50.00 2.50"
  expect shown(plant, "purity pet in s", 3) == "50.000 2.500"
  expect shown(bale(["total 100 +- 4", "pet -0.001 +- 0.001"]), "purity pet in s") == "0.00 <0.01"
}

// The paper is 99 ± 10, but nearly all of that error is the total's.
test "an error that's in both sums cancels" {
  expect shown(bale(["total 100 +- 10", "pet 1 +- 0.1"]), "purity paper in s") == "99.00 0.14"
}

const bunkers = """
  materials pet hdpe film
  machines optical
  stream feed outside -> optical
  stream left optical -> outside
  stream right optical -> outside
  stream rest optical -> outside
  weigh feed total 10 +- 0.2
  weigh feed film 2 +- 0.05
  weigh rest total 2.5 +- 0.1
  weigh rest film 1.8 +- 0.05

  """

test "a sum can be determined when none of its flows is" {
  expect shown(bunkers, "purity pet + hdpe in left + right") == "97.33 0.95"
}

test "a figure needs both its sums, even where the layout forces 100" {
  expect shown(bunkers, "recovery film from {each("feed to left", "left to feed")}")
    == "undetermined"
  expect shown(bunkers, "recovery pet from feed to left + right + rest") == "undetermined"
  expect shown(bunkers, "recovery film from feed to left + right + rest") == "100.00 <0.01"
  expect shown(bale(["total 0 +- 1"]), "purity pet in s") == "undetermined"
}

test "a total includes the materials that are declared below the figure" {
  plant = bale(["paper 6 +- 0.1", "pet 4 +- 0.1"])
  expect shown(plant, "purity pet in s") == "40.00 0.72"
  expect shown(plant, "purity pet in s\nmaterials tin") == "undetermined"
}

test "the bottom has to be more than three standard deviations above 0" {
  step = each(1..30)
  line = "recovery total from s to s"
  for reading in [-1000, 0, 3 * step] {
    expect shown(bale(["total {reading}e-2 +- {step}e-2"]), line) == "too little flow"
  }

  expect shown(bale(["total {3 * step}.001e-2 +- {step}e-2"]), line) == "100.00 <0.01"
}

test "a figure goes by the same weighings as the flows" {
  plant = bale(["total 100 +- 0.001", "pet 40 +- 1", "pet 40 +- 1", "pet 70 +- 1"])
  expect shown(plant, "purity pet in s") == "50.00 0.58"
  expect shown(plant, "purity pet in s", drop_suspects: true) == "40.00 0.71"
}

fn verdict(layout: Str, line: Str, drop_suspects: Bool = false) -> Verdict? {
  Reconciliation(plant_file.parse("{layout}\n{line}"), 3.0, drop_suspects).assessments[0].verdict
}

// The purity is 50 ± 2.5 at every size.
test "a target is met or missed beyond two standard deviations, and not at exactly two" {
  size = each(1..20)
  plant = bale(["total {size}e-1 +- 4%", "pet {5 * size}e-2 +- 3%"])
  expect verdict(plant, "purity pet in s at least 44.9999%") == :met
  expect verdict(plant, "purity pet in s at most 44.9999%") == :missed
  expect verdict(plant, "purity pet in s at least 55.0001%") == :missed
  expect verdict(plant, "purity pet in s at most 55.0001%") == :met
  for target in ["least 45", "most 45", "least 50", "least 55", "most 55"] {
    expect verdict(plant, "purity pet in s at {target}%") == :too_close
  }
}

test "a target can be as large or as small as a number can" {
  plant = bale(["total 1e50 +- 4%", "pet 5e49 +- 3%"])
  expect verdict(plant, "recovery pet from s to s at least 1.7e308%") == :missed
  expect verdict(plant, "recovery pet from s to s at most 1.7e308%") == :met
  expect verdict(plant, "purity pet in s at least {each("0", "5e-324")}%") == :met
}

// The pet is -100 ± 33.3, and so the paper is 200 ± 33.3.
test "a figure is impossible beyond three standard deviations, and not at exactly three" {
  size = each(1..20)
  line = each("purity pet in s", "purity paper in s")
  total = "total {15 * size}e-2 +- {3 * size}e-2"
  expect verdict(bale([total, "pet -{15 * size}e-2 +- {4 * size}e-2"]), line) is none

  beyond = bale([total, "pet -{15 * size}.001e-2 +- {4 * size}e-2"])
  expect verdict(beyond, line) == :impossible
  expect verdict(beyond, line + " at least 50%") == :impossible
}

test "a recovery can be over 100, but not under 0" {
  plant = bale(["total 10 +- 0.1"]) + "\nstream t outside -> outside\nweigh t total "
  expect verdict(plant + "30 +- 0.1", "recovery total from s to t") is none
  expect verdict(plant + "-1 +- 0.1", "recovery total from s to t") == :impossible
}

test "a trace that's lost in rounding beside the rest still decides the verdict" {
  exponent = each(6, 9, 15, 16, 17, 40)
  (reading, expected) = each(
    ("-3.1", Verdict.impossible),
    ("-3", Verdict.missed),
    ("-2", Verdict.too_close),
    ("0", Verdict.too_close),
    ("2.1", Verdict.met),
  )
  plant = bale(["paper 10.1 +- 1e-5", "pet {reading}e-{exponent} +- 1e-{exponent}"])
  expect verdict(plant, "purity paper in s at most 100%") == expected
}

// Every stream on a ring has the same flow, so the ratio is that of the lists' lengths.
test "a figure that the balances fix is only too close to call when it's on its target" {
  var plant = "machines " + List.filled_by(25, at => "m{at}").join(" ") + "\n"
  for at in 0..25 { plant.add("stream s{at} m{at} -> m{(at + 1) % 25}\n") }
  plant.add("weigh s0 total 0.7 +- 0.03\nweigh s1 total 0.73 +- 0.07")

  (from_count, to_count) = (each(1, 5, 25), each(1, 3, 7, 14, 25))
  names = List.filled_by(25, at => "s{at}")
  line =
    "recovery total from {names[..from_count].join(" + ")} to {names[25 - to_count..].join(" + ")}"
  percent = 100 * to_count / from_count
  expect shown(plant, "{line} at least {percent}%")
    == "{percent}.00 <0.01 at least {percent}% too close to call"
  expect verdict(plant, "{line} at least {percent}.000000001%") == :missed
  expect verdict(plant, "{line} at most {percent}.000000001%") == :met
}

test "equal sums give exactly 100, which is never impossible" {
  plant = bale(["total 1.{each(0..30)} +- 0.3", "paper 0.7 +- 0.11", "pet 0.6 +- 0.07"])
  expect shown(plant, "purity pet + paper in s", 30) == "100.{"0".repeat(30)} <0.{"0".repeat(29)}1"
}

// The pet is weighed twice by a sound scale, and once by a faulty one.
fn faulty_bale(sound: Int, faulty: Int) -> Text {
  bale(["total 100 +- 0.001", "pet {sound} +- 1", "pet {sound} +- 1", "pet {faulty} +- 1"])
}

test "any other verdict without the suspects, or none, makes a target depend on them" {
  (plant, without) = each<(Text, Verdict?)>(
    (faulty_bale(40, 100), :missed),
    (faulty_bale(40, 70), :missed),
    (faulty_bale(60, 0), :met),
    (faulty_bale(50, 80), :too_close),
    (faulty_bale(110, 50), :impossible),
    (bale(["total 100 +- 1", "pet 80 +- 1", "pet 90 +- 1"]), none),
    (bale(["pet 1 +- 1", "total 2 +- 1", "total 2 +- 1", "total 90 +- 1"]), none),
  )
  expect verdict(plant, "purity pet in s at least 50%", drop_suspects: true) == without
  expect verdict(plant, "purity pet in s at least 50%") == :depends_on_suspects
  expect verdict(plant, "purity pet in s") is none
}

test "a figure that's impossible or has no number doesn't depend on the suspects" {
  lines = "purity pet in s at least 50%\nrecovery pet from s to s at least 50%"
  expect verdict(faulty_bale(90, 200), lines) == :impossible

  no_flow = bale(["pet 90 +- 1", "total 100 +- 1", "total 100 +- 1", "total -200 +- 1"])
  expect verdict(no_flow, lines) is none
  expect verdict(no_flow, lines, drop_suspects: true) == :met
}

test "no target is met or missed unless it still is without the suspects" (seed: Int) {
  plant = with_figures(plant_with_faults(seed), seed)
  without = Reconciliation(plant, 3.0, drop_suspects: true).assessments
  for index, assessment in Reconciliation(plant, 3.0).assessments {
    expect without[index].verdict != :depends_on_suspects
    if assessment.verdict is some(:met | :missed) {
      expect without[index].verdict == assessment.verdict
    }
  }
}
