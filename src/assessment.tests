import ./figures { Decimals }
import ./plant_file
import ./reconciliation { Reconciliation }
import ./report

// Returns what the report says of a plant's one figure, with single spaces.
fn shown(layout: Str, line: Str, decimals: Decimals? = none, drop_suspects: Bool = false) -> Text {
  plant = plant_file.parse("{layout}\n{line}")
  text = report.write(plant, Reconciliation(plant, 3.0, drop_suspects), decimals)
  (_, some(rest)) = text.cut_text(plant.figures[0].wording) else panic("the figure has a row")
  rest.lines()[0].words().list().join(" ")
}

// A plant with one stream, s, which carries paper and pet.
fn bale(weighings: [Str]) -> Text {
  "materials paper pet\nstream s outside -> outside\n"
    + weighings.map(each => "weigh s {each}").join("\n")
}

test "a figure has two decimals, unless others are asked for" {
  plant = bale(["total 100 +- 4", "pet 50 +- 1.5"])
  expect shown(plant, "purity pet in s") == "50.00 2.50"
  expect shown(plant, "purity pet in s", 3) == "50.000 2.500"
  expect shown(bale(["total 100 +- 4", "pet -0.001 +- 0.001"]), "purity pet in s") == "0.00 <0.01"
}

// The paper is 99 ± 10, but nearly all of that error is the total's.
test "an error that's in both sums cancels" {
  expect shown(bale(["total 100 +- 10", "pet 1 +- 0.1"]), "purity paper in s") == "99.00 0.14"
}

const bunkers = """
  materials pet hdpe film
  machines optical
  stream feed outside -> optical
  stream left optical -> outside
  stream right optical -> outside
  stream rest optical -> outside
  weigh feed total 10 +- 0.2
  weigh feed film 2 +- 0.05
  weigh rest total 2.5 +- 0.1
  weigh rest film 1.8 +- 0.05

  """

test "a sum can be determined when none of its flows is" {
  expect shown(bunkers, "purity pet + hdpe in left + right") == "97.33 0.95"
}

test "a figure needs both its sums, even where the layout forces 100" {
  expect shown(bunkers, "recovery film from {each("feed to left", "left to feed")}")
    == "undetermined"
  expect shown(bunkers, "recovery pet from feed to left + right + rest") == "undetermined"
  expect shown(bunkers, "recovery film from feed to left + right + rest") == "100.00 <0.01"
  expect shown(bale(["total 0 +- 1"]), "purity pet in s") == "undetermined"
}

test "a total includes the materials that are declared below the figure" {
  plant = bale(["paper 6 +- 0.1", "pet 4 +- 0.1"])
  expect shown(plant, "purity pet in s") == "40.00 0.72"
  expect shown(plant, "purity pet in s\nmaterials tin") == "undetermined"
}

test "the bottom has to be more than three standard deviations above 0" {
  step = each(1..30)
  line = "recovery total from s to s"
  for reading in [-1000, 0, 3 * step] {
    expect shown(bale(["total {reading}e-2 +- {step}e-2"]), line) == "too little flow"
  }

  expect shown(bale(["total {3 * step}.001e-2 +- {step}e-2"]), line) == "100.00 <0.01"
}

test "a figure goes by the same weighings as the flows" {
  plant = bale(["total 100 +- 0.001", "pet 40 +- 1", "pet 40 +- 1", "pet 70 +- 1"])
  expect shown(plant, "purity pet in s") == "50.00 0.58"
  expect shown(plant, "purity pet in s", drop_suspects: true) == "40.00 0.71"
}
