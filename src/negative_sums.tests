import random
import ./plant { Plant, Weighing }
import ./plant_file
import ./reconciliation { Reconciliation }
import ./report
import ./samples { plant_with_faults, random_sample }

// Returns the flows that the report marks as part of a negative sum.
fn marked(plant: Plant, threshold: F64 = 3.0, drop_suspects: Bool = false) -> List<Text> {
  report.write(plant, Reconciliation(plant, threshold, drop_suspects), 2)
    .lines()
    .filter(line => line.ends_with("  negative in sum: check the layout and the scales"))
    .map(line => line.words().list()[..2].join(" "))
}

test "a machine's unweighed outputs are marked, but not a stream back to itself" {
  plant = plant_file.parse("""
    machines screen
    stream feed outside -> screen
    stream again screen -> screen
    stream fiber screen -> outside
    stream fines screen -> outside
    stream overs screen -> outside
    weigh feed total 10 +- 0.1
    weigh fiber total 15 +- 0.1
    """)
  expect marked(plant) == ["fines total", "overs total"]
}

// The sum at a is 2.8 standard deviations below 0, and at b 3.2. At c there's one on each side.
test "a sum is marked beyond three standard deviations, whatever the threshold" {
  plant = plant_file.parse("""
    machines a b c
    stream a1 outside -> a
    stream a2 outside -> a
    stream a3 outside -> a
    stream a-out a -> outside
    stream b1 outside -> b
    stream b2 outside -> b
    stream b3 outside -> b
    stream b-out b -> outside
    stream c1 outside -> c
    stream c2 outside -> c
    stream c3 c -> outside
    stream c-out c -> outside
    weigh a1 total 11.4 +- 0.4
    weigh a-out total 10 +- 0.3
    weigh b1 total 11.6 +- 0.4
    weigh b-out total 10 +- 0.3
    weigh c1 total 20 +- 0.4
    weigh c-out total 10 +- 0.3
    """)
  expect marked(plant, each(1.0, 3.0, 5.0)) == ["b2 total", "b3 total"]
}

// The sorter gets 50 ± 5 and returns 52 ± 5, but their difference is known to ± 0.14.
test "an error that's on both sides of a balance doesn't hide a negative sum" {
  plant = plant_file.parse("""
    machines screen sorter
    stream feed outside -> screen
    stream fiber screen -> outside
    stream overs screen -> sorter
    stream return sorter -> screen
    stream bottles sorter -> outside
    stream cans sorter -> outside
    weigh feed total 10 +- 0.1
    weigh fiber total 12 +- 0.1
    weigh overs total 50 +- {each("5", "5e30")}
    """)
  expect marked(plant) == ["bottles total", "cans total"]
}

test "one material can be short at a machine whose totals are sound" {
  plant = plant_file.parse("""
    materials paper pet
    machines screen
    stream feed outside -> screen
    stream fiber screen -> outside
    stream fines screen -> outside
    stream overs screen -> outside
    weigh feed total 20 +- 0.4
    weigh feed pet 3 +- 0.2
    weigh fiber total 12 +- 0.3
    weigh fiber pet 5 +- 0.2
    """)
  expect marked(plant) == ["fines pet", "overs pet"]
}

const baler = """
  materials paper pet hdpe
  machines baler
  stream feed outside -> baler
  stream bales baler -> outside
  weigh feed total 10 +- 0.1

  """

const all_plastics: List<Text> = ["feed pet", "feed hdpe", "bales pet", "bales hdpe"]

test "dropping a suspect can remove a mark" {
  plant = plant_file.parse(
    baler + """
      weigh feed paper 4.0 +- 0.1
      weigh feed paper 4.2 +- 0.1
      weigh bales paper 41 +- 0.1
      """
  )
  expect marked(plant) == all_plastics
  expect marked(plant, drop_suspects: true).is_empty()
}

test "dropping a suspect can add a mark" {
  plant = plant_file.parse(
    baler + """
      weigh feed paper 12.0 +- 0.1
      weigh feed paper 12.2 +- 0.1 scale spare
      weigh bales paper 1.2 +- 0.1
      """
  )
  expect marked(plant).is_empty()
  expect marked(plant, drop_suspects: true) == all_plastics
}

test "rounding doesn't mark a sum that's exactly three standard deviations below 0" {
  total = each(1..60)
  plant = plant_file.parse("""
    materials paper pet hdpe
    stream feed outside -> outside
    weigh feed total {total} +- 0.03
    weigh feed paper {total}.15 +- 0.04
    """)
  expect marked(plant).is_empty()
}

test "true readings of a real plant are never marked" (seed: Int) {
  var sample = random_sample(seed)
  sample.plant.weighings = sample.plant.weighings.map(each => Weighing {
    ..each,
    reading: sample.true_flow(each.stream, each.part),
  })

  expect marked(sample.plant).is_empty()
}

test "the marks are those of the weighings in use, whatever the threshold" (seed: Int) {
  var plant = plant_with_faults(seed), rng = random.stream(seed, 2)
  for edit weighing in plant.weighings {
    if rng.chance(0.2) { weighing.reading *= 10.0 }
  }

  expect marked(plant, 1e9) == marked(plant)

  var rest = copy plant
  dropped = Reconciliation(plant, 3.0, drop_suspects: true).dropped
  for index in reverse dropped.sorted() { _ = rest.weighings.remove(index) }
  expect marked(plant, drop_suspects: true) == marked(rest)
}
