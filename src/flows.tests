import ./plant { Weighing }
import ./plant_file
import ./samples { amplifier, feed, loop_plant, overs, random_sample, returned }

fn flows_of(plant: Plant) -> Flows {
  structure = Structure(plant)
  Flows(plant, structure, Fit(plant.weighings, structure.checks))
}

fn Flow.is_near(self, amount: F64, uncertainty: F64) -> Bool {
  self is :known(found, spread)
    and found.is_near(amount, 1e-9)
    and spread.is_near(uncertainty, 1e-9)
}

test "a stream that wasn't weighed is worked out around the loop" {
  ends = ["weigh feed total 109 +- 1", "weigh unders total 40 +- 2", "weigh product total 60 +- 2"]
  expect flows_of(loop_plant(ends)).get(overs, :total) is :undetermined

  flows = flows_of(loop_plant(ends + ["weigh return total 30 +- 1"]))
  expect flows.get(feed, :total).is_near(108.0, (8.0 / 9.0).sqrt())
  expect flows.get(overs, :total).is_near(94.0, (29.0 / 9.0).sqrt())
  expect flows.get(returned, :total).is_near(30.0, 1.0)
}

test "a flow that's the sum of many weighings has the uncertainty of them all" {
  var text = "machines bin\nstream out bin -> outside\n"
  for index in 0..100 {
    text.add("stream in{index} outside -> bin\nweigh in{index} total 5 +- 0.5\n")
  }

  expect flows_of(plant_file.parse(text)).get(0, :total).is_near(500.0, 5.0)
}

test "a total and its materials correct each other" {
  flows = flows_of(loop_plant([
    "materials paper pet",
    "weigh feed total 109 +- 1",
    "weigh feed paper 40 +- 2",
    "weigh feed pet 60 +- 2",
  ]))
  expect flows.get(feed, :total).is_near(108.0, (8.0 / 9.0).sqrt())
  expect flows.get(feed, :material(0)).is_near(44.0, (20.0 / 9.0).sqrt())
  expect flows.get(overs, :material(0)) is :undetermined
}

// The total, the paper and the pet in each of the loop's streams.
const balanced_amounts: List<List<F64>> = [
  [9.0, 5.0, 4.0],
  [5.0, 4.0, 1.0],
  [7.0, 3.0, 4.0],
  [4.0, 1.0, 3.0],
  [3.0, 2.0, 1.0],
]

test "the check notices a leak, a wrong total and a number that isn't finite" {
  plant = loop_plant(["materials paper pet"])
  var amounts = copy balanced_amounts
  expect is_balanced(plant, amounts)
  amounts[each(0..5)][each(0..3)] += each(1e-6, F64.nan(), F64.infinity())
  expect not is_balanced(plant, amounts)

  // The first moves paper to pet in one stream, and the second changes only totals.
  expect not is_balanced(plant, [[9.0, 6.0, 3.0]] + balanced_amounts[1..])
  expect not is_balanced(plant, balanced_amounts.map(row => [2.0 * row[0]] + row[1..]))
}

test "flows are refused from the point where rounding unbalances them, and not before" {
  plant = plant_file.parse(amplifier(33))
  expect flows_of(plant).get(plant.streams.size - 1, :total) is :known(amount, _) and amount == 3.0

  spoiled = plant_file.parse(amplifier(34))
  structure = Structure(spoiled)
  fit = Fit(spoiled.weighings, structure.checks)
  expect Flows(spoiled, structure, fit) fails RoundingTrouble {}
}

test "noiseless readings give the true flows" (seed: Int) {
  var sample = random_sample(seed)
  sample.plant.weighings = sample.plant.weighings.map(each => Weighing {
    ..each,
    reading: sample.true_flow(each.stream, each.part),
  })

  flows = flows_of(sample.plant)
  for stream in 0..sample.plant.streams.size {
    for part in sample.plant.parts() {
      if flows.get(stream, part) is :known(amount, _) {
        expect amount.is_near(sample.true_flow(stream, part), 1e-9)
      }
    }
  }
}

// The flows are linear in the readings, so moving each reading by its uncertainty shows how much of
// that reaches each flow.
test "an uncertainty is the combined effect of every reading's" (seed: Int) {
  plant = random_sample(seed).plant
  structure = Structure(plant)
  flows = flows_of(plant)
  nudged = List.filled_by(plant.weighings.size, index => {
    var other = copy plant
    other.weighings[index].reading += plant.weighings[index].uncertainty
    Flows(other, structure, Fit(other.weighings, structure.checks))
  })

  for stream in 0..plant.streams.size {
    for part in plant.parts() {
      :known(amount, uncertainty) = flows.get(stream, part) else continue
      variance = nudged.sum(other => {
        :known(moved, _) = other.get(stream, part) else panic("readings don't decide what's known")
        (moved - amount).powi(2)
      })

      expect uncertainty.is_near(variance.sqrt(), 1e-9)
    }
  }
}
