import random
import ./plant { Plant }
import ./samples { long_log, loop_plant, plant_with_faults, repeated, start_of }

fn faults_of(plant: Plant) -> List<Size> {
  var trial = start_of(plant)
  settle(edit trial, 3.0)
  trial.faults.map(fault => fault.weighing).sorted()
}

test "a disagreement that equals the threshold isn't a fault" {
  expect faults_of(repeated(["100 +- 3", "115 +- 4"])) == []
  expect faults_of(repeated(["0.1 +- 0.03", "0.25 +- 0.04"])) == []
  expect faults_of(repeated(["100.1 +- 0.3", "101.6 +- 0.4"])) == []
  expect faults_of(repeated(["100 +- 3", "115.001 +- 4"])).size == 1
  expect faults_of(repeated([])) == []
}

test "a fault's sound neighbors are kept, though they disagree at first" {
  expect faults_of(repeated(["100 +- 1", "150 +- 1", "101 +- 1"])) == [1]
  expect faults_of(repeated(["100 +- 1", "150 +- 1", "100 +- 1", "80 +- 1", "101 +- 1"])) == [1, 3]
}

test "a sound scale that looked the worst is put back" {
  plant = loop_plant([
    "materials paper pet tin",
    "weigh feed total 120 +- 0.1",
    "weigh feed paper 60 +- 1",
    "weigh feed pet 60 +- 1",
    "weigh feed tin 60 +- 1",
    "weigh feed paper 40 +- 1.5",
    "weigh feed pet 40 +- 1.5",
    "weigh feed tin 40 +- 1.5",
  ])
  at_first = start_of(plant)
  expect at_first.kept.max_by(score => score.disagreement)?.weighing == 0
  expect faults_of(plant) == [1, 2, 3]
}

test "in the end the kept weighings agree, and each fault would disagree if it were put back" (
  seed: Int,
) {
  expect_settles(plant_with_faults(seed))
}

test "that holds too where a series has so many faults that they're handled in bulk" (seed: Int) {
  var rng = random.new(seed)
  gains = List.filled_by(5, _ => if rng.chance(0.3) { 0.5 + rng.float() } else { 1.0 })
  expect_settles(long_log(30, gains, noise: 4.0 * rng.float(), seed))
}

fn expect_settles(plant: Plant) {
  var settled = start_of(plant)
  settle(edit settled, 3.0)
  expect settled.kept.all(score => score.disagreement <= 3.0)
  for fault in settled.faults {
    expect fault.disagreement > 3.0
    var restored = copy settled
    restored.put_back([fault.weighing])
    expect restored.disagreement(fault.weighing) is some(found)
      and found.is_near(fault.disagreement, 1e-9)
  }
}
