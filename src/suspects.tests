import random
import ./diagnosis_model as model
import ./plant { Plant, Stream }
import ./samples {
  fit_of, long_log, loop_plant, plant_with_faults, random_sample, repeated, short_log, small_plants,
  start_of,
}
import ./structure { Structure }
import ./threshold { exceeds }

fn diagnose(plant: Plant, threshold: Threshold = 3.0) -> Diagnosis {
  Diagnosis(plant.weighings, Structure(plant).checks, threshold)
}

// Treats a plant as if it were too large to try any sets.
fn diagnose_as_large(plant: Plant, threshold: Threshold = 3.0) -> Diagnosis {
  start = start_of(plant)
  Diagnosis.of(start, Search(start, threshold, max_faults: 0), threshold)
}

// Lists the findings as in "1 of [0, 2]; 1 of [3]".
fn summary(diagnosis: Diagnosis) -> Text {
  diagnosis.findings
    .map(finding => "{finding.fault_count} of {weighings_of(finding.suspects)}")
    .join("; ")
}

fn summary_for(plant: Plant, threshold: Threshold = 3.0) -> Text {
  summary(diagnose(plant, threshold))
}

test "the threshold decides whether anyone is named" {
  plant = repeated(["100 +- 3", "115 +- 4"])
  expect summary_for(plant, threshold: 3.0) == ""
  expect summary_for(plant, threshold: 2.99) == "1 of [0, 1]"
}

test "rounding alone accuses nobody, however low the threshold is" {
  plant = loop_plant([
    "weigh feed total 0.3 +- 0.1",
    "weigh unders total 0.1 +- 0.1",
    "weigh product total 0.2 +- 0.1",
  ])
  expect summary_for(plant, threshold: 1e-300) == ""
}

test "scales that are only checked together are all named" {
  ends = ["weigh feed total 130 +- 1", "weigh unders total 40 +- 9", "weigh product total 60 +- 1"]
  expect summary_for(loop_plant(ends + ["weigh return total 999 +- 1"])) == "1 of [0, 1, 2]"
  expect summary_for(loop_plant(ends + ["weigh feed total 130 +- 1 scale spare"])) == "1 of [1, 2]"
  expect summary_for(loop_plant(ends + ["weigh feed total 130 +- 1"])) == "1 of [0, 1, 2, 3]"
}

test "a referee that's too rough to decide leaves both named" {
  expect summary_for(repeated(["100 +- 1", "120 +- 1", "101 +- 10"])) == "1 of [0, 1]"
  expect summary_for(repeated(["100 +- 1", "120 +- 1", "101 +- 5"])) == "1 of [1]"
  expect summary_for(repeated(["100 +- 1e-9", "101 +- 1e-9", "100 +- 1"])) == "1 of [0, 1]"
}

test "when every reading differs, none is singled out" {
  expect summary_for(repeated(["100 +- 1", "120 +- 1", "150 +- 1"])) == "2 of [0, 1, 2]"
}

test "two scales against two are all named" {
  expect summary_for(repeated(["100 +- 1", "100 +- 1", "150 +- 1", "150 +- 1"]))
    == "2 of [0, 1, 2, 3]"
}

test "a majority of rough scales outweighs a pair of fine ones" {
  rough = ["150 +- 2", "150 +- 2", "150 +- 2"]
  expect summary_for(repeated(["100 +- 1", "100 +- 1"] + rough)) == "1 of [0]; 1 of [1]"
}

test "two faults are found separately" {
  expect summary_for(repeated(["100 +- 1", "150 +- 1", "100 +- 1", "80 +- 1", "101 +- 1"]))
    == "1 of [1]; 1 of [3]"
}

fn named(diagnosis: Diagnosis) -> List<Size> {
  diagnosis.findings.flat_map(finding => finding.suspects.map(suspect => suspect.weighing)).sorted()
}

test "a lone fault is named whenever it's checked, and the rest then agree" (seed: Int, pick: u16) {
  sample = random_sample(seed)
  var plant = copy sample.plant
  if plant.weighings.is_empty() { return }
  for edit each in plant.weighings { each.reading = sample.true_flow(each.stream, each.part) }
  expect diagnose(plant).findings.is_empty()

  fault = Int(pick) % plant.weighings.size
  plant.weighings[fault].reading += each(8.0, -30.0, 1e6)
  disagreement = fit_of(plant).disagreement(fault)
  diagnosis = diagnose(plant)
  if disagreement is some(found) and exceeds(found, 3.0) {
    expect diagnosis.findings.size == 1 and named(diagnosis).has(fault)
  } else {
    expect diagnosis.findings.is_empty()
  }
}

test "every weighing that's checked is either named once or within the threshold" (seed: Int) {
  plant = plant_with_faults(seed)
  diagnosis = if each(false, true) { diagnose_as_large(plant) } else { diagnose(plant) }
  suspects = named(diagnosis)
  expect Set.of(suspects).size == suspects.size
  for checked in start_of(plant).kept {
    if suspects.has(checked.weighing) { continue }
    expect diagnosis.kept.any(
      kept => kept.weighing == checked.weighing and kept.disagreement <= 3.0
    )
  }
}

// Trying every pair of weighings shows that 1 and 9 explain this plant as well as 0 and 2 do.
test "another explanation is found when each fault has rivals of its own" {
  expect summary_for(plant_with_faults(2513)) == "2 of [0, 1, 2, 4, 6, 7, 8, 9, 10]"
  expect summary(diagnose_as_large(plant_with_faults(2513))) == "2 of [0, 1, 2, 4, 6, 7, 8, 9, 10]"
}

test "a search that stops short still finds rival sets, and a majority" {
  plant = repeated(["100 +- 1", "100 +- 1", "150 +- 1", "150 +- 1"])
  expect summary(diagnose_as_large(plant)) == "2 of [0, 1, 2, 3]"
  majority = repeated(["100 +- 1", "100 +- 1", "150 +- 2", "150 +- 2", "150 +- 2"])
  expect summary(diagnose_as_large(majority)) == "1 of [0]; 1 of [1]"
}

test "a search that stops short keeps unrelated faults apart" {
  plant = loop_plant([
    "weigh feed total 100 +- 1",
    "weigh return total 10 +- 1",
    "weigh feed total 150 +- 1",
    "weigh return total 20 +- 1",
  ])
  expect summary(diagnose_as_large(plant)) == "1 of [0, 2]; 1 of [1, 3]"
}

// The last reading's disagreement is worked out in one way while it's kept, and in another once
// it's set aside. At one of these thresholds, rounding puts only the first over it.
test "a weighing on the very edge of the threshold is named or agrees, and never vanishes" {
  sound = List.filled_by(14, _ => "100 +- 1")
  faults = List.filled_by(6, index => "{200 + 100 * index} +- 1")
  threshold = F64.from_bits(3.960976306664132.bits() - 3 + u64(each(0..7)))
  diagnosis = diagnose_as_large(repeated(sound + faults + ["104.1 +- 1"]), threshold)
  expect named(diagnosis).first_items(6) == [14, 15, 16, 17, 18, 19]
  expect diagnosis.standing(20) is :agrees(shown) | :suspect(shown) and shown.is_near(3.961, 0.001)
}

// The three disagreements are equal but for their last bits, so some of these thresholds fall
// between them.
test "twins are named together or not at all, even on the very edge of the threshold" {
  plant = loop_plant([
    "weigh feed total {each("130.1", "127.3", "141.7")} +- 0.7",
    "weigh unders total 40 +- 3.1",
    "weigh product total 60 +- 1.3",
  ])
  edge = worst_disagreement(plant) / (1.0 + 1e-9)
  is_large = each(false, true)
  var counts = Set<Size>()
  for bits in edge.bits() - 8..edge.bits() + 8 {
    threshold = F64.from_bits(bits)
    diagnosis = if is_large {
      diagnose_as_large(plant, threshold)
    } else {
      diagnose(plant, threshold)
    }

    counts.add(named(diagnosis).size)
  }

  expect counts.keys().sorted() == [0, 3]
}

// The feed has some faulty weighings, and two that agree. The rest are on streams that nothing
// checks, so they count toward the plant's size and cost the search little.
fn padded_plant(weighing_count: Size, fault_count: Size) -> Plant {
  faults = List.filled_by(fault_count, index => "{200 + 100 * index} +- 1")
  padded(repeated(faults + ["100 +- 1", "100 +- 1"]), weighing_count)
}

fn padded(take plant: Plant, weighing_count: Size) -> Plant {
  while plant.weighings.size < weighing_count {
    plant.weighings.push(Weighing { ..plant.weighings[0], stream: plant.streams.size })
    plant.streams.push(Stream { name: "bypass", source: :outside, target: :outside })
  }

  plant
}

test "every set is tried for as many faults as README.md's table says, and no more" {
  (weighing_count, max_faults) =
    each((17, 5), (24, 5), (25, 4), (40, 4), (41, 3), (100, 3), (101, 2), (300, 2), (301, 1))
  within = diagnose(padded_plant(weighing_count, max_faults))
  expect within.is_complete and named(within) == List.filled_by(max_faults, index => index)
  expect not diagnose(padded_plant(weighing_count, max_faults + 1)).is_complete
}

test "a plant of 16 weighings is searched past the limit for 17" {
  diagnosis = diagnose(padded_plant(16, 6))
  expect diagnosis.is_complete and named(diagnosis) == [0, 1, 2, 3, 4, 5]
}

// Returns the largest disagreement with nothing set aside, or 0 if no weighing is checked.
fn worst_disagreement(plant: Plant) -> F64 {
  fit = fit_of(plant)
  var worst = 0.0
  for weighing in 0..plant.weighings.size {
    if fit.disagreement(weighing) is some(found) { worst = max(worst, found) }
  }

  worst
}

// To try a weighing as the fault, this deletes it from the plant and starts again.
test "with one fault, every scale that disagrees and could be the fault is named" (seed: Int) {
  plant = if each(false, true) { short_log(seed) } else { plant_with_faults(seed) }
  diagnosis = diagnose(plant)
  expect diagnosis.findings.is_empty() == (worst_disagreement(plant) <= 3.0)
  if diagnosis.findings.sum(finding => finding.fault_count) != 1 { return }

  fit = fit_of(plant)
  for weighing in 0..plant.weighings.size {
    var without = copy plant
    _ = without.weighings.remove(weighing)
    if fit.disagreement(weighing) is some(found) and found > 3.0 {
      if worst_disagreement(without) <= 3.0 { expect named(diagnosis).has(weighing) }
    } else if named(diagnosis).has(weighing) {
      expect model.smallest_explanations(plant)
        .flat_map(set => model.series_rivals(plant, set))
        .any(rival => rival.weighing == weighing)
    }
  }
}

test "the suspects are the members of the smallest explanations, and their rivals" (seed: Int) {
  for plant in small_plants(seed) {
    explanations = model.smallest_explanations(plant)
    var expected = Set.of(model.rivals(plant, explanations).map(rival => rival.weighing))
    for explanation in explanations { expected.extend(explanation) }
    expect named(diagnose(plant)) == expected.keys().sorted()
  }
}

test "headings are separate exactly where their choices go together" (seed: Int) {
  for plant in small_plants(seed) {
    explanations = model.smallest_explanations(plant)
    expected = model.headings(explanations, model.rivals(plant, explanations))
    expect summary_for(plant) == expected.join("; ")
  }
}

test "a scale stands alone only if every smallest explanation has it" (seed: Int) {
  for plant in small_plants(seed) {
    explanations = model.smallest_explanations(plant)
    for finding in diagnose(plant).findings {
      [alone] = finding.suspects else continue
      expect explanations.all(explanation => explanation.has(alone.weighing))
    }
  }
}

test "the check on every run objects to a lone suspect that some explanation keeps" {
  plant = repeated(["100 +- 1", "120 +- 1", "999 +- 1"])
  start = start_of(plant)
  found = Search(start, 3.0, max_faults: 2)
  expect is_surer_than_the_data(Finding { suspects: [start.kept[2]], fault_count: 1 }, found)
  expect not is_surer_than_the_data(Finding { suspects: start.kept, fault_count: 2 }, found)
}

test "each weighing shows the disagreement that the explanations give it" (seed: Int) {
  for plant in small_plants(seed) {
    explanations = model.smallest_explanations(plant)
    diagnosis = diagnose(plant)
    for weighing, expected in model.disagreements(plant, explanations) {
      expect match diagnosis.standing(weighing) {
        :unchecked => expected is none
        :agrees(shown) | :suspect(shown) => expected is some(right) and shown.is_near(right, 1e-6)
      }
    }
  }
}

// If the spoiled readings explain the data, no more than that many are blamed. Unless fewer will
// do, they're all named.
fn expect_found(plant: Plant, spoiled: [Size]) {
  if not model.is_explanation(plant, spoiled) { return }
  diagnosis = diagnose(plant)
  fault_count = diagnosis.findings.sum(finding => finding.fault_count)
  expect fault_count <= spoiled.size
  if fault_count == spoiled.size { expect Set.of(named(diagnosis)).has_all(Set.of(spoiled)) }
}

fn spoil(edit weighing: Weighing, gain: F64) {
  weighing.reading *= gain
  weighing.uncertainty *= gain
}

const bad_gains: List<F64> = [0.0005, 0.1, 0.5, 0.7, 1.4, 2.0, 1000.0]

test "a scale that's off for all or part of a log is found, even among strays" (seed: Int) {
  var rng = random.new(seed)
  rounds = rng.between(9, 30)
  var plant = long_log(rounds, [1.0; 5], noise: 0.5 * rng.float(), seed)
  (stream, gain) = (each(0..5), bad_gains[rng.below(bad_gains.size)])
  first_round = if rng.chance(0.6) { 0 } else { rng.below(rounds) }
  var spoiled = List<Size>()
  for round in first_round..rounds {
    spoiled.push(5 * round + stream)
    spoil(edit plant.weighings[5 * round + stream], gain)
  }

  for _ in 0..rng.below(4) {
    stray = rng.below(plant.weighings.size)
    if spoiled.has(stray) { continue }
    spoiled.push(stray)
    spoil(edit plant.weighings[stray], 1.3 + rng.float())
  }

  expect_found(plant, spoiled)
}

test "wild readings that their series outvote are found, however fine they look" (seed: Int) {
  var rng = random.new(seed)
  rounds = rng.between(13, 30)
  var plant = long_log(rounds, [1.0; 5], noise: 0.5 * rng.float(), seed)
  gain = bad_gains[each(0..3)]
  var spoiled = List<Size>()
  for _ in 0..rng.between(4, 6) { spoiled.push_unique(rng.below(plant.weighings.size)) }

  // They may come on top of a scale that's off throughout.
  off: Size? = if rng.chance(0.3) { rng.below(5) } else { none }
  for index, edit weighing in plant.weighings {
    if spoiled.has(index) {
      spoil(edit weighing, gain)
    } else if weighing.stream == off {
      spoil(edit weighing, 1.4)
      spoiled.push(index)
    }
  }

  expect_found(plant, spoiled)
}

test "a bad scale and its rivals are named however many other series the plant has" {
  stream = each(0..5)
  var plant = long_log(9, List.filled_by(5, at => if at == stream { 0.5 } else { 1.0 }), 0.0, 0)
  stray = (stream + 1) % 5
  spoil(edit plant.weighings[stray], 0.01)
  expect_found(padded(plant, 200), List.filled_by(9, round => 5 * round + stream) + [stray])
  expect summary_for(padded(plant, 200)) == summary_for(plant)
}

test "a scale that steps halfway through a log has both halves named" {
  half = each(9, 20)
  plant = repeated(List.filled(half, "100 +- 1") + List.filled(half, "110 +- 1"))
  expect summary_for(plant) == "{half} of {List.filled_by(2 * half, index => index)}"
}
