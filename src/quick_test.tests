import random
import ./plant { Plant }
import ./samples { extreme_plant, plant_with_faults, repeated, short_log, start_of }
import ./scores { weighings_of }

test "a fault's sound neighbors are ruled out, though they disagree" {
  quick_test = QuickTest(start_of(repeated(["100 +- 1", "150 +- 1", "101 +- 1"])), 3.0)
  expect quick_test.accused.size == 3
  expect weighings_of(quick_test.might_clear_all()) == [1]
}

// Fine scales that are checked by rough ones are all but twins, and a huge fault magnifies
// rounding.
fn nearly_twins(seed: Int) -> Plant {
  var plant = plant_with_faults(seed), rng = random.stream(seed, 2)
  for edit weighing in plant.weighings {
    if rng.chance(0.5) { weighing.uncertainty = F64.from_decimal(1, -rng.below(10)) }
  }

  plant
}

test "a rival that clears a weighing is never ruled out" (seed: Int) {
  threshold = each(1e-6, 3.0)
  for plant in [plant_with_faults(seed), nearly_twins(seed), extreme_plant(seed)] {
    start = start_of(plant)
    quick_test = QuickTest(start, threshold)
    for rival in quick_test.accused {
      rest = start.without([rival.score.weighing])
      for accused in quick_test.accused {
        if quick_test.might_clear(rival, accused) { continue }
        expect rest.disagreement(accused.score.weighing) is some(left) and exceeds(left, threshold)
      }
    }
  }
}

test "a series is never ruled out if it disagrees, and leaves few enough that do" (seed: Int) {
  threshold = each(1e-6, 3.0)
  for plant in [short_log(seed), plant_with_faults(seed), nearly_twins(seed), extreme_plant(seed)] {
    start = start_of(plant)
    quick_test = QuickTest(start, threshold)
    for series in start.kept_by_series() {
      // The last of them is only checked without the others if another series checks them all.
      is_checked = start.without(series[1..]).disagreement(series[0]) is not none
      expect (start.fit.joint(series) is not none) == is_checked
      if not is_checked { continue }
      rest = start.without(series)
      left = rest.kept.count(score => exceeds(score.disagreement, threshold))
      if rest.faults.any(score => exceeds(score.disagreement, threshold)) {
        expect quick_test.might_leave_fewer(start, series, than: left + 1)
      }
    }
  }
}

test "a sound series is ruled out, though it disagrees" {
  start =
    start_of(repeated(["100 +- 1 scale a", "100 +- 1 scale a", "150 +- 1", "101 +- 1 scale b"]))
  quick_test = QuickTest(start, 3.0)
  expect quick_test.accused.size == 4
  expect start.kept_by_series()
      .filter(series => quick_test.might_leave_fewer(start, series, than: 1))
    == [[2]]
}
