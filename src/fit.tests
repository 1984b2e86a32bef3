import ./equation { Equation }
import ./samples { fit_of, loop_plant, random_sample }
import ./structure { Structure }

test "a gap is shared out in proportion to the variances" {
  fit = fit_of(loop_plant([
    "weigh feed total 109 +- 1",
    "weigh unders total 40 +- 2",
    "weigh product total 60 +- 2",
    "weigh return total 30 +- 1",
  ]))
  for weighing, expected in [-1.0, 4.0, 4.0, 0.0] {
    expect fit.adjustment(weighing).is_near(expected, 1e-12)
  }

  expect fit.chi_square().is_near(9.0, 1e-12)
}

test "uncertainties that are far apart lose no digits" {
  fit = fit_of(loop_plant([
    "weigh feed total 1000 +- 1e30",
    "weigh unders total 0 +- 3e-30",
    "weigh unders total 25e-30 +- 4e-30",
    "weigh product total 60 +- 1",
  ]))
  expect fit.adjustment(0).is_near(-940.0, 1e-10)
  expect fit.adjustment(1).is_near(9e-30, 1e-44)
  expect fit.uncertainty_of([Share { unknown: 1, factor: 1.0 }]).is_near(2.4e-30, 1e-44)
}

test "a check that floats can't handle is refused" {
  weighings = loop_plant(["weigh feed total 1 +- 1", "weigh unders total 1 +- 1"]).weighings
  check = Check { weighing: 1, equation: Equation([(0, 1_000_000), (1, -1)]) }
  expect Fit(weighings, [check]) fails RoundingTrouble {}
}

// The true flows balance, so they're one of the candidates. The least-squares answer is the one
// whose adjustment is at right angles to the way from it to any other.
test "no balanced flows are closer to the readings" (seed: Int) {
  sample = random_sample(seed)
  fit = fit_of(sample.plant)
  var slope = 0.0, truth_chi_square = 0.0
  for index, weighing in sample.plant.weighings {
    error =
      (sample.true_flow(weighing.stream, weighing.part) - weighing.reading) / weighing.uncertainty
    step = fit.adjustment(index) / weighing.uncertainty
    slope += step * (error - step)
    truth_chi_square += error * error
  }

  expect slope.is_near(0.0, 1e-9)
  expect fit.chi_square() <= truth_chi_square + 1e-9
}

test "a disagreement is the gap over its standard deviation" {
  fit = fit_of(loop_plant([
    "weigh feed total 100 +- 3",
    "weigh feed total 110 +- 4",
    "weigh return total 30 +- 1",
  ]))
  expect fit.disagreement(each(0, 1)) is some(found) and found.is_near(2.0, 1e-12)
  expect fit.disagreement(2) is none
}

test "leaving a weighing out lowers chi-square by its disagreement squared" (seed: Int, pick: u16) {
  var plant = random_sample(seed).plant
  if plant.weighings.is_empty() { return }
  index = Int(pick) % plant.weighings.size
  fit = fit_of(plant)
  var checks = copy Structure(plant).checks
  _ = structure.set_aside(edit checks, index)
  set_aside = Fit(plant.weighings, checks)

  _ = plant.weighings.remove(index)
  removed = fit_of(plant)
  expect set_aside.chi_square().is_near(removed.chi_square(), 1e-9)
  expect set_aside.disagreement(index) is none
  match fit.disagreement(index) {
    none => expect removed.check_count == fit.check_count
    some(found) => {
      expect removed.check_count == fit.check_count - 1
      expect (found * found).is_near(fit.chi_square() - removed.chi_square(), 1e-9)
    }
  }
}

// The quick test relies on this to rule a rival out without a new fit.
test "a correlation gives a disagreement with the other weighing left out" (seed: Int) {
  plant = random_sample(seed).plant
  fit = fit_of(plant)
  for one in 0..plant.weighings.size {
    its_disagreement = fit.disagreement(one) else continue
    without = Fit(plant.weighings, Structure(plant, [one]).checks)
    for other in 0..plant.weighings.size {
      before = fit.disagreement(other) else continue
      correlation = fit.direction(one).correlation(fit.direction(other))
      match without.disagreement(other) {
        none => expect correlation.abs().is_near(1.0, 1e-9)
        some(after) => expect (before - correlation * its_disagreement).abs()
          .is_near(after * (1.0 - correlation * correlation).sqrt(), 1e-9)
      }
    }
  }
}

test "a very rough repeat still checks a very fine weighing" {
  fit = fit_of(loop_plant(["weigh feed total 0 +- 1e-50", "weigh feed total 2e49 +- 1e49"]))
  expect fit.disagreement(each(0, 1)) is some(found) and found.is_near(2.0, 1e-12)
}
