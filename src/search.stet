// Finds the smallest explanations of the data. An *explanation* is a set of faults without which
// the other weighings agree, and each of which disagrees with those by more than the threshold.
import ./screen { Screen }
import ./trial { Score, Threshold, Trial, weighings_of }

// The chi-square is that of the weighings that it keeps.
pub data Explanation { faults: List<Score>, chi_square: F64 }

// Returns every explanation that has this many faults.
fn every_explanation(start: Trial, size: Size, threshold: Threshold) -> List<Explanation> {
  require size > 0

  // A set is reached once for each member that disagrees with the weighings outside it.
  var agreeing = Map<List<Size>, Explanation>()
  for_each_set(start, size - 1, trial => {
    trial.try_each(Screen(trial, threshold).might_clear_all(), (twins, rest) => {
      if not rest.agrees(threshold) { return }
      chi_square = rest.fit.chi_square()
      for twin in twins {
        set = (weighings_of(trial.faults) + [twin.weighing]).sorted()
        agreeing.get_or_insert(set, Explanation { faults: [], chi_square }).faults.push(twin)
      }
    })
  })

  agreeing.values().filter(explanation => explanation.faults.size == size)
}

// Visits each way to set aside this many weighings. One that nothing checks any more can't
// disagree, so no explanation has it.
fn for_each_set<E>(trial: Trial, size: Size, visit: fn(Trial) fails E) {
  if trial.faults.size == size { return visit(trial) }
  for next in trial.kept {
    if trial.faults.all(fault => fault.weighing < next.weighing) {
      for_each_set(trial.without([next.weighing]), size, visit)
    }
  }
}
