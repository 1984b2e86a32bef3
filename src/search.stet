// Finds the smallest explanations of the data. An *explanation* is a set of faults without which
// the other weighings agree, and each of which disagrees with those by more than the threshold.
import ./rivals { with_rivals }
import ./scores { Score, weighings_of }
import ./screen { Screen }
import ./trial { Threshold, Trial }

// The chi-square is that of the weighings that it keeps.
pub data Explanation { faults: List<Score>, chi_square: F64 }

// If it isn't complete, these are the smallest that were found, and there may be others or smaller.
pub data Search { explanations: List<Explanation>, is_complete: Bool }

// Every set of up to this many weighings is tried, which takes a few seconds at most.
pub table max_faults_for(weighing_count: Size) -> Size {
  0..=16    => 16
  17..=24   => 5
  25..=40   => 4
  41..=100  => 3
  101..=300 => 2
  else      => 1
}

pub fn Search.new(start: Trial, threshold: Threshold, max_faults: Size) -> Search {
  if start.agrees(threshold) {
    return Search { explanations: [Explanation.of(start)], is_complete: true }
  }

  for size in 1..=max_faults {
    explanations = every_explanation(start, size, threshold)
    if not explanations.is_empty() { return Search { explanations, is_complete: true } }
  }

  Search { explanations: likely_explanations(start, threshold), is_complete: false }
}

fn Explanation.of(trial: Trial) -> Explanation {
  Explanation { faults: trial.faults, chi_square: trial.fit.chi_square() }
}

// Returns every explanation that has this many faults.
fn every_explanation(start: Trial, size: Size, threshold: Threshold) -> List<Explanation> {
  require size > 0

  // A set is reached once for each member that disagrees with the weighings outside it. Its fit is
  // the same each time, so it's only fitted again to find a member's twins.
  var agreeing = Map<List<Size>, Explanation>(), twinless = Set<List<Size>>()
  for_each_set(start, size - 1, trial => {
    var untried = List<Score>()
    for candidate in Screen(trial, threshold).might_clear_all() {
      set = faults_with(trial, candidate)
      if twinless.has(set) { agreeing[set].faults.push(candidate) } else { untried.push(candidate) }
    }

    trial.try_each(untried, (twins, rest) => {
      if not rest.agrees(threshold) { return }
      chi_square = rest.fit.chi_square()
      for twin in twins {
        set = faults_with(trial, twin)
        agreeing.get_or_insert(set, Explanation { faults: [], chi_square }).faults.push(twin)
        if rest.kept.size + size == start.kept.size { twinless.add(set) }
      }
    })
  })

  agreeing.values().filter(explanation => explanation.faults.size == size)
}

fn faults_with(trial: Trial, added: Score) -> List<Size> {
  (weighings_of(trial.faults) + [added.weighing]).sorted()
}

// Visits each way to set aside this many weighings. One that nothing checks any more can't
// disagree, so no explanation has it.
fn for_each_set<E>(trial: Trial, size: Size, visit: fn(Trial) fails E) {
  if trial.faults.size == size { return visit(trial) }
  for next in trial.kept {
    if trial.faults.all(fault => fault.weighing < next.weighing) {
      for_each_set(trial.without([next.weighing]), size, visit)
    }
  }
}

// Settles on one explanation, and replaces it for as long as a smaller one turns up. Returns it
// first, and then the others of its size that were found by doing without one of its faults.
fn likely_explanations(start: Trial, threshold: Threshold) -> List<Explanation> {
  var best = copy start
  best.settle(threshold)

  var explanations: List<Explanation> = [Explanation.of(best)], next = 0
  while next < best.faults.size {
    others = explain_otherwise(best, best.faults[next], threshold)
    next += 1
    for other in take others {
      if other.faults.size < best.faults.size {
        best = other
        explanations = [Explanation.of(best)]
        next = 0
      } else if other.faults.size == best.faults.size {
        explanations.push(Explanation.of(other))
      }
    }
  }

  explanations
}

// Returns explanations that do without one of a trial's faults. Trusting just that weighing tends
// to pass the blame to a rival, so this also tries trusting them all.
fn explain_otherwise(trial: Trial, fault: Score, threshold: Threshold) -> List<Trial> {
  var restored = copy trial
  restored.put_back(fault.weighing)
  var choices: List<List<Size>> = [[fault.weighing]]
  choices.push_unique(weighings_of(with_rivals(restored, [fault], threshold)))

  var explanations = List<Trial>()
  for trusted in choices {
    var other = copy restored
    other.settle(threshold, trusted)
    if other.agrees(threshold) { explanations.push(other) }
  }

  explanations
}
