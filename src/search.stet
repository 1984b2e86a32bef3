// Finds the smallest explanations of the data. An *explanation* is a set of faults without which
// the other weighings agree, and each of which disagrees with those by more than the threshold.
//
// This is the full search, which tries every set up to a size. partial_search.stet goes on from
// where it stops short.
import ./partial_search
import ./quick_test { QuickTest }
import ./scores { Score, are_over, weighings_of }
import ./threshold { Threshold }
import ./trial { Trial }

// The chi-square is that of the weighings that it keeps.
pub data Explanation { faults: List<Score>, chi_square: F64 }

// If it isn't complete, these are the smallest that were found, and there may be others or smaller.
pub data Search { explanations: List<Explanation>, is_complete: Bool }

pub spec fn all_are_over(explanations: [Explanation], threshold: F64) -> Bool {
  every explanation in explanations { are_over(explanation.faults, threshold) }
}

pub spec fn is_found(found: Search, score: Score) -> Bool {
  any explanation in found.explanations {
    any fault in explanation.faults { identical(fault, score) }
  }
}

// Every set of up to this many weighings is tried, which takes a few seconds at most.
pub table max_faults_for(weighing_count: Size) -> Size {
  0..=16    => 16
  17..=24   => 5
  25..=40   => 4
  41..=100  => 3
  101..=300 => 2
  else      => 1
}

pub fn Search.new(start: Trial, threshold: Threshold, max_faults: Size) -> Search {
  proved require start.faults.is_empty() and start.is_scored()
  claim if succeeds {
    not result.explanations.is_empty() and all_are_over(result.explanations, threshold)
  }

  // It's only called complete if every set of that size or less was tried, and it only stops short
  // once it has tried every set up to the limit.
  claim if succeeds {
    largest = if result.is_complete { result.explanations[0].faults.size } else { max_faults }
    every size in 1..=largest { tried_every_set(start, size) }
  }

  if start.agrees(threshold) {
    return Search { explanations: [Explanation.of(start)], is_complete: true }
  }

  for size in 1..=max_faults {
    explanations = every_explanation(start, size, threshold)
    if not explanations.is_empty() { return Search { explanations, is_complete: true } }
  }

  Search { explanations: partial_search.likely_explanations(start, threshold), is_complete: false }
}

pub fn Explanation.of(trial: Trial) -> Explanation {
  Explanation { faults: trial.faults, chi_square: trial.fit.chi_square() }
}

// Returns every explanation that has this many faults.
fn every_explanation(start: Trial, size: Size, threshold: Threshold) -> List<Explanation> {
  require size > 0
  proved require start.is_scored()
  claim if succeeds {
    every explanation in result { explanation.faults.size == size }
  }

  claim if succeeds { all_are_over(result, threshold) }
  claim if succeeds { tried_every_set(start, size) }

  var sets = AgreeingSets { size, threshold, checked_count: start.kept.size }
  sets.try_sets(start)
  sets.found.values().filter(explanation => explanation.faults.size == size)
}

// Each way to set aside all but one member of a set has been tried for a last member.
spec fn tried_every_set(start: Trial, size: Int) -> Bool {
  every others: List<Size> {
    if start.faults.size + others.size == size - 1 and can_set_aside(start, others) {
      was_tried(weighings_of(start.faults) + others)
    }
  }
}

spec fn was_tried(faults: [Size]) -> Bool {
  any AgreeingSets.try_last_members(_, trial) returned _ { weighings_of(trial.faults) == faults }
}

// The weighings are in order, and something still checks each one when its turn comes. One that
// nothing checks can't disagree, so no explanation has it.
spec fn can_set_aside(trial: Trial, weighings: [Size]) -> Bool {
  first = weighings.first() else return true
  trial.faults.all(fault => fault.weighing < first)
    and trial.kept.any(score => score.weighing == first)
    and trial.without([first]) returns rest
    and can_set_aside(rest, weighings[1..])
}

// The sets of one size without which the other weighings agree, and the members of each that have
// been seen to disagree. A set is reached once for each such member. Its fit is the same each time,
// so it's only fitted again to find a member's twins.
type AgreeingSets {
  size: Size,
  threshold: Threshold,
  checked_count: Size,  // with nothing set aside
  found: Map<List<Size>, Explanation> = Map(),
  twinless: Set<List<Size>> = Set(),
}
  claim every _, explanation in @found { are_over(explanation.faults, @threshold) }
  claim every method { @size == old @size and identical(@threshold, old @threshold) }

// Tries each set that begins with the trial's faults.
fn AgreeingSets.try_sets(edit self, trial: Trial) {
  proved require trial.is_scored()
  claim if succeeds { tried_every_set(trial, @size) }

  if trial.faults.size == @size - 1 { return @try_last_members(trial) }
  for at, next in trial.kept {
    invariant every others: List<Size> {
      if trial.faults.size + others.size == @size - 1
          and can_set_aside(trial, others)
          and trial.kept[..at].any(done => others.first() == done.weighing) {
        was_tried(weighings_of(trial.faults) + others)
      }
    }

    if trial.faults.all(fault => fault.weighing < next.weighing) {
      rest = trial.without([next.weighing])
      @try_sets(rest)
    }
  }
}

fn AgreeingSets.try_last_members(edit self, trial: Trial) {
  var untried = List<Score>()
  for candidate in QuickTest(trial, @threshold).might_clear_all() {
    set = faults_with(trial, candidate)
    if @twinless.has(set) { @found[set].faults.push(candidate) } else { untried.push(candidate) }
  }

  prove are_over(untried, @threshold)
  trial.try_each(untried, (twins, rest) => {
    if rest.agrees(@threshold) { @add_last_members(trial, twins, rest) }
  })
}

// Any one of the twins makes a set with the trial's faults, and `rest` is what that set leaves.
fn AgreeingSets.add_last_members(edit self, trial: Trial, twins: [Score], rest: Trial) {
  proved require are_over(twins, @threshold)

  chi_square = rest.fit.chi_square()
  for twin in twins {
    set = faults_with(trial, twin)
    @found.get_or_insert(set, Explanation { faults: [], chi_square }).faults.push(twin)
    if rest.kept.size + @size == @checked_count { @twinless.add(set) }
  }
}

fn faults_with(trial: Trial, added: Score) -> List<Size> {
  (weighings_of(trial.faults) + [added.weighing]).sorted()
}
