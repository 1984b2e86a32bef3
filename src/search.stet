// Finds the smallest explanations of the data. An *explanation* is a set of faults without which
// the other weighings agree, and each of which disagrees with those by more than the threshold.
import ./rivals { with_rivals }
import ./scores { Score, are_over, weighings_of }
import ./quick_test { QuickTest }
import ./threshold { Threshold }
import ./trial { Trial }

// The chi-square is that of the weighings that it keeps.
pub data Explanation { faults: List<Score>, chi_square: F64 }

// If it isn't complete, these are the smallest that were found, and there may be others or smaller.
pub data Search { explanations: List<Explanation>, is_complete: Bool }

pub spec fn all_are_over(explanations: [Explanation], threshold: F64) -> Bool {
  every explanation in explanations { are_over(explanation.faults, threshold) }
}

pub spec fn is_found(found: Search, score: Score) -> Bool {
  any explanation in found.explanations {
    any fault in explanation.faults { identical(fault, score) }
  }
}

// Every set of up to this many weighings is tried, which takes a few seconds at most.
pub table max_faults_for(weighing_count: Size) -> Size {
  0..=16    => 16
  17..=24   => 5
  25..=40   => 4
  41..=100  => 3
  101..=300 => 2
  else      => 1
}

pub fn Search.new(start: Trial, threshold: Threshold, max_faults: Size) -> Search {
  proved require start.faults.is_empty() and start.is_scored()
  claim if succeeds {
    not result.explanations.is_empty() and all_are_over(result.explanations, threshold)
  }

  // It's only called complete if every set of that size or less was tried, and it only stops short
  // once it has tried every set up to the limit.
  claim if succeeds {
    largest = if result.is_complete { result.explanations[0].faults.size } else { max_faults }
    every size in 1..=largest { tried_every_set(start, size) }
  }

  if start.agrees(threshold) {
    return Search { explanations: [Explanation.of(start)], is_complete: true }
  }

  for size in 1..=max_faults {
    explanations = every_explanation(start, size, threshold)
    if not explanations.is_empty() { return Search { explanations, is_complete: true } }
  }

  Search { explanations: likely_explanations(start, threshold), is_complete: false }
}

fn Explanation.of(trial: Trial) -> Explanation {
  Explanation { faults: trial.faults, chi_square: trial.fit.chi_square() }
}

// Returns every explanation that has this many faults.
fn every_explanation(start: Trial, size: Size, threshold: Threshold) -> List<Explanation> {
  require size > 0
  proved require start.is_scored()
  claim if succeeds {
    every explanation in result { explanation.faults.size == size }
  }

  claim if succeeds { all_are_over(result, threshold) }
  claim if succeeds { tried_every_set(start, size) }

  var sets = AgreeingSets { size, threshold, checked_count: start.kept.size }
  sets.try_sets(start)
  sets.found.values().filter(explanation => explanation.faults.size == size)
}

// Each way to set aside all but one member of a set has been tried for a last member.
spec fn tried_every_set(start: Trial, size: Int) -> Bool {
  every others: List<Size> {
    if start.faults.size + others.size == size - 1 and can_set_aside(start, others) {
      was_tried(weighings_of(start.faults) + others)
    }
  }
}

spec fn was_tried(faults: [Size]) -> Bool {
  any AgreeingSets.try_last_members(_, trial) returned _ { weighings_of(trial.faults) == faults }
}

// The weighings are in order, and something still checks each one when its turn comes. One that
// nothing checks can't disagree, so no explanation has it.
spec fn can_set_aside(trial: Trial, weighings: [Size]) -> Bool {
  first = weighings.first() else return true
  trial.faults.all(fault => fault.weighing < first)
    and trial.kept.any(score => score.weighing == first)
    and trial.without([first]) returns rest
    and can_set_aside(rest, weighings[1..])
}

// The sets of one size without which the other weighings agree, and the members of each that have
// been seen to disagree. A set is reached once for each such member. Its fit is the same each time,
// so it's only fitted again to find a member's twins.
type AgreeingSets {
  size: Size,
  threshold: Threshold,
  checked_count: Size,  // with nothing set aside
  found: Map<List<Size>, Explanation> = Map(),
  twinless: Set<List<Size>> = Set(),
}
  claim every _, explanation in @found { are_over(explanation.faults, @threshold) }
  claim every method { @size == old @size and identical(@threshold, old @threshold) }

// Tries each set that begins with the trial's faults.
fn AgreeingSets.try_sets(edit self, trial: Trial) {
  proved require trial.is_scored()
  claim if succeeds { tried_every_set(trial, @size) }

  if trial.faults.size == @size - 1 { return @try_last_members(trial) }
  for at, next in trial.kept {
    invariant every others: List<Size> {
      if trial.faults.size + others.size == @size - 1
          and can_set_aside(trial, others)
          and trial.kept[..at].any(done => others.first() == done.weighing) {
        was_tried(weighings_of(trial.faults) + others)
      }
    }

    if trial.faults.all(fault => fault.weighing < next.weighing) {
      rest = trial.without([next.weighing])
      @try_sets(rest)
    }
  }
}

fn AgreeingSets.try_last_members(edit self, trial: Trial) {
  var untried = List<Score>()
  for candidate in QuickTest(trial, @threshold).might_clear_all() {
    set = faults_with(trial, candidate)
    if @twinless.has(set) { @found[set].faults.push(candidate) } else { untried.push(candidate) }
  }

  prove are_over(untried, @threshold)
  trial.try_each(untried, (twins, rest) => {
    if rest.agrees(@threshold) { @add_last_members(trial, twins, rest) }
  })
}

// Any one of the twins makes a set with the trial's faults, and `rest` is what that set leaves.
fn AgreeingSets.add_last_members(edit self, trial: Trial, twins: [Score], rest: Trial) {
  proved require are_over(twins, @threshold)

  chi_square = rest.fit.chi_square()
  for twin in twins {
    set = faults_with(trial, twin)
    @found.get_or_insert(set, Explanation { faults: [], chi_square }).faults.push(twin)
    if rest.kept.size + @size == @checked_count { @twinless.add(set) }
  }
}

fn faults_with(trial: Trial, added: Score) -> List<Size> {
  (weighings_of(trial.faults) + [added.weighing]).sorted()
}

// Settles on one explanation, and replaces it for as long as a smaller one turns up. Returns it
// first, and then the others of its size that were found by doing without some of its faults.
fn likely_explanations(start: Trial, threshold: Threshold) -> List<Explanation> {
  claim if succeeds { not result.is_empty() and all_are_over(result, threshold) }

  var best = copy start
  best.settle(threshold)

  var explanations: List<Explanation> = [Explanation.of(best)], untried = doubts_about(best)
  if start.series.has_repeats() { untried.push(:everything) }
  while untried.pop() is some(doubt) {
    others = match doubt {
      :everything => start_afresh(start, threshold)
      :series(faults) => blame_another_series(best, faults, threshold)
      :fault(fault) => explain_otherwise(best, fault, threshold)
    }

    for other in take others {
      if other.faults.size < best.faults.size {
        best = other
        explanations = [Explanation.of(best)]
        untried = doubts_about(best)
      } else if other.faults.size == best.faults.size {
        explanations.push(Explanation.of(other))
      }
    }
  }

  explanations
}

// What an explanation might do without: all its faults, those of one series, or just one.
type Doubt = everything | series(List<Score>) | fault(Score)

// They're tried from the end. The series go first, since they can gain the most.
fn doubts_about(trial: Trial) -> List<Doubt> {
  var doubts = List<Doubt>()
  if trial.series.has_repeats() {
    for _, faults in trial.faults.group_by(fault => trial.series.of(fault.weighing)) {
      doubts.push(:series(faults))
    }
  }

  mildest = trial.mildest_in_each_series(trial.faults)
  for fault in trial.faults {
    if mildest.has(fault.weighing) { doubts.push(:fault(fault)) }
  }

  doubts.reversed()
}

// Bad readings that agree with each other can make the sound ones look worse. So this starts
// without those that are outvoted, and then also without each of the series that disagree most as a
// whole.
fn start_afresh(start: Trial, threshold: Threshold) -> List<Trial> {
  claim if succeeds {
    every other in result { are_over(other.faults, threshold) }
  }

  // Each start costs as much as the first explanation did. With no other faults, a bad scale's
  // series is the worst, or ties with it.
  (start_count, min_readings) = if start.series.are_few() { (6, 2) } else { (3, 3) }
  outvoted = start.outvoted(threshold)
  voted = start.without(outvoted)
  var accused = List<(F64, List<Size>)>()
  for series in voted.kept_by_series().filter(series => series.size >= min_readings) {
    joint = voted.fit.joint(series) else continue
    if joint.disagreement > threshold { accused.push((joint.disagreement, series)) }
  }

  accused.sort_by(each => -each.0)
  var choices = accused.first_items(start_count).map(each => each.1)
  if not outvoted.is_empty() { choices.push([]) }
  settle_without_each(voted, choices, threshold)
}

fn settle_without_each(trial: Trial, choices: [List<Size>], threshold: Threshold) -> List<Trial> {
  claim if succeeds {
    every other in result { are_over(other.faults, threshold) }
  }

  var explanations = List<Trial>()
  for blamed in choices {
    var other = trial.without(blamed)
    other.settle(threshold)
    if other.agrees(threshold) { explanations.push(other) }
  }

  explanations
}

// Puts back one series' faults, and starts again from each series that might leave fewer readings
// over the threshold in their place. That can be the rest of their own.
fn blame_another_series(trial: Trial, faults: [Score], threshold: Threshold) -> List<Trial> {
  claim if succeeds {
    every other in result { are_over(other.faults, threshold) }
  }

  var restored = copy trial
  restored.put_back(weighings_of(faults))
  trusted = Set.of(weighings_of(faults))
  quick_test = QuickTest(restored, threshold)
  choices = restored.kept_by_series()
    .map(series => series.filter(weighing => not trusted.has(weighing)))
    .filter(blamed => blamed.size > 1 or (blamed.size == 1 and faults.size > 1))
    .filter(blamed => quick_test.might_leave_fewer(restored, blamed, than: faults.size))
  settle_without_each(restored, choices, threshold)
}

// Returns explanations that do without one of a trial's faults. Trusting just that weighing tends
// to pass the blame to a rival, so this also tries trusting them all.
fn explain_otherwise(trial: Trial, fault: Score, threshold: Threshold) -> List<Trial> {
  claim if succeeds {
    every other in result { are_over(other.faults, threshold) }
  }

  var restored = copy trial
  restored.put_back([fault.weighing])
  var choices: List<List<Size>> = [[fault.weighing]]
  choices.push_unique(weighings_of(with_rivals(restored, [fault], threshold)))

  var explanations = List<Trial>()
  for trusted in choices {
    var other = copy restored
    other.settle(threshold, trusted)
    if other.agrees(threshold) { explanations.push(other) }
  }

  explanations
}
