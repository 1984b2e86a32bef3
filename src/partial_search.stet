// Looks for explanations where there are too many faults to try every set, as in a shift log.
//
// It *settles* on a first explanation, by setting the worst weighing aside until the rest agree.
// Then it doubts that one in three ways, in this order, and settles again after each:
//
// 1. It starts afresh, without the outvoted readings and the series that disagree most.
// 2. It puts back one series' faults, and blames another series.
// 3. It puts back one fault, and trusts it.
//
// The first two are only for a plant with repeats. A smaller explanation replaces all that's been
// found, and is then doubted in the last two ways. One of the same size is kept, but isn't doubted.
// The search gives up when no doubt is left, so it can miss an explanation or a smaller one.
import ./plant { Weighing }
import ./quick_test { QuickTest }
import ./rivals { with_rivals }
import ./scores { Score, are_over, weighings_of }
import ./search { Explanation, all_are_over }
import ./series { SeriesList }
import ./threshold { Threshold, exceeds }
import ./trial { Trial }

part proofs/partial_search

// These are all of its limits. The search for its faults' rivals keeps to them too.

// A fit for each of a bad scale's readings would take minutes in a long log. So once a series has
// more faults than this, its readings are set aside and put back in batches.
const max_faults_without_batches = 16

// Only this many of a series' faults are put back one at a time. One reading hardly moves a series
// that's long enough to have more, so it could only clear the mildest.
const max_faults_tried_singly = 16

// It takes this many readings for a series to outvote one of its own.
const min_voters = 3

// With no more series than this a fit is quick, so a search can afford many more of them.
const max_series_for_quick_fits = 100

// `fresh_starts` is how many series it starts afresh without, and `min_readings` is how long those
// have to be. Each start costs as much as the first explanation did. With no other faults, a bad
// scale's series is the worst, or ties with it. `retries_single_faults` is whether a fault that's
// alone in its series has rival series sought in every explanation, or only the first that has it.
pub table Budget | fresh_starts: Size | min_readings: Size | retries_single_faults: Bool {
  quick_fits     | 6                  | 2                  | true
  slow_fits      | 3                  | 3                  | false
}

pub fn budget_for(series: SeriesList) -> Budget {
  if series.all.size <= max_series_for_quick_fits { :quick_fits } else { :slow_fits }
}

// Settles on one explanation, and replaces it for as long as a smaller one turns up. Returns it
// first, and then the others of its size that were found by doing without some of its faults.
pub fn likely_explanations(start: Trial, threshold: Threshold) -> List<Explanation> {
  claim if succeeds { not result.is_empty() and all_are_over(result, threshold) }

  var best = copy start
  settle(edit best, threshold)

  var explanations: List<Explanation> = [Explanation.of(best)], untried = doubts_about(best)
  if start.series.has_repeats() { untried.push(:everything) }
  while untried.pop() is some(doubt) {
    others = match doubt {
      :everything => start_afresh(start, threshold)
      :series(faults) => blame_another_series(best, faults, threshold)
      :fault(fault) => trust_fault(best, fault, threshold)
    }

    for other in take others {
      if other.faults.size < best.faults.size {
        best = other
        explanations = [Explanation.of(best)]
        untried = doubts_about(best)
      } else if other.faults.size == best.faults.size {
        explanations.push(Explanation.of(other))
      }
    }
  }

  explanations
}

// What an explanation might do without: all its faults, those of one series, or just one.
type Doubt = everything | series(List<Score>) | fault(Score)

// They're tried from the end. The series go first, since they can gain the most.
fn doubts_about(trial: Trial) -> List<Doubt> {
  var doubts = List<Doubt>()
  if trial.series.has_repeats() {
    for _, faults in trial.series.group(trial.faults) { doubts.push(:series(faults)) }
  }

  mildest = mildest_in_each_series(trial.series, trial.faults)
  for fault in trial.faults {
    if mildest.has(fault.weighing) { doubts.push(:fault(fault)) }
  }

  doubts.reversed()
}

// Returns the faults that are worth trying to clear one at a time.
pub fn mildest_in_each_series(series: SeriesList, faults: [Score]) -> Set<Size> {
  claim every _, of_series in series.group(faults) { has_mildest(result, of_series) }

  groups = series.group(faults)
  var mildest = Set<Size>()
  for _, of_series in groups {
    invariant every key, done in groups {
      if not _rest.has(key) { has_mildest(mildest, done) }
    }

    spec before = mildest
    add_mildest(edit mildest, of_series)
    prove every _, done in groups {
      if has_mildest(before, done) { has_mildest(mildest, done) }
    } by {
      still_has_mildest(before, mildest, done)
    }
  }

  mildest
}

fn add_mildest(edit chosen: Set<Size>, faults: [Score]) {
  claim has_mildest(chosen, faults) and chosen.has_all(old chosen)

  in_order = faults.sorted_by(fault => fault.disagreement)
  chosen.extend(weighings_of(in_order.first_items(max_faults_tried_singly)))
  prove every fault in faults {
    if not chosen.has(fault.weighing) { count_no_worse(chosen, faults, fault) >= 16 }
  } by {
    prove count_no_worse(chosen, in_order[..16], fault) == 16
  }
}

// A fault is only left out in favor of 16 that are no worse.
spec fn has_mildest(chosen: Set<Size>, faults: [Score]) -> Bool {
  every fault in faults {
    chosen.has(fault.weighing) or count_no_worse(chosen, faults, fault) >= 16
  }
}

spec fn count_no_worse(chosen: Set<Size>, faults: [Score], fault: Score) -> Int {
  faults.count(
    other => chosen.has(other.weighing) and not (fault.disagreement < other.disagreement)
  )
}

// Bad readings that agree with each other can make the sound ones look worse. So this starts
// without those that are outvoted, and then also without each of the series that disagree most as a
// whole.
fn start_afresh(start: Trial, threshold: Threshold) -> List<Trial> {
  claim if succeeds {
    every other in result { are_over(other.faults, threshold) }
  }

  budget = budget_for(start.series)
  outvoted = outvoted_readings(start, threshold)
  voted = start.without(outvoted)
  var accused = List<(F64, List<Size>)>()
  for series in voted.kept_by_series().filter(series => series.size >= budget.min_readings) {
    joint = voted.fit.joint(series) else continue
    if joint.disagreement > threshold { accused.push((joint.disagreement, series)) }
  }

  accused.sort_by(each => -each.0)
  var guesses = accused.first_items(budget.fresh_starts).map(each => Guess { blamed: each.1 })
  if not outvoted.is_empty() { guesses.push(Guess {}) }
  settle_each(voted, guesses, threshold)
}

// Returns the readings that most of their series is well above, or well below. Each reading gets
// one vote, since a wild one can claim any precision, as a percentage of almost nothing does. A
// series that's too short for a majority goes by all the weighings of its flow.
fn outvoted_readings(start: Trial, threshold: Threshold) -> List<Size> {
  weighings = start.weighings
  by_flow = weighings.group_by(weighing => weighing.flow())
  flow_middles = Map.of_pairs(by_flow.map((flow, of_flow) => (flow, middle(of_flow))))
  start.series.all.flat_map(series => {
    (low, high) = if series.size >= min_voters {
      middle(series.map(index => weighings[index]))
    } else {
      flow_middles[weighings[series[0]].flow()]
    }

    series.filter(index => {
      weighing = weighings[index]
      max(low - weighing.reading, weighing.reading - high) > threshold * weighing.uncertainty
    })
  })
}

// Returns the two middle readings, or the middle one twice.
fn middle(weighings: [Weighing]) -> (F64, F64) {
  readings = weighings.map(weighing => F64(weighing.reading)).sorted_by(reading => reading)
  (readings[(readings.size - 1) / 2], readings[readings.size / 2])
}

// Puts back one series' faults, and starts again from each series that might leave fewer readings
// over the threshold in their place. That can be the rest of their own.
fn blame_another_series(trial: Trial, faults: [Score], threshold: Threshold) -> List<Trial> {
  claim if succeeds {
    every other in result { are_over(other.faults, threshold) }
  }

  var restored = copy trial
  restored.put_back(weighings_of(faults))
  trusted = Set.of(weighings_of(faults))
  quick_test = QuickTest(restored, threshold)
  guesses = restored.kept_by_series()
    .map(series => series.filter(weighing => not trusted.has(weighing)))
    .filter(blamed => blamed.size > 1 or (blamed.size == 1 and faults.size > 1))
    .filter(blamed => quick_test.might_leave_fewer(restored, blamed, than: faults.size))
    .map(blamed => Guess { blamed })
  settle_each(restored, guesses, threshold)
}

// Puts back one fault, and trusts it. That tends to pass the blame to a rival, so this also tries
// trusting them all.
fn trust_fault(trial: Trial, fault: Score, threshold: Threshold) -> List<Trial> {
  claim if succeeds {
    every other in result { are_over(other.faults, threshold) }
  }

  var restored = copy trial
  restored.put_back([fault.weighing])
  var guesses: List<Guess> = [Guess { trusted: [fault.weighing] }]
  guesses.push_unique(Guess { trusted: weighings_of(with_rivals(restored, [fault], threshold)) })
  settle_each(restored, guesses, threshold)
}

// Some weighings to set aside before settling, and some that mustn't be set aside at all.
type Guess { blamed: List<Size> = [], trusted: List<Size> = [] }

// Returns the explanations that the guesses lead to.
fn settle_each(trial: Trial, guesses: [Guess], threshold: Threshold) -> List<Trial> {
  claim if succeeds {
    every other in result { are_over(other.faults, threshold) }
  }

  var explanations = List<Trial>()
  for guess in guesses {
    var other = trial.without(guess.blamed)
    settle(edit other, threshold, guess.trusted)
    if other.agrees(threshold) { explanations.push(other) }
  }

  explanations
}

// Takes steps until the kept weighings agree and each fault disagrees. A trusted weighing is never
// set aside, and may be left disagreeing.
fn settle(edit trial: Trial, threshold: Threshold, trusted: [Size] = []) {
  claim if succeeds { are_over(trial.faults, threshold) }

  settle_in_batches(edit trial, threshold, trusted)
  settle_singly(edit trial, threshold, trusted)
}

// Batches can overshoot, so this stops early if it comes back to the same faults.
fn settle_in_batches(edit trial: Trial, threshold: Threshold, trusted: [Size]) {
  var seen = Set<List<Size>>()
  while next_step(trial, threshold, trusted) is some(step) {
    match step {
      :set_aside(worst, accused) => {
        // Taking only the worse half leaves a reading to check them against.
        batch = batch_for(trial, worst, accused).sorted_by(score => -score.disagreement)
        trial.set_aside(weighings_of(batch.first_items(batch.size.ceil_div(2))))
      }
      :put_back(mildest, cleared) => {
        is_new = seen.add(weighings_of(trial.faults).sorted())
        if not is_new { return }
        trial.put_back(weighings_of(batch_for(trial, mildest, cleared)))
      }
    }
  }
}

// Each single step lowers chi-square plus the threshold squared for each fault. So this can only
// come back to the same faults through rounding at the threshold. The weighing then gets the
// benefit of the doubt, and is trusted from there on.
fn settle_singly(edit trial: Trial, threshold: Threshold, take trusted: List<Size>) {
  claim if succeeds { are_over(trial.faults, threshold) }

  var seen = Set<List<Size>>()
  while next_step(trial, threshold, trusted) is some(step) {
    match step {
      :set_aside(worst, _) => trial.set_aside([worst.weighing])
      :put_back(mildest, _) => {
        is_new = seen.add(weighings_of(trial.faults).sorted())
        if not is_new { trusted.push(mildest.weighing) }
        trial.put_back([mildest.weighing])
      }
    }
  }
}

// The next weighing to move, and all of those that are in the same position.
type Step =
  | set_aside(worst: Score, accused: List<Score>)
  | put_back(mildest: Score, cleared: List<Score>)

// One bad reading also makes its sound neighbors disagree, so only the worst is set aside before
// the rest are tested again. A sound scale among several faulty ones can look worst at first, so a
// fault that has come to agree is put back.
fn next_step(trial: Trial, threshold: Threshold, trusted: [Size]) -> Step? {
  claim if result is none { are_over(trial.faults, threshold) }

  accused = trial.kept.filter(score => {
    exceeds(score.disagreement, threshold) and not trusted.has(score.weighing)
  })

  if accused.max_by(score => score.disagreement) is some(worst) {
    return :set_aside(worst, accused)
  }

  cleared = trial.faults.filter(score => not exceeds(score.disagreement, threshold))
  :put_back(try cleared.min_by(score => score.disagreement), cleared)
}

// Once a series has many faults, the next weighing brings the others of its series that are in the
// same position.
fn batch_for(trial: Trial, next: Score, alike: [Score]) -> List<Score> {
  series = trial.series.of(next.weighing)
  fault_count = trial.faults.count(fault => trial.series.of(fault.weighing) == series)
  if fault_count <= max_faults_without_batches { return [next] }
  alike.filter(score => trial.series.of(score.weighing) == series)
}
