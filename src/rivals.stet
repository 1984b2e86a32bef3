// A fault's *rivals* are the weighings that are over the threshold, and would clear it if they were
// set aside in its place.
import ./scores { Score, are_over, has_score, weighings_of }
import ./quick_test { QuickTest }
import ./threshold { Threshold, exceeds }
import ./trial { Trial }

// Returns some faults that the trial has put back, and the rivals of any of them.
pub fn with_rivals(restored: Trial, faults: [Score], threshold: Threshold) -> List<Score> {
  claim if succeeds {
    every fault in faults { has_score(result, fault.weighing) }
  }

  claim if succeeds and are_over(faults, threshold) { are_over(result, threshold) }

  known = weighings_of(faults)
  others = QuickTest(restored, threshold)
    .might_clear_any(known)
    .filter(candidate => not known.has(candidate.weighing))

  // Trying a fault finds its twins, even one that rounding leaves just under the threshold. Only a
  // search gives several faults, and it has tried them all already.
  var suspects = copy faults
  restored.try_each(copy faults.first_items(1) + others, (twins, rest) => {
    if faults.any(fault => is_cleared(rest, fault, threshold)) {
      suspects.extend(twins.filter(twin => not known.has(twin.weighing)))
    }
  })

  suspects
}

fn is_cleared(trial: Trial, fault: Score, threshold: Threshold) -> Bool {
  not (trial.disagreement(fault.weighing) is some(left) and exceeds(left, threshold))
}
