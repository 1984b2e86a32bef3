// A fault's *rivals* are the weighings that are over the threshold, and would clear it if they were
// set aside in its place.
import ./screen { Screen }
import ./trial { Score, Threshold, Trial, exceeds, weighings_of }

// Returns some faults that the trial has put back, and the rivals of any of them.
pub fn with_rivals(restored: Trial, faults: [Score], threshold: Threshold) -> List<Score> {
  var suspects = List<Score>()
  candidates = Screen(restored, threshold).might_clear_any(weighings_of(faults))
  restored.try_each(copy faults + candidates, (twins, rest) => {
    if faults.any(fault => is_cleared(rest, fault, threshold)) { suspects.extend(twins) }
  })

  suspects
}

fn is_cleared(trial: Trial, fault: Score, threshold: Threshold) -> Bool {
  not (trial.disagreement(fault.weighing) is some(left) and exceeds(left, threshold))
}
