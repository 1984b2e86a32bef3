// Decides which scales to name: each fault that the search sets aside, and its rivals, which are
// the weighings that could have been set aside in its place.
import ./plant { Weighing }
import ./structure { Check }
import ./trial { Score, Threshold, Trial, exceeds }

// Suspects that the data can't tell apart, and how many of them have to be set aside. Each one's
// disagreement is measured with the other faults set aside.
pub data Finding { suspects: List<Score>, fault_count: Size }

pub type Diagnosis {
  pub readonly threshold: Threshold,
  pub readonly findings: List<Finding>,

  // The weighings that are still checked once the faults are set aside.
  pub readonly kept: List<Score>,
}
  // No scale is called faulty unless its disagreement exceeds the threshold.
  claim every finding in @findings { are_all_over(finding.suspects, @threshold) }

spec fn are_all_over(suspects: [Score], threshold: F64) -> Bool {
  every suspect in suspects { suspect.disagreement > threshold }
}

pub fn Diagnosis.new(weighings: [Weighing], checks: [Check], threshold: Threshold) -> Diagnosis {
  claim if succeeds { result.threshold == threshold }

  var best = Trial(weighings, checks)
  best.settle(threshold)
  var groups = List<List<Score>>()
  for fault in best.faults { groups = merge(groups, with_rivals(best, fault, threshold)) }

  findings = groups.map(suspects => Finding {
    suspects,
    fault_count: suspects.count(suspect => best.is_fault(suspect.weighing)),
  })

  Diagnosis { threshold, findings, kept: best.kept }
}

// Returns one of a trial's faults and its rivals.
fn with_rivals(trial: Trial, fault: Score, threshold: Threshold) -> List<Score> {
  claim if succeeds { are_all_over(result, threshold) }

  var suspects = List<Score>()
  if not exceeds(fault.disagreement, threshold) { return suspects }

  var restored = copy trial
  restored.put_back(fault.weighing)
  for candidate in restored.kept {
    if trial.disagreement(candidate.weighing) is none {
      // This is the fault, or is only ever checked together with it, so that no readings could tell
      // them apart. Their disagreements are equal, and sharing one stops rounding from parting
      // them.
      suspects.push(Score { ..candidate, disagreement: fault.disagreement })
    } else if exceeds(candidate.disagreement, threshold)
        and clears(restored, candidate, fault, threshold) {
      suspects.push(candidate)
    }
  }

  suspects
}

// Would setting the rival aside bring the accused within the threshold?
fn clears(trial: Trial, rival: Score, accused: Score, threshold: Threshold) -> Bool {
  // It can only if it disagrees nearly as much, so most weighings don't need another fit.
  if accused.disagreement - rival.disagreement > threshold { return false }

  var swapped = copy trial
  swapped.set_aside(rival.weighing)
  not (swapped.disagreement(accused.weighing) is some(left) and exceeds(left, threshold))
}

// Adds a group of suspects, and joins it with those that share a weighing with it.
fn merge(groups: [List<Score>], added: [Score]) -> List<List<Score>> {
  var joined = copy added, merged = List<List<Score>>()
  for group in groups {
    if group.any(suspect => names(added, suspect.weighing)) {
      joined.extend(group.filter(suspect => not names(added, suspect.weighing)))
    } else {
      merged.push(group)
    }
  }

  if not joined.is_empty() { merged.push(joined.sorted_by(suspect => suspect.weighing)) }
  merged
}

fn names(suspects: [Score], weighing: Size) -> Bool {
  suspects.any(suspect => suspect.weighing == weighing)
}
