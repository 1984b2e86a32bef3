// Decides which scales to name. An *explanation* is a set of faults without which the weighings
// agree. This names the faults of the shortest explanation that it finds, and their *rivals*: the
// weighings that could have been set aside in their place.
import ./plant { Weighing }
import ./rivals
import ./structure { Check }
import ./trial { Score, Threshold, Trial, exceeds }

// Suspects that the data can't tell apart, and how many of them have to be set aside. Each one's
// disagreement is measured with the other faults set aside.
pub data Finding { suspects: List<Score>, fault_count: Size }

pub type Diagnosis {
  pub readonly threshold: Threshold,
  pub readonly findings: List<Finding>,

  // The weighings that are still checked once the faults are set aside.
  pub readonly kept: List<Score>,
}
  // No scale is called faulty unless its disagreement exceeds the threshold.
  claim every finding in @findings { are_all_over(finding.suspects, @threshold) }

spec fn are_all_over(suspects: [Score], threshold: F64) -> Bool {
  every suspect in suspects { suspect.disagreement > threshold }
}

pub fn Diagnosis.new(weighings: [Weighing], checks: [Check], threshold: Threshold) -> Diagnosis {
  claim if succeeds { result.threshold == threshold }

  var best = Trial(weighings, checks)
  best.settle(threshold)
  alternatives = shorten(edit best, threshold)

  var groups = List<List<Score>>()
  for fault in best.faults { groups = merge(groups, with_rivals(best, fault, threshold)) }
  for other in alternatives { groups = merge(groups, differences(best, other, threshold)) }

  findings = groups.map(suspects => Finding {
    suspects,
    fault_count: suspects.count(suspect => best.is_fault(suspect.weighing)),
  })

  Diagnosis { threshold, findings, kept: best.kept }
}

// What the report says of one weighing, with its disagreement.
pub type Standing = unchecked | agrees(F64) | suspect(F64)

pub fn Diagnosis.standing(self, weighing: Size) -> Standing {
  claim if result is :suspect(disagreement) { disagreement > @threshold }
  claim (result is :suspect(_)) == @findings.any(finding => names(finding.suspects, weighing))

  for finding in @findings {
    for suspect in finding.suspects {
      if suspect.weighing == weighing { return :suspect(suspect.disagreement) }
    }
  }

  score = @kept.first_where(each => each.weighing == weighing) else return :unchecked
  :agrees(score.disagreement)
}

// Replaces the best explanation for as long as a shorter one turns up. Returns the others that are
// as short, apart from those that differ by one fault, which `with_rivals` finds.
fn shorten(edit best: Trial, threshold: Threshold) -> List<Trial> {
  var alternatives = List<Trial>(), next = 0
  while next < best.faults.size {
    others = explain_otherwise(best, best.faults[next], threshold)
    next += 1
    for other in take others {
      if other.faults.size < best.faults.size {
        best = other
        alternatives.clear()
        next = 0
      } else if other.faults.size == best.faults.size and faults_only_in(other, best).size > 1 {
        alternatives.push(other)
      }
    }
  }

  alternatives
}

// Returns explanations that do without one of a trial's faults. Trusting just that weighing tends
// to pass the blame to a rival, so this also tries trusting them all.
fn explain_otherwise(trial: Trial, fault: Score, threshold: Threshold) -> List<Trial> {
  var choices: List<List<Size>> = [[fault.weighing]]
  choices.push_unique(with_rivals(trial, fault, threshold).map(suspect => suspect.weighing))

  var explanations = List<Trial>()
  for trusted in choices {
    var other = copy trial
    other.put_back(fault.weighing)
    other.settle(threshold, trusted)
    if other.agrees(threshold) { explanations.push(other) }
  }

  explanations
}

fn faults_only_in(trial: Trial, other: Trial) -> List<Score> {
  trial.faults.filter(fault => not other.is_fault(fault.weighing))
}

// Returns the suspects on which two explanations differ.
fn differences(best: Trial, other: Trial, threshold: Threshold) -> List<Score> {
  claim if succeeds { are_all_over(result, threshold) }

  var suspects = faults_only_in(best, other).filter(fault => exceeds(fault.disagreement, threshold))
  for fault in faults_only_in(other, best) {
    for suspect in with_rivals(other, fault, threshold) {
      if not names(suspects, suspect.weighing) { suspects.push(suspect) }
    }
  }

  suspects
}

// Returns one of a trial's faults and its rivals.
fn with_rivals(trial: Trial, fault: Score, threshold: Threshold) -> List<Score> {
  claim if succeeds { are_all_over(result, threshold) }

  if not exceeds(fault.disagreement, threshold) { return [] }

  var restored = copy trial
  restored.put_back(fault.weighing)
  rivals.with_rivals(restored, [fault], threshold)
    .filter(suspect => exceeds(suspect.disagreement, threshold))
}

// Adds a group of suspects, and joins it with those that share a weighing with it.
fn merge(groups: [List<Score>], added: [Score]) -> List<List<Score>> {
  claim every threshold: F64 {
    if are_all_over(added, threshold) and groups.all(group => are_all_over(group, threshold)) {
      result.all(group => are_all_over(group, threshold))
    }
  }

  // Joining groups neither loses a suspect nor adds one.
  claim every weighing: Size {
    result.any(group => names(group, weighing))
      == (names(added, weighing) or groups.any(group => names(group, weighing)))
  }

  var joined = copy added, merged = List<List<Score>>()
  for group in groups {
    if group.any(suspect => names(added, suspect.weighing)) {
      joined.extend(group.filter(suspect => not names(added, suspect.weighing)))
    } else {
      merged.push(group)
    }
  }

  if not joined.is_empty() { merged.push(joined.sorted_by(suspect => suspect.weighing)) }
  merged
}

fn names(suspects: [Score], weighing: Size) -> Bool {
  suspects.any(suspect => suspect.weighing == weighing)
}
