// Decides which scales to name: the faults of the smallest explanations, and their rivals.
import ./headings
import ./plant { Weighing }
import ./rivals { with_rivals }
import ./scores { Score, are_over, weighings_of }
import ./search { Search }
import ./structure { Check }
import ./trial { Threshold, Trial, exceeds }

// Suspects that the data can't tell apart, and how many of them have to be set aside. Each one's
// disagreement is measured with the other faults set aside.
pub data Finding { suspects: List<Score>, fault_count: Size }

pub type Diagnosis {
  pub readonly threshold: Threshold,
  pub readonly findings: List<Finding>,

  // The weighings that are still checked once the best-fitting explanation is set aside.
  pub readonly kept: List<Score>,

  // False if there may be explanations that weren't found.
  pub readonly is_complete: Bool,
}
  // No scale is called faulty unless its disagreement exceeds the threshold.
  claim every finding in @findings { are_over(finding.suspects, @threshold) }

pub fn Diagnosis.new(weighings: [Weighing], checks: [Check], threshold: Threshold) -> Diagnosis {
  claim if succeeds { result.threshold == threshold }

  start = Trial(weighings, checks)
  Diagnosis.of(start, Search(start, threshold, search.max_faults_for(weighings.size)), threshold)
}

fn Diagnosis.of(start: Trial, found: Search, threshold: Threshold) -> Diagnosis {
  claim if succeeds { result.threshold == threshold }

  rival_groups = faults_by_others(found)
    .map((others, faults) => with_rivals(start.without(others), faults, threshold))
  suspects =
    scores_to_show(found, rival_groups).filter(suspect => exceeds(suspect.disagreement, threshold))

  best = found.explanations.min_by(explanation => explanation.chi_square)
    else panic("a search finds an explanation")
  faults = weighings_of(best.faults)

  var findings = List<Finding>()
  for heading in headings.arrange(found, rival_groups.map(group => weighings_of(group))) {
    under = suspects.filter(suspect => heading.has(suspect.weighing))
    if under.is_empty() { continue }
    fault_count = under.count(suspect => faults.has(suspect.weighing))
    findings.push(Finding { suspects: under, fault_count })
  }

  Diagnosis {
    threshold,
    findings,
    kept: start.without(faults).kept,
    is_complete: found.is_complete,
  }
}

// What the report says of one weighing, with its disagreement.
pub type Standing = unchecked | agrees(F64) | suspect(F64)

pub fn Diagnosis.standing(self, weighing: Size) -> Standing {
  claim if result is :suspect(disagreement) { disagreement > @threshold }
  claim (result is :suspect(_)) == @findings.any(finding => names(finding.suspects, weighing))

  for finding in @findings {
    for suspect in finding.suspects {
      if suspect.weighing == weighing { return :suspect(suspect.disagreement) }
    }
  }

  score = @kept.first_where(each => each.weighing == weighing) else return :unchecked
  :agrees(score.disagreement)
}

// Lists each fault under the other faults of its explanation, which are set aside to find its
// rivals. An incomplete search can have hundreds of faults, and each entry costs a large fit. So
// there, a fault of the first explanation is only listed for that one.
fn faults_by_others(found: Search) -> Map<List<Size>, List<Score>> {
  first = weighings_of(found.explanations[0].faults)
  var by_others = Map<List<Size>, List<Score>>()
  for index, explanation in found.explanations {
    for fault in explanation.faults {
      if not found.is_complete and index > 0 and first.has(fault.weighing) { continue }
      others = weighings_of(explanation.faults).filter(other => other != fault.weighing).sorted()
      by_others.get_or_insert(others, []).push(fault)
    }
  }

  by_others
}

// Returns the suspects in line order. Each has the largest disagreement that it has in an
// explanation or, if it's in none, as a rival.
fn scores_to_show(found: Search, rival_groups: [List<Score>]) -> List<Score> {
  var shown = largest(rival_groups.flat_map(group => group))
  for weighing, score in largest(found.explanations.flat_map(each => each.faults)) {
    shown[weighing] = score
  }

  shown.values().sorted_by(score => score.weighing)
}

fn largest(scores: [Score]) -> Map<Size, Score> {
  var by_weighing = Map<Size, Score>()
  for score in scores {
    edit so_far = by_weighing.get_or_insert(score.weighing, score)
    if score.disagreement > so_far.disagreement { so_far = score }
  }

  by_weighing
}

fn names(suspects: [Score], weighing: Size) -> Bool {
  suspects.any(suspect => suspect.weighing == weighing)
}
