// Decides which scales to name: the faults of the smallest explanations, and their rivals.
import ./findings { Finding, are_distinct, are_from, findings_of, share_a_heading }
import ./plant { Weighing }
import ./rivals { group_rivals }
import ./scores { Score, are_over, has_score, weighings_of }
import ./search { Search, all_are_over, is_found }
import ./structure { Check, are_separate }
import ./threshold { Threshold }
import ./trial { Trial }

pub type Diagnosis {
  pub readonly threshold: Threshold,
  pub readonly findings: List<Finding>,

  // The weighings that are still checked once the best-fitting explanation is set aside.
  pub readonly kept: List<Score>,

  // How many weighings nothing checks, even with none set aside.
  pub readonly unchecked_count: Size,

  // False if there may be explanations that weren't found.
  pub readonly is_complete: Bool,
}
  // No scale is called faulty unless its disagreement exceeds the threshold.
  claim every finding in @findings { are_over(finding.suspects, @threshold) }

  // No weighing is under two headings, or twice under one.
  claim every weighing: Size {
    @findings.count(finding => has_score(finding.suspects, weighing)) <= 1
  }
  claim every finding in @findings { are_distinct(finding.suspects) }

pub spec fn Diagnosis.names(self, weighing: Size) -> Bool {
  any finding in @findings { has_score(finding.suspects, weighing) }
}

// Each member of an explanation that was found is named. If every set was tried, one stands alone
// only if every explanation has it.
spec fn Diagnosis.follows(self, found: Search) -> Bool {
  @is_complete == found.is_complete
    and every explanation in found.explanations {
      every fault in explanation.faults { @names(fault.weighing) }
    }
    and every finding in @findings { is_fair(finding, found) }
}

spec fn is_fair(finding: Finding, found: Search) -> Bool {
  not found.is_complete or finding.suspects.size != 1 or every explanation in found.explanations {
    has_score(explanation.faults, finding.suspects[0].weighing)
  }
}

pub fn Diagnosis.new(weighings: [Weighing], checks: [Check], threshold: Threshold) -> Diagnosis {
  proved require are_separate(checks)
  claim if succeeds { result.threshold == threshold }
  claim if succeeds {
    any Search.new(start, limit, max_faults) returned found {
      Trial.new(weighings, checks) returned start
        and limit == threshold
        and max_faults == search.max_faults_for(weighings.size)
        and result.follows(found)
    }
  }

  start = Trial(weighings, checks)
  Diagnosis.of(start, Search(start, threshold, search.max_faults_for(weighings.size)), threshold)
}

fn Diagnosis.of(start: Trial, found: Search, threshold: Threshold) -> Diagnosis {
  proved require all_are_over(found.explanations, threshold)
  claim if succeeds { result.threshold == threshold and result.follows(found) }

  // A fault's rivals are named under its heading, and nobody else is named.
  claim if succeeds {
    any group_rivals(_, _, _) returned groups {
      are_from(result.findings, found, groups)
        and every group in groups { share_a_heading(result.findings, group) }
    }
  }

  best = found.explanations.min_by(explanation => explanation.chi_square)
    else panic("a search finds an explanation")
  faults = weighings_of(best.faults)

  rival_groups = group_rivals(start, found, threshold)
  findings = findings_of(found, rival_groups, faults, threshold)
  if found.is_complete and findings.any(finding => is_surer_than_the_data(finding, found)) {
    panic("a suspect only stands alone if every explanation has it")
  }

  Diagnosis {
    threshold,
    findings,
    kept: start.without(faults).kept,
    unchecked_count: start.weighings.size - start.kept.size,
    is_complete: found.is_complete,
  }
}

fn is_surer_than_the_data(finding: Finding, found: Search) -> Bool {
  [alone] = finding.suspects else return false
  not found.explanations.all(each => weighings_of(each.faults).has(alone.weighing))
}

// What the report says of one weighing, with its disagreement.
pub type Standing = unchecked | agrees(F64) | suspect(F64)

pub fn Diagnosis.standing(self, weighing: Size) -> Standing {
  claim if result is :suspect(disagreement) { disagreement > @threshold }
  claim (result is :suspect(_)) == @names(weighing)

  for finding in @findings {
    for suspect in finding.suspects {
      if suspect.weighing == weighing { return :suspect(suspect.disagreement) }
    }
  }

  score = @kept.first_where(each => each.weighing == weighing) else return :unchecked
  :agrees(score.disagreement)
}
