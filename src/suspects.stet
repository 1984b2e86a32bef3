// Decides which scales to name: the faults of the smallest explanations, and their rivals.
import ./headings { are_apart, are_together }
import ./plant { Weighing }
import ./rivals { group_rivals }
import ./scores { Score, are_over, has_score, largest, weighings_of }
import ./search { Search, all_are_over, is_found }
import ./structure { Check }
import ./threshold { Threshold }
import ./trial { Trial }

// Suspects that the data can't tell apart, and how many of them have to be set aside. Each one's
// disagreement is measured with the other faults set aside.
pub data Finding { suspects: List<Score>, fault_count: Size }

pub type Diagnosis {
  pub readonly threshold: Threshold,
  pub readonly findings: List<Finding>,

  // The weighings that are still checked once the best-fitting explanation is set aside.
  pub readonly kept: List<Score>,

  // How many weighings nothing checks, even with none set aside.
  pub readonly unchecked_count: Size,

  // False if there may be explanations that weren't found.
  pub readonly is_complete: Bool,
}
  // No scale is called faulty unless its disagreement exceeds the threshold.
  claim every finding in @findings { are_over(finding.suspects, @threshold) }

  // No weighing is under two headings, or twice under one.
  claim every weighing: Size {
    @findings.count(finding => has_score(finding.suspects, weighing)) <= 1
  }
  claim every finding in @findings { are_distinct(finding.suspects) }

spec fn are_distinct(scores: [Score]) -> Bool {
  every weighing: Size { scores.count(score => score.weighing == weighing) <= 1 }
}

pub spec fn Diagnosis.names(self, weighing: Size) -> Bool {
  any finding in @findings { has_score(finding.suspects, weighing) }
}

// Each member of an explanation that was found is named. If every set was tried, one stands alone
// only if every explanation has it.
spec fn Diagnosis.follows(self, found: Search) -> Bool {
  @is_complete == found.is_complete
    and every explanation in found.explanations {
      every fault in explanation.faults { @names(fault.weighing) }
    }
    and every finding in @findings { is_fair(finding, found) }
}

spec fn is_fair(finding: Finding, found: Search) -> Bool {
  not found.is_complete or finding.suspects.size != 1 or every explanation in found.explanations {
    has_score(explanation.faults, finding.suspects[0].weighing)
  }
}

spec fn are_from(findings: [Finding], found: Search, rival_groups: [List<Score>]) -> Bool {
  every finding in findings {
    every suspect in finding.suspects {
      is_found(found, suspect) or is_in_any(rival_groups, suspect)
    }
  }
}

spec fn share_a_heading(findings: [Finding], group: [Score]) -> Bool {
  every one in group {
    every other in group {
      any finding in findings {
        has_score(finding.suspects, one.weighing) and has_score(finding.suspects, other.weighing)
      }
    }
  }
}

pub fn Diagnosis.new(weighings: [Weighing], checks: [Check], threshold: Threshold) -> Diagnosis {
  claim if succeeds { result.threshold == threshold }
  claim if succeeds {
    any Search.new(start, limit, max_faults) returned found {
      Trial.new(weighings, checks) returned start
        and limit == threshold
        and max_faults == search.max_faults_for(weighings.size)
        and result.follows(found)
    }
  }

  start = Trial(weighings, checks)
  Diagnosis.of(start, Search(start, threshold, search.max_faults_for(weighings.size)), threshold)
}

fn Diagnosis.of(start: Trial, found: Search, threshold: Threshold) -> Diagnosis {
  proved require all_are_over(found.explanations, threshold)
  claim if succeeds { result.threshold == threshold and result.follows(found) }

  // A fault's rivals are named under its heading, and nobody else is named.
  claim if succeeds {
    any group_rivals(_, _, _) returned groups {
      are_from(result.findings, found, groups)
        and every group in groups { share_a_heading(result.findings, group) }
    }
  }

  best = found.explanations.min_by(explanation => explanation.chi_square)
    else panic("a search finds an explanation")
  faults = weighings_of(best.faults)

  rival_groups = group_rivals(start, found, threshold)
  findings = findings_of(found, rival_groups, faults, threshold)
  if found.is_complete and findings.any(finding => is_surer_than_the_data(finding, found)) {
    panic("a suspect only stands alone if every explanation has it")
  }

  Diagnosis {
    threshold,
    findings,
    kept: start.without(faults).kept,
    unchecked_count: start.weighings.size - start.kept.size,
    is_complete: found.is_complete,
  }
}

fn is_surer_than_the_data(finding: Finding, found: Search) -> Bool {
  [alone] = finding.suspects else return false
  not found.explanations.all(each => weighings_of(each.faults).has(alone.weighing))
}

// The faults are those of the explanation that fits best.
fn findings_of(
  found: Search,
  rival_groups: [List<Score>],
  faults: [Size],
  threshold: Threshold,
) -> List<Finding> {
  proved require all_are_over(found.explanations, threshold),
    every group in rival_groups { are_over(group, threshold) }
  claim every finding in result {
    are_over(finding.suspects, threshold) and are_distinct(finding.suspects)
  }

  claim every weighing: Size {
    result.count(finding => has_score(finding.suspects, weighing)) <= 1
  }

  claim are_from(result, found, rival_groups)
  claim every group in rival_groups { share_a_heading(result, group) }

  suspects = scores_to_show(found, rival_groups)
  groups = rival_groups.map(group => weighings_of(group))
  arranged = headings.arrange(found, groups)
  var findings = List<Finding>()
  for at, heading in arranged {
    invariant findings.size == at and are_from(findings, found, rival_groups)
    invariant every finding in findings {
      are_over(finding.suspects, threshold) and are_distinct(finding.suspects)
    }

    invariant every weighing: Size {
      findings.count(finding => has_score(finding.suspects, weighing))
        <= arranged[..at].count(group => group.has(weighing))
    }

    invariant every done, finding in findings {
      every weighing in arranged[done] {
        if has_score(suspects, weighing) { has_score(finding.suspects, weighing) }
      }
    }

    under = suspects.filter(suspect => heading.has(suspect.weighing))
    fault_count = under.count(suspect => faults.has(suspect.weighing))
    findings.push(Finding { suspects: under, fault_count })
  }

  prove every at, group in rival_groups { share_a_heading(findings, group) } by {
    prove every one in group {
      every other in group { are_together(groups, one.weighing, other.weighing) }
    } by {
      prove every score in group { groups[at].has(score.weighing) }
    }
  }

  findings
}

// What the report says of one weighing, with its disagreement.
pub type Standing = unchecked | agrees(F64) | suspect(F64)

pub fn Diagnosis.standing(self, weighing: Size) -> Standing {
  claim if result is :suspect(disagreement) { disagreement > @threshold }
  claim (result is :suspect(_)) == @names(weighing)

  for finding in @findings {
    for suspect in finding.suspects {
      if suspect.weighing == weighing { return :suspect(suspect.disagreement) }
    }
  }

  score = @kept.first_where(each => each.weighing == weighing) else return :unchecked
  :agrees(score.disagreement)
}

// Returns the suspects in line order. Each has the largest disagreement that it has in an
// explanation or, if it's in none, as a rival.
fn scores_to_show(found: Search, rival_groups: [List<Score>]) -> List<Score> {
  claim are_distinct(result)
  claim every group in rival_groups {
    every score in group { has_score(result, score.weighing) }
  }

  claim every score in result { is_found(found, score) or is_in_any(rival_groups, score) }

  rivals = rival_groups.flat_map(group => group)
  faults = found.explanations.flat_map(each => each.faults)

  var shown = largest(rivals)
  for weighing, score in largest(faults) {
    invariant every rival in rivals { shown.has(rival.weighing) }
    invariant every key, each in shown {
      each.weighing == key and (is_found(found, each) or is_in_any(rival_groups, each))
    }

    shown[weighing] = score
  }

  in_line_order(shown)
}

spec fn is_in_any(groups: [List<Score>], score: Score) -> Bool {
  any group in groups {
    any each in group { identical(each, score) }
  }
}

fn in_line_order(by_weighing: Map<Size, Score>) -> List<Score> {
  proved require every weighing, score in by_weighing { score.weighing == weighing }
  claim are_distinct(result)
  claim every weighing, _ in by_weighing { has_score(result, weighing) }
  claim every score in result {
    by_weighing.get(score.weighing) is some(listed) and identical(listed, score)
  }

  scores = by_weighing.values()
  prove every weighing: Size { scores.count(score => score.weighing == weighing) <= 1 }

  scores.sorted_by(score => score.weighing)
}
