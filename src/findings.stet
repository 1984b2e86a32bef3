// Puts the suspects under their headings, each with the disagreement that the report shows.
import ./headings { are_together }
import ./scores { Score, are_over, has_score, largest, weighings_of }
import ./search { Search, all_are_over, is_found }
import ./threshold { Threshold }

// Suspects that the data can't tell apart, and how many of them have to be set aside. Each one's
// disagreement is measured with the other faults set aside.
pub data Finding { suspects: List<Score>, fault_count: Size }

pub spec fn are_distinct(scores: [Score]) -> Bool {
  every weighing: Size { scores.count(score => score.weighing == weighing) <= 1 }
}

pub spec fn are_from(findings: [Finding], found: Search, rival_groups: [List<Score>]) -> Bool {
  every finding in findings {
    every suspect in finding.suspects {
      is_found(found, suspect) or is_in_any(rival_groups, suspect)
    }
  }
}

pub spec fn share_a_heading(findings: [Finding], group: [Score]) -> Bool {
  every one in group {
    every other in group {
      any finding in findings {
        has_score(finding.suspects, one.weighing) and has_score(finding.suspects, other.weighing)
      }
    }
  }
}

// The faults are those of the explanation that fits best.
pub fn findings_of(
  found: Search,
  rival_groups: [List<Score>],
  faults: [Size],
  threshold: Threshold,
) -> List<Finding> {
  proved require all_are_over(found.explanations, threshold),
    every group in rival_groups { are_over(group, threshold) }
  claim every finding in result {
    are_over(finding.suspects, threshold) and are_distinct(finding.suspects)
  }

  claim every weighing: Size {
    result.count(finding => has_score(finding.suspects, weighing)) <= 1
  }

  claim are_from(result, found, rival_groups)
  claim every group in rival_groups { share_a_heading(result, group) }

  suspects = scores_to_show(found, rival_groups)
  groups = rival_groups.map(group => weighings_of(group))
  arranged = headings.arrange(found, groups)
  var findings = List<Finding>()
  for at, heading in arranged {
    invariant findings.size == at and are_from(findings, found, rival_groups)
    invariant every finding in findings {
      are_over(finding.suspects, threshold) and are_distinct(finding.suspects)
    }

    invariant every weighing: Size {
      findings.count(finding => has_score(finding.suspects, weighing))
        <= arranged[..at].count(group => group.has(weighing))
    }

    invariant every done, finding in findings {
      every weighing in arranged[done] {
        if has_score(suspects, weighing) { has_score(finding.suspects, weighing) }
      }
    }

    under = suspects.filter(suspect => heading.has(suspect.weighing))
    fault_count = under.count(suspect => faults.has(suspect.weighing))
    findings.push(Finding { suspects: under, fault_count })
  }

  prove every at, group in rival_groups { share_a_heading(findings, group) } by {
    prove every one in group {
      every other in group { are_together(groups, one.weighing, other.weighing) }
    } by {
      prove every score in group { groups[at].has(score.weighing) }
    }
  }

  findings
}

// Returns the suspects in line order. Each has the largest disagreement that it has in an
// explanation or, if it's in none, as a rival.
fn scores_to_show(found: Search, rival_groups: [List<Score>]) -> List<Score> {
  claim are_distinct(result)
  claim every group in rival_groups {
    every score in group { has_score(result, score.weighing) }
  }

  claim every score in result { is_found(found, score) or is_in_any(rival_groups, score) }

  rivals = rival_groups.flat_map(group => group)
  faults = found.explanations.flat_map(each => each.faults)

  var shown = largest(rivals)
  for weighing, score in largest(faults) {
    invariant every rival in rivals { shown.has(rival.weighing) }
    invariant every key, each in shown {
      each.weighing == key and (is_found(found, each) or is_in_any(rival_groups, each))
    }

    shown[weighing] = score
  }

  in_line_order(shown)
}

spec fn is_in_any(groups: [List<Score>], score: Score) -> Bool {
  any group in groups {
    any each in group { identical(each, score) }
  }
}

fn in_line_order(by_weighing: Map<Size, Score>) -> List<Score> {
  proved require every weighing, score in by_weighing { score.weighing == weighing }
  claim are_distinct(result)
  claim every weighing, _ in by_weighing { has_score(result, weighing) }
  claim every score in result {
    by_weighing.get(score.weighing) is some(listed) and identical(listed, score)
  }

  scores = by_weighing.values()
  prove every weighing: Size { scores.count(score => score.weighing == weighing) <= 1 }

  scores.sorted_by(score => score.weighing)
}
