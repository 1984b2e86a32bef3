// Takes a plant through every step, from its weighings to what's reported.
import ./assessment { Assessment, Verdict, has_both_sums }
import ./fit { Fit, RoundingTrouble }
import ./flows { Flows }
import ./negative_sums
import ./plant { FlowId, Plant }
import ./structure { Structure }
import ./suspects { Diagnosis }
import ./threshold { Threshold }

pub data Reconciliation {
  diagnosis: Diagnosis,
  dropped: List<Size>,  // the weighings that the fit and the flows don't use
  fit: Fit,
  flows: Flows,
  in_negative_sums: Set<FlowId>,
  assessments: List<Assessment>,  // one for each of the plant's figures
}

// Rivals are all dropped together, since keeping one would pick a side that the data can't pick.
pub fn Reconciliation.new(
  plant: Plant,
  threshold: Threshold,
  drop_suspects: Bool = false,
) -> Reconciliation {
  claim if succeeds { result.flows.balance(plant) }
  claim if succeeds {
    result.flows.are_known_where_determined(plant, result.dropped)
  }

  claim if succeeds { result.diagnosis.threshold == threshold }

  // The diagnosis is of all the plant's weighings, and only its suspects are ever dropped.
  claim if succeeds {
    any Diagnosis.new(weighings, checks, _) returned diagnosis {
      identical(diagnosis, result.diagnosis)
        and identical(weighings, plant.weighings)
        and identical(checks, Structure(plant).checks)
    }
  }

  claim if succeeds {
    every weighing: Size {
      result.dropped.has(weighing) == (drop_suspects and result.diagnosis.names(weighing))
    }
  }

  // The flows come from a fit of just the weighings that aren't dropped.
  claim if succeeds {
    any Flows.new(_, analysis, used) returned reported {
      identical(reported, result.flows)
        and identical(used, result.fit)
        and identical(analysis, Structure(plant).without(plant, result.dropped))
        and Fit(plant.weighings, analysis.checks) returns expected
        and identical(used, expected)
    }
  }

  // The negative sums go by the same weighings and the same fit as the flows.
  claim if succeeds {
    any negative_sums.find(layout, analysis, used, reported) returned found {
      identical(found, result.in_negative_sums)
        and identical(layout, plant)
        and identical(analysis, Structure(plant).without(plant, result.dropped))
        and identical(used, result.fit)
        and identical(reported, result.flows)
    }
  }

  // A figure is undetermined exactly when the weighings in use leave one of its sums open.
  claim if succeeds {
    result.assessments.size == plant.figures.size and every index, figure in plant.figures {
      (result.assessments[index].estimate is :undetermined)
        == not has_both_sums(plant, result.dropped, figure)
    }
  }

  // The figures go by the same fit as the flows. Keeping the suspects can only withhold a verdict.
  claim if succeeds {
    any assess_figures(layout, analysis, used) returned found {
      identical(layout, plant)
        and identical(analysis, Structure(plant).without(plant, result.dropped))
        and identical(used, result.fit)
        and only_withhold(result.assessments, found)
        and if drop_suspects { identical(result.assessments, found) }
    }
  }

  // A target is only met or missed if it still is without the suspects.
  claim if succeeds {
    if Diagnosis(plant.weighings, Structure(plant).checks, threshold) returns diagnosis
        and verdicts_without(plant, Structure(plant), suspects_of(diagnosis)) returns verdicts {
      every index, assessment in result.assessments {
        if drop_suspects or assessment.verdict is some(:met | :missed) {
          assessment.verdict == verdicts[index]
        }
      }
    }
  }

  whole = Structure(plant)
  diagnosis = Diagnosis(plant.weighings, whole.checks, threshold)
  dropped = if drop_suspects { suspects_of(diagnosis) } else { [] }
  structure = whole.without(plant, dropped)
  fit = Fit(plant.weighings, structure.checks)
  flows = Flows(plant, structure, fit)
  in_negative_sums = negative_sums.find(plant, structure, fit, flows)
  var assessments = assess_figures(plant, structure, fit)
  if not drop_suspects and not diagnosis.findings.is_empty() {
    allow_for_suspects(edit assessments, plant, structure, suspects_of(diagnosis))
  }

  Reconciliation { diagnosis, dropped, fit, flows, in_negative_sums, assessments }
}

// Does any flow, sum or figure point to a mistake in the layout or the scales?
pub fn Reconciliation.looks_impossible(self) -> Bool {
  @flows.by_stream.any(row => row.any(flow => flow.is_clearly_negative()))
    or not @in_negative_sums.is_empty()
    or @assessments.any(each => each.verdict == :impossible)
}

// No target is called met or missed unless a run that drops the suspects says the same.
pub proof fn verdicts_stand(plant: Plant, threshold: Threshold) {
  claim if Reconciliation(plant, threshold, false) returns kept
      and Reconciliation(plant, threshold, true) returns without {
    every index, assessment in kept.assessments {
      if assessment.verdict is some(:met | :missed) {
        without.assessments[index].verdict == assessment.verdict
      }
    }
  }
}

spec fn only_withhold(assessments: [Assessment], originals: [Assessment]) -> Bool {
  assessments.size == originals.size and every index, each in assessments {
    identical(each.estimate, originals[index].estimate)
      and (each.verdict == originals[index].verdict or each.verdict == :depends_on_suspects)
  }
}

fn suspects_of(diagnosis: Diagnosis) -> List<Size> {
  diagnosis.findings.flat_map(finding => finding.suspects.map(each => each.weighing))
}

fn assess_figures(plant: Plant, structure: Structure, fit: Fit) -> List<Assessment> {
  plant.figures.map(figure => Assessment(plant, structure, fit, figure))
}

fn allow_for_suspects(
  edit assessments: [Assessment],
  plant: Plant,
  take structure: Structure,
  suspects: [Size],
) {
  proved require structure.describes(plant, [])
  claim only_withhold(assessments, old assessments)
  claim every index, assessment in assessments {
    if assessment.verdict is some(:met | :missed) {
      verdicts_without(plant, old structure, suspects) returns verdicts
        and verdicts[index] == assessment.verdict
    }
  }

  // The second fit is only worth its time if it could change a verdict.
  if not assessments.any(each => each.is_about_target()) { return }

  verdicts = verdicts_without(plant, structure, suspects) catch RoundingTrouble {} {
    List<Verdict?>.filled(assessments.size, none)
  }

  for index, edit assessment in assessments { assessment.allow_for_suspects(verdicts[index]) }
}

// Returns the verdicts of a run that drops some weighings, and fails if that run would.
fn verdicts_without(plant: Plant, take whole: Structure, dropped: [Size]) -> List<Verdict?> {
  proved require whole.describes(plant, [])

  structure = whole.without(plant, dropped)
  fit = Fit(plant.weighings, structure.checks)
  _ = Flows(plant, structure, fit)  // This checks the balances.
  assess_figures(plant, structure, fit).map(each => each.verdict)
}
