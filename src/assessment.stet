// Works out a purity or a recovery, and whether it meets its target.
import ./fit { Fit }
import ./plant { Figure, FigureKind, Plant, Side }
import ./possible { is_sum_determined }
import ./ratio { Ratio }
import ./structure { Formula, Structure }
import ./threshold { exceeds }

// These are in standard deviations, and don't depend on the user's threshold.
const clearly_positive = 3.0
const clearly_impossible = 3.0
const clearly_off_target = 2.0

pub type Estimate = undetermined | too_little_flow | known(percent: F64, uncertainty: F64)

pub type Verdict = impossible | depends_on_suspects | met | missed | too_close

pub data Assessment { estimate: Estimate, verdict: Verdict? = none }

pub spec fn has_both_sums(plant: Plant, dropped: [Size], figure: Figure) -> Bool {
  is_sum_determined(plant, dropped, figure.top) and is_sum_determined(plant, dropped, figure.bottom)
}

pub fn Assessment.new(plant: Plant, structure: Structure, fit: Fit, figure: Figure) -> Assessment {
  claim every dropped: List<Size> {
    if structure.describes(plant, dropped) {
      (result.estimate is :undetermined) == not has_both_sums(plant, dropped, figure)
    }
  }

  claim if result.estimate is not :undetermined {
    (result.estimate is :known(_, _))
      == is_clearly_positive(fit, structure.formula_of_sum(plant, figure.bottom))
  }

  // There's no verdict without a number, and a target with a number always gets one.
  claim if result.estimate is not :known(_, _) { result.verdict is none }
  claim if result.estimate is :known(_, _) and figure.target is not none {
    result.verdict is not none
  }

  top = structure.formula_of_sum(plant, figure.top)
  bottom = structure.formula_of_sum(plant, figure.bottom)
  if not (top.is_determined and bottom.is_determined) {
    return Assessment { estimate: :undetermined }
  }

  if not is_clearly_positive(fit, bottom) { return Assessment { estimate: :too_little_flow } }

  ratio = Ratio(top.shares, bottom.shares)
  Assessment {
    estimate: :known(100.0 * ratio.value(fit), 100.0 * ratio.uncertainty(fit)),
    verdict: verdict_on(figure, ratio, fit),
  }
}

// Is the verdict one that compares the figure with its target?
pub fn Assessment.is_about_target(self) -> Bool { @verdict is some(:met | :missed | :too_close) }

// Such a verdict only stands if it would be the same without the suspects.
pub fn Assessment.allow_for_suspects(edit self, verdict_without: Verdict?) {
  if @is_about_target() and @verdict != verdict_without { @verdict = :depends_on_suspects }
}

fn is_clearly_positive(fit: Fit, sum: Formula) -> Bool {
  exceeds(fit.value_of(sum.shares) / fit.uncertainty_of(sum.shares), clearly_positive)
}

fn verdict_on(figure: Figure, ratio: Ratio, fit: Fit) -> Verdict? {
  if is_impossible(figure.kind, ratio, fit) { return :impossible }
  target = try figure.target
  against_target(target.side, ratio.deviations_above(fit, target.percent / 100.0))
}

fn is_impossible(kind: FigureKind, ratio: Ratio, fit: Fit) -> Bool {
  exceeds(-ratio.deviations_above(fit, 0.0), clearly_impossible)
    or (kind is :purity and exceeds(ratio.deviations_above(fit, 1.0), clearly_impossible))
}

fn against_target(side: Side, deviations_above: F64) -> Verdict {
  margin = match side {
    :at_least => deviations_above
    :at_most => -deviations_above
  }

  if exceeds(margin, clearly_off_target) { return :met }
  if exceeds(-margin, clearly_off_target) { :missed } else { :too_close }
}
