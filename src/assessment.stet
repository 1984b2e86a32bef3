// Works out a purity or a recovery.
import ./fit { Fit }
import ./plant { Figure, Plant }
import ./ratio { Ratio }
import ./structure { Formula, Structure }
import ./trial { exceeds }

// A bottom has to be more than this many standard deviations above 0.
const clearly_positive = 3.0

pub type Estimate = undetermined | too_little_flow | known(percent: F64, uncertainty: F64)

pub data Assessment { estimate: Estimate }

pub fn Assessment.new(plant: Plant, structure: Structure, fit: Fit, figure: Figure) -> Assessment {
  top = structure.formula_of_sum(plant, figure.top)
  bottom = structure.formula_of_sum(plant, figure.bottom)
  if not (top.is_determined and bottom.is_determined) {
    return Assessment { estimate: :undetermined }
  }

  if not is_clearly_positive(fit, bottom) { return Assessment { estimate: :too_little_flow } }

  ratio = Ratio(top.shares, bottom.shares)
  Assessment { estimate: :known(100.0 * ratio.value(fit), 100.0 * ratio.uncertainty(fit)) }
}

fn is_clearly_positive(fit: Fit, sum: Formula) -> Bool {
  exceeds(fit.value_of(sum.shares) / fit.uncertainty_of(sum.shares), clearly_positive)
}
