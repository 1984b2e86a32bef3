// The ratio of two sums of weighings, with a first-order estimate of its uncertainty.
import ./equation { Share }
import ./fit { Fit }

// A limit and two factors are each rounded on their way to being compared. This covers them all.
const factor_tolerance = 4.0 * F64.epsilon()

// The sums are kept weighing by weighing, so that an error which is in both can cancel.
pub type Ratio { terms: List<Term> }

// A basic weighing, and its factor in each sum.
type Term { weighing: Int, top: F64 = 0.0, bottom: F64 = 0.0 }

pub fn Ratio.new(top: [Share], bottom: [Share]) -> Ratio {
  var terms =
    Map.of(top, share => (share.unknown, Term { weighing: share.unknown, top: share.factor }))
  for share in bottom {
    terms.get_or_insert(share.unknown, Term { weighing: share.unknown }).bottom = share.factor
  }

  Ratio { terms: terms.values() }
}

pub fn Ratio.value(self, fit: Fit) -> F64 { fit.value_of(@top()) / fit.value_of(@bottom()) }

// It's the standard deviation of (top - R × bottom), over the bottom, with R held fixed.
pub fn Ratio.uncertainty(self, fit: Fit) -> F64 {
  fit.uncertainty_of(@less(@value(fit)).top()) / fit.value_of(@bottom())
}

// Returns how many standard deviations the ratio is above a limit, which is 0 or more. The limit is
// taken off before the weighings are added up, so that a tiny gap isn't lost in rounding beside it.
// A ratio that the balances fix has no uncertainty, so it's either on the limit or infinitely far.
pub fn Ratio.deviations_above(self, fit: Fit, limit: F64) -> F64 {
  unit = max(limit, 1.0)  // In these units, no limit is large enough to overflow.
  gap = @divided_by(unit).less(limit / unit)
  distance = gap.value(fit)
  if distance == 0.0 { 0.0 } else { distance / gap.uncertainty(fit) }
}

fn Ratio.divided_by(self, divisor: F64) -> Ratio {
  Ratio { terms: @terms.map(term => Term { ..term, top: term.top / divisor }) }
}

// Subtracts a number from the ratio, by taking that many bottoms from its top.
fn Ratio.less(self, amount: F64) -> Ratio {
  Ratio {
    terms: @terms.map(term => Term { ..term, top: difference(term.top, amount * term.bottom) }),
  }
}

// Factors that only differ by rounding have to cancel. Where the balances fix the ratio, what was
// left would pass for a gap of many standard deviations.
fn difference(factor: F64, other: F64) -> F64 {
  if factor.is_near(other, factor_tolerance * factor.abs()) { 0.0 } else { factor - other }
}

fn Ratio.top(self) -> List<Share> {
  @terms.map(term => Share { unknown: term.weighing, factor: term.top })
}

fn Ratio.bottom(self) -> List<Share> {
  @terms.map(term => Share { unknown: term.weighing, factor: term.bottom })
}
