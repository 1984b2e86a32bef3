// The ratio of two sums of weighings, with a first-order estimate of its uncertainty.
import ./equation { Share }
import ./fit { Fit }

// The sums are kept weighing by weighing, so that an error which is in both can cancel.
pub type Ratio { terms: List<Term> }

// A basic weighing, and its factor in each sum.
type Term { weighing: Int, top: F64 = 0.0, bottom: F64 = 0.0 }

pub fn Ratio.new(top: [Share], bottom: [Share]) -> Ratio {
  var terms =
    Map.of(top, share => (share.unknown, Term { weighing: share.unknown, top: share.factor }))
  for share in bottom {
    terms.get_or_insert(share.unknown, Term { weighing: share.unknown }).bottom = share.factor
  }

  Ratio { terms: terms.values() }
}

pub fn Ratio.value(self, fit: Fit) -> F64 { fit.value_of(@top()) / fit.value_of(@bottom()) }

// It's the standard deviation of (top - R × bottom), over the bottom, with R held fixed.
pub fn Ratio.uncertainty(self, fit: Fit) -> F64 {
  fit.uncertainty_of(@less(@value(fit)).top()) / fit.value_of(@bottom())
}

// Subtracts a number from the ratio, by taking that many bottoms from its top.
fn Ratio.less(self, amount: F64) -> Ratio {
  Ratio { terms: @terms.map(term => Term { ..term, top: term.top - amount * term.bottom }) }
}

fn Ratio.top(self) -> List<Share> {
  @terms.map(term => Share { unknown: term.weighing, factor: term.top })
}

fn Ratio.bottom(self) -> List<Share> {
  @terms.map(term => Share { unknown: term.weighing, factor: term.bottom })
}
