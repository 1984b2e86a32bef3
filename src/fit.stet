// Finds the smallest weighted adjustment of the readings that passes every check.
//
// Everything is counted in standard deviations, so the readings' errors all have variance 1. Let A
// have a row for each check, and let d be how far the readings miss the checks. Then the shortest
// adjustment is -Aᵀ (A Aᵀ)⁻¹ d. Each row is scaled by the uncertainty of its redundant weighing,
// which is the largest in that row. So A Aᵀ is the identity plus a term whose size depends on the
// layout alone, and a very trusted reading can't swamp the others.
import math
import ./equation { Share }
import ./matrix { Cholesky, Entry, Symmetric }
import ./plant { Weighing }
import ./structure { Check }

// Floats can't give a trustworthy answer for this plant.
pub data RoundingTrouble {}

// No eigenvalue of A Aᵀ is below 1, so its trace bounds its condition number. Up to this, about 6
// of a float's 16 digits survive.
const max_trace = 1e10

// A weighing, and its column of A.
type Column { reading: F64, uncertainty: F64, entries: List<Entry> = [] }

pub type Fit {
  pub readonly check_count: Size,
  columns: List<Column>,
  factor: Cholesky,

  // Each weighing's adjustment, in its own standard deviations.
  steps: List<F64>,
}

pub fn Fit.new(weighings: [Weighing], checks: [Check]) -> Fit fails RoundingTrouble {
  var columns =
    weighings.map(each => Column { reading: each.reading, uncertainty: each.uncertainty })
  var misses = List<F64>()
  for index, check in checks {
    checked = weighings[check.weighing]
    columns[check.weighing].entries.push(Entry { index, value: 1.0 })
    var miss = math.ExactSum.new()
    miss.add(checked.reading)
    for share in check.equation.solve_for(check.weighing) {
      basic = weighings[share.unknown]
      value = -share.factor * basic.uncertainty / checked.uncertainty
      columns[share.unknown].entries.push(Entry { index, value })
      miss.add_product(-share.factor, basic.reading)
    }

    misses.push(miss.value() / checked.uncertainty)
  }

  var covariance = Symmetric.zero(checks.size)
  for column in columns { covariance.add_outer_product(column.entries) }
  if not (covariance.trace() <= max_trace) { fail RoundingTrouble {} }
  factor = covariance.factor() else fail RoundingTrouble {}

  multipliers = factor.solve(misses)
  steps =
    columns.map(column => -column.entries.sum(entry => entry.value * multipliers[entry.index]))
  Fit { check_count: checks.size, columns, factor, steps }
}

// Returns what's added to a weighing's reading.
pub fn Fit.adjustment(self, weighing: Size) -> F64 {
  @steps[weighing] * @columns[weighing].uncertainty
}

// The sum that the fit makes least. If every scale is sound, it averages `check_count`.
pub fn Fit.chi_square(self) -> F64 { math.dot(@steps, @steps) }

// Returns a sum of adjusted readings.
pub fn Fit.value_of(self, shares: [Share]) -> F64 {
  var sum = math.ExactSum.new()
  for share in shares {
    sum.add_product(share.factor, @columns[share.unknown].reading)
    sum.add_product(share.factor, @adjustment(share.unknown))
  }

  sum.value()
}

// Returns the standard deviation of a sum of adjusted readings. Its variance is that of the same
// sum of raw readings, less the part that the checks reveal.
pub fn Fit.uncertainty_of(self, shares: [Share]) -> F64 {
  var raw_variance = 0.0, overlap = List.filled(@check_count, 0.0)
  for share in shares {
    column = @columns[share.unknown]
    spread = share.factor * column.uncertainty
    raw_variance += spread * spread
    for entry in column.entries { overlap[entry.index] += spread * entry.value }
  }

  (raw_variance - @factor.inverse_form(overlap)).sqrt()
}

// Do the other weighings say anything about this one?
pub fn Fit.is_checked(self, weighing: Size) -> Bool { not @columns[weighing].entries.is_empty() }

// Returns how many standard deviations a reading is from what all the other weighings say that it
// should be, or none if they say nothing about it. For a sound scale, it's the size of a standard
// normal variable.
pub fn Fit.disagreement(self, weighing: Size) -> F64? fails RoundingTrouble {
  if not @is_checked(weighing) { return none }

  disagreement = @steps[weighing].abs() / @factor.inverse_form(@full_column(weighing)).sqrt()
  if not disagreement.is_finite() { fail RoundingTrouble {} }
  disagreement
}

// Returns a unit vector for a weighing that's checked. The dot product of two of them is the
// correlation between those weighings' disagreements.
pub fn Fit.direction(self, weighing: Size) -> List<F64> {
  var direction = @full_column(weighing)
  @factor.solve_lower(edit direction)
  length = math.dot(direction, direction).sqrt()
  divisor = if @steps[weighing] < 0.0 { -length } else { length }
  direction.map(entry => entry / divisor)
}

fn Fit.full_column(self, weighing: Size) -> List<F64> {
  var column = List.filled(@check_count, 0.0)
  for entry in @columns[weighing].entries { column[entry.index] = entry.value }
  column
}

// Returns the disagreement of a weighing that's been set aside, from the equation that ties it to
// the rest. It's what `disagreement` would be if the weighing were put back.
pub fn Fit.disagreement_of_outsider(self, outsider: Check) -> F64 fails RoundingTrouble {
  column = @columns[outsider.weighing]
  shares = outsider.equation.solve_for(outsider.weighing)
  gap = column.reading - @value_of(shares)
  disagreement = gap.abs() / column.uncertainty.hypot(@uncertainty_of(shares))
  if not disagreement.is_finite() { fail RoundingTrouble {} }
  disagreement
}
