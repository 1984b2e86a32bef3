// Finds the smallest weighted adjustment of the readings that passes every check.
//
// Repeated weighings of a flow are first moved to their pool's mean, and then the means are
// adjusted.
//
// Everything is counted in standard deviations, so the means' errors all have variance 1. Let A
// have a row for each check between pools, and let d be how far the means miss those checks. Then
// the shortest adjustment is -Aᵀ (A Aᵀ)⁻¹ d. Each row is scaled by the uncertainty of its redundant
// pool, whose leader's is the largest in that row. So A Aᵀ is the identity plus a term whose size
// depends only on the layout and the pools' sizes, and a very trusted reading can't swamp the
// others.
import math
import ./equation { Share }
import ./matrix { Cholesky, Entry, Symmetric }
import ./plant { Weighing }
import ./pools { Member }
import ./structure { Check }

// Floats can't give a trustworthy answer for this plant.
pub data RoundingTrouble {}

// No eigenvalue of A Aᵀ is below 1, so its trace bounds its condition number. Up to this, about 6
// of a float's 16 digits survive.
const max_trace = 1e10

pub type Fit {
  pub readonly check_count: Size,
  members: List<Member>,

  // A has a column for each weighing, which is empty unless it leads a pool.
  columns: List<List<Entry>>,
  row_count: Size,
  factor: Cholesky,

  // Each weighing's adjustment, in its own standard deviations, and the same for the pools' means.
  steps: List<F64>,
  mean_steps: List<F64>,
}

pub fn Fit.new(weighings: [Weighing], checks: [Check]) -> Fit fails RoundingTrouble {
  members = pools.members_of(weighings, checks)
  var columns = List.filled(weighings.size, List<Entry>()), misses = List<F64>()
  for check in checks {
    checked = members[check.weighing]
    if checked.leader != check.weighing { continue }
    index = misses.size
    columns[check.weighing].push(Entry { index, value: 1.0 })
    var miss = math.ExactSum.new()
    miss.add(checked.reading)
    miss.add(checked.to_mean)
    for share in check.equation.solve_for(check.weighing) {
      basic = members[share.unknown]
      value = -share.factor * basic.mean_uncertainty / checked.mean_uncertainty
      columns[share.unknown].push(Entry { index, value })
      miss.add_product(-share.factor, basic.reading)
      miss.add_product(-share.factor, basic.to_mean)
    }

    misses.push(miss.value() / checked.mean_uncertainty)
  }

  row_count = misses.size
  var covariance = Symmetric.zero(row_count)
  for column in columns { covariance.add_outer_product(column) }
  if not (covariance.trace() <= max_trace) { fail RoundingTrouble {} }
  factor = covariance.factor() else fail RoundingTrouble {}

  multipliers = factor.solve(misses)
  mean_steps = columns.map(column => -column.sum(entry => entry.value * multipliers[entry.index]))
  steps = members.map(member => {
    member.to_mean / member.uncertainty + member.part_in_mean() * mean_steps[member.leader]
  })

  Fit { check_count: checks.size, members, columns, row_count, factor, steps, mean_steps }
}

// Returns what's added to a weighing's reading.
pub fn Fit.adjustment(self, weighing: Size) -> F64 {
  @steps[weighing] * @members[weighing].uncertainty
}

// The sum that the fit makes least. If every scale is sound, it averages `check_count`.
pub fn Fit.chi_square(self) -> F64 { math.dot(@steps, @steps) }

// Returns a sum of adjusted readings.
pub fn Fit.value_of(self, shares: [Share]) -> F64 {
  var sum = math.ExactSum.new()
  for share in shares {
    sum.add_product(share.factor, @members[share.unknown].reading)
    sum.add_product(share.factor, @adjustment(share.unknown))
  }

  sum.value()
}

// Returns the standard deviation of a sum of adjusted readings, which are of different flows. Its
// variance is that of the same sum of their pools' means, less the part that the checks reveal.
pub fn Fit.uncertainty_of(self, shares: [Share]) -> F64 {
  var raw_variance = 0.0, overlap = List.filled(@row_count, 0.0)
  for share in shares {
    member = @members[share.unknown]
    spread = share.factor * member.mean_uncertainty
    raw_variance += spread * spread
    for entry in @columns[member.leader] { overlap[entry.index] += spread * entry.value }
  }

  (raw_variance - @factor.inverse_form(overlap)).sqrt()
}

// Do the other weighings say anything about this one?
pub fn Fit.is_checked(self, weighing: Size) -> Bool {
  @members[weighing].others_weight > 0.0 or not @columns[weighing].is_empty()
}

// Returns how many standard deviations a reading is from what all the other weighings say that it
// should be, or none if they say nothing about it. For a sound scale, it's the size of a standard
// normal variable.
pub fn Fit.disagreement(self, weighing: Size) -> F64? fails RoundingTrouble {
  if not @is_checked(weighing) { return none }

  member = @members[weighing]
  column = @part_of_column(member.leader, member.part_in_mean())
  variance = member.others_weight + @factor.inverse_form(column)
  disagreement = @steps[weighing].abs() / variance.sqrt()
  if not disagreement.is_finite() { fail RoundingTrouble {} }
  disagreement
}

// How a weighing's step depends on the readings' errors: by way of the checks between pools, and
// by its place in its own pool. Its disagreement is the step over the divisor.
pub type Direction {
  weighing: Size,
  leader: Size,
  part_in_mean: F64,
  between_pools: List<F64>,
  divisor: F64,
}

// The weighing has to be one that's checked.
pub fn Fit.direction(self, weighing: Size) -> Direction {
  member = @members[weighing]
  @direction_for(weighing, member.part_in_mean(), member.others_weight, @steps[weighing])
}

fn Fit.direction_for(
  self,
  weighing: Size,
  part_in_mean: F64,
  others_weight: F64,
  step: F64,
) -> Direction {
  leader = @members[weighing].leader
  var between_pools = @part_of_column(leader, part_in_mean)
  @factor.solve_lower(edit between_pools)
  deviation = (others_weight + math.dot(between_pools, between_pools)).sqrt()
  divisor = if step < 0.0 { -deviation } else { deviation }
  Direction { weighing, leader, part_in_mean, between_pools, divisor }
}

// Some weighings of one flow, taken as one. The other weighings only feel their weighted mean, so
// setting them all aside is like setting aside a single reading of that.
pub data Joint {
  direction: Direction,
  disagreement: F64,
  worst_set_aside: F64,  // the largest disagreement that any would have, with them all set aside
}

// Returns none if nothing else checks them.
pub fn Fit.joint(self, weighings: [Size]) -> Joint? {
  members = weighings.map(weighing => @members[weighing])
  leader = members[0].leader
  (weight, pull) = pools.weight_and_pull(members)
  var others_weight = 1.0 - weight, others_pull = -pull
  if weight > 0.5 {  // Those two could be all rounding.
    (others_weight, others_pull) = pools.weight_and_pull(@others_in_pool(leader, weighings))
  }

  if others_weight == 0.0 and @columns[leader].is_empty() { return none }

  part = weight.sqrt()
  step = part * @mean_steps[leader] - others_pull / part
  direction = @direction_for(weighings[0], part, others_weight, step)
  disagreement = step / direction.divisor
  leverage = max(1.0 - direction.divisor.powi(2), 0.0)
  var worst_set_aside = 0.0
  for weighing in weighings {
    share = @members[weighing].part_in_mean() / part
    gap = @steps[weighing] * direction.divisor + disagreement * share * leverage
    worst_set_aside =
      max(worst_set_aside, gap.abs() / direction.divisor.hypot(share * leverage.sqrt()))
  }

  Joint { direction, disagreement, worst_set_aside }
}

fn Fit.others_in_pool(self, leader: Size, weighings: [Size]) -> List<Member> {
  left_out = Set.of(weighings)
  var others = List<Member>()
  for index, member in @members {
    if member.leader == leader and not left_out.has(index) { others.push(member) }
  }

  others
}

// Returns the correlation between two weighings' disagreements.
pub fn Direction.correlation(self, other: Direction) -> F64 {
  if @weighing == other.weighing { return 1.0 }

  var covariance = math.dot(@between_pools, other.between_pools)
  if @leader == other.leader { covariance -= @part_in_mean * other.part_in_mean }
  covariance / @divisor / other.divisor
}

fn Fit.part_of_column(self, leader: Size, part: F64) -> List<F64> {
  var column = List.filled(@row_count, 0.0)
  for entry in @columns[leader] { column[entry.index] = part * entry.value }
  column
}

// Returns the disagreement of a weighing that's been set aside, from the equation that ties it to
// the rest. It's what `disagreement` would be if the weighing were put back.
pub fn Fit.disagreement_of_set_aside(self, tie: Check) -> F64 fails RoundingTrouble {
  member = @members[tie.weighing]
  shares = tie.equation.solve_for(tie.weighing)
  gap = member.reading - @value_of(shares)
  disagreement = gap.abs() / member.uncertainty.hypot(@uncertainty_of(shares))
  if not disagreement.is_finite() { fail RoundingTrouble {} }
  disagreement
}
