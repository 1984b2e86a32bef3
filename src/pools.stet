// Pools the repeated weighings of each flow. The rest of the plant only bears on a pool's weighted
// mean, so a fit can treat that as one reading, however many weighings there are.
import ./plant { FlowId, Weighing }
import ./structure { Check }

// A weighing and its pool. One that isn't repeated, or has been set aside, has a pool to itself.
pub data Member {
  reading: F64,
  uncertainty: F64,
  leader: Size,  // the pool's most precise weighing, which stands for it in the checks
  to_mean: F64,  // the mean, less this reading
  mean_uncertainty: F64,
  others_weight: F64,  // the fraction of the mean that comes from the other members
}

// The fraction of the mean that comes from this member is the square of this.
pub fn Member.part_in_mean(self) -> F64 { @mean_uncertainty / @uncertainty }

// Returns the fraction of their pool's mean that comes from these members, and how far they're
// moved to reach it, with each weighted by its part in it. For a whole pool, those are 1 and 0.
pub fn weight_and_pull(members: [Member]) -> (F64, F64) {
  weight = members.sum(member => member.part_in_mean().powi(2))
  (weight, members.sum(member => member.part_in_mean() * member.to_mean / member.uncertainty))
}

// Sums over a pool, leaving out its leader. They're relative to the leader's weight and reading, so
// that rough weighings aren't lost in rounding beside it.
type Sums { weight: F64 = 0.0, weighted_offset: F64 = 0.0 }

// Returns a member for each weighing.
pub fn members_of(weighings: [Weighing], checks: [Check]) -> List<Member> {
  leaders = leaders_of(weighings, checks)
  var sums = List.filled(weighings.size, Sums {})
  for index, leader in leaders {
    if index == leader { continue }
    weight = (weighings[leader].uncertainty / weighings[index].uncertainty).powi(2)
    sums[leader].weight += weight
    sums[leader].weighted_offset += weight * (weighings[index].reading - weighings[leader].reading)
  }

  List.filled_by(weighings.size, index => {
    leader = leaders[index]
    own = weighings[index]
    total_weight = 1.0 + sums[leader].weight
    mean_uncertainty = weighings[leader].uncertainty / total_weight.sqrt()
    offset = own.reading - weighings[leader].reading
    Member {
      reading: own.reading,
      uncertainty: own.uncertainty,
      leader,
      to_mean: sums[leader].weighted_offset / total_weight - offset,
      mean_uncertainty,
      others_weight: if index == leader {
        sums[leader].weight / total_weight
      } else {
        1.0 - (mean_uncertainty / own.uncertainty).powi(2)
      },
    }
  })
}

// A flow has at most one basic weighing, and its other weighings are then checked against just
// that. If it has none, they all have the same check, and the most precise comes first.
fn leaders_of(weighings: [Weighing], checks: [Check]) -> List<Size> {
  var leaders: List<Size> = List.filled_by(weighings.size, index => index)
  var by_flow = Map<FlowId, Size>()
  for check in checks {
    flow = weighings[check.weighing].flow()
    leaders[check.weighing] = by_flow.get_or_insert_by(flow, () => {
      check.equation.unknowns()
          .first_where(other => other != check.weighing and weighings[other].flow() == flow)
        else check.weighing
    })
  }

  leaders
}
