import random
import ./equation { Share }
import ./samples { plant_with_faults, short_log, start_of }
import ./structure { Structure }

test "setting many weighings aside at once leaves the checks that there would be without them" (
  seed: Int,
) {
  var rng = random.new(seed)
  for plant in [plant_with_faults(seed), short_log(seed)] {
    start = start_of(plant)
    var one_by_one = copy start
    while not one_by_one.kept.is_empty() and rng.chance(0.85) {
      one_by_one.set_aside([one_by_one.kept[rng.below(one_by_one.kept.size)].weighing])
    }

    weighings = weighings_of(one_by_one.faults)
    at_once = start.without(weighings)
    expect solved(at_once.checks) == solved(Structure(plant, weighings).checks)
    expect solved(at_once.ties) == solved(one_by_one.ties)
  }
}

fn solved(checks: [Check]) -> List<(Size, List<Share>)> {
  checks.map(check => (check.weighing, check.equation.solve_for(check.weighing)))
}
