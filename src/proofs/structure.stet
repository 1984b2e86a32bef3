part of structure

// An equation that's been reduced holds for every unseen change exactly if it has no flow.
proof fn decides(
  structure: Structure,
  plant: Plant,
  dropped: [Size],
  reduced: Equation,
  stream: Int,
  part: Part,
) {
  require structure.describes(plant, dropped)
  require every flow, _ in structure.solved_flows { not reduced.mentions(flow) }
  require every change: Values {
    if all_hold(structure.solved_flows, change) and is_unseen(plant, change) {
      reduced.holds(change) == (flow_in(plant, change, stream, part) == 0)
    }
  }

  claim has_no_flow(plant, reduced) == is_determined(plant, dropped, stream, part)

  prove every change: Values {
    if has_no_flow(plant, reduced) and is_unseen(plant, change) { reduced.holds(change) }
  } by {
    holds_at_zero(reduced, change)
  }

  prove every free: Int {
    if reduced.mentions(free) and free >= plant.weighings.size {
      not is_determined(plant, dropped, stream, part)
    }
  } by {
    solved = structure.solved_flows.entry_list()
    change = change_of(solved, free)
    change_is_unseen(plant, solved, free, reduced)

    // The checks have only weighings, and those don't change.
    prove every check in structure.checks { check.equation.holds(change) }
  }
}

// Changes one free flow, and each solved flow by as much as its equation then asks. The change is
// scaled up at each step, to stay in whole numbers.
spec fn change_of(solved: [MapEntry<Int, Equation>], free: Int) -> Values {
  last = solved.last() else return only(free)
  so_far = change_of(solved[..solved.size - 1], free)
  :plus(:times(so_far, last.value.sum(only(last.key))), last.key, -last.value.sum(so_far))
}

proof fn change_is_unseen(
  plant: Plant,
  solved: [MapEntry<Int, Equation>],
  free: Int,
  reduced: Equation,
) {
  require reduced.mentions(free), free >= plant.weighings.size
  require every entry in solved {
    entry.key >= plant.weighings.size and not reduced.mentions(entry.key)
  }

  require every i, entry in solved {
    every j, other in solved { entry.value.mentions(other.key) == (i == j) }
  }

  claim is_unseen(plant, change_of(solved, free))
  claim every entry in solved { entry.value.holds(change_of(solved, free)) }
  claim not reduced.holds(change_of(solved, free))

  if solved.last() is some(last) {
    earlier = solved[..solved.size - 1]
    change_is_unseen(plant, earlier, free, reduced)
    so_far = change_of(earlier, free)
    factor = last.value.sum(only(last.key))
    amount = -last.value.sum(so_far)
    sum_is_linear(reduced, so_far, factor, last.key, amount)
    sum_is_linear(last.value, so_far, factor, last.key, amount)
    prove every entry in earlier { entry.value.holds(change_of(solved, free)) } by {
      sum_is_linear(entry.value, so_far, factor, last.key, amount)
    }
  }
}
