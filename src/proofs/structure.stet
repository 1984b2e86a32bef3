part of structure

// An equation that's been reduced holds for every unseen change exactly if it has no flow.
proof fn decides(
  structure: Structure,
  plant: Plant,
  dropped: [Size],
  reduced: Equation,
  flows: [FlowId],
) {
  require structure.describes(plant, dropped)
  require every flow, _ in structure.solved_flows { not reduced.mentions(flow) }
  require every change: Values {
    if all_hold(structure.solved_flows, change) and is_unseen(plant, change) {
      reduced.holds(change) == (sum_in(plant, change, flows) == 0)
    }
  }

  claim has_no_flow(plant, reduced) == is_sum_determined(plant, dropped, flows)

  prove every change: Values {
    if has_no_flow(plant, reduced) and is_unseen(plant, change) { reduced.holds(change) }
  } by {
    holds_at_zero(reduced, change)
  }

  prove every free: Int {
    if reduced.mentions(free) and free >= plant.weighings.size {
      not is_sum_determined(plant, dropped, flows)
    }
  } by {
    solved = structure.solved_flows.entry_list()
    change = change_of(solved, free)
    change_is_unseen(plant, solved, free, reduced)

    // The checks have only weighings, and those don't change.
    prove every check in structure.checks { check.equation.holds(change) }
  }
}

// Changes one free flow, and each solved flow by as much as its equation then asks. The change is
// scaled up at each step, to stay in whole numbers.
spec fn change_of(solved: [MapEntry<Int, Equation>], free: Int) -> Values {
  last = solved.last() else return only(free)
  so_far = change_of(solved[..solved.size - 1], free)
  :plus(:times(so_far, last.value.sum(only(last.key))), last.key, -last.value.sum(so_far))
}

proof fn change_is_unseen(
  plant: Plant,
  solved: [MapEntry<Int, Equation>],
  free: Int,
  reduced: Equation,
) {
  require reduced.mentions(free), free >= plant.weighings.size
  require every entry in solved {
    entry.key >= plant.weighings.size and not reduced.mentions(entry.key)
  }

  require every i, entry in solved {
    every j, other in solved { entry.value.mentions(other.key) == (i == j) }
  }

  claim is_unseen(plant, change_of(solved, free))
  claim every entry in solved { entry.value.holds(change_of(solved, free)) }
  claim not reduced.holds(change_of(solved, free))

  if solved.last() is some(last) {
    earlier = solved[..solved.size - 1]
    change_is_unseen(plant, earlier, free, reduced)
    so_far = change_of(earlier, free)
    factor = last.value.sum(only(last.key))
    amount = -last.value.sum(so_far)
    sum_is_linear(reduced, so_far, factor, last.key, amount)
    sum_is_linear(last.value, so_far, factor, last.key, amount)
    prove every entry in earlier { entry.value.holds(change_of(solved, free)) } by {
      sum_is_linear(entry.value, so_far, factor, last.key, amount)
    }
  }
}

// The equations that are left don't depend on the weighing, and nor does what's possible without
// it. So it can be given whichever value suits its own flow, or whichever suits the tie.
proof fn forgets(
  before: Structure,
  after: Structure,
  tie: Equation,
  plant: Plant,
  dropped_before: [Size],
  dropped: [Size],
  weighing: Size,
) {
  require before.describes(plant, dropped_before), weighing < plant.weighings.size
  require every other: Size {
    dropped.has(other) == (other == weighing or dropped_before.has(other))
  }

  require after.is_reduced(plant), after.leaves_out(weighing), tie.mentions(weighing)
  require every values: Values {
    (after.allows(values) and tie.holds(values)) == before.allows(values)
  }

  claim after.describes(plant, dropped)

  weighed = plant.weighings[weighing]
  prove every values: Values {
    if is_possible(plant, dropped, values) { after.allows(values) }
  } by {
    amount = flow_in(plant, values, weighed.stream, weighed.part) - values.of(weighing)
    is_ignored(after, plant, dropped, values, 1, weighing, amount)
    flow_is_scaled(
      plant,
      values,
      moved(values, 1, weighing, amount),
      1,
      weighed.stream,
      weighed.part,
    )
    prove is_possible(plant, dropped_before, moved(values, 1, weighing, amount))
  }

  prove every values: Values {
    if after.allows(values) { is_possible(plant, dropped, values) }
  } by {
    factor = tie.sum(only(weighing))
    amount = -tie.sum(values)
    is_ignored(after, plant, dropped, values, factor, weighing, amount)
    sum_is_linear(tie, values, factor, weighing, amount)
  }
}

// Scales all the values, and then moves one.
spec fn moved(values: Values, factor: Int, unknown: Int, amount: Int) -> Values {
  :plus(:times(values, factor), unknown, amount)
}

proof fn is_ignored(
  structure: Structure,
  plant: Plant,
  dropped: [Size],
  values: Values,
  factor: Int,
  weighing: Size,
  amount: Int,
) {
  require factor != 0, weighing < plant.weighings.size
  require structure.leaves_out(weighing), dropped.has(weighing)
  claim structure.allows(moved(values, factor, weighing, amount)) == structure.allows(values)
  claim is_possible(plant, dropped, moved(values, factor, weighing, amount))
    == is_possible(plant, dropped, values)

  other = moved(values, factor, weighing, amount)
  prove every equation: Equation {
    if not equation.mentions(weighing) { equation.holds(other) == equation.holds(values) }
  } by {
    sum_is_linear(equation, values, factor, weighing, amount)
  }

  count = plant.streams.size
  prove every machine: Int, material: Size {
    (gain_in(plant, other, machine, material, count) == 0)
      == (gain_in(plant, values, machine, material, count) == 0)
  } by {
    gain_is_scaled(plant, values, other, factor, machine, material, count)
  }

  prove every index, weighed in plant.weighings {
    if index != weighing {
      is_weighed_right(plant, other, index) == is_weighed_right(plant, values, index)
    }
  } by {
    flow_is_scaled(plant, values, other, factor, weighed.stream, weighed.part)
  }
}

// Every flow is scaled, since only a weighing is moved.
spec fn are_scaled(plant: Plant, values: Values, scaled: Values, factor: Int) -> Bool {
  scaled is :plus(_, weighing, amount)
    and weighing < plant.weighings.size
    and scaled == moved(values, factor, weighing, amount)
}

proof fn gain_is_scaled(
  plant: Plant,
  values: Values,
  scaled: Values,
  factor: Int,
  machine: Int,
  material: Size,
  count: Int,
) {
  require are_scaled(plant, values, scaled, factor)
  claim gain_in(plant, scaled, machine, material, count)
    == factor * gain_in(plant, values, machine, material, count)

  if 0 < count <= plant.streams.size {
    gain_is_scaled(plant, values, scaled, factor, machine, material, count - 1)
  }
}

proof fn flow_is_scaled(
  plant: Plant,
  values: Values,
  scaled: Values,
  factor: Int,
  stream: Size,
  part: Part,
) {
  require are_scaled(plant, values, scaled, factor)
  claim flow_in(plant, scaled, stream, part) == factor * flow_in(plant, values, stream, part)

  materials_are_scaled(plant, values, scaled, factor, stream, width(plant))
  if part is :material(material) {
    amount_is_scaled(plant, values, scaled, factor, stream, material)
  }
}

proof fn materials_are_scaled(
  plant: Plant,
  values: Values,
  scaled: Values,
  factor: Int,
  stream: Size,
  count: Int,
) {
  require are_scaled(plant, values, scaled, factor), count >= 0
  claim range_list(0, count).sum(material => amount_in(plant, scaled, stream, material))
    == factor * range_list(0, count).sum(material => amount_in(plant, values, stream, material))

  if count > 0 {
    materials_are_scaled(plant, values, scaled, factor, stream, count - 1)
  }
}

proof fn amount_is_scaled(
  plant: Plant,
  values: Values,
  scaled: Values,
  factor: Int,
  stream: Int,
  material: Int,
) {
  require are_scaled(plant, values, scaled, factor), stream >= 0, material >= 0
  claim amount_in(plant, scaled, stream, material)
    == factor * amount_in(plant, values, stream, material)
}
