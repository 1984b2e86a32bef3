// Finds the undetermined flows that one balance shows to have a negative sum.
import ./fit { Fit }
import ./flows { Flows, is_clearly_below_zero }
import ./plant { FlowId, Part, Plant }
import ./structure { Structure }

// The flows on its two sides have the same sum.
type Balance { left: List<FlowId>, right: List<FlowId> }

pub fn find(plant: Plant, structure: Structure, fit: Fit, flows: Flows) -> Set<FlowId> {
  // One balance is enough to mark a flow, and nothing else marks one.
  claim every flow: FlowId {
    result.has(flow) == any balance in balances(plant) {
      balance.determined_sum(flows).has(flow)
        and is_clearly_negative(plant, structure, fit, balance.determined_sum(flows))
    }
  }

  all = balances(plant)
  var found = Set<FlowId>()
  for at, balance in all {
    invariant every flow: FlowId {
      found.has(flow) == any done in all[..at] {
        done.determined_sum(flows).has(flow)
          and is_clearly_negative(plant, structure, fit, done.determined_sum(flows))
      }
    }

    terms = balance.determined_sum(flows)
    if not terms.is_empty() and is_clearly_negative(plant, structure, fit, terms) {
      found.extend(terms)
    }
  }

  found
}

fn balances(plant: Plant) -> List<Balance> {
  var all = List<Balance>()
  if not plant.materials.is_empty() {
    for stream in 0..plant.streams.size { all.push(stream_balance(plant, stream)) }
  }

  for machine in 0..plant.machines.size {
    for part in plant.parts() { all.push(machine_balance(plant, machine, part)) }
  }

  all
}

fn stream_balance(plant: Plant, stream: Size) -> Balance {
  Balance {
    left: [FlowId { stream, part: :total }],
    right: plant.materials_in(:total).map(material => FlowId { stream, part: :material(material) }),
  }
}

fn machine_balance(plant: Plant, machine: Size, part: Part) -> Balance {
  var left = List<FlowId>(), right = List<FlowId>()
  for index, stream in plant.streams {
    if stream.source == stream.target { continue }
    if stream.target == :machine(machine) { left.push(FlowId { stream: index, part }) }
    if stream.source == :machine(machine) { right.push(FlowId { stream: index, part }) }
  }

  Balance { left, right }
}

// Returns the undetermined flows if they're all on the same side, or else an empty list.
fn Balance.determined_sum(self, flows: Flows) -> List<FlowId> {
  claim every flow: FlowId {
    result.has(flow)
      == ((@left.has(flow) or @right.has(flow))
        and is_undetermined(flows, flow)
        and not (@left.any(each => is_undetermined(flows, each))
          and @right.any(each => is_undetermined(flows, each))))
  }

  left = @left.filter(flow => is_undetermined(flows, flow))
  right = @right.filter(flow => is_undetermined(flows, flow))
  if left.is_empty() { right } else if right.is_empty() { left } else { [] }
}

fn is_undetermined(flows: Flows, flow: FlowId) -> Bool {
  spec column = if flow.part is :material(material) { material + 1 } else { 0 }
  claim result == (flows.by_stream[flow.stream][column] is :undetermined)

  flows.get(flow.stream, flow.part) is :undetermined
}

// The balance's other flows can share errors, so the sum's uncertainty doesn't follow from theirs.
fn is_clearly_negative(plant: Plant, structure: Structure, fit: Fit, terms: [FlowId]) -> Bool {
  sum = structure.formula_of_sum(plant, terms)
  if not sum.is_determined { panic("the rest of the balance determines the sum") }
  is_clearly_below_zero(fit.value_of(sum.shares), fit.uncertainty_of(sum.shares))
}
