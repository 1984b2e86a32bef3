// What a plant's layout and weighings say about its true flows. This is for claims, and shares no
// code with the analysis that they're about.
//
// The values are numbered with the true value of each weighing first, and then each stream's
// materials. They're whole numbers, which loses nothing, since a solution can be scaled up.
import ./equation { Values }
import ./plant { FlowId, Part, Plant }

// The weighings that are kept *determine* a flow if it can't change without showing on one of them.
pub spec fn is_determined(plant: Plant, dropped: [Size], stream: Int, part: Part) -> Bool {
  opaque
  every change: Values {
    if is_possible(plant, dropped, change) and is_unseen(plant, change) {
      flow_in(plant, change, stream, part) == 0
    }
  }
}

// The same goes for a sum of flows, whether or not any one of them is determined.
pub spec fn is_sum_determined(plant: Plant, dropped: [Size], flows: [FlowId]) -> Bool {
  opaque
  every change: Values {
    if is_possible(plant, dropped, change) and is_unseen(plant, change) {
      sum_in(plant, change, flows) == 0
    }
  }
}

// Every machine balances, and each weighing that's kept has the value of what it weighs.
pub spec fn is_possible(plant: Plant, dropped: [Size], values: Values) -> Bool {
  every machine in 0..plant.machines.size { balances_at(plant, values, machine) }
    and every index in 0..plant.weighings.size {
      if not dropped.has(index) { is_weighed_right(plant, values, index) }
    }
}

// Only flows change.
pub spec fn is_unseen(plant: Plant, change: Values) -> Bool {
  every unknown: Int {
    if unknown < plant.weighings.size { change.of(unknown) == 0 }
  }
}

pub spec fn balances_at(plant: Plant, values: Values, machine: Int) -> Bool {
  every material in 0..width(plant) {
    gain_in(plant, values, machine, material, plant.streams.size) == 0
  }
}

pub spec fn is_weighed_right(plant: Plant, values: Values, index: Int) -> Bool {
  weighing = plant.weighings.get(index) else return false
  values.of(index) == flow_in(plant, values, weighing.stream, weighing.part)
}

// What the first few streams bring to a machine, less what they take from it.
pub spec fn gain_in(plant: Plant, values: Values, machine: Int, material: Int, count: Int) -> Int {
  stream = plant.streams.get(count - 1) else return 0
  amount = amount_in(plant, values, count - 1, material)
  gain_in(plant, values, machine, material, count - 1)
    + (if stream.target is :machine(target) and target == machine { amount } else { 0 })
    - (if stream.source is :machine(source) and source == machine { amount } else { 0 })
}

pub spec fn sum_in(plant: Plant, values: Values, flows: [FlowId]) -> Int {
  flows.sum(flow => flow_in(plant, values, flow.stream, flow.part))
}

pub spec fn flow_in(plant: Plant, values: Values, stream: Int, part: Part) -> Int {
  match part {
    :total =>
      range_list(0, width(plant)).sum(material => amount_in(plant, values, stream, material))
    :material(material) => amount_in(plant, values, stream, material)
  }
}

pub spec fn amount_in(plant: Plant, values: Values, stream: Int, material: Int) -> Int {
  values.of(plant.weighings.size + stream * width(plant) + material)
}

pub spec fn width(plant: Plant) -> Int { max(plant.materials.size, 1) }
