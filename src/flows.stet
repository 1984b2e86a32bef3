// The corrected flows, and the check that they balance.
import math
import ./fit { Fit, RoundingTrouble }
import ./plant { Part, Place, Plant }
import ./structure { Structure }

// An undetermined flow holds no number, so there's none to print by mistake.
pub type Flow = undetermined | known(amount: F64, uncertainty: F64)

// A machine may be out of balance by this fraction of the plant's largest flow, for rounding.
const balance_tolerance = 1e-9

pub type Flows {
  // Each stream has a flow for each of the plant's `parts()`.
  pub readonly by_stream: List<List<Flow>>,
}

pub fn Flows.new(plant: Plant, structure: Structure, fit: Fit) -> Flows fails RoundingTrouble {
  // A flow gets a number exactly when the structure determines it.
  claim if succeeds {
    result.by_stream.size == plant.streams.size and every stream, flows in result.by_stream {
      follows_structure(flows, plant, structure, stream)
    }
  }

  // `amounts` fills in the undetermined flows with one choice of the values that they could have,
  // so that every machine's balance can be checked.
  var by_stream = List<List<Flow>>(), amounts = List<List<F64>>()
  for stream in 0..plant.streams.size {
    var flows = List<Flow>(), row = List<F64>()
    for part in plant.parts() {
      formula = structure.formula(plant, stream, part)
      amount = fit.value_of(formula.shares)
      flows.push(flow_of(formula.is_determined, amount, fit.uncertainty_of(formula.shares)))
      row.push(amount)
    }

    by_stream.push(flows)
    amounts.push(row)
  }

  if not is_balanced(plant, amounts) { fail RoundingTrouble {} }
  Flows { by_stream }
}

spec fn follows_structure(flows: [Flow], plant: Plant, structure: Structure, stream: Size) -> Bool {
  flows.size == plant.parts().size and every index, part in plant.parts() {
    (flows[index] is :known(_, _)) == structure.formula(plant, stream, part).is_determined
  }
}

pub fn Flows.get(self, stream: Size, part: Part) -> Flow {
  match part {
    :total => @by_stream[stream][0]
    :material(material) => @by_stream[stream][material + 1]
  }
}

fn flow_of(is_determined: Bool, amount: F64, uncertainty: F64) -> Flow fails RoundingTrouble {
  claim if not is_determined { succeeds and result is :undetermined }
  claim if is_determined { succeeds == (amount.is_finite() and uncertainty.is_finite()) }
  claim if is_determined and succeeds { identical(result, :known(amount, uncertainty)) }

  if not is_determined { return :undetermined }
  if not (amount.is_finite() and uncertainty.is_finite()) { fail RoundingTrouble {} }
  :known(amount, uncertainty)
}

// Tests the answer against the layout alone, and uses none of the algebra that found it.
fn is_balanced(plant: Plant, amounts: [List<F64>]) -> Bool {
  var largest = 0.0
  for row in amounts {
    for amount in row { largest = max(largest, amount.abs()) }
  }

  if not largest.is_finite() { return false }
  tolerance = balance_tolerance * largest
  for row in amounts {
    if row.size > 1 and not row[0].is_near(math.exact_sum(row[1..]), tolerance) { return false }
  }

  for machine in 0..plant.machines.size {
    for part in 0..plant.parts().size {
      gain = net_inflow(plant, :machine(machine), amounts.map(row => row[part]))
      if not gain.is_near(0.0, tolerance) { return false }
    }
  }

  true
}

fn net_inflow(plant: Plant, place: Place, amounts: [F64]) -> F64 {
  var sum = math.ExactSum.new()
  for index, stream in plant.streams {
    if stream.target == place { sum.add(amounts[index]) }
    if stream.source == place { sum.add(-amounts[index]) }
  }

  sum.value()
}
