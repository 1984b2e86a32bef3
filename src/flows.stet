// The corrected flows, and the check that they balance.
import math
import ./fit { Fit, RoundingTrouble }
import ./plant { Part, Plant }
import ./possible
import ./structure { Structure }
import ./threshold { exceeds }

// An undetermined flow holds no number, so there's none to print by mistake.
pub type Flow = undetermined | known(amount: F64, uncertainty: F64)

// More standard deviations below 0 than this are hard to put down to noise.
const clearly_negative = 3.0

pub fn is_clearly_below_zero(amount: F64, uncertainty: F64) -> Bool {
  exceeds(-amount / uncertainty, clearly_negative)
}

pub fn Flow.is_clearly_negative(self) -> Bool {
  self is :known(amount, uncertainty) and is_clearly_below_zero(amount, uncertainty)
}

// A machine may be out of balance by this fraction of the plant's largest flow, for rounding.
const balance_tolerance = 1e-9

pub type Flows {
  // Each stream has a flow for each of the plant's `parts()`.
  pub readonly by_stream: List<List<Flow>>,

  filled_in: ProofOnly<Amounts>,
}

// The same amounts as in `by_stream`, with a value for each flow that's undetermined.
data Amounts { rows: List<List<F64>> }

// A flow has a number exactly when the weighings that are kept determine it.
pub spec fn Flows.are_known_where_determined(self, plant: Plant, dropped: [Size]) -> Bool {
  @by_stream.size == plant.streams.size and every stream, flows in @by_stream {
    are_known_where_determined(flows, plant, dropped, stream)
  }
}

spec fn are_known_where_determined(
  flows: [Flow],
  plant: Plant,
  dropped: [Size],
  stream: Int,
) -> Bool {
  flows.size == plant.materials.size + 1
    and (flows[0] is :known(_, _)) == possible.is_determined(plant, dropped, stream, :total)
    and every material in 0..plant.materials.size {
      (flows[material + 1] is :known(_, _))
        == possible.is_determined(plant, dropped, stream, :material(material))
    }
}

// The flows that have a number are part of a set of amounts that balances the plant.
pub spec fn Flows.balance(self, plant: Plant) -> Bool {
  rows = @filled_in.rows
  balances(plant, rows)
    and @by_stream.size == rows.size
    and every stream, flows in @by_stream { have_amounts(flows, rows[stream]) }
}

spec fn have_amounts(flows: [Flow], amounts: [F64]) -> Bool {
  flows.size == amounts.size and every part, flow in flows {
    if flow is :known(amount, _) { identical(amount, amounts[part]) }
  }
}

// Each stream has a total and then its materials, which add up to it. For the total and for each
// material, what goes into a machine comes out. Both hold to a billionth of the largest amount.
spec fn balances(plant: Plant, amounts: [List<F64>]) -> Bool {
  tolerance = 1e-9 * largest_of(amounts)
  largest_of(amounts).is_finite()
    and amounts.size == plant.streams.size
    and every row in amounts { row.size == plant.materials.size + 1 }
    and every row in amounts {
      row.size == 1 or row[0].is_near(math.exact_sum(row[1..]), tolerance)
    }
    and every machine in 0..plant.machines.size {
      every part in 0..plant.materials.size + 1 {
        math.exact_sum(crossings(plant, amounts, machine, part)).is_near(0.0, tolerance)
      }
    }
}

pub fn Flows.new(plant: Plant, structure: Structure, fit: Fit) -> Flows fails RoundingTrouble {
  claim every dropped: List<Size> {
    if succeeds and structure.describes(plant, dropped) {
      result.are_known_where_determined(plant, dropped)
    }
  }

  claim if succeeds { result.balance(plant) }

  // `amounts` fills in the undetermined flows with one choice of the values that they could have,
  // so that every machine's balance can be checked.
  parts = plant.parts()
  var by_stream = List<List<Flow>>(), amounts = List<List<F64>>()
  for stream in 0..plant.streams.size {
    var flows = List<Flow>(), row = List<F64>()
    for at, part in parts {
      // Each part so far has a number exactly if it's determined.
      invariant flows.size == at and every dropped: List<Size> {
        if structure.describes(plant, dropped) {
          every done, flow in flows {
            (flow is :known(_, _)) == possible.is_determined(plant, dropped, stream, parts[done])
          }
        }
      }

      formula = structure.formula(plant, stream, part)
      amount = fit.value_of(formula.shares)
      flows.push(Flow.of(formula.is_determined, amount, fit.uncertainty_of(formula.shares)))
      row.push(amount)
    }

    by_stream.push(flows)
    amounts.push(row)
  }

  if not is_balanced(plant, amounts) { fail RoundingTrouble {} }
  Flows { by_stream, filled_in: proof_only(Amounts { rows: amounts }) }
}

pub fn Flows.get(self, stream: Size, part: Part) -> Flow {
  match part {
    :total => @by_stream[stream][0]
    :material(material) => @by_stream[stream][material + 1]
  }
}

fn Flow.of(is_determined: Bool, amount: F64, uncertainty: F64) -> Flow fails RoundingTrouble {
  claim if not is_determined { succeeds and result is :undetermined }
  claim if is_determined { succeeds == (amount.is_finite() and uncertainty.is_finite()) }
  claim if is_determined and succeeds { identical(result, :known(amount, uncertainty)) }

  if not is_determined { return :undetermined }
  if not (amount.is_finite() and uncertainty.is_finite()) { fail RoundingTrouble {} }
  :known(amount, uncertainty)
}

// Tests the answer against the layout alone, and uses none of the algebra that found it.
fn is_balanced(plant: Plant, amounts: [List<F64>]) -> Bool {
  proved require amounts.size == plant.streams.size
  proved require every row in amounts { row.size == plant.materials.size + 1 }
  claim if result { balances(plant, amounts) }

  largest = largest_of(amounts)
  if not largest.is_finite() { return false }
  tolerance = balance_tolerance * largest
  for row in amounts {
    if row.size > 1 and not row[0].is_near(math.exact_sum(row[1..]), tolerance) { return false }
  }

  for machine in 0..plant.machines.size {
    for part in 0..plant.parts().size {
      gain = math.exact_sum(crossings(plant, amounts, machine, part))
      if not gain.is_near(0.0, tolerance) { return false }
    }
  }

  true
}

fn largest_of(amounts: [List<F64>]) -> F64 {
  claim identical(result, 0.0) or any row in amounts {
    any amount in row { identical(result, amount.abs()) }
  }

  var largest = 0.0
  for row in amounts {
    for amount in row { largest = max(largest, amount.abs()) }
  }

  largest
}

// Lists what goes into a machine and, negated, what comes out.
fn crossings(plant: Plant, amounts: [List<F64>], machine: Size, part: Size) -> List<F64> {
  proved require amounts.size == plant.streams.size, every row in amounts { part < row.size }
  claim identical(result, crossings_before(plant, amounts, machine, part, plant.streams.size))

  var found = List<F64>()
  for index, stream in plant.streams {
    if stream.target == :machine(machine) { found.push(amounts[index][part]) }
    if stream.source == :machine(machine) { found.push(-amounts[index][part]) }
  }

  found
}

spec fn crossings_before(
  plant: Plant,
  amounts: [List<F64>],
  machine: Size,
  part: Size,
  end: Int,
) -> [F64] {
  stream = plant.streams.get(end - 1) else return []
  amount = amounts.get(end - 1)?.get(part) else return []
  crossings_before(plant, amounts, machine, part, end - 1)
    + (if stream.target == :machine(machine) { [amount] } else { [] })
    + (if stream.source == :machine(machine) { [-amount] } else { [] })
}
