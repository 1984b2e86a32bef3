// Works out what follows from the layout and from which streams were weighed, whatever the readings
// are: which flows are determined, and which weighings check each other. All of that is exact.
//
// The weighings are taken from the most precise to the least. Each is either *basic*, if it says
// something new, or *redundant*, if the balances and the earlier ones already give its value. So a
// weighing is only ever checked against more precise ones. That keeps the arithmetic in floats well
// conditioned later, however far apart the uncertainties are.
//
// In the equations, unknown i is the true value of weighing i. The flows come after the weighings.
import ./equation { Equation, Share }
import ./plant { Part, Plant }

// Ties a redundant weighing to basic ones.
pub data Check { weighing: Size, equation: Equation }

pub type Structure {
  // These are in order, from the most precise redundant weighing to the least.
  pub readonly checks: List<Check> = [],

  // A flow's equation gives it in terms of basic weighings and *free* flows, which have none.
  solved_flows: Map<Int, Equation> = Map(),
}

// A flow as a sum of basic weighings. If it isn't determined, that's just one of the values that it
// could have: the one in which every free flow is 0.
pub data Formula { shares: List<Share>, is_determined: Bool }

pub fn Structure.new(plant: Plant, dropped: [Size] = []) -> Structure {
  var structure = Structure {}
  for machine in 0..plant.machines.size {
    for material in 0..plant.material_count() {
      // The only balance that says nothing new is the last one of a closed loop.
      _ = structure.learn(plant, balance(plant, machine, material))
    }
  }

  indexes =
    List.filled_by(plant.weighings.size, index => index).filter(index => not dropped.has(index))
  for index in indexes.sorted_by(index => plant.weighings[index].uncertainty) {
    weighing = plant.weighings[index]
    definition = define(plant, index, weighing.stream, weighing.part)
    if structure.learn(plant, definition) is some(equation) {
      structure.checks.push(Check { weighing: index, equation })
    }
  }

  structure
}

pub fn Structure.formula(self, plant: Plant, stream: Size, part: Part) -> Formula {
  wanted = -1  // This unknown is neither a weighing nor a flow.
  shares = @reduce(define(plant, wanted, stream, part)).solve_for(wanted)
  Formula {
    shares: shares.filter(share => not is_flow(plant, share.unknown)),
    is_determined: not shares.any(share => is_flow(plant, share.unknown)),
  }
}

// Changes the checks to those that there would be without a weighing. If it was basic, the most
// precise weighing that was checked against it becomes basic in its place. Returns the equation
// that ties it to the basic weighings, or none if nothing checked it.
pub fn set_aside(edit checks: List<Check>, weighing: Size) -> Equation? {
  spent = checks.remove(try checks.find_where(check => check.equation.has(weighing)))
  for edit check in checks { check.equation.eliminate(weighing, using: spent.equation) }
  spent.equation
}

// Solves an equation for a flow that was free. If it has none, returns what it says of weighings.
fn Structure.learn(edit self, plant: Plant, equation: Equation) -> Equation? {
  reduced = @reduce(equation)
  last = try reduced.last_unknown()
  if not is_flow(plant, last) { return reduced }

  for _, edit solved in @solved_flows { solved.eliminate(last, using: reduced) }
  @solved_flows[last] = reduced
  none
}

// Rewrites an equation so that its only flows are free ones.
fn Structure.reduce(self, take equation: Equation) -> Equation {
  for unknown in equation.unknowns() {
    if @solved_flows.get(unknown) is some(solved) { equation.eliminate(unknown, using: solved) }
  }

  equation
}

fn flow_unknown(plant: Plant, stream: Size, material: Size) -> Int {
  plant.weighings.size + stream * plant.material_count() + material
}

fn is_flow(plant: Plant, unknown: Int) -> Bool { unknown >= plant.weighings.size }

// What goes in, less what comes out, is 0.
fn balance(plant: Plant, machine: Size, material: Size) -> Equation {
  var terms = List<(Int, Int)>()
  for index, stream in plant.streams {
    if stream.target == :machine(machine) { terms.push((flow_unknown(plant, index, material), 1)) }
    if stream.source == :machine(machine) { terms.push((flow_unknown(plant, index, material), -1)) }
  }

  Equation(terms)
}

// Says that an unknown is this part of this stream.
fn define(plant: Plant, unknown: Int, stream: Size, part: Part) -> Equation {
  var terms = plant.materials_in(part).map(material => (flow_unknown(plant, stream, material), 1))
  terms.push((unknown, -1))
  Equation(terms)
}
