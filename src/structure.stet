// Works out what follows from the layout and from which streams were weighed, whatever the readings
// are: which flows are determined, and which weighings check each other. All of that is exact.
//
// The weighings are taken from the most precise to the least. Each is either *basic*, if it says
// something new, or *redundant*, if the balances and the earlier ones already give its value. So a
// weighing is only ever checked against more precise ones. That keeps the arithmetic in floats well
// conditioned later, however far apart the uncertainties are.
//
// In the equations, unknown i is the true value of weighing i. The flows come after the weighings.
import ./equation {
  Draft, Equation, Share, Values, holds_at_zero, only, sum_is_linear, sum_of_pairs,
}
import ./plant { FlowId, Part, Plant }
import ./possible {
  amount_in, balances_at, flow_in, gain_in, is_determined, is_possible, is_sum_determined,
  is_unseen, is_weighed_right, sum_in, width,
}

part proofs/structure

// The unknown that a formula is solved for. It's neither a weighing nor a flow.
const wanted = -1

// A draft has room for every unknown, which only pays for a sum of more flows than this.
const long_sum = 32

// Ties a redundant weighing to basic ones.
pub data Check { weighing: Size, equation: Equation }

pub type Structure {
  // These are in order, from the most precise redundant weighing to the least.
  pub readonly checks: List<Check> = [],

  // A flow's equation gives it in terms of basic weighings and *free* flows, which have none.
  solved_flows: Map<Int, Equation> = Map(),
}
  claim are_apart(@solved_flows)

// The equations are in reduced form, and say just what the layout and the kept weighings do.
pub spec fn Structure.describes(self, plant: Plant, dropped: [Size]) -> Bool {
  @is_reduced(plant)
    and every values: Values { @allows(values) == is_possible(plant, dropped, values) }
}

spec fn Structure.is_reduced(self, plant: Plant) -> Bool {
  are_flows(plant, @solved_flows) and every check in @checks { has_no_flow(plant, check.equation) }
}

spec fn Structure.leaves_out(self, weighing: Int) -> Bool {
  not any_mentions(@solved_flows, weighing) and not any_checks(@checks, weighing)
}

spec fn Structure.allows(self, values: Values) -> Bool {
  all_hold(@solved_flows, values) and all_pass(@checks, values)
}

spec fn all_pass(checks: [Check], values: Values) -> Bool {
  every check in checks { check.equation.holds(values) }
}

spec fn all_hold(solved_flows: Map<Int, Equation>, values: Values) -> Bool {
  every _, equation in solved_flows { equation.holds(values) }
}

spec fn are_flows(plant: Plant, solved_flows: Map<Int, Equation>) -> Bool {
  every flow, _ in solved_flows { flow >= plant.weighings.size }
}

// A solved flow is in its own equation, and in no other.
spec fn are_apart(solved_flows: Map<Int, Equation>) -> Bool {
  every flow, equation in solved_flows {
    every other, _ in solved_flows { equation.mentions(other) == (other == flow) }
  }
}

spec fn has_no_flow(plant: Plant, equation: Equation) -> Bool {
  every unknown: Int {
    if equation.mentions(unknown) { unknown < plant.weighings.size }
  }
}

spec fn any_mentions(solved_flows: Map<Int, Equation>, unknown: Int) -> Bool {
  any _, equation in solved_flows { equation.mentions(unknown) }
}

pub spec fn any_checks(checks: [Check], unknown: Int) -> Bool {
  any check in checks { check.equation.mentions(unknown) }
}

// A redundant weighing is in no check but its own.
pub spec fn are_separate(checks: [Check]) -> Bool {
  every at, check in checks {
    every other_at, other in checks {
      if other.equation.mentions(check.weighing) { other_at == at }
    }
  }
}

// A flow as a sum of basic weighings. If it isn't determined, that's just one of the values that it
// could have: the one in which every free flow is 0.
pub data Formula { shares: List<Share>, is_determined: Bool }

pub fn Structure.new(plant: Plant, dropped: [Size] = []) -> Structure {
  claim result.describes(plant, dropped)
  claim are_separate(result.checks)

  var structure = Structure.of_layout(plant)
  indexes =
    List.filled_by(plant.weighings.size, index => index).filter(index => not dropped.has(index))
  order = indexes.sorted_by(index => plant.weighings[index].uncertainty)
  prove every index: Int {
    order.has(index) == (0 <= index < plant.weighings.size and not dropped.has(index))
  }

  prove every i, index in order { not order[..i].has(index) }

  for at, index in order {
    // The checks stay separate, since a redundant weighing never gets into a flow's equation, and
    // so can't reach a later check.
    invariant are_separate(structure.checks)
    invariant every check in structure.checks {
      order[..at].has(check.weighing) and not any_mentions(structure.solved_flows, check.weighing)
    }

    invariant every later in order[at..] {
      not any_mentions(structure.solved_flows, later) and not any_checks(structure.checks, later)
    }

    invariant are_flows(plant, structure.solved_flows)
    invariant every check in structure.checks { has_no_flow(plant, check.equation) }
    invariant every values: Values {
      structure.allows(values)
        == (every machine in 0..plant.machines.size { balances_at(plant, values, machine) }
          and every done in order[..at] { is_weighed_right(plant, values, done) })
    }

    weighing = plant.weighings[index]
    definition = define(plant, index, weighing.stream, weighing.part)
    if structure.learn(plant, definition) is some(equation) {
      structure.checks.push(Check { weighing: index, equation })
    }
  }

  structure
}

fn Structure.of_layout(plant: Plant) -> Structure {
  claim are_flows(plant, result.solved_flows) and result.checks.is_empty()
  claim every unknown: Int {
    if any_mentions(result.solved_flows, unknown) { unknown >= plant.weighings.size }
  }

  claim every values: Values {
    all_hold(result.solved_flows, values)
      == every machine in 0..plant.machines.size { balances_at(plant, values, machine) }
  }

  var structure = Structure {}
  for machine in 0..plant.machines.size {
    invariant every unknown: Int {
      if any_mentions(structure.solved_flows, unknown) { unknown >= plant.weighings.size }
    }

    for material in 0..plant.material_count() {
      invariant every values: Values {
        all_hold(structure.solved_flows, values)
          == (every done in 0..machine { balances_at(plant, values, done) }
            and every done in 0..material {
              gain_in(plant, values, machine, done, plant.streams.size) == 0
            })
      }

      // The only balance that says nothing new is the last one of a closed loop.
      _ = structure.learn(plant, balance(plant, machine, material))
    }
  }

  structure
}

// Returns what `Structure.new` would with these weighings dropped, in a small part of the time.
pub fn Structure.without(take self, plant: Plant, dropped: [Size]) -> Structure {
  proved require @describes(plant, [])
  claim result.describes(plant, dropped)
  claim if dropped.is_empty() { identical(result, old self) }

  for at, weighing in dropped {
    if is_flow(plant, weighing) { panic("only the plant's weighings are dropped") }
    spec before = self
    tie = @forget(plant, weighing)
    proof forgets(before, self, tie, plant, dropped[..at], dropped[..at + 1], weighing)
  }

  self
}

// Uses up one equation to take a weighing out of all the others, and returns that equation.
fn Structure.forget(edit self, plant: Plant, weighing: Size) -> Equation {
  proved require @is_reduced(plant)
  claim @is_reduced(plant) and result.mentions(weighing) and @leaves_out(weighing)
  claim every values: Values {
    (@allows(values) and result.holds(values)) == (old self).allows(values)
  }

  tie = set_aside(edit @checks, weighing) else @free_flow_with(weighing)
  for _, edit solved in @solved_flows { solved.eliminate(weighing, using: tie) }
  tie
}

// Without a weighing that nothing checks, one more flow is free. This removes and returns the
// equation of the first flow that has the weighing, since `learn` would have solved the later ones.
fn Structure.free_flow_with(edit self, weighing: Size) -> Equation {
  claim result.mentions(weighing) and identical(@checks, old @checks)
  claim every flow, _ in @solved_flows {
    (old @solved_flows).has(flow) and not result.mentions(flow)
  }

  claim every values: Values {
    (all_hold(@solved_flows, values) and result.holds(values))
      == all_hold(old @solved_flows, values)
  }

  flows =
    @solved_flows.filter_map((flow, solved) => if solved.has(weighing) { some(flow) } else { none })
  first = flows.min() else panic("some equation has each weighing that's kept")
  @solved_flows.swap_remove(first) else panic("the flow is solved")
}

pub fn Structure.formula(self, plant: Plant, stream: Size, part: Part) -> Formula {
  claim every dropped: List<Size> {
    if @describes(plant, dropped) {
      result.is_determined == is_determined(plant, dropped, stream, part)
    }
  }

  reduced = @reduce(define(plant, wanted, stream, part))
  prove every dropped: List<Size> {
    if @describes(plant, dropped) {
      has_no_flow(plant, reduced) == is_determined(plant, dropped, stream, part)
    }
  } by {
    decides(self, plant, dropped, reduced, [FlowId { stream, part }])
  }

  formula_for(plant, reduced)
}

// The flows are added up before anything is rounded, so a weighing that cancels leaves no trace.
pub fn Structure.formula_of_sum(self, plant: Plant, flows: [FlowId]) -> Formula {
  claim every dropped: List<Size> {
    if @describes(plant, dropped) {
      result.is_determined == is_sum_determined(plant, dropped, flows)
    }
  }

  sum = define_sum(plant, flows)
  reduced = if sum.unknowns().size > long_sum { @reduce_long(sum) } else { @reduce(sum) }
  prove every dropped: List<Size> {
    if @describes(plant, dropped) {
      has_no_flow(plant, reduced) == is_sum_determined(plant, dropped, flows)
    }
  } by {
    decides(self, plant, dropped, reduced, flows)
  }

  formula_for(plant, reduced)
}

fn formula_for(plant: Plant, reduced: Equation) -> Formula {
  shares = reduced.solve_for(wanted)
  Formula {
    shares: shares.filter(share => not is_flow(plant, share.unknown)),
    is_determined: not shares.any(share => is_flow(plant, share.unknown)),
  }
}

// Changes the checks to those that there would be without a weighing. If it was basic, the most
// precise weighing that was checked against it becomes basic in its place. Returns the equation
// that ties it to the basic weighings, or none if nothing checked it.
pub fn set_aside(edit checks: List<Check>, weighing: Size) -> Equation? {
  claim every check in checks { not check.equation.mentions(weighing) }
  claim if are_separate(old checks) { are_separate(checks) }
  claim checks.size == (old checks).size - if result is none { 0 } else { 1 }
  claim if result is some(tie) { tie.mentions(weighing) }
  claim every unknown: Int {
    if any_checks(checks, unknown) or (result is some(tie) and tie.mentions(unknown)) {
      any_checks(old checks, unknown)
    }
  }

  // With the tie, the checks that are left say just what they all said before.
  claim every values: Values {
    (all_pass(checks, values) and if result is some(tie) { tie.holds(values) })
      == all_pass(old checks, values)
  }

  spent = checks.remove(try checks.find_where(check => check.equation.has(weighing)))
  for edit check in checks { check.equation.eliminate(weighing, using: spent.equation) }
  spent.equation
}

// A redundant weighing is only in its own check, so any number of them can be set aside in one
// pass. Removes and returns the checks of those that are among these weighings.
pub fn set_aside_redundant(edit checks: List<Check>, weighings: [Size]) -> List<Check> {
  proved require are_separate(checks)
  claim are_separate(checks)
  claim every check in result { not any_checks(checks, check.weighing) }
  claim every unknown: Int {
    if any_checks(checks, unknown) { any_checks(old checks, unknown) }
  }

  claim every values: Values {
    (all_pass(checks, values) and all_pass(result, values)) == all_pass(old checks, values)
  }

  chosen = Set.of(weighings)
  spent = checks.filter(check => chosen.has(check.weighing))
  checks.retain(check => not chosen.has(check.weighing))
  spent
}

// Solves an equation for a flow that was free. If it has none, returns what it says of weighings.
fn Structure.learn(edit self, plant: Plant, equation: Equation) -> Equation? {
  proved require are_flows(plant, @solved_flows)
  claim are_flows(plant, @solved_flows) and identical(@checks, old @checks)
  claim if result is some(left) {
    has_no_flow(plant, left) and identical(@solved_flows, old @solved_flows)
  }

  // It keeps all that's said, and adds nothing.
  claim every values: Values {
    (all_hold(@solved_flows, values) and if result is some(left) { left.holds(values) })
      == (all_hold(old @solved_flows, values) and equation.holds(values))
  }

  claim every unknown: Int {
    if any_mentions(@solved_flows, unknown) or (result is some(left) and left.mentions(unknown)) {
      any_mentions(old @solved_flows, unknown) or equation.mentions(unknown)
    }
  }

  claim if result is not none {
    any unknown: Int {
      unknown < plant.weighings.size
        and (any_mentions(old @solved_flows, unknown) or equation.mentions(unknown))
    }
  }

  reduced = @reduce(equation)
  prove every values: Values {
    if every unknown: Int { not reduced.mentions(unknown) } { reduced.holds(values) }
  } by {
    holds_at_zero(reduced, values)
  }

  last = try reduced.last_unknown()
  if not is_flow(plant, last) { return reduced }

  for _, edit solved in @solved_flows { solved.eliminate(last, using: reduced) }
  @solved_flows[last] = reduced
  none
}

// Rewrites an equation so that its only flows are free ones.
fn Structure.reduce(self, take equation: Equation) -> Equation {
  claim every flow, _ in @solved_flows { not result.mentions(flow) }
  claim every values: Values {
    if all_hold(@solved_flows, values) { result.holds(values) == (old equation).holds(values) }
  }

  claim every unknown: Int {
    if result.mentions(unknown) {
      any_mentions(@solved_flows, unknown) or (old equation).mentions(unknown)
    }
  }

  unknowns = equation.unknowns()
  for at, unknown in unknowns {
    invariant every flow, _ in @solved_flows {
      if equation.mentions(flow) { unknowns[at..].has(flow) }
    }

    if @solved_flows.get(unknown) is some(solved) { equation.eliminate(unknown, using: solved) }
  }

  equation
}

// The same, for an equation that may have thousands of flows.
fn Structure.reduce_long(self, equation: Equation) -> Equation {
  claim every flow, _ in @solved_flows { not result.mentions(flow) }
  claim every values: Values {
    if all_hold(@solved_flows, values) { result.holds(values) == equation.holds(values) }
  }

  var draft = Draft(equation, first: wanted)
  unknowns = equation.unknowns()
  for at, unknown in unknowns {
    invariant every flow, _ in @solved_flows {
      if draft.mentions(flow) { unknowns[at..].has(flow) }
    }

    invariant every values: Values {
      if all_hold(@solved_flows, values) { (draft.sum(values) == 0) == equation.holds(values) }
    }

    if @solved_flows.get(unknown) is some(solved) { draft.eliminate(unknown, using: solved) }
  }

  draft.to_equation()
}

fn flow_unknown(plant: Plant, stream: Size, material: Size) -> Int {
  plant.weighings.size + stream * plant.material_count() + material
}

fn is_flow(plant: Plant, unknown: Int) -> Bool { unknown >= plant.weighings.size }

// What goes in, less what comes out, is 0.
fn balance(plant: Plant, machine: Size, material: Size) -> Equation {
  claim every values: Values {
    result.sum(values) == gain_in(plant, values, machine, material, plant.streams.size)
  }

  claim every unknown: Int {
    if result.mentions(unknown) { unknown >= plant.weighings.size }
  }

  var terms = List<(Int, Int)>()
  for index, stream in plant.streams {
    invariant every values: Values {
      sum_of_pairs(terms, values) == gain_in(plant, values, machine, material, index)
    }

    if stream.target == :machine(machine) { terms.push((flow_unknown(plant, index, material), 1)) }
    if stream.source == :machine(machine) { terms.push((flow_unknown(plant, index, material), -1)) }
  }

  Equation(terms)
}

// Says that an unknown is this part of this stream.
fn define(plant: Plant, unknown: Int, stream: Size, part: Part) -> Equation {
  claim every values: Values {
    result.sum(values) == flow_in(plant, values, stream, part) - values.of(unknown)
  }

  claim every other: Int {
    if result.mentions(other) { other == unknown or other >= plant.weighings.size }
  }

  var terms = terms_of(plant, stream, part)

  terms.push((unknown, -1))
  Equation(terms)
}

// Says that the wanted unknown is the sum of these flows.
fn define_sum(plant: Plant, flows: [FlowId]) -> Equation {
  claim every values: Values {
    result.sum(values) == sum_in(plant, values, flows) - values.of(wanted)
  }

  var terms = List<(Int, Int)>()
  for at, flow in flows {
    invariant every values: Values {
      sum_of_pairs(terms, values) == sum_in(plant, values, flows[..at])
    }

    terms.append(terms_of(plant, flow.stream, flow.part))
  }

  terms.push((wanted, -1))
  Equation(terms)
}

fn terms_of(plant: Plant, stream: Size, part: Part) -> List<(Int, Int)> {
  claim every values: Values {
    sum_of_pairs(result, values) == flow_in(plant, values, stream, part)
  }

  plant.materials_in(part).map(material => (flow_unknown(plant, stream, material), 1))
}
