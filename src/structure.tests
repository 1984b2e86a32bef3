import random
import ./samples { feed, loop_plant, overs, product, random_sample, returned, unders }

fn determined_streams(plant: Plant, part: Part) -> List<Int> {
  structure = Structure(plant)
  [feed, unders, overs, product, returned].filter(
    stream => structure.formula(plant, stream, part).is_determined
  )
}

test "what goes around a loop is undetermined until the loop is weighed" {
  ends = ["weigh feed total 100 +- 1", "weigh product total 60 +- 1"]
  expect determined_streams(loop_plant(ends), :total) == [feed, unders, product]
  expect determined_streams(loop_plant(ends + ["weigh return total 9 +- 1"]), :total).size == 5
  expect determined_streams(loop_plant([]), :total) == []
}

test "a total can be determined when its materials aren't, and the other way around" {
  plant = loop_plant([
    "materials paper pet",
    "weigh feed total 100 +- 1",
    "weigh unders total 40 +- 1",
    "weigh product pet 50 +- 1",
    "weigh return pet 5 +- 1",
  ])
  expect determined_streams(plant, :total) == [feed, unders, product]
  expect determined_streams(plant, :material(0)) == [product]
  expect determined_streams(plant, :material(1)) == [overs, product, returned]
}

test "the least precise weighing is the one that's checked against the others" {
  plant = loop_plant([
    "weigh feed total 100 +- 1",
    "weigh unders total 40 +- 5",
    "weigh product total 60 +- 2",
  ])
  expect Structure(plant).checks.map(check => check.weighing) == [1]
}

// The plain model: a flow is determined if weighing it too wouldn't add to the rank of the matrix
// of balances and weighings. These matrices are small enough for floats to find their rank.
fn rank(take rows: List<List<F64>>) -> Int {
  var rank = 0
  while rows.pop() is some(row) {
    pivot = row.find_max_by(entry => entry.abs()) else panic("a plant has a stream")
    if row[pivot].abs() < 1e-9 { continue }
    rank += 1
    for edit other in rows {
      factor = other[pivot] / row[pivot]
      for column, entry in row { other[column] -= factor * entry }
    }
  }

  rank
}

fn row_of(plant: Plant, entry: fn(Int, Int) -> F64) -> List<F64> {
  width = max(plant.materials.size, 1)
  List.filled_by(plant.streams.size * width, column => entry(column / width, column % width))
}

fn one_if(condition: Bool) -> F64 {
  if condition { 1.0 } else { 0.0 }
}

fn weighing_row(plant: Plant, weighed: Int, part: Part) -> List<F64> {
  row_of(plant, (stream, material) => {
    one_if(stream == weighed and (part == :total or part == :material(material)))
  })
}

fn balance_rows(plant: Plant) -> List<List<F64>> {
  var rows = List<List<F64>>()
  for machine in 0..plant.machines.size {
    for balanced in 0..max(plant.materials.size, 1) {
      rows.push(row_of(plant, (index, material) => {
        stream = plant.streams[index]
        one_if(material == balanced) * (
          one_if(stream.target == :machine(machine)) - one_if(stream.source == :machine(machine))
        )
      }))
    }
  }

  rows
}

test "determined flows and checks match the ranks of the plain model" (seed: Int) {
  plant = random_sample(seed).plant
  structure = Structure(plant)
  balances = balance_rows(plant)
  known = balances + plant.weighings.map(each => weighing_row(plant, each.stream, each.part))
  known_rank = rank(known)
  expect structure.checks.size == plant.weighings.size - (known_rank - rank(balances))

  for stream in 0..plant.streams.size {
    for part in plant.parts() {
      adds_nothing = rank(known + [weighing_row(plant, stream, part)]) == known_rank
      expect structure.formula(plant, stream, part).is_determined == adds_nothing
    }
  }
}

test "a long sum has the same formula as a short one" (seed: Int) {
  plant = random_sample(seed).plant
  structure = Structure(plant)
  for part in plant.parts() {
    flows = List.filled_by(min(plant.streams.size, 3), stream => FlowId { stream, part })
    once = structure.formula_of_sum(plant, flows)
    expect structure.formula_of_sum(plant, flows.flat_map(flow => List.filled(64, flow)))
      == Formula {
        ..once,
        shares: once.shares.map(share => Share { ..share, factor: 64.0 * share.factor }),
      }
  }
}

test "dropping any weighings leaves the structure of a plant that never had them" (seed: Int) {
  plant = random_sample(seed).plant
  var rng = random.stream(seed, 1), kept = List<Size>(), dropped = List<Size>()
  for index in 0..plant.weighings.size {
    if rng.chance(0.6) { kept.push(index) } else { dropped.push(index) }
  }

  rng.shuffle(edit dropped)
  rest = Plant { ..plant, weighings: kept.map(index => plant.weighings[index]) }
  (found, expected) = (Structure(plant).without(plant, dropped), Structure(rest))
  expect found.checks.map(check => (check.weighing, check.equation.solve_for(check.weighing)))
    == expected.checks.map(check => {
      (kept[check.weighing], renumbered(check.equation.solve_for(check.weighing), kept))
    })

  for stream in 0..plant.streams.size {
    for part in plant.parts() {
      formula = expected.formula(rest, stream, part)
      expect found.formula(plant, stream, part)
        == Formula { ..formula, shares: renumbered(formula.shares, kept) }
    }
  }
}

fn renumbered(shares: [Share], numbers: [Size]) -> List<Share> {
  shares.map(share => Share { ..share, unknown: numbers[share.unknown] })
}
