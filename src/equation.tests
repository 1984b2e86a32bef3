expect Equation([(2, 1), (0, 3), (2, -1), (1, 4), (0, 1)]) == Equation([(0, 4), (1, 4)])
expect Equation([(5, 1), (5, -1)]).last_unknown() is none

expect Equation([(0, 1), (1, -4), (2, 2)]).solve_for(1)
  == [Share { unknown: 0, factor: 0.25 }, Share { unknown: 2, factor: 0.5 }]

test "elimination leaves the smallest whole coefficients" {
  var equation = Equation([(0, 2), (1, 4)])
  equation.eliminate(0, using: Equation([(0, 3), (2, 9)]))
  expect equation == Equation([(1, 2), (2, -3)])
}

test "a difference that floats would lose is kept" {
  large = 1 << 60
  var equation = Equation([(0, large), (1, large + 1)])
  equation.eliminate(0, using: Equation([(0, large - 1), (1, large)]))
  expect equation.unknowns() == [1]
}

// Makes an equation that holds for these values. It has one more unknown, whose value is 1.
fn equation_through(values: [i8; 4], coefficients: [i8; 4]) -> Equation {
  var pairs = List<(Int, Int)>()
  for unknown, value in values {
    coefficient = Int(coefficients[unknown])
    pairs.extend([(unknown, coefficient), (4, -coefficient * value)])
  }

  Equation(pairs)
}

test "elimination removes the unknown, and keeps a solution of both equations" (
  values: [i8; 4],
  first: [i8; 4],
  second: [i8; 4],
) {
  unknown = each(0..4)
  if second[unknown] == 0 { return }
  var equation = equation_through(values, first)
  equation.eliminate(unknown, using: equation_through(values, second))
  expect not equation.has(unknown)
  expect equation.unknowns().is_sorted()

  var sum = Integer.from_int(0)
  for term in equation.terms {
    expect not term.coefficient.is_zero()
    sum = sum.add(
      term.coefficient.mul_int(if term.unknown == 4 { 1 } else { values[term.unknown] })
    )
  }

  expect sum.is_zero()
}

// The larger scales overflow an Int, in a sum and in a product.
test "a draft's eliminations come to the same as an equation's" (rows: [[i8; 5]; 4]) {
  scale = each(1, 1 << 28, 1 << 55)
  pairs = rows.map(row => List.filled_by(5, unknown => (Int(unknown), scale * row[unknown])))
  var plain = Equation(pairs[0] + [(-1, 1)])
  var draft = Draft(plain, first: -1)
  for unknown in 1..4 {
    other = Equation(pairs[unknown])
    if not other.has(unknown) { continue }
    plain.eliminate(unknown, using: other)
    draft.eliminate(unknown, using: other)
  }

  expect draft.to_equation().solve_for(-1) == plain.solve_for(-1)
}
