import random

test "a small system has its known solution" {
  factor = Symmetric { rows: [[4.0], [2.0, 10.0]] }.factor() else panic("it's positive definite")
  expect factor.rows == [[2.0], [1.0, 3.0]]
  expect factor.solve([2.0, -8.0]) == [1.0, -1.0]
  expect factor.inverse_form([2.0, -8.0]) == 10.0
}

test "a matrix that isn't positive definite has no factor" {
  corner = each(1.0, 0.5, F64.nan(), F64.infinity())
  expect Symmetric { rows: [[1.0], [1.0, corner]] }.factor() is none
}

test "a solution gives the right side back" (seed: Int) {
  var rng = random.new(seed)
  size = rng.below(12)
  var vectors: List<List<Entry>> = List.filled_by(size, index => [Entry { index, value: 1.0 }])
  for _ in 0..rng.below(12) {
    dense = List.filled_by(size, index => Entry { index, value: rng.normal() })
    vectors.push(dense.filter(_ => rng.chance(0.5)))
  }

  var matrix = Symmetric.zero(size)
  for vector in vectors { matrix.add_outer_product(vector) }
  expect matrix.trace().is_near(vectors.sum(v => v.sum(entry => entry.value * entry.value)), 1e-9)

  factor = matrix.factor() else panic("it's the identity and more")
  right = List.filled_by(size, _ => if rng.chance(0.5) { 0.0 } else { rng.normal() })
  solution = factor.solve(right)
  var product = List.filled(size, 0.0)
  for vector in vectors {
    along = vector.sum(entry => entry.value * solution[entry.index])
    for entry in vector { product[entry.index] += entry.value * along }
  }

  for index in 0..size { expect product[index].is_near(right[index], 1e-9) }
  expect factor.inverse_form(right).is_near(math.dot(right, solution), 1e-9)
}
