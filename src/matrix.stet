// Solves symmetric, positive definite systems of equations by Cholesky's method.
import math

// One nonzero entry of a sparse vector.
pub data Entry { index: Size, value: F64 }

// Row i has only the i + 1 entries up to the diagonal.
type Triangle = List<List<F64>>

pub type Symmetric { rows: Triangle }

pub fn Symmetric.zero(size: Size) -> Symmetric {
  Symmetric { rows: List.filled_by(size, row => List.filled(row + 1, 0.0)) }
}

// Adds v vᵀ. The entries have to be in order.
pub fn Symmetric.add_outer_product(edit self, vector: [Entry]) {
  for position, entry in vector {
    edit row = @rows[entry.index]
    for other in vector[..position + 1] { row[other.index] += entry.value * other.value }
  }
}

pub fn Symmetric.trace(self) -> F64 { @rows.sum(row => row[row.size - 1]) }

// The lower triangular L for which a matrix is L Lᵀ.
pub type Cholesky { rows: Triangle }

// Returns none if the matrix isn't positive definite, or rounding has made it seem so.
pub fn Symmetric.factor(take self) -> Cholesky? {
  var factor = Cholesky { rows: [] }
  for original in take @rows {
    var row = original
    diagonal = row.size - 1
    factor.solve_lower(edit row[..diagonal])
    pivot = row[diagonal] - squared_length(row[..diagonal])
    if not (pivot > 0.0 and pivot.is_finite()) { return none }
    row[diagonal] = pivot.sqrt()
    factor.rows.push(row)
  }

  factor
}

// Returns the x for which L Lᵀ x is the vector.
pub fn Cholesky.solve(self, take vector: List<F64>) -> List<F64> {
  @solve_lower(edit vector)
  for index, row in reverse @rows {
    solved = vector[index] / row[index]
    vector[index] = solved
    for earlier in 0..index { vector[earlier] -= row[earlier] * solved }
  }

  vector
}

// Returns vᵀ (L Lᵀ)⁻¹ v. It's worked out as a sum of squares, so rounding can't make it negative.
pub fn Cholesky.inverse_form(self, take vector: List<F64>) -> F64 {
  @solve_lower(edit vector)
  squared_length(vector)
}

// Replaces v with L⁻¹ v.
pub fn Cholesky.solve_lower(self, edit vector: [F64]) {
  require vector.size == @rows.size

  // Zeros at the start stay zeros, and most vectors here have many.
  start = vector.find_where(entry => entry != 0.0) else return
  for index in start..vector.size {
    row = @rows[index]
    vector[index] = (vector[index] - math.dot(row[start..index], vector[start..index])) / row[index]
  }
}

fn squared_length(vector: [F64]) -> F64 { math.dot(vector, vector) }
