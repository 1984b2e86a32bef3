// Linear equations with whole coefficients of any size. Nothing here rounds, so a coefficient that
// should cancel is gone, and no tolerance has to decide whether it's zero.
import big { Integer }

type Term { unknown: Int, coefficient: Integer }

// Says that the sum of the terms is 0. They're in the order of their unknowns, and none is zero.
pub type Equation { terms: List<Term> }

// A multiple of an unknown, as one term of a sum in floats.
pub data Share { unknown: Int, factor: F64 }

// Takes (unknown, coefficient) pairs in any order, and adds up those for the same unknown.
pub fn Equation.new(pairs: [(Int, Int)]) -> Equation {
  var sums = Map<Int, Int>()
  for (unknown, coefficient) in pairs.sorted() { sums.get_or_insert(unknown, 0) += coefficient }
  sums.retain((_, sum) => sum != 0)
  Equation {
    terms: sums.map((unknown, sum) => Term { unknown, coefficient: Integer.from_int(sum) }),
  }
}

pub fn Equation.unknowns(self) -> List<Int> { @terms.map(term => term.unknown) }

pub fn Equation.last_unknown(self) -> Int? { @terms.last()?.unknown }

pub fn Equation.has(self, unknown: Int) -> Bool { @find(unknown) is not none }

fn Equation.find(self, unknown: Int) -> Size? {
  at = @terms.partition_point(term => term.unknown < unknown)
  if at < @terms.size and @terms[at].unknown == unknown { at } else { none }
}

fn Equation.coefficient(self, unknown: Int) -> read Integer {
  @terms[@find(unknown) else panic("the equation has the unknown")].coefficient
}

// Removes an unknown, if it's here, by combining this equation with another that has it.
pub fn Equation.eliminate(edit self, unknown: Int, using: Equation) {
  if not @has(unknown) { return }
  var terms =
    weighted_sum(@terms, using.coefficient(unknown), using.terms, @coefficient(unknown).neg())
  divide_by_common_factor(edit terms)
  @terms = terms
}

fn weighted_sum(a: [Term], a_weight: Integer, b: [Term], b_weight: Integer) -> List<Term> {
  var sum = List<Term>(), in_a = 0, in_b = 0
  while in_a < a.size or in_b < b.size {
    if in_b == b.size or (in_a < a.size and a[in_a].unknown < b[in_b].unknown) {
      sum.push(Term { unknown: a[in_a].unknown, coefficient: a[in_a].coefficient.mul(a_weight) })
      in_a += 1
    } else if in_a == a.size or b[in_b].unknown < a[in_a].unknown {
      sum.push(Term { unknown: b[in_b].unknown, coefficient: b[in_b].coefficient.mul(b_weight) })
      in_b += 1
    } else {
      coefficient = a[in_a].coefficient.mul(a_weight).add(b[in_b].coefficient.mul(b_weight))
      if not coefficient.is_zero() { sum.push(Term { unknown: a[in_a].unknown, coefficient }) }
      in_a += 1
      in_b += 1
    }
  }

  sum
}

// Without this, the coefficients could double in length with each elimination.
fn divide_by_common_factor(edit terms: [Term]) {
  var common = big.Nat.zero()
  for term in terms {
    common = common.gcd(term.coefficient.magnitude)
    if common.to_u64() == 1 { return }
  }

  divisor = common.to_integer()
  for edit term in terms {
    division = term.coefficient.div_rem_truncated(divisor) else panic("no term is zero")
    term.coefficient = division.quotient
  }
}

// Returns an unknown as a sum of the others. A factor that's too large for a float is infinite.
pub fn Equation.solve_for(self, unknown: Int) -> List<Share> {
  divisor = @coefficient(unknown).neg()
  var shares = List<Share>()
  for term in @terms {
    if term.unknown == unknown { continue }
    factor = term.coefficient.divide_to_float(divisor) else F64.infinity()
    shares.push(Share { unknown: term.unknown, factor })
  }

  shares
}
