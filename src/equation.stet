// Linear equations with whole coefficients of any size. Nothing here rounds, so a coefficient that
// should cancel is gone, and no tolerance has to decide whether it's zero.
import big { Integer }

part draft, proofs/equation

type Term { unknown: Int, coefficient: Integer }

// Says that the sum of the terms is 0.
pub type Equation { terms: List<Term> }
  claim are_tidy(@terms)

// The terms are in the order of their unknowns, and none is zero.
spec fn are_tidy(terms: [Term]) -> Bool {
  every i, term in terms {
    term.coefficient.value() != 0 and every j in 0..i { terms[j].unknown < term.unknown }
  }
}

// A whole number for each unknown. Any choice of them can be built up from `zero` by `plus`.
pub spec type Values = zero | plus(Values, unknown: Int, amount: Int) | times(Values, factor: Int)

pub spec fn Values.of(self, wanted: Int) -> Int {
  match self {
    :zero => 0
    :plus(rest, unknown, amount) => rest.of(wanted) + if unknown == wanted { amount } else { 0 }
    :times(rest, factor) => factor * rest.of(wanted)
  }
}

pub spec fn only(unknown: Int) -> Values { :plus(:zero, unknown, 1) }

spec fn total(terms: [Term], values: Values) -> Int {
  terms.sum(term => term.coefficient.value() * values.of(term.unknown))
}

spec fn mentions(terms: [Term], unknown: Int) -> Bool {
  any term in terms { term.unknown == unknown }
}

pub spec fn Equation.sum(self, values: Values) -> Int { total(@terms, values) }

pub spec fn Equation.holds(self, values: Values) -> Bool { @sum(values) == 0 }

pub spec fn Equation.mentions(self, unknown: Int) -> Bool { mentions(@terms, unknown) }

pub spec fn sum_of_pairs(pairs: [(Int, Int)], values: Values) -> Int {
  pairs.sum(pair => pair.1 * values.of(pair.0))
}

// A multiple of an unknown, as one term of a sum in floats.
pub data Share { unknown: Int, factor: F64 }

// Takes (unknown, coefficient) pairs in any order, and adds up those for the same unknown.
pub fn Equation.new(pairs: [(Int, Int)]) -> Equation {
  claim every values: Values { result.sum(values) == sum_of_pairs(pairs, values) }
  claim every unknown: Int {
    if result.mentions(unknown) { pairs.any(pair => pair.0 == unknown) }
  }

  sorted = pairs.sorted_by(pair => pair.0)
  var terms = List<Term>()
  for at, (unknown, amount) in sorted {
    invariant every term in terms {
      every later in at..sorted.size { term.unknown <= sorted[later].0 }
    }

    invariant every values: Values { total(terms, values) == sum_of_pairs(sorted[..at], values) }

    var coefficient = Integer.from_int(amount)
    if terms.last() is some(last) and last.unknown == unknown {
      coefficient = coefficient.add(last.coefficient)
      _ = terms.pop()
    }

    if not coefficient.is_zero() { terms.push(Term { unknown, coefficient }) }
  }

  Equation { terms }
}

pub fn Equation.unknowns(self) -> List<Int> {
  claim every unknown: Int { result.has(unknown) == @mentions(unknown) }

  @terms.map(term => term.unknown)
}

pub fn Equation.last_unknown(self) -> Int? {
  claim if result is some(last) { @mentions(last) }
  claim every unknown: Int {
    if @mentions(unknown) { result is some(last) and unknown <= last }
  }

  @terms.last()?.unknown
}

pub fn Equation.has(self, unknown: Int) -> Bool {
  claim result == @mentions(unknown)

  @find(unknown) is not none
}

fn Equation.find(self, unknown: Int) -> Size? {
  claim if result is some(at) { at < @terms.size and @terms[at].unknown == unknown }
  claim (result is not none) == @mentions(unknown)

  at = @terms.partition_point(term => term.unknown < unknown)
  if at < @terms.size and @terms[at].unknown == unknown { at } else { none }
}

fn Equation.coefficient(self, unknown: Int) -> read Integer {
  claim any term in @terms {
    term.unknown == unknown and term.coefficient.value() == result.value()
  }

  // It's usually the last, and a search of a long equation misses the cache.
  if @terms.last() is some(last) and last.unknown == unknown { return last.coefficient }
  @terms[@find(unknown) else panic("the equation has the unknown")].coefficient
}

// Removes an unknown, if it's here, by combining this equation with another that has it.
pub fn Equation.eliminate(edit self, unknown: Int, using: Equation) {
  // Where the other equation holds, this one neither gains a solution nor loses one.
  claim every values: Values {
    if using.holds(values) { @holds(values) == (old self).holds(values) }
  }

  claim not @mentions(unknown)
  claim every other: Int {
    if not using.mentions(other) { @mentions(other) == (old self).mentions(other) }
  }

  if not @has(unknown) { return }
  var terms =
    weighted_sum(@terms, using.coefficient(unknown), using.terms, @coefficient(unknown).neg())
  prove not mentions(terms, unknown) by {
    picks_coefficient(@terms, unknown)
    picks_coefficient(using.terms, unknown)
  }

  prove every other: Int {
    if not using.mentions(other) { mentions(terms, other) == @mentions(other) }
  } by {
    picks_coefficient(terms, other)
    picks_coefficient(@terms, other)
    picks_coefficient(using.terms, other)
  }

  divide_by_common_factor(edit terms)
  @terms = terms
}

fn weighted_sum(a: [Term], a_weight: Integer, b: [Term], b_weight: Integer) -> List<Term> {
  proved require are_tidy(a), are_tidy(b), a_weight.value() != 0, b_weight.value() != 0
  claim are_tidy(result)
  claim every values: Values {
    total(result, values)
      == a_weight.value() * total(a, values) + b_weight.value() * total(b, values)
  }

  var sum = List<Term>(), in_a = 0, in_b = 0
  while in_a < a.size or in_b < b.size {
    invariant 0 <= in_a <= a.size, 0 <= in_b <= b.size
    invariant every term in sum {
      (in_a == a.size or term.unknown < a[in_a].unknown)
        and (in_b == b.size or term.unknown < b[in_b].unknown)
    }

    spec before = sum
    if in_b == b.size or (in_a < a.size and a[in_a].unknown < b[in_b].unknown) {
      sum.push(Term { unknown: a[in_a].unknown, coefficient: a[in_a].coefficient.mul(a_weight) })
      proof takes_one(
        before,
        sum[before.size],
        a,
        in_a,
        a_weight.value(),
        b[..in_b],
        b_weight.value(),
      )
      in_a += 1
    } else if in_a == a.size or b[in_b].unknown < a[in_a].unknown {
      sum.push(Term { unknown: b[in_b].unknown, coefficient: b[in_b].coefficient.mul(b_weight) })
      proof takes_one(
        before,
        sum[before.size],
        b,
        in_b,
        b_weight.value(),
        a[..in_a],
        a_weight.value(),
      )
      in_b += 1
    } else {
      coefficient = a[in_a].coefficient.mul(a_weight).add(b[in_b].coefficient.mul(b_weight))
      proof takes_both(
        sum,
        Term { unknown: a[in_a].unknown, coefficient },
        a,
        in_a,
        a_weight.value(),
        b,
        in_b,
        b_weight.value(),
      )
      if not coefficient.is_zero() { sum.push(Term { unknown: a[in_a].unknown, coefficient }) }
      in_a += 1
      in_b += 1
    }
  }

  sum
}

// Without this, the coefficients could double in length with each elimination.
fn divide_by_common_factor(edit terms: [Term]) {
  proved require are_tidy(terms)
  claim are_tidy(terms)
  claim every unknown: Int { mentions(terms, unknown) == mentions(old terms, unknown) }
  claim every values: Values {
    (total(terms, values) == 0) == (total(old terms, values) == 0)
  }

  var common = big.Nat.zero()
  for term in terms {
    common = common.gcd(term.coefficient.magnitude)
    if common.to_u64() == 1 { return }
  }

  divisor = common.to_integer()
  for at, edit term in terms {
    invariant every i in 0..at {
      terms[i].unknown == (old terms)[i].unknown
        and terms[i].coefficient.value() * divisor.value() == (old terms)[i].coefficient.value()
    }

    division = term.coefficient.div_rem_truncated(divisor) else panic("no term is zero")
    if not division.remainder.is_zero() { panic("a common factor divides every term") }
    term.coefficient = division.quotient
  }

  prove every values: Values {
    total(old terms, values) == divisor.value() * total(terms, values)
  } by {
    total_of_multiples(terms, old terms, divisor.value(), values)
  }
}

// Returns an unknown as a sum of the others. A factor that's too large for a float is infinite.
pub fn Equation.solve_for(self, unknown: Int) -> List<Share> {
  claim every share in result { share.unknown != unknown and @mentions(share.unknown) }
  claim every other: Int {
    if other != unknown and @mentions(other) { result.any(share => share.unknown == other) }
  }

  divisor = @coefficient(unknown).neg()
  var shares = List<Share>()
  for term in @terms {
    if term.unknown == unknown { continue }
    factor = term.coefficient.divide_to_float(divisor) else F64.infinity()
    shares.push(Share { unknown: term.unknown, factor })
  }

  shares
}
