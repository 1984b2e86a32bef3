// An equation that's partway through a long run of eliminations. Each only touches the unknowns of
// the other equation, where `Equation.eliminate` would rewrite every term.
part of equation

// It has a tally for each unknown from `first` on.
pub type Draft { first: Int, tallies: List<Tally> = [] }

// An unknown's coefficient, which may be zero. It's in two parts, so that the usual small numbers
// can be added without allocating.
type Tally { small: Int = 0, large: Integer = Integer.from_int(0) }

spec fn Tally.value(self) -> Int { @small + @large.value() }

pub spec fn Draft.sum(self, values: Values) -> Int { sum_of_tallies(@tallies, @first, values) }

pub spec fn Draft.mentions(self, unknown: Int) -> Bool { @sum(only(unknown)) != 0 }

spec fn sum_of_tallies(tallies: [Tally], first: Int, values: Values) -> Int {
  last = tallies.last() else return 0
  at = tallies.size - 1
  sum_of_tallies(tallies[..at], first, values) + last.value() * values.of(first + at)
}

fn Tally.coefficient(self) -> Integer { @large.add_int(@small) }

fn Tally.add_product(edit self, a: Integer, b: Integer) {
  claim @value() == (old self).value() + a.value() * b.value()

  if small_product(a, b) is some(product) and @small.checked_add(product) is some(sum) {
    @small = sum
  } else {
    @large = @large.add(a.mul(b))
  }
}

fn small_product(a: Integer, b: Integer) -> Int? { (try a.to_int()).checked_mul(try b.to_int()) }

// Neither this equation nor those that it's combined with may have an unknown below `first`.
pub fn Draft.new(equation: Equation, first: Int) -> Draft {
  claim every values: Values { result.sum(values) == equation.sum(values) }
  claim every unknown: Int { result.mentions(unknown) == equation.mentions(unknown) }

  var draft = Draft { first }
  draft.add(equation, Integer.from_int(1))
  draft
}

// Removes an unknown, if it's here, by combining this equation with another that has it.
pub fn Draft.eliminate(edit self, unknown: Int, using: Equation) {
  claim every values: Values {
    if using.holds(values) { (@sum(values) == 0) == ((old self).sum(values) == 0) }
  }

  claim not @mentions(unknown)
  claim every other: Int {
    if not using.mentions(other) { @mentions(other) == (old self).mentions(other) }
  }

  proof picks_tally(@tallies, @first, unknown)
  proof picks_coefficient(using.terms, unknown)
  proof mentions_by_sum(using)
  own = @tallies.get(unknown - @first)?.coefficient() else return
  pivot = using.coefficient(unknown)
  if pivot.to_int() is some(sign) and sign is 1 | -1 {
    // Nearly every pivot is one of these, and they need no division.
    @add(using, own.mul_int(-sign))
    return
  }

  division = own.div_rem_truncated(pivot) else panic("no term is zero")
  if division.remainder.is_zero() {
    @add(using, division.quotient.neg())
  } else {
    @multiply(pivot)
    @add(using, own.neg())
  }
}

fn Draft.add(edit self, equation: Equation, weight: Integer) {
  claim every values: Values {
    @sum(values) == (old self).sum(values) + weight.value() * equation.sum(values)
  }

  for at, term in equation.terms {
    invariant every values: Values {
      @sum(values) == (old self).sum(values) + weight.value() * total(equation.terms[..at], values)
    }

    @add_term(term, weight)
  }
}

fn Draft.add_term(edit self, term: Term, weight: Integer) {
  claim every values: Values {
    @sum(values)
      == (old self).sum(values)
        + weight.value() * (term.coefficient.value() * values.of(term.unknown))
  }

  at = term.unknown - @first
  while @tallies.size <= at { @tallies.push(Tally {}) }

  spec before = self
  @tallies[at].add_product(term.coefficient, weight)
  prove every values: Values {
    @sum(values)
      == before.sum(values) + weight.value() * (term.coefficient.value() * values.of(term.unknown))
  } by {
    one_tally_grows(
      before.tallies,
      @tallies,
      @first,
      at,
      term.coefficient.value() * weight.value(),
      values,
    )
  }
}

fn Draft.multiply(edit self, factor: Integer) {
  claim every values: Values { @sum(values) == factor.value() * (old self).sum(values) }

  so_far = @to_equation()
  @tallies.clear()
  @add(so_far, factor)
}

pub fn Draft.to_equation(self) -> Equation {
  claim every values: Values { result.sum(values) == @sum(values) }
  claim every unknown: Int { result.mentions(unknown) == @mentions(unknown) }

  var terms = List<Term>()
  for at, tally in @tallies {
    invariant are_tidy(terms), every term in terms { term.unknown < @first + at }
    invariant every values: Values {
      total(terms, values) == sum_of_tallies(@tallies[..at], @first, values)
    }

    coefficient = tally.coefficient()
    if not coefficient.is_zero() { terms.push(Term { unknown: @first + at, coefficient }) }
  }

  Equation { terms }
}
