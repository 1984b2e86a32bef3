// An equation that's partway through a long run of eliminations. Each only touches the unknowns of
// the other equation, where `Equation.eliminate` would rewrite every term.
part of equation

// It has a tally for each unknown from `first` on.
pub type Draft { first: Int, tallies: List<Tally> = [] }

// An unknown's coefficient, which may be zero. It's in two parts, so that the usual small numbers
// can be added without allocating.
type Tally { small: Int = 0, large: Integer = Integer.from_int(0) }

fn Tally.coefficient(self) -> Integer { @large.add_int(@small) }

fn Tally.add_product(edit self, a: Integer, b: Integer) {
  if small_product(a, b) is some(product) and @small.checked_add(product) is some(sum) {
    @small = sum
  } else {
    @large = @large.add(a.mul(b))
  }
}

fn small_product(a: Integer, b: Integer) -> Int? { (try a.to_int()).checked_mul(try b.to_int()) }

// Neither this equation nor those that it's combined with may have an unknown below `first`.
pub fn Draft.new(equation: Equation, first: Int) -> Draft {
  var draft = Draft { first }
  draft.add(equation, Integer.from_int(1))
  draft
}

// Removes an unknown, if it's here, by combining this equation with another that has it.
pub fn Draft.eliminate(edit self, unknown: Int, using: Equation) {
  own = @tallies.get(unknown - @first)?.coefficient() else return
  pivot = using.coefficient(unknown)
  if pivot.to_int() is some(sign) and sign is 1 | -1 {
    // Nearly every pivot is one of these, and they need no division.
    @add(using, own.mul_int(-sign))
    return
  }

  division = own.div_rem_truncated(pivot) else panic("no term is zero")
  if division.remainder.is_zero() {
    @add(using, division.quotient.neg())
  } else {
    @multiply(pivot)
    @add(using, own.neg())
  }
}

fn Draft.add(edit self, equation: Equation, weight: Integer) {
  for term in equation.terms { @add_term(term, weight) }
}

fn Draft.add_term(edit self, term: Term, weight: Integer) {
  at = term.unknown - @first
  while @tallies.size <= at { @tallies.push(Tally {}) }
  @tallies[at].add_product(term.coefficient, weight)
}

fn Draft.multiply(edit self, factor: Integer) {
  so_far = @to_equation()
  @tallies.clear()
  @add(so_far, factor)
}

pub fn Draft.to_equation(self) -> Equation {
  var terms = List<Term>()
  for at, tally in @tallies {
    coefficient = tally.coefficient()
    if not coefficient.is_zero() { terms.push(Term { unknown: @first + at, coefficient }) }
  }

  Equation { terms }
}
