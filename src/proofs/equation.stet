part of equation

// A sum only depends on the unknowns that it mentions.
pub proof fn holds_at_zero(equation: Equation, values: Values) {
  require every unknown: Int {
    if equation.mentions(unknown) { values.of(unknown) == 0 }
  }

  claim equation.holds(values)
}

pub proof fn sum_is_linear(
  equation: Equation,
  values: Values,
  factor: Int,
  unknown: Int,
  amount: Int,
) {
  claim equation.sum(:plus(:times(values, factor), unknown, amount))
    == factor * equation.sum(values) + amount * equation.sum(only(unknown))
  claim (equation.sum(only(unknown)) != 0) == equation.mentions(unknown)

  total_is_linear(equation.terms, values, factor, unknown, amount)
}

proof fn total_is_linear(terms: [Term], values: Values, factor: Int, unknown: Int, amount: Int) {
  claim total(terms, :plus(:times(values, factor), unknown, amount))
    == factor * total(terms, values) + amount * total(terms, only(unknown))

  if terms.size > 0 {
    last = terms.size - 1
    total_is_linear(terms[..last], values, factor, unknown, amount)
  }
}

// Just one unknown is 1, so a sum picks out its coefficient.
proof fn picks_coefficient(terms: [Term], unknown: Int) {
  require are_tidy(terms)
  claim (total(terms, only(unknown)) != 0) == mentions(terms, unknown)
  claim every term in terms {
    if term.unknown == unknown { total(terms, only(unknown)) == term.coefficient.value() }
  }

  if terms.size > 0 { picks_coefficient(terms[..terms.size - 1], unknown) }
}

proof fn total_of_multiples(terms: [Term], multiples: [Term], factor: Int, values: Values) {
  require are_multiples(terms, multiples, factor)
  claim total(multiples, values) == factor * total(terms, values)

  if terms.size > 0 {
    last = terms.size - 1
    total_of_multiples(terms[..last], multiples[..last], factor, values)
  }
}

spec fn are_multiples(terms: [Term], multiples: [Term], factor: Int) -> Bool {
  terms.size == multiples.size and every i, term in terms {
    multiples[i].unknown == term.unknown
      and multiples[i].coefficient.value() == factor * term.coefficient.value()
  }
}

spec fn is_weighted_sum(sum: [Term], a: [Term], a_weight: Int, b: [Term], b_weight: Int) -> Bool {
  opaque
  every values: Values {
    total(sum, values) == a_weight * total(a, values) + b_weight * total(b, values)
  }
}

// The sum takes the next term of `a`, which may be either of its two lists.
proof fn takes_one(
  sum: [Term],
  term: Term,
  a: [Term],
  at: Int,
  a_weight: Int,
  b: [Term],
  b_weight: Int,
) {
  require 0 <= at < a.size, term.unknown == a[at].unknown
  require term.coefficient.value() == a[at].coefficient.value() * a_weight
  require is_weighted_sum(sum, a[..at], a_weight, b, b_weight)
    or is_weighted_sum(sum, b, b_weight, a[..at], a_weight)
  claim is_weighted_sum(sum + [term], a[..at + 1], a_weight, b, b_weight)
  claim is_weighted_sum(sum + [term], b, b_weight, a[..at + 1], a_weight)
}

proof fn takes_both(
  sum: [Term],
  term: Term,
  a: [Term],
  in_a: Int,
  a_weight: Int,
  b: [Term],
  in_b: Int,
  b_weight: Int,
) {
  require 0 <= in_a < a.size, 0 <= in_b < b.size, term.unknown == a[in_a].unknown == b[in_b].unknown
  require term.coefficient.value()
    == a[in_a].coefficient.value() * a_weight + b[in_b].coefficient.value() * b_weight
  require is_weighted_sum(sum, a[..in_a], a_weight, b[..in_b], b_weight)
  claim is_weighted_sum(sum + [term], a[..in_a + 1], a_weight, b[..in_b + 1], b_weight)
  claim if term.coefficient.value() == 0 {
    is_weighted_sum(sum, a[..in_a + 1], a_weight, b[..in_b + 1], b_weight)
  }
}

proof fn mentions_by_sum(equation: Equation) {
  claim every unknown: Int {
    (equation.sum(only(unknown)) != 0) == equation.mentions(unknown)
  }
}

proof fn picks_tally(tallies: [Tally], first: Int, unknown: Int) {
  claim sum_of_tallies(tallies, first, only(unknown))
    == if 0 <= unknown - first < tallies.size { tallies[unknown - first].value() } else { 0 }

  if tallies.size > 0 { picks_tally(tallies[..tallies.size - 1], first, unknown) }
}

proof fn one_tally_grows(
  before: [Tally],
  after: [Tally],
  first: Int,
  at: Int,
  gain: Int,
  values: Values,
) {
  require 0 <= at < before.size == after.size, after[at].value() == before[at].value() + gain
  require every other, tally in before { other == at or after[other] == tally }
  claim sum_of_tallies(after, first, values)
    == sum_of_tallies(before, first, values) + gain * values.of(first + at)

  last = before.size - 1
  if at < last {
    one_tally_grows(before[..last], after[..last], first, at, gain, values)
  }
}
