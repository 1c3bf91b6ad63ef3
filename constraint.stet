// Boils a sum down to what it says of a few figures, so that a search over those needn't visit the
// rest again.

import ./fraction { Fraction }
import ./interval { Interval }
import ./number { Number, Values, is_whole, plus }
import ./ranges { Ranges }
import ./sum { Term, subtotal }

// Says that the terms add up to some value in `total`.
pub data Constraint { terms: List<Term>, total: Interval }

pub spec fn Constraint.holds(self, values: Values) -> Bool { sum.comes_to(@terms, @total, values) }

// Returns what a sum says of those `kept` figures that aren't settled, given the others' ranges.
pub fn Constraint.new(terms: [Term], kept: Set<Size>, ranges: Ranges) -> Constraint {
  claim every values: Values {
    if ranges.allows(values) and sum.adds_up(terms, values) { result.holds(values) }
  }

  (found, others) = parted(terms, kept, ranges)
  total = Interval.point(Fraction.of(0)).sub(sum.range_of(others, ranges))

  if not found.all(term => ranges.is_whole(term.figure)) {
    return Constraint { terms: found, total }
  }

  // Narrowing each count by itself would never see that two large ones can't add up to 1000.5.
  prove every values: Values {
    if ranges.allows(values) { is_whole(total_of(found, values)) }
  } by {
    if ranges.allows(values) { whole_terms_have_whole_total(found, found.size, values) }
  }

  Constraint { terms: found, total: total.with_whole_ends() }
}

// Returns the terms to keep, and the others.
fn parted(terms: [Term], kept: Set<Size>, ranges: Ranges) -> (List<Term>, List<Term>) {
  claim every values: Values { make_up(result.0, result.1, terms, terms.size, values) }

  var found = List<Term>(), others = List<Term>()
  for at, term in terms {
    prove every values: Values {
      make_up(found + [term], others, terms, at + 1, values)
        and make_up(found, others + [term], terms, at + 1, values)
    } by {
      next_term_joins_either(found, others, terms, at, values)
    }

    is_kept =
      kept.has(term.figure) and not ranges.is_settled(term.figure) and not term.multiplier.is_zero()
    if is_kept { found.push(term) } else { others.push(term) }
  }

  (found, others)
}

// Narrows each term to what the others leave for it. Returns false if they can't add up.
pub fn Constraint.narrow(self, edit ranges: Ranges) -> Bool {
  claim every values: Values {
    if (old ranges).allows(values) and @holds(values) { result and ranges.allows(values) }
  }

  if @terms.is_empty() { return @total.has(Fraction.of(0)) }
  not @total.is_empty() and sum.narrow_to(@terms, @total, edit ranges)
}

spec fn total_of(terms: [Term], values: Values) -> Number { subtotal(terms, terms.size, values) }

// Whether `a` and `b` together come to the first `length` terms.
spec fn make_up(a: [Term], b: [Term], terms: [Term], length: Int, values: Values) -> Bool {
  subtotal(terms, length, values) == plus(total_of(a, values), total_of(b, values))
}

proof fn next_term_joins_either(a: [Term], b: [Term], terms: [Term], at: Int, values: Values) {
  require 0 <= at < terms.size, make_up(a, b, terms, at, values)
  claim make_up(a + [terms[at]], b, terms, at + 1, values)
  claim make_up(a, b + [terms[at]], terms, at + 1, values)

  sum.same_start(a, a + [terms[at]], a.size, values)
  sum.same_start(b, b + [terms[at]], b.size, values)
  number.addition_swaps(total_of(a, values), total_of(b, values), terms[at].value(values))
}

proof fn whole_terms_have_whole_total(terms: [Term], length: Int, values: Values) {
  require 0 <= length <= terms.size, every term in terms { is_whole(values.at(term.figure)) }
  decreases length
  claim is_whole(subtotal(terms, length, values))

  if length > 0 { whole_terms_have_whole_total(terms, length - 1, values) }
}
