// Narrows figures through a sum. A total counts as a negated term, so the terms add up to 0.

import ./fraction { Fraction }
import ./interval { Interval }
import ./number { Number, Values, negative_of, plus, same, whole }
import ./ranges { Ranges }

pub data Term { figure: Size, is_negated: Bool }

pub spec fn adds_up(terms: [Term], values: Values) -> Bool {
  same(subtotal(terms, terms.size, values), whole(0))
}

// The sum of the first `count` terms.
pub spec fn subtotal(terms: [Term], count: Int, values: Values) -> Number {
  if count <= 0 or count > terms.size { return whole(0) }
  plus(subtotal(terms, count - 1, values), terms[count - 1].value(values))
}

pub spec fn Term.value(self, values: Values) -> Number {
  if @is_negated { negative_of(values.at(@figure)) } else { values.at(@figure) }
}

// Turns the range of a term's figure into the term's own, or back.
pub fn Term.signed(self, range: Interval) -> Interval {
  claim every values: Values {
    result.holds(@value(values)) == range.holds(values.at(@figure))
  }

  claim every values: Values {
    result.holds(values.at(@figure)) == range.holds(@value(values))
  }

  if @is_negated { range.neg() } else { range }
}

// Narrows each term to what the others leave for it. Returns false if they can't add up.
pub fn narrow(terms: [Term], edit ranges: Ranges) -> Bool {
  claim every values: Values {
    if (old ranges).allows(values) and adds_up(terms, values) { result and ranges.allows(values) }
  }

  before = subtotals(terms, ranges)

  // What the terms that haven't been narrowed yet have to add up to.
  var needed = Interval.point(Fraction.of(0))
  for at, term in reverse terms {
    invariant every values: Values {
      if (old ranges).allows(values) and adds_up(terms, values) {
        ranges.allows(values) and needed.holds(subtotal(terms, at, values))
      }
    }

    if not ranges.tighten(term.figure, term.signed(needed.sub(before[at]))) { return false }
    needed = needed.sub(term.signed(ranges.of(term.figure))).shortened(ranges.max_digits)
  }

  true
}

// Returns, for each term, the range of the sum of those before it.
fn subtotals(terms: [Term], ranges: Ranges) -> List<Interval> {
  claim result.size == terms.size
  claim every values: Values {
    if ranges.allows(values) {
      every at, range in result { range.holds(subtotal(terms, at, values)) }
    }
  }

  var found = List<Interval>(), so_far = Interval.point(Fraction.of(0))
  for at, term in terms {
    invariant every values: Values {
      if ranges.allows(values) { so_far.holds(subtotal(terms, at, values)) }
    }

    found.push(so_far)
    so_far = so_far.add(term.signed(ranges.of(term.figure))).shortened(ranges.max_digits)
  }

  found
}
