// Boils a sum down to what it says of a few figures, so that a search over those needn't visit the
// rest again.

import ./fraction { Fraction }
import ./interval { Interval }
import ./number { Values }
import ./ranges { Ranges }
import ./sum { Term }

// Says that the terms add up to some value in `total`.
pub data Constraint { terms: List<Term>, total: Interval }

pub spec fn Constraint.holds(self, values: Values) -> Bool { sum.comes_to(@terms, @total, values) }

// Returns what a sum says of those `kept` figures that aren't settled, given the others' ranges.
pub fn Constraint.new(terms: [Term], kept: Set<Size>, ranges: Ranges) -> Constraint {
  claim every values: Values {
    if ranges.allows(values) and sum.adds_up(terms, values) { result.holds(values) }
  }

  var found = List<Term>(), rest = Interval.point(Fraction.of(0)), is_whole = true
  for term in terms {
    if kept.has(term.figure) and not ranges.is_settled(term.figure) and not term.count.is_zero() {
      found.push(term)
      is_whole = is_whole and ranges.is_count(term.figure)
    } else {
      rest = rest.add(term.range(ranges.of(term.figure))).shortened(ranges.max_digits)
    }
  }

  // Narrowing each count by itself would never see that two large ones can't add up to 1000.5.
  Constraint {
    terms: found,
    total: if is_whole { rest.neg().with_whole_ends() } else { rest.neg() },
  }
}

// Narrows each term to what the others leave for it. Returns false if they can't add up.
pub fn Constraint.narrow(self, edit ranges: Ranges) -> Bool {
  claim every values: Values {
    if (old ranges).allows(values) and @holds(values) { result and ranges.allows(values) }
  }

  if @terms.is_empty() { return @total.has(Fraction.of(0)) }
  not @total.is_empty() and sum.narrow_to(@terms, @total, edit ranges)
}
