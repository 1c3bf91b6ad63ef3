// Narrows figures through a sum. Its total is a negative term, so the terms add up to 0.

import big { Integer }
import ./fraction { Fraction }
import ./interval { Interval }
import ./number { Number, Values, negative_of, plus, same, times, whole }
import ./ranges { Ranges }

// A figure, added `multiplier` times.
pub data Term { figure: Size, multiplier: Integer }

pub fn Term.new(figure: Size, multiplier: Int) -> Term {
  claim result.figure == figure and result.multiplier.value() == multiplier

  Term { figure, multiplier: Integer.from_int(multiplier) }
}

// Whether it adds or subtracts its figure just once.
pub fn Term.is_single(self) -> Bool { @multiplier.magnitude.to_u64() == 1 }

pub spec fn adds_up(terms: [Term], values: Values) -> Bool {
  same(subtotal(terms, terms.size, values), whole(0))
}

pub spec fn comes_to(terms: [Term], total: Interval, values: Values) -> Bool {
  total.holds(subtotal(terms, terms.size, values))
}

// The sum of the first `length` terms.
pub spec fn subtotal(terms: [Term], length: Int, values: Values) -> Number {
  if length <= 0 or length > terms.size { return whole(0) }
  plus(subtotal(terms, length - 1, values), terms[length - 1].value(values))
}

pub spec fn Term.value(self, values: Values) -> Number {
  times(values.at(@figure), whole(@multiplier.value()))
}

// Returns the same sum with one term for each figure. Narrowing takes the terms to be independent,
// so it would learn nothing from x = x + 1.
pub fn collected(terms: [Term]) -> List<Term> {
  claim result.is_empty() == terms.is_empty()
  claim result.first()?.figure == terms.first()?.figure
  claim every found in result {
    any term in terms { term.figure == found.figure }
  }

  claim every values: Values { adds_up(result, values) == adds_up(terms, values) }

  var found = List<Term>(), places = Map<Size, Size>()
  for at, term in terms {
    invariant every figure, place in places { place < found.size and found[place].figure == figure }
    invariant every values: Values {
      same(subtotal(found, found.size, values), subtotal(terms, at, values))
    }

    spec before = found
    if places.get(term.figure) is some(place) {
      found[place].multiplier = found[place].multiplier.add(term.multiplier)
      prove every values: Values {
        same(
          subtotal(found, found.size, values),
          plus(subtotal(before, before.size, values), term.value(values)),
        )
      } by {
        merging_adds_term(before, found, place, term, found.size, values)
      }
    } else {
      places[term.figure] = found.size
      found.push(term)
      prove every values: Values {
        subtotal(found, found.size, values)
          == plus(subtotal(before, before.size, values), term.value(values))
      }
    }
  }

  found
}

// Adds `factor` times each of `terms` to the end of another sum.
pub fn add_multiple(edit combined: List<Term>, terms: [Term], factor: Integer) {
  claim every values: Values {
    if adds_up(old combined, values) and adds_up(terms, values) { adds_up(combined, values) }
  }

  for at, term in terms {
    invariant every values: Values {
      if adds_up(old combined, values) { is_multiple(combined, factor.value(), terms, at, values) }
    }

    spec before = combined
    combined.push(Term { figure: term.figure, multiplier: term.multiplier.mul(factor) })
    prove every values: Values {
      if is_multiple(before, factor.value(), terms, at, values) {
        is_multiple(combined, factor.value(), terms, at + 1, values)
      }
    } by {
      same_start(before, combined, before.size, values)
      number.multiplication_distributes(
        subtotal(before, before.size, values),
        subtotal(terms, at, values),
        values.at(term.figure),
        term.multiplier.value(),
        factor.value(),
      )
    }
  }
}

// Whether `combined` comes to `factor` times the first `length` terms.
spec fn is_multiple(
  combined: [Term],
  factor: Int,
  terms: [Term],
  length: Int,
  values: Values,
) -> Bool {
  same(
    subtotal(combined, combined.size, values),
    times(subtotal(terms, length, values), whole(factor)),
  )
}

// Returns the term's range, given its figure's.
pub fn Term.range(self, of_figure: Interval) -> Interval {
  claim every values: Values {
    if of_figure.holds(values.at(@figure)) { result.holds(@value(values)) }
  }

  match @multiplier.to_int() {
    some(0) => Interval.point(Fraction.of(0))
    some(1) => of_figure
    some(-1) => of_figure.neg()
    else => @signed(of_figure).scaled(@size())
  }
}

// Returns the range of the term's figure, given the term's own.
pub fn Term.range_of_figure(self, of_term: Interval) -> Interval {
  claim every values: Values {
    if of_term.holds(@value(values)) { result.holds(values.at(@figure)) }
  } by {
    if @multiplier.value() != 0 {
      division_undoes_multiplier(values.at(@figure), @multiplier.value())
    }
  }

  match @multiplier.to_int() {
    some(0) => Interval {}
    some(1) => of_term
    some(-1) => of_term.neg()
    else => @signed(of_term).scaled(@size().inverse())
  }
}

fn Term.signed(self, range: Interval) -> Interval {
  if @multiplier.sign() < 0 { range.neg() } else { range }
}

fn Term.size(self) -> Fraction { Fraction.of_integer(@multiplier.abs()) }

// Narrows each term to what the others leave for it. Returns false if they can't add up.
pub fn narrow(terms: [Term], edit ranges: Ranges) -> Bool {
  claim every values: Values {
    if (old ranges).allows(values) and adds_up(terms, values) { result and ranges.allows(values) }
  }

  narrow_to(terms, Interval.point(Fraction.of(0)), edit ranges)
}

// Does the same for terms that add up to some value in `total`.
pub fn narrow_to(terms: [Term], total: Interval, edit ranges: Ranges) -> Bool {
  claim every values: Values {
    if (old ranges).allows(values) and comes_to(terms, total, values) {
      result and ranges.allows(values)
    }
  }

  before = subtotals(terms, ranges)

  // What the terms that haven't been narrowed yet have to add up to.
  var needed = copy total
  for at, term in reverse terms {
    invariant every values: Values {
      if (old ranges).allows(values) and comes_to(terms, total, values) {
        ranges.allows(values) and needed.holds(subtotal(terms, at, values))
      }
    }

    room = needed.sub(before[at])
    if not ranges.tighten(term.figure, term.range_of_figure(room)) { return false }
    needed = needed.sub(term.range(ranges.of(term.figure))).shortened(ranges.max_digits)
  }

  true
}

// Returns the range of the terms' total.
pub fn range_of(terms: [Term], ranges: Ranges) -> Interval {
  claim every values: Values {
    if ranges.allows(values) { comes_to(terms, result, values) }
  }

  var total = Interval.point(Fraction.of(0))
  for at, term in terms {
    invariant every values: Values {
      if ranges.allows(values) { total.holds(subtotal(terms, at, values)) }
    }

    total = total.add(term.range(ranges.of(term.figure))).shortened(ranges.max_digits)
  }

  total
}

// Returns, for each term, the range of the sum of those before it.
fn subtotals(terms: [Term], ranges: Ranges) -> List<Interval> {
  claim result.size == terms.size
  claim every values: Values {
    if ranges.allows(values) {
      every at, range in result { range.holds(subtotal(terms, at, values)) }
    }
  }

  var found = List<Interval>(), so_far = Interval.point(Fraction.of(0))
  for at, term in terms {
    invariant every values: Values {
      if ranges.allows(values) { so_far.holds(subtotal(terms, at, values)) }
    }

    found.push(so_far)
    so_far = so_far.add(term.range(ranges.of(term.figure))).shortened(ranges.max_digits)
  }

  found
}

pub proof fn same_start(a: [Term], b: [Term], length: Int, values: Values) {
  require 0 <= length <= min(a.size, b.size), every at in 0..length { a[at] == b[at] }
  decreases length
  claim subtotal(a, length, values) == subtotal(b, length, values)

  if length > 0 { same_start(a, b, length - 1, values) }
}

// Adding a term's multiplier to that of the same figure, at `place`, adds the term to the sum.
proof fn merging_adds_term(
  before: [Term],
  after: [Term],
  place: Int,
  term: Term,
  length: Int,
  values: Values,
) {
  require 0 <= place < length <= before.size, after.size == before.size
  require before[place].figure == term.figure, after[place].figure == term.figure
  require after[place].multiplier.value()
    == before[place].multiplier.value() + term.multiplier.value()
  require every at, other in before { at == place or after[at] == other }
  decreases length
  claim same(
    subtotal(after, length, values),
    plus(subtotal(before, length, values), term.value(values)),
  )

  if length - 1 == place {
    same_start(before, after, place, values)
    number.multiples_add(
      values.at(term.figure),
      before[place].multiplier.value(),
      term.multiplier.value(),
    )
  } else {
    merging_adds_term(before, after, place, term, length - 1, values)
  }

  number.addition_swaps(
    subtotal(before, length - 1, values),
    before[length - 1].value(values),
    term.value(values),
  )
}

proof fn division_undoes_multiplier(x: Number, multiplier: Int) {
  spec product = times(x, whole(multiplier))
  spec signed = if multiplier < 0 { negative_of(product) } else { product }

  require multiplier != 0

  claim same(times(signed, number.inverse_of(whole(multiplier.abs()))), x)
}
