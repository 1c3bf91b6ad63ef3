// Narrows figures through a sum. A total counts as a negative term, so the terms add up to 0.

import big { Integer }
import ./fraction { Fraction }
import ./interval { Interval }
import ./number { Number, Values, negative_of, plus, same, times, whole }
import ./ranges { Ranges }

// A figure, added `count` times.
pub data Term { figure: Size, count: Integer }

pub fn Term.new(figure: Size, count: Int) -> Term {
  claim result.figure == figure and result.count.value() == count

  Term { figure, count: Integer.from_int(count) }
}

// Whether it adds or subtracts its figure just once.
pub fn Term.is_single(self) -> Bool { @count.magnitude.to_u64() == 1 }

pub spec fn adds_up(terms: [Term], values: Values) -> Bool {
  same(subtotal(terms, terms.size, values), whole(0))
}

pub spec fn comes_to(terms: [Term], total: Interval, values: Values) -> Bool {
  total.holds(subtotal(terms, terms.size, values))
}

// The sum of the first `count` terms.
pub spec fn subtotal(terms: [Term], count: Int, values: Values) -> Number {
  if count <= 0 or count > terms.size { return whole(0) }
  plus(subtotal(terms, count - 1, values), terms[count - 1].value(values))
}

pub spec fn Term.value(self, values: Values) -> Number {
  times(values.at(@figure), whole(@count.value()))
}

// Returns the same sum with one term for each figure. Narrowing takes the terms to be independent,
// so it would learn nothing from x = x + 1.
pub fn collected(terms: [Term]) -> List<Term> {
  claim result.is_empty() == terms.is_empty()
  claim result.first()?.figure == terms.first()?.figure
  claim every found in result {
    any term in terms { term.figure == found.figure }
  }

  claim every values: Values { adds_up(result, values) == adds_up(terms, values) }

  var found = List<Term>(), places = Map<Size, Size>()
  for at, term in terms {
    invariant every figure, place in places { place < found.size and found[place].figure == figure }
    invariant every values: Values {
      same(subtotal(found, found.size, values), subtotal(terms, at, values))
    }

    spec before = found
    if places.get(term.figure) is some(place) {
      found[place].count = found[place].count.add(term.count)
      prove every values: Values {
        same(
          subtotal(found, found.size, values),
          plus(subtotal(before, before.size, values), term.value(values)),
        )
      } by {
        merging_adds_term(before, found, place, term, found.size, values)
      }
    } else {
      places[term.figure] = found.size
      found.push(term)
      prove every values: Values {
        subtotal(found, found.size, values)
          == plus(subtotal(before, before.size, values), term.value(values))
      }
    }
  }

  found
}

// Adds `factor` times each of `terms` to the end of another sum.
pub fn add_multiple(edit combined: List<Term>, terms: [Term], factor: Integer) {
  claim every values: Values {
    if adds_up(old combined, values) and adds_up(terms, values) { adds_up(combined, values) }
  }

  for at, term in terms {
    invariant every values: Values {
      if adds_up(old combined, values) { is_multiple(combined, factor.value(), terms, at, values) }
    }

    spec before = combined
    combined.push(Term { figure: term.figure, count: term.count.mul(factor) })
    prove every values: Values {
      if is_multiple(before, factor.value(), terms, at, values) {
        is_multiple(combined, factor.value(), terms, at + 1, values)
      }
    } by {
      same_start(before, combined, before.size, values)
      number.multiplication_distributes(
        subtotal(before, before.size, values),
        subtotal(terms, at, values),
        values.at(term.figure),
        term.count.value(),
        factor.value(),
      )
    }
  }
}

// Whether `combined` comes to `factor` times the first `count` terms.
spec fn is_multiple(
  combined: [Term],
  factor: Int,
  terms: [Term],
  count: Int,
  values: Values,
) -> Bool {
  same(
    subtotal(combined, combined.size, values),
    times(subtotal(terms, count, values), whole(factor)),
  )
}

// Returns the term's range, given its figure's.
pub fn Term.range(self, of_figure: Interval) -> Interval {
  claim every values: Values {
    if of_figure.holds(values.at(@figure)) { result.holds(@value(values)) }
  }

  match @count.to_int() {
    some(0) => Interval.point(Fraction.of(0))
    some(1) => of_figure
    some(-1) => of_figure.neg()
    else => @signed(of_figure).scaled(@size())
  }
}

// Returns the range of the term's figure, given the term's own.
pub fn Term.range_of_figure(self, of_term: Interval) -> Interval {
  claim every values: Values {
    if of_term.holds(@value(values)) { result.holds(values.at(@figure)) }
  } by {
    if @count.value() != 0 { division_undoes_count(values.at(@figure), @count.value()) }
  }

  match @count.to_int() {
    some(0) => Interval {}
    some(1) => of_term
    some(-1) => of_term.neg()
    else => @signed(of_term).scaled(@size().inverse())
  }
}

fn Term.signed(self, range: Interval) -> Interval {
  if @count.sign() < 0 { range.neg() } else { range }
}

fn Term.size(self) -> Fraction { Fraction.of_integer(@count.abs()) }

// Narrows each term to what the others leave for it. Returns false if they can't add up.
pub fn narrow(terms: [Term], edit ranges: Ranges) -> Bool {
  claim every values: Values {
    if (old ranges).allows(values) and adds_up(terms, values) { result and ranges.allows(values) }
  }

  narrow_to(terms, Interval.point(Fraction.of(0)), edit ranges)
}

// Does the same for terms that add up to some value in `total`.
pub fn narrow_to(terms: [Term], total: Interval, edit ranges: Ranges) -> Bool {
  claim every values: Values {
    if (old ranges).allows(values) and comes_to(terms, total, values) {
      result and ranges.allows(values)
    }
  }

  before = subtotals(terms, ranges)

  // What the terms that haven't been narrowed yet have to add up to.
  var needed = copy total
  for at, term in reverse terms {
    invariant every values: Values {
      if (old ranges).allows(values) and comes_to(terms, total, values) {
        ranges.allows(values) and needed.holds(subtotal(terms, at, values))
      }
    }

    room = needed.sub(before[at])
    if not ranges.tighten(term.figure, term.range_of_figure(room)) { return false }
    needed = needed.sub(term.range(ranges.of(term.figure))).shortened(ranges.max_digits)
  }

  true
}

// Returns the range of the terms' total.
pub fn range_of(terms: [Term], ranges: Ranges) -> Interval {
  claim every values: Values {
    if ranges.allows(values) { comes_to(terms, result, values) }
  }

  var total = Interval.point(Fraction.of(0))
  for at, term in terms {
    invariant every values: Values {
      if ranges.allows(values) { total.holds(subtotal(terms, at, values)) }
    }

    total = total.add(term.range(ranges.of(term.figure))).shortened(ranges.max_digits)
  }

  total
}

// Returns, for each term, the range of the sum of those before it.
fn subtotals(terms: [Term], ranges: Ranges) -> List<Interval> {
  claim result.size == terms.size
  claim every values: Values {
    if ranges.allows(values) {
      every at, range in result { range.holds(subtotal(terms, at, values)) }
    }
  }

  var found = List<Interval>(), so_far = Interval.point(Fraction.of(0))
  for at, term in terms {
    invariant every values: Values {
      if ranges.allows(values) { so_far.holds(subtotal(terms, at, values)) }
    }

    found.push(so_far)
    so_far = so_far.add(term.range(ranges.of(term.figure))).shortened(ranges.max_digits)
  }

  found
}

pub proof fn same_start(a: [Term], b: [Term], count: Int, values: Values) {
  require 0 <= count <= min(a.size, b.size), every at in 0..count { a[at] == b[at] }
  decreases count
  claim subtotal(a, count, values) == subtotal(b, count, values)

  if count > 0 { same_start(a, b, count - 1, values) }
}

// Adding a term's count to that of the same figure, at `place`, adds the term to the sum.
proof fn merging_adds_term(
  before: [Term],
  after: [Term],
  place: Int,
  term: Term,
  count: Int,
  values: Values,
) {
  require 0 <= place < count <= before.size, after.size == before.size
  require before[place].figure == term.figure, after[place].figure == term.figure
  require after[place].count.value() == before[place].count.value() + term.count.value()
  require every at, other in before { at == place or after[at] == other }
  decreases count
  claim same(
    subtotal(after, count, values),
    plus(subtotal(before, count, values), term.value(values)),
  )

  if count - 1 == place {
    same_start(before, after, place, values)
    number.multiples_add(values.at(term.figure), before[place].count.value(), term.count.value())
  } else {
    merging_adds_term(before, after, place, term, count - 1, values)
  }

  number.addition_swaps(
    subtotal(before, count - 1, values),
    before[count - 1].value(values),
    term.value(values),
  )
}

proof fn division_undoes_count(x: Number, count: Int) {
  spec product = times(x, whole(count))
  spec signed = if count < 0 { negative_of(product) } else { product }

  require count != 0

  claim same(times(signed, number.inverse_of(whole(count.abs()))), x)
}
