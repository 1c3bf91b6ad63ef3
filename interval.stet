// Exact intervals of fractions, whose ends may be included, left out or missing.
//
// Each operation claims that it loses no value. That's why honest figures are never rejected.

import ./fraction { Fraction }
import ./number { Number, is_whole, less, negative_of, plus, times }

pub data End { value: Fraction, is_included: Bool }

// A missing end means that there's no bound on that side. If the ends cross, it's empty.
pub data Interval { low: End? = none, high: End? = none }

pub spec fn Interval.holds(self, x: Number) -> Bool {
  opaque

  is_above(x, @low) and is_below(x, @high)
}

pub spec fn is_above(x: Number, low: End?) -> Bool {
  end = low else return true
  if end.is_included { not less(x, end.value.value()) } else { less(end.value.value(), x) }
}

pub spec fn is_below(x: Number, high: End?) -> Bool {
  end = high else return true
  if end.is_included { not less(end.value.value(), x) } else { less(x, end.value.value()) }
}

// Returns the interval that has only `value`.
pub fn Interval.point(value: Fraction) -> Interval {
  claim every x: Number { result.holds(x) == number.same(x, value.value()) }

  Interval { low: End { value, is_included: true }, high: End { value, is_included: true } }
}

internal fn Interval.at_least(take value: Fraction) -> Interval {
  claim every x: Number { result.holds(x) == not less(x, value.value()) }

  Interval { low: End { value, is_included: true } }
}

pub fn Interval.has(self, value: Fraction) -> Bool {
  claim result == @holds(value.value())

  at = End { value, is_included: true }
  not are_crossed(@low, at) and not are_crossed(at, @high)
}

pub fn Interval.is_empty(self) -> Bool {
  claim every x: Number {
    if result { not @holds(x) }
  }

  are_crossed(@low, @high)
}

// Returns its value, if it has exactly one.
pub fn Interval.only_value(self) -> Fraction? {
  end = try @low
  if end.is_included and @high == @low { end.value } else { none }
}

fn are_crossed(low: End?, high: End?) -> Bool {
  from = low else return false
  to = high else return false
  order = from.value.compare(to.value)
  order > 0 or (order == 0 and not (from.is_included and to.is_included))
}

// Returns the values that are in both.
pub fn Interval.meet(self, other: Interval) -> Interval {
  claim every x: Number { result.holds(x) == (@holds(x) and other.holds(x)) }

  Interval {
    low: if starts_later(@low, other.low) { @low } else { other.low },
    high: if ends_earlier(@high, other.high) { @high } else { other.high },
  }
}

// If this is false, `meet` would leave `other` as it is.
internal fn Interval.may_narrow(self, other: Interval) -> Bool {
  starts_later(@low, other.low) or ends_earlier(@high, other.high)
}

// Returns the smallest interval that covers both, if neither is empty.
internal fn Interval.hull(self, other: Interval) -> Interval {
  claim every x: Number {
    if @holds(x) or other.holds(x) { result.holds(x) }
  }

  Interval {
    low: if starts_later(@low, other.low) { other.low } else { @low },
    high: if ends_earlier(@high, other.high) { other.high } else { @high },
  }
}

fn starts_later(a: End?, b: End?) -> Bool {
  claim every x: Number {
    if result and is_above(x, a) { is_above(x, b) }
  }

  claim every x: Number {
    if not result and is_above(x, b) { is_above(x, a) }
  }

  first = a else return false
  second = b else return true
  order = first.value.compare(second.value)
  order > 0 or (order == 0 and not first.is_included)
}

fn ends_earlier(a: End?, b: End?) -> Bool {
  claim every x: Number {
    if result and is_below(x, a) { is_below(x, b) }
  }

  claim every x: Number {
    if not result and is_below(x, b) { is_below(x, a) }
  }

  first = a else return false
  second = b else return true
  order = first.value.compare(second.value)
  order < 0 or (order == 0 and not first.is_included)
}

internal fn Interval.neg(self) -> Interval {
  claim every x: Number { result.holds(negative_of(x)) == @holds(x) }

  Interval { low: negated(@high), high: negated(@low) }
}

fn negated(end: End?) -> End? {
  known = try end
  End { value: known.value.neg(), is_included: known.is_included }
}

// Returns all the sums of a value from each, if neither is empty.
internal fn Interval.add(self, other: Interval) -> Interval {
  claim every x: Number {
    every y: Number {
      if @holds(x) and other.holds(y) { result.holds(plus(x, y)) }
    }
  }

  Interval { low: added(@low, other.low), high: added(@high, other.high) }
}

fn added(a: End?, b: End?) -> End? {
  claim every x: Number {
    every y: Number {
      if is_above(x, a) and is_above(y, b) { is_above(plus(x, y), result) }
    }
  }

  claim every x: Number {
    every y: Number {
      if is_below(x, a) and is_below(y, b) { is_below(plus(x, y), result) }
    }
  }

  first = try a
  second = try b
  End {
    value: first.value.add(second.value),
    is_included: first.is_included and second.is_included,
  }
}

// Returns all that's left when a value of `other` is taken from a value of this.
internal fn Interval.sub(self, other: Interval) -> Interval {
  claim every x: Number {
    every y: Number {
      if @holds(plus(x, y)) and other.holds(x) { result.holds(y) }
    }
  } by {
    number.subtraction_undoes_addition(x, y)
  }

  claim every x: Number {
    every y: Number {
      if @holds(plus(x, y)) and other.holds(y) { result.holds(x) }
    }
  }

  @add(other.neg())
}

// Returns each value times a positive factor.
internal fn Interval.scaled(self, factor: Fraction) -> Interval {
  require factor.sign() > 0
  claim every x: Number { result.holds(times(x, factor.value())) == @holds(x) }

  Interval { low: multiplied(@low, factor), high: multiplied(@high, factor) }
}

fn multiplied(end: End?, factor: Fraction) -> End? {
  proved require factor.value().top > 0
  claim every x: Number {
    is_above(times(x, factor.value()), result) == is_above(x, end)
  } by {
    if end is some(known) {
      number.multiplying_keeps_order(x, known.value.value(), factor.value())
      number.multiplying_keeps_order(known.value.value(), x, factor.value())
    }
  }

  claim every x: Number {
    is_below(times(x, factor.value()), result) == is_below(x, end)
  }

  known = try end
  End { value: known.value.mul(factor), is_included: known.is_included }
}

// Moves each end inward, to the first whole number that it allows.
internal fn Interval.with_whole_ends(self) -> Interval {
  claim every x: Number {
    if is_whole(x) { result.holds(x) == @holds(x) }
  }

  Interval { low: whole_low(@low), high: whole_high(@high) }
}

fn whole_low(low: End?) -> End? {
  claim every x: Number {
    if is_whole(x) { is_above(x, result) == is_above(x, low) }
  }

  end = try low
  first = if end.is_included { end.value.ceiling() } else { end.value.floor().add_int(1) }
  End { value: Fraction.of_integer(first), is_included: true }
}

fn whole_high(high: End?) -> End? {
  claim every x: Number {
    if is_whole(x) { is_below(x, result) == is_below(x, high) }
  }

  end = try high
  last = if end.is_included { end.value.floor() } else { end.value.ceiling().sub_int(1) }
  End { value: Fraction.of_integer(last), is_included: true }
}

// Moves the ends outward to so many decimal places, which makes a bound such as 100/3 easier to
// read.
pub fn Interval.widened(self, places: Size) -> Interval {
  claim every x: Number {
    if @holds(x) { result.holds(x) }
  }

  Interval {
    low: @low.map(end => end.round(places, :floor)),
    high: @high.map(end => end.round(places, :ceiling)),
  }
}

fn End.round(self, places: Size, outward: Round) -> End {
  End { value: @value.round(places, outward), is_included: @is_included }
}

// Widens an end that has grown too long, since products can double its digits again and again.
internal fn Interval.shortened(self, max_digits: Size) -> Interval {
  claim every x: Number {
    if @holds(x) { result.holds(x) }
  }

  Interval { low: shorter(@low, max_digits, :floor), high: shorter(@high, max_digits, :ceiling) }
}

fn shorter(end: End?, max_digits: Size, outward: Round) -> End? {
  known = try end
  if known.value.is_too_large(max_digits) { return none }
  if not known.value.is_too_fine(max_digits) { return known }
  known.round(max_digits, outward)
}

// Prints as in [32.5, 33.5), where a square bracket includes its end. A single value prints alone.
pub Interval is Shown {
  fn text(self) -> Text {
    if @only_value() is some(value) { return "{value}" }
    from = @low.map(end => "{if end.is_included { "[" } else { "(" }}{end.value}") else "(-inf"
    to = @high.map(end => "{end.value}{if end.is_included { "]" } else { ")" }}") else "inf)"
    "{from}, {to}"
  }
}
