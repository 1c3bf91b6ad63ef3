// Products and quotients of intervals. Each looks only at its intervals' positive values, and its
// result is exact if they have any.

import ./fraction { Fraction }
import ./interval { End, Interval, is_above, is_below }
import ./number { Number, inverse_of, same, times }

// Returns the values of `range` that are more than 0.
pub fn part_of(range: Interval) -> Interval {
  claim every x: Number { result.holds(x) == (range.holds(x) and x.top > 0) }

  if range.low is some(end) and end.value.sign() > 0 { return range }
  Interval { low: zero_left_out(), high: range.high }
}

pub fn product(a: Interval, b: Interval) -> Interval {
  claim every x: Number {
    every y: Number {
      if x.top > 0 and y.top > 0 and a.holds(x) and b.holds(y) { result.holds(times(x, y)) }
    }
  }

  Interval { low: multiplied(a.low, b.low) else zero_left_out(), high: multiplied(a.high, b.high) }
}

// Returns what a value of `factor` can be multiplied by to give a value of `products`.
pub fn quotient(products: Interval, factor: Interval) -> Interval {
  claim every x: Number {
    every y: Number {
      if x.top > 0 and y.top > 0 and products.holds(times(x, y)) and factor.holds(x) {
        result.holds(y)
      }
    }
  } by {
    number.division_undoes_multiplication(x, y)
    prove result.holds(times(times(x, y), inverse_of(x)))
  }

  claim every x: Number {
    every y: Number {
      if x.top > 0 and y.top > 0 and products.holds(times(x, y)) and factor.holds(y) {
        result.holds(x)
      }
    }
  }

  product(products, inverses(factor))
}

fn inverses(range: Interval) -> Interval {
  claim every x: Number {
    if x.top > 0 and range.holds(x) { result.holds(inverse_of(x)) }
  }

  Interval { low: inverted(range.high), high: inverted(range.low) }
}

fn multiplied(a: End?, b: End?) -> End? {
  claim every x: Number {
    every y: Number {
      if x.top > 0 and y.top > 0 and is_above(x, a) and is_above(y, b) {
        is_above(times(x, y), result)
      }
    }
  }

  claim every x: Number {
    every y: Number {
      if x.top > 0 and y.top > 0 and is_below(x, a) and is_below(y, b) {
        is_below(times(x, y), result)
      }
    }
  }

  first = try a
  second = try b
  if first.value.sign() <= 0 or second.value.sign() <= 0 { return none }
  End {
    value: first.value.mul(second.value),
    is_included: first.is_included and second.is_included,
  }
}

fn inverted(end: End?) -> End? {
  known = try end
  if known.value.sign() <= 0 { return none }
  End { value: known.value.inverse(), is_included: known.is_included }
}

fn zero_left_out() -> End { End { value: Fraction.of(0), is_included: false } }
