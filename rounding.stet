// The rounding rules, and the values that each one rounds to a given figure.

import big { Integer, is_rounded_quotient, power }
import ./fraction { Fraction, power_of_ten, ten_to_the }
import ./interval { End, Interval }
import ./number {
  AnyInt, Number, has_digits, is_any_multiple, is_multiple, less, same, ten_to, whole,
}

part proofs/rounding

// Those that are also cases of `Round` mean the same here.
pub type Rule =
  | exact         // not rounded at all
  | nearest       // to the nearest, where ties may have gone either way
  | half_up       // to the nearest, with ties away from 0
  | half_down     // to the nearest, with ties toward 0
  | half_even     // to the nearest, with ties to the even one
  | half_ceiling  // to the nearest, with ties to the greater one
  | half_floor    // to the nearest, with ties to the lesser one
  | up            // away from 0
  | down          // toward 0, which is truncation
  | ceiling
  | floor

// Whether the rule may round `top / bottom` to `units`. It's written in terms of the standard
// library's definition of rounding, and shares nothing with `reach`.
pub spec fn rounds_to(rule: Rule, top: Int, bottom: Int, units: Int) -> Bool {
  away = is_rounded_quotient(units, top, bottom, :half_up)
  toward = is_rounded_quotient(units, top, bottom, :half_down)
  match rule {
    :exact => top == units * bottom
    :nearest => away or toward
    :half_up => away
    :half_down => toward
    :half_even => is_rounded_quotient(units, top, bottom, :half_even)
    :half_ceiling => if top >= 0 { away } else { toward }
    :half_floor => if top >= 0 { toward } else { away }
    :up => is_rounded_quotient(units, top, bottom, :up)
    :down => is_rounded_quotient(units, top, bottom, :down)
    :ceiling => is_rounded_quotient(units, top, bottom, :ceiling)
    :floor => is_rounded_quotient(units, top, bottom, :floor)
  }
}

// `x / step`, for a positive step.
pub spec fn in_steps(x: Number, step: Number) -> Number { number.times(x, number.inverse_of(step)) }

// Whether the rule may round `x` to `figure`, when it rounds to a multiple of `step`.
pub spec fn rounds_to_step(rule: Rule, x: Number, step: Number, figure: Number) -> Bool {
  opaque

  steps = in_steps(x, step)
  any units: AnyInt {
    is_multiple(figure, units.n, step) and rounds_to(rule, steps.top, steps.bottom, units.n)
  }
}

// Whether the rule may round `x` to `figure`, when it keeps so many significant digits. The step is
// then the power of ten that goes into `x` a number of times that has that many digits.
pub spec fn rounds_to_digits(rule: Rule, x: Number, digits: Int, figure: Number) -> Bool {
  opaque

  if x.top == 0 { return figure.top == 0 }
  any place: AnyInt { rounds_at_place(rule, x, digits, place.n, figure) }
}

pub spec fn rounds_at_place(
  rule: Rule,
  x: Number,
  digits: Int,
  place: Int,
  figure: Number,
) -> Bool {
  opaque

  has_digits(in_steps(x, ten_to(place)), digits) and rounds_to_step(rule, x, ten_to(place), figure)
}

// Returns the values that the rule rounds to `units` times `step`, when it rounds to that step.
pub fn values_rounded_to(units: Integer, step: Fraction, rule: Rule) -> Interval {
  require step.sign() > 0
  claim every x: Number {
    result.holds(x)
      == rounds_to(rule, x.top * step.value().bottom, x.bottom * step.value().top, units.value())
  }

  is_even = is_even_number(units)
  below = reach(rule, false, units.sign() <= 0, is_even)
  above = reach(rule, true, units.sign() >= 0, is_even)
  Interval {
    low: End {
      value: half_steps(units.mul_int(2).sub_int(below.half_steps), step),
      is_included: below.is_included,
    },
    high: End {
      value: half_steps(units.mul_int(2).add_int(above.half_steps), step),
      is_included: above.is_included,
    },
  }
}

// Returns the values that the rule rounds to `units * 10^place`, when it keeps as many significant
// digits as `units` has.
pub fn values_with_digits(units: Integer, place: Int, digits: Size, rule: Rule) -> Interval {
  proved require place > Int.min_value()
    and digits >= 1
    and has_digits(whole(units.value()), digits)
  claim every figure: Number {
    every x: Number {
      if is_multiple(figure, units.value(), ten_to(place)) {
        result.holds(x) == rounds_to_digits(rule, x, digits, figure)
      }
    }
  } by {
    digits_round_at_two_places(rule, x, digits, units.value(), place, figure)
  }

  range = values_rounded_to(units, ten_to_the(place), rule)
  proof units.abs().equals_by_value(power_of_ten(digits - 1))
  if units.abs() != power_of_ten(digits - 1) { return range }

  // Just under a power of ten, the steps are ten times finer: 994 to two digits isn't 1000.
  finer = values_rounded_to(units.mul_int(10), ten_to_the(place - 1), rule)

  // Both have the figure itself, which is where one gives way to the other.
  spec exact = number.times(whole(units.value()), ten_to(place))
  prove range.holds(exact) and finer.holds(exact)
  if units.negative { spliced(range, finer) } else { spliced(finer, range) }
}

// Returns the start of one interval and the end of another, which has a value in common with it.
fn spliced(lower: Interval, upper: Interval) -> Interval {
  claim every joint: Number {
    every x: Number {
      if lower.holds(joint) and upper.holds(joint) {
        result.holds(x) == if less(x, joint) { lower.holds(x) } else { upper.holds(x) }
          and if same(x, joint) { result.holds(x) and lower.holds(x) }
      }
    }
  }

  Interval { low: lower.low, high: upper.high }
}

data Reach { half_steps: Int, is_included: Bool }

// How far from a figure its true value can be, in one direction. Outward means away from 0, so
// from 0 itself both directions are outward.
fn reach(rule: Rule, is_upward: Bool, is_outward: Bool, is_even: Bool) -> Reach {
  nowhere = Reach { half_steps: 0, is_included: true }
  to_next_figure = Reach { half_steps: 2, is_included: false }
  match rule {
    :exact => nowhere
    :nearest => Reach { half_steps: 1, is_included: true }
    :half_up => Reach { half_steps: 1, is_included: not is_outward }
    :half_down => Reach { half_steps: 1, is_included: is_outward }
    :half_even => Reach { half_steps: 1, is_included: is_even }
    :half_ceiling => Reach { half_steps: 1, is_included: not is_upward }
    :half_floor => Reach { half_steps: 1, is_included: is_upward }
    :up => if is_outward { nowhere } else { to_next_figure }
    :down => if is_outward { to_next_figure } else { nowhere }
    :ceiling => if is_upward { nowhere } else { to_next_figure }
    :floor => if is_upward { to_next_figure } else { nowhere }
  }
}

fn is_even_number(n: Integer) -> Bool {
  claim result == (n.value() % 2 == 0)

  halved = n.div_rem_floor(Integer.from_int(2)) else panic("2 isn't 0")
  halved.remainder.is_zero()
}

fn half_steps(units: Integer, step: Fraction) -> Fraction {
  claim every x: Number {
    x_in_halves = 2 * (x.top * step.value().bottom)
    mark = units.value() * (x.bottom * step.value().top)
    less(x, result.value()) == (x_in_halves < mark)
      and less(result.value(), x) == (mark < x_in_halves)
  }

  Fraction.new(units.mul(step.numerator), step.denominator.mul_int(2))
}
