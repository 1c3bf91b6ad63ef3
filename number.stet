// The rational numbers as claims see them, and the facts about them that the proofs use. Nothing
// here is compiled.

import big { power }

// `top / bottom`, of any size, and not always in lowest terms.
pub spec data Number { top: Int, bottom: Int } where bottom > 0

// A true value for each figure, by the figure's position.
pub spec data Values { numbers: List<Number> }

pub spec fn Values.at(self, figure: Int) -> Number { @numbers.get(figure) else whole(0) }

pub spec fn whole(n: Int) -> Number { Number { top: n, bottom: 1 } }

pub spec fn is_whole(x: Number) -> Bool {
  opaque

  x.top % x.bottom == 0
}

// Whether it's a whole number, 0 or more.
pub spec fn is_count(x: Number) -> Bool { is_whole(x) and x.top >= 0 }

pub spec fn less(a: Number, b: Number) -> Bool {
  opaque

  a.top * b.bottom < b.top * a.bottom
}

pub spec fn same(a: Number, b: Number) -> Bool { not less(a, b) and not less(b, a) }

pub spec fn negative_of(a: Number) -> Number { Number { top: -a.top, bottom: a.bottom } }

pub spec fn plus(a: Number, b: Number) -> Number {
  opaque

  Number { top: a.top * b.bottom + b.top * a.bottom, bottom: a.bottom * b.bottom }
}

pub spec fn times(a: Number, b: Number) -> Number {
  opaque

  Number { top: a.top * b.top, bottom: a.bottom * b.bottom }
}

pub spec fn inverse_of(a: Number) -> Number {
  if a.top > 0 { Number { top: a.bottom, bottom: a.top } } else { whole(0) }
}

pub spec fn ten_to(exponent: Int) -> Number {
  // `power` is 1 for an exponent that isn't positive.
  Number { top: power(10, exponent), bottom: power(10, -exponent) }
}

// A whole number of any size and either sign. In `any n: Int`, n would have only 64 bits.
pub spec data AnyInt { n: Int }

// Whether `x` is `units` times `step`.
pub spec fn is_multiple(x: Number, units: Int, step: Number) -> Bool {
  opaque

  x.top * step.bottom == units * step.top * x.bottom
}

pub spec fn is_any_multiple(x: Number, step: Number) -> Bool {
  any units: AnyInt { is_multiple(x, units.n, step) }
}

pub proof fn order_is_asymmetric(a: Number, b: Number) {
  about less(a, b)
  claim not (less(a, b) and less(b, a))
}

// With `order_is_asymmetric`, this gives every form of transitivity.
pub proof fn order_is_total(a: Number, b: Number, c: Number) {
  about less(a, c), less(a, b)
  claim if less(a, c) { less(a, b) or less(b, c) }
}

proof fn adding_keeps_order(a: Number, b: Number, c: Number) {
  claim less(plus(a, c), plus(b, c)) == less(a, b)
  claim less(plus(c, a), plus(c, b)) == less(a, b)
}

pub proof fn sums_keep_order(a: Number, b: Number, x: Number, y: Number) {
  about plus(a, b), plus(x, y)
  claim if not less(x, a) and not less(y, b) {
    not less(plus(x, y), plus(a, b))
      and if less(a, x) or less(b, y) { less(plus(a, b), plus(x, y)) }
  }

  adding_keeps_order(a, x, b)
  adding_keeps_order(x, a, b)
  adding_keeps_order(b, y, x)
}

pub proof fn multiplying_keeps_order(a: Number, b: Number, c: Number) {
  require c.top > 0
  claim less(times(a, c), times(b, c)) == less(a, b)
  claim less(times(c, a), times(c, b)) == less(a, b)
}

pub proof fn addition_swaps(a: Number, b: Number, c: Number) {
  claim plus(plus(a, b), c) == plus(plus(a, c), b)
  claim plus(plus(a, b), c) == plus(a, plus(b, c))
}

pub proof fn sum_cancels_early(x: Number, y: Number, m: Int, n: Int, common: Int, total: Number) {
  require common > 0, x.bottom == m * common, y.bottom == n * common
  require same(total, Number { top: x.top * n + y.top * m, bottom: common })
  claim total.top * plus(x, y).bottom == plus(x, y).top * (total.bottom * m * n)
}

pub proof fn product_cancels_early(x: Number, y: Number, a: Number, b: Number) {
  require same(a, Number { top: x.top, bottom: y.bottom })
  require same(b, Number { top: y.top, bottom: x.bottom })
  claim same(times(a, b), times(x, y))
}

pub proof fn multiples_add(x: Number, a: Int, b: Int) {
  claim same(times(x, whole(a + b)), plus(times(x, whole(a)), times(x, whole(b))))
}

// If `scaled` is `factor` times `total`, it stays so when each gets its own multiple of `x`.
pub proof fn multiplication_distributes(
  scaled: Number,
  total: Number,
  x: Number,
  multiplier: Int,
  factor: Int,
) {
  claim if same(scaled, times(total, whole(factor))) {
    same(
      plus(scaled, times(x, whole(multiplier * factor))),
      times(plus(total, times(x, whole(multiplier))), whole(factor)),
    )
  }
}

pub proof fn whole_multiple_keeps_whole(total: Number, x: Number, multiplier: Int) {
  require is_whole(total), is_whole(x)
  claim is_whole(plus(total, times(x, whole(multiplier))))
}

pub spec fn is_divisible(x: Number, divisor: Int) -> Bool {
  divisor != 0 and x.top % (x.bottom * divisor) == 0
}

pub proof fn divisible_multiple_is_whole(x: Number, multiplier: Int) {
  claim if is_divisible(times(x, whole(multiplier)), multiplier) { is_whole(x) }
}

// Adding a multiple of `divisor` can't make a number divisible by it.
pub proof fn multiple_keeps_remainder(total: Number, x: Number, multiplier: Int, divisor: Int) {
  spec added = plus(total, times(x, whole(multiplier)))

  require is_whole(x), divisor != 0, multiplier % divisor == 0

  claim if is_divisible(added, divisor) { is_divisible(total, divisor) }

  if is_divisible(added, divisor) {
    (n, m, k) = (added.top / (added.bottom * divisor), x.top / x.bottom, multiplier / divisor)
    prove total.top == (n - m * k) * (total.bottom * divisor)
  }
}

// Either part of a sum is the sum without the other.
pub proof fn subtraction_undoes_addition(a: Number, b: Number) {
  claim same(plus(plus(a, b), negative_of(a)), b)
  claim same(plus(plus(a, b), negative_of(b)), a)
}

pub proof fn difference_is_positive(low: Number, high: Number) {
  require less(low, high)
  claim every width: Number {
    if same(width, plus(high, negative_of(low))) { width.top > 0 }
  }
}

pub proof fn products_keep_order(a: Number, b: Number, x: Number, y: Number) {
  about times(a, b), times(x, y)
  claim if a.top > 0
      and b.top > 0
      and x.top > 0
      and y.top > 0
      and not less(x, a)
      and not less(y, b) {
    not less(times(x, y), times(a, b))
      and if less(a, x) or less(b, y) { less(times(a, b), times(x, y)) }
  }

  if b.top > 0 and x.top > 0 {
    multiplying_keeps_order(a, x, b)
    multiplying_keeps_order(x, a, b)
    multiplying_keeps_order(y, b, x)
  }
}

// Either factor of a product is the product divided by the other.
pub proof fn division_undoes_multiplication(a: Number, b: Number) {
  require a.top > 0, b.top > 0
  claim times(a, b).top > 0
  claim same(times(times(a, b), inverse_of(a)), b)
  claim same(times(times(a, b), inverse_of(b)), a)
}

pub proof fn units_are_unique(x: Number, step: Number, units: Int, other: Int) {
  about is_multiple(x, units, step), is_multiple(x, other, step)
  claim if step.top > 0 and is_multiple(x, units, step) and is_multiple(x, other, step) {
    units == other
  }
}

pub proof fn multiples_go_by_value(
  x: Number,
  y: Number,
  units: Int,
  step: Number,
  other_step: Number,
) {
  require same(x, y), same(step, other_step)
  claim is_multiple(x, units, step) == is_multiple(y, units, other_step)
}

proof fn powers_shift(low: Int, high: Int) {
  require low <= high
  claim ten_to(high).top * ten_to(low).bottom
    == power(10, high - low) * ten_to(low).top * ten_to(high).bottom

  if low >= 0 {
    big.exponents_add(10, high - low, low)
  } else {
    if high >= 0 {
      big.exponents_add(10, high, -low)
    } else {
      big.exponents_add(10, high - low, -high)
    }
  }
}

proof fn finer_step_scales_units(x: Number, units: Int, step: Number, finer: Number, factor: Int) {
  require step.top * finer.bottom == factor * finer.top * step.bottom
  claim is_multiple(x, units, step) == is_multiple(x, units * factor, finer)
}

// Measuring in a lower power of ten adds zeros to the units.
pub proof fn lower_place_adds_zeros(x: Number, units: Int, place: Int, lower: Int) {
  require lower <= place, is_multiple(x, units, ten_to(place))
  claim is_multiple(x, units * power(10, place - lower), ten_to(lower))

  powers_shift(lower, place)
}

// Whether `x` has just so many digits before the point.
pub spec fn has_digits(x: Number, digits: Int) -> Bool {
  least = power(10, digits - 1)
  least * x.bottom <= x.top.abs() < 10 * least * x.bottom
}

pub proof fn zeros_add_digits(n: Int, digits: Int, zeros: Int) {
  require digits >= 1, zeros >= 0
  claim has_digits(whole(n * power(10, zeros)), digits + zeros) == has_digits(whole(n), digits)
}

pub proof fn decimal_shows_digits(n: Int) {
  require n > 0
  decreases n
  claim decimal(n).size >= 1 and has_digits(whole(n), decimal(n).size)

  if n >= 10 { decimal_shows_digits(n / 10) }
}

// Moving the last place by some digits changes the length of the units by as many.
pub proof fn digits_follow_place(
  x: Number,
  units: Int,
  place: Int,
  digits: Int,
  other_units: Int,
  other_digits: Int,
) {
  spec other_place = place + digits - other_digits

  require digits >= 1, other_digits >= 1, has_digits(whole(units), digits)
  require is_multiple(x, units, ten_to(place)), is_multiple(x, other_units, ten_to(other_place))

  claim has_digits(whole(other_units), other_digits)

  if other_place <= place {
    lower_place_adds_zeros(x, units, place, other_place)
    zeros_add_digits(units, digits, place - other_place)
  } else {
    lower_place_adds_zeros(x, other_units, other_place, place)
    zeros_add_digits(other_units, other_digits, other_place - place)
  }
}

// If at most 10^`digits` units give `x` at some place, then only zeros follow its first
// `digits`.
pub proof fn few_units_end_in_zeros(
  x: Number,
  units: Int,
  place: Int,
  shown: Int,
  short: Int,
  other: Int,
  digits: Int,
) {
  spec last = place + shown - digits

  require digits >= 1,
    shown >= 1,
    has_digits(whole(units), shown),
    is_multiple(x, units, ten_to(place))
  require short.abs() <= 10 * power(10, digits - 1), is_multiple(x, short, ten_to(other))

  claim is_any_multiple(x, ten_to(last))

  if other >= last {
    lower_place_adds_zeros(x, short, other, last)
  } else {
    least = power(10, digits - 1)
    digits_follow_place(x, units, place, shown, short, digits + last - other)
    big.exponents_add(10, digits - 1, last - other)
    prove short.abs() == 10 * least and power(10, last - other) == 10
    signed_least = if short < 0 { -least } else { least }
    finer_step_scales_units(x, signed_least, ten_to(last), ten_to(other), 10)
  }
}
