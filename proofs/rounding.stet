// Lemmas that take the claim on `values_rounded_to` from a number of steps to a figure, and from
// one step to significant digits.

part of rounding

proof fn scaling_keeps_rounding(rule: Rule, top: Int, bottom: Int, units: Int, factor: Int) {
  require bottom > 0, factor > 0
  claim rounds_to(rule, top * factor, bottom * factor, units) == rounds_to(rule, top, bottom, units)
}

proof fn rounding_goes_by_value(rule: Rule, a: Number, b: Number, units: Int) {
  require same(a, b)
  claim rounds_to(rule, a.top, a.bottom, units) == rounds_to(rule, b.top, b.bottom, units)

  scaling_keeps_rounding(rule, a.top, a.bottom, units, b.bottom)
}

// The step may be written in two ways, since a Fraction is in lowest terms.
pub proof fn units_give_figure(
  rule: Rule,
  units: Int,
  step: Number,
  same_step: Number,
  figure: Number,
) {
  require step.top > 0,
    same_step.top > 0,
    same(step, same_step),
    is_multiple(figure, units, same_step)
  claim every x: Number {
    rounds_to(rule, x.top * step.bottom, x.bottom * step.top, units)
      == rounds_to_step(rule, x, same_step, figure)
  } by {
    rounding_goes_by_value(rule, in_steps(x, step), in_steps(x, same_step), units)
  }
}

spec fn rounds_to_units(rule: Rule, x: Number, place: Int, units: Int) -> Bool {
  rounds_to(rule, x.top * ten_to(place).bottom, x.bottom * ten_to(place).top, units)
}

// Rounding keeps the number of digits, unless it reaches the next power of ten.
proof fn rounding_keeps_digits(rule: Rule, y: Number, units: Int, least: Int) {
  require least >= 1, rounds_to(rule, y.top, y.bottom, units)
  claim if least * y.bottom <= y.top.abs() < 10 * least * y.bottom {
    least <= units.abs() <= 10 * least
  }

  claim if units.abs() > least { least * y.bottom <= y.top.abs() }
  claim if units.abs() < 10 * least { y.top.abs() < 10 * least * y.bottom }
  claim if units != 0 { y.top.sign() == units.sign() }
}

// `least` is the fewest units that have the right number of digits. Rounding at another place can
// give the same figure only by carrying into one more digit.
proof fn only_two_places_give(
  figure: Number,
  least: Int,
  units: Int,
  place: Int,
  other_units: Int,
  other: Int,
) {
  require least >= 1, least <= units.abs() < 10 * least, least <= other_units.abs() <= 10 * least
  require is_multiple(figure, units, ten_to(place)), is_multiple(figure, other_units, ten_to(other))
  claim other == place or (other == place - 1 and units.abs() == least)

  if other > place {
    number.lower_place_adds_zeros(figure, other_units, other, place)
  }

  if other < place { number.lower_place_adds_zeros(figure, units, place, other) }
}

proof fn place_is_one_of_two(
  rule: Rule,
  x: Number,
  digits: Int,
  units: Int,
  place: Int,
  figure: Number,
  other: Int,
) {
  require has_digits(whole(units), digits), is_multiple(figure, units, ten_to(place))
  require rounds_at_place(rule, x, digits, other, figure)
  claim other == place or (other == place - 1 and units.abs() == power(10, digits - 1))

  steps = in_steps(x, ten_to(other))
  unfold rounds_at_place(rule, x, digits, other, figure)
  unfold rounds_to_step(rule, x, ten_to(other), figure)
  prove every rounded: AnyInt {
    if is_multiple(figure, rounded.n, ten_to(other))
        and rounds_to(rule, steps.top, steps.bottom, rounded.n) {
      other == place or (other == place - 1 and units.abs() == power(10, digits - 1))
    }
  } by {
    only_two_places_give(figure, power(10, digits - 1), units, place, rounded.n, other)
  }
}

// Whether `x` is nearer to 0 than `units * 10^place`, if they have the same sign.
spec fn is_inside(x: Number, units: Int, place: Int) -> Bool {
  exact = number.times(whole(units), ten_to(place))
  if units < 0 { less(exact, x) } else { less(x, exact) }
}

proof fn inside_in_steps(x: Number, units: Int, place: Int) {
  spec y = in_steps(x, ten_to(place))
  claim is_inside(x, units, place)
    == if units < 0 { units * y.bottom < y.top } else { y.top < units * y.bottom }
}

proof fn inside_at_either_place(x: Number, units: Int, place: Int) {
  claim is_inside(x, units, place) == is_inside(x, 10 * units, place - 1)
}

proof fn rounds_at_own_place(
  rule: Rule,
  x: Number,
  digits: Int,
  units: Int,
  place: Int,
  figure: Number,
) {
  require is_multiple(figure, units, ten_to(place))

  spec least = power(10, digits - 1)

  require least <= units.abs() <= 10 * least

  claim rounds_at_place(rule, x, digits, place, figure)
    == (rounds_to_units(rule, x, place, units)
      and not (units.abs() == least and is_inside(x, units, place))
      and not (units.abs() == 10 * least and not is_inside(x, units, place)))
  claim if rounds_to_units(rule, x, place, units) { x.top != 0 }

  y = in_steps(x, ten_to(place))
  prove y == Number { top: x.top * ten_to(place).bottom, bottom: x.bottom * ten_to(place).top }
  units_give_figure(rule, units, ten_to(place), ten_to(place), figure)
  prove rounds_to_step(rule, x, ten_to(place), figure) == rounds_to_units(rule, x, place, units)
  inside_in_steps(x, units, place)
  if rounds_to_units(rule, x, place, units) { rounding_keeps_digits(rule, y, units, least) }
}

// Only a power of ten is also reached from the place below its own, and only from nearer to 0.
proof fn digits_round_at_two_places(
  rule: Rule,
  x: Number,
  digits: Int,
  units: Int,
  place: Int,
  figure: Number,
) {
  require has_digits(whole(units), digits), is_multiple(figure, units, ten_to(place))
  claim rounds_to_digits(rule, x, digits, figure)
    == if units.abs() == power(10, digits - 1) and is_inside(x, units, place) {
      rounds_to_units(rule, x, place - 1, 10 * units)
    } else {
      rounds_to_units(rule, x, place, units)
    }

  is_power = units.abs() == power(10, digits - 1)
  prove figure.top != 0
  rounds_at_own_place(rule, x, digits, units, AnyInt { n: place }.n, figure)
  if is_power {
    rounds_at_own_place(rule, x, digits, 10 * units, AnyInt { n: place - 1 }.n, figure)
    inside_at_either_place(x, units, place)
  }

  prove every other: AnyInt {
    if rounds_at_place(rule, x, digits, other.n, figure) {
      other.n == place or (other.n == place - 1 and is_power)
    }
  } by {
    place_is_one_of_two(rule, x, digits, units, place, figure, other.n)
  }
}

pub proof fn only_zero_rounds_to_zero(rule: Rule, x: Number, digits: Int, figure: Number) {
  require figure.top == 0
  claim rounds_to_digits(rule, x, digits, figure) == (x.top == 0)

  prove every place: AnyInt { not rounds_at_place(rule, x, digits, place.n, figure) }
}

// A figure that some value rounds to has only zeros after its significant digits.
pub proof fn rounded_figure_ends_in_zeros(
  rule: Rule,
  x: Number,
  digits: Int,
  figure: Number,
  units: Int,
  place: Int,
  shown: Int,
) {
  require digits >= 1,
    shown >= 1,
    has_digits(whole(units), shown),
    is_multiple(figure, units, ten_to(place))

  spec last = place + shown - digits
  claim if rounds_to_digits(rule, x, digits, figure) { is_any_multiple(figure, ten_to(last)) }

  prove every other: AnyInt {
    if rounds_at_place(rule, x, digits, other.n, figure) { is_any_multiple(figure, ten_to(last)) }
  } by {
    steps = in_steps(x, ten_to(other.n))
    prove every rounded: AnyInt {
      if is_multiple(figure, rounded.n, ten_to(other.n))
          and rounds_to(rule, steps.top, steps.bottom, rounded.n) {
        is_any_multiple(figure, ten_to(last))
      }
    } by {
      number.few_units_end_in_zeros(figure, units, place, shown, rounded.n, other.n, digits)
    }
  }
}
