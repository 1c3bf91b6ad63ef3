// Narrows figures through a ratio.
//
// It takes each combination of signs by itself. A share that's printed as 0% could be on either
// side of 0, and dividing by all of its range at once would say nothing.

import ./fraction { Fraction }
import ./interval { Interval }
import ./number { Number, Values, negative_of, same, times }
import ./positive
import ./ranges { Ranges }

pub type Scale = Int where it >= 1

// Says that `quotient = per * part / denominator`. All but `per` are figures. A caller knows the
// denominator as the ratio's whole, but inside the package that word is kept for whole numbers.
pub data Ratio { quotient: Size, part: Size, denominator: Size, per: Scale }

pub spec fn Ratio.holds(self, values: Values) -> Bool { @triple(values).is_ratio(@per) }

// A value for each of a ratio's figures.
pub spec data Triple { quotient: Number, part: Number, denominator: Number }

pub spec fn Ratio.triple(self, values: Values) -> Triple {
  Triple {
    quotient: values.at(@quotient),
    part: values.at(@part),
    denominator: values.at(@denominator),
  }
}

pub spec fn Triple.is_ratio(self, per: Int) -> Bool {
  @denominator.top != 0 and same(times(@quotient, @denominator), times(@part, number.whole(per)))
}

// A range for each of a ratio's figures.
data Sides { quotient: Interval, part: Interval, denominator: Interval }

spec fn Sides.hold(self, x: Triple) -> Bool {
  @quotient.holds(x.quotient) and @part.holds(x.part) and @denominator.holds(x.denominator)
}

spec fn covers(sides: Sides?, x: Triple) -> Bool { sides is some(found) and found.hold(x) }

// Narrows each figure to what the other two leave for it. Returns false if nothing fits.
pub fn Ratio.narrow(self, edit ranges: Ranges) -> Bool {
  claim every values: Values {
    if (old ranges).allows(values) and @holds(values) { result and ranges.allows(values) }
  } by {
    share_of_itself(@triple(values), @per)
  }

  // The rest takes the three to be independent, so it wouldn't see that a total is 100% of itself.
  if @part == @denominator and not ranges.tighten(@quotient, Interval.point(Fraction.of(@per))) {
    return false
  }

  sides = narrowed(@sides(ranges), @per) else return false
  ranges.tighten(@quotient, sides.quotient)
    and ranges.tighten(@part, sides.part)
    and ranges.tighten(@denominator, sides.denominator)
}

// Keeps the denominator above 0 if the ratio allows that, and otherwise below. This may lose
// solutions, but it leaves no gap in any figure's range, so it's a step toward choosing one.
pub fn Ratio.choose_sign_of_denominator(self, edit ranges: Ranges) -> Bool {
  above_zero = positive.part_of(Interval {})
  can_be_positive = with_positive_denominator(@sides(ranges), @per) is not none
  ranges.tighten(@denominator, if can_be_positive { above_zero } else { above_zero.neg() })
}

fn Ratio.sides(self, ranges: Ranges) -> Sides {
  Sides {
    quotient: ranges.of(@quotient),
    part: ranges.of(@part),
    denominator: ranges.of(@denominator),
  }
}

fn narrowed(sides: Sides, per: Scale) -> Sides? {
  claim every x: Triple {
    if sides.hold(x) and x.is_ratio(per) { covers(result, x) }
  } by {
    negation_keeps_ratio(x, per)
  }

  if sides.denominator.low is some(end) and end.value.sign() >= 0 {
    return with_positive_denominator(sides, per)
  }

  below_zero = with_positive_denominator(sides.negate_denominator(), per)
  either(with_positive_denominator(sides, per), below_zero.map(found => found.negate_denominator()))
}

fn with_positive_denominator(sides: Sides, per: Scale) -> Sides? {
  claim every x: Triple {
    if sides.hold(x) and x.is_ratio(per) and x.denominator.top > 0 { covers(result, x) }
  } by {
    negation_keeps_ratio(x, per)
  }

  below_zero = with_all_positive(sides.negate_quotient(), per).map(found => found.negate_quotient())
  either(either(below_zero, with_zero_quotient(sides, per)), with_all_positive(sides, per))
}

fn with_zero_quotient(sides: Sides, per: Scale) -> Sides? {
  claim every x: Triple {
    if sides.hold(x) and x.is_ratio(per) and x.denominator.top > 0 and x.quotient.top == 0 {
      covers(result, x)
    }
  } by {
    sign_of_part(x, per)
  }

  zero = Interval.point(Fraction.of(0))
  Sides {
    quotient: sides.quotient.meet(zero),
    part: sides.part.meet(zero),
    denominator: positive.part_of(sides.denominator),
  }.unless_empty()
}

fn with_all_positive(sides: Sides, per: Scale) -> Sides? {
  claim every x: Triple {
    if sides.hold(x) and x.is_ratio(per) and x.denominator.top > 0 and x.quotient.top > 0 {
      covers(result, x)
    }
  }

  Sides { quotient, part, denominator } = try sides.positive_parts()
  scale = Interval.point(Fraction.of(per))

  // Both of these are ranges for quotient * denominator, which is also part * per.
  from_part = positive.product(part, scale)
  from_others = positive.product(quotient, denominator)
  prove every x: Triple {
    if sides.hold(x) and x.is_ratio(per) and x.denominator.top > 0 and x.quotient.top > 0 {
      from_part.holds(times(x.quotient, x.denominator))
        and from_others.holds(times(x.part, number.whole(per)))
    }
  } by {
    sign_of_part(x, per)
    prove from_part.holds(times(x.part, number.whole(per)))
    prove from_others.holds(times(x.quotient, x.denominator))
  }

  Sides {
    quotient: quotient.meet(positive.quotient(from_part, denominator)),
    part: part.meet(positive.quotient(from_others, scale)),
    denominator: denominator.meet(positive.quotient(from_part, quotient)),
  }.unless_empty()
}

fn Sides.positive_parts(self) -> Sides? {
  claim every x: Triple {
    if @hold(x) and x.quotient.top > 0 and x.part.top > 0 and x.denominator.top > 0 {
      covers(result, x)
    }
  }

  Sides {
    quotient: positive.part_of(@quotient),
    part: positive.part_of(@part),
    denominator: positive.part_of(@denominator),
  }.unless_empty()
}

// A ratio still holds if its part is negated along with one of the other two.
fn Sides.negate_denominator(self) -> Sides {
  claim every x: Triple { result.hold(x.negate_denominator()) == @hold(x) }
  claim every x: Triple { result.hold(x) == @hold(x.negate_denominator()) }

  Sides { quotient: @quotient, part: @part.neg(), denominator: @denominator.neg() }
}

fn Sides.negate_quotient(self) -> Sides {
  claim every x: Triple { result.hold(x.negate_quotient()) == @hold(x) }
  claim every x: Triple { result.hold(x) == @hold(x.negate_quotient()) }

  Sides { quotient: @quotient.neg(), part: @part.neg(), denominator: @denominator }
}

fn Sides.unless_empty(self) -> Sides? {
  claim every x: Triple {
    if @hold(x) { covers(result, x) }
  }

  if @quotient.is_empty() or @part.is_empty() or @denominator.is_empty() { none } else { self }
}

fn either(a: Sides?, b: Sides?) -> Sides? {
  claim every x: Triple {
    if covers(a, x) or covers(b, x) { covers(result, x) }
  }

  first = a else return b
  second = b else return a
  Sides {
    quotient: first.quotient.hull(second.quotient),
    part: first.part.hull(second.part),
    denominator: first.denominator.hull(second.denominator),
  }
}

spec fn Triple.negate_denominator(self) -> Triple {
  Triple { quotient: @quotient, part: negative_of(@part), denominator: negative_of(@denominator) }
}

spec fn Triple.negate_quotient(self) -> Triple {
  Triple { quotient: negative_of(@quotient), part: negative_of(@part), denominator: @denominator }
}

proof fn negation_keeps_ratio(x: Triple, per: Int) {
  claim x.negate_denominator().is_ratio(per) == x.is_ratio(per)
  claim x.negate_quotient().is_ratio(per) == x.is_ratio(per)
}

proof fn share_of_itself(x: Triple, per: Int) {
  claim if x.is_ratio(per) and x.part == x.denominator { same(x.quotient, number.whole(per)) }
}

proof fn sign_of_part(x: Triple, per: Int) {
  claim if x.is_ratio(per) and x.denominator.top > 0 and per > 0 {
    x.part.top.sign() == x.quotient.top.sign()
  }
}
