import ./helpers { Small, SmallInterval, over }

fn nudged(parts: (Small, Small)) -> Nudged {
  Nudged { base: Fraction.of(parts.0), nudges: Fraction.of(parts.1) }
}

test "they act as their values do, if a nudge is small enough" (
  a: (Small, Small),
  b: (Small, Small),
  factor: Small,
) {
  (x, y, nudge) = (nudged(a), nudged(b), over(1, 100))
  expect x.compare(y) == x.value(nudge).compare(y.value(nudge))
  expect x.add(y).value(nudge) == x.value(nudge).add(y.value(nudge))
  expect x.sub(y).add(y) == x
  expect x.mul(Fraction.of(factor)).value(nudge) == x.value(nudge).mul(Fraction.of(factor))
}

test "a value is between a range's nudged ends just if the range has it" (
  small: SmallInterval,
  n: Small,
) {
  (range, x) = (small.interval(), Nudged.of(Fraction.of(n)))
  is_too_low = range.low is some(low) and x.compare(Nudged.at(low, 1)) < 0
  is_too_high = range.high is some(high) and x.compare(Nudged.at(high, -1)) > 0
  expect small.has(n, 1) == not (is_too_low or is_too_high)
}

expect nudged((1, -4)).largest_nudge() == over(1, 4)
expect nudged((0, 2)).largest_nudge() is none
