import ./helpers { SmallInterval, over }

test "an interval is empty exactly when it has no value" (a: SmallInterval) {
  var has_any = false
  for halves in -10..=10 {
    expect a.interval().has(over(halves, 2)) == a.has(halves, 2)
    if a.has(halves, 2) { has_any = true }
  }

  expect a.interval().is_empty() == not has_any
}

// The claims say that no sum is lost. This says that nothing else gets in.
test "adding intervals gives only the sums of their values" (a: SmallInterval, b: SmallInterval) {
  if a.interval().is_empty() or b.interval().is_empty() { return }
  sums = a.interval().add(b.interval())
  for halves in -18..=18 {
    var is_sum = false
    for quarters in -60..=60 {
      if a.has(quarters, 4) and b.has(2 * halves - quarters, 4) { is_sum = true }
    }

    expect sums.has(over(halves, 2)) == is_sum
  }
}

test "an interval prints which of its ends it includes" {
  expect "{SmallInterval { low: (1, true), high: (2, false) }.interval()}" == "[1, 2)"
  expect "{SmallInterval { low: (-1, false), high: (2, true) }.interval()}" == "(-1, 2]"
  expect "{Interval {}} {Interval.point(over(5, 2))}" == "(-inf, inf) 2.5"
}

test "an end that's too long is moved outward, or dropped" {
  expect "{Interval.point(over(1, 30_000)).shortened(3)}" == "[0, 0.001]"
  expect "{Interval.point(over(1, 300)).shortened(3)}" == "1/300"
  expect "{Interval.point(over(100_000, 1)).shortened(3)}" == "(-inf, inf)"
}

test "whole ends keep just the whole numbers that were there" (a: SmallInterval) {
  bottom = each(1, 2, 3)
  rounded = a.interval().scaled(over(1, bottom)).with_whole_ends()
  for n in -6..=6 { expect rounded.has(Fraction.of(n)) == a.has(n * bottom, 1) }
  for known in [rounded.low, rounded.high] {
    if known is some(end) { expect end.is_included and end.value.is_whole() }
  }
}
