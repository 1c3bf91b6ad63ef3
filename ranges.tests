import ./helpers { over }
import ./interval { End }

test "a count's range has whole ends, and starts at 0" {
  var ranges = Ranges.new(200)
  ranges.add_count(0)
  expect ranges.tighten(0, Interval { high: End { value: over(3, 1), is_included: false } })
  expect "{ranges.of(0)}" == "[0, 2]"
  expect not ranges.tighten(0, Interval.point(over(3, 2)))
}

test "an end that's too long to keep still rules out the whole number next to it" {
  var ranges = Ranges.new(3)
  ranges.add_count(0)
  expect ranges.tighten(0, Interval.at_least(over(5_000_001, 1_000_000)))
  expect "{ranges.of(0)}" == "[6, inf)"
}
