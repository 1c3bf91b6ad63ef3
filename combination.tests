import ./helpers { Small, network_of, printed, ranges_of, sum_of }
import ./fraction { Fraction }

// Figure 2 is the sum of figures 0 and 1, and figure 3 counts figure 1 twice.
fn narrowed(figures: [Str], first: Int, second: Int) -> Ranges? {
  network = network_of(printed(figures), [sum_of(2, [0, 1]), sum_of(3, [0, 1, 1])])
  var factors: Factors = Map(), ranges = ranges_of(network.stated)
  for at, factor in [first, second] { factors[at] = Integer.from_int(factor) }
  if narrow(network, [0, 1], factors, edit ranges) { ranges } else { none }
}

test "a combination that cancels one blank bounds the other" {
  expect narrowed(["", "", "10", "14"], -1, 1) is some(ranges) and "{ranges.of(1)}" == "(3, 5)"
  expect narrowed(["", "", "10", "14"], 2, -1) is some(other) and "{other.of(0)}" == "(4.5, 7.5)"
}

test "a combination finds an error that neither sum shows" {
  expect narrowed(["", "6", "10", "14"], 1, 0) is not none
  expect narrowed(["", "6", "10", "14"], 0, 1) is not none
  expect narrowed(["", "6", "10", "14"], 1, -1) is none
}

test "no factors lose the true values" (x: Small, y: Small, first: Int, second: Int) {
  ranges = narrowed(["", "{y}", "{x + y}", "{x + 2 * y}"], first, second) else panic("it's honest")
  for figure, value in [x, y, x + y, x + 2 * y] { expect ranges.of(figure).has(Fraction.of(value)) }
}
