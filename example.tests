import ./helpers { SmallInterval, exactly, network_of, over, printed, ratio_of, sum_of }

// Settles a network that has only one group.
fn settled(network: Network) -> List<Fraction>? {
  group = network.groups(network.all_equations())[0]
  var ranges = try network.narrow(group, Limits {})
  if not settle_by_equation(network, group, edit ranges) { return none }
  List
    .filled_by(network.stated.size, figure => figure)
    .filter_map(figure => ranges.of(figure).only_value())
}

test "a value is picked from any range that has one, and is 0 only if it must be" (
  small: SmallInterval,
) {
  range = small.interval()
  expect (pick(range) is none) == range.is_empty()
  if pick(range) is some(value) {
    expect range.has(value) and (value.sign() == 0) == (range == exactly(0))
  }
}

test "a picked value is short, and near the middle" {
  expect pick(printed(["33"])[0]) == over(33, 1)
  expect pick(Interval.point(over(1, 3)).hull(Interval.point(over(1, 2)))) == over(42, 100)
}

test "the check refuses values that are out of range, break an equation or are missing" {
  network = network_of(
    stated: [Interval {}, Interval {}, Interval {}, Interval {}, printed(["0"])[0]],
    equations: [sum_of(2, [0, 1]), ratio_of(3, 0, 2, 100)],
  )

  expect is_solution(network, [1, 3, 4, 25, 0].map(n => Fraction.of(n)))
  wrong: List<List<Int>> = [
    [1, 3, 4, 25, 1],
    [1, 2, 4, 25, 0],
    [1, 3, 4, 26, 0],
    [0, 0, 0, 25, 0],
    [1, 3, 4, 25],
  ]
  for values in wrong {
    expect not is_solution(network, values.map(n => Fraction.of(n)))
  }
}

test "one equation is settled whenever narrowing leaves room" (
  a: SmallInterval,
  b: SmallInterval,
  c: SmallInterval,
  is_sum: Bool,
) {
  network = network_of(stated: [a.interval(), b.interval(), c.interval()], equations: [
    if is_sum { sum_of(0, [1, 2]) } else { ratio_of(0, 1, 2, 2) },
  ])

  if network.narrow(network.excerpt([0]), Limits {}) is none { return }
  expect settled(network) is some(values) and is_solution(network, values)
}

test "a long sum with almost no slack is settled" {
  network = network_of(stated: printed(List.filled(1000, "1")) + [exactly(1499)], equations: [
    sum_of(1000, List.filled_by(1000, at => at)),
  ])

  expect settled(network) is some(values) and is_solution(network, values)
}
