import ./helpers { network_of, printed, sum_of }

test "a budget allows just so many steps for each unit of effort" {
  effort = each(0, 1, 3)
  var budget = Budget.new(Limits { effort })
  budget.spend(effort * steps_per_effort)
  expect budget.spend(1) fails LimitReached {}
}

test "a long number costs more than a short one" {
  var short = Budget.new(Limits {}), long = Budget.new(Limits {})
  short.spend_on(Fraction.of(7))
  long.spend_on(fraction.ten_to_the(each(150, -150)))
  expect long.steps_left < short.steps_left < Budget.new(Limits {}).steps_left
}

test "a number that's over the limit on digits is refused" {
  var budget = Budget.new(Limits { digits: 20 })
  budget.spend_on(fraction.ten_to_the(each(20, -20)))
  expect budget.spend_on(fraction.ten_to_the(each(25, -25))) fails LimitReached {}
}

test "a group's own budget is a sweep for each unit of effort, or more if it's small" {
  (figures, sweeps) = each((100, 30), (1000, 3), (2000, 3))
  network = network_of(printed(List.filled(figures, "")), [
    sum_of(0, List.filled_by(figures - 1, at => at + 1)),
  ])
  group = network.everything()
  own = Budget.for_group(network, group, Limits { effort: 3 })
  expect own.steps_left == sweeps * steps_to_sweep(network, group)
}
