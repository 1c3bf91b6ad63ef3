import ./combination
import ./helpers { Small, SmallInterval, network_of, printed, ranges_of, sum_of }
import ./lumping
import ./network { Equation, Limits, Network }
import ./overlap

// Adds each sum, and returns the factors for the first one that can't hold.
fn Simplex.add_all(edit self, network: Network, limits: Limits = Limits {}) -> Factors? {
  var budget = Budget.new(limits)
  for at, equation in network.equations {
    :sum(terms) = equation else panic("they're all sums")
    if @add_sum(at, terms, network.stated, edit budget) is some(factors) { return factors }
  }

  none
}

// An empty range is replaced by a blank, since a check never gets this far with one.
fn small_network(ranges: [SmallInterval], sums: [[Small; 6]]) -> Network {
  stated =
    ranges.map(small => if small.interval().is_empty() { Interval {} } else { small.interval() })
  network_of(
    stated,
    sums.map(multipliers => Equation.sum(List.filled_by(6, at => Term(at, multipliers[at])))),
  )
}

test "it finds values that fit, or factors that show there are none" (
  ranges: [SmallInterval; 6],
  sums: List<[Small; 6]>,
) {
  network = small_network(ranges, sums)
  var simplex = Simplex.new(), stated = ranges_of(network.stated)
  if simplex.add_all(network) is some(factors) {
    expect not combination.narrow(network, network.all_equations(), factors, edit stated)
  } else {
    expect sums.is_empty() or example.is_solution(network, simplex.values().values())
  }
}

test "the factors leave out a sum that has no part in the error" {
  network = network_of(stated: printed(["", "", "10", "14", ""]), equations: [
    sum_of(2, [0, 1]),
    sum_of(4, [0, 2]),
    sum_of(3, [0, 1]),
  ])

  var simplex = Simplex.new()
  expect simplex.add_all(network) is some(factors) and factors.keys() == [0, 2]
}

test "a conflict goes away without any sum that it needs" {
  // Figures 0 and 1 add up to both 10 and figure 4, which is 14.
  network = network_of(stated: printed(["", "", "10", "14", ""]), equations: [
    sum_of(2, [0, 1]),
    sum_of(4, [0, 1]),
    sum_of(3, [4]),
  ])

  var simplex = Simplex.new(), budget = Budget.new(Limits {})
  expect simplex.add_all(network) is not none
  for at in [2, 0, 1] {
    expect simplex.retry_without(at, edit budget) is none
    others = network_of(network.stated, network.equations[..at] + network.equations[at + 1..])
    values = simplex.values()
    expect example.is_solution(others, List.filled_by(5, figure => values[figure]))
  }
}

test "it stops at the limit on digits" {
  // Each figure is twice the one before, and the first is also the last.
  doubles = List.filled_by(100, at => sum_of(at + 1, [at, at]))
  network = network_of(List.filled(101, Interval {}), doubles + [sum_of(0, [100])])
  var cramped = Simplex.new(), roomy = Simplex.new()
  expect cramped.add_all(network, Limits { digits: 20 }) fails LimitReached {}
  expect roomy.add_all(network, Limits { digits: 40 }) is none
}

test "it moves figures into new ranges, or shows that it can't, time after time" (
  ranges: [SmallInterval; 6],
  sums: [[Small; 6]; 3],
  moves: List<[SmallInterval; 2]>,
) {
  var simplex = Simplex.new(), budget = Budget.new(Limits {})
  if simplex.add_all(small_network(ranges, sums)) is not none { return }
  for first_two in moves {
    network = small_network(first_two[..] + ranges[2..], sums)
    var stated = ranges_of(network.stated)
    if simplex.confine([0, 1], stated, edit budget) is some(factors) {
      expect not combination.narrow(network, network.all_equations(), factors, edit stated)
    } else {
      expect example.is_solution(network, simplex.values().values())
    }
  }
}

test "lumped figures give their sum as much slack as they would apart" {
  // Figures 0 and 1 add up to 10, and with two more to the total.
  total = each("14.4", "14.6")
  network = network_of(stated: printed(["", "", "10", "1", "2", total]), equations: [
    sum_of(2, [0, 1]),
    sum_of(5, [0, 1, 3, 4]),
  ])

  var simplex = Simplex.new(), budget = Budget.new(Limits {})
  lumped = lumping.bystanders(network, [0, 1], blanks: Set(), wanted: Set.of([2]))
  conflict = overlap.add_sums(network, [0, 1], edit simplex, edit budget, lumped)
  expect (conflict is none) == (total == "14.4")
  expect simplex.values().keys() == [0, 1, 2]
}
