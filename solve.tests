import ./helpers { exactly, network_of, printed, ratio_of, sum_of }
import ./network { Equation }

fn blamed(network: Network, limits: Limits = Limits {}) -> List<List<Size>> {
  :contradicted(found) = solve(network, limits) else return []
  found.map(excerpt => excerpt.equations.sorted())
}

test "each equation that's wrong by itself is blamed by itself" {
  network = network_of(stated: printed(["10", "20", "90", "5", "99", "15"]), equations: [
    sum_of(2, [0, 1]),
    sum_of(5, [0, 3]),
    sum_of(4, [1, 3]),
  ])

  expect blamed(network) == [[0], [2]]
}

// Figure 1 is a blank that has to equal figure 0 and 48 others like it, but also the last.
fn star(last: Str) -> Network {
  network_of(
    stated: printed(["10.0", ""] + List.filled(48, "10") + [last]),
    equations: [sum_of(1, [0])] + List.filled_by(49, at => sum_of(1, [at + 2])),
  )
}

test "equations that a contradiction doesn't need aren't blamed" {
  expect blamed(star("10.3")) == [[0, 49]]
  expect blamed(star("10.3"), Limits { effort: 0 })[0].size == 50
  expect solve(star("10.04"), Limits {}) is :consistent(_, _)
}

test "an error in one equation doesn't hide one between others" {
  var network = star("10.3")
  network.add_equation(sum_of(2, [0, 3]))
  expect blamed(network) == [[50], [0, 49]]
}

test "overlapping equations that narrowing can't refute are contradicted, given any effort" {
  // Figures 0 and 1 add up to both 3 and 4.
  network = network_of(stated: [Interval {}, Interval {}, exactly(3), exactly(4)], equations: [
    sum_of(2, [0, 1]),
    sum_of(3, [0, 1]),
  ])

  expect blamed(network, Limits { effort: 1 }) == [[0, 1]]
  expect solve(network, Limits { effort: 0 }) is :undecided(_)
}

test "a sum isn't blamed just because narrowing needs it" {
  // Figures 0 and 1 add up to both 10 and 14. Narrowing sees that only once figure 0 is bounded.
  network = network_of(stated: printed(["", "", "10", "14", "3"]), equations: [
    sum_of(0, [4]),
    sum_of(2, [0, 1]),
    sum_of(3, [0, 1]),
  ])

  expect blamed(network) == [[1, 2]]
  expect blamed(network, Limits { effort: 0 }) == [[0, 1, 2]]
}

test "an error in one sum doesn't hide one between others that overlap" {
  network = network_of(stated: printed(["", "", "10", "14", "3"]), equations: [
    sum_of(2, [4]),
    sum_of(2, [0, 1]),
    sum_of(3, [0, 1]),
  ])

  expect blamed(network) == [[0], [1, 2]]
}

test "exact values that square again and again don't fill the memory" {
  network = network_of(
    stated: [exactly(3)] + List.filled(60, Interval {}),
    equations: List.filled_by(60, at => ratio_of(at, at + 1, at)),
  )

  expect solve(network, Limits {}) is :undecided(bounds) and bounds.by_figure[3] == exactly(6561)
}

expect solve(Network.new(), Limits {})
  == :consistent(Bounds { by_figure: [], is_unfinished: false }, [])
