import ./helpers { SmallInterval, exactly, network_of, printed, ratio_of, sum_of }
import ./positive

fn Network.narrow_all(self, limits: Limits = Limits {}) -> Ranges? {
  @narrow(@excerpt(@groups(@all_equations()).flat_map(group => group.equations)), limits)
}

test "one round is enough for a chain, in whatever order it was given" {
  // Figure 5 is 0 + 1, 6 is 5 + 2, 7 is 6 + 3, and 4 is 7 + 8.
  var equations: List<Equation> = [
    sum_of(5, [0, 1]),
    sum_of(6, [5, 2]),
    sum_of(7, [6, 3]),
    sum_of(4, [7, 8]),
  ]
  for at in 0..3 { equations.swap(at, each(at..4)) }
  stated = printed(["1", "1", "1", "1", "7", "", "", "", "1"])
  ranges = network_of(stated, equations).narrow_all(Limits { rounds: 1 }) else panic("they fit")
  expect "{ranges.of(0)} {ranges.of(5)} {ranges.of(7)}" == "(0.5, 1.5) (2, 3) (5, 6)"
}

test "equations that fit one at a time can contradict each other" {
  network = network_of(stated: printed(["10", "20", "", "50", "80"]), equations: [
    sum_of(2, [0, 1]),
    ratio_of(3, 2, 4, 100),
  ])

  expect network.narrow(network.excerpt([each(0, 1)]), Limits {}) is not none
  expect network.narrow_all() is none
}

test "an exact figure doesn't link equations" {
  network = network_of(stated: [exactly(100)] + printed(["1", "1", "1", "1"]), equations: [
    sum_of(0, [1]),
    sum_of(0, [2]),
    sum_of(3, [4]),
    sum_of(3, [1]),
  ])

  expect network.groups(network.all_equations()).map(group => group.equations) == [[0, 3, 2], [1]]
}

test "equations overlap if they form a loop through figures that aren't exact" {
  shared = each(Interval {}, exactly(1))
  network =
    network_of([shared] + List.filled(3, Interval {}), [sum_of(2, [0, 1]), sum_of(3, [0, 1])])
  expect network.overlaps(network.excerpt([0, 1])) == (shared == Interval {})
  expect not network.overlaps(network.excerpt([0]))
}

test "narrowing that would go on forever stops" {
  // Each of figures 0 and 1 is 1 more than the other.
  network = network_of(
    stated: [positive.part_of(Interval {}), Interval {}, exactly(1)],
    equations: [sum_of(0, [1, 2]), sum_of(1, [0, 2])],
  )

  expect network.narrow_all() is not none
}

test "bounds that square each other don't fill the memory" {
  // Each of figures 0 and 1 is the square of the other, which sends the bounds up or down.
  start = Interval { ..printed([each("0.7", "3.0")])[0], high: none }
  network = network_of(
    stated: [each(start, Interval { high: start.low }), Interval {}],
    equations: [ratio_of(0, 1, 0), ratio_of(1, 0, 1)],
  )

  ranges = network.narrow_all(Limits { rounds: 100 }) else return
  expect "{ranges.of(0)}".size < 2000
}

type OneOfFive = Int where 0 <= it < 5

test "skipping the equations whose figures haven't changed makes no difference" (
  stated: [SmallInterval; 5],
  drawn: [(Bool, OneOfFive, OneOfFive, OneOfFive); 4],
) {
  equations =
    drawn.map(((is_sum, a, b, c)) => if is_sum { sum_of(a, [b, c]) } else { ratio_of(a, b, c) })
  network = network_of(stated.map(small => small.interval()), equations)
  (all, limits) = (network.excerpt(network.all_equations()), Limits { rounds: 4 })
  var swept = network.stated_ranges(all.figures, limits) else return
  fits =
    network.sweep(List.filled(4, all.equations.reversed() + all.equations).join([]), edit swept)
  narrowed = network.narrow(all, limits)
  expect (narrowed is not none) == fits
  if narrowed is some(ranges) { expect all.figures.all(at => ranges.of(at) == swept.of(at)) }
}
