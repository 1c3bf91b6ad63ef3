// Solves sums together where they overlap, which narrowing can't do.
//
// It never looks at a ratio, or at what one has narrowed. So it finds the same with them as without
// them, even if the budget runs out.

import ./budget { Budget, LimitReached }
import ./combination { Factors }
import ./fraction { Fraction }
import ./interval { Interval }
import ./network { Excerpt, Limits, Network, are_below }
import ./number { Values }
import ./ranges { Ranges }
import ./simplex { Direction, Simplex }

// What a network's overlapping sums show.
pub data Findings {
  // Sums that can't all hold, each under the first equation of its group.
  refuted: Map<Size, Excerpt> = Map(),
  // Values that may fit the other groups, by figure.
  values: Map<Size, Fraction> = Map(),
  // The bounds on those groups' blanks.
  ranges: Ranges,
}

pub spec fn Findings.are_true_of(self, network: Network) -> Bool {
  (every _, excerpt in @refuted { network.has(excerpt) and network.rules_out(excerpt) })
    and loses_no_solution(@ranges, network)
}

pub spec fn loses_no_solution(ranges: Ranges, network: Network) -> Bool {
  every values: Values {
    if network.is_solved_by(values) { ranges.allows(values) }
  }
}

// Solves each group of overlapping sums among the chosen equations.
pub fn solve(network: Network, chosen: [Size], blanks: Set<Size>, limits: Limits) -> Findings {
  proved require are_below(chosen, network.equations.size)
  claim result.are_true_of(network)

  var groups = network.groups(network.sums(chosen))
  groups.retain(group => network.overlaps(group))

  // They share the budgets, so one that's too large for them has to come last.
  groups.sort_by_int(group => group.figures.size + group.equations.size)

  // With a budget for each job, one group's bounds can't cost another its verdict.
  var deciding = Budget.new(limits), bounding = Budget.new(limits)
  var findings = Findings { ranges: Ranges.new(limits.digits) }
  for group in groups {
    invariant findings.are_true_of(network)

    var simplex = Simplex.new()
    conflict = add_sums(network, group.equations, edit simplex, edit deciding) catch _ { continue }
    if conflict is some(factors) {
      excerpt = refuted_by(network, group.equations, factors, limits) else continue
      findings.refuted[group.equations[0]] = excerpt
      continue
    }

    for figure, value in simplex.values() { findings.values[figure] = value }

    // If this reaches a limit, the bounds that it has found still hold.
    bound_blanks(
      network,
      group,
      blanks,
      edit simplex,
      edit findings.ranges,
      edit bounding,
    ) catch _ {}
  }

  findings
}

// Narrows each blank in a group to the values that it could have. The simplex has made all of the
// group's sums hold, so no narrowing here can leave a figure without a value.
fn bound_blanks(
  network: Network,
  group: Excerpt,
  blanks: Set<Size>,
  edit simplex: Simplex,
  edit ranges: Ranges,
  edit budget: Budget,
) fails LimitReached {
  proved require network.has(group) and loses_no_solution(ranges, network)
  claim loses_no_solution(ranges, network)

  wanted = group.figures.filter(figure => blanks.has(figure))
  if wanted.is_empty() { return }
  for figure in group.figures {
    invariant loses_no_solution(ranges, network)

    _ = ranges.tighten(figure, network.stated[figure])
  }

  for direction in Direction.all {
    invariant loses_no_solution(ranges, network)

    for blank in wanted {
      invariant loses_no_solution(ranges, network)

      factors = simplex.bound(blank, direction, edit budget) else continue
      used = group.equations.filter(at => factors.has(at))
      budget.spend(group.equations.size / 4)
      pay_to_combine(network, used, edit budget)
      _ = combination.narrow(network, used, factors, edit ranges)
    }
  }
}

// Returns some of the suspect's sums that can't all hold, if it finds any. Each is needed, unless
// it reaches a limit.
pub fn refute(network: Network, suspect: Excerpt, limits: Limits, edit budget: Budget) -> Excerpt? {
  proved require network.has(suspect)
  claim if result is some(found) { network.has(found) and network.rules_out(found) }

  var simplex = Simplex.new()
  conflict = add_sums(network, suspect.equations, edit simplex, edit budget) catch _ { none }
  first = try refuted_by(network, suspect.equations, try conflict, limits)
  var kept = copy first
  for at in first.equations {
    invariant network.has(kept) and network.rules_out(kept)

    if not kept.equations.has(at) { continue }
    fewer = simplex.retry_without(at, edit budget) catch _ { break }
    if fewer is some(factors) {
      kept = refuted_by(network, kept.equations, factors, limits) else break
    }
  }

  kept
}

// Narrowing through a combination takes longer if its figures are long.
fn pay_to_combine(network: Network, chosen: [Size], edit budget: Budget) fails LimitReached {
  proved require are_below(chosen, network.equations.size)

  for figure in network.mentions(chosen) {
    Interval { low, high } = network.stated[figure]
    if (low else high) is some(end) { budget.spend_on(end.value, 5) } else { budget.spend(5) }
  }
}

// Stops at a sum that can't hold along with the others, and returns the factors that show why.
fn add_sums(
  network: Network,
  chosen: [Size],
  edit simplex: Simplex,
  edit budget: Budget,
) -> Factors? fails LimitReached {
  proved require are_below(chosen, network.equations.size)

  for at in chosen {
    :sum(terms) = network.equations[at] else continue
    if simplex.add_sum(at, terms, network.stated, edit budget) is some(factors) { return factors }
  }

  none
}

// Returns the sums that have factors, if their combination really can't hold.
fn refuted_by(network: Network, chosen: [Size], factors: Factors, limits: Limits) -> Excerpt? {
  proved require are_below(chosen, network.equations.size)
  claim if result is some(excerpt) { network.has(excerpt) and network.rules_out(excerpt) }

  used = network.excerpt(chosen.filter(at => factors.has(at)))
  var ranges = network.stated_ranges(used.figures, limits) else return used
  if combination.narrow(network, used.equations, factors, edit ranges) { none } else { used }
}
