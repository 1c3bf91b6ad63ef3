// Solves sums together where they overlap, which narrowing can't do.
//
// `solve` never looks at a ratio, or at what one has narrowed. So it finds the same with ratios as
// without them, even if a budget runs out. It takes a count to be any fraction in its stated range,
// and looks at the marks only to choose where to lump figures together (lumping.stet).

import ./budget { Budget, Effort, LimitReached }
import ./combination { Factors }
import ./findings { Findings }
import ./interval { Interval }
import ./lumping
import ./network { Excerpt, Limits, Network, are_below }
import ./number { Values }
import ./ranges { Ranges }
import ./simplex { Direction, Simplex }

// The combinations that bound the blanks in each group of overlapping sums.
pub type SumBounds { by_first_equation: Map<Size, List<Factors>> = Map() }

// Solves each group of overlapping sums among the chosen equations.
pub fn solve(
  network: Network,
  chosen: [Size],
  blanks: Set<Size>,
  limits: Limits,
  edit effort: Effort,
) -> (Findings, SumBounds) {
  proved require are_below(chosen, network.equations.size)
  claim result.0.are_true_of(network)

  var groups = network.groups(network.sums(chosen))
  groups.retain(group => network.overlaps(group))

  // They share the budgets, so one that's too large for them has to come last.
  groups.sort_by(group => group.figures.size + group.equations.size)

  var findings = Findings {}, bounds = SumBounds {}
  for group in groups {
    lumped = lumping.for_sums(network, group, blanks)
    var simplex = Simplex.new()
    conflict = add_sums(
      network,
      group.equations,
      edit simplex,
      edit effort.deciding_sums,
      lumped,
    ) catch _ {
      if group.has_any(blanks) { findings.is_unfinished = true }
      continue
    }

    if conflict is some(factors) {
      excerpt = refuted_by(network, group.equations, factors, limits) else continue
      findings.refuted[group.equations[0]] = excerpt
      continue
    }

    for figure, value in simplex.values() { findings.values[figure] = value }
    bounds.by_first_equation[group.equations[0]] =
      bound_blanks(network, group, blanks, edit simplex, edit effort.bounding_sums)
  }

  if effort.bounding_sums.take_refusal() { findings.is_unfinished = true }
  (findings, bounds)
}

// Returns the combinations that narrow each blank in a group to the values that it could have, or
// as many of them as the limits allow.
pub fn bound_blanks(
  network: Network,
  group: Excerpt,
  blanks: Set<Size>,
  edit simplex: Simplex,
  edit budget: Budget,
) -> List<Factors> {
  proved require network.has(group)

  var found = List<Factors>()
  wanted = simplex.one_per_lump(group.figures.filter(figure => blanks.has(figure)))
  for direction in Direction.all {
    for blank in wanted {
      bound = simplex.bound(blank, direction, edit budget) catch _ { return found }
      factors = bound else continue
      pay_to_combine(network, group.equations, factors, edit budget) catch _ { return found }
      found.push(factors)
    }
  }

  found
}

// Narrows a group by all that its sums show without its ratios. Returns false if no values within
// the ranges fit.
pub fn SumBounds.narrow(
  self,
  network: Network,
  group: Excerpt,
  limits: Limits,
  edit ranges: Ranges,
) -> Bool {
  proved require network.has(group)
  claim every values: Values {
    if (old ranges).allows(values) and network.fits(group, values) {
      result and ranges.allows(values)
    }
  }

  if not network.overlaps(group) { return true }
  sums = network.sums(group.equations)
  has_ratios = sums.size < group.equations.size

  // The combinations need only what was stated, and narrowed ends can be far longer than that.
  var solved = network.stated_ranges(group.figures, limits) else return false
  for linked in network.groups(sums) {
    invariant every values: Values {
      if (old ranges).allows(values) and network.fits(group, values) {
        ranges.allows(values) and solved.allows(values)
      }
    }

    // Ratios can scatter a chain of sums through their group, so that it needs too many rounds.
    if has_ratios and not network.narrow_further(linked.equations, limits, edit ranges) {
      return false
    }

    combinations = @by_first_equation.get(linked.equations[0]) else continue
    for factors in combinations {
      invariant every values: Values {
        if (old ranges).allows(values) and network.fits(group, values) { solved.allows(values) }
      }

      if not combination.narrow(network, linked.equations, factors, edit solved) { return false }
    }
  }

  ranges.meet(solved, group.figures)
}

// Returns some of the suspect's sums that can't all hold, if it finds any. Each is needed, unless
// it reaches a limit.
pub fn refute(network: Network, suspect: Excerpt, limits: Limits, edit budget: Budget) -> Excerpt? {
  proved require network.has(suspect)
  claim if result is some(found) { network.has(found) and network.rules_out(found) }

  var simplex = Simplex.new()
  counts = suspect.figures.filter(figure => network.counts.has(figure))
  simplex.add_figures(counts, try network.stated_ranges(counts, limits))
  conflict = add_sums(network, suspect.equations, edit simplex, edit budget) catch _ { none }
  first = try refuted_by(network, suspect.equations, try conflict, limits)
  var kept = copy first
  for at in first.equations {
    // A sum is dropped only once the rest have been refuted without it, so it's safe to stop early.
    invariant network.has(kept) and network.rules_out(kept)

    if not kept.equations.has(at) { continue }
    fewer = simplex.retry_without(at, edit budget) catch _ { break }
    if fewer is some(factors) {
      kept = refuted_by(network, kept.equations, factors, limits) else break
    }
  }

  kept
}

// Narrowing through a combination takes longer if its figures are long.
pub fn pay_to_combine(network: Network, chosen: [Size], factors: Factors, edit budget: Budget)
    fails LimitReached {
  proved require are_below(chosen, network.equations.size)

  budget.spend(chosen.size / 4)
  for figure in network.mentions(chosen.filter(at => factors.has(at))) {
    Interval { low, high } = network.stated[figure]
    if (low else high) is some(end) { budget.spend_on(end.value, 5) } else { budget.spend(5) }
  }
}

// Stops at a sum that can't hold along with the others, and returns the factors that show why.
pub fn add_sums(
  network: Network,
  chosen: [Size],
  edit simplex: Simplex,
  edit budget: Budget,
  lumped: Map<Size, Interval> = Map(),
) -> Factors? fails LimitReached {
  proved require are_below(chosen, network.equations.size)

  for at in chosen {
    :sum(terms) = network.equations[at] else continue
    if simplex.add_sum(at, terms, network.stated, edit budget, lumped) is some(factors) {
      return factors
    }
  }

  none
}

// Returns the sums that have factors, if their combination really can't hold.
fn refuted_by(network: Network, chosen: [Size], factors: Factors, limits: Limits) -> Excerpt? {
  proved require are_below(chosen, network.equations.size)
  claim if result is some(excerpt) { network.has(excerpt) and network.rules_out(excerpt) }

  used = network.excerpt(chosen.filter(at => factors.has(at)))
  var ranges = network.stated_ranges(used.figures, limits) else return used
  if combination.narrow(network, used.equations, factors, edit ranges) { none } else { used }
}
