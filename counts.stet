// Searches each linked set that has counts.
//
// The sums are searched by themselves, and again with any ratios, each with budgets of its own.
// So they show the same with the ratios as without them, even if the effort runs out.

import ./budget { Effort, SearchBudgets }
import ./findings { Findings }
import ./network { Excerpt, Limits, Network, are_below }
import ./number { Values }
import ./ranges { Ranges }
import ./search

// What a search left of a linked set's figures.
data Bounded { linked: Excerpt, ranges: Ranges }

spec fn Bounded.is_true_of(self, network: Network) -> Bool {
  network.has(@linked) and not @linked.equations.is_empty() and every values: Values {
    if network.fits(@linked, values) { @ranges.allows(values) }
  }
}

// What the searches left of all the linked sets. One with ratios may have the same first equation
// as one without them.
pub type CountBounds { by_first_equation: Map<Size, List<Bounded>> = Map() }

pub spec fn CountBounds.are_true_of(self, network: Network) -> Bool {
  every _, sets in @by_first_equation {
    every found in sets { found.is_true_of(network) }
  }
}

pub fn solve(
  network: Network,
  chosen: [Size],
  blanks: Set<Size>,
  limits: Limits,
  edit effort: Effort,
) -> (Findings, CountBounds) {
  proved require are_below(chosen, network.equations.size)
  claim result.0.are_true_of(network) and result.1.are_true_of(network)

  // Splitting does the job of further rounds.
  briefly = limits.briefly()
  var findings = Findings {}, bounds = CountBounds {}
  of_sums = linked_sets(network, network.sums(chosen), limits)
  search_sets(
    network,
    of_sums,
    blanks,
    briefly,
    edit effort.counts_in_sums,
    edit findings,
    edit bounds,
  )

  var with_ratios = linked_sets(network, chosen, limits)
  with_ratios.retain(linked => not network.ratios(linked.equations).is_empty())
  search_sets(
    network,
    with_ratios,
    blanks,
    briefly,
    edit effort.counts_with_ratios,
    edit findings,
    edit bounds,
  )
  (findings, bounds)
}

// A count that's printed in full is as good as exact, so it doesn't link its equations.
fn linked_sets(network: Network, chosen: [Size], limits: Limits) -> List<Excerpt> {
  proved require are_below(chosen, network.equations.size)
  claim every linked in result { network.has(linked) and not linked.equations.is_empty() }

  // Nothing is searched while a figure has no value.
  stated = network.stated_ranges(network.excerpt(chosen).figures, limits) else return []
  network.groups(chosen, stated).filter(linked => network.has_counts(linked))
}

fn search_sets(
  network: Network,
  sets: [Excerpt],
  blanks: Set<Size>,
  limits: Limits,
  edit budgets: SearchBudgets,
  edit findings: Findings,
  edit bounds: CountBounds,
) {
  proved require every linked in sets { network.has(linked) and not linked.equations.is_empty() }
  proved require findings.are_true_of(network) and bounds.are_true_of(network)
  claim findings.are_true_of(network) and bounds.are_true_of(network)

  var narrowed = List<Bounded>()
  for linked in sets {
    invariant findings.are_true_of(network) and every done in narrowed { done.is_true_of(network) }

    if network.narrow(linked, limits) is some(ranges) {
      narrowed.push(Bounded { linked, ranges })
    } else {
      findings.refuted[linked.equations[0]] = linked
    }
  }

  // They share the budgets, so one that may use them up has to come last.
  keys = narrowed.map(
    next => (next.is_endless(network), next.linked.figures.size + next.linked.equations.size)
  )
  for at in List.filled_by(keys.size, at => at).sorted_by(at => keys[at]) {
    invariant findings.are_true_of(network) and bounds.are_true_of(network)

    Bounded { linked, ranges } = narrowed[at]
    first = linked.equations[0]
    outcome = search.run(network, linked, ranges, blanks, limits, edit budgets)
    if budgets.take_refusal() and linked.has_any(blanks) { findings.is_unfinished = true }
    found = (take outcome) else {
      findings.refuted[first] = linked
      continue
    }

    for figure in linked.figures {
      if found.example?.of(figure).only_value() is some(value) { findings.values[figure] = value }
    }

    bounds.by_first_equation.get_or_insert(first, [])
      .push(Bounded { linked, ranges: take found.ranges })
  }
}

fn Bounded.is_endless(self, network: Network) -> Bool {
  @linked.figures.any(figure => network.counts.has(figure) and @ranges.of(figure).high is none)
}

// Narrows a group by what was found of the linked sets in it. Returns false if no values within the
// ranges fit.
pub fn CountBounds.narrow(
  self,
  network: Network,
  group: Excerpt,
  limits: Limits,
  edit ranges: Ranges,
) -> Bool {
  proved require network.has(group) and @are_true_of(network)
  claim every values: Values {
    if (old ranges).allows(values) and network.fits(group, values) {
      result and ranges.allows(values)
    }
  }

  if not network.has_counts(group) { return true }
  (figures, equations) = (Set.of(group.figures), Set.of(group.equations))

  // The last step is skipped unless what the searches found is news.
  ranges.forget_changes()
  for at in group.equations {
    invariant every values: Values {
      if (old ranges).allows(values) and network.fits(group, values) { ranges.allows(values) }
    }

    sets = @by_first_equation.get(at) else continue
    for found in sets {
      invariant every values: Values {
        if (old ranges).allows(values) and network.fits(group, values) { ranges.allows(values) }
      }

      // This always holds, but it's far simpler to test than to prove.
      is_in_group = found.linked.figures.all(figure => figures.has(figure))
        and found.linked.equations.all(equation => equations.has(equation))
      if not is_in_group { continue }
      prove every values: Values {
        if network.fits(group, values) { network.fits(found.linked, values) }
      }

      if not ranges.meet(found.ranges, found.linked.figures) { return false }
    }
  }

  // What the sums showed by themselves still has to go through the ratios.
  if ranges.changed.is_empty() or network.ratios(group.equations).is_empty() { return true }
  network.narrow_further(group.equations, limits, edit ranges)
}
