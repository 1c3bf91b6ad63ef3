// Traces a contradiction to as few equations as it can.

import ./budget { Budget, Effort, steps_to_sweep }
import ./network { Excerpt, Limits, Network }
import ./overlap
import ./search

// Returns the contradictions in a group that's known to have one. `refuted` is the part of it
// that has been ruled out, which may be all of it.
pub fn contradictions(
  network: Network,
  group: Excerpt,
  refuted: Excerpt,
  limits: Limits,
  edit effort: Effort,
) -> List<Excerpt> {
  proved require network.has(group) and network.has(refuted) and network.rules_out(refuted)
  claim not result.is_empty()
  claim every found in result { network.has(found) and network.rules_out(found) }

  // Most errors show in one equation alone, and a table may have several.
  var found = List<Excerpt>(), others = List<Size>()
  for at in group.equations {
    alone = network.excerpt([at])
    if is_refuted(network, alone, limits, edit effort) {
      found.push(alone)
    } else {
      others.push(at)
    }
  }

  has_overlap = network.overlaps(group)
  if found.is_empty() {
    if not has_overlap { return [trimmed(network, refuted, limits, edit effort)] }

    return [traced(network, refuted, has_overlap, limits, edit effort) else refuted]
  }

  for rest in network.groups(others) {
    if traced(network, rest, has_overlap, limits, edit effort) is some(excerpt) {
      found.push(excerpt)
    }
  }

  found
}

// Returns a trimmed contradiction within some of a group, if it finds one. Where the group has
// overlap, narrowing can't tell which sums are needed.
fn traced(
  network: Network,
  suspect: Excerpt,
  has_overlap: Bool,
  limits: Limits,
  edit effort: Effort,
) -> Excerpt? {
  proved require network.has(suspect)
  claim if result is some(found) { network.has(found) and network.rules_out(found) }

  by_trial: Excerpt? = if is_refuted(network, suspect, limits, edit effort) {
    trimmed(network, suspect, limits, edit effort)
  } else {
    none
  }

  if not has_overlap { return by_trial }
  overlap.refute(network, by_trial else suspect, limits, edit effort.trimming_sums) else by_trial
}

fn trimmed(network: Network, group: Excerpt, limits: Limits, edit effort: Effort) -> Excerpt {
  proved require network.has(group) and network.rules_out(group)
  claim network.has(result) and network.rules_out(result)

  trimmed_while(
    network,
    group,
    limits,
    (source, trial) => is_refuted(source, trial, limits, edit effort),
  )
}

// Drops runs of equations, as long as what's left `is_enough`: long runs first, and at last each
// equation by itself. It stops early if the effort runs out.
//
// The test is handed the network, since the prover couldn't tell that one it captured has the
// trial.
pub fn trimmed_while(
  network: Network,
  group: Excerpt,
  limits: Limits,
  is_enough: fn(Network, Excerpt) -> Bool,
) -> Excerpt {
  proved require network.has(group)
  claim network.has(result)

  var budget = Budget.for_group(network, group, limits)
  var kept = copy group, run = group.equations.size
  while run > 1 {
    invariant network.has(kept)
    decreases run

    run = run.ceil_div(2)
    var start = 0
    while start < kept.equations.size and budget.steps_left > 0 {
      decreases kept.equations.size - start

      end = min(start + run, kept.equations.size)
      trial = network.excerpt(kept.equations[..start] + kept.equations[end..])
      budget.charge(steps_to_sweep(network, trial))
      if is_enough(network, trial) { kept = trial } else { start = end }
    }
  }

  kept
}

pub fn is_refuted(network: Network, excerpt: Excerpt, limits: Limits, edit effort: Effort) -> Bool {
  proved require network.has(excerpt)
  claim if result { network.rules_out(excerpt) }

  ranges = network.narrow(excerpt, limits) else return true
  if not network.has_counts(excerpt) { return false }
  for linked in network.groups(excerpt.equations, ranges) {
    if effort.trimming_counts.deciding.steps_left == 0 { break }
    part = ranges.only(linked.figures)
    if search.run(network, linked, part, Set(), limits, edit effort.trimming_counts) is none {
      return true
    }
  }

  false
}
