// Decides what can be said of a whole network.

import ./blame { Trimming }
import ./budget { Budget }
import ./counts
import ./example
import ./fraction { Fraction }
import ./interval { Interval }
import ./network { Excerpt, Limits, Network, are_below }
import ./number { Values }
import ./overlap
import ./ranges { Ranges }

// The bounds, and the values that show consistency, have an item for each figure. The Bool says
// whether the effort ran out before the blanks' bounds were finished.
pub type Outcome =
  | contradicted(List<Excerpt>)
  | consistent(List<Interval>, List<Fraction>, Bool)
  | undecided(List<Interval>, Bool)

pub spec fn are_within(bounds: [Interval], values: Values) -> Bool {
  every figure, range in bounds { range.holds(values.at(figure)) }
}

// A group and what narrowing left of it, which is none if that refuted it.
data Narrowed { group: Excerpt, ranges: Ranges? }

spec fn Narrowed.is_true_of(self, network: Network) -> Bool {
  network.has(@group) and every values: Values {
    if network.fits(@group, values) { @ranges is some(left) and left.allows(values) }
  }
}

// Where sums overlap or counts have to be searched, it only looks for the narrowest bounds on
// `blanks`.
pub fn solve(network: Network, limits: Limits, blanks: Set<Size> = Set()) -> Outcome {
  // Honest figures are never rejected, and their true values are within the bounds.
  claim every values: Values {
    if network.is_solved_by(values) {
      match result {
        :contradicted(_) => false
        :consistent(bounds, _, _) | :undecided(bounds, _) => are_within(bounds, values)
      }
    }
  }

  // Every figure has bounds, even if the figures aren't honest.
  claim if result is :consistent(bounds, _, _) | :undecided(bounds, _) {
    bounds.size == network.stated.size
  }

  // What a contradiction names can't all be right.
  claim if result is :contradicted(found) {
    not found.is_empty()
      and every excerpt in found { network.has(excerpt) and network.rules_out(excerpt) }
  }

  // Nothing is called consistent without values that show it.
  claim if result is :consistent(_, values, _) {
    values.size == network.stated.size and network.is_solved_by(example.values_of(values))
  }

  var found = impossible_figures(network)
  if not found.is_empty() { return :contradicted(found) }

  // Narrowing is much cheaper than solving sums together, so it goes first.
  var narrowed = List<Narrowed>(), overlapping = List<Size>(), counted = List<Size>()
  for group in take network.groups(network.all_equations()) {
    invariant every done in narrowed { done.is_true_of(network) }

    ranges = network.narrow(group, limits)
    if ranges is not none and network.overlaps(group) { overlapping.extend(group.equations) }
    if ranges is not none and network.has_counts(group) { counted.extend(group.equations) }
    narrowed.push(Narrowed { group, ranges })
  }

  sums = overlap.solve(network, overlapping, blanks, limits)
  searched = counts.solve(network, counted, blanks, limits)
  var proposed = copy sums.values
  for figure, value in searched.values { proposed[figure] = value }

  var bounds = List.filled_by(network.stated.size, figure => network.own_bounds(figure))
  var settled = copy bounds, trimming = Trimming.new(limits), spare = Budget.new(limits)
  for next in take narrowed {
    invariant every excerpt in found { network.has(excerpt) and network.rules_out(excerpt) }

    group = take next.group
    var ranges = (take next.ranges) else {
      found.append(blame.contradictions(network, group, group, limits, edit trimming))
      continue
    }

    refutations =
      group.equations.filter_map(at => try (sums.refuted.get(at) else searched.refuted.get(at)))
    if refutations.first() is some(refuted) {
      found.append(blame.contradictions(network, group, refuted, limits, edit trimming))
      continue
    }

    choice = example.settle(network, group, ranges, proposed, limits)
      else example.settle_slowly(network, group, ranges, limits, edit spare)
    if choice is some(chosen) { record(chosen, group.figures, edit settled) }

    // A ratio may have narrowed a blank to values that the sums rule out.
    if sums.narrow(network, group, limits, edit ranges)
        and searched.narrow(network, group, limits, edit ranges) {
      record(ranges, group.figures, edit bounds)
    } else {
      found.append(blame.contradictions(network, group, group, limits, edit trimming))
    }
  }

  if not found.is_empty() { return :contradicted(found) }
  var values = List<Fraction>()
  for figure, range in settled {
    if example.pick(range, network.counts.has(figure)) is some(value) { values.push(value) }
  }

  is_unfinished = sums.is_unfinished or searched.is_unfinished
  if example.is_solution(network, values) {
    :consistent(bounds, values, is_unfinished)
  } else {
    :undecided(bounds, is_unfinished)
  }
}

// Returns the figures that their limits and marks leave no value.
fn impossible_figures(network: Network) -> List<Excerpt> {
  claim every excerpt in result { network.has(excerpt) and network.rules_out(excerpt) }

  var found = List<Excerpt>()
  for figure in 0..network.stated.size {
    if network.own_bounds(figure).is_empty() {
      found.push(Excerpt { figures: [figure], equations: [] })
    }
  }

  found
}

fn record(ranges: Ranges, figures: [Size], edit bounds: List<Interval>) {
  proved require are_below(figures, bounds.size)
  claim bounds.size == old bounds.size
  claim every values: Values {
    if ranges.allows(values) and are_within(old bounds, values) { are_within(bounds, values) }
  }

  for figure in figures { bounds[figure] = ranges.of(figure) }
}
