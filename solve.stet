// Decides what can be said of a whole network.

import ./blame
import ./budget { Effort }
import ./counts { CountBounds }
import ./example
import ./findings { Findings }
import ./fraction { Fraction }
import ./interval { Interval }
import ./network { Excerpt, Limits, Network, are_below }
import ./number { Values }
import ./overlap { SumBounds }
import ./ranges { Ranges }

// The values that show consistency have an item for each figure.
pub type Outcome =
  | contradicted(List<Excerpt>)
  | consistent(Bounds, List<Fraction>)
  | undecided(Bounds)

pub data Bounds {
  by_figure: List<Interval>,
  // Whether the effort ran out before the blanks' bounds were finished.
  is_unfinished: Bool,
}

pub spec fn are_within(bounds: [Interval], values: Values) -> Bool {
  every figure, range in bounds { range.holds(values.at(figure)) }
}

// Where sums overlap or counts have to be searched, it only looks for the narrowest bounds on
// `blanks`.
pub fn solve(network: Network, limits: Limits, blanks: Set<Size> = Set()) -> Outcome {
  // Honest figures are never rejected, and their true values are within the bounds.
  claim every values: Values {
    if network.is_solved_by(values) {
      match result {
        :contradicted(_) => false
        :consistent(bounds, _) | :undecided(bounds) => are_within(bounds.by_figure, values)
      }
    }
  }

  // Every figure has bounds, even if the figures aren't honest.
  claim if result is :consistent(bounds, _) | :undecided(bounds) {
    bounds.by_figure.size == network.stated.size
  }

  // What a contradiction names can't all be right.
  claim if result is :contradicted(found) {
    not found.is_empty()
      and every excerpt in found { network.has(excerpt) and network.rules_out(excerpt) }
  }

  // Nothing is called consistent without values that show it.
  claim if result is :consistent(_, values) {
    values.size == network.stated.size and network.is_solved_by(example.values_of(values))
  }

  impossible = impossible_figures(network)
  if not impossible.is_empty() { return :contradicted(impossible) }

  // Narrowing is much cheaper than the solvers, so it goes first.
  narrowed = narrow_groups(network, limits)
  var effort = Effort.new(limits)
  solved = Solved.new(network, narrowed, blanks, limits, edit effort)
  var tally = Tally.new(network)
  for next in take narrowed {
    // Each contradiction so far is real, and the bounds so far lose no true value.
    invariant tally.is_true_of(network)

    Narrowed { group, ranges } = take next
    refuted = tally.add_group(network, group, ranges, solved, limits, edit effort) else continue
    tally.contradictions.append(blame.contradictions(network, group, refuted, limits, edit effort))
  }

  if not tally.contradictions.is_empty() { return :contradicted(take tally.contradictions) }
  values = pick_values(network, tally.settled)
  bounds = Bounds { by_figure: take tally.bounds, is_unfinished: solved.findings.is_unfinished }
  if example.is_solution(network, values) {
    :consistent(bounds, values)
  } else {
    :undecided(bounds)
  }
}

// Returns the figures that their limits and marks leave no value.
fn impossible_figures(network: Network) -> List<Excerpt> {
  claim every excerpt in result { network.has(excerpt) and network.rules_out(excerpt) }

  var found = List<Excerpt>()
  for figure in 0..network.stated.size {
    if network.own_bounds(figure).is_empty() {
      found.push(Excerpt { figures: [figure], equations: [] })
    }
  }

  found
}

// A group and what narrowing left of it, which is none if that refuted it.
data Narrowed { group: Excerpt, ranges: Ranges? }

// Whether the ranges have all the values that fit the group.
spec fn covers(network: Network, group: Excerpt, ranges: Ranges?) -> Bool {
  network.has(group) and every values: Values {
    if network.fits(group, values) { ranges is some(left) and left.allows(values) }
  }
}

fn narrow_groups(network: Network, limits: Limits) -> List<Narrowed> {
  claim every done in result { covers(network, done.group, done.ranges) }

  var narrowed = List<Narrowed>()
  for group in take network.groups(network.all_equations()) {
    ranges = network.narrow(group, limits)
    narrowed.push(Narrowed { group, ranges })
  }

  narrowed
}

// What the two solvers show, beyond what narrowing does.
data Solved { findings: Findings, sums: SumBounds, counts: CountBounds }

spec fn Solved.is_true_of(self, network: Network) -> Bool {
  @findings.are_true_of(network) and @counts.are_true_of(network)
}

// Solves the overlapping sums and searches the counts, in the groups that narrowing hasn't refuted.
fn Solved.new(
  network: Network,
  narrowed: [Narrowed],
  blanks: Set<Size>,
  limits: Limits,
  edit effort: Effort,
) -> Solved {
  proved require every next in narrowed { network.has(next.group) }
  claim result.is_true_of(network)

  var overlapping = List<Size>(), counted = List<Size>()
  for Narrowed { group, ranges } in narrowed {
    if ranges is none { continue }
    if network.overlaps(group) { overlapping.extend(group.equations) }
    if network.has_counts(group) { counted.extend(group.equations) }
  }

  (of_sums, sum_bounds) = overlap.solve(network, overlapping, blanks, limits, edit effort)
  (of_counts, count_bounds) = counts.solve(network, counted, blanks, limits, edit effort)
  Solved { findings: of_sums.merged(of_counts), sums: sum_bounds, counts: count_bounds }
}

// What the groups have come to so far.
data Tally {
  contradictions: List<Excerpt> = [],
  bounds: List<Interval>,
  // For each figure, the range to pick its value from. It may leave out other values that fit.
  settled: List<Interval>,
}

spec fn Tally.is_true_of(self, network: Network) -> Bool {
  @bounds.size == network.stated.size
    and @settled.size == network.stated.size
    and (every excerpt in @contradictions { network.has(excerpt) and network.rules_out(excerpt) })
    and every values: Values {
      if network.is_solved_by(values) { are_within(@bounds, values) }
    }
}

fn Tally.new(network: Network) -> Tally {
  claim result.is_true_of(network)

  bounds = List.filled_by(network.stated.size, figure => network.own_bounds(figure))
  Tally { bounds, settled: bounds }
}

// Records a group's values and bounds. If it can't hold, returns the part that's refuted instead.
fn Tally.add_group(
  edit self,
  network: Network,
  group: Excerpt,
  take narrowed: Ranges?,
  solved: Solved,
  limits: Limits,
  edit effort: Effort,
) -> Excerpt? {
  proved require @is_true_of(network) and solved.is_true_of(network)
  proved require covers(network, group, narrowed)
  claim @is_true_of(network)
  claim if result is some(refuted) { network.has(refuted) and network.rules_out(refuted) }

  var ranges = (take narrowed) else return group
  if solved.findings.refutation(group) is some(refuted) { return refuted }

  choice = example.settle(network, group, ranges, solved.findings.values, limits)
    else example.settle_slowly(network, group, ranges, limits, edit effort.finding_values)
  if choice is some(chosen) { record(chosen, group.figures, edit @settled) }

  // A ratio may have narrowed a blank to values that the sums rule out.
  may_fit = solved.sums.narrow(network, group, limits, edit ranges)
    and solved.counts.narrow(network, group, limits, edit ranges)
  if not may_fit { return group }
  record(ranges, group.figures, edit @bounds)
  none
}

fn record(ranges: Ranges, figures: [Size], edit bounds: List<Interval>) {
  proved require are_below(figures, bounds.size)
  claim bounds.size == old bounds.size
  claim every values: Values {
    if ranges.allows(values) and are_within(old bounds, values) { are_within(bounds, values) }
  }

  for figure in figures { bounds[figure] = ranges.of(figure) }
}

fn pick_values(network: Network, settled: [Interval]) -> List<Fraction> {
  var values = List<Fraction>()
  for figure, range in settled {
    if example.pick(range, network.counts.has(figure)) is some(value) { values.push(value) }
  }

  values
}
