// Chooses which counts a search splits, and where. Any split is safe, and so is stopping, so this
// needs no proof.

import ./cases { Goal, Split }
import ./fraction { Fraction }
import ./network { Excerpt, Network, are_below }
import ./ranges { Ranges }
import ./totals

// This many splits settle any counts that have up to 1,000 combinations.
const few_splits = 12

// Sums of this many figures take little effort to solve, however they overlap.
const few_figures = 30

pub data Plan {
  // The figures that a case has ranges for: the unsettled counts, and all those in ratios.
  kept: Set<Size>,
  // The unsettled counts, and those of them that are the denominator of some ratio.
  counts: List<Size>,
  denominators: List<Size>,
  // Whether some ratio's denominator depends on the counts, as one of them or as a total.
  has_open_denominator: Bool,
  // The totals of counts, if the other counts have so few combinations that each can be tried.
  by_parts: Set<Size>,
  // Whether splitting alone bounds the counts, and solving the sums for each end first would take
  // effort that it may need.
  is_left_to_splits: Bool,
  // Whether narrowing finds the counts' exact bounds once the denominators are settled.
  is_plain: Bool,
  // Whether the sums say more together than their constraints do.
  needs_simplex: Bool,
}

pub fn Plan.new(network: Network, group: Excerpt, ranges: Ranges) -> Plan {
  proved require network.has(group)

  counts = Set.of(
    group.figures.filter(figure => network.counts.has(figure) and not ranges.is_settled(figure))
  )

  var kept = copy counts, denominators = Set<Size>()
  for at in group.equations {
    :ratio(ratio) = network.equations[at] else continue
    kept.extend([ratio.quotient, ratio.part, ratio.denominator])
    denominators.add(ratio.denominator)
  }

  sums = network.sums(group.equations)
  by_parts = totals_of_few_parts(network, sums, counts, ranges)
  needs_simplex = are_entangled(network, sums, ranges)
  Plan {
    kept,
    counts: counts.keys(),
    denominators: denominators.keys().filter(figure => counts.has(figure)),
    has_open_denominator: denominators.any(figure => depends_on_counts(figure, ranges)),
    is_left_to_splits: by_parts is not none and is_cheaper_to_split(network, group, counts, ranges),
    by_parts: by_parts else Set(),
    is_plain: not needs_simplex and narrows_exactly(network, group, counts, ranges),
    needs_simplex,
  }
}

fn depends_on_counts(figure: Size, ranges: Ranges) -> Bool {
  ranges.is_whole(figure) and not ranges.is_settled(figure)
}

// Whether the sums share an unmarked figure, or form a loop through unsettled ones.
fn are_entangled(network: Network, sums: [Size], ranges: Ranges) -> Bool {
  proved require are_below(sums, network.equations.size)

  repeats_unmarked(network, sums, ranges)
    or network.groups(sums, ranges).any(linked => network.overlaps(linked, ranges))
}

// Narrowing can leave a count an end that it can't reach, if it's multiplied or is a quotient, or
// if a fraction can pass between equations.
fn narrows_exactly(network: Network, group: Excerpt, counts: Set<Size>, ranges: Ranges) -> Bool {
  proved require network.has(group)

  if repeats_unmarked(network, group.equations, ranges) { return false }
  group.equations.all(at => match network.equations[at] {
    :sum(terms) => terms.all(term => not counts.has(term.figure) or term.is_single())
    :ratio(ratio) => not counts.has(ratio.quotient)
  })
}

// Returns the totals of counts, or none if the other counts have too many combinations to try.
fn totals_of_few_parts(
  network: Network,
  sums: [Size],
  counts: Set<Size>,
  ranges: Ranges,
) -> Set<Size>? {
  proved require are_below(sums, network.equations.size)

  found = Set.of(sums.filter_map(at => totals.total_of_counts(network, at, network.counts)))
  if are_few(counts.difference(found), ranges) { found } else { none }
}

// Whether a group has only sums, which are costly to solve, and splitting its counts is sure to
// end.
fn is_cheaper_to_split(
  network: Network,
  group: Excerpt,
  counts: Set<Size>,
  ranges: Ranges,
) -> Bool {
  proved require network.has(group)

  group.figures.size > few_figures
    and network.ratios(group.equations).is_empty()
    and counts.all(count => ranges.of(count).high is not none)
}

fn are_few(counts: Set<Size>, ranges: Ranges) -> Bool {
  var splits_left = few_splits
  for count in counts {
    splits = bits_of_choice(count, ranges) else return false
    if splits > splits_left { return false }
    splits_left -= splits
  }

  true
}

// An unmarked figure that's named once just gives its equation some slack. But one that's named
// twice can carry a fraction from one equation to another.
fn repeats_unmarked(network: Network, chosen: [Size], ranges: Ranges) -> Bool {
  proved require are_below(chosen, network.equations.size)

  unmarked = network.mentions(chosen)
    .filter(figure => not network.counts.has(figure) and not ranges.is_settled(figure))
  Set.of(unmarked).size < unmarked.size
}

// Whether splitting could show any more than narrowing does.
pub fn Plan.needs_splits(self) -> Bool {
  not (if @is_plain { @denominators.is_empty() } else { @counts.is_empty() })
}

// Returns none if the case needn't be split any further.
pub fn Plan.split(self, case: Ranges, goal: Goal?) -> Split? {
  if split_among(@denominators, case, goal) is some(split) { return split }
  if @is_plain { return none }

  // A total may have far more values than its parts have combinations, so it doesn't go first.
  is_by_parts = goal is some(wanted) and @by_parts.has(wanted.figure)
  split_among(@counts, case, if is_by_parts { none } else { goal })
}

fn split_among(counts: [Size], case: Ranges, goal: Goal?) -> Split? {
  // With the goal's own count first, the first case to be closed is the best one.
  figure = try counts
    .filter(count => not case.is_settled(count))
    .min_by(count => { (goal?.figure != count, bits_of_choice(count, case) else 0) })

  range = case.of(figure)
  low = try range.low?.value.floor()
  at = Fraction.of_integer(
    if range.high is some(high) {
      low.add(high.value.floor()).shr(1)
    } else {
      low.mul_int(2).add_int(1)
    }
  )

  // Near the limit on digits, products are too long to keep, and narrowing can refute nothing.
  if range.high is none and at.is_too_large(case.max_digits / 2) { return none }
  Split { figure, at, first: goal?.direction else :down }
}

// Returns about how many splits would settle a count, or none if it has no upper end.
fn bits_of_choice(count: Size, case: Ranges) -> Int? {
  range = case.of(count)
  (try range.high).value.floor().sub((try range.low).value.floor()).magnitude.bit_length()
}
