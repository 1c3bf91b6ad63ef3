// Chooses which counts a search splits, and where. Any split is safe, and so is stopping, so this
// needs no proof.

import ./cases { Goal, Split }
import ./fraction { Fraction }
import ./network { Excerpt, Network, are_below }
import ./ranges { Ranges }
import ./totals

// This many splits settle any counts that have up to 1,000 combinations.
const few_splits = 12

// Sums of this many figures take little effort to solve, however they overlap.
const few_figures = 30

pub data Plan {
  // The figures that a case has ranges for: the unsettled counts, and all those in ratios.
  kept: Set<Size>,
  // The unsettled counts, and those of them that are the whole of some ratio.
  counts: List<Size>,
  wholes: List<Size>,
  // Whether some ratio's whole depends on the counts, as one of them or as a total.
  has_open_whole: Bool,
  // The totals of counts, if the other counts have so few combinations that each can be tried.
  by_parts: Set<Size>,
  // Whether splitting alone bounds the counts, and solving the sums for each end first would take
  // effort that it may need.
  is_left_to_splits: Bool,
  // Whether narrowing finds the counts' exact bounds once the wholes are settled.
  is_plain: Bool,
  // Whether the sums say more together than their constraints do.
  needs_simplex: Bool,
}

pub fn Plan.new(network: Network, group: Excerpt, ranges: Ranges) -> Plan {
  proved require network.has(group)

  sums = network.sums(group.equations)
  needs_simplex = repeats_unmarked(network, sums, ranges)
    or network.groups(sums, ranges).any(linked => network.overlaps(linked, ranges))
  var is_plain = not needs_simplex and not repeats_unmarked(network, group.equations, ranges)

  counts = Set.of(
    group.figures.filter(figure => network.counts.has(figure) and not ranges.is_settled(figure))
  )
  var kept = copy counts, wholes = Set<Size>(), has_open_whole = false
  for at in group.equations {
    match network.equations[at] {
      :sum(terms) => for term in terms {
        if counts.has(term.figure) and term.count.abs().to_int() != 1 { is_plain = false }
      }
      :ratio(ratio) => {
        kept.extend([ratio.quotient, ratio.part, ratio.whole])
        if counts.has(ratio.whole) { wholes.add(ratio.whole) }
        if ranges.is_whole(ratio.whole) and not ranges.is_settled(ratio.whole) {
          has_open_whole = true
        }

        if counts.has(ratio.quotient) { is_plain = false }
      }
    }
  }

  var by_parts = Set.of(sums.filter_map(at => totals.total_of_counts(network, at, network.counts)))
  has_few_parts = are_few(counts.difference(by_parts), ranges)
  if not has_few_parts { by_parts = Set() }
  is_left_to_splits = has_few_parts
    and group.figures.size > few_figures
    and sums.size == group.equations.size
    and counts.all(count => ranges.of(count).high is not none)

  Plan {
    kept,
    counts: counts.keys(),
    wholes: wholes.keys(),
    has_open_whole,
    by_parts,
    is_left_to_splits,
    is_plain,
    needs_simplex,
  }
}

fn are_few(counts: Set<Size>, ranges: Ranges) -> Bool {
  var splits_left = few_splits
  for count in counts {
    splits = bits_of_choice(count, ranges) else return false
    if splits > splits_left { return false }
    splits_left -= splits
  }

  true
}

// An unmarked figure that's named once just gives its equation some slack. But one that's named
// twice can carry a fraction from one equation to another.
fn repeats_unmarked(network: Network, chosen: [Size], ranges: Ranges) -> Bool {
  proved require are_below(chosen, network.equations.size)

  unmarked = network.mentions(chosen)
    .filter(figure => not network.counts.has(figure) and not ranges.is_settled(figure))
  Set.of(unmarked).size < unmarked.size
}

// Whether splitting could show any more than narrowing does.
pub fn Plan.needs_splits(self) -> Bool {
  not (if @is_plain { @wholes.is_empty() } else { @counts.is_empty() })
}

// Returns none if the case needn't be split any further.
pub fn Plan.split(self, case: Ranges, goal: Goal?) -> Split? {
  if split_among(@wholes, case, goal) is some(split) { return split }
  if @is_plain { return none }

  // A total may have far more values than its parts have combinations, so it doesn't go first.
  is_by_parts = goal is some(wanted) and @by_parts.has(wanted.figure)
  split_among(@counts, case, if is_by_parts { none } else { goal })
}

fn split_among(counts: [Size], case: Ranges, goal: Goal?) -> Split? {
  // With the goal's own count first, the first case to be closed is the best one.
  figure = try counts
    .filter(count => not case.is_settled(count))
    .min_by(count => { (goal?.figure != count, bits_of_choice(count, case) else 0) })

  range = case.of(figure)
  low = try range.low?.value.floor()
  at = Fraction.of_integer(
    if range.high is some(high) {
      low.add(high.value.floor()).shr(1)
    } else {
      low.mul_int(2).add_int(1)
    }
  )

  // Near the limit on digits, products are too long to keep, and narrowing can refute nothing.
  if range.high is none and at.is_too_large(case.max_digits / 2) { return none }
  Split { figure, at, first: goal?.direction else :down }
}

// Returns about how many splits would settle a count, or none if it has no upper end.
fn bits_of_choice(count: Size, case: Ranges) -> Int? {
  range = case.of(count)
  (try range.high).value.floor().sub((try range.low).value.floor()).magnitude.bit_length()
}
