// Counts a check's work, so that it keeps to the caller's limits. Every budget is in the same
// steps. `Effort` lists those that a whole sheet shares, and `Budget.for_group` makes the only
// others.

import ./fraction { Fraction }
import ./network { Excerpt, Limits, Network }

// A step is about the work of changing one short amount in a formula. The default effort is a few
// times what the hardest tables of 50 by 10 take (test/large.stet).
const steps_per_effort = 2_000_000

// What a sweep costs for each figure of each equation. At this price, the default effort finds
// values for a 20 by 10 table with percentages of both its rows and its columns.
const steps_per_mention = 10

// A small group gets as much as one whose equations mention 1,000 figures.
const least_sweep = 1000 * steps_per_mention

// The budgets that a sheet's groups share. With one for each job, one group's bounds can't cost
// another its verdict.
//
// `solve.solve` makes one of these. A contradiction that rests on an unmarked difference may take
// two more, to test it and to solve the sheet again (grounds.stet).
pub data Effort {
  // These raise the warning if they refuse work on a linked set that has a blank.
  deciding_sums: Budget,
  bounding_sums: Budget,
  counts_in_sums: SearchBudgets,
  counts_with_ratios: SearchBudgets,

  // These never raise it, since no bounds depend on them. If they run out, a sheet may be
  // undecided, or a contradiction may name needless relations.
  finding_values: Budget,
  trimming_sums: Budget,
  trimming_counts: SearchBudgets,
}

pub fn Effort.new(limits: Limits) -> Effort {
  (budget, search) = (Budget.new(limits), SearchBudgets.new(limits))
  Effort {
    deciding_sums: budget,
    bounding_sums: budget,
    counts_in_sums: search,
    counts_with_ratios: search,
    finding_values: budget,
    trimming_sums: budget,
    trimming_counts: search,
  }
}

// A search of counts looks for values that fit, then bounds the counts, and then the other blanks.
pub data SearchBudgets { deciding: Budget, bounding: Budget, unmarked: Budget }

fn SearchBudgets.new(limits: Limits) -> SearchBudgets {
  // Unmarked blanks have already had a whole budget, when the sums were solved without the marks.
  unmarked = Budget.new(Limits { ..limits, effort: limits.effort.ceil_div(4) })
  SearchBudgets { deciding: Budget.new(limits), bounding: Budget.new(limits), unmarked }
}

// Returns whether any of them has refused work since this was last called.
pub fn SearchBudgets.take_refusal(edit self) -> Bool {
  [@deciding.take_refusal(), @bounding.take_refusal(), @unmarked.take_refusal()].has(true)
}

// The effort has been spent, or a number needs more digits than are allowed.
pub data LimitReached {}

pub type Budget {
  pub readonly steps_left: i128,
  max_digits: Size,
  // It's recorded here, so that code which catches a `LimitReached` can't forget to report it.
  has_refused: Bool = false,
} where steps_left >= 0

pub fn Budget.new(limits: Limits) -> Budget {
  Budget { steps_left: i128(limits.effort) * steps_per_effort, max_digits: limits.digits }
}

// Returns what one group has to itself, each time that it's trimmed or its values are looked for.
// That's a sweep for each unit of effort. It never raises the warning.
pub fn Budget.for_group(network: Network, group: Excerpt, limits: Limits) -> Budget {
  proved require network.has(group)

  sweep = max(steps_to_sweep(network, group), least_sweep)
  Budget { steps_left: i128(limits.effort) * sweep, max_digits: limits.digits }
}

// Returns the cost of narrowing through each of an excerpt's equations.
pub fn steps_to_sweep(network: Network, excerpt: Excerpt) -> Int {
  proved require network.has(excerpt)

  network.mentions(excerpt.equations).size * steps_per_mention
}

pub fn Budget.spend(edit self, steps: i128) fails LimitReached {
  require steps >= 0
  claim @steps_left == max(old @steps_left - steps, 0)
  claim fails == (steps > old @steps_left)
  claim @has_refused == (old @has_refused or fails)

  if steps > @steps_left {
    @steps_left = 0
    @has_refused = true
    fail LimitReached {}
  }

  @steps_left -= steps
}

// Pays for work that can't stop halfway. If that takes all that's left, the next `spend` fails.
pub fn Budget.charge(edit self, steps: i128) {
  require steps >= 0
  claim @steps_left <= old @steps_left

  @steps_left = max(@steps_left - steps, 0)
}

// Pays for work on a number, which would take `steps` if it were short and whole.
pub fn Budget.spend_on(edit self, number: Fraction, steps: u8 = 1) fails LimitReached {
  claim @steps_left <= old @steps_left
  claim @has_refused == (old @has_refused or fails)

  words = number.words()
  reducing = if number.is_whole() { 1 } else { 3 }
  @spend(i128(steps) * max(reducing, i128(words - 1) * (words - 1)))
  if number.is_too_large(@max_digits) or number.is_too_fine(@max_digits) {
    @has_refused = true
    fail LimitReached {}
  }
}

// Returns whether it has refused any work since this was last called.
pub fn Budget.take_refusal(edit self) -> Bool { replace(edit @has_refused, false) }
