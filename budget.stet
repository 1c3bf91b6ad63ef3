// Counts the work of solving sums together and of searching for counts and values, so that it keeps
// to the caller's limits.

import ./fraction { Fraction }
import ./network { Limits }

// A step is about the work of changing one short amount in a formula. The default effort is a few
// times what the hardest tables of 50 by 10 take (test/large.stet).
const steps_per_effort = 2_000_000

// The effort has been spent, or a number needs more digits than are allowed.
pub data LimitReached {}

pub type Budget {
  pub readonly steps_left: i128,
  max_digits: Size,
  // It's recorded here, so that code which catches a `LimitReached` can't forget to report it.
  has_refused: Bool = false,
} where steps_left >= 0

pub fn Budget.new(limits: Limits) -> Budget {
  Budget { steps_left: i128(limits.effort) * steps_per_effort, max_digits: limits.digits }
}

pub fn Budget.spend(edit self, steps: i128) fails LimitReached {
  require steps >= 0
  claim @steps_left == max(old @steps_left - steps, 0)
  claim fails == (steps > old @steps_left)
  claim @has_refused == (old @has_refused or fails)

  if steps > @steps_left {
    @steps_left = 0
    @has_refused = true
    fail LimitReached {}
  }

  @steps_left -= steps
}

// Pays for work that can't stop halfway. If that takes all that's left, the next `spend` fails.
pub fn Budget.charge(edit self, steps: i128) {
  require steps >= 0
  claim @steps_left <= old @steps_left

  @steps_left = max(@steps_left - steps, 0)
}

// Pays for work on a number, which would take `steps` if it were short and whole.
pub fn Budget.spend_on(edit self, number: Fraction, steps: u8 = 1) fails LimitReached {
  claim @steps_left <= old @steps_left
  claim @has_refused == (old @has_refused or fails)

  words = number.words()
  reducing = if number.is_whole() { 1 } else { 3 }
  @spend(i128(steps) * max(reducing, i128(words - 1) * (words - 1)))
  if number.is_too_large(@max_digits) or number.is_too_fine(@max_digits) {
    @has_refused = true
    fail LimitReached {}
  }
}

// Returns whether it has refused any work since this was last called.
pub fn Budget.take_refusal(edit self) -> Bool { replace(edit @has_refused, false) }
