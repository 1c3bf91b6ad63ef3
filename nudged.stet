// Fractions that are moved by a few nudges, where a nudge is a positive amount as small as we like.
// They turn an end that's left out into one that's included: x < 3 becomes x <= 3 less one nudge.

import ./fraction { Fraction }
import ./interval { End }

pub data Nudged { base: Fraction, nudges: Fraction }

pub fn Nudged.of(take base: Fraction) -> Nudged { Nudged { base, nudges: Fraction.of(0) } }

// Returns the last value that an end allows. `inward` is 1 for a low end, and -1 for a high one.
pub fn Nudged.at(end: End, inward: Int) -> Nudged {
  Nudged { base: end.value, nudges: Fraction.of(if end.is_included { 0 } else { inward }) }
}

pub fn Nudged.add(self, other: Nudged) -> Nudged {
  Nudged { base: @base.add(other.base), nudges: @nudges.add(other.nudges) }
}

pub fn Nudged.sub(self, other: Nudged) -> Nudged {
  Nudged { base: @base.add(other.base.neg()), nudges: @nudges.add(other.nudges.neg()) }
}

pub fn Nudged.mul(self, factor: Fraction) -> Nudged {
  Nudged { base: @base.mul(factor), nudges: @nudges.mul(factor) }
}

// Returns -1, 0 or 1, as this is less than, equal to or greater than `other`.
pub fn Nudged.compare(self, other: Nudged) -> Int {
  order = @base.compare(other.base)
  if order != 0 { order } else { @nudges.compare(other.nudges) }
}

// Returns its value once the size of a nudge has been chosen.
pub fn Nudged.value(self, nudge: Fraction) -> Fraction { @base.add(@nudges.mul(nudge)) }

// Returns the largest nudge that keeps this gap from going below 0, or none if any does.
pub fn Nudged.largest_nudge(self) -> Fraction? {
  if @nudges.sign() < 0 { @base.mul(@nudges.neg().inverse()) } else { none }
}
