// What's known so far about each figure. A figure is identified by its position on the sheet.

import ./fraction { Fraction }
import ./interval { Interval }
import ./number { Values }

pub type Ranges {
  known: Map<Size, Interval>,
  // The figures that are known to be whole numbers. Their ranges are kept to whole ends.
  whole: Set<Size>,
  pub readonly max_digits: Size,
  // The figures whose ranges have got narrower since the changes were last taken or forgotten.
  // Steps skip the narrowing that this doesn't call for. Rounds are limited, so that affects the
  // bounds as well as the time.
  pub readonly changed: Set<Size>,
}

pub spec fn Ranges.allows(self, values: Values) -> Bool {
  (every figure, range in @known { range.holds(values.at(figure)) })
    and every figure in @whole { number.is_whole(values.at(figure)) }
}

// At first any figure could have any value.
pub fn Ranges.new(max_digits: Size) -> Ranges {
  claim every values: Values { result.allows(values) }

  Ranges { known: Map(), whole: Set(), max_digits, changed: Set() }
}

pub fn Ranges.of(self, figure: Size) -> Interval {
  claim every values: Values {
    if @allows(values) { result.holds(values.at(figure)) }
  }

  @known.get(figure) else Interval {}
}

// Whether the figure has just one value left.
pub fn Ranges.is_settled(self, figure: Size) -> Bool {
  @known.get(figure)?.only_value() is not none
}

// How many machine words the ends of a figure's range take.
pub fn Ranges.words(self, figure: Size) -> Int {
  range = @known.get(figure) else return 0
  (range.low?.value.words() else 0) + (range.high?.value.words() else 0)
}

pub fn Ranges.is_whole(self, figure: Size) -> Bool {
  claim every values: Values {
    if result and @allows(values) { number.is_whole(values.at(figure)) }
  }

  @whole.has(figure)
}

// Adds a figure that's a whole number, 0 or more. This forgets anything else that was known of it.
pub fn Ranges.add_count(edit self, figure: Size) {
  claim every values: Values {
    if (old self).allows(values) and number.is_count(values.at(figure)) { @allows(values) }
  }

  @whole.add(figure)
  @known[figure] = Interval.at_least(Fraction.of(0))
}

// Records that a figure is a whole number, of either sign. Returns false if that leaves it no
// value.
pub fn Ranges.make_whole(edit self, figure: Size) -> Bool {
  claim every values: Values {
    if (old self).allows(values) and number.is_whole(values.at(figure)) {
      result and @allows(values)
    }
  }

  @whole.add(figure)
  @restrict(figure, @of(figure).with_whole_ends())
}

// Records that a figure is within `bounds`. Returns false if that leaves it no value.
pub fn Ranges.tighten(edit self, figure: Size, bounds: Interval) -> Bool {
  claim every values: Values {
    if (old self).allows(values) and bounds.holds(values.at(figure)) { result and @allows(values) }
  }

  // Most bounds say nothing new, and this sees that without copying any numbers.
  if @known.get(figure) is some(own) and not bounds.may_narrow(own) { return true }

  // Rounding has to come before shortening, which could move an end past a whole number.
  if @is_whole(figure) {
    @restrict(figure, bounds.with_whole_ends())
  } else {
    @restrict(figure, bounds)
  }
}

fn Ranges.restrict(edit self, figure: Size, bounds: Interval) -> Bool {
  claim every values: Values {
    if (old self).allows(values) and bounds.holds(values.at(figure)) { result and @allows(values) }
  }

  before = @of(figure)
  if before.meet(bounds).is_empty() { return false }
  after = before.meet(bounds.shortened(@max_digits))
  if after != before {
    @known[figure] = after
    @changed.add(figure)
  }

  true
}

// Records what `other` knows of these figures. Returns false if that leaves one of them no value.
pub fn Ranges.meet(edit self, other: Ranges, figures: [Size]) -> Bool {
  claim every values: Values {
    if (old self).allows(values) and other.allows(values) { result and @allows(values) }
  }

  for figure in figures {
    invariant every values: Values {
      if (old self).allows(values) and other.allows(values) { @allows(values) }
    }

    if not @tighten(figure, other.of(figure)) { return false }
  }

  true
}

// Returns what's known of just these figures.
pub fn Ranges.only(self, figures: [Size]) -> Ranges {
  claim every values: Values {
    if @allows(values) { result.allows(values) }
  }

  var part = Ranges.new(@max_digits)
  for figure in figures {
    part.known[figure] = @of(figure)
    if @is_whole(figure) { part.whole.add(figure) }
  }

  part
}

// Returns the narrowest ranges that cover both.
pub fn Ranges.hull(self, other: Ranges) -> Ranges {
  claim every values: Values {
    if @allows(values) or other.allows(values) { result.allows(values) }
  }

  var both = Ranges.new(@max_digits)
  for figure, range in @known {
    both.known[figure] = range.hull(other.of(figure))
    if @is_whole(figure) and other.is_whole(figure) { both.whole.add(figure) }
  }

  both
}

pub fn Ranges.take_changes(edit self) -> Set<Size> { replace(edit @changed, Set()) }

// Starts a step that has to tell what it has narrowed itself.
pub fn Ranges.forget_changes(edit self) { @changed = Set() }
