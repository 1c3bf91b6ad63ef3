// The cases that a search has split some figures' ranges into. Every true value is in one of them,
// so it's safe to stop at any time.

import ./budget { Budget, LimitReached }
import ./fraction { Fraction }
import ./interval { End, Interval }
import ./number { Values }
import ./ranges { Ranges }
import ./simplex { Direction }

// The least or the greatest value of a count.
pub data Goal { figure: Size, direction: Direction }

pub fn Goal.end_in(self, ranges: Ranges) -> Fraction? {
  range = ranges.of(@figure)
  if @direction == :up { range.high?.value } else { range.low?.value }
}

// Whether a case reaches further toward the goal than `best` does.
fn Goal.could_gain(self, case: Ranges, best: Ranges) -> Bool {
  reached = @end_in(best) else return false
  end = @end_in(case) else return true
  end.compare(reached) == if @direction == :up { 1 } else { -1 }
}

// Parts a figure's values up to `at` from those above it. `first` is the half to try first.
pub data Split { figure: Size, at: Fraction, first: Direction }

pub type Cases {
  // The next one to try is at the back.
  open: Deque<Ranges>,
  // Covers all those that needn't be split any further.
  closed: Ranges?,
}

pub spec fn Cases.cover(self, values: Values) -> Bool {
  (any case in @open.items() { case.allows(values) })
    or (@closed is some(best) and best.allows(values))
}

pub fn Cases.new() -> Cases { Cases { open: Deque(), closed: none } }

pub fn Cases.add(edit self, take case: Ranges) {
  claim every values: Values {
    if (old self).cover(values) or (old case).allows(values) { @cover(values) }
  }

  @open.push_back(case)
}

// Adds a case that's to be tried after all the others.
fn Cases.put_off(edit self, take case: Ranges) {
  claim every values: Values {
    if (old self).cover(values) or (old case).allows(values) { @cover(values) }
  }

  @open.push_front(case)
}

// Removes the next case. With a goal, it skips those that couldn't beat the closed ones.
pub fn Cases.next(edit self, goal: Goal?, edit budget: Budget) -> Ranges? fails LimitReached {
  claim every values: Values {
    if (old self).cover(values) {
      @cover(values) or (succeeds and result is some(case) and case.allows(values))
    }
  }

  claim budget.steps_left <= old budget.steps_left
  claim if succeeds and result is not none { budget.steps_left < old budget.steps_left }

  for _ in 0..@open.size {
    budget.spend(5)
    case = try @open.pop_back()
    if goal is some(wanted) and @closed is some(best) and not wanted.could_gain(case, best) {
      @put_off(case)
    } else {
      return case
    }
  }

  none
}

// Adds both halves of a case.
pub fn Cases.split(edit self, take case: Ranges, split: Split) {
  claim every values: Values {
    if (old self).cover(values) or (old case).allows(values) { @cover(values) }
  }

  var lower = copy case, upper = case
  has_lower =
    lower.tighten(split.figure, Interval { high: End { value: split.at, is_included: true } })
  has_upper =
    upper.tighten(split.figure, Interval { low: End { value: split.at, is_included: false } })
  if has_lower and split.first == :up { @add(lower) }
  if has_upper {
    // A half with no end could be split forever, and the other cases would never get a turn.
    if upper.of(split.figure).high is none { @put_off(upper) } else { @add(upper) }
  }

  if has_lower and split.first == :down { @add(lower) }
}

pub fn Cases.close(edit self, case: Ranges) {
  claim every values: Values {
    if (old self).cover(values) or case.allows(values) { @cover(values) }
  }

  @closed = if @closed is some(best) { best.hull(case) } else { case }
}

// Returns ranges that cover all the cases, or none if there are no cases left.
pub fn Cases.hull(take self) -> Ranges? {
  claim every values: Values {
    if (old self).cover(values) { result is some(all) and all.allows(values) }
  }

  while @open.pop_back() is some(case) { @close(case) }
  @closed
}
