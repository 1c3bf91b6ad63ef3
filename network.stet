// Narrows figures through many equations. Figures and equations are identified by position.

import ./fraction { Fraction }
import ./interval { Interval }
import ./number { Number, Values, is_count }
import ./ranges { Ranges }
import ./ratio { Ratio }
import ./sum { Term }
import ./totals

// Limits on the work that a sheet can cause. Reaching one never gets honest figures rejected.
pub data Limits {
  // The most digits that a figure may have when it's written out in full. A bound that needs more
  // than about this many before or after the point is widened.
  digits: Size = 200,
  // Overlapping relations can narrow each other forever, so narrowing stops after this many rounds.
  // One is enough for relations that don't overlap, unless a ratio's denominator could have either
  // sign.
  rounds: Rounds = 20,
  // Scales the work that may go into each of solving sums together, searching counts, trimming
  // contradictions and finding values that fit (budget.stet).
  effort: Size = 10,
}

// Returns these limits with few rounds, since further ones can take seconds as the ends get longer.
internal fn Limits.briefly(self) -> Limits { Limits { ..self, rounds: min(@rounds, 2) } }

pub type Rounds = Int where it >= 1

pub type Equation = sum(List<Term>) | ratio(Ratio)

pub spec fn Equation.holds(self, values: Values) -> Bool {
  match self {
    :sum(terms) => sum.adds_up(terms, values)
    :ratio(ratio) => ratio.holds(values)
  }
}

// Whether it names at least one figure, and only those among the first `size`.
pub spec fn Equation.is_about(self, size: Int) -> Bool {
  match self {
    :sum(terms) => terms.size > 0 and every term in terms { term.figure < size }
    :ratio(ratio) => ratio.quotient < size and ratio.part < size and ratio.denominator < size
  }
}

pub fn Equation.figures(self) -> List<Size> {
  match self {
    :sum(terms) => terms.map(term => term.figure)
    :ratio(ratio) => [ratio.quotient, ratio.part, ratio.denominator]
  }
}

fn Equation.narrow(self, edit ranges: Ranges) -> Bool {
  claim every values: Values {
    if (old ranges).allows(values) and @holds(values) { result and ranges.allows(values) }
  }

  match self {
    :sum(terms) => sum.narrow(terms, edit ranges)
    :ratio(ratio) => ratio.narrow(edit ranges)
  }
}

pub type Network {
  pub readonly stated: List<Interval>,
  // The figures that are marked as counts. A mark doesn't change `stated`.
  pub readonly counts: Set<Size>,
  pub readonly equations: List<Equation>,
}
  claim every figure in @counts { figure < @stated.size }
  claim every equation in @equations { equation.is_about(@stated.size) }

pub fn Network.new() -> Network { Network { stated: [], counts: Set(), equations: [] } }

pub fn Network.add_figure(edit self, take range: Interval) { @stated.push(range) }

// Keeps only those of a figure's values that are also in `allowed`.
pub fn Network.restrict(edit self, figure: Size, allowed: Interval) {
  proved require figure < @stated.size

  @stated[figure] = @stated[figure].meet(allowed)
}

pub fn Network.mark_count(edit self, figure: Size) {
  proved require figure < @stated.size

  @counts.add(figure)
}

pub fn Network.add_equation(edit self, take equation: Equation) {
  proved require equation.is_about(@stated.size)

  @equations.push(equation)
}

// Whether a figure could be `x`, by its own range and mark.
pub spec fn Network.states(self, figure: Size, x: Number) -> Bool {
  if figure < @stated.size {
    @stated[figure].holds(x) and if @counts.has(figure) { is_count(x) }
  }
}

// Returns a figure's bounds by its own range and mark.
pub fn Network.own_bounds(self, figure: Size) -> Interval {
  proved require figure < @stated.size
  claim every x: Number {
    if @states(figure, x) { result.holds(x) }
  }

  if not @counts.has(figure) { return @stated[figure] }
  @stated[figure].meet(Interval.at_least(Fraction.of(0))).with_whole_ends()
}

// Whether these could be the figures' true values.
pub spec fn Network.is_solved_by(self, values: Values) -> Bool {
  (every figure in 0..@stated.size { @states(figure, values.at(figure)) })
    and every equation in @equations { equation.holds(values) }
}

// Some of a network's figures and equations.
pub data Excerpt { figures: List<Size>, equations: List<Size> }

pub fn Excerpt.has_any(self, figures: Set<Size>) -> Bool {
  @figures.any(figure => figures.has(figure))
}

pub spec fn Network.has(self, excerpt: Excerpt) -> Bool {
  are_below(excerpt.figures, @stated.size) and are_below(excerpt.equations, @equations.size)
}

pub spec fn are_below(positions: [Size], size: Int) -> Bool {
  every at in positions { at < size }
}

pub spec fn are_among(positions: [Size], others: [Size]) -> Bool {
  every at in positions { others.has(at) }
}

// Whether the values fit all that's in the excerpt.
pub spec fn Network.fits(self, excerpt: Excerpt, values: Values) -> Bool {
  @is_stated(excerpt.figures, values) and @satisfies(excerpt.equations, values)
}

// Whether no values fit the excerpt, whatever the rest of the network says.
pub spec fn Network.rules_out(self, excerpt: Excerpt) -> Bool {
  every values: Values { not @fits(excerpt, values) }
}

spec fn Network.is_stated(self, figures: [Size], values: Values) -> Bool {
  every figure in figures { @states(figure, values.at(figure)) }
}

pub spec fn Network.satisfies(self, chosen: [Size], values: Values) -> Bool {
  every at in chosen {
    if at < @equations.size { @equations[at].holds(values) }
  }
}

// Narrows an excerpt's figures through its equations. Returns none if they can't all hold.
//
// A round goes backward through them and then forward. If they're in the order that `groups` gives
// and don't overlap, that carries all that's known to the first one, and from there to the rest.
pub fn Network.narrow(self, excerpt: Excerpt, limits: Limits) -> Ranges? {
  proved require @has(excerpt)
  claim every values: Values {
    if @fits(excerpt, values) { result is some(found) and found.allows(values) }
  }

  var ranges = try @stated_ranges(excerpt.figures, limits)
  if @has_counts(excerpt) and not totals.keep_whole(self, excerpt, edit ranges) { return none }

  if @narrow_further(excerpt.equations, limits, edit ranges) { ranges } else { none }
}

// Narrows ranges through the chosen equations. Returns false if no values within them fit.
pub fn Network.narrow_further(self, chosen: [Size], limits: Limits, edit ranges: Ranges) -> Bool {
  proved require are_below(chosen, @equations.size)
  claim every values: Values {
    if (old ranges).allows(values) and @satisfies(chosen, values) {
      result and ranges.allows(values)
    }
  }

  // The first round visits every equation, so the next need only follow what that one changes.
  ranges.forget_changes()
  @sweep(chosen.reversed() + chosen, edit ranges)
    and @follow_changes(chosen, limits.rounds - 1, edit ranges)
}

// Goes on from the last round, through just the equations whose figures have changed since it
// began. The others would narrow nothing.
pub fn Network.follow_changes(self, chosen: [Size], rounds: Int, edit ranges: Ranges) -> Bool {
  proved require are_below(chosen, @equations.size)
  claim every values: Values {
    if (old ranges).allows(values) and @satisfies(chosen, values) {
      result and ranges.allows(values)
    }
  }

  order = chosen.reversed() + chosen
  for _ in 0..rounds {
    if ranges.changed.is_empty() { break }
    earlier = ranges.take_changes()
    for at in order {
      invariant every values: Values {
        if (old ranges).allows(values) and @satisfies(chosen, values) { ranges.allows(values) }
      }

      equation = @equations[at]
      is_stale = equation.figures().any(figure => earlier.has(figure) or ranges.changed.has(figure))
      if is_stale and not equation.narrow(edit ranges) { return false }
    }
  }

  true
}

// Returns what was stated of these figures, or none if one of them has no value.
pub fn Network.stated_ranges(self, figures: [Size], limits: Limits) -> Ranges? {
  proved require are_below(figures, @stated.size)
  claim every values: Values {
    if @is_stated(figures, values) { result is some(found) and found.allows(values) }
  }

  var ranges = Ranges.new(limits.digits)
  for figure in figures {
    invariant every values: Values {
      if @is_stated(figures, values) { ranges.allows(values) }
    }

    if @counts.has(figure) { ranges.add_count(figure) }
    if not ranges.tighten(figure, @stated[figure]) { return none }
  }

  ranges
}

// Narrows ranges through each of the chosen equations once.
pub fn Network.sweep(self, chosen: [Size], edit ranges: Ranges) -> Bool {
  proved require are_below(chosen, @equations.size)
  claim every values: Values {
    if (old ranges).allows(values) and @satisfies(chosen, values) {
      result and ranges.allows(values)
    }
  }

  for at in chosen {
    invariant every values: Values {
      if (old ranges).allows(values) and @satisfies(chosen, values) { ranges.allows(values) }
    }

    if not @equations[at].narrow(edit ranges) { return false }
  }

  true
}

// Returns these equations with all of their figures, which are in the sheet's order.
pub fn Network.excerpt(self, take equations: List<Size>) -> Excerpt {
  proved require are_below(equations, @equations.size)
  claim result.equations == old equations and @has(result)

  var figures = @mentions(equations)
  figures.sort()
  figures.dedup()
  Excerpt { figures, equations }
}

// Returns a figure for each time that one of the chosen equations names it.
pub fn Network.mentions(self, chosen: [Size]) -> List<Size> {
  proved require are_below(chosen, @equations.size)
  claim are_below(result, @stated.size)

  chosen.flat_map(at => @equations[at].figures())
}

pub fn Network.all_equations(self) -> List<Size> { List.filled_by(@equations.size, at => at) }

pub fn Network.everything(self) -> Excerpt {
  claim @has(result)
  claim every values: Values { @fits(result, values) == @is_solved_by(values) }

  Excerpt { figures: List.filled_by(@stated.size, at => at), equations: @all_equations() }
}

// Returns those of the chosen equations that are sums, in the sheet's order.
pub fn Network.sums(self, chosen: [Size]) -> List<Size> {
  proved require are_below(chosen, @equations.size)
  claim are_below(result, @equations.size) and are_among(result, chosen)

  chosen.filter(at => @equations[at] is :sum(_)).sorted()
}

pub fn Network.ratios(self, chosen: [Size]) -> List<Size> {
  proved require are_below(chosen, @equations.size)
  claim are_below(result, @equations.size) and are_among(result, chosen)

  chosen.filter(at => @equations[at] is :ratio(_))
}

pub fn Network.has_counts(self, excerpt: Excerpt) -> Bool {
  excerpt.figures.any(figure => @counts.has(figure))
}

// Whether a group's equations form a loop through the figures that link them. If they don't, they
// and those figures are a tree, which has fewer links than nodes.
pub fn Network.overlaps(self, group: Excerpt, known: Ranges = Ranges.new(0)) -> Bool {
  proved require @has(group)

  links = @mentions(group.equations).count(figure => @can_link(figure, known))
  links >= group.equations.size + group.figures.count(figure => @can_link(figure, known))
}

// An exact figure can't be narrowed, so it doesn't link its equations, and nor does one that's
// settled in `known`.
fn Network.can_link(self, figure: Size, known: Ranges) -> Bool {
  proved require figure < @stated.size

  @stated[figure].only_value() is none and not known.is_settled(figure)
}

// Splits the chosen equations into groups that can't affect each other. Each group is in
// breadth-first order.
pub fn Network.groups(self, chosen: [Size], known: Ranges = Ranges.new(0)) -> List<Excerpt> {
  proved require are_below(chosen, @equations.size)
  claim every group in result { @has(group) and not group.equations.is_empty() }
  claim every group in result { are_among(group.equations, chosen) }

  var users = Map<Size, List<Size>>()
  for at in chosen {
    for figure in @equations[at].figures() {
      if not @can_link(figure, known) { continue }
      users.get_or_insert(figure, []).push(at)
    }
  }

  var unseen = Set.of(chosen), groups = List<Excerpt>()
  for first in chosen {
    invariant every done in groups { @has(done) }
    invariant every other in unseen { other < @equations.size and chosen.has(other) }

    if not unseen.swap_remove(first) { continue }
    var group = List<Size>(), queue = Deque<Size>()
    queue.push_back(first)
    while queue.pop_front() is some(at) {
      // The first follows from the second, but only by a long search.
      invariant are_below(queue.items(), @equations.size) and are_below(group, @equations.size)
      invariant are_among(queue.items(), chosen) and are_among(group, chosen)
      invariant every other in unseen { other < @equations.size and chosen.has(other) }
      decreases queue.size + unseen.size

      group.push(at)
      for figure in @equations[at].figures() {
        linked = users.swap_remove(figure) else continue
        for other in linked {
          if unseen.swap_remove(other) { queue.push_back(other) }
        }
      }
    }

    found = @excerpt(group)
    prove @has(found)  // Without this, the proof takes a long search.
    groups.push(found)
  }

  groups
}
