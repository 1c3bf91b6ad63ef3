// Solves sums together, by the simplex method in exact arithmetic.
//
// It keeps a value for each figure, within that figure's range. Each sum also has a variable, its
// excess, which is what its terms add up to. A new sum's excess is pushed to 0, and then held
// there.
//
// It only proposes values, and factors for a combination. Proved code checks both.

import ./budget { Budget, LimitReached }
import ./combination { Factors }
import ./example
import ./fraction { Fraction }
import ./interval { End, Interval }
import ./nudged { Nudged }
import ./ranges { Ranges }
import ./sum { Term }
import ./tableau { Formula, Tableau }

pub type Direction = down | up

data Variable { value: Nudged, low: Nudged? = none, high: Nudged? = none }

fn Variable.within(range: Interval, take value: Nudged) -> Variable {
  Variable {
    value,
    low: range.low.map(end => Nudged.at(end, 1)),
    high: range.high.map(end => Nudged.at(end, -1)),
  }
}

fn Variable.end(self, direction: Direction) -> read Nudged? {
  if direction == :up { try @high } else { try @low }
}

fn Variable.can_move(self, direction: Direction) -> Bool {
  end = @end(direction) else return true
  end != @value
}

fn Variable.release(edit self) {
  @low = none
  @high = none
}

// Returns the way that something goes, if it moves at `rate` times what goes this way.
fn Direction.at_rate(self, rate: Fraction) -> Direction {
  if (self == :up) == (rate.sign() > 0) { :up } else { :down }
}

pub type Simplex {
  tableau: Tableau,
  variables: List<Variable>,
  // Each figure's variable.
  figures: Map<Size, Size>,
  // For each figure that's lumped with others and isn't settled, the variable that they share.
  lumps: Map<Size, Size> = Map(),
  // Each equation's variable.
  excesses: Map<Size, Size>,
  // The equation that can't hold along with the others, if there is one.
  broken: Size? = none,
}
  claim @variables.size == @tableau.formulas.size
  claim every _, variable in @figures { variable < @variables.size }
  claim every _, variable in @lumps { variable < @variables.size }
  claim every _, variable in @excesses { variable < @variables.size }

pub fn Simplex.new() -> Simplex {
  Simplex { tableau: Tableau.new(), variables: [], figures: Map(), excesses: Map() }
}

// Gives these figures their narrowed ranges, in place of the stated ones. It comes before any sum.
// Counts start out whole, and in a two-way table of counts every move keeps them so.
pub fn Simplex.add_figures(edit self, figures: [Size], ranges: Ranges) {
  for figure in figures {
    _ = @variable_for(figure, ranges.of(figure), ranges.is_whole(figure))
  }
}

// Makes a sum hold along with those before it. If it can't, returns the factors that show why.
// Its figures that have a range in `lumped` share one variable, so they get no values.
pub fn Simplex.add_sum(
  edit self,
  equation: Size,
  terms: [Term],
  stated: [Interval],
  edit budget: Budget,
  lumped: Map<Size, Interval> = Map(),
) -> Factors? fails LimitReached {
  proved require every term in terms { term.figure < stated.size }

  var amounts: Formula = Map(), value = Nudged.of(Fraction.of(0))
  var lump: Interval? = none
  for term in terms {
    if lumped.get(term.figure) is some(of_figure) {
      budget.spend(5)
      range = term.range(of_figure)
      lump = if lump is some(others) { others.add(range) } else { range }
      continue
    }

    variable = @variable_for(term.figure, stated[term.figure])
    multiplier = Fraction.of_integer(term.multiplier)
    value = value.add(@variables[variable].value.mul(multiplier))
    budget.spend_on(value.base, 5)
    amounts[variable] = multiplier.add(amounts.get(variable) else Fraction.of(0))
  }

  if lump is some(range) {
    variable = @add_free(range)
    value = value.add(@variables[variable].value)
    amounts[variable] = Fraction.of(1)
    for term in terms {
      if lumped.get(term.figure) is some(own) and own.only_value() is none {
        @lumps[term.figure] = variable
      }
    }
  }

  @excesses[equation] = @variables.size
  @variables.push(Variable { value })
  @tableau.define(amounts, edit budget)
  @hold(equation, edit budget)
}

// After a sum couldn't be made to hold, tries it again in place of `equation`. If it still can't,
// returns the factors that show why. Otherwise `equation` becomes the one that can't.
pub fn Simplex.retry_without(edit self, equation: Size, edit budget: Budget) -> Factors?
    fails LimitReached {
  broken = try @broken
  if broken == equation { return none }
  excess = try @excesses.get(equation)
  @variables[excess].release()
  conflict = @hold(broken, edit budget)
  if conflict is none { @broken = equation }
  conflict
}

// Pushes a sum's excess to 0, and keeps it there. If it can't, it returns the factors that show
// why, and gives up the sums that have no part in that.
fn Simplex.hold(edit self, equation: Size, edit budget: Budget) -> Factors? fails LimitReached {
  excess = try @excesses.get(equation)
  zero = Nudged.of(Fraction.of(0))
  direction: Direction = if @variables[excess].value.compare(zero) < 0 { :up } else { :down }
  if @push_to(excess, direction, zero, edit budget) {
    @variables[excess] = Variable { value: zero, low: zero, high: zero }
    return none
  }

  @broken = equation
  factors = @factors(excess)
  for other, variable in @excesses {
    if not factors.has(other) { @variables[variable].release() }
  }

  factors
}

// Gives these figures new ranges, and moves them there, which is far less work than starting again.
// If the sums don't allow that, returns the factors that show why.
pub fn Simplex.confine(edit self, figures: [Size], ranges: Ranges, edit budget: Budget) -> Factors?
    fails LimitReached {
  claim budget.steps_left <= old budget.steps_left

  for figure in figures {
    if @figures.get(figure) is some(variable) { @variables[variable].release() }
  }

  // Those that needn't move go first, so that moving the others doesn't drag them out of range.
  for figure in figures.sorted_by(figure => not @is_within(figure, ranges)) {
    variable = @figures.get(figure) else continue
    if not @move_into(variable, ranges.of(figure), edit budget) { return @factors(variable) }
  }

  none
}

fn Simplex.is_within(self, figure: Size, ranges: Ranges) -> Bool {
  variable = @figures.get(figure) else return false
  ranges.of(figure).has(@variables[variable].value.base)
}

// Pushes a released variable to the nearest end of a range, unless it's inside, and keeps it in.
fn Simplex.move_into(edit self, variable: Size, range: Interval, edit budget: Budget) -> Bool
    fails LimitReached {
  proved require variable < @variables.size
  claim @variables.size == old @variables.size
  claim budget.steps_left <= old budget.steps_left

  Variable { value, low, high } = Variable.within(range, @variables[variable].value)
  if low is some(end) and value.compare(end) < 0 {
    if not @push_to(variable, :up, end, edit budget) { return false }
  } else if high is some(end) and value.compare(end) > 0 {
    if not @push_to(variable, :down, end, edit budget) { return false }
  }

  @variables[variable].low = low
  @variables[variable].high = high
  true
}

// Makes `end` a variable's end in that direction, and returns whether it can be pushed there.
fn Simplex.push_to(
  edit self,
  variable: Size,
  direction: Direction,
  end: Nudged,
  edit budget: Budget,
) -> Bool fails LimitReached {
  proved require variable < @variables.size
  claim @variables.size == old @variables.size
  claim budget.steps_left <= old budget.steps_left

  if direction == :up { @variables[variable].high = end } else { @variables[variable].low = end }
  _ = @push(variable, direction, edit budget)
  @variables[variable].value == end
}

// Returns the factors of the combination that shows just how far a figure can go, or none if the
// sums would let it go on forever. If it's lumped, that's how far its whole lump can go.
pub fn Simplex.bound(edit self, figure: Size, direction: Direction, edit budget: Budget) -> Factors?
    fails LimitReached {
  variable = try (@figures.get(figure) else @lumps.get(figure))
  if @push(variable, direction, edit budget) { @factors(variable) } else { none }
}

// Keeps just one of these figures from each lump, since a lump's two bounds narrow all of it.
pub fn Simplex.one_per_lump(self, figures: [Size]) -> List<Size> {
  var seen = Set<Size>(), kept = List<Size>()
  for figure in figures {
    if @lumps.get(figure) is some(lump) {
      if seen.has(lump) { continue }
      seen.add(lump)
    }

    kept.push(figure)
  }

  kept
}

fn Simplex.variable_for(edit self, figure: Size, range: Interval, is_whole: Bool = false) -> Size {
  claim result < @variables.size and @variables.size >= old @variables.size

  if @figures.get(figure) is some(variable) { return variable }
  added = @add_free(range, is_whole)
  @figures[figure] = added
  added
}

// A new variable starts near the middle of its range, where an honest sheet is nearly solved.
fn Simplex.add_free(edit self, range: Interval, is_whole: Bool = false) -> Size {
  claim result == old @variables.size and @variables.size == result + 1

  added = @variables.size
  @tableau.add_free()

  // Sums aren't solved while a range is empty.
  start = example.pick(range, is_whole) else Fraction.of(0)
  @variables.push(Variable.within(range, Nudged.of(start)))
  added
}

// Moves a variable as far as it can go, with every variable in its range. Returns false if nothing
// would stop it.
fn Simplex.push(edit self, target: Size, direction: Direction, edit budget: Budget) -> Bool
    fails LimitReached {
  proved require target < @variables.size
  claim @variables.size == old @variables.size
  claim budget.steps_left <= old budget.steps_left

  var is_stalled = false
  while @variables[target].can_move(direction) {
    decreases budget.steps_left

    budget.spend(1 + @tableau.formulas[target].size / 4)
    helpers = @helpers(target, direction)
    first = helpers.min() else return true
    before = @variables[target].value
    for free in helpers {
      // Exchanges that move nothing could go around in a circle, unless each takes the first
      // variable. That's Bland's rule.
      if is_stalled and free != first { continue }
      if not @variables[target].can_move(direction) { return true }
      way = @way_to_help(free, target, direction) else continue
      budget.spend(3 * @tableau.users[free].size)
      stop = @first_stop(free, way) else return false
      @move(free, stop, edit budget)
    }

    is_stalled = @variables[target].value == before
  }

  true
}

// Returns the free variables that can push the target. Those that few formulas use come first,
// since moving them keeps the formulas short.
fn Simplex.helpers(self, target: Size, direction: Direction) -> List<Size> {
  proved require target < @variables.size
  claim every free in result { free < @variables.size }

  var found = List<(Size, Size)>()
  for free, _ in @tableau.formulas[target] {
    if @way_to_help(free, target, direction) is not none {
      found.push((@tableau.users[free].size, free))
    }
  }

  found.sorted_by(((users, _)) => users).map(((_, free)) => free)
}

// Returns the way that a free variable can move to push the target, if there is one.
fn Simplex.way_to_help(self, free: Size, target: Size, direction: Direction) -> Direction? {
  proved require target < @variables.size

  way = direction.at_rate(try @tableau.formulas[target].get(free))
  if @variables[free].can_move(way) { way } else { none }
}

// Moves a free variable until some variable reaches an end, and makes that one free instead.
fn Simplex.move(edit self, free: Size, stop: Stop, edit budget: Budget) fails LimitReached {
  proved require free < @variables.size and stop.variable < @variables.size
  claim @variables.size == old @variables.size
  claim budget.steps_left <= old budget.steps_left

  for user in @tableau.users[free] {
    value = @variables[user].value.add(stop.change.mul(@tableau.rate(user, free)))
    budget.spend_on(value.base, 2)
    budget.spend_on(value.nudges, 2)
    @variables[user].value = value
  }

  @tableau.exchange(stop.variable, free, edit budget)
}

// A variable that reaches its end when a free variable has changed by so much.
data Stop { variable: Size, change: Nudged }

// Returns none if the free variable could go on forever. A tie goes to the first variable, as
// Bland's rule needs.
fn Simplex.first_stop(self, free: Size, way: Direction) -> Stop? {
  proved require free < @variables.size
  claim if result is some(stop) { stop.variable < @variables.size }

  var first: Stop? = none
  for variable in @tableau.users[free] {
    per_unit = @tableau.rate(variable, free).reciprocal() else continue
    end = @variables[variable].end(way.at_rate(per_unit)) else continue
    change = end.sub(@variables[variable].value).mul(per_unit)
    if first is some(stop) {
      order = if way == :up { change.compare(stop.change) } else { stop.change.compare(change) }
      if order > 0 or (order == 0 and variable > stop.variable) { continue }
    }

    first = Stop { variable, change }
  }

  first
}

// Returns the factors that combine the sums into a variable's formula. An excess stands for its
// sum's terms, so they're the amounts of the excesses, scaled to be whole numbers.
fn Simplex.factors(self, variable: Size) -> Factors {
  proved require variable < @variables.size

  var weights = Map<Size, Fraction>(), scale = Fraction.of(1)
  for equation, excess in @excesses {
    amount = if excess == variable {
      Fraction.of(-1)
    } else {
      @tableau.formulas[variable].get(excess) else continue
    }

    weights[equation] = amount
    scale = scale.mul(Fraction.of_integer(amount.mul(scale).denominator))
  }

  Map.of_pairs(weights.map((equation, weight) => (equation, weight.mul(scale).numerator)))
}

// Whether each of these figures is at a whole number.
pub fn Simplex.are_whole(self, figures: [Size]) -> Bool {
  figures.all(figure => {
    variable = @figures.get(figure) else return false
    Nudged { base, nudges } = @variables[variable].value
    base.is_whole() and nudges.sign() == 0
  })
}

// Returns a value for each figure. They fit the ranges, and the sums that have been made to hold.
pub fn Simplex.values(self) -> Map<Size, Fraction> {
  var nudge = Fraction.of(1)
  for Variable { value, low, high } in @variables {
    for gap in [low.map(end => value.sub(end)), high.map(end => end.sub(value))] {
      if gap?.largest_nudge() is some(largest) and largest.compare(nudge) < 0 { nudge = largest }
    }
  }

  Map.of_pairs(@figures.map((figure, at) => (figure, @variables[at].value.value(nudge))))
}
