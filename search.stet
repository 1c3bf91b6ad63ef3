// Searches a linked set for whole values of its counts, by branch and bound.
//
// It splits a count's range in two, narrows each half, and drops a half only once that's refuted.
// First it looks for any values that fit, and then for each blank count's least and greatest.
//
// Overlapping sums are first solved together as if counts could be fractions between their whole
// ends. A two-way table then comes out whole by itself, and needs no splits.

import ./budget { Budget, LimitReached, SearchBudgets }
import ./cases { Cases, Goal }
import ./combination
import ./constraint { Constraint }
import ./example
import ./lumping
import ./network { Excerpt, Limits, Network }
import ./number { Values }
import ./overlap
import ./plan { Plan }
import ./ranges { Ranges }
import ./simplex { Direction, Simplex }

// At this price, the default effort covers every case of a whole that has 10,000 values and 10
// shares. That's 20,000 cases, with 41 figures to narrow in each.
const steps_to_narrow = 20

// `example` has a value for each figure, if some were found to fit.
pub data Found { ranges: Ranges, example: Ranges? }

type Search {
  group: Excerpt,
  limits: Limits,
  plan: Plan,
  ranges: Ranges,
  // What the sums say of the figures that the cases keep.
  constraints: List<Constraint> = [],
  cases: Cases = Cases.new(),
  // This is none if the sums needn't be solved together, or if that has reached a limit.
  simplex: Simplex? = none,
  example: Ranges? = none,
}
  claim every method { @group == old @group }

// Whether the values fit the group, and all that's been worked out from it.
spec fn Search.allows(self, network: Network, values: Values) -> Bool {
  network.satisfies(@group.equations, values)
    and @ranges.allows(values)
    and every constraint in @constraints { constraint.holds(values) }
}

// Whether they're also in one of the cases.
spec fn Search.covers(self, network: Network, values: Values) -> Bool {
  @allows(network, values) and @cases.cover(values)
}

// Goes on from what narrowing left of a group. Returns none if no values fit.
pub fn run(
  network: Network,
  group: Excerpt,
  take ranges: Ranges,
  blanks: Set<Size>,
  limits: Limits,
  edit budgets: SearchBudgets,
) -> Found? {
  proved require network.has(group)
  claim every values: Values {
    if (old ranges).allows(values) and network.satisfies(group.equations, values) {
      result is some(found) and found.ranges.allows(values)
    }
  }

  var search = Search { group, limits, plan: Plan.new(network, group, ranges), ranges }

  // Otherwise `carry_changes` would go on with the earlier narrowing, even if the search adds
  // nothing.
  search.ranges.forget_changes()
  if not search.add_constraints(network)
      or not search.solve_sums(network, blanks, edit budgets.deciding) {
    return none
  }

  search.find_example(network, search.ranges)

  var goals = search.goals(blanks)
  may_fit = search.push_to_goals(network, edit goals, edit budgets.bounding)
    and search.split_cases(network, goals, edit budgets)
    and search.carry_changes(network)
    and search.bound_unmarked(network, blanks, edit budgets.unmarked)
    and search.carry_changes(network)
  if not may_fit { return none }
  Found { ranges: take search.ranges, example: take search.example }
}

// This and the other steps return false if no values fit.
fn Search.add_constraints(edit self, network: Network) -> Bool {
  proved require network.has(@group)
  claim every values: Values {
    if (old self).allows(network, values) { result and @allows(network, values) }
  }

  for at in @group.equations {
    :sum(terms) = network.equations[at] else continue
    constraint = Constraint.new(terms, @plan.kept, @ranges)
    if constraint.total.is_empty() { return false }
    @constraints.push(constraint)
  }

  true
}

fn Search.solve_sums(edit self, network: Network, blanks: Set<Size>, edit budget: Budget) -> Bool {
  proved require network.has(@group)
  claim every values: Values {
    if (old self).allows(network, values) { result and @allows(network, values) }
  }

  if not @plan.needs_simplex { return true }

  sums = network.sums(@group.equations)
  var simplex = Simplex.new(), lumped = lumping.bystanders(network, sums, blanks, @plan.kept)

  // Any other figure keeps its stated range, since narrowed ends can be far longer.
  for figure in network.mentions(sums) {
    if @ranges.is_settled(figure) {
      lumped[figure] = @ranges.of(figure)
    } else if @plan.kept.has(figure) {
      simplex.add_figures([figure], @ranges)
    }
  }

  conflict = overlap.add_sums(
    network,
    @group.equations,
    edit simplex,
    edit budget,
    lumped,
  ) catch _ {
    return true
  }

  if conflict is some(factors) {
    return combination.narrow(network, @group.equations, factors, edit @ranges)
  }

  @simplex = simplex
  true
}

// Bounds each goal by the sums together, and drops it if they get there with every count whole.
fn Search.push_to_goals(
  edit self,
  network: Network,
  edit goals: List<Goal>,
  edit budget: Budget,
) -> Bool {
  proved require network.has(@group)
  claim every values: Values {
    if (old self).allows(network, values) { result and @allows(network, values) }
  }

  if @plan.is_left_to_splits { return true }

  // Reaching a limit spoils a simplex, and the verdict may still need ours.
  var simplex = (copy @simplex) else return true
  var unmet = List<Goal>()
  for goal in goals {
    bound = simplex.bound(goal.figure, goal.direction, edit budget) catch _ { return true }
    budget.charge(@plan.counts.size / 4)
    if @plan.has_open_denominator or not simplex.are_whole(@plan.counts) { unmet.push(goal) }

    factors = bound else continue
    overlap.pay_to_combine(network, @group.equations, factors, edit budget) catch _ { return true }
    if not combination.narrow(network, @group.equations, factors, edit @ranges) { return false }
  }

  goals = unmet
  true
}

fn Search.split_cases(
  edit self,
  network: Network,
  goals: [Goal],
  edit budgets: SearchBudgets,
) -> Bool {
  proved require network.has(@group)
  claim every values: Values {
    if (old self).allows(network, values) { result and @allows(network, values) }
  }

  if not @plan.needs_splits() { return true }
  @cases.add(@ranges.only(@plan.kept.keys()))
  @pursue_all(network, goals, edit budgets) catch _ {}
  left = replace(edit @cases, Cases.new()).hull() else return false
  @ranges.meet(left, @plan.kept.keys())
}

// Narrows the whole group by what the search has changed, if anything.
fn Search.carry_changes(edit self, network: Network) -> Bool {
  proved require network.has(@group)
  claim every values: Values {
    if (old self).allows(network, values) { result and @allows(network, values) }
  }

  @ranges.changed.is_empty() or network.narrow_further(@group.equations, @limits, edit @ranges)
}

// Bounds the other blanks by the sums together, now that the counts have their bounds.
fn Search.bound_unmarked(
  edit self,
  network: Network,
  blanks: Set<Size>,
  edit budget: Budget,
) -> Bool {
  proved require network.has(@group)
  claim every values: Values {
    if (old self).allows(network, values) { result and @allows(network, values) }
  }

  var simplex = @simplex.take() else return true
  unmarked =
    Set.of(@group.figures.filter(figure => blanks.has(figure) and not network.counts.has(figure)))
  if unmarked.is_empty() { return true }
  conflict = simplex.confine(@plan.counts, @ranges, edit budget) catch _ { return true }
  if conflict is some(factors) {
    return combination.narrow(network, @group.equations, factors, edit @ranges)
  }

  for factors in overlap.bound_blanks(network, @group, unmarked, edit simplex, edit budget) {
    if not combination.narrow(network, @group.equations, factors, edit @ranges) { return false }
  }

  true
}

fn Search.goals(self, blanks: Set<Size>) -> List<Goal> {
  counts = @plan.counts.filter(figure => blanks.has(figure))
  Direction.all.flat_map(direction => counts.map(figure => Goal { figure, direction }))
}

fn Search.pursue_all(edit self, network: Network, goals: [Goal], edit budgets: SearchBudgets)
    fails LimitReached {
  proved require network.has(@group)
  claim every values: Values {
    if (old self).covers(network, values) { @covers(network, values) }
  }

  @pursue(network, none, edit budgets.deciding)
  for goal in goals {
    // Splitting would never get to the end of a count that has none.
    if goal.end_in(@ranges) is not none { @pursue(network, goal, edit budgets.bounding) }
  }
}

// Splits cases until none could get nearer the goal or, without a goal, until there's an example.
fn Search.pursue(edit self, network: Network, goal: Goal?, edit budget: Budget) fails LimitReached {
  proved require network.has(@group)
  claim every values: Values {
    if (old self).covers(network, values) { @covers(network, values) }
  }

  while goal is not none or @example is none {
    // A case is put back unless it's refuted, so running out of budget loses no values.
    invariant every values: Values {
      if (old self).covers(network, values) { @covers(network, values) }
    }

    decreases budget.steps_left

    var case = @cases.next(goal, edit budget) else return
    was_settled = @plan.split(case, goal) is none
    if not @narrow(network, edit case, edit budget) { continue }
    if was_settled {
      @close(network, case, edit budget)
    } else if @plan.split(case, goal) is some(split) {
      @cases.split(case, split)
    } else {
      // Narrowing has settled it partway through, so some equations haven't seen its values.
      @cases.add(case)
    }
  }
}

fn Search.close(edit self, network: Network, take case: Ranges, edit budget: Budget) {
  proved require network.has(@group)
  claim budget.steps_left <= old budget.steps_left
  claim every values: Values {
    if (old self).allows(network, values)
        and ((old @cases).cover(values) or (old case).allows(values)) {
      @covers(network, values)
    }
  }

  if not @check_sums(network, edit case, edit budget) { return }
  if @example is none {
    @find_example(network, case)
    @pay_to_narrow(network.mentions(@group.equations), case, edit budget, times: 5)
  }

  @cases.close(case)
}

// Returns false if the sums together refute a case. The reason becomes a constraint, which rules
// out others like it for far less work.
fn Search.check_sums(edit self, network: Network, edit case: Ranges, edit budget: Budget) -> Bool {
  proved require network.has(@group)
  claim budget.steps_left <= old budget.steps_left
  claim identical(@cases, old @cases)
  claim every values: Values {
    if (old self).allows(network, values) {
      @allows(network, values) and if (old case).allows(values) { result and case.allows(values) }
    }
  }

  var simplex = @simplex.take() else return true
  conflict = simplex.confine(@plan.counts, case, edit budget) catch _ { return true }
  @simplex = simplex
  factors = conflict else return true
  overlap.pay_to_combine(network, @group.equations, factors, edit budget) catch _ { return true }
  reason =
    Constraint.new(combination.terms_of(network, @group.equations, factors), @plan.kept, @ranges)
  @constraints.push(reason)
  reason.narrow(edit case)
}

// Narrows a case through each ratio and constraint, just once, since splitting goes on from there.
fn Search.narrow(self, network: Network, edit case: Ranges, edit budget: Budget) -> Bool {
  proved require network.has(@group)
  claim budget.steps_left <= old budget.steps_left
  claim every values: Values {
    if @allows(network, values) and (old case).allows(values) { result and case.allows(values) }
  }

  ratios = network.ratios(@group.equations)
  @pay_to_narrow(network.mentions(ratios), case, edit budget)
  if not network.sweep(ratios, edit case) { return false }
  for constraint in @constraints {
    @pay_to_narrow(constraint.terms.map(term => term.figure), case, edit budget)
    if not constraint.narrow(edit case) { return false }
  }

  true
}

fn Search.pay_to_narrow(self, figures: [Size], case: Ranges, edit budget: Budget, times: u8 = 1) {
  claim budget.steps_left <= old budget.steps_left

  for figure in figures {
    // Only fractions that pass from one equation to another get longer as the search goes on.
    can_grow = not @plan.is_plain and not case.is_whole(figure)
    words = if can_grow { case.words(figure) } else { 0 }
    budget.charge(i128(times) * (steps_to_narrow + 4 * words))
  }
}

fn Search.find_example(edit self, network: Network, case: Ranges) {
  proved require network.has(@group)

  var ranges = copy @ranges
  if not ranges.meet(case, @plan.kept.keys()) { return }
  quickly = Limits { ..@limits, rounds: 1 }
  @example = example.settle(network, @group, ranges, @simplex?.values() else Map(), quickly)
}
