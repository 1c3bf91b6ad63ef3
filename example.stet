// Looks for exact values that satisfy a network, and checks them. Only values that pass the check
// can get a sheet called consistent, so the search needs no proof.

import big { Integer }
import ./budget { Budget, steps_to_sweep }
import ./fraction { Fraction }
import ./interval { Interval }
import ./network { Equation, Excerpt, Limits, Network, are_below }
import ./number { Values, same }
import ./positive
import ./ranges { Ranges }
import ./ratio { Ratio }
import ./sum { Term }

pub spec fn values_of(example: [Fraction]) -> Values {
  Values { numbers: example.map(fraction => fraction.value()) }
}

// Whether the example has a value for each figure, and they fit its ranges, marks and equations.
pub fn is_solution(network: Network, example: [Fraction]) -> Bool {
  claim if result {
    example.size == network.stated.size and network.is_solved_by(values_of(example))
  }

  if example.size != network.stated.size { return false }
  for figure, range in network.stated {
    invariant every i in 0..figure { network.states(i, values_of(example).at(i)) }

    value = example[figure]
    if not range.has(value) { return false }
    if network.counts.has(figure) and (not value.is_whole() or value.sign() < 0) { return false }
  }

  for at, equation in network.equations {
    invariant every i in 0..at { network.equations[i].holds(values_of(example)) }

    holds = match equation {
      :sum(terms) => is_zero_sum(terms, example)
      :ratio(ratio) => is_exact_ratio(ratio, example)
    }

    if not holds { return false }
  }

  true
}

fn is_zero_sum(terms: [Term], example: [Fraction]) -> Bool {
  proved require every term in terms { term.figure < example.size }
  claim result == sum.adds_up(terms, values_of(example))

  var total = Fraction.of(0)
  for at, term in terms {
    invariant same(total.value(), sum.subtotal(terms, at, values_of(example)))

    total = total.add(example[term.figure].mul(Fraction.of_integer(term.multiplier)))
  }

  total.sign() == 0
}

fn is_exact_ratio(ratio: Ratio, example: [Fraction]) -> Bool {
  proved require max(ratio.quotient, max(ratio.part, ratio.denominator)) < example.size
  claim if result { ratio.holds(values_of(example)) }

  denominator = example[ratio.denominator]
  scaled_part = example[ratio.part].mul(Fraction.of(ratio.per))
  denominator.sign() != 0 and example[ratio.quotient].mul(denominator).compare(scaled_part) == 0
}

// Narrows each figure of a group to one value. Returns none if it gets stuck, which doesn't show
// that there are no such values, since it never goes back on a choice.
// It first tries any values that are `proposed` for the group's figures.
pub fn settle(
  network: Network,
  group: Excerpt,
  narrowed: Ranges,
  proposed: Map<Size, Fraction>,
  limits: Limits,
) -> Ranges? {
  proved require network.has(group)

  var ranges = copy narrowed
  if group.figures.any(figure => proposed.has(figure)) {
    if settle_as_proposed(network, group, proposed, edit ranges) { return ranges }
    ranges = narrowed
  }

  if settle_by_equation(network, group, edit ranges) { return ranges }
  ranges = narrowed
  size = group.equations.size
  if settle_in_halves(network, group.equations, size, limits, edit ranges) { ranges } else { none }
}

// The values were found for the sums alone, so a ratio may not allow them.
fn settle_as_proposed(
  network: Network,
  group: Excerpt,
  proposed: Map<Size, Fraction>,
  edit ranges: Ranges,
) -> Bool {
  proved require network.has(group)

  for figure in group.figures {
    value = proposed.get(figure) else continue
    if not ranges.tighten(figure, Interval.point(value)) { return false }
  }

  settle_by_equation(network, group, edit ranges)
}

// Does the job of `settle`, but lets each choice guide the next where equations overlap. It's slow,
// so a group that's too large for its own budget draws on the sheet's.
pub fn settle_slowly(
  network: Network,
  group: Excerpt,
  narrowed: Ranges,
  limits: Limits,
  edit sheet_budget: Budget,
) -> Ranges? {
  proved require network.has(group)

  steps = i128(group.figures.size) * steps_to_sweep(network, group)
  if steps > Budget.for_group(network, group, limits).steps_left {
    // Unlike `spend`, this leaves what there is for a smaller group.
    if steps > sheet_budget.steps_left { return none }
    sheet_budget.charge(steps)
  }

  // Later rounds mostly just add digits, so they're left out until that has failed.
  var ranges = copy narrowed
  if settle_by_figure(network, group, limits.briefly(), edit ranges) { return ranges }
  if limits.briefly() == limits { return none }
  ranges = narrowed
  if settle_by_figure(network, group, limits, edit ranges) { ranges } else { none }
}

fn settle_by_figure(network: Network, group: Excerpt, limits: Limits, edit ranges: Ranges) -> Bool {
  proved require network.has(group)

  for at in group.equations {
    :ratio(ratio) = network.equations[at] else continue
    if not ratio.choose_sign_of_denominator(edit ranges) { return false }
  }

  if not network.narrow_further(group.equations, limits, edit ranges) { return false }

  // A figure that many equations share, such as a common whole, says the most about the rest.
  var mentions = Map<Size, Size>()
  for at, figure in network.mentions(group.equations) {
    invariant every _, times in mentions { times <= at }

    mentions.get_or_insert(figure, 0) += 1
  }

  for figure in group.figures.sorted_by(figure => -(mentions.get(figure) else 0)) {
    if ranges.is_settled(figure) { continue }
    if not choose(figure, edit ranges) { return false }
    if not network.follow_changes(group.equations, limits.rounds, edit ranges) { return false }
  }

  true
}

// Returns false if there's no value to choose, or it has too many digits to be kept exactly.
fn choose(figure: Size, edit ranges: Ranges, within: Interval = Interval {}) -> Bool {
  value = pick(ranges.of(figure).meet(within), ranges.is_whole(figure)) else return false
  ranges.tighten(figure, Interval.point(value)) and ranges.is_settled(figure)
}

// If the equations don't overlap, each shares just one figure with those before it, and narrowing
// has left that figure only values that the rest can follow. So this can then only run out of
// digits, as it may on a long chain, where each choice can be longer than the one before.
fn settle_by_equation(network: Network, group: Excerpt, edit ranges: Ranges) -> Bool {
  proved require network.has(group)

  for at in group.equations {
    if not settle_equation(network.equations[at], edit ranges) { return false }
  }

  true
}

// Settles the equation in the middle of each group, and then the groups that are left around it.
// That takes more narrowing, but few choices depend on each other, so they stay short. It gives up
// on a group of more than `max_size` equations, which only overlap can leave.
fn settle_in_halves(
  network: Network,
  chosen: [Size],
  max_size: Size,
  limits: Limits,
  edit ranges: Ranges,
) -> Bool {
  proved require are_below(chosen, network.equations.size)
  decreases max_size

  for group in network.groups(chosen, ranges) {
    equations = group.equations
    if equations.size > max_size { return false }
    middle = find_middle(network, equations, ranges)
    others = equations[..middle] + equations[middle + 1..]
    is_settled = network.narrow_further(equations, limits, edit ranges)
      and settle_equation(network.equations[equations[middle]], edit ranges)
      and settle_in_halves(network, others, equations.size / 2, limits, edit ranges)
    if not is_settled { return false }
  }

  true
}

// Returns where in a group to find an equation that has at most half of the group on any side of
// it.
fn find_middle(network: Network, group: [Size], ranges: Ranges) -> Size {
  proved require are_below(group, network.equations.size) and not group.is_empty()
  claim result < group.size

  // An equation hangs from the first one that it shares an unsettled figure with.
  var first_users = Map<Size, Size>(), parents = List<Size>()
  for place, at in group {
    var parent = place
    for figure in network.equations[at].figures() {
      if ranges.is_settled(figure) { continue }
      parent = min(parent, first_users.get_or_insert(figure, place))
    }

    parents.push(parent)
  }

  var sizes = List.filled(group.size, 1)
  for place in reverse 1..group.size {
    invariant every size in sizes { 0 <= size <= max(1, group.size / 2) }

    parent = parents[place]
    sizes[parent] += sizes[place]
    if sizes[parent] > group.size / 2 { return parent }
  }

  0
}

fn settle_equation(equation: Equation, edit ranges: Ranges) -> Bool {
  match equation {
    :sum(terms) => settle_sum(terms, edit ranges)
    :ratio(ratio) => settle_ratio(ratio, edit ranges)
  }
}

// The whole figures have to get a whole share between them, and the others make up the rest.
fn settle_sum(terms: [Term], edit ranges: Ranges) -> Bool {
  whole = terms.filter(term => ranges.is_whole(term.figure))
  if whole.is_empty() { return share_out(terms, Fraction.of(0), false, edit ranges) }

  others = terms.filter(term => not ranges.is_whole(term.figure))
  room = sum.range_of(whole, ranges).meet(sum.range_of(others, ranges).neg())
  share = pick(room, is_whole: true) else return false
  share_out(whole, share, true, edit ranges) and share_out(others, share.neg(), false, edit ranges)
}

// Shares the total between the two halves, and so on down. Choosing a term at a time could halve
// the slack at each one, and leave the last of a long sum needing thousands of digits.
fn share_out(terms: [Term], total: Fraction, is_whole: Bool, edit ranges: Ranges) -> Bool {
  decreases terms.size

  if terms.is_empty() { return total.sign() == 0 }
  exact_total = Interval.point(total)
  if terms.size == 1 {
    return choose(terms[0].figure, edit ranges, within: terms[0].range_of_figure(exact_total))
  }

  (left, right) = (terms[..terms.size / 2], terms[terms.size / 2..])
  room = sum.range_of(left, ranges).meet(exact_total.sub(sum.range_of(right, ranges)))
  share = pick(room, is_whole) else return false
  share_out(left, share, is_whole, edit ranges)
    and share_out(right, total.add(share.neg()), is_whole, edit ranges)
}

// The quotient goes last. If it were chosen, the part would be a product, and along a chain of
// growth rates each would be longer than the one before. But counts go first, since another choice
// could leave them no whole value.
fn settle_ratio(ratio: Ratio, edit ranges: Ranges) -> Bool {
  if not ratio.choose_sign_of_denominator(edit ranges) { return false }
  figures = [ratio.denominator, ratio.part, ratio.quotient]
  for figure in figures.sorted_by(figure => not ranges.is_whole(figure)) {
    if not ratio.narrow(edit ranges) or not choose(figure, edit ranges) { return false }
  }

  // If the last value was too long, its range was widened, and the choice is only near it.
  ratio.narrow(edit ranges)
}

// Returns a short decimal or a whole number from around the middle of the range, or none if it has
// none. It avoids 0 if it can, since the figure may be the denominator of a ratio.
pub fn pick(range: Interval, is_whole: Bool = false) -> Fraction? {
  if not is_whole { return pick_decimal(range) }
  pick_decimal(range.with_whole_ends()).map(value => value.round(0, :up))
}

fn pick_decimal(range: Interval) -> Fraction? {
  if range.only_value() is some(value) { return value }
  if pick_positive(range) is some(value) { return value }
  pick_positive(range.neg()).map(value => value.neg())
}

fn pick_positive(range: Interval) -> Fraction? {
  part = positive.part_of(range)
  if part.is_empty() { return none }
  low = part.low?.value else panic("positive values have a low end")
  high = part.high?.value else return low.round(0, :floor).add(Fraction.of(1))
  if low.compare(high) == 0 { return low }

  width = high.add(low.neg())
  proof number.difference_is_positive(low.value(), high.value())
  middle = low.add(width.mul(Fraction.of(2).inverse()))

  // Rounding to a step of at most half the width moves it by at most a quarter.
  steps_per_unit = Fraction.of(2).mul(width.inverse()).round(0, :ceiling).numerator
  places = if steps_per_unit == Integer.from_int(1) {
    0
  } else {
    steps_per_unit.sub_int(1).decimal().size
  }

  middle.round(places, :half_even)
}
