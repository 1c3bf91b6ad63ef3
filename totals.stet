// Marks the totals of counts, so that the caller needn't. A sum's total is its first term.

import ./network { Limits, Network, are_below }
import ./number { Values, is_count, is_whole }
import ./ranges { Ranges }
import ./sum { Term, subtotal }

// Whether it's the network `before`, with more marks. They're on totals, and rule out no values.
pub spec fn marks_totals(network: Network, before: Network) -> Bool {
  network.stated == before.stated
    and network.equations == before.equations
    and (every figure in before.counts { network.counts.has(figure) })
    and (every figure in network.counts { before.counts.has(figure) or is_total(figure, before) })
    and every values: Values { network.is_solved_by(values) == before.is_solved_by(values) }
}

pub spec fn is_total(figure: Size, network: Network) -> Bool {
  any equation in network.equations { equation is :sum(terms) and terms.first()?.figure == figure }
}

// Whether the ranges hold whatever the true values are.
spec fn are_true_of(ranges: Ranges, network: Network) -> Bool {
  every values: Values {
    if network.is_solved_by(values) { ranges.allows(values) }
  }
}

// Returns the network with a mark on each total of counts that's sure to be a count, to any depth.
pub fn marked(take network: Network, limits: Limits) -> Network {
  claim marks_totals(result, old network)

  mark_totals(edit network, Ranges.new(limits.digits))

  // Narrowing may show that the totals which were passed over can't be negative.
  whole = network.all_equations().filter_map(at => whole_total(network, at))
  if not whole.all(total => network.counts.has(total)) {
    narrowed = narrowed_by_sums(network, limits)
    mark_totals(edit network, narrowed)
  }

  network
}

fn mark_totals(edit network: Network, known: Ranges) {
  proved require are_true_of(known, network)
  claim marks_totals(network, old network)

  // The sums that name each figure besides their total, and how many such figures each still needs.
  var users = Map<Size, List<Size>>(), missing = List.filled(network.equations.size, 0)
  for at, equation in network.equations {
    invariant every _, sums in users { are_below(sums, missing.size) }

    :sum(terms) = equation else continue
    missing[at] = terms.size - 1
    for term in terms[1..] {
      invariant every _, sums in users { are_below(sums, missing.size) }

      users.get_or_insert(term.figure, []).push(at)
    }
  }

  var pending = network.counts.keys(), unmarked = Set<Size>()
  for figure in 0..network.stated.size {
    if not network.counts.has(figure) { unmarked.add(figure) }
  }

  while pending.pop() is some(count) {
    invariant marks_totals(network, old network)
    invariant every _, sums in users { are_below(sums, missing.size) }
    decreases pending.size + unmarked.size

    sums = users.swap_remove(count) else continue
    for at in sums {
      invariant marks_totals(network, old network)

      if missing[at] > 1 {
        missing[at] -= 1
      } else if counted_total(network, at, known) is some(total) and unmarked.swap_remove(total) {
        network.mark_count(total)
        pending.push(total)
      }
    }
  }
}

// Returns a sum's total, if the other figures are counts that make it whole.
pub fn whole_total(network: Network, at: Size) -> Size? {
  proved require at < network.equations.size

  :sum(terms) = network.equations[at] else return none
  (total, others) = (terms[0], terms[1..])
  if others.is_empty() or not others.all(term => network.counts.has(term.figure)) { return none }

  // t = t + a holds for any t, and t = a - t may be a half.
  if total.count.abs().to_int() == 1 { total.figure } else { none }
}

// Does the same if the total also can't be negative, as that of t = a - b may be.
fn counted_total(network: Network, at: Size, known: Ranges) -> Size? {
  proved require at < network.equations.size and are_true_of(known, network)
  claim if result is some(total) {
    total < network.stated.size and is_total(total, network) and every values: Values {
      if network.is_solved_by(values) { is_count(values.at(total)) }
    }
  }

  total = try whole_total(network, at)
  :sum(terms) = network.equations[at] else return none
  only_adds = terms[1..].all(term => term.count.sign() != terms[0].count.sign())
  least = network.stated[total].meet(known.of(total)).with_whole_ends().low
  prove every values: Values {
    if network.is_solved_by(values) {
      is_whole(values.at(total)) and if only_adds { values.at(total).top >= 0 }
    }
  } by {
    if network.is_solved_by(values) { total_is_like_others(terms, values) }
  }

  if only_adds or (least is some(end) and end.value.sign() >= 0) { total } else { none }
}

// The ratios are left out, so that the sums have the same counts with them as without them.
// Otherwise a ratio could make a search of the sums run out of effort, and hide what they show.
fn narrowed_by_sums(network: Network, limits: Limits) -> Ranges {
  claim are_true_of(result, network)

  var known = Ranges.new(limits.digits)
  for group in network.groups(network.sums(network.all_equations())) {
    if network.narrow(group, limits) is some(ranges) { _ = known.meet(ranges, group.figures) }
  }

  known
}

spec fn are_opposed(terms: [Term]) -> Bool {
  every at in 1..terms.size { terms[at].count.value() * terms[0].count.value() <= 0 }
}

proof fn total_is_like_others(terms: [Term], values: Values) {
  require terms.size > 0, terms[0].count.value().abs() == 1, sum.adds_up(terms, values)
  require every at in 1..terms.size { is_count(values.at(terms[at].figure)) }
  claim is_whole(values.at(terms[0].figure))
  claim if are_opposed(terms) { values.at(terms[0].figure).top >= 0 }

  others_shift_total(terms, terms.size, values)
}

// Adding the others changes neither the first term's fraction nor, if they oppose it, its sign.
proof fn others_shift_total(terms: [Term], count: Int, values: Values) {
  spec total = values.at(terms[0].figure)
  spec so_far = subtotal(terms, count, values)

  require 1 <= count <= terms.size, terms[0].count.value().abs() == 1
  require every at in 1..terms.size { is_count(values.at(terms[at].figure)) }
  decreases count

  claim if is_whole(so_far) { is_whole(total) }
  claim if are_opposed(terms) and total.top < 0 { so_far.top * terms[0].count.value() < 0 }

  if count > 1 {
    others_shift_total(terms, count - 1, values)
    last = terms[count - 1]
    number.whole_multiple_keeps_fraction(
      subtotal(terms, count - 1, values),
      values.at(last.figure),
      last.count.value(),
    )
  }
}
