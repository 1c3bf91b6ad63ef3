// Marks the totals of counts, so that the caller needn't. A sum's total is its first term.

import ./network { Limits, Network }
import ./ranges { Ranges }

// Returns the network with a mark on each total of counts that's sure to be a count, to any depth.
pub fn marked(take network: Network, limits: Limits) -> Network {
  mark_totals(edit network, Ranges.new(limits.digits))

  // Narrowing may show that the totals which were passed over can't be negative.
  whole = network.all_equations().filter_map(at => whole_total(network, at))
  if not whole.all(total => network.counts.has(total)) {
    narrowed = narrowed_by_sums(network, limits)
    mark_totals(edit network, narrowed)
  }

  network
}

fn mark_totals(edit network: Network, known: Ranges) {
  // The sums that name each figure besides their total, and how many such figures each still needs.
  var users = Map<Size, List<Size>>(), missing = List.filled(network.equations.size, 0)
  for at, equation in network.equations {
    :sum(terms) = equation else continue
    missing[at] = terms.size - 1
    for term in terms[1..] { users.get_or_insert(term.figure, []).push(at) }
  }

  var pending = network.counts.keys(), unmarked = Set<Size>()
  for figure in 0..network.stated.size {
    if not network.counts.has(figure) { unmarked.add(figure) }
  }

  while pending.pop() is some(count) {
    decreases pending.size + unmarked.size

    sums = users.swap_remove(count) else continue
    for at in sums {
      if missing[at] > 1 {
        missing[at] -= 1
      } else if counted_total(network, at, known) is some(total) and unmarked.swap_remove(total) {
        network.mark_count(total)
        pending.push(total)
      }
    }
  }
}

// Returns a sum's total, if the other figures are counts that make it whole.
pub fn whole_total(network: Network, at: Size) -> Size? {
  proved require at < network.equations.size

  :sum(terms) = network.equations[at] else return none
  (total, others) = (terms[0], terms[1..])
  if others.is_empty() or not others.all(term => network.counts.has(term.figure)) { return none }

  // t = t + a holds for any t, and t = a - t may be a half.
  if total.count.abs().to_int() == 1 { total.figure } else { none }
}

// Does the same if the total also can't be negative, as that of t = a - b may be.
fn counted_total(network: Network, at: Size, known: Ranges) -> Size? {
  proved require at < network.equations.size

  total = try whole_total(network, at)
  :sum(terms) = network.equations[at] else return none
  only_adds = terms[1..].all(term => term.count.sign() != terms[0].count.sign())
  least = network.stated[total].meet(known.of(total)).with_whole_ends().low
  if only_adds or (least is some(end) and end.value.sign() >= 0) { total } else { none }
}

// The ratios are left out, so that the sums have the same counts with them as without them.
// Otherwise a ratio could make a search of the sums run out of effort, and hide what they show.
fn narrowed_by_sums(network: Network, limits: Limits) -> Ranges {
  var known = Ranges.new(limits.digits)
  for group in network.groups(network.sums(network.all_equations())) {
    if network.narrow(group, limits) is some(ranges) { _ = known.meet(ranges, group.figures) }
  }

  known
}
