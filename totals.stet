// Marks the totals of counts, so that the caller needn't. A sum's total is its first term.

import ./network { Network }

// Returns the network with a mark on each total that its sum shows to be a count, to any depth.
pub fn marked(take network: Network) -> Network {
  // The sums that name each figure besides their total, and how many such figures each still needs.
  var users = Map<Size, List<Size>>(), missing = List.filled(network.equations.size, 0)
  for at, equation in network.equations {
    :sum(terms) = equation else continue
    missing[at] = terms.size - 1
    for term in terms[1..] { users.get_or_insert(term.figure, []).push(at) }
  }

  var pending = network.counts.keys(), unmarked = Set<Size>()
  for figure in 0..network.stated.size {
    if not network.counts.has(figure) { unmarked.add(figure) }
  }

  while pending.pop() is some(count) {
    decreases pending.size + unmarked.size

    sums = users.swap_remove(count) else continue
    for at in sums {
      if missing[at] > 1 {
        missing[at] -= 1
      } else if counted_total(network, at) is some(total) and unmarked.swap_remove(total) {
        network.mark_count(total)
        pending.push(total)
      }
    }
  }

  network
}

// Returns a sum's total, if its other figures are counts and leave it no value but a count.
fn counted_total(network: Network, at: Size) -> Size? {
  proved require at < network.equations.size

  :sum(terms) = network.equations[at] else return none
  (total, others) = (terms[0], terms[1..])
  if not others.all(term => network.counts.has(term.figure)) { return none }

  // t = t + a holds for any t, and t = a - t may be a half.
  if total.count.abs().to_int() != 1 { return none }

  // t = a - b may be negative.
  if others.any(term => term.count.sign() == total.count.sign()) { return none }
  total.figure
}
