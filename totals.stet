// Marks the totals of counts, so that the caller needn't, and keeps other totals of whole numbers
// whole. A sum's total is its first term.

import big { Integer }
import ./network { Excerpt, Limits, Network, are_among, are_below }
import ./number { Values, is_count, is_whole }
import ./ranges { Ranges }
import ./sum { Term, subtotal }

// Whether it's the network `before`, with more marks. They're on totals, and rule out no values.
pub spec fn marks_totals(network: Network, before: Network) -> Bool {
  network.stated == before.stated
    and network.equations == before.equations
    and (every figure in before.counts { network.counts.has(figure) })
    and (every figure in network.counts { before.counts.has(figure) or is_total(figure, before) })
    and every values: Values { network.is_solved_by(values) == before.is_solved_by(values) }
}

pub spec fn is_total(figure: Size, network: Network) -> Bool {
  any equation in network.equations { equation is :sum(terms) and terms.first()?.figure == figure }
}

pub spec fn are_counts(figures: Set<Size>, values: Values) -> Bool {
  every figure in figures { is_count(values.at(figure)) }
}

spec fn are_marks_or_totals(figures: Set<Size>, network: Network) -> Bool {
  every figure in figures {
    figure < network.stated.size and (network.counts.has(figure) or is_total(figure, network))
  }
}

// Whether the network's marks follow from those of `before` and its equations alone.
pub spec fn ignores_print(network: Network, before: Network) -> Bool {
  every values: Values {
    if are_counts(before.counts, values)
        and (every equation in before.equations { equation.holds(values) }) {
      are_counts(network.counts, values)
    }
  }
}

// Returns the network with a mark on each total that's a count whatever is printed, to any depth.
pub fn always_marked(network: Network) -> Network {
  claim marks_totals(result, network) and ignores_print(result, network)

  if network.counts.is_empty() { return network }
  var counts = copy network.counts
  add_totals(network, network.all_equations(), Ranges.new(0), edit counts)
  with_marks(network, counts)
}

// Also marks those that are counts given what's printed.
pub fn marked(network: Network, limits: Limits) -> Network {
  claim marks_totals(result, network)

  if network.counts.is_empty() { return network }
  with_marks(network, counts_in(network, network.everything(), limits))
}

fn with_marks(take network: Network, counts: Set<Size>) -> Network {
  proved require every figure in counts { figure < network.stated.size }
  claim result.stated == old network.stated and result.equations == old network.equations
  claim every figure: Size {
    result.counts.has(figure) == ((old network.counts).has(figure) or counts.has(figure))
  }

  for figure in counts { network.mark_count(figure) }
  network
}

// Returns the figures that an excerpt shows to be counts, whatever the rest of the network says.
pub fn counts_in(network: Network, excerpt: Excerpt, limits: Limits) -> Set<Size> {
  proved require network.has(excerpt)
  claim are_marks_or_totals(result, network)
  claim every values: Values {
    if network.fits(excerpt, values) { are_counts(result, values) }
  }

  var counts = Set.of(excerpt.figures.filter(figure => network.counts.has(figure)))
  if not has_other_totals(network, excerpt.equations, counts) { return counts }
  var known = Ranges.new(limits.digits)
  for figure in excerpt.figures {
    invariant every values: Values {
      if network.fits(excerpt, values) { known.allows(values) }
    }

    _ = known.tighten(figure, network.stated[figure])
  }

  add_totals(network, excerpt.equations, known, edit counts)
  if not has_other_totals(network, excerpt.equations, counts) { return counts }

  // Narrowing may show that the totals which were passed over can't be negative. The ratios are
  // left out, so that the sums have the same counts with them as without them. Otherwise a ratio
  // could make a search of the sums run out of effort, and hide what they show.
  figures = Set.of(excerpt.figures)
  for group in network.groups(network.sums(excerpt.equations)) {
    invariant every values: Values {
      if network.fits(excerpt, values) { known.allows(values) }
    }

    // This always holds, but it's far simpler to test than to prove.
    if not group.figures.all(figure => figures.has(figure)) { continue }
    prove every values: Values {
      if network.fits(excerpt, values) { network.fits(group, values) }
    }

    if network.narrow(group, limits) is some(ranges) { _ = known.meet(ranges, group.figures) }
  }

  add_totals(network, excerpt.equations, known, edit counts)
  counts
}

// Whether one of the chosen sums has a total that's made of these counts, but isn't one of them.
fn has_other_totals(network: Network, chosen: [Size], counts: Set<Size>) -> Bool {
  proved require are_below(chosen, network.equations.size)

  chosen.any(at => whole_total(network, at, counts) is some(total) and not counts.has(total))
}

// Adds the totals that the chosen sums make counts, given what's known of their signs.
fn add_totals(network: Network, chosen: [Size], known: Ranges, edit counts: Set<Size>) {
  proved require are_below(chosen, network.equations.size) and are_marks_or_totals(counts, network)
  claim are_marks_or_totals(counts, network)
  claim every values: Values {
    if are_counts(old counts, values)
        and network.satisfies(chosen, values)
        and known.allows(values) {
      are_counts(counts, values)
    }
  }

  var waiting = Waiting.new(network, chosen), pending = counts.keys()
  var unmarked = Set.of(waiting.users.keys()).difference(counts)
  while pending.pop() is some(count) {
    invariant are_marks_or_totals(counts, network)
    invariant every values: Values {
      if are_counts(old counts, values)
          and network.satisfies(chosen, values)
          and known.allows(values) {
        are_counts(counts, values)
      }
    }

    decreases pending.size + unmarked.size

    for at in waiting.release(count) {
      invariant are_marks_or_totals(counts, network)
      invariant every values: Values {
        if are_counts(old counts, values)
            and network.satisfies(chosen, values)
            and known.allows(values) {
          are_counts(counts, values)
        }
      }

      total = counted_total(network, at, counts, known) else continue
      counts.add(total)
      if unmarked.swap_remove(total) { pending.push(total) }
    }
  }
}

// Makes whole each total that the chosen sums show to be, to any depth. It uses no other sums, so a
// contradiction that needs a total to be whole has to name them. Returns false if no values fit.
pub fn keep_whole(network: Network, chosen: [Size], edit ranges: Ranges) -> Bool {
  proved require are_below(chosen, network.equations.size)
  claim every values: Values {
    if (old ranges).allows(values) and network.satisfies(chosen, values) {
      result and ranges.allows(values)
    }
  }

  var waiting = Waiting.new(network, chosen), pending = List<Size>(), unknown = Set<Size>()
  for figure, _ in waiting.users {
    if is_known_whole(figure, ranges) { pending.push(figure) } else { unknown.add(figure) }
  }

  while pending.pop() is some(figure) {
    invariant every values: Values {
      if (old ranges).allows(values) and network.satisfies(chosen, values) { ranges.allows(values) }
    }

    decreases pending.size + unknown.size

    for at in waiting.release(figure) {
      :sum(terms) = network.equations[at] else continue
      if not makes_total_whole(terms, ranges) { continue }
      total = terms[0].figure
      if not ranges.make_whole(total) { return false }
      if unknown.swap_remove(total) { pending.push(total) }
    }
  }

  true
}

fn makes_total_whole(terms: [Term], ranges: Ranges) -> Bool {
  proved require terms.size > 0
  claim every values: Values {
    if result and ranges.allows(values) and sum.adds_up(terms, values) {
      is_whole(values.at(terms[0].figure))
    }
  } by {
    if result and ranges.allows(values) { others_keep_fraction(terms, terms.size, values) }
  }

  // t = t + a holds for any t, and t = a - t may be a half, but t = a + a - t is a.
  not terms[0].count.is_zero()
    and terms[1..].all(
      term => is_known_whole(term.figure, ranges) and divides(terms[0].count, term.count)
    )
}

fn is_known_whole(figure: Size, ranges: Ranges) -> Bool {
  claim every values: Values {
    if result and ranges.allows(values) { is_whole(values.at(figure)) }
  }

  ranges.is_whole(figure) or (ranges.of(figure).only_value() is some(value) and value.is_whole())
}

fn divides(divisor: Integer, n: Integer) -> Bool {
  claim if result { divisor.value() != 0 and n.value() % divisor.value() == 0 }

  divisor.magnitude.to_u64() == 1
    or (n.div_rem_truncated(divisor) is some(division) and division.remainder.is_zero())
}

// Sums that are waiting for all of their figures but the total.
type Waiting {
  sums: List<Size>,
  // The places in `sums` of those that wait for each figure, and how many each still waits for.
  users: Map<Size, List<Size>>,
  missing: List<Int>,
}
  claim @missing.size == @sums.size
  claim every _, places in @users { are_below(places, @sums.size) }

fn Waiting.new(network: Network, chosen: [Size]) -> Waiting {
  proved require are_below(chosen, network.equations.size)
  claim result.sums == chosen

  var users = Map<Size, List<Size>>(), missing = List.filled(chosen.size, 0)
  for place, at in chosen {
    invariant every _, places in users { are_below(places, chosen.size) }

    :sum(terms) = network.equations[at] else continue
    missing[place] = terms.size - 1
    for term in terms[1..] {
      invariant every _, places in users { are_below(places, chosen.size) }

      users.get_or_insert(term.figure, []).push(place)
    }
  }

  Waiting { sums: chosen, users, missing }
}

// Returns the sums that were waiting only for this figure.
fn Waiting.release(edit self, figure: Size) -> List<Size> {
  claim are_among(result, @sums)

  var ready = List<Size>()
  places = @users.swap_remove(figure) else return []
  for place in places {
    if @missing[place] > 1 { @missing[place] -= 1 } else { ready.push(@sums[place]) }
  }

  ready
}

// Returns a sum's total, if the other figures are counts that make it whole.
pub fn whole_total(network: Network, at: Size, counts: Set<Size>) -> Size? {
  proved require at < network.equations.size

  :sum(terms) = network.equations[at] else return none
  (total, others) = (terms[0], terms[1..])
  if others.is_empty() or not others.all(term => counts.has(term.figure)) { return none }

  // t = t + a holds for any t, and t = a - t may be a half.
  if total.count.abs().to_int() == 1 { total.figure } else { none }
}

// Does the same if the total also can't be negative, as that of t = a - b may be.
fn counted_total(network: Network, at: Size, counts: Set<Size>, known: Ranges) -> Size? {
  proved require at < network.equations.size
  claim if result is some(total) {
    total < network.stated.size and is_total(total, network) and every values: Values {
      if are_counts(counts, values)
          and network.equations[at].holds(values)
          and known.allows(values) {
        is_count(values.at(total))
      }
    }
  }

  total = try whole_total(network, at, counts)
  :sum(terms) = network.equations[at] else return none
  only_adds = terms[1..].all(term => term.count.sign() != terms[0].count.sign())
  least = known.of(total).with_whole_ends().low
  prove every values: Values {
    if are_counts(counts, values) and sum.adds_up(terms, values) {
      is_whole(values.at(total)) and if only_adds { values.at(total).top >= 0 }
    }
  } by {
    if are_counts(counts, values) and sum.adds_up(terms, values) {
      total_is_like_others(terms, values)
    }
  }

  if only_adds or (least is some(end) and end.value.sign() >= 0) { total } else { none }
}

spec fn are_opposed(terms: [Term]) -> Bool {
  every at in 1..terms.size { terms[at].count.value() * terms[0].count.value() <= 0 }
}

proof fn total_is_like_others(terms: [Term], values: Values) {
  require terms.size > 0, terms[0].count.value().abs() == 1, sum.adds_up(terms, values)
  require every at in 1..terms.size { is_count(values.at(terms[at].figure)) }
  claim is_whole(values.at(terms[0].figure))
  claim if are_opposed(terms) { values.at(terms[0].figure).top >= 0 }

  others_keep_fraction(terms, terms.size, values)
  others_keep_sign(terms, terms.size, values)
}

// Adding the others doesn't change the first term's sign, if they oppose it.
proof fn others_keep_sign(terms: [Term], count: Int, values: Values) {
  spec total = values.at(terms[0].figure)
  spec so_far = subtotal(terms, count, values)

  require 1 <= count <= terms.size, terms[0].count.value().abs() == 1
  require every at in 1..terms.size { is_count(values.at(terms[at].figure)) }
  decreases count

  claim if are_opposed(terms) and total.top < 0 { so_far.top * terms[0].count.value() < 0 }

  if count > 1 { others_keep_sign(terms, count - 1, values) }
}

// Nor can it make up for a fraction in the total.
proof fn others_keep_fraction(terms: [Term], count: Int, values: Values) {
  spec total = values.at(terms[0].figure)
  spec times = terms[0].count.value()
  spec so_far = subtotal(terms, count, values)

  require 1 <= count <= terms.size, times != 0
  require every at in 1..terms.size {
    is_whole(values.at(terms[at].figure)) and terms[at].count.value() % times == 0
  }

  decreases count

  claim if number.is_divisible(so_far, times) { is_whole(total) }

  if count > 1 {
    others_keep_fraction(terms, count - 1, values)
    last = terms[count - 1]
    number.multiple_keeps_remainder(
      subtotal(terms, count - 1, values),
      values.at(last.figure),
      last.count.value(),
      times,
    )
  } else {
    number.divisible_multiple_is_whole(total, times)
  }
}
