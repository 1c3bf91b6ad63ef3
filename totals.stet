// Works out what a sum's total inherits from its other figures. The total is its first term.
//
// A total of whole figures is whole, and a total of counts may also be a count. A count gets a
// mark, so it's searched and shown as one. Being whole only rounds a total's ends as it's narrowed.

import big { Integer }
import ./network { Excerpt, Limits, Network, are_among, are_below }
import ./number { Number, Values, is_count, is_whole }
import ./ranges { Ranges }
import ./sum { Term, subtotal }

// Whether it's the network `before`, with more marks. They're on totals, and rule out no values.
pub spec fn marks_totals(network: Network, before: Network) -> Bool {
  network.stated == before.stated
    and network.equations == before.equations
    and (every figure in before.counts { network.counts.has(figure) })
    and (every figure in network.counts { before.counts.has(figure) or is_total(figure, before) })
    and every values: Values { network.is_solved_by(values) == before.is_solved_by(values) }
}

pub spec fn is_total(figure: Size, network: Network) -> Bool {
  any equation in network.equations { equation is :sum(terms) and terms.first()?.figure == figure }
}

pub spec fn are_counts(figures: Set<Size>, values: Values) -> Bool {
  every figure in figures { is_count(values.at(figure)) }
}

spec fn are_marks_or_totals(figures: Set<Size>, network: Network) -> Bool {
  every figure in figures {
    figure < network.stated.size and (network.counts.has(figure) or is_total(figure, network))
  }
}

// Whether the network's marks follow from those of `before` and its equations alone.
pub spec fn ignores_print(network: Network, before: Network) -> Bool {
  every values: Values {
    if are_counts(before.counts, values)
        and (every equation in before.equations { equation.holds(values) }) {
      are_counts(network.counts, values)
    }
  }
}

// A network with marks on its totals of counts, at two levels of trust.
pub data Marked {
  // It marks the totals that are counts whatever is printed, so a contradiction may rely on them.
  always: Network,
  // It also marks those that are counts only if what's printed is right, as a difference may be.
  as_printed: Network,
}

pub spec fn Marked.is_from(self, network: Network) -> Bool {
  marks_totals(@always, network)
    and ignores_print(@always, network)
    and marks_totals(@as_printed, @always)
}

pub fn Marked.new(network: Network, limits: Limits) -> Marked {
  claim result.is_from(network)

  always = marked_always(network)
  as_printed = marked_as_printed(always, limits)
  Marked { always, as_printed }
}

fn marked_always(network: Network) -> Network {
  claim marks_totals(result, network) and ignores_print(result, network)

  if network.counts.is_empty() { return network }
  with_marks(
    network,
    totals_of(:count, network.counts, network, network.all_equations(), Ranges.new(0)),
  )
}

fn marked_as_printed(network: Network, limits: Limits) -> Network {
  claim marks_totals(result, network)

  if network.counts.is_empty() { return network }
  with_marks(network, counts_in(network, network.everything(), limits))
}

fn with_marks(take network: Network, counts: Set<Size>) -> Network {
  proved require every figure in counts { figure < network.stated.size }
  claim result.stated == old network.stated and result.equations == old network.equations
  claim every figure: Size {
    result.counts.has(figure) == ((old network.counts).has(figure) or counts.has(figure))
  }

  for figure in counts { network.mark_count(figure) }
  network
}

// Returns the figures that an excerpt shows to be counts, whatever the rest of the network says.
pub fn counts_in(network: Network, excerpt: Excerpt, limits: Limits) -> Set<Size> {
  proved require network.has(excerpt)
  claim are_marks_or_totals(result, network)
  claim every values: Values {
    if network.fits(excerpt, values) { are_counts(result, values) }
  }

  var counts = Set.of(excerpt.figures.filter(figure => network.counts.has(figure)))
  if not has_other_totals(network, excerpt.equations, counts) { return counts }
  var known = Ranges.new(limits.digits)
  for figure in excerpt.figures {
    invariant every values: Values {
      if network.fits(excerpt, values) { known.allows(values) }
    }

    _ = known.tighten(figure, network.stated[figure])
  }

  counts.add_all(totals_of(:count, counts, network, excerpt.equations, known))
  if not has_other_totals(network, excerpt.equations, counts) { return counts }

  // Narrowing may show that the totals which were passed over can't be negative. The ratios are
  // left out, so that the sums have the same counts with them as without them. Otherwise a ratio
  // could make a search of the sums run out of effort, and hide what they show.
  figures = Set.of(excerpt.figures)
  for group in network.groups(network.sums(excerpt.equations)) {
    invariant every values: Values {
      if network.fits(excerpt, values) { known.allows(values) }
    }

    // This always holds, but it's far simpler to test than to prove.
    if not group.figures.all(figure => figures.has(figure)) { continue }
    prove every values: Values {
      if network.fits(excerpt, values) { network.fits(group, values) }
    }

    if network.narrow(group, limits) is some(ranges) { _ = known.meet(ranges, group.figures) }
  }

  counts.add_all(totals_of(:count, counts, network, excerpt.equations, known))
  counts
}

// Whether one of the chosen sums has a total that's made of these counts, but isn't one of them.
fn has_other_totals(network: Network, chosen: [Size], counts: Set<Size>) -> Bool {
  proved require are_below(chosen, network.equations.size)

  chosen.any(at => total_of_counts(network, at, counts) is some(total) and not counts.has(total))
}

// Makes whole each total that an excerpt's sums show to be. It uses no other sums, so a
// contradiction that needs a total to be whole has to name them. Returns false if no values fit.
pub fn keep_whole(network: Network, excerpt: Excerpt, edit ranges: Ranges) -> Bool {
  proved require network.has(excerpt)
  claim every values: Values {
    if (old ranges).allows(values) and network.satisfies(excerpt.equations, values) {
      result and ranges.allows(values)
    }
  }

  whole = Set.of(excerpt.figures.filter(figure => is_known_whole(figure, ranges)))
  for total in totals_of(:whole, whole, network, excerpt.equations, ranges) {
    invariant every values: Values {
      if (old ranges).allows(values) and network.satisfies(excerpt.equations, values) {
        ranges.allows(values)
      }
    }

    if not ranges.make_whole(total) { return false }
  }

  true
}

fn is_known_whole(figure: Size, ranges: Ranges) -> Bool {
  claim every values: Values {
    if result and ranges.allows(values) { is_whole(values.at(figure)) }
  }

  ranges.is_whole(figure) or (ranges.of(figure).only_value() is some(value) and value.is_whole())
}

// What a total can inherit.
type Kind = whole | count

spec fn Kind.has(self, x: Number) -> Bool {
  if self == :whole { is_whole(x) } else { is_count(x) }
}

spec fn Kind.has_all(self, figures: Set<Size>, values: Values) -> Bool {
  every figure in figures { @has(values.at(figure)) }
}

// Given some figures of one kind, returns the totals that inherit it through the chosen sums, to
// any depth. A total may be among those that were given.
fn totals_of(
  kind: Kind,
  given: Set<Size>,
  network: Network,
  chosen: [Size],
  known: Ranges,
) -> Set<Size> {
  proved require are_below(chosen, network.equations.size)
  claim are_marks_or_totals(result, network)
  claim every values: Values {
    if kind.has_all(given, values) and network.satisfies(chosen, values) and known.allows(values) {
      kind.has_all(result, values)
    }
  }

  var waiting = Waiting.new(network, chosen), pending = given.keys()
  var unreached = Set.of(waiting.users.keys().filter(figure => not given.has(figure)))
  var alike = copy given, found = Set<Size>()
  while pending.pop() is some(figure) {
    invariant are_marks_or_totals(found, network) and every total in found { alike.has(total) }
    invariant every values: Values {
      if kind.has_all(given, values)
          and network.satisfies(chosen, values)
          and known.allows(values) {
        kind.has_all(alike, values)
      }
    }

    decreases pending.size + unreached.size

    for at in waiting.release(figure) {
      invariant are_marks_or_totals(found, network) and every total in found { alike.has(total) }
      invariant every values: Values {
        if kind.has_all(given, values)
            and network.satisfies(chosen, values)
            and known.allows(values) {
          kind.has_all(alike, values)
        }
      }

      heir = match kind {
        :whole => whole_total(network, at, alike)
        :count => counted_total(network, at, alike, known)
      }

      total = heir else continue
      alike.add(total)
      found.add(total)
      if unreached.swap_remove(total) { pending.push(total) }
    }
  }

  found
}

// Returns a sum's total, if its other figures are among these whole ones and make it whole too.
fn whole_total(network: Network, at: Size, whole: Set<Size>) -> Size? {
  proved require at < network.equations.size
  claim if result is some(total) {
    total < network.stated.size and is_total(total, network) and every values: Values {
      if Kind.whole.has_all(whole, values) and network.equations[at].holds(values) {
        is_whole(values.at(total))
      }
    }
  }

  :sum(terms) = network.equations[at] else return none
  (first, others) = (terms[0], terms[1..])

  // t = t + a holds for any t, and t = a - t may be a half, but t = a + a - t is a.
  is_inherited = not others.is_empty()
    and others.all(term => whole.has(term.figure) and divides(first.multiplier, term.multiplier))
  if not is_inherited { return none }
  prove every values: Values {
    if Kind.whole.has_all(whole, values) and sum.adds_up(terms, values) {
      is_whole(values.at(first.figure))
    }
  } by {
    if Kind.whole.has_all(whole, values) { others_keep_fraction(terms, terms.size, values) }
  }

  first.figure
}

fn divides(divisor: Integer, n: Integer) -> Bool {
  claim if result { divisor.value() != 0 and n.value() % divisor.value() == 0 }

  divisor.magnitude.to_u64() == 1
    or (n.div_rem_truncated(divisor) is some(division) and division.remainder.is_zero())
}

// Returns a whole total of these counts, if it's a count unless it's negative. That leaves out one
// that its own sum multiplies, as t = a + a - t does, which is only kept whole.
pub fn total_of_counts(network: Network, at: Size, counts: Set<Size>) -> Size? {
  proved require at < network.equations.size

  :sum(terms) = network.equations[at] else return none
  if terms[0].is_single() { whole_total(network, at, counts) } else { none }
}

// Does the same if the total also can't be negative, as that of t = a - b may be.
fn counted_total(network: Network, at: Size, counts: Set<Size>, known: Ranges) -> Size? {
  proved require at < network.equations.size
  claim if result is some(total) {
    total < network.stated.size and is_total(total, network) and every values: Values {
      if are_counts(counts, values)
          and network.equations[at].holds(values)
          and known.allows(values) {
        is_count(values.at(total))
      }
    }
  }

  total = try total_of_counts(network, at, counts)
  :sum(terms) = network.equations[at] else return none
  only_adds = terms[1..].all(term => term.multiplier.sign() != terms[0].multiplier.sign())
  least = known.of(total).with_whole_ends().low
  prove every values: Values {
    if only_adds and are_counts(counts, values) and sum.adds_up(terms, values) {
      values.at(total).top >= 0
    }
  } by {
    if are_counts(counts, values) { others_keep_sign(terms, terms.size, values) }
  }

  if only_adds or (least is some(end) and end.value.sign() >= 0) { total } else { none }
}

// Sums that are waiting for all of their figures but the total.
type Waiting {
  sums: List<Size>,
  // The places in `sums` of those that wait for each figure, and how many each still waits for.
  users: Map<Size, List<Size>>,
  missing: List<Int>,
}
  claim @missing.size == @sums.size
  claim every _, places in @users { are_below(places, @sums.size) }

fn Waiting.new(network: Network, chosen: [Size]) -> Waiting {
  proved require are_below(chosen, network.equations.size)
  claim result.sums == chosen

  var users = Map<Size, List<Size>>(), missing = List.filled(chosen.size, 0)
  for place, at in chosen {
    invariant every _, places in users { are_below(places, chosen.size) }

    :sum(terms) = network.equations[at] else continue
    missing[place] = terms.size - 1
    for term in terms[1..] {
      invariant every _, places in users { are_below(places, chosen.size) }

      users.get_or_insert(term.figure, []).push(place)
    }
  }

  Waiting { sums: chosen, users, missing }
}

// Returns the sums that were waiting only for this figure.
fn Waiting.release(edit self, figure: Size) -> List<Size> {
  claim are_among(result, @sums)

  var ready = List<Size>()
  places = @users.swap_remove(figure) else return []
  for place in places {
    if @missing[place] > 1 { @missing[place] -= 1 } else { ready.push(@sums[place]) }
  }

  ready
}

spec fn are_opposed(terms: [Term]) -> Bool {
  every at in 1..terms.size {
    terms[at].multiplier.value() * terms[0].multiplier.value() <= 0
  }
}

// Adding the others doesn't change the first term's sign, if they oppose it.
proof fn others_keep_sign(terms: [Term], length: Int, values: Values) {
  spec total = values.at(terms[0].figure)
  spec so_far = subtotal(terms, length, values)

  require 1 <= length <= terms.size, terms[0].multiplier.value().abs() == 1
  require every at in 1..terms.size { is_count(values.at(terms[at].figure)) }
  decreases length

  claim if are_opposed(terms) and total.top < 0 { so_far.top * terms[0].multiplier.value() < 0 }

  if length > 1 { others_keep_sign(terms, length - 1, values) }
}

// Nor can it make up for a fraction in the total.
proof fn others_keep_fraction(terms: [Term], length: Int, values: Values) {
  spec total = values.at(terms[0].figure)
  spec times = terms[0].multiplier.value()
  spec so_far = subtotal(terms, length, values)

  require 1 <= length <= terms.size, times != 0
  require every at in 1..terms.size {
    is_whole(values.at(terms[at].figure)) and terms[at].multiplier.value() % times == 0
  }

  decreases length

  claim if number.is_divisible(so_far, times) { is_whole(total) }

  if length > 1 {
    others_keep_fraction(terms, length - 1, values)
    last = terms[length - 1]
    number.multiple_keeps_remainder(
      subtotal(terms, length - 1, values),
      values.at(last.figure),
      last.multiplier.value(),
      times,
    )
  } else {
    number.divisible_multiple_is_whole(total, times)
  }
}
