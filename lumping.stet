// Chooses the figures that a simplex may lump together, which is only for speed. If some figures
// are in just one sum, all that matters of them is their total. So they can share one variable, and
// a long sum needn't make every formula long. The price is that no values are proposed for them.

import ./interval { Interval }
import ./network { Excerpt, Network, are_below }

// Returns what to lump when a group's sums are first solved. Those with counts are about to be
// solved again, so they have to save time. The others keep their proposed values, which a caller
// sees in a consistent verdict.
pub fn for_sums(network: Network, group: Excerpt, blanks: Set<Size>) -> Map<Size, Interval> {
  proved require network.has(group)

  if network.has_counts(group) {
    bystanders(network, group.equations, blanks, Set())
  } else {
    Map()
  }
}

// Returns the stated range of each figure that's in just one of the sums and isn't `wanted`. If
// only one of a sum's such figures is a blank, that's left out, since lumping it would save no
// bounds from being worked out and would cost it its proposed value.
pub fn bystanders(
  network: Network,
  sums: [Size],
  blanks: Set<Size>,
  wanted: Set<Size>,
) -> Map<Size, Interval> {
  proved require are_below(sums, network.equations.size)

  var found = named_once(network, sums, wanted)
  for at in sums {
    own = network.equations[at].figures().filter(figure => blanks.has(figure) and found.has(figure))
    if own is [lone_blank] { found.swap_remove(lone_blank) }
  }

  found
}

fn named_once(network: Network, sums: [Size], wanted: Set<Size>) -> Map<Size, Interval> {
  proved require are_below(sums, network.equations.size)

  var seen = Set<Size>(), once = Map<Size, Interval>()
  for figure in network.mentions(sums) {
    if seen.has(figure) or wanted.has(figure) {
      once.swap_remove(figure)
    } else {
      once[figure] = network.stated[figure]
    }

    seen.add(figure)
  }

  once
}
