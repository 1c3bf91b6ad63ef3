// Adds up multiples of several sums. That gives a sum that holds whenever they all do, and
// narrowing through it can show what none of them shows alone: s = x + y less t = x + y leaves s =
// t.
//
// Any factors are safe, so the search for good ones needs no proof.

import big { Integer }
import ./network { Network, are_below }
import ./number { Values }
import ./ranges { Ranges }
import ./sum { Term }

// What to multiply some equations by. Each key is an equation's position.
pub type Factors = Map<Size, Integer>

// Narrows ranges through a combination of those chosen sums that have a factor. Returns false if no
// values within them fit.
pub fn narrow(network: Network, chosen: [Size], factors: Factors, edit ranges: Ranges) -> Bool {
  proved require are_below(chosen, network.equations.size)
  claim every values: Values {
    if (old ranges).allows(values) and network.satisfies(chosen, values) {
      result and ranges.allows(values)
    }
  }

  sum.narrow(terms_of(network, chosen, factors), edit ranges)
}

// Returns the combination as a sum of its own.
pub fn terms_of(network: Network, chosen: [Size], factors: Factors) -> List<Term> {
  proved require are_below(chosen, network.equations.size)
  claim every values: Values {
    if network.satisfies(chosen, values) { sum.adds_up(result, values) }
  }

  var combined = List<Term>()
  for at in chosen {
    invariant every values: Values {
      if network.satisfies(chosen, values) { sum.adds_up(combined, values) }
    }

    factor = factors.get(at) else continue
    :sum(terms) = network.equations[at] else continue
    sum.add_multiple(edit combined, terms, factor)
  }

  sum.collected(combined)
}
