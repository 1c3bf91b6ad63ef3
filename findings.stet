// What solving sums together (overlap.stet) and searching counts (counts.stet) both report, apart
// from their bounds.

import ./fraction { Fraction }
import ./network { Excerpt, Network }

pub data Findings {
  // For each linked set that can't hold, the part that shows it. The key is the set's first
  // equation.
  refuted: Map<Size, Excerpt> = Map(),
  // Values that may fit the other sets, by figure.
  values: Map<Size, Fraction> = Map(),
  // Whether the work on some set with blanks was cut short.
  is_unfinished: Bool = false,
}

pub spec fn Findings.are_true_of(self, network: Network) -> Bool {
  every _, excerpt in @refuted { network.has(excerpt) and network.rules_out(excerpt) }
}

// Adds what a later solver found. Its values take the place of these, since it knows more of what
// they have to fit. But a set that's already refuted stays as it is.
pub fn Findings.merged(take self, later: Findings) -> Findings {
  claim every network: Network {
    if (old self).are_true_of(network) and later.are_true_of(network) {
      result.are_true_of(network)
    }
  }

  for first, excerpt in later.refuted {
    if not @refuted.has(first) { @refuted[first] = excerpt }
  }

  for figure, value in later.values { @values[figure] = value }
  if later.is_unfinished { @is_unfinished = true }
  self
}

// Returns a part of the group that can't hold, if one was found.
pub fn Findings.refutation(self, group: Excerpt) -> Excerpt? {
  for at in group.equations {
    if @refuted.get(at) is some(excerpt) { return excerpt }
  }

  none
}
