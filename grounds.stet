// A difference may be a count only because of what was printed, and that may be the very error.
// This sees that a contradiction doesn't take such a count on trust, but names the grounds for it.

import ./blame
import ./network { Excerpt, Limits, Network }
import ./number { Values, is_count }
import ./search { Effort }
import ./solve
import ./totals

// An excerpt that can't hold if these figures are counts.
pub data Conditional { excerpt: Excerpt, counts: List<Size> }

pub spec fn Conditional.is_true_of(self, network: Network) -> Bool {
  every values: Values {
    if every figure in @counts { is_count(values.at(figure)) } {
      not network.fits(@excerpt, values)
    }
  }
}

fn Conditional.new(excerpt: Excerpt, marked: Network, network: Network) -> Conditional {
  proved require totals.marks_totals(marked, network) and marked.rules_out(excerpt)
  claim result.excerpt == excerpt and result.is_true_of(network)

  counts =
    excerpt.figures.filter(figure => marked.counts.has(figure) and not network.counts.has(figure))

  Conditional { excerpt, counts }
}

// Whether `larger` has all of the excerpt, and also shows that the figures are counts.
pub fn Conditional.refutes(self, network: Network, larger: Excerpt, limits: Limits) -> Bool {
  proved require network.has(larger) and @is_true_of(network)
  claim if result { network.rules_out(larger) }

  (figures, equations) = (Set.of(larger.figures), Set.of(larger.equations))
  is_within = @excerpt.figures.all(figure => figures.has(figure))
    and @excerpt.equations.all(at => equations.has(at))
  if not is_within { return false }
  counts = totals.counts_in(network, larger, limits)
  @counts.all(figure => counts.has(figure))
}

// Given contradictions that were `found` with more totals marked, returns some that need only the
// network's own marks.
pub fn contradictions(
  network: Network,
  marked: Network,
  take found: List<Excerpt>,
  limits: Limits,
) -> List<Excerpt> {
  proved require totals.marks_totals(marked, network) and not found.is_empty()
  proved require every excerpt in found { marked.has(excerpt) and marked.rules_out(excerpt) }
  claim not result.is_empty()
  claim every excerpt in result { network.has(excerpt) and network.rules_out(excerpt) }

  var effort = Effort.new(limits)
  for excerpt in found {
    conditional = Conditional.new(excerpt, marked, network)
    if conditional.counts.is_empty() or blame.is_refuted(network, excerpt, limits, edit effort) {
      continue
    }

    // Starting again keeps one typo from being blamed once for each total that it has flipped.
    if solve.solve(network, limits) is :contradicted(traced) { return traced }

    // A search may need the marks to find the error.
    return [blame.trimmed(network, network.everything(), limits, edit effort, conditional)]
  }

  found
}
