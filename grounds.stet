// A difference may be a count only because of what was printed, and that may be the very error.
// This sees that a contradiction doesn't take such a count on trust, but names the grounds for it.

import ./blame
import ./budget { Effort }
import ./network { Excerpt, Limits, Network }
import ./number { Values, is_count }
import ./solve
import ./totals { Marked }

// An excerpt that can't hold if these figures are counts.
data Conditional { excerpt: Excerpt, counts: List<Size> }

spec fn Conditional.is_true_of(self, network: Network) -> Bool {
  every values: Values {
    if every figure in @counts { is_count(values.at(figure)) } {
      not network.fits(@excerpt, values)
    }
  }
}

fn Conditional.new(excerpt: Excerpt, marked: Marked) -> Conditional {
  proved require totals.marks_totals(marked.as_printed, marked.always)
  proved require marked.as_printed.rules_out(excerpt)
  claim result.excerpt == excerpt and result.is_true_of(marked.always)

  counts = excerpt.figures.filter(
    figure => marked.as_printed.counts.has(figure) and not marked.always.counts.has(figure)
  )
  Conditional { excerpt, counts }
}

// Whether `larger` has all of the excerpt, and also shows that the figures are counts.
fn Conditional.refutes(self, network: Network, larger: Excerpt, limits: Limits) -> Bool {
  proved require network.has(larger)
  claim if result and @is_true_of(network) { network.rules_out(larger) }

  (figures, equations) = (Set.of(larger.figures), Set.of(larger.equations))
  is_within = @excerpt.figures.all(figure => figures.has(figure))
    and @excerpt.equations.all(at => equations.has(at))
  if not is_within { return false }
  counts = totals.counts_in(network, larger, limits)
  @counts.all(figure => counts.has(figure))
}

// Returns the excerpt along with the equations that show its figures to be counts.
fn Conditional.with_grounds(self, network: Network, limits: Limits) -> Excerpt {
  proved require @is_true_of(network) and network.rules_out(network.everything())
  claim network.has(result) and network.rules_out(result)

  blame.trimmed_while(
    network,
    network.everything(),
    limits,
    (source, trial) => @refutes(source, trial, limits),
  )
}

// Given contradictions that were `found` in `marked.as_printed`, returns some that need only the
// marks of `marked.always`.
pub fn contradictions(marked: Marked, take found: List<Excerpt>, limits: Limits) -> List<Excerpt> {
  proved require totals.marks_totals(marked.as_printed, marked.always) and not found.is_empty()
  proved require every excerpt in found {
    marked.as_printed.has(excerpt) and marked.as_printed.rules_out(excerpt)
  }

  claim not result.is_empty()
  claim every excerpt in result {
    marked.always.has(excerpt) and marked.always.rules_out(excerpt)
  }

  var effort = Effort.new(limits)
  for excerpt in found {
    conditional = Conditional.new(excerpt, marked)
    if conditional.counts.is_empty()
        or blame.is_refuted(marked.always, excerpt, limits, edit effort) {
      continue
    }

    // Starting again keeps one typo from being blamed once for each total that it has flipped.
    if solve.solve(marked.always, limits) is :contradicted(traced) { return traced }

    // A search may need the marks to find the error.
    return [conditional.with_grounds(marked.always, limits)]
  }

  found
}
