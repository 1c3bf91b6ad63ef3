// Lemmas that take the claim on `values_rounded_to` from a count of steps to a figure.

part of rounding

proof fn scaling_keeps_rounding(rule: Rule, top: Int, bottom: Int, count: Int, factor: Int) {
  require bottom > 0, factor > 0
  claim rounds_to(rule, top * factor, bottom * factor, count)
      == rounds_to(rule, top, bottom, count) by {
    cases rule
  }
}

proof fn rounding_goes_by_value(rule: Rule, a: Number, b: Number, count: Int) {
  require same(a, b)
  claim rounds_to(rule, a.top, a.bottom, count) == rounds_to(rule, b.top, b.bottom, count)

  scaling_keeps_rounding(rule, a.top, a.bottom, count, b.bottom)
  scaling_keeps_rounding(rule, b.top, b.bottom, count, a.bottom)
  prove a.top * b.bottom == b.top * a.bottom
}

// The step may be written in two ways, since a Fraction is in lowest terms.
pub proof fn count_gives_figure(
  rule: Rule,
  count: Int,
  step: Number,
  same_step: Number,
  figure: Number,
) {
  require step.top > 0,
    same_step.top > 0,
    same(step, same_step),
    is_multiple(figure, count, same_step)
  claim every x: Number {
    rounds_to(rule, x.top * step.bottom, x.bottom * step.top, count)
      == rounds_to_step(rule, x, same_step, figure)
  } by {
    prove in_steps(x, step) == Number { top: x.top * step.bottom, bottom: x.bottom * step.top }
    rounding_goes_by_value(rule, in_steps(x, step), in_steps(x, same_step), count)
    prove is_multiple(figure, Count { n: count }.n, same_step)
    unfold rounds_to_step(rule, x, same_step, figure)
  }
}
