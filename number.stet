// The rational numbers as claims see them, and the facts about them that the proofs use. Nothing
// here is compiled.

// `top / bottom`, of any size, and not always in lowest terms.
pub spec data Number { top: Int, bottom: Int } where bottom > 0

pub spec fn whole(n: Int) -> Number { Number { top: n, bottom: 1 } }

pub spec fn less(a: Number, b: Number) -> Bool { a.top * b.bottom < b.top * a.bottom }

pub spec fn same(a: Number, b: Number) -> Bool { a.top * b.bottom == b.top * a.bottom }

pub spec fn negative_of(a: Number) -> Number { Number { top: -a.top, bottom: a.bottom } }

pub spec fn plus(a: Number, b: Number) -> Number {
  Number { top: a.top * b.bottom + b.top * a.bottom, bottom: a.bottom * b.bottom }
}

pub spec fn times(a: Number, b: Number) -> Number {
  Number { top: a.top * b.top, bottom: a.bottom * b.bottom }
}

pub spec fn inverse_of(a: Number) -> Number {
  if a.top > 0 { Number { top: a.bottom, bottom: a.top } } else { whole(0) }
}

pub proof fn order_is_transitive(a: Number, b: Number, c: Number) {
  require not less(b, a), not less(c, b)
  claim not less(c, a)
  claim if less(a, b) or less(b, c) { less(a, c) }
}

pub proof fn adding_keeps_order(a: Number, b: Number, c: Number) {
  claim less(plus(a, c), plus(b, c)) == less(a, b)
  claim less(plus(c, a), plus(c, b)) == less(a, b)

  gap = b.top * a.bottom - a.top * b.bottom
  prove plus(b, c).top * plus(a, c).bottom - plus(a, c).top * plus(b, c).bottom
    == gap * (c.bottom * c.bottom)
  scaling_keeps_sign(gap, c.bottom * c.bottom)
}

pub proof fn multiplying_keeps_order(a: Number, b: Number, c: Number) {
  require c.top > 0
  claim less(times(a, c), times(b, c)) == less(a, b)
  claim less(times(c, a), times(c, b)) == less(a, b)

  gap = b.top * a.bottom - a.top * b.bottom
  prove times(b, c).top * times(a, c).bottom - times(a, c).top * times(b, c).bottom
    == gap * (c.top * c.bottom)
  scaling_keeps_sign(gap, c.top * c.bottom)
}

proof fn scaling_keeps_sign(n: Int, factor: Int) {
  require factor > 0
  claim (n * factor > 0) == (n > 0)
}
