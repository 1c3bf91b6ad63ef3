// Shows that a sheet's network says the same of positions as the sheet does of names.

part of rounded

// Whether the equation says of positions what the relation does of names.
spec fn translates(equation: Equation, relation: Relation, labels: [Label]) -> Bool {
  every truth: Truth {
    every values: Values {
      if agree(truth, values, labels) { equation.holds(values) == relation.holds(truth) }
    }
  }
}

// Whether the equation is a sum only if the relation is, and then starts with its total.
spec fn starts_with_total(equation: Equation, relation: Relation, labels: [Label]) -> Bool {
  if equation is :sum(terms) {
    relation is :sum(total, _, _)
      and terms.first() is some(first)
      and is_named(first.figure, total, labels)
  }
}

spec fn are_terms_of(
  terms: [Term],
  total: Text,
  parts: [Text],
  minus: [Text],
  labels: [Label],
) -> Bool {
  terms.size == 1 + parts.size + minus.size
    and is_term(terms[0], total, true, labels)
    and (every at, name in parts { is_term(terms[1 + at], name, false, labels) })
    and every at, name in minus { is_term(terms[1 + parts.size + at], name, true, labels) }
}

spec fn is_term(term: Term, name: Text, is_negated: Bool, labels: [Label]) -> Bool {
  is_named(term.figure, name, labels) and term.multiplier.value() == if is_negated { -1 } else { 1 }
}

spec fn is_named(figure: Size, name: Text, labels: [Label]) -> Bool {
  figure < labels.size and labels[figure].name == name
}

// Whether they give each figure the same value.
spec fn agree(truth: Truth, values: Values, labels: [Label]) -> Bool {
  every at, label in labels { values.at(at) == truth.of(label.name) }
}

spec fn by_position(truth: Truth, labels: [Label]) -> Values {
  claim agree(truth, result, labels)

  Values { numbers: labels.map(label => truth.of(label.name)) }
}

proof fn addition_regroups(a: Number, b: Number, c: Number) {
  claim plus(plus(a, b), c) == plus(a, plus(b, c))
  claim negative_of(plus(b, c)) == plus(negative_of(b), negative_of(c))
  claim plus(a, number.whole(0)) == a and plus(number.whole(0), a) == a
}

proof fn total_cancels(total: Number, rest: Number) {
  claim same(plus(negative_of(total), rest), number.whole(0)) == same(total, rest)
}

// A run of terms with one sign adds the total of their names, or subtracts it.
proof fn run_adds_total(
  terms: [Term],
  start: Int,
  names: [Text],
  is_negated: Bool,
  truth: Truth,
  values: Values,
) {
  require 0 <= start, start + names.size <= terms.size
  require every at, name in names {
    terms[start + at].multiplier.value() == (if is_negated { -1 } else { 1 })
      and values.at(terms[start + at].figure) == truth.of(name)
  }

  decreases names.size
  claim subtotal(terms, start + names.size, values) == plus(
    subtotal(terms, start, values),
    if is_negated { negative_of(truth.total(names)) } else { truth.total(names) },
  )

  before = subtotal(terms, start, values)
  if names.last() is some(last) {
    others = names[..names.size - 1]
    run_adds_total(terms, start, others, is_negated, truth, values)

    // A multiplier of 1 or -1 gives the value or its negative. Without this the search is long.
    prove terms[start + others.size].value(values)
      == if is_negated { negative_of(truth.of(last)) } else { truth.of(last) }
    addition_regroups(before, truth.total(others), truth.of(last))
    addition_regroups(before, negative_of(truth.total(others)), negative_of(truth.of(last)))
  }
}

proof fn terms_keep_meaning(
  terms: [Term],
  total: Text,
  parts: [Text],
  minus: [Text],
  labels: [Label],
  truth: Truth,
  values: Values,
) {
  require are_terms_of(terms, total, parts, minus, labels), agree(truth, values, labels)
  claim sum.adds_up(terms, values) == Relation.sum(total, parts, minus).holds(truth)

  run_adds_total(terms, 1, parts, false, truth, values)
  run_adds_total(terms, 1 + parts.size, minus, true, truth, values)
  addition_regroups(
    negative_of(truth.of(total)),
    truth.total(parts),
    negative_of(truth.total(minus)),
  )
  prove subtotal(terms, 1, values) == negative_of(truth.of(total))
  total_cancels(truth.of(total), plus(truth.total(parts), negative_of(truth.total(minus))))
}

proof fn terms_translate(
  terms: [Term],
  total: Text,
  parts: [Text],
  minus: [Text],
  labels: [Label],
) {
  require are_terms_of(terms, total, parts, minus, labels)
  claim every truth: Truth {
    every values: Values {
      if agree(truth, values, labels) {
        sum.adds_up(terms, values) == Relation.sum(total, parts, minus).holds(truth)
      }
    }
  } by {
    terms_keep_meaning(terms, total, parts, minus, labels, truth, values)
  }
}

proof fn network_says_the_same(sheet: Sheet, truth: Truth, values: Values) {
  require agree(truth, values, sheet.labels)
  claim every at, relation in sheet.relations {
    sheet.network.equations[at].holds(values) == relation.holds(truth)
  }

  claim sheet.network.is_solved_by(values) == sheet.allows(truth)
}

spec fn by_label(values: Values, sheet: Sheet) -> Truth {
  claim agree(result, values, sheet.labels)

  Truth { names: sheet.labels.map(label => label.name), numbers: values.numbers }
}
