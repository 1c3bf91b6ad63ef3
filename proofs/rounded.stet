// Shows that a sheet's network says the same of positions as the sheet does of names.

part of rounded

// Whether the equation is the relation, with a position in place of each name.
spec fn translates(equation: Equation, relation: Relation, labels: [Label]) -> Bool {
  match relation {
    :sum(total, parts, minus) =>
      equation is :sum(terms) and are_terms_of(terms, total, parts, minus, labels)
    :ratio(quotient, part, whole, per) => equation is :ratio(ratio)
      and is_named(ratio.quotient, quotient, labels)
      and is_named(ratio.part, part, labels)
      and is_named(ratio.whole, whole, labels)
      and ratio.per == per
  }
}

spec fn are_terms_of(
  terms: [Term],
  total: Text,
  parts: [Text],
  minus: [Text],
  labels: [Label],
) -> Bool {
  terms.size == 1 + parts.size + minus.size
    and is_term(terms[0], total, true, labels)
    and (every at, name in parts { is_term(terms[1 + at], name, false, labels) })
    and every at, name in minus { is_term(terms[1 + parts.size + at], name, true, labels) }
}

spec fn is_term(term: Term, name: Text, is_negated: Bool, labels: [Label]) -> Bool {
  is_named(term.figure, name, labels) and term.is_negated == is_negated
}

spec fn is_named(figure: Size, name: Text, labels: [Label]) -> Bool {
  figure < labels.size and labels[figure].name == name
}

// Whether they give each figure the same value.
spec fn agree(truth: Truth, values: Values, labels: [Label]) -> Bool {
  every at, label in labels { values.at(at) == truth.of(label.name) }
}

spec fn by_position(truth: Truth, labels: [Label]) -> Values {
  claim agree(truth, result, labels)

  Values { numbers: labels.map(label => truth.of(label.name)) }
}

proof fn addition_regroups(a: Number, b: Number, c: Number) {
  claim plus(plus(a, b), c) == plus(a, plus(b, c))
  claim negative_of(plus(b, c)) == plus(negative_of(b), negative_of(c))
  claim plus(a, number.whole(0)) == a and plus(number.whole(0), a) == a
}

proof fn total_cancels(total: Number, rest: Number) {
  claim same(plus(negative_of(total), rest), number.whole(0)) == same(total, rest)
}

// A run of terms with one sign adds the total of their names, or subtracts it.
proof fn run_adds_total(
  terms: [Term],
  start: Int,
  names: [Text],
  is_negated: Bool,
  truth: Truth,
  values: Values,
) {
  require 0 <= start, start + names.size <= terms.size
  require every at, name in names {
    terms[start + at].is_negated == is_negated
      and values.at(terms[start + at].figure) == truth.of(name)
  }

  decreases names.size
  claim subtotal(terms, start + names.size, values) == plus(
    subtotal(terms, start, values),
    if is_negated { negative_of(truth.total(names)) } else { truth.total(names) },
  )

  before = subtotal(terms, start, values)
  if names.last() is some(last) {
    others = names[..names.size - 1]
    run_adds_total(terms, start, others, is_negated, truth, values)
    addition_regroups(before, truth.total(others), truth.of(last))
    addition_regroups(before, negative_of(truth.total(others)), negative_of(truth.of(last)))
  }
}

proof fn translation_keeps_meaning(
  equation: Equation,
  relation: Relation,
  labels: [Label],
  truth: Truth,
  values: Values,
) {
  require translates(equation, relation, labels), agree(truth, values, labels)
  claim equation.holds(values) == relation.holds(truth)

  if relation is :sum(total, parts, minus) and equation is :sum(terms) {
    run_adds_total(terms, 1, parts, false, truth, values)
    run_adds_total(terms, 1 + parts.size, minus, true, truth, values)
    addition_regroups(
      negative_of(truth.of(total)),
      truth.total(parts),
      negative_of(truth.total(minus)),
    )
    prove subtotal(terms, 1, values) == negative_of(truth.of(total))
    total_cancels(truth.of(total), plus(truth.total(parts), negative_of(truth.total(minus))))
  }
}

proof fn network_says_the_same(sheet: Sheet, truth: Truth, values: Values) {
  require agree(truth, values, sheet.labels)
  claim every at, relation in sheet.relations {
    sheet.network.equations[at].holds(values) == relation.holds(truth)
  } by {
    translation_keeps_meaning(sheet.network.equations[at], relation, sheet.labels, truth, values)
  }

  claim sheet.network.is_solved_by(values) == sheet.allows(truth)
}

spec fn by_label(values: Values, sheet: Sheet) -> Truth {
  claim agree(result, values, sheet.labels)

  Truth { names: sheet.labels.map(label => label.name), numbers: values.numbers }
}
