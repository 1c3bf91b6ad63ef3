import ./helpers { Small }
import ./network { Limits }

type Variable = Int where 0 <= it <= 5

fn with_free(size: Size) -> Tableau {
  var tableau = Tableau.new()
  for _ in 0..size { tableau.add_free() }
  tableau
}

fn formula_of(amounts: [Small]) -> Formula {
  var formula: Formula = Map()
  for variable, amount in amounts { formula[variable] = Fraction.of(amount) }
  formula
}

fn value_of(formula: Formula, values: [Fraction]) -> Fraction {
  var total = Fraction.of(0)
  for variable, amount in formula { total = total.add(values[variable].mul(amount)) }
  total
}

test "each formula stays true, whichever variables are exchanged" (
  start: [Small; 3],
  sums: [[Small; 5]; 3],
  exchanges: List<(Variable, Variable)>,
) {
  var tableau = with_free(3), budget = Budget.new(Limits {})
  var values = start.map(n => Fraction.of(n))
  for amounts in sums {
    formula = formula_of(amounts[..values.size])
    tableau.define(formula, edit budget)
    values.push(value_of(formula, values))
  }

  for (freed, tied) in exchanges {
    if tableau.rate(freed, tied).sign() == 0 { continue }
    tableau.exchange(freed, tied, edit budget)
    expect tableau.formulas[freed].keys() == [freed]
    expect freed == tied or tableau.users[tied].is_empty()
  }

  for variable, formula in tableau.formulas {
    expect value_of(formula, values) == values[variable]
    expect formula.all((_, amount) => amount.sign() != 0)
    for free, users in tableau.users { expect users.has(variable) == formula.has(free) }
  }
}

test "it stops when the budget runs out" {
  var tableau = with_free(2), budget = Budget.new(Limits { effort: 0 })
  expect tableau.define(formula_of([1, 1]), edit budget) fails LimitReached {}
}

test "a formula pays for the memory that it takes" {
  var tableau = with_free(100), budget = Budget.new(Limits {})
  before = budget.steps_left
  tableau.define(formula_of(List.filled(100, 1)), edit budget)
  expect before - budget.steps_left == 100 * (1 + steps_to_grow)
}
