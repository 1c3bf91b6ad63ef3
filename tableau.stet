// Keeps linear equations in solved form. Some variables are free, and each variable has a formula
// in terms of those. A free variable's formula is just itself.

import ./budget { Budget, LimitReached }
import ./fraction { Fraction }

// What each new place in a formula costs, so that the budget limits memory as well as time.
const steps_to_grow = 8

// How much of each free variable to add up. No amount is 0.
pub type Formula = Map<Size, Fraction>

pub type Tableau {
  pub readonly formulas: List<Formula>,
  // For each variable, those whose formulas have it.
  pub readonly users: List<Set<Size>>,
  // The most amounts that each formula has had.
  longest: List<Size>,
}
  claim @users.size == @formulas.size and @longest.size == @formulas.size
  claim every formula in @formulas { is_about(formula, @formulas.size) }
  claim every users in @users {
    every user in users { user < @formulas.size }
  }

pub spec fn is_about(formula: Formula, size: Int) -> Bool {
  every variable, _ in formula { variable < size }
}

pub fn Tableau.new() -> Tableau { Tableau { formulas: [], users: [], longest: [] } }

// Adds a free variable.
pub fn Tableau.add_free(edit self) {
  claim @formulas.size == old @formulas.size + 1

  added = @formulas.size
  @formulas.push(Map.of_pairs([(added, Fraction.of(1))]))
  @users.push(Set.of([added]))
  @longest.push(1)
}

// Adds a variable that's the sum of these amounts of others, which needn't be free.
pub fn Tableau.define(edit self, amounts: Formula, edit budget: Budget) fails LimitReached {
  proved require is_about(amounts, @formulas.size)
  claim @formulas.size == old @formulas.size + 1

  added = @formulas.size
  @formulas.push(Map())
  @users.push(Set())
  @longest.push(0)
  for variable, amount in amounts { @add_to(added, @formulas[variable], amount, edit budget) }
}

// Makes `freed` a free variable in place of `tied`, which is in its formula. This is a pivot.
pub fn Tableau.exchange(edit self, freed: Size, tied: Size, edit budget: Budget)
    fails LimitReached {
  proved require freed < @formulas.size and tied < @formulas.size
  claim @formulas.size == old @formulas.size
  claim budget.steps_left <= old budget.steps_left

  if freed == tied { return }
  scale = @rate(freed, tied).neg().reciprocal() else return

  // This comes to 0, so any multiple of it can be added to a formula.
  var zero = copy @formulas[freed]
  zero[freed] = Fraction.of(-1)

  // One formula shrinks by as much as the other grows, so that takes no more memory.
  @longest.swap(freed, tied)
  for user in @users[tied].keys() {
    @add_to(user, zero, @rate(user, tied).mul(scale), edit budget)
  }

  @formulas[freed].shrink_to_fit()
}

// Returns how far `variable` moves when the free variable `free` rises by 1.
pub fn Tableau.rate(self, variable: Size, free: Size) -> Fraction {
  proved require variable < @formulas.size

  @formulas[variable].get(free) else Fraction.of(0)
}

fn Tableau.add_to(edit self, user: Size, other: Formula, factor: Fraction, edit budget: Budget)
    fails LimitReached {
  proved require user < @formulas.size and is_about(other, @formulas.size)
  claim @formulas.size == old @formulas.size
  claim budget.steps_left <= old budget.steps_left

  for free, amount in other {
    total = @rate(user, free).add(amount.mul(factor))
    budget.spend_on(total)
    if total.sign() == 0 {
      @formulas[user].swap_remove(free)
      @users[free].swap_remove(user)
    } else {
      @formulas[user][free] = total
      @users[free].add(user)
    }
  }

  growth = @formulas[user].size - @longest[user]
  if growth > 0 {
    @longest[user] = @formulas[user].size
    budget.spend(growth * steps_to_grow)
  }
}
