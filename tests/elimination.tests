// A slow model of sums: Fourier-Motzkin elimination, in whole numbers. It shares no code with the
// package.

pub type Comparison = equal | at_most | below

// Says that the sum of `multipliers[i]` times unknown i compares so with `bound`. `sources` has a
// bit for each of the facts that it was derived from.
pub data Fact { multipliers: List<Int>, comparison: Comparison, bound: Int, sources: u64 = 0 }

// Returns `a` times `m` plus `b` times `n`. Only an equality may have a negative factor.
fn combined(a: Fact, m: Int, b: Fact, n: Int) -> Fact {
  multipliers =
    List.filled_by(a.multipliers.size, at => a.multipliers[at] * m + b.multipliers[at] * n)
  bound = a.bound * m + b.bound * n
  var common = bound.abs()
  for multiplier in multipliers { common = common.gcd(multiplier) }
  common = max(common, 1)
  Fact {
    multipliers: multipliers.map(multiplier => multiplier / common),
    comparison: Comparison.all[max(Int(a.comparison), Int(b.comparison))],
    bound: bound / common,
    sources: a.sources | b.sources,
  }
}

// Uses an equality to remove an unknown from the other facts. Returns none if no equality has it.
fn substituted(facts: [Fact], unknown: Size) -> List<Fact>? {
  known =
    try facts.first_where(fact => fact.comparison == :equal and fact.multipliers[unknown] != 0)
  multiplier = known.multipliers[unknown]
  facts.map(
    fact => combined(fact, multiplier.abs(), known, -multiplier.sign() * fact.multipliers[unknown])
  )
}

// Removes an unknown by pairing each of its upper bounds with each lower one.
fn paired(facts: [Fact], unknown: Size, max_sources: Int) -> List<Fact> {
  var left = Set.of(facts.filter(fact => fact.multipliers[unknown] == 0))
  lowers = facts.filter(fact => fact.multipliers[unknown] < 0)
  for upper in facts.filter(fact => fact.multipliers[unknown] > 0) {
    for lower in lowers {
      if (upper.sources | lower.sources).count_ones() > max_sources { continue }
      left.add(combined(upper, -lower.multipliers[unknown], lower, upper.multipliers[unknown]))
    }
  }

  left.keys()
}

// Returns all that the facts say of one unknown, or of none.
pub fn only_about(facts: [Fact], kept: Size?) -> List<Fact> {
  var left = copy facts, to_pair = List<Size>()
  for unknown in 0..(facts.first()?.multipliers.size else 0) {
    if unknown == kept { continue }
    if substituted(left, unknown) is some(fewer) { left = fewer } else { to_pair.push(unknown) }
  }

  // After n pairings, a fact with more than n + 1 sources follows from the others (Chernikov's
  // rule). Without that, a small sheet can lead to millions.
  for at, edit fact in left { fact.sources = u64(1) << at }
  for done, unknown in to_pair { left = paired(left, unknown, done + 2) }
  left
}

pub fn can_hold(facts: [Fact]) -> Bool {
  only_about(facts, none).all(fact => match fact.comparison {
    :equal => 0 == fact.bound
    :at_most => 0 <= fact.bound
    :below => 0 < fact.bound
  })
}

test "x + y = 2 and x <= 1 allow y <= 1, but not y < 1" {
  comparison = each(Comparison.at_most, Comparison.below)
  facts = [
    Fact { multipliers: [1, 1], comparison: :equal, bound: 2 },
    Fact { multipliers: [1, 0], comparison: :at_most, bound: 1 },
    Fact { multipliers: [0, 1], comparison, bound: 1 },
  ]

  expect can_hold(facts) == (comparison == :at_most)
}
