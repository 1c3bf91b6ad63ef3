// Compares random shares of one whole with a slow model, which tries every count that there is.

import random
import rounded { Rule, Sheet }
import ../helpers { roundings }

// Each share is `per` times a part, over a whole from `least` to `most`.
data Poll { least: Int, most: Int, per: Int, shares: List<Int>, rule: Rule, adds_up: Bool }

fn poll_from(seed: u64) -> Poll {
  var rng = random.new(seed)
  parts = List.filled_by(1 + rng.below(4), _ => rng.below(12))
  (whole, per) = (max(parts.sum(), 1), [10, 100, 1000][rng.below(3)])
  (rule, slack) = (Rule.all[rng.below(Rule.all.size)], [1, 5, 60][rng.below(3)])
  var shares = parts.map(part => roundings(per * part, whole, rule).first() else per * part / whole)
  if rng.below(3) == 0 { shares[0] += 1 }
  Poll {
    least: whole - rng.below(slack),
    most: whole + rng.below(slack),
    per,
    shares,
    rule,
    adds_up: rng.below(3) > 0,
  }
}

// The whole is figure 0, and the parts follow it.
fn Poll.sheet(self) -> Sheet {
  var sheet = Sheet.new()
  names = List.filled_by(1 + @shares.size, at => "{at}")
  for name in names { sheet.blank(name) }
  for at, share in @shares {
    sheet.figure("share {at}", "{share}", @rule)
    sheet.ratio("share {at}", names[at + 1], "0", @per)
  }

  if @adds_up { sheet.sum("0", names[1..]) }
  sheet.limit("0", "{@least}", "{@most}")
  for name in names { sheet.count(name) }
  sheet
}

fn Poll.solutions(self) -> List<List<Int>> {
  var found = List<List<Int>>()
  for whole in max(@least, 1)..=@most {
    var tries: List<List<Int>> = [[whole]]
    for share in @shares {
      parts = List
        .filled_by(2 * whole + 1, part => part)
        .filter(part => roundings(@per * part, whole, @rule).has(share))
      tries = tries.flat_map(earlier => parts.map(part => earlier + [part]))
    }

    found.append(tries.filter(counts => not @adds_up or counts[1..].sum() == whole))
  }

  found
}

test "shares of one whole are decided, with each count's least and greatest" (seed: u64) {
  poll = poll_from(seed)
  (verdict, solutions) = (poll.sheet().check(), poll.solutions())
  if solutions.is_empty() {
    expect verdict is :contradicted(_)
    return
  }

  :consistent(bounds, _) = verdict else panic("some counts fit")
  for at in 0..=poll.shares.size {
    values = solutions.map(counts => counts[at]).sorted()
    (least, most) = (values[0], values[values.size - 1])
    expect "{bounds["{at}"]}" == if least == most { "{least}" } else { "[{least}, {most}]" }
  }
}
