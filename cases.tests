import ./network { Limits }

// Figure 0 is a count that's been split after 4.
fn halves(most: Int?, first: Direction) -> Cases {
  var case = Ranges.new(200), cases = Cases.new()
  case.add_count(0)
  _ = case.tighten(0, Interval {
    high: most.map(n => End { value: Fraction.of(n), is_included: true }),
  })

  cases.split(case, Split { figure: 0, at: Fraction.of(4), first })
  cases
}

// Closes each case that comes up, and returns their ranges.
fn Cases.close_each(edit self, goal: Goal?) -> List<Text> {
  var seen = List<Text>(), budget = Budget.new(Limits {})
  while @next(goal, edit budget) is some(case) {
    seen.push("{case.of(0)}")
    @close(case)
  }

  seen
}

test "either half may go first, unless it has no end" {
  var down = halves(9, :down), up = halves(9, :up), endless = halves(none, :up)
  expect down.close_each(none) == ["[0, 4]", "[5, 9]"]
  expect up.close_each(none) == ["[5, 9]", "[0, 4]"]
  expect endless.close_each(none) == ["[0, 4]", "[5, inf)"]
}

test "a case that's no use for one goal is kept for the next" {
  var cases = halves(9, :down)
  expect cases.close_each(Goal { figure: 0, direction: :down }) == ["[0, 4]"]
  expect cases.hull() is some(all) and "{all.of(0)}" == "[0, 9]"
  expect cases.close_each(Goal { figure: 0, direction: :up }) == ["[5, 9]"]
}

expect Cases.new().hull() is none
