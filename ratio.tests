import ./helpers { Small, exactly, over, printed, ranges_of }

fn percent(figures: [Interval]) -> Text {
  var ranges = ranges_of(figures)
  if not Ratio { quotient: 0, part: 1, denominator: 2, per: 100 }.narrow(edit ranges) {
    return "impossible"
  }

  "{ranges.of(0)} {ranges.of(1)} {ranges.of(2)}"
}

test "any of the three figures can be worked out from the others" {
  blank = Interval {}
  half = printed(["50"])[0]
  expect percent([blank, exactly(1), exactly(3)]) == "100/3 1 3"
  expect percent([half, blank, exactly(-200)]) == "[49.5, 50.5) (-101, -99] -200"
  expect percent([half, exactly(1), blank]) == "[49.5, 50.5) 1 (200/101, 200/99]"
  expect percent(printed(["40", "50", "100"])) == "impossible"
}

test "a share of 0% says that the denominator is large" {
  denominator = positive.part_of(Interval {})
  expect percent([printed(["0"])[0], exactly(1), denominator]) == "(0, 0.5) 1 (200, inf)"
  expect percent(printed(["0", "10", "1000"])) == "impossible"
}

test "a denominator can be printed as 0, but can't be exactly 0" {
  expect percent(printed(["40", "0", "0"])) == "[39.5, 40.5) (-0.2025, 0.2025) (-0.5, 0.5)"
  expect percent([Interval {}, exactly(each(0, 1)), exactly(0)]) == "impossible"
}

// The claims say that no solution is lost. This says that the ends aren't any wider than needed.
test "narrowing closed ranges gives the extremes of their corners" (
  quotient: (Small, Small),
  denominator: (Small, Small),
) {
  if quotient.0 > quotient.1
      or denominator.0 > denominator.1
      or denominator.0 <= 0 <= denominator.1 {
    return
  }

  corners: List<Int> = [
    quotient.0 * denominator.0,
    quotient.0 * denominator.1,
    quotient.1 * denominator.0,
    quotient.1 * denominator.1,
  ]
  sides = Sides {
    quotient: closed(quotient.0, quotient.1, 1),
    part: Interval {},
    denominator: closed(denominator.0, denominator.1, 1),
  }

  sorted = corners.sorted()
  expect narrowed(sides, 100) == Sides { ..sides, part: closed(sorted[0], sorted[3], 100) }
}

fn closed(low: Int, high: Int, denominator: Int) -> Interval {
  Interval.point(over(low, denominator)).hull(Interval.point(over(high, denominator)))
}
