import ./helpers { SmallInterval, printed, ranges_of }

// The last of the figures is the total of the others.
fn total_of(length: Size) -> List<Term> {
  List.filled_by(length, figure => Term(figure, if figure == length - 1 { -1 } else { 1 }))
}

fn narrowed(figures: [Str]) -> Text {
  var ranges = ranges_of(printed(figures))
  if not narrow(total_of(figures.size), edit ranges) { return "impossible" }
  List.filled_by(figures.size, figure => "{ranges.of(figure)}").join(" ")
}

expect narrowed(["33", "33", "33", "100"]) == "(32.5, 33.5) (32.5, 33.5) (32.5, 33.5) [99.5, 100.5)"
expect narrowed(["33", "33", "33", "101"]) == "impossible"
expect narrowed(["33.0", "33.0", "33.0", "100"]) == "impossible"
expect narrowed(["10", "", "25"]) == "[9.5, 10.5) (14, 16) [24.5, 25.5)"
expect narrowed(["", "", "25"]) == "(-inf, inf) (-inf, inf) [24.5, 25.5)"

test "each term is narrowed to just what the others leave" (
  a: SmallInterval,
  b: SmallInterval,
  c: SmallInterval,
) {
  (x, y, total) = (a.interval(), b.interval(), c.interval())
  if x.is_empty() or y.is_empty() or total.is_empty() { return }
  var ranges = ranges_of([x, y, total])
  is_possible = narrow(total_of(3), edit ranges)
  expect is_possible == not total.meet(x.add(y)).is_empty()
  if not is_possible { return }
  expect ranges.of(0) == x.meet(total.sub(y))
  expect ranges.of(1) == y.meet(total.sub(x))
  expect ranges.of(2) == total.meet(x.add(y))
}

test "a multiplier can be too large for an Int" {
  many = Integer.from_int(10).pow(30)
  terms = collected([
    Term { figure: 0, multiplier: many },
    Term(1, -1),
    Term { figure: 0, multiplier: many },
  ])
  var ranges = ranges_of(printed(["3e-30", ""]))
  expect narrow(terms, edit ranges)
  expect "{ranges.of(1)}" == "[5, 7)"
}
