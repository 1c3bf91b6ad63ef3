fn found_by(solver: Size, is_unfinished: Bool) -> Findings {
  var found = Findings { is_unfinished }
  found.refuted[0] = Excerpt { figures: [solver], equations: [0] }
  found.values[0] = Fraction.of(solver)
  found
}

test "merging keeps the earlier refutation, the later value and either warning" {
  (first, second) = (each(false, true), each(false, true))
  both = found_by(1, first).merged(found_by(2, second))
  expect both.refuted[0].figures == [1] and both.values[0] == Fraction.of(2)
  expect both.is_unfinished == (first or second)
}
