import ./helpers { printed, ranges_of }

// Figures 0 and 1 are counts that add up to figure 2. Returns what that leaves of the first.
fn first_part(total: Str) -> Text {
  var ranges = ranges_of(printed(["", "", total]))
  for figure in [0, 1] { ranges.add_count(figure) }
  constraint = Constraint.new([Term(0, 1), Term(2, -1), Term(1, 1)], Set.of([0, 1]), ranges)
  expect constraint.terms == [Term(0, 1), Term(1, 1)]
  if constraint.narrow(edit ranges) { "{ranges.of(0)}" } else { "none" }
}

test first_part {
  "1e3"    => "[0, 1499]"
  "1000"   => "[0, 1000]"
  "1000.5" => "none"
  "-1"     => "none"
}

test "a total isn't rounded if an unmarked figure is kept" {
  ranges = ranges_of(printed(["", "2.5"]))
  expect "{Constraint.new([Term(0, 1), Term(1, -1)], Set.of([0]), ranges).total}" == "[2.45, 2.55)"
}

test "a sum with no figure kept still has to add up" {
  total = each("3", "4")
  var ranges = ranges_of(printed(["3", total]))
  constraint = Constraint.new([Term(0, 1), Term(1, -1)], Set(), ranges)
  expect constraint.narrow(edit ranges) == (total == "3")
}
