import ./helpers { over }

fn shown(units: Int, rule: Rule) -> Text {
  "{values_rounded_to(Integer.from_int(units), Fraction.of(1), rule)}"
}

fn around_zero(rule: Rule) -> Text { [-1, 0, 2].map(units => shown(units, rule)).join(" ") }

expect around_zero(:exact) == "-1 0 2"
expect around_zero(:nearest) == "[-1.5, -0.5] [-0.5, 0.5] [1.5, 2.5]"
expect around_zero(:half_up) == "(-1.5, -0.5] (-0.5, 0.5) [1.5, 2.5)"
expect around_zero(:half_down) == "[-1.5, -0.5) [-0.5, 0.5] (1.5, 2.5]"
expect around_zero(:half_even) == "(-1.5, -0.5) [-0.5, 0.5] [1.5, 2.5]"
expect around_zero(:half_ceiling) == "[-1.5, -0.5) [-0.5, 0.5) [1.5, 2.5)"
expect around_zero(:half_floor) == "(-1.5, -0.5] (-0.5, 0.5] (1.5, 2.5]"
expect around_zero(:up) == "[-1, 0) 0 (1, 2]"
expect around_zero(:down) == "(-2, -1] (-1, 1) [2, 3)"
expect around_zero(:ceiling) == "(-2, -1] (-1, 0] (1, 2]"
expect around_zero(:floor) == "[-1, 0) [0, 1) [2, 3)"

test "half even goes by the count of steps, and not by the last digit" {
  expect "{values_rounded_to(Integer.from_int(2), over(1, 2), :half_even)}" == "[0.75, 1.25]"
  expect "{values_rounded_to(Integer.from_int(1), over(2, 1), :half_even)}" == "(1, 3)"
}
