import ./helpers { over, roundings }

fn range(text: Str, precision: Precision = :last_digit, rule: Rule = :half_up) -> Interval {
  read(text, 100).range(rule, precision, 100)
}

test "trailing zeros count as precision" {
  expect "{range("12.5")}" == "[12.45, 12.55)"
  expect "{range("12.50")}" == "[12.495, 12.505)"
  expect "{range("1200")}" == "[1199.5, 1200.5)"
  expect "{range("1.2e3")}" == "[1150, 1250)"
  expect "{range("1.20e3")}" == "[1195, 1205)"
  expect "{range("0.000")}" == "(-0.0005, 0.0005)"
}

test "a figure can be given as it was printed" {
  expect range(each("1,234,567.0", "12,34,567.0", " +1,234,567.0 ")) == range("1234567.0")
  expect range(each("33%", "33 %", "33.", "033")) == range("33")
  expect range(each("−0.5", "-.5", "-5E-1")) == range("-0.5")
  expect range("-1,000") == range("-1000") and range("-0.0") == range("0.0")
}

test "text that could be misread is refused" {
  text = each(
    "",
    "%",
    "-",
    ".",
    "1,5",
    "0,123",
    "1,2345",
    "1234,567",
    "1.234,567",
    ",123",
    "1,,234",
    "1,2,345",
    "1,2345,678",
    "1,234.567,890",
    "1e1,000",
    "1 234",
    "$5",
    "(5)",
    "<5",
    "5%%",
    "--5",
    "-+1,000",
    "inf",
    "n/a",
  )
  expect read(text, 100) fails :not_a_number(_)
}

test "a number may be as long as the limit, and no longer" {
  expect read("1e99", 100).value().mul(read("1e-100", 100).value()) == over(1, 10)
  expect read("9".repeat(100), 100).value().sign() == 1
  text = each("1e100", "1e-101", "1e99999999999999999999", "0e-99999999999999999999")
  expect read(text, 100) fails :too_many_digits(_, 100)
  expect read("9".repeat(101), 100) fails :too_many_digits(_, 100)
}

test "any text is read or refused" (text: Text, precision: Precision, rule: Rule) {
  if (range(text, precision, rule) catch _ { return }).is_empty() { panic("no value fits {text}") }
}

test "a precision can be stated" {
  expect "{range("12,000", :step("1,000"))}" == "[11500, 12500)"
  expect "{range("3", :step("0.25"), :floor)}" == "[3, 3.25)"
  expect "{range("1200", :significant(2))}" == "[1150, 1250)"
  expect "{range("1000", :significant(2))}" == "[995, 1050)"
  expect "{range("-0.010", :significant(2))}" == "(-0.0105, -0.00995]"
  expect "{range("0.00", :significant(2))}" == "0"
}

test "a precision that can't be right is refused" {
  expect range("1234", :step("100")) fails :finer_than_stated("1234")
  expect range("1234", :significant(3)) fails :finer_than_stated("1234")
  expect range("5", :step(each("0", "-5"))) fails :step_not_positive(_)
  expect range("5", :significant(each(0, -1, 101))) fails :bad_digit_count(_, 100)
}

type Places = Int where 0 <= it <= 4

test "a figure has just the values that print as it" (units: i16, places: Places, rule: Rule) {
  found = range(decimal.text(units, places), rule: rule)
  for quarters in 4 * Int(units) - 6..=4 * Int(units) + 6 {
    value = over(quarters, 4 * 10.pow(places))
    expect found.has(value) == roundings(quarters, 4, rule).has(units)
  }
}

// The claim on `read` covers only plain decimals.
test "commas, exponents and signs don't change a figure's digits" (units: i32, places: Places) {
  plain = decimal.text(units, places)
  expected = read(plain, 100)
  text = each(
    plain.with_commas(),
    " {plain.with_commas().replace("-", "−")} % ",
    if units < 0 { plain } else { "+{plain}" },
    "{units}e-{places}",
    "{decimal.text(units, places + 3)}E+3",
  )
  found = read(text, 100)
  expect found.significand == expected.significand and found.exponent == expected.exponent
}

test "significant digits cover just the values that round to the figure" {
  rule = each(Rule.all)
  sign = each(1, -1)
  (digits, figure) = each((1, 100), (1, 900), (1, 1000), (2, 990), (2, 1000), (2, 1100))
  found = range("{sign * figure}", :significant(digits), rule)
  for size in 10..2100 by 5 {
    step = 10.pow("{size}".size - digits)
    is_rounded_to_it = roundings(sign * size, step, rule).any(n => n * step == sign * figure)
    expect found.has(Fraction.of(sign * size)) == is_rounded_to_it
  }
}
