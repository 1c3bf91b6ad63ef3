// Sums that overlap, with answers that were worked out by hand.

import big { Integer }
import rounded { Fraction, Limits, Rule, Sheet }
import /test/sheets { shown_bounds }
import /test/tables { add_table, cell_name, scattered, true_table }

// s is 10, and both s and t are x + y.
fn two_totals(t: Str, rule: Rule) -> Sheet {
  var sheet = Sheet.new()
  for name in ["x", "y"] { sheet.blank(name) }
  for (name, printed) in [("s", "10"), ("t", t)] {
    sheet.figure(name, printed, rule)
    sheet.sum(name, ["x", "y"])
  }

  sheet
}

test "two blanks can't add up to both 10 and 14" {
  :contradicted([found]) = two_totals("14", :half_up).check() else panic("there's one error")
  expect found.relations == [:sum("s", ["x", "y"], []), :sum("t", ["x", "y"], [])]
  expect found.figures.map(figure => figure.name) == ["x", "y", "s", "t"]
}

test "they can add up to both 10 and 11 only if a tie could go either way" {
  expect two_totals("11", :half_up).check() is :contradicted(_)
  :consistent(_, values) = two_totals("11", :nearest).check() else panic("10.5 fits")
  expect "{values["s"]} {values["t"]}" == "10.5 10.5"
}

// The blanks x and y add up to 10, and differ by 4.
fn sum_and_difference(limits: Limits = Limits {}) -> Sheet {
  var sheet = Sheet.new(limits)
  for name in ["x", "y"] { sheet.blank(name) }
  sheet.figure("s", "10", :half_up)
  sheet.figure("d", "4", :half_up)
  sheet.sum("s", ["x", "y"])
  sheet.sum("d", ["x"], minus: ["y"])
  sheet
}

test "a sum and a difference bound both blanks" {
  sheet = sum_and_difference()
  expect sheet.check() is :consistent(_, _)
  expect shown_bounds(sheet, "x") == "[6.5, 7.5)" and shown_bounds(sheet, "y") == "(2.5, 3.5)"
}

test "blanks that can offset each other have no ends but those that limits give" {
  var sheet = two_totals("10.4", :half_up)
  expect shown_bounds(sheet, "x") == "(-inf, inf)"
  sheet.limit("y", at_least: "0")
  expect shown_bounds(sheet, "x") == "(-inf, 10.45)"
}

// The last row and column are the totals, and a dash is a blank that's at least 0.
fn Sheet.add_rows(edit self, rows: [List<Text>]) {
  add_table(edit self, rows.size - 1, rows[0].size - 1, (edit table, name, r, c) => {
    if rows[r][c] == "-" {
      table.blank(name)
      table.limit(name, at_least: "0")
    } else {
      table.figure(name, rows[r][c], :half_up)
    }
  })
}

fn table_of(rows: [List<Text>], limits: Limits = Limits {}) -> Sheet {
  var sheet = Sheet.new(limits)
  sheet.add_rows(rows)
  sheet
}

fn suppressed_rows(cell: Str) -> List<List<Text>> {
  [
    ["-", "-", cell, "21", "153"],
    ["-", "-", "15", "33", "158"],
    ["27", "19", "-", "-", "160"],
    ["12", "36", "-", "-", "165"],
    ["141", "158", "173", "164", "636"],
  ]
}

fn suppressed_table(cell: Str, limits: Limits = Limits {}) -> Sheet {
  table_of(suppressed_rows(cell), limits)
}

test "a typo is found in a table with eight suppressed cells" {
  expect suppressed_table("43").check() is :contradicted(_)
  expect suppressed_table(each("42", "37")).check() is :consistent(_, _)
}

test "with no effort, the typo is neither found nor passed" {
  expect suppressed_table("43", Limits { effort: 0 }).check() is :undecided(_)
}

test "sums are solved together under the largest limits" {
  limits = Limits { digits: 1 << 56, rounds: Int.max_value(), effort: 1 << 56 }
  expect shown_bounds(suppressed_table("-", limits), "1,3") == "(31.5, 42.5)"
}

test "the totals give away a suppressed cell" {
  expect suppressed_table("-").check() is :consistent(_, _)
  expect shown_bounds(suppressed_table("-"), "1,3") == "(31.5, 42.5)"
  expect shown_bounds(suppressed_table("-", Limits { effort: 0 }), "1,3") == "[0, 133)"
}

fn Sheet.with_share(take self, printed: Str, part: Str) -> Sheet {
  @figure("share", printed, :half_up)
  @percent("share", part, "5,5")
  self
}

test "a percentage hides neither the typo nor the suppressed cell" {
  expect suppressed_table("43").with_share("24%", "1,5").check() == suppressed_table("43").check()
  expect shown_bounds(suppressed_table("-").with_share("24%", "1,5"), "1,3") == "(31.5, 42.5)"
}

test "a percentage is checked against what the totals give away" {
  expect shown_bounds(suppressed_table("-").with_share("5%", "1,3"), "1,3") == "(31.5, 35.0075)"
  expect suppressed_table("-").with_share("10%", "1,3").check() is :contradicted(_)
}

// Each level equals the next, and the first is 10. Each level's share of one whole brings the sums
// into the group in a scattered order, where a round carries a bound only a few levels along.
fn levels(last: Str?, has_shares: Bool) -> Sheet {
  var sheet = Sheet.new()
  sheet.figure("0", "10", :half_up)
  for at in 1..300 { sheet.blank("{at}") }
  if last is some(printed) { sheet.figure("300", printed, :half_up) } else { sheet.blank("300") }
  if has_shares {
    sheet.blank("whole")
    for at in 0..=300 {
      sheet.blank("share {at}")
      sheet.percent("share {at}", "{at * 115 % 301}", "whole")
    }
  }

  for at in 0..300 { sheet.sum("{at + 1}", ["{at}"]) }
  sheet
}

test "ratios hide nothing that a long chain of sums shows" {
  set_time_limit(120s)
  has_shares = each(false, true)
  expect shown_bounds(levels(none, has_shares), "300") == "[9.5, 10.5)"
  expect levels("12", has_shares).check() is :contradicted([found]) and found.relations.size == 300
}

// The true values are in tenths. Each cell and each total is rounded from its own.
fn honest_rows(height: Size, width: Size) -> List<List<Text>> {
  true_table(height, width, scattered).map(row => row.map(tenths => "{(tenths + 5) / 10}"))
}

test "large honest tables are consistent" {
  (height, width) = each((8, 8), (12, 5), (50, 10))
  expect table_of(honest_rows(height, width)).check() is :consistent(_, _)
}

// Rows 1 to 10 of columns 1 and 2 are blank, and rows 11 to 20 of columns 3 and 4, and so on.
fn rows_with_100_blanks() -> List<List<Text>> {
  var rows = honest_rows(50, 10)
  for r in 0..50 {
    for c in 0..2 { rows[r][r / 10 * 2 + c] = "-" }
  }

  rows
}

test "a large table with 100 blanks is consistent, and its true values are within the bounds" {
  :consistent(bounds, _) = table_of(rows_with_100_blanks()).check() else panic("it's honest")
  for r in 0..50 {
    for c in 0..10 {
      truth = Fraction.new(Integer.from_int(scattered(r, c)), Integer.from_int(10))
      expect bounds[cell_name(r, c)].has(truth)
    }
  }
}

test "a typo is found in a large table with 100 blanks" {
  var rows = rows_with_100_blanks()
  expect rows[0][2] == "38"
  rows[0][2] = "380"

  // Row 1 is wrong by itself, and column 3 is wrong along with other sums.
  :contradicted([row, rest]) = table_of(rows).check() else panic("the typo shows twice")
  expect row.relations is [:sum("1,11", _, _)]
  expect rest.relations.any(relation => relation is :sum("51,3", _, _))
}

// Adds a running balance, whose payments also have a total of their own.
fn Sheet.add_loop(edit self, length: Size, total: Int) {
  @figure("balance 0", "0", :exact)
  for at in 1..=length {
    @figure("payment {at}", "10", :half_up)
    if at < length {
      @blank("balance {at}")
    } else {
      @figure("balance {at}", "{10 * at}", :half_up)
    }

    @sum("balance {at}", ["balance {at - 1}", "payment {at}"])
  }

  @figure("paid", "{total}", :half_up)
  @sum("paid", List.filled_by(length, at => "payment {at + 1}"))
}

test "a loop that's too long for the effort doesn't cost a small table its bounds" {
  effort = each(1, 10)
  var sheet = Sheet.new(Limits { effort })
  sheet.add_loop(600, 6005)
  sheet.add_rows(suppressed_rows("-"))
  match sheet.check() {
    :undecided(bounds) => expect effort == 1 and "{bounds["1,3"]}" == "(31.5, 42.5)"
    :contradicted(found) => expect effort == 10 and found.map(each => each.relations.size) == [601]
    :consistent(_, _) => panic("the payments can't add up to both 6000 and 6005")
  }
}

test "running out of effort for the bounds keeps the verdict and the true values, and warns" {
  var sheet = Sheet.new(Limits { effort: 1 })
  sheet.add_loop(200, 2000)
  report = sheet.report()
  expect report.has_unfinished_bounds
  :consistent(bounds, _) = report.verdict else panic("it's honest")
  for at in 0..=200 { expect bounds["balance {at}"].has(Fraction.of(10 * at)) }
}

test "there's no warning for blanks that need no effort, even if other sums run out of it" {
  var sheet = table_of(honest_rows(8, 8), Limits { effort: 0 })
  for (name, printed) in [("yes", "47%"), ("no", "41.4%")] { sheet.figure(name, printed, :half_up) }
  sheet.blank("unsure")
  sheet.figure("all", "100%", :exact)
  sheet.sum("all", ["yes", "no", "unsure"])
  report = sheet.report()
  expect report.verdict is :undecided(_) and not report.has_unfinished_bounds
}

test "a contradiction has no warning, even if the effort ran out on other sums" {
  var sheet = sum_and_difference(Limits { effort: 0 })
  before = sheet.report()
  expect before.verdict is :undecided(_) and before.has_unfinished_bounds

  for (name, printed) in [("p", "3"), ("q", "5")] { sheet.figure(name, printed, :half_up) }
  sheet.sum("p", ["q"])
  after = sheet.report()
  :contradicted([found]) = after.verdict else panic("there's one error")
  expect not after.has_unfinished_bounds and found.relations == [:sum("p", ["q"], [])]
  expect found.figures.map(figure => figure.name) == ["p", "q"]
}

test "there's a warning if the limit on digits stops sums from being solved together" {
  digits = each(200, 5)
  var sheet = sum_and_difference(Limits { digits })
  for at in 1..=40 {
    before = if at == 1 { "x" } else { "x{at - 1}" }
    sheet.blank("x{at}")
    sheet.sum("x{at}", [before, before])
  }

  report = sheet.report()
  expect report.has_unfinished_bounds == (digits == 5)
  if digits == 5 {
    expect report.verdict is :undecided(_)
  } else {
    expect report.verdict is :consistent(bounds, _) and "{bounds["x"]}" == "[6.5, 7.5)"
  }
}
