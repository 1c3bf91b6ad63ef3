// Sheets with counts, whose answers are known.

import rounded { Limits, Rule, Sheet }
import /test/sheets { answer, blank_count, with_counts }
import /test/tables { cell_name, counts_in_fives, scattered, true_table }

fn hundreds(printed: Str, rule: Rule) -> Text {
  var sheet = Sheet.new()
  sheet.figure("n", printed, rule, :step("100"))
  answer(with_counts(sheet, ["n"]), ["n"])
}

test hundreds {
  "1,200", :half_up   => "[1150, 1249]"
  "1,200", :half_even => "[1150, 1250]"
  "1,300", :half_even => "[1251, 1349]"
  "0", :half_up       => "[0, 49]"
}

test "a blank count is 0 or more" {
  var sheet = Sheet.new()
  blank_count(edit sheet, "n")
  expect answer(sheet, ["n"]) == "[0, inf)"
}

test "a count with no whole value is a contradiction with no relations" {
  var sheet = Sheet.new()
  if each<Text?>("2.5", "-3", none) is some(printed) {
    sheet.figure("n", printed, :half_up)
    sheet.count("n")
  } else {
    blank_count(edit sheet, "n", "0.2", "0.8")
  }

  :contradicted([found]) = sheet.check() else panic("there's one error")
  expect found.relations.is_empty() and found.figures is [figure] and figure.is_count
}

// k is a share of 37, and `rest` is what it leaves.
fn out_of_37(share: Str) -> Sheet {
  var sheet = Sheet.new()
  sheet.figure("n", "37", :exact)
  for name in ["k", "rest"] { sheet.blank(name) }
  sheet.figure("share", share, :half_up)
  sheet.percent("share", "k", "n")
  sheet.sum("n", ["k", "rest"])
  sheet
}

test "40.5% of 37 people is 15, which narrows the rest" {
  expect answer(with_counts(out_of_37("40.5%"), ["k"]), ["k", "rest"]) == "15 22"
}

test "no number of people is 41.5% of 37, and the contradiction shows the mark" {
  expect out_of_37("41.5%").check() is :consistent(_, _)
  verdict = with_counts(out_of_37("41.5%"), ["k"]).check()
  :contradicted([found]) = verdict else panic("there's one error")
  expect found.figures.map(figure => figure.is_count) == [false, true, false]
  expect "{found}" == """
    share = 100 * k / n can't hold for
      n: 37 (exactly 37)
      k (a count): blank
      share: 41.5% in [41.45, 41.55)
    """
}

test "marking twice changes nothing, and an unknown name is refused" {
  var sheet = with_counts(out_of_37(each("40.5%", "41.5%")), ["k"])
  before = sheet.check()
  sheet.count("k")
  expect sheet.count("missing") fails :unknown_name("missing")
  expect answer(out_of_37("40.5%"), [""]) fails :unknown_name("")
  expect sheet.check() == before
}

test "a mark may come before or after a limit" {
  var sheet = Sheet.new()
  blank_count(edit sheet, "before", "-2", "4.5")
  sheet.blank("after")
  sheet.limit("after", "-2", "4.5")
  expect answer(with_counts(sheet, ["after"]), ["before", "after"]) == "[0, 4] [0, 4]"
}

fn part_of(quotient: Str, whole: Str, rule: Rule) -> Text {
  var sheet = Sheet.new()
  blank_count(edit sheet, "k")
  sheet.figure("n", whole, :exact)
  sheet.figure("quotient", quotient, rule)
  sheet.ratio("quotient", "k", "n", per: if quotient.ends_with("%") { 100 } else { 1 })
  answer(sheet, ["k"])
}

test part_of {
  "5.18", "28", :half_up => "145"
  "5.19", "28", :half_up => "contradicted"
  "13%", "8", :half_up   => "1"
  "12%", "8", :half_up   => "contradicted"
  "12%", "8", :half_even => "1"
}

const parts: List<Text> = ["a", "b", "c"]

// Adds three blanks that add up to n, and have these shares of it.
fn Sheet.with_shares(take self, shares: [Text]) -> Sheet {
  for at, name in parts {
    @blank(name)
    @figure("share of {name}", shares[at], :half_up)
    @percent("share of {name}", name, "n")
  }

  @sum("n", parts)
  self
}

fn thirds(whole: Str) -> Sheet {
  var sheet = Sheet.new()
  sheet.figure("n", whole, :exact)
  sheet.with_shares(["33%", "33%", "33%"])
}

test "three counts can each be 33% of 99, but not of 100" {
  expect thirds("100").check() is :consistent(_, _)
  expect answer(with_counts(thirds("100"), parts)) == "contradicted"
  expect answer(with_counts(thirds("99"), parts), parts) == "33 33 33"
}

test "an unmarked figure makes up the fraction that counts leave" {
  var sheet = Sheet.new()
  sheet.figure("total", "7.25", :exact)
  for name in ["a", "b"] { blank_count(edit sheet, name) }
  sheet.blank("rest")
  sheet.limit("rest", "0", "0.5")
  sheet.sum("total", ["a", "rest", "b"])
  expect sheet.check() is :consistent(_, values) and "{values["rest"]}" == "0.25"
}

// Returns the bounds on a sample that has these shares, and on its first part.
fn unstated_sample(at_least: Str?, at_most: Str?) -> Text {
  var sheet = Sheet.new()
  blank_count(edit sheet, "n", at_least, at_most)
  answer(with_counts(sheet.with_shares(["40.5%", "35.1%", "24.3%"]), parts), ["n", "a"])
}

test unstated_sample {
  none, "200"    => "[37, 185] [15, 75]"
  none, "36"     => "contradicted"
  "38", "73"     => "contradicted"
  none, "10,000" => "[37, 10000] [15, 4054]"
  none, none     => "[37, inf) [15, inf)"
}

test "counts can't add up to a fraction, however much room they have" {
  expect answer(thirds("1,000,000,000,000.5")) == ""
  expect answer(with_counts(thirds("1,000,000,000,000.5"), parts)) == "contradicted"
}

// a + b and b + c are 5.
fn triangle(a_plus_c: Str, limits: Limits = Limits {}) -> Sheet {
  var sheet = Sheet.new(limits)
  for name in parts {
    sheet.blank(name)
    sheet.limit(name, at_most: "9")
  }

  for (first, second, total) in [("a", "b", "5"), ("b", "c", "5"), ("a", "c", a_plus_c)] {
    sheet.figure(first + second, total, :exact)
    sheet.sum(first + second, [first, second])
  }

  sheet
}

test "three counts can't add up to 5 in each pair" {
  expect triangle("5").check() is :consistent(_, _)
  expect answer(with_counts(triangle("5"), parts)) == "contradicted"
  expect answer(with_counts(triangle("6"), parts), parts) == "3 2 3"
}

test "with no effort, counts aren't searched" {
  expect answer(with_counts(triangle("5", Limits { effort: 0 }), parts)) == "undecided"
}

test "what a search finds of a count narrows the figures that are linked to it" {
  var sheet = with_counts(triangle("6"), parts)
  for name in ["twice", "share"] { sheet.blank(name) }
  sheet.sum("twice", ["a", "a"])
  sheet.percent("share", "twice", "ab")
  expect answer(sheet, ["twice", "share"]) == "6 120"
}

test "a search with no end stops, and doesn't cost a larger set its bounds" {
  var sheet = with_counts(triangle("6", Limits { effort: 1 }), parts)
  for name in ["x", "y"] { blank_count(edit sheet, name) }
  sheet.sum("ab", ["x", "x"], minus: ["y", "y"])
  expect sheet.check() is :undecided(bounds) and "{bounds["a"]}" == "3"
}

test "counts narrow unmarked blanks through overlapping sums" {
  var sheet = Sheet.new()
  for name in ["x", "y"] { sheet.blank(name) }
  sheet.figure("s", "10", :half_up)
  sheet.figure("d", "5", :half_up, :step("5"))
  sheet.sum("s", ["x", "y"])
  sheet.sum("d", ["x"], minus: ["y"])
  expect answer(with_counts(sheet, ["s", "d"]), ["x", "y"]) == "[6.5, 8.5] [1.5, 3.5]"
  expect answer(with_counts(sheet, ["s", "d", "x"]), ["x", "y"]) == "[7, 8] [2, 3]"
}

// Only the totals are printed, and each cell's percentage of its row.
fn survey(column_totals: [Int], is_marked: Bool = true) -> Sheet {
  rows = [(250, [30, 30, 20, 20]), (150, [21, 21, 29, 29]), (120, [25, 25, 25, 25])]
  columns = ["A", "B", "C", "D"]
  var sheet = Sheet.new(), counts = List<Text>()
  for r, (total, shares) in rows {
    row = "{r + 1}"
    cells = columns.map(column => row + column)
    sheet.figure(row, "{total}", :exact)
    for c, cell in cells {
      sheet.blank(cell)
      sheet.figure("share of {cell}", "{shares[c]}%", :half_up)
      sheet.percent("share of {cell}", cell, row)
    }

    sheet.sum(row, cells)
    counts.append(cells + [row])
  }

  for c, column in columns {
    sheet.figure(column, "{column_totals[c]}", :exact)
    sheet.sum(column, [1, 2, 3].map(row => "{row}{column}"))
    counts.push(column)
  }

  if is_marked { with_counts(sheet, counts) } else { sheet }
}

test "a survey's percentages and totals bound its cells" {
  expect answer(survey([137, 137, 123, 123]), ["1A", "2A", "3A"]) == "[75, 76] [31, 32] 30"
  expect answer(survey([138, 138, 122, 122]), ["1A", "2A"]) == "76 32"
  expect answer(survey([139, 135, 123, 123])) == "contradicted"
  expect survey([139, 135, 123, 123], is_marked: false).check() is :consistent(_, _)
}

fn table_in_fives(marks_totals: Bool = true) -> Sheet {
  counts_in_fives(true_table(50, 10, scattered), (r, c) => r < 50 and c / 2 == r / 10, marks_totals)
}

test "a large table of counts with 100 blanks has exact bounds" {
  expect answer(table_in_fives(), ["1,1", "50,10"]) == "[0, 433] [0, 286]"
}

test "a large table needs marks only on its cells" {
  sheet = table_in_fives(marks_totals: false)
  expect answer(sheet, ["1,1", "51,11"]) == "[0, 433] [248623, 248627]"
  expect sheet.check() == table_in_fives().check()
}

fn Sheet.blamed(self) -> List<Text> {
  :contradicted(found) = @check() else return []
  found.map(contradiction => contradiction.relations.map(relation => "{relation}").join(", "))
}

test "a contradiction that takes a search is trimmed" {
  var sheet = with_counts(triangle("5"), parts)
  blank_count(edit sheet, "total")
  sheet.blank("share")
  sheet.sum("total", parts)
  sheet.percent("share", "a", "total")
  expect sheet.blamed() == ["ab = a + b, bc = b + c, ac = a + c"]
}

test "each relation that a search refutes by itself is a contradiction of its own" {
  var sheet = Sheet.new()
  blank_count(edit sheet, "n", at_most: "1000")
  for (name, share) in [("a", "50.001%"), ("b", "25%"), ("c", "49.999%")] {
    blank_count(edit sheet, name)
    sheet.figure(share, share, :half_up)
    sheet.percent(share, name, "n")
  }

  expect sheet.blamed() == ["50.001% = 100 * a / n", "49.999% = 100 * c / n"]
}

test "a large table is decided with percentages of its exact totals" {
  var sheet = table_in_fives()
  for r, row in true_table(50, 10, scattered)[..50] {
    total = cell_name(r, 10)
    sheet.limit(total, "{row[10]}", "{row[10]}")
    for c, truth in row[..10] {
      cell = cell_name(r, c)
      sheet.figure("share of {cell}", "{100 * truth / row[10]}%", :floor)
      sheet.percent("share of {cell}", cell, total)
    }
  }

  expect sheet.check() is :consistent(_, _)
}

test "the default effort is enough to try each of a whole's 10,000 values, with 10 shares" {
  set_time_limit(120s)

  // The first two leave some of every whole for c, but narrowing only sees that one whole at a
  // time.
  var sheet = Sheet.new(), names = copy parts
  blank_count(edit sheet, "n", "1", "10,000")
  for at in 3..10 { names.push("none {at}") }
  for at, name in names {
    blank_count(edit sheet, name)
    sheet.figure("share of {name}", ["50%", "49%", "0%"].get(at) else "0.0000%", :half_up)
    sheet.percent("share of {name}", name, "n")
  }

  sheet.sum("n", names)
  expect answer(sheet, ["c"]) == "[1, 49]"
}

test "a count can be a share of an unmarked whole, with no search" {
  var sheet = Sheet.new(Limits { effort: 0 })
  sheet.figure("n", "40", :half_up, :step("10"))
  blank_count(edit sheet, "k")
  sheet.figure("share", "41.5%", :half_up)
  sheet.percent("share", "k", "n")
  expect answer(sheet, ["k"]) == "[15, 18]"
}

// A blank count of cases has this rate per 100,000, among about 52,000 people.
fn incidence(rate: Str) -> Sheet {
  var sheet = Sheet.new()
  blank_count(edit sheet, "cases")
  sheet.figure("people", "52,000", :half_up, :significant(2))
  sheet.figure("rate", rate, :half_up)
  sheet.ratio("rate", "cases", "people", per: 100_000)
  sheet
}

test "a rate of a count narrows its rounded population, or can't be right" {
  expect answer(incidence("13.5"), ["cases", "people"]) == "7 (14000000/271, 14000000/269]"
  :contradicted([found]) = incidence("14.5").check() else panic("there's one error")
  expect found.figures.map(figure => figure.name) == ["cases", "people", "rate"]
  expect found.relations == [:ratio("rate", "cases", "people", 100_000)]
}

// Each of 20 sums adds two of three digits, and a blank of its own that's at most 2.
fn pairs_of_digits(limits: Limits) -> Sheet {
  var sheet = Sheet.new(limits)
  for name in parts { blank_count(edit sheet, name, at_most: "9") }
  for line in 1..=20 {
    sheet.blank("{line}")
    sheet.limit("{line}", "0", "2")
    sheet.figure("total {line}", ["10.0", "12.0", "11.0"][line % 3], :half_up)
    sheet.sum("total {line}", [parts[line % 3], parts[(line + 1) % 3], "{line}"])
  }

  sheet
}

test "there's a warning only if the effort runs out on the bounds" {
  (effort, bounds) = each((10, "[3, 5]"), (0, "[0, 9]"))
  report = pairs_of_digits(Limits { effort }).report()
  expect report.verdict.bounds("a") is some(found) and "{found}" == bounds
  expect report.has_unfinished_bounds == (effort == 0)
}

test "a sample's size is bounded with no warning" {
  var sheet = Sheet.new()
  sheet.blank("n")
  sheet.limit("n", at_most: "200")
  report = with_counts(sheet.with_shares(["40.5%", "35.1%", "24.3%"]), parts).report()
  expect report.verdict is :consistent(_, _) and not report.has_unfinished_bounds
}

test "a consistent sheet has the warning if a search for a count's ends is cut short" {
  var sheet = Sheet.new(Limits { effort: 1 })
  blank_count(edit sheet, "n", "1", "1,000,000")
  report = with_counts(sheet.with_shares(["50%", "49%", "0%"]), parts).report()
  expect report.verdict is :consistent(_, _) and report.has_unfinished_bounds
}
