// Checks the largest sheets with counts that have to be decided, and prints the times.

import decimal
import random
import rounded { Limits, Sheet, Verdict }

data Unexpected { shape: Text }

fn blank_count(edit sheet: Sheet, name: Str, at_least: Str? = none, at_most: Str? = none) {
  sheet.blank(name)
  sheet.count(name)
  sheet.limit(name, at_least, at_most)
}

// Each whole is under 500, so no count has a share that's a tenth more than another's.
fn percentages(extra_tenths: Int) -> Sheet {
  var sheet = Sheet.new(), rng = random.new(1)
  for at in 0..10_000 {
    whole = 1 + rng.below(499)
    tenths = 1000 * rng.below(whole) / whole + extra_tenths
    blank_count(edit sheet, "{at}")
    sheet.figure("whole {at}", "{whole}", :exact)
    sheet.figure("share {at}", decimal.text(tenths, 1), :floor)
    sheet.percent("share {at}", "{at}", "whole {at}")
  }

  sheet
}

// The whole is `start` followed by any four digits. Part 2 is never 0, but that only shows one
// whole at a time.
fn sample(start: Str) -> Sheet {
  var sheet = Sheet.new()
  blank_count(edit sheet, "whole", "{start}0000", "{start}9999")
  for at in 0..10 {
    blank_count(edit sheet, "{at}")
    sheet.figure(
      "share {at}",
      ["50%", "49%"].get(at) else "0%",
      if at < 3 { :half_up } else { :exact },
    )
    sheet.percent("share {at}", "{at}", "whole")
  }

  sheet.sum("whole", List.filled_by(10, at => "{at}"))
  sheet
}

// A 50 by 10 table that's rounded to fives. Its blanks are the totals of its rows and columns,
// which took the most work of all that we tried, and 40 cells.
fn table(limits: Limits, marks_totals: Bool = true) -> Sheet {
  var sheet = Sheet.new(limits), rng = random.new(2)
  var rows = List.filled_by(50, _ => List.filled_by(10, _ => rng.below(1000)))
  for edit row in rows { row.push(row.sum()) }
  rows.push(List.filled_by(11, c => rows.sum(row => row[c])))
  for r, row in rows {
    for c, truth in row {
      if (r == 50) != (c == 10) or (r < 40 and c == r % 10) {
        sheet.blank("{r},{c}")
      } else {
        sheet.figure("{r},{c}", "{(truth + 2) / 5 * 5}", :half_up, :step("5"))
      }

      if marks_totals or (r < 50 and c < 10) { sheet.count("{r},{c}") }
    }
  }

  for r in 0..=50 { sheet.sum("{r},10", List.filled_by(10, c => "{r},{c}")) }
  for c in 0..=10 { sheet.sum("50,{c}", List.filled_by(50, r => "{r},{c}")) }
  sheet
}

// A loop of 20 sums, each with one of three digits and 200 small parts. Its unmarked blanks cancel
// out, and leave 7a + 7b + 6c close to `total`.
fn small_sheet(total: Str) -> Sheet {
  var sheet = Sheet.new()
  digits: List<Text> = ["a", "b", "c"]
  for name in digits { blank_count(edit sheet, name, at_most: "9") }
  for line in 0..20 { sheet.blank("carry {line}") }
  for line in 0..20 {
    parts = List.filled_by(200, at => "{line},{at}")
    for name in parts { sheet.figure(name, "0.0000", :half_up) }
    sheet.figure("total {line}", if line == 0 { total } else { "0" }, :exact)
    sheet.sum("total {line}", parts + [digits[line % 3], "carry {line}"], [
      "carry {(line + 1) % 20}",
    ])
  }

  sheet
}

// Each of 20 sums adds two of three digits, and so many blanks of its own that come to at most 2.
fn long_sums(totals: [Int], blanks: Size) -> Sheet {
  var sheet = Sheet.new()
  digits: List<Text> = ["a", "b", "c"]
  for name in digits { blank_count(edit sheet, name, at_most: "9") }
  for line in 1..=20 {
    parts = List.filled_by(blanks, at => "{line},{at}")
    for name in parts {
      sheet.blank(name)
      sheet.limit(name, "0", decimal.text(2000 / blanks, 3))
    }

    sheet.figure("total {line}", "{totals[line % 3]}.0", :half_up)
    sheet.sum("total {line}", [digits[line % 3], digits[(line + 1) % 3]].sorted() + parts)
  }

  sheet
}

// Three digits, four totals of them, and 16 sums that each have about half of those and of 70 tens.
fn shared_figures(limits: Limits) -> Sheet {
  var sheet = Sheet.new(limits)
  var truths: List<(Text, Int)> = [("a", 4), ("b", 5), ("c", 6)]
  for (name, _) in truths { blank_count(edit sheet, name, at_most: "9") }
  for (name, truth) in [("ab", 9), ("ac", 10), ("bc", 11), ("abc", 15)] {
    sheet.blank(name)
    sheet.sum(name, name.chars.map(digit => "{digit}"))
    truths.push((name, truth))
  }

  for at in 1..=70 {
    sheet.figure("u{at}", "10", :half_up)
    truths.push(("u{at}", 10))
  }

  for j in 1..=16 {
    chosen = List
      .filled_by(77, at => at + 1)
      .filter(i => (37 * i * i + 101 * j * j * j + 13 * i * j) % 101 < 50)
    sheet.figure("total {j}", "{chosen.sum(i => truths[i - 1].1)}", :half_up)
    sheet.sum("total {j}", chosen.map(i => truths[i - 1].0))
  }

  sheet
}

fn check_shared_figures() {
  for effort in [10, 100] {
    report = shared_figures(Limits { effort }).report()
    is_excused =
      effort == 10 and report.has_unfinished_bounds and report.verdict is :consistent(_, _)
    if not is_excused and not shows(report.verdict, "a", "[0, 8]") {
      fail Unexpected { shape: "shared figures, with an effort of {effort}" }
    }
  }
}

// Six counts up to 2, six totals of them, and 14 marked totals of about half of those and of 50
// tens.
fn fifty_unmarked(seed: u64) -> Sheet {
  var sheet = Sheet.new(), rng = random.new(seed)
  var truths = List.filled_by(6, _ => rng.below(3))
  for at in 0..12 {
    blank_count(edit sheet, "{at}", at_most: if at < 6 { "2" } else { none })
  }

  for at in 6..12 {
    parts = List.filled_by(2 + rng.below(4), _ => rng.below(6))
    sheet.sum("{at}", parts.map(part => "{part}"))
    truths.push(parts.sum(part => truths[part]))
  }

  for at in 12..62 { sheet.figure("{at}", "10", :half_up) }
  truths.grow_by(50, 10)
  for line in 0..14 {
    parts = List.filled_by(62, at => at).filter(_ => rng.below(2) == 0)
    sheet.figure("total {line}", "{parts.sum(part => truths[part])}", :half_up)
    sheet.count("total {line}")
    sheet.sum("total {line}", parts.map(part => "{part}"))
  }

  sheet
}

// Blank running totals of 10,000 days, described from last to first. Only the days' figures are
// marked. With `spent`, each total is also less that much.
fn running_totals(spent: Str? = none) -> Sheet {
  var sheet = Sheet.new()
  for day in 1..=10_000 {
    sheet.figure("day {day}", "10", :half_up, :step("10"))
    sheet.blank("total {day}")
    if spent is some(printed) { sheet.figure("spent {day}", printed, :half_up) }
  }

  for day in reverse 1..=10_000 {
    before: List<Text> = if day == 1 { [] } else { ["total {day - 1}"] }
    minus: List<Text> = if spent is none { [] } else { ["spent {day}"] }
    sheet.sum("total {day}", before + ["day {day}"], minus)
  }

  for day in reverse 1..=10_000 {
    sheet.count("day {day}")
    if spent is not none { sheet.count("spent {day}") }
  }

  sheet
}

// Twice one count is 1 more than twice another, and neither has an upper limit.
fn endless(limits: Limits) -> Sheet {
  var sheet = Sheet.new(limits)
  for name in ["x", "y"] { blank_count(edit sheet, name) }
  sheet.figure("one", "1", :exact)
  sheet.blank("share")
  sheet.sum("one", ["x", "x"], ["y", "y"])
  sheet.percent("share", "x", "y")
  sheet
}

fn run(shape: Str, sheet: Sheet, is_expected: fn(Verdict) -> Bool) {
  start = Clock.monotonic()
  verdict = sheet.check()
  time = Clock.monotonic() - start
  Console.print("{shape}: {time.ms()} ms, {"{verdict}".cut(':').0}")
  if time > 10s or not is_expected(verdict) { fail Unexpected { shape } }
}

fn shows(verdict: Verdict, name: Str, start: Str) -> Bool {
  verdict is :consistent(bounds, _) and "{bounds[name]}".starts_with(start)
}

fn main() {
  run("percentages", percentages(0), verdict => verdict is :consistent(_, _))
  run(
    "percentages, wrong",
    percentages(1),
    verdict => verdict is :contradicted(found) and found.size == 10_000,
  )
  run("sample", sample("1"), verdict => shows(verdict, "2", "[1, 99]"))
  run("sample of 40 digits", sample("123456".repeat(6)), verdict => shows(verdict, "2", "[1, "))

  // The default effort is enough if far more of it changes nothing.
  best = table(Limits { effort: 1000 }).check()
  run("50 by 10", table(Limits {}), verdict => verdict is :consistent(_, _) and verdict == best)
  run(
    "50 by 10, totals unmarked",
    table(Limits {}, marks_totals: false),
    verdict => verdict == best,
  )

  start = Clock.monotonic()
  run("running totals", running_totals(), verdict => {
    shows(verdict, "total 1", "[5, 14]") and shows(verdict, "total 10000", "[50000, 140000]")
  })

  if Clock.monotonic() - start > 10s { fail Unexpected { shape: "running totals, described" } }
  run("balances", running_totals("3"), verdict => shows(verdict, "total 10000", "[20000, 110000]"))
  run(
    "overdrafts",
    running_totals("7"),
    verdict => shows(verdict, "total 10000", "[-20000, 70000]"),
  )

  run("20 sums", small_sheet("33"), verdict => shows(verdict, "a", "[0, 3]"))
  run("20 sums, wrong", small_sheet("29"), verdict => verdict is :contradicted(_))

  // Cutting a blank into pieces can't change what a count may be.
  var rng = random.new(3)
  for blanks in [10, 50, 250, 1000] {
    totals = List.filled_by(3, _ => 8 + rng.below(5))
    whole = long_sums(totals, 1).check()
    run("blanks cut in {blanks}", long_sums(totals, blanks), verdict => {
      verdict is :consistent(_, _)
        and ["a", "b", "c"].all(name => verdict.bounds(name) == whole.bounds(name))
    })
  }

  for blanks in [400, 200] {
    run("sums of {blanks} blanks", long_sums([10, 12, 11], blanks), verdict => {
      shows(verdict, "a", "[3, 5]")
        and shows(verdict, "b", "[4, 6]")
        and shows(verdict, "c", "[5, 7]")
    })
  }

  check_shared_figures()

  // These seeds give harder sheets than most.
  for seed in [37, 39, 43] {
    if fifty_unmarked(u64(seed)).report().has_unfinished_bounds {
      fail Unexpected { shape: "50 unmarked, seed {seed}" }
    }
  }

  run("endless", endless(Limits { effort: 5 }), verdict => verdict is :undecided(_))
}
