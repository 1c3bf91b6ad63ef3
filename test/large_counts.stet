// Checks the largest sheets with counts that have to be decided, and prints the times.

import decimal
import random
import rounded { Limits, Sheet }
import ./helpers { Unexpected, is_consistent, run, shows }
import ./sheets { blank_count, endless }
import ./tables { counts_in_fives, true_table }

// Each whole is under 500, so no count has a share that's a tenth more than another's.
fn percentages(extra_tenths: Int) -> Sheet {
  var sheet = Sheet.new(), rng = random.new(1)
  for at in 0..10_000 {
    whole = 1 + rng.below(499)
    tenths = 1000 * rng.below(whole) / whole + extra_tenths
    blank_count(edit sheet, "{at}")
    sheet.figure("whole {at}", "{whole}", :exact)
    sheet.figure("share {at}", decimal.text(tenths, 1), :floor)
    sheet.percent("share {at}", "{at}", "whole {at}")
  }

  sheet
}

// The whole is `start` followed by any four digits. Part 2 is never 0, but that only shows one
// whole at a time.
fn sample(start: Str) -> Sheet {
  var sheet = Sheet.new()
  blank_count(edit sheet, "whole", "{start}0000", "{start}9999")
  for at in 0..10 {
    blank_count(edit sheet, "{at}")
    sheet.figure(
      "share {at}",
      ["50%", "49%"].get(at) else "0%",
      if at < 3 { :half_up } else { :exact },
    )
    sheet.percent("share {at}", "{at}", "whole")
  }

  sheet.sum("whole", List.filled_by(10, at => "{at}"))
  sheet
}

// A 50 by 10 table that's rounded to fives. Its blanks are the totals of its rows and columns,
// which took the most work of all that we tried, and 40 cells.
fn table(limits: Limits, marks_totals: Bool = true) -> Sheet {
  var rng = random.new(2)
  counts_in_fives(
    true_table(50, 10, (_, _) => rng.below(1000)),
    (r, c) => (r == 50) != (c == 10) or (r < 40 and c == r % 10),
    marks_totals,
    limits,
  )
}

// Blank running totals of 10,000 days, described from last to first. Only the days' figures are
// marked. With `spent`, each total is also less that much.
fn running_totals(spent: Str? = none) -> Sheet {
  var sheet = Sheet.new()
  for day in 1..=10_000 {
    sheet.figure("day {day}", "10", :half_up, :step("10"))
    sheet.blank("total {day}")
    if spent is some(printed) { sheet.figure("spent {day}", printed, :half_up) }
  }

  for day in reverse 1..=10_000 {
    before: List<Text> = if day == 1 { [] } else { ["total {day - 1}"] }
    minus: List<Text> = if spent is none { [] } else { ["spent {day}"] }
    sheet.sum("total {day}", before + ["day {day}"], minus)
  }

  for day in reverse 1..=10_000 {
    sheet.count("day {day}")
    if spent is not none { sheet.count("spent {day}") }
  }

  sheet
}

fn main() {
  run("percentages", percentages(0), is_consistent)
  run(
    "percentages, wrong",
    percentages(1),
    verdict => verdict is :contradicted(found) and found.size == 10_000,
  )
  run("sample", sample("1"), verdict => shows(verdict, "2", "[1, 99]"))
  run("sample of 40 digits", sample("123456".repeat(6)), verdict => shows(verdict, "2", "[1, "))

  // The default effort is enough if far more of it changes nothing.
  best = table(Limits { effort: 1000 }).check()
  run("50 by 10", table(Limits {}), verdict => verdict is :consistent(_, _) and verdict == best)
  run(
    "50 by 10, totals unmarked",
    table(Limits {}, marks_totals: false),
    verdict => verdict == best,
  )

  start = Clock.monotonic()
  run("running totals", running_totals(), verdict => {
    shows(verdict, "total 1", "[5, 14]") and shows(verdict, "total 10000", "[50000, 140000]")
  })

  if Clock.monotonic() - start > 10s { fail Unexpected { shape: "running totals, described" } }
  run("balances", running_totals("3"), verdict => shows(verdict, "total 10000", "[20000, 110000]"))
  run(
    "overdrafts",
    running_totals("7"),
    verdict => shows(verdict, "total 10000", "[-20000, 70000]"),
  )

  // Scripts aren't optimized, so slow/endless.stet is what times it at the default effort.
  run("endless", endless(Limits { effort: 5 }), verdict => verdict is :undecided(_))
}
