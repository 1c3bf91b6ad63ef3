// Checks large sheets whose ratios overlap, and prints the times.

import random
import rounded { Limits, Sheet }
import ./helpers { Unexpected, is_consistent, run, timed_report }
import ./sheets { growth_rates, print_quotient }
import ./tables { add_table, cell_name, scattered, true_table }

type Shares = of_rows | of_columns | of_both

// A table with all of its totals, which are its last row and column. The true values are counted in
// tenths, and printed as whole numbers. The percentages have so many places.
fn table_with_shares(
  rows: [List<Int>],
  shares: Shares,
  places: Size,
  limits: Limits = Limits {},
) -> Sheet {
  var sheet = Sheet.new(limits)
  (height, width) = (rows.size - 1, rows[0].size - 1)
  add_table(edit sheet, height, width, (edit table, name, r, c) => {
    print_quotient(edit table, name, rows[r][c], 10, 0)
  })

  for r in 0..height {
    for c in 0..width {
      for (kind, row, column) in [(Shares.of_rows, r, width), (Shares.of_columns, height, c)] {
        if shares != kind and shares != :of_both { continue }
        share = "{kind} {cell_name(r, c)}"
        print_quotient(edit sheet, share, 100 * rows[r][c], rows[row][column], places)
        sheet.percent(share, cell_name(r, c), cell_name(row, column))
      }
    }
  }

  sheet
}

fn time_to_check(sheet: Sheet) -> Duration {
  (report, time) = timed_report(sheet)
  if report.verdict is :contradicted(_) { fail Unexpected { shape: "honest series" } }
  time
}

// With no effort, a check does little but narrow. That makes it a fair measure on any machine.
fn check_random_series() {
  var rng = random.new(1), narrowing = 0s, in_all = 0s
  for _ in 0..100 {
    (months, places, spread) = (12 + rng.below(13), 1 + rng.below(3), 500 + rng.below(1500))
    truths = List.filled_by(months + 1, _ => 5000 + rng.below(spread))
    narrowing += time_to_check(growth_rates(1, months, places, (_, m) => truths[m], Limits {
      effort: 0,
    }))

    in_all += time_to_check(growth_rates(1, months, places, (_, m) => truths[m]))
  }

  Console.print("random series: {in_all.ms()} ms, or {narrowing.ms()} ms with no effort")
  if in_all > narrowing * 2 { fail Unexpected { shape: "random series" } }
}

fn check_ordinary_tables() {
  for (height, width, shares) in [
    (8, 4, Shares.of_rows),
    (6, 3, Shares.of_both),
    (20, 10, Shares.of_both),
  ] {
    rows = true_table(height, width, (r, c) => 1000 + scattered(r, c))
    run("{height} by {width}", table_with_shares(rows, shares, 1), is_consistent)
  }
}

// The first few are of the largest size.
fn check_random_tables() {
  var rng = random.new(2)
  for at in 0..16 {
    (height, width) = if at < 4 { (20, 10) } else { (2 + rng.below(19), 2 + rng.below(9)) }
    (most, shares, places) = (10.pow(2 + rng.below(4)), Shares.all[rng.below(3)], rng.below(4))
    rows = true_table(height, width, (_, _) => 1 + rng.below(most))
    if table_with_shares(rows, shares, places, Limits { effort: 100_000 }).check()
        is :consistent(_, _) {
      run("random {height} by {width}", table_with_shares(rows, shares, places), is_consistent)
    }
  }
}

fn main() {
  check_random_tables()
  check_ordinary_tables()
  check_random_series()
}
