// Checks large sheets of each common shape, honest and with one error, and prints the times.

import decimal
import random
import rounded { Limits, Sheet, Verdict }
import ./helpers { is_consistent, run }
import ./sheets { amounts, print_figure }
import ./tables { add_table, true_table }

const size = 10_000

fn long_sum(error: Int) -> Sheet {
  var sheet = Sheet.new()
  parts = amounts(size)
  for at, amount in parts { print_figure(edit sheet, "{at}", amount) }
  print_figure(edit sheet, "total", parts.sum() + error)
  sheet.sum("total", List.filled_by(size, at => "{at}"))
  sheet
}

// Only the first and last balances are printed, so an error involves every relation.
fn running_balance(error: Int) -> Sheet {
  var sheet = Sheet.new()
  payments = amounts(size)
  sheet.figure("balance 0", "0", :exact)
  for at, amount in payments {
    print_figure(edit sheet, "{at}", amount)
    next = "balance {at + 1}"
    if at + 1 < size {
      sheet.blank(next)
    } else {
      print_figure(edit sheet, next, payments.sum() + error)
    }

    sheet.sum(next, ["balance {at}", "{at}"])
  }

  sheet
}

// The truncated payments add up exactly, which leaves almost no slack to share among them.
fn tight_balance() -> Sheet {
  var sheet = Sheet.new()
  payments = amounts(size)
  sheet.figure("balance 0", "0", :exact)
  for at, amount in payments {
    sheet.figure("{at}", "{amount}", :down)
    next = "balance {at + 1}"
    if at + 1 < size { sheet.blank(next) } else { sheet.figure(next, "{payments.sum()}", :down) }
    sheet.sum(next, ["balance {at}", "{at}"])
  }

  sheet
}

// Only the first level is printed, so the bounds on the later ones are products of many rates.
fn growth(steps: Size) -> Sheet {
  var sheet = Sheet.new()
  sheet.figure("level 0", "100.0", :half_up)
  for at, amount in amounts(steps) {
    print_figure(edit sheet, "{at}", 99_000 + amount / 50)
    sheet.blank("level {at + 1}")
    sheet.percent("{at}", "level {at + 1}", "level {at}")
  }

  sheet
}

// Parts and their shares of a blank total. The shares also add up to 100.
fn shares(error: Int) -> Sheet {
  var sheet = Sheet.new()
  parts = amounts(size)
  total = parts.sum()
  sheet.blank("total")
  sheet.figure("everything", "100", :exact)
  for at, amount in parts {
    print_figure(edit sheet, "{at}", if at == size / 3 { amount + error } else { amount })
    sheet.figure("share {at}", decimal.text(amount * 100_000_000 / total, 6), :floor)
    sheet.percent("share {at}", "{at}", "total")
  }

  sheet.sum("total", List.filled_by(size, at => "{at}"))
  sheet.sum("everything", List.filled_by(size, at => "share {at}"))
  sheet
}

// Unlike those of `add_table`, it has no grand total.
fn two_way_table(error: Int) -> Sheet {
  var sheet = Sheet.new()
  side = size.isqrt()
  cells = amounts(size)
  for at, amount in cells {
    print_figure(edit sheet, "{at}", if at == size / 3 { amount + error } else { amount })
  }

  for line in 0..side {
    row = List.filled_by(side, at => line * side + at)
    column = List.filled_by(side, at => at * side + line)
    for (name, members) in [("row {line}", row), ("column {line}", column)] {
      print_figure(edit sheet, name, members.sum(at => cells[at]))
      sheet.sum(name, members.map(at => "{at}"))
    }
  }

  sheet
}

// A table with all of its totals, which are its last row and column. Its blanks are at least 0, and
// the error is in one cell.
fn table_with_blanks(
  height: Size,
  width: Size,
  error: Int,
  is_blank: fn(Int, Int) -> Bool,
  limits: Limits = Limits {},
) -> Sheet {
  cells = amounts(height * width)
  var sheet = Sheet.new(limits), rows = true_table(height, width, (r, c) => cells[r * width + c])
  rows[0][width - 1] += error
  add_table(edit sheet, height, width, (edit table, name, r, c) => {
    if is_blank(r, c) {
      table.blank(name)
      table.limit(name, at_least: "0")
    } else {
      print_figure(edit table, name, rows[r][c])
    }
  })

  sheet
}

// Which figures of a 50 by 10 table are blank. Blank totals took the most work of all that we
// tried.
type Pattern = blocks | stairs | top_rows | totals

fn Pattern.sheet(self, error: Int, limits: Limits) -> Sheet {
  table_with_blanks(
    50,
    10,
    error,
    (r, c) => match self {
      :blocks => r < 50 and c / 2 == r / 10
      :stairs => r < 50 and (c == r % 10 or c == (r + 1) % 10)
      :top_rows => r < 10 and c < 10
      :totals => (r == 50) != (c == 10)
    },
    limits,
  )
}

// Each total is of three parts that were picked at random, and half of the parts are blank.
fn tangle() -> Sheet {
  var sheet = Sheet.new(), rng = random.new(2)
  parts = amounts(size)
  for at, amount in parts {
    if at % 2 == 0 { sheet.blank("{at}") } else { print_figure(edit sheet, "{at}", amount) }
  }

  for line in 0..size {
    members = List.filled_by(3, _ => rng.below(size))
    print_figure(edit sheet, "total {line}", members.sum(at => parts[at]))
    sheet.sum("total {line}", members.map(at => "{at}"))
  }

  sheet
}

// How many relations each contradiction names.
fn blamed(verdict: Verdict) -> List<Int> {
  :contradicted(found) = verdict else return []
  found.map(contradiction => contradiction.relations.size)
}

fn main() {
  run("long sum", long_sum(0), is_consistent, 1m)
  run("long sum, wrong", long_sum(600_000), verdict => blamed(verdict) == [1], 1m)
  run("running balance", running_balance(0), is_consistent, 1m)
  run("running balance, wrong", running_balance(600_000), verdict => blamed(verdict) == [size], 1m)
  run("tight balance", tight_balance(), is_consistent, 1m)
  run("growth", growth(1000), is_consistent, 1m)
  run("shares", shares(0), verdict => verdict is not :contradicted(_), 1m)
  run("shares, wrong", shares(5000), verdict => blamed(verdict) == [2], 1m)
  run("two-way table", two_way_table(0), verdict => verdict is not :contradicted(_), 1m)
  run("two-way table, wrong", two_way_table(50_000), verdict => blamed(verdict) == [1, 1], 1m)
  run("tangle", tangle(), verdict => verdict is not :contradicted(_), 1m)
  run(
    "tall table",
    table_with_blanks(size, 2, 0, (r, c) => r % 4 == 1 and c < 2),
    verdict => verdict is not :contradicted(_),
    1m,
  )

  // The default effort is enough for these if far more of it changes nothing.
  for pattern in Pattern.all {
    for error in [0, 50_000] {
      best = pattern.sheet(error, Limits { effort: 1000 }).check()
      run(
        "50 by 10, {pattern}, off by {error / 1000}",
        pattern.sheet(error, Limits {}),
        verdict => verdict is not :undecided(_) and verdict == best,
        10s,
      )
    }
  }
}
