// Checks large sheets of each common shape, honest and with one error, and prints the times.

import decimal
import random
import rounded { Sheet, Verdict }

const size = 10_000

data Unexpected { shape: Text }

// The true values are counted in thousandths, and printed to one decimal place.
fn print_figure(edit sheet: Sheet, name: Str, thousandths: Int) {
  sheet.figure(name, decimal.text((thousandths + 50) / 100, 1), :half_up)
}

fn amounts(count: Size) -> List<Int> {
  var rng = random.new(1)
  List.filled_by(count, _ => 1000 + rng.below(100_000))
}

fn long_sum(error: Int) -> Sheet {
  var sheet = Sheet.new()
  parts = amounts(size)
  for at, amount in parts { print_figure(edit sheet, "{at}", amount) }
  print_figure(edit sheet, "total", parts.sum() + error)
  sheet.sum("total", List.filled_by(size, at => "{at}"))
  sheet
}

// Only the first and last balances are printed, so an error involves every relation.
fn running_balance(error: Int) -> Sheet {
  var sheet = Sheet.new()
  payments = amounts(size)
  sheet.figure("balance 0", "0", :exact)
  for at, amount in payments {
    print_figure(edit sheet, "{at}", amount)
    next = "balance {at + 1}"
    if at + 1 < size {
      sheet.blank(next)
    } else {
      print_figure(edit sheet, next, payments.sum() + error)
    }

    sheet.sum(next, ["balance {at}", "{at}"])
  }

  sheet
}

// The truncated payments add up exactly, which leaves almost no slack to share among them.
fn tight_balance() -> Sheet {
  var sheet = Sheet.new()
  payments = amounts(size)
  sheet.figure("balance 0", "0", :exact)
  for at, amount in payments {
    sheet.figure("{at}", "{amount}", :down)
    next = "balance {at + 1}"
    if at + 1 < size { sheet.blank(next) } else { sheet.figure(next, "{payments.sum()}", :down) }
    sheet.sum(next, ["balance {at}", "{at}"])
  }

  sheet
}

// Only the first level is printed, so the bounds on the later ones are products of many rates.
fn growth(steps: Size) -> Sheet {
  var sheet = Sheet.new()
  sheet.figure("level 0", "100.0", :half_up)
  for at, amount in amounts(steps) {
    print_figure(edit sheet, "{at}", 99_000 + amount / 50)
    sheet.blank("level {at + 1}")
    sheet.percent("{at}", "level {at + 1}", "level {at}")
  }

  sheet
}

// Parts and their shares of a blank total. The shares also add up to 100.
fn shares(error: Int) -> Sheet {
  var sheet = Sheet.new()
  parts = amounts(size)
  total = parts.sum()
  sheet.blank("total")
  sheet.figure("everything", "100", :exact)
  for at, amount in parts {
    print_figure(edit sheet, "{at}", if at == size / 3 { amount + error } else { amount })
    sheet.figure("share {at}", decimal.text(amount * 100_000_000 / total, 6), :floor)
    sheet.percent("share {at}", "{at}", "total")
  }

  sheet.sum("total", List.filled_by(size, at => "{at}"))
  sheet.sum("everything", List.filled_by(size, at => "share {at}"))
  sheet
}

fn two_way_table(error: Int) -> Sheet {
  var sheet = Sheet.new()
  side = size.isqrt()
  cells = amounts(size)
  for at, amount in cells {
    print_figure(edit sheet, "{at}", if at == size / 3 { amount + error } else { amount })
  }

  for line in 0..side {
    row = List.filled_by(side, at => line * side + at)
    column = List.filled_by(side, at => at * side + line)
    for (name, members) in [("row {line}", row), ("column {line}", column)] {
      print_figure(edit sheet, name, members.sum(at => cells[at]))
      sheet.sum(name, members.map(at => "{at}"))
    }
  }

  sheet
}

fn run(shape: Str, sheet: Sheet, is_expected: fn(Verdict) -> Bool) {
  start = Clock.monotonic()
  verdict = sheet.check()
  Console.print("{shape}: {(Clock.monotonic() - start).ms()} ms, {"{verdict}".cut(':').0}")
  if not is_expected(verdict) { fail Unexpected { shape } }
}

// How many relations each contradiction names.
fn blamed(verdict: Verdict) -> List<Int> {
  :contradicted(found) = verdict else return []
  found.map(contradiction => contradiction.relations.size)
}

fn main() {
  run("long sum", long_sum(0), verdict => verdict is :consistent(_, _))
  run("long sum, wrong", long_sum(600_000), verdict => blamed(verdict) == [1])
  run("running balance", running_balance(0), verdict => verdict is :consistent(_, _))
  run("running balance, wrong", running_balance(600_000), verdict => blamed(verdict) == [size])
  run("tight balance", tight_balance(), verdict => verdict is :consistent(_, _))
  run("growth", growth(1000), verdict => verdict is :consistent(_, _))
  run("shares", shares(0), verdict => verdict is not :contradicted(_))
  run("shares, wrong", shares(5000), verdict => blamed(verdict) == [2])
  run("two-way table", two_way_table(0), verdict => verdict is not :contradicted(_))
  run("two-way table, wrong", two_way_table(50_000), verdict => blamed(verdict) == [1, 1])
}
