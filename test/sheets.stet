// Describes and reads sheets, for both the tests and the scripts. It uses only what a caller can.

import decimal
import random
import rounded { Limits, Problem, Sheet }

// Adds `top / bottom`, rounded half up to so many places.
pub fn print_quotient(edit sheet: Sheet, name: Str, top: Int, bottom: Int, places: Size) {
  units = top.mul_div(10.pow(places), bottom, :half_up) else panic("a figure fits")
  sheet.figure(name, decimal.text(units, places), :half_up)
}

// Returns some random true values, in thousandths.
pub fn amounts(size: Size, seed: Int = 1) -> List<Int> {
  var rng = random.new(u64(seed))
  List.filled_by(size, _ => 1000 + rng.below(100_000))
}

// Adds such an amount, to one decimal place.
pub fn print_figure(edit sheet: Sheet, name: Str, thousandths: Int) {
  print_quotient(edit sheet, name, thousandths, 1000, 1)
}

pub fn blank_count(edit sheet: Sheet, name: Str, at_least: Str? = none, at_most: Str? = none) {
  sheet.blank(name)
  sheet.count(name)
  sheet.limit(name, at_least, at_most)
}

pub fn with_counts(take sheet: Sheet, names: [Text]) -> Sheet {
  for name in names { sheet.count(name) }
  sheet
}

// Twice one count is 1 more than twice another, and neither has an upper limit.
pub fn endless(limits: Limits) -> Sheet {
  var sheet = Sheet.new(limits)
  for name in ["x", "y"] { blank_count(edit sheet, name) }
  sheet.figure("one", "1", :exact)
  sheet.blank("share")
  sheet.sum("one", ["x", "x"], ["y", "y"])
  sheet.percent("share", "x", "y")
  sheet
}

// Monthly figures that are rounded to tens, each with a blank change and a printed growth rate.
pub fn growth_rates(
  series: Size,
  months: Size,
  places: Size,
  truth: fn(Int, Int) -> Int,
  limits: Limits = Limits {},
) -> Sheet {
  var sheet = Sheet.new(limits)
  for k in 1..=series {
    for m in 1..=months {
      (now, before) = ("{k},{m}", "{k},{m - 1}")
      sheet.figure(now, "{(truth(k, m) + 5) / 10 * 10}", :half_up, :step("10"))
      if m == 1 { continue }
      change = truth(k, m) - truth(k, m - 1)
      sheet.blank("change {now}")
      sheet.sum("change {now}", [now], minus: [before])
      print_quotient(edit sheet, "growth {now}", 100 * change, truth(k, m - 1), places)
      sheet.percent("growth {now}", "change {now}", before)
    }
  }

  sheet
}

// Returns a true value for month `m` of series `k`.
pub fn monthly_value(k: Int, m: Int) -> Int {
  5000 + (37 * k * k + 101 * m * m * m + 13 * k * m) % 997
}

// Returns these figures' bounds if the sheet is consistent, and otherwise the verdict in a word.
pub fn answer(sheet: Sheet, names: [Text] = []) -> Text {
  match sheet.check() {
    :consistent(bounds, _) => {
      if names.first_where(name => not bounds.has(name)) is some(name) {
        fail Problem.unknown_name(name)
      }

      names.map(name => "{bounds[name]}").join(" ")
    }
    :contradicted(_) => "contradicted"
    :undecided(_) => "undecided"
  }
}

// Returns a figure's bounds, even if the sheet is undecided.
pub fn shown_bounds(sheet: Sheet, name: Str) -> Text {
  "{sheet.check().bounds(name) else return "none"}"
}
