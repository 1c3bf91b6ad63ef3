// Checks that a small sheet of sums that share many figures gets exact bounds, or else the warning.

import rounded { Limits, Sheet }
import ./helpers { Unexpected, shows }
import ./sheets { blank_count }

// Three digits, four totals of them, and 16 sums that each have about half of those and of 70 tens.
fn shared_figures(limits: Limits) -> Sheet {
  var sheet = Sheet.new(limits)
  var truths: List<(Text, Int)> = [("a", 4), ("b", 5), ("c", 6)]
  for (name, _) in truths { blank_count(edit sheet, name, at_most: "9") }
  for (name, truth) in [("ab", 9), ("ac", 10), ("bc", 11), ("abc", 15)] {
    sheet.blank(name)
    sheet.sum(name, name.chars.map(digit => "{digit}"))
    truths.push((name, truth))
  }

  for at in 1..=70 {
    sheet.figure("u{at}", "10", :half_up)
    truths.push(("u{at}", 10))
  }

  for j in 1..=16 {
    chosen = List
      .filled_by(77, at => at + 1)
      .filter(i => (37 * i * i + 101 * j * j * j + 13 * i * j) % 101 < 50)
    sheet.figure("total {j}", "{chosen.sum(i => truths[i - 1].1)}", :half_up)
    sheet.sum("total {j}", chosen.map(i => truths[i - 1].0))
  }

  sheet
}

fn main() {
  for effort in [10, 100] {
    report = shared_figures(Limits { effort }).report()
    is_excused =
      effort == 10 and report.has_unfinished_bounds and report.verdict is :consistent(_, _)
    if not is_excused and not shows(report.verdict, "a", "[0, 8]") {
      fail Unexpected { shape: "shared figures, with an effort of {effort}" }
    }
  }
}
