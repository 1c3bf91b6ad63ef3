// Checks the hardest sheets of up to 20 sums with few counts, and prints the times.

import decimal
import random
import rounded { Limits, Sheet }
import ./helpers { Unexpected, run, shows }
import ./sheets { blank_count }

// A loop of 20 sums, each with one of three digits and 200 small parts. Its unmarked blanks cancel
// out, and leave 7a + 7b + 6c close to `total`.
fn small_sheet(total: Str) -> Sheet {
  var sheet = Sheet.new()
  digits: List<Text> = ["a", "b", "c"]
  for name in digits { blank_count(edit sheet, name, at_most: "9") }
  for line in 0..20 { sheet.blank("carry {line}") }
  for line in 0..20 {
    parts = List.filled_by(200, at => "{line},{at}")
    for name in parts { sheet.figure(name, "0.0000", :half_up) }
    sheet.figure("total {line}", if line == 0 { total } else { "0" }, :exact)
    sheet.sum("total {line}", parts + [digits[line % 3], "carry {line}"], [
      "carry {(line + 1) % 20}",
    ])
  }

  sheet
}

// Each of 20 sums adds two of three digits, and so many blanks of its own that come to at most 2.
fn long_sums(totals: [Int], blanks: Size) -> Sheet {
  var sheet = Sheet.new()
  digits: List<Text> = ["a", "b", "c"]
  for name in digits { blank_count(edit sheet, name, at_most: "9") }
  for line in 1..=20 {
    parts = List.filled_by(blanks, at => "{line},{at}")
    for name in parts {
      sheet.blank(name)
      sheet.limit(name, "0", decimal.text(2000 / blanks, 3))
    }

    sheet.figure("total {line}", "{totals[line % 3]}.0", :half_up)
    sheet.sum("total {line}", [digits[line % 3], digits[(line + 1) % 3]].sorted() + parts)
  }

  sheet
}

// Six counts up to 2, six totals of them, and 14 marked totals of about half of those and of 50
// tens.
fn fifty_unmarked(seed: u64) -> Sheet {
  var sheet = Sheet.new(), rng = random.new(seed)
  var truths = List.filled_by(6, _ => rng.below(3))
  for at in 0..12 {
    blank_count(edit sheet, "{at}", at_most: if at < 6 { "2" } else { none })
  }

  for at in 6..12 {
    parts = List.filled_by(2 + rng.below(4), _ => rng.below(6))
    sheet.sum("{at}", parts.map(part => "{part}"))
    truths.push(parts.sum(part => truths[part]))
  }

  for at in 12..62 { sheet.figure("{at}", "10", :half_up) }
  truths.grow_by(50, 10)
  for line in 0..14 {
    parts = List.filled_by(62, at => at).filter(_ => rng.below(2) == 0)
    sheet.figure("total {line}", "{parts.sum(part => truths[part])}", :half_up)
    sheet.count("total {line}")
    sheet.sum("total {line}", parts.map(part => "{part}"))
  }

  sheet
}

fn main() {
  run("20 sums", small_sheet("33"), verdict => shows(verdict, "a", "[0, 3]"))
  run("20 sums, wrong", small_sheet("29"), verdict => verdict is :contradicted(_))

  // Cutting a blank into pieces can't change what a count may be.
  var rng = random.new(3)
  for blanks in [10, 50, 250, 1000] {
    totals = List.filled_by(3, _ => 8 + rng.below(5))
    whole = long_sums(totals, 1).check()
    run("blanks cut in {blanks}", long_sums(totals, blanks), verdict => {
      verdict is :consistent(_, _)
        and ["a", "b", "c"].all(name => verdict.bounds(name) == whole.bounds(name))
    })
  }

  for blanks in [400, 200] {
    run("sums of {blanks} blanks", long_sums([10, 12, 11], blanks), verdict => {
      shows(verdict, "a", "[3, 5]")
        and shows(verdict, "b", "[4, 6]")
        and shows(verdict, "c", "[5, 7]")
    })
  }

  // These seeds give harder sheets than most.
  for seed in [37, 39, 43] {
    if fifty_unmarked(u64(seed)).report().has_unfinished_bounds {
      fail Unexpected { shape: "50 unmarked, seed {seed}" }
    }
  }
}
