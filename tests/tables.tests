// Honest tables of an everyday size, whose relations overlap.

import rounded { Limits, Problem, Sheet }
import /test/sheets { amounts, print_figure }

fn shares(seed: Int) -> Sheet {
  var sheet = Sheet.new()
  parts = amounts(6, seed)
  print_figure(edit sheet, "total", parts.sum())
  sheet.figure("everything", "100", :exact)
  for at, amount in parts {
    print_figure(edit sheet, "{at}", amount)
    print_figure(edit sheet, "share {at}", amount * 100_000 / parts.sum())
    sheet.percent("share {at}", "{at}", "total")
  }

  sheet.sum("total", List.filled_by(6, at => "{at}"))
  sheet.sum("everything", List.filled_by(6, at => "share {at}"))
  sheet
}

fn two_way_table(seed: Int, limits: Limits) -> Sheet {
  var sheet = Sheet.new(limits)
  cells = amounts(16, seed)
  print_figure(edit sheet, "total", cells.sum())
  for at, amount in cells { print_figure(edit sheet, "{at}", amount) }
  for (kind, across, along) in [("row", 4, 1), ("column", 1, 4)] {
    for line in 0..4 {
      members = List.filled_by(4, at => line * across + at * along)
      print_figure(edit sheet, "{kind} {line}", members.sum(at => cells[at]))
      sheet.sum("{kind} {line}", members.map(at => "{at}"))
    }

    sheet.sum("total", List.filled_by(4, line => "{kind} {line}"))
  }

  sheet
}

fn consistent_of_100(make: fn(Int) -> Sheet fails Problem) -> Int {
  verdicts = List.filled_by(100, seed => seed).map(seed => make(seed).check())
  verdicts.count(verdict => verdict is :consistent(_, _))
}

test "honest tables of shares are shown to be consistent" {
  expect consistent_of_100(shares) == 100
}

test "honest two-way tables are shown to be consistent" {
  expect consistent_of_100(seed => two_way_table(seed, Limits {})) == 100
}

// The first try at finding values takes no effort, and settles some of them by luck.
test "with no effort to search them, some tables are undecided but have the same bounds" {
  var undecided = 0
  for seed in 0..20 {
    :undecided(bounds) = two_way_table(seed, Limits { effort: 0 }).check() else continue
    expect two_way_table(seed, Limits {}).check() is :consistent(usual, _) and usual == bounds
    undecided += 1
  }

  expect undecided > 0
}
