import /test/sheets { shown_bounds }

fn poll(share: Str, total: Str, rule: Rule, limits: Limits = Limits {}) -> Sheet {
  var sheet = Sheet.new(limits)
  for name in ["yes", "no", "unsure"] { sheet.figure(name, share, rule) }
  sheet.figure("all", total, :exact)
  sheet.sum("all", ["yes", "no", "unsure"])
  sheet
}

test "three shares of 33% can add up to 100, but three of 33.0% can't" {
  expect poll("33%", "100%", :half_up).check() is :consistent(_, _)
  expect poll("33.3%", "100%", :half_up).check() is :consistent(_, _)
  expect poll("33.0%", "100%", :half_up).check() is :contradicted(_)
}

test "a total that needs every share to be a tie depends on the rule" {
  expect poll("33", "100.5", each(:half_down, :half_floor, :nearest)).check() is :consistent(_, _)
  expect poll("33", "100.5", each(:half_up, :half_even, :half_ceiling)).check() is :contradicted(_)
}

test "a contradiction names its figures and relations, and no others" {
  var sheet = poll("33%", "100%", :half_up)
  sheet.figure("voters", "1,000", :exact)
  sheet.figure("ayes", "340", :exact)
  sheet.percent("yes", "ayes", "voters")
  :contradicted([found]) = sheet.check() else panic("there's one error")
  expect found.relations == [:ratio("yes", "ayes", "voters", 100)]
  expect found.figures.map(figure => "{figure.name} {figure.printed else "?"} {figure.range}")
    == ["yes 33% [32.5, 33.5)", "voters 1,000 1000", "ayes 340 340"]
  expect sheet.check().bounds("no") is none
}

test "blanks get bounds, through sums and ratios" {
  var sheet = Sheet.new()
  sheet.figure("sales", "12,000", :half_up, :step("1000"))
  sheet.figure("costs", "9,500", :exact)
  for name in ["profit", "per head", "unused"] { sheet.blank(name) }
  sheet.figure("staff", "3", :exact)
  sheet.sum("profit", ["sales"], minus: ["costs"])
  sheet.ratio("per head", "profit", "staff", per: 1)
  expect sheet.check() is :consistent(_, _)
  expect shown_bounds(sheet, "profit") == "[2000, 3000)"
  expect shown_bounds(sheet, "per head") == "[2000/3, 1000)"
  expect shown_bounds(sheet, "unused") == "(-inf, inf)"
  expect shown_bounds(sheet, "missing") == "none"
}

test "limits bound blanks that would otherwise offset each other" {
  var sheet = Sheet.new()
  sheet.figure("all", "10", :exact)
  for name in ["a", "b"] { sheet.blank(name) }
  sheet.sum("all", ["a", "b"])
  expect shown_bounds(sheet, "b") == "(-inf, inf)"
  sheet.limit("a", at_least: "0", at_most: "4")
  expect shown_bounds(sheet, "b") == "[6, 10]"
}

test "a limit includes its own end, whatever its sign" {
  end = each("-2.5", "0", "2.5")
  var sheet = Sheet.new()
  for name in ["low", "high", "both"] { sheet.blank(name) }
  sheet.limit("low", at_least: end)
  sheet.limit("high", at_most: end)
  sheet.limit("both", at_least: end, at_most: end)
  expect shown_bounds(sheet, "low") == "[{end}, inf)"
  expect shown_bounds(sheet, "high") == "(-inf, {end}]"
  expect shown_bounds(sheet, "both") == end
}

test "a limit never widens what was stated before" {
  var sheet = Sheet.new()
  sheet.figure("loss", "-3", :half_up)
  sheet.limit("loss", at_least: "-3.25")
  sheet.limit("loss", at_least: "-3.5", at_most: "0")
  sheet.limit("loss")
  expect shown_bounds(sheet, "loss") == "[-3.25, -2.5]"
}

test "a figure outside its limits is a contradiction" {
  var sheet = Sheet.new()
  sheet.figure("count", "-3", :half_up)
  sheet.limit("count", at_least: "0")
  :contradicted([found]) = sheet.check() else panic("there's one error")
  expect found.figures.map(figure => figure.name) == ["count"] and found.relations.is_empty()
}

test "the relations aren't checked while a figure has no value" {
  var sheet = poll("33.0%", "100%", :half_up)
  for name in ["a", "b"] {
    sheet.blank(name)
    sheet.limit(name, at_least: "2", at_most: "1")
  }

  expect "{sheet.check()}".lines()[1..].join(" ")
    == "no value is within the limits of   a: blank no value is within the limits of   b: blank"
}

test "half of 3 people is allowed, but 0 out of 0 isn't" {
  people = each("3", "0")
  var sheet = Sheet.new()
  sheet.figure("share", "50%", :exact)
  sheet.blank("some")
  sheet.figure("people", people, :exact)
  sheet.percent("share", "some", "people")
  expect shown_bounds(sheet, "some") == if people == "3" { "1.5" } else { "none" }
}

test "an impossible triangle of sums is contradicted, or undecided if there's no effort" {
  // Adding up the three sums makes the total 1.5, but narrowing can't see that.
  limits = each(Limits {}, Limits { effort: 0 })
  var sheet = Sheet.new(limits)
  sheet.figure("one", "1", :exact)
  sheet.figure("total", "1.2", :exact)
  for name in ["a", "b", "c"] {
    sheet.blank(name)
    sheet.limit(name, at_least: "0")
  }

  sheet.sum("one", ["a", "b"])
  sheet.sum("one", ["b", "c"])
  sheet.sum("one", ["a", "c"])
  sheet.sum("total", ["a", "b", "c"])
  if limits.effort > 0 {
    expect sheet.check() is :contradicted(_)
  } else {
    expect sheet.check() is :undecided(_)
    expect shown_bounds(sheet, each("a", "b", "c")) == "[0, 1]"
  }
}

test "a verdict has every figure, in the order that they were added" {
  var sheet = poll("33%", "100%", :half_up)
  sheet.blank("later")
  :consistent(bounds, values) = sheet.check() else panic("the poll is honest")
  expect bounds.keys() == ["yes", "no", "unsure", "all", "later"] and values.keys() == bounds.keys()
}

test "a mistake in describing a sheet is refused, and changes nothing" {
  var sheet = poll("33%", "100%", :half_up)
  before = sheet.check()
  expect sheet.figure("yes", "1", :exact) fails :name_taken("yes")
  expect sheet.blank("yes") fails :name_taken("yes")
  expect sheet.figure("new", "1,5", :exact) fails :unreadable("new", :not_a_number("1,5"))
  expect sheet.limit("yes", at_least: "50", at_most: "x") fails :unreadable("yes", _)
  expect sheet.limit("new", at_least: "0") fails :unknown_name("new")
  expect sheet.sum("yes", ["all"], minus: ["new"]) fails :unknown_name("new")
  expect sheet.percent("yes", "no", "new") fails :unknown_name("new")
  expect sheet.ratio("yes", "no", "all", per: 0) fails :scale_not_positive(0)
  expect sheet.check() == before
}

fn shown(problem: Problem) -> Text { "{problem}" }

test shown {
  :name_taken("a")                          => "there's already a figure named a"
  :unknown_name("a")                        => "there's no figure named a"
  :scale_not_positive(0)                    => "a ratio has to be per 1 or more, and not per 0"
  :unreadable("a", :not_a_number("x"))      => `a: "x" isn't a number such as -1,234.50, 33% or 1.20e6`
  :unreadable("a", :step_not_positive("0")) => `a: a step has to be more than 0, and "0" isn't`
  :unreadable("a", :bad_digit_count(0, 9))  => "a: 0 significant digits isn't from 1 to Limits.digits, which is 9"
  :unreadable("a", :finer_than_stated("5")) => `a: "5" is more precise than it was said to be rounded to`
}

test "the limit on digits can be raised, and its message names it" {
  var sheet = Sheet.new(), roomy = Sheet.new(Limits { digits: 400 })
  roomy.figure("tiny", "1e-300", :half_up)
  expect roomy.check() is :consistent(_, _)
  sheet.figure("tiny", "1e-300", :half_up) catch e {
    expect "{e}" == "tiny: \"1e-300\" is over Limits.digits, which is 200"
    return
  }

  panic("it's too long")
}

test "a check keeps to the sheet's limit on rounds" {
  // Each of a and b is 1 more than the other, so they can only climb until they pass 100. Any
  // effort would solve the two sums together.
  rounds = each(1, 2, 1000)
  var sheet = Sheet.new(Limits { rounds, effort: 0 })
  sheet.figure("one", "1", :exact)
  for name in ["a", "b"] { sheet.blank(name) }
  sheet.limit("a", at_least: "0", at_most: "100")
  sheet.sum("a", ["b", "one"])
  sheet.sum("b", ["a", "one"])
  expect shown_bounds(sheet, "a") == match rounds {
    1 => "[2, 98]"
    2 => "[4, 96]"
    else => "none"
  }
}

test "a check keeps to the sheet's limit on digits" {
  digits = each(3, 5)
  var sheet = Sheet.new(Limits { digits })
  sheet.figure("part", "0.01", :exact)
  sheet.figure("whole", "300", :exact)
  sheet.blank("share")
  sheet.ratio("share", "part", "whole", per: 1)
  expect shown_bounds(sheet, "share") == if digits == 3 { "[0, 0.001]" } else { "1/30000" }
}

test "the limits can be as large as their types allow" {
  limits = Limits { digits: 1 << 56, rounds: Int.max_value(), effort: 1 << 56 }
  expect poll("33%", "100%", :half_up, limits).check() is :consistent(_, _)
  expect poll("33.0%", "100%", :half_up, limits).check() is :contradicted(_)
}

test "an undecided verdict doesn't read as approval" {
  expect "{Verdict.undecided(Map())}"
    == "undecided: no contradiction was found, but that doesn't show there is none"
}

test "a contradiction prints its relations, and then its figures" {
  var sheet = Sheet.new()
  sheet.figure("loss", "5.0", :floor)
  sheet.figure("one", "1", :exact)
  sheet.blank("gain")
  sheet.sum("gain", [], minus: ["loss"])
  sheet.ratio("one", "gain", "loss", per: 1)
  expect "{sheet.check()}" == """
    contradicted: these figures can't all be honest
    gain = 0 - loss and one = gain / loss can't hold for
      loss: 5.0 in [5, 5.1)
      one: 1 (exactly 1)
      gain: blank
    """

  sheet.limit("loss", at_most: "4")
  expect "{sheet.check()}".ends_with("\nno value is within the limits of\n  loss: 5.0")
}

test "a whole that could be either sign isn't given a value from the gap between them" {
  var sheet = Sheet.new()
  sheet.figure("share", "0%", :half_up)
  sheet.figure("part", "10", :exact)
  for name in ["whole", "copy"] { sheet.blank(name) }
  sheet.limit("copy", at_least: "-2500", at_most: "3000")
  sheet.sum("copy", ["whole"])
  sheet.percent("share", "part", "whole")
  expect sheet.check() is :consistent(_, _)
}

test "a figure can appear twice in a relation, and a sum can have no parts" {
  var sheet = Sheet.new()
  for (name, printed) in [("half", "3"), ("both", "7"), ("one", "1.0"), ("nothing", "0")] {
    sheet.figure(name, printed, :half_up)
  }

  sheet.sum("both", ["half", "half"])
  sheet.ratio("one", "both", "both", per: 1)
  sheet.sum("nothing", [])
  expect sheet.check() is not :contradicted(_)
  expect shown_bounds(sheet, "nothing") == "0"
}

test "a total that's listed among its own parts leaves nothing for the others" {
  var sheet = Sheet.new()
  sheet.blank("x")
  sheet.figure("one", "1", :exact)
  sheet.sum("x", ["x", "one"])
  expect sheet.check() is :contradicted(_)
}

test "a blank that's counted twice is half of the total" {
  var sheet = Sheet.new()
  sheet.blank("one way")
  sheet.figure("return", "7", :half_up)
  sheet.sum("return", ["one way", "one way"])
  expect shown_bounds(sheet, "one way") == "[3.25, 3.75)"
  expect sheet.check() is :consistent(_, _)
}

test "a total is 100% of itself, even if it's blank" {
  var sheet = Sheet.new()
  for name in ["total", "share"] { sheet.blank(name) }
  sheet.percent("share", "total", "total")
  expect shown_bounds(sheet, "share") == "100"
  sheet.figure("misprinted", "50%", :half_up)
  sheet.percent("misprinted", "total", "total")
  expect sheet.check() is :contradicted(_)
}

test "a ratio whose quotient is also its whole overlaps itself, and its error isn't passed" {
  var sheet = Sheet.new()
  sheet.blank("side")
  sheet.figure("area", "-9", :half_up)
  sheet.ratio("side", "area", "side", per: 1)
  expect sheet.check() is :undecided(_)
}

test "a long running balance is decided, even if it needs every payment to be near an end" {
  var sheet = Sheet.new()
  sheet.figure("balance 0", "0", :exact)
  for at in 0..1000 {
    sheet.figure("payment {at}", "10", :down)
    next = "balance {at + 1}"
    if at < 999 { sheet.blank(next) } else { sheet.figure(next, "10,000", :down) }
    sheet.sum(next, ["balance {at}", "payment {at}"])
  }

  expect sheet.check() is :consistent(_, _)
}

test "a value that's deflated again and again is decided" {
  var sheet = Sheet.new()
  sheet.figure("value 0", "1000.0", :half_up)
  for at in 0..100 {
    sheet.figure("prices {at}", "102.3", :half_up)
    sheet.blank("value {at + 1}")
    sheet.percent("value {at + 1}", "value {at}", "prices {at}")
  }

  expect sheet.check() is :consistent(_, _)
}
