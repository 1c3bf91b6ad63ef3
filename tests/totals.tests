// Totals of counts, which need no mark.

import decimal
import random
import rounded { Limits, Rule, Sheet }
import /test/sheets { answer, with_counts }

fn blanks(names: [Text]) -> Sheet {
  var sheet = Sheet.new()
  for name in names { sheet.blank(name) }
  sheet
}

// t is a blank that's this share of 37, and the total of some blank counts.
fn share_of_37(share: Str, parts: [Text], minus: [Text] = []) -> Sheet {
  var sheet = with_counts(blanks(["t"] + parts + minus), parts + minus)
  sheet.sum("t", parts, minus)
  sheet.with_share_of_37(share)
}

fn Sheet.with_share_of_37(take self, share: Str) -> Sheet {
  @figure("n", "37", :exact)
  @figure("share", share, :half_up)
  @percent("share", "t", "n")
  self
}

test "two counts that are 40.5% of 37 add up to 15" {
  expect answer(share_of_37("40.5%", ["a", "b"]), ["t", "a"]) == "15 [0, 15]"
}

test "a contradiction shows a total as a count, even without its sum" {
  verdict = share_of_37("41.5%", ["a", "b"]).check()
  expect "{verdict}" == """
    contradicted: these figures can't all be honest
    share = 100 * t / n can't hold for
      t (a count): blank
      n: 37 (exactly 37)
      share: 41.5% in [41.45, 41.55)
    """
}

// t is 1,200, to the nearest 100, and a and b are blanks.
fn about_1200() -> Sheet {
  var sheet = blanks(["a", "b"])
  sheet.figure("t", "1,200", :half_up, :step("100"))
  sheet
}

test "a printed total is a count, whether the marks come before or after its sum" {
  marks: List<Text> = ["a", "b"]
  early = each(0..=2)
  var sheet = with_counts(about_1200(), marks[..early])
  sheet.sum("t", ["a", "b"])
  expect answer(with_counts(sheet, marks[early..]), ["t", "a"]) == "[1150, 1249] [0, 1249]"
}

test "a total isn't a count if one of its parts isn't" {
  var sheet = with_counts(about_1200(), ["a"])
  sheet.limit("b", at_least: "0")
  sheet.sum("t", ["a", "b"])
  expect answer(sheet, ["t", "a", "b"]) == "[1150, 1250) [0, 1249] [0, 1250)"
}

test "one sum of counts is enough" {
  var sheet = with_counts(about_1200(), ["a", "b"])
  sheet.figure("u", "0.5", :exact)
  sheet.blank("v")
  sheet.sum("t", ["a", "b"])
  sheet.sum("t", ["u", "v"])
  expect answer(sheet, ["t", "v"]) == "[1150, 1249] [1149.5, 1248.5]"
}

test "a total of such totals is a count" {
  var sheet = blanks(["x", "y", "a", "b", "c", "d"])
  sheet.figure("g", "20", :half_up, :step("10"))
  sheet.sum("g", ["x", "y"])
  sheet.sum("x", ["a", "b"])
  sheet.sum("y", ["c", "d"])
  expect answer(with_counts(sheet, ["a", "b", "c", "d"]), ["g", "x", "y", "a"])
    == "[15, 24] [0, 24] [0, 24] [0, 24]"
}

test "a total with no whole value is a contradiction with no relations" {
  var sheet = with_counts(blanks(["a", "b"]), ["a", "b"])
  sheet.figure("t", "7.5", :half_up)
  sheet.sum("t", ["a", "b"])
  :contradicted([found]) = sheet.check() else panic("there's one error")
  expect found.relations.is_empty()
  expect found.figures is [figure] and figure.name == "t" and figure.is_count
  expect "{found}" == "no value is within the limits of\n  t (a count): 7.5 in [7.45, 7.55)"
}

// Returns t's bounds, given one sum of it and the blank counts a and b. Each letter is a name.
fn bounds_by_sum(printed: Str, total: Str, parts: Str, minus: Str) -> Text {
  var sheet = with_counts(blanks(["a", "b"]), ["a", "b"])
  sheet.figure("t", printed, :half_up, :step("10"))
  sheet.sum(total, parts.chars.map(name => "{name}"), minus.chars.map(name => "{name}"))
  answer(sheet, ["t"])
}

test bounds_by_sum {
  "20", "t", "a", ""    => "[15, 24]"
  "20", "t", "aa", "a"  => "[15, 24]"
  "20", "t", "ab", "b"  => "[15, 24]"
  "20", "t", "at", "t"  => "[15, 24]"
  "20", "t", "tt", "a"  => "[15, 24]"
  "20", "t", "a", "b"   => "[15, 24]"
  // A part is never made a count.
  "20", "a", "bt", ""   => "[15, 25)"
  // These totals may honestly be negative, or fractions.
  "-20", "t", "a", "b"  => "[-24, -15]"
  "0", "t", "a", "b"    => "[-4, 4]"
  "0", "t", "aa", "bbt" => "[-4, 4]"
  "0", "t", "", "a"     => "[-4, 0]"
  "0", "t", "tta", ""   => "[-4, 0]"
  "20", "t", "ta", ""   => "[15, 25)"
  "20", "t", "a", "t"   => "[15, 24.5]"
  "20", "t", "t", ""    => "[15, 25)"
}

test "a quotient isn't made a count, nor the total of a sum that names no other figure" {
  var sheet = with_counts(blanks(["a", "b"]), ["a", "b"])
  sheet.figure("t", "7.5", :exact)
  sheet.ratio("t", "a", "b", per: 1)
  expect sheet.check() is :consistent(_, _)

  sheet.sum("t", each<List<Text>>([], ["t", "t"]))
  :contradicted([found]) = sheet.check() else panic("there's one error")
  expect found.relations.size == 1 and found.figures is [figure] and not figure.is_count
}

test "totals that rest only on each other aren't counts" {
  var sheet = with_counts(about_1200(), ["a"])
  sheet.sum("t", ["a", "b"])
  sheet.sum("b", ["a", "t"])
  expect answer(sheet, ["t"]) == "[1150, 1250)"
}

test "a difference of counts may be negative, and so may a total that includes it" {
  var sheet = blanks(["t", "g", "c"])
  sheet.figure("a", "3", :half_up)
  sheet.figure("b", "5", :half_up)
  sheet.sum("t", ["a"], minus: ["b"])
  sheet.sum("g", ["t", "c"])
  expect answer(with_counts(sheet, ["a", "b", "c"]), ["t", "g"]) == "-2 [-2, inf)"
}

test "a difference of counts that's 40.5% of 37 is 15, whatever its sign" {
  sign = each("", "-")
  expect answer(share_of_37("{sign}40.5%", ["a"], minus: ["b"]), ["t"]) == "{sign}15"
}

test "no difference of counts is 41.5% of 37, and the contradiction shows why it's whole" {
  verdict = share_of_37(each("41.5%", "-41.5%"), ["a"], minus: ["b"]).check()
  :contradicted([found]) = verdict else panic("there's one error")
  expect found.relations == [:sum("t", ["a"], ["b"]), :ratio("share", "t", "n", 100)]
  expect found.figures.filter(figure => figure.is_count).map(figure => figure.name) == ["a", "b"]
}

test "a net fall of 40.5% bounds an unstated sample" {
  var sheet = with_counts(blanks(["t", "a", "b", "n"]), ["a", "b", "n"])
  sheet.limit("n", at_most: "200")
  sheet.sum("t", ["a"], minus: ["b"])
  sheet.figure("share", "-40.5%", :half_up)
  sheet.percent("share", "t", "n")
  expect answer(sheet, ["n", "t"]) == "[37, 200] [-81, -15]"
}

test "counts in overlapping sums are searched through a ratio whose whole is their difference" {
  var sheet = with_counts(blanks(["t", "a", "b"]), ["a", "b"])
  for (name, most) in [("a", "34"), ("b", "244")] { sheet.limit(name, at_most: most) }
  sheet.limit("t", at_least: "-205")
  sheet.blank("same")
  for total in ["t", "same"] { sheet.sum(total, ["a"], minus: ["b"]) }
  sheet.figure("share", "-113.9%", :half_up)
  sheet.percent("share", "b", "t")
  expect answer(sheet, ["a"]) == "[5, 28]"
}

test "a total that includes a difference of counts is whole" {
  var sheet = with_counts(blanks(["t", "a", "b", "c"]), ["a", "b", "c"])
  sheet.figure("u", "-1,200", :half_up, :step("100"))
  sheet.sum("u", ["t", "c"])
  sheet.sum("t", ["a"], minus: ["b"])
  expect answer(sheet, ["u", "t"]) == "[-1249, -1150] (-inf, -1150]"
}

// t is a blank that's this share of 37, and 5 more than the blank count a.
fn five_more(share: Str, rule_for_five: Rule) -> Sheet {
  var sheet = with_counts(blanks(["t", "a"]), ["a"])
  sheet.figure("five", "5", rule_for_five)
  sheet.sum("t", ["a", "five"])
  sheet.with_share_of_37(share)
}

test "a total of a count and an exact 5 is whole, but isn't shown as a count" {
  expect answer(five_more("40.5%", :exact), ["t", "a"]) == "15 10"
  :contradicted([found]) = five_more("41.5%", :exact).check() else panic("there's one error")
  expect found.figures.map(figure => figure.name) == ["t", "a", "five", "n", "share"]
  expect found.relations == [:sum("t", ["a", "five"], []), :ratio("share", "t", "n", 100)]
  expect found.figures.filter(figure => figure.is_count).map(figure => figure.name) == ["a"]
}

test "a total of a count and a rounded 5 needn't be whole" {
  expect answer(five_more("41.5%", :half_up), ["t", "a"]) == "[15.3365, 15.3735) 10"
}

test "a total that its sum doubles may be whole, but isn't a count" {
  var sheet = with_counts(blanks(["t", "a"]), ["a"])
  sheet.sum("t", ["a", "a"], minus: ["t"])
  :contradicted([found]) = sheet.with_share_of_37("41.5%").check() else panic("there's one error")
  expect found.figures.filter(figure => figure.is_count).map(figure => figure.name) == ["a"]
}

test "a difference is a count if its limit allows no negative whole number" {
  var sheet = with_counts(blanks(["t", "a", "b"]), ["a", "b"])
  sheet.sum("t", ["a"], minus: ["b"])
  sheet.limit("t", at_most: "2.5")
  sheet.limit("t", at_least: "-1")
  expect answer(sheet, ["t"]) == "[-1, 2]"
  sheet.limit("t", at_least: "-0.9")
  expect answer(sheet, ["t"]) == "[0, 2]"
}

test "a difference is a count if the sums keep it from being negative, and that carries upward" {
  var sheet = about_1200()
  for name in ["net", "other"] { sheet.blank(name) }
  sheet.figure("returns", "300", :half_up, :step("100"))
  sheet.figure("g", "2,000", :half_up, :step("1000"))
  sheet.sum("g", ["net", "other"])
  sheet.sum("net", ["t"], minus: ["returns"])
  sheet.sum("t", ["a", "b"])
  expect answer(with_counts(sheet, ["a", "b", "returns", "other"]), ["net", "g"])
    == "[801, 999] [1500, 2499]"
}

test "a wrong sum doesn't get a negative difference shown as a count" {
  var sheet = blanks(["t"])
  for (name, printed) in [("a", "3"), ("b", "5"), ("u", "1.5")] {
    sheet.figure(name, printed, :exact)
  }

  sheet.sum("t", ["a"], minus: ["b"])
  sheet.sum("t", ["u", "u"])
  :contradicted([found]) = with_counts(sheet, ["a", "b"]).check() else panic("there's one error")
  expect found.relations.size == 2 and not found.figures[0].is_count
}

fn growth_to(this: Str) -> Sheet {
  var sheet = blanks(["change"])
  for (name, printed) in [("last", "1,000"), ("this", this), ("growth", "-5.0%")] {
    sheet.figure(name, printed, :half_up)
  }

  sheet.sum("change", ["this"], minus: ["last"])
  sheet.percent("growth", "change", "last")
  with_counts(sheet, ["last", "this"])
}

test "a typo that makes a fall look like a count is named" {
  expect answer(growth_to("950"), ["change"]) == "-50"
  :contradicted([found]) = growth_to("1,950").check() else panic("there's one error")
  expect found.figures.map(figure => figure.name) == ["change", "last", "this", "growth"]
  expect found.relations.size == 2
}

fn population(deaths: Str) -> Sheet {
  var sheet = blanks(["natural", "change"])
  for (name, printed) in [("births", "120"), ("deaths", deaths), ("arrivals", "10")] {
    sheet.figure(name, printed, :half_up)
    sheet.count(name)
  }

  sheet.sum("natural", ["births"], minus: ["deaths"])
  sheet.sum("change", ["natural", "arrivals"])
  sheet.figure("people", "1,000", :exact)
  sheet.figure("growth", "-2.0%", :half_up)
  sheet.percent("growth", "change", "people")
  sheet
}

test "such a typo is named through a total of totals" {
  expect answer(population("150"), ["natural", "change"]) == "-30 -20"
  :contradicted([found]) = population("50").check() else panic("there's one error")
  names = found.figures.map(figure => figure.name)
  expect names.has("births") and names.has("deaths") and found.relations.size == 3
}

test "an error that only shows by searching a difference is named with the grounds for it" {
  // No count is 50.001% of a whole that's under 1,000, but a and b could be searched forever.
  var sheet = Sheet.new(Limits { effort: 1 })
  for name in ["x", "y", "a", "b", "k", "other"] { sheet.blank(name) }
  sheet.limit("x", at_most: "1000")
  sheet.figure("least", "1", :half_up)
  sheet.figure("share", "50.001%", :half_up)
  sheet.sum("other", ["a", "y"])
  sheet.sum("x", ["a"], minus: ["b"])
  sheet.sum("least", ["x"], minus: ["y"])
  sheet.percent("share", "k", "x")
  :contradicted([found]) =
    with_counts(sheet, ["y", "a", "b", "k"]).check() else panic("there's one error")
  expect found.figures.map(figure => figure.name) == ["x", "y", "a", "b", "k", "least", "share"]
}

test "a typo that flips many totals is one contradiction" {
  var sheet = growth_to("1,950")
  for name in ["a", "b", "c"] {
    sheet.figure(name, "-50", :half_up)
    sheet.sum(name, ["change"])
  }

  :contradicted([found]) = sheet.check() else panic("there's one error")
  expect found.figures.any(figure => figure.name == "this") and found.relations.size == 2
}

// If the ratio made t a count, ruling out t = 7 would take all of the effort.
test "a ratio of a difference hides nothing that other sums show" {
  var sheet = with_counts(blanks(["t", "x", "y", "a", "b", "c"]), ["x", "y", "a", "b", "c"])
  for name in ["x", "y"] { sheet.limit(name, at_most: "1,000,000,000") }
  sheet.limit("t", at_most: "7")
  sheet.sum("t", ["x", "x"], minus: ["y", "y"])
  sheet.figure("n", "37", :exact)
  sheet.sum("n", [("a", 5), ("b", 7), ("c", 7)].flat_map(((name, n)) => List.filled(n, "{name}")))
  expect answer(sheet, ["a", "b"]) == "6 [0, 1]"

  sheet.figure("share", "10%", :half_up, :step("10"))
  sheet.percent("share", "t", "n")
  expect answer(sheet, ["a", "b"]) == "6 [0, 1]"
}

// Figures 0 to 2 are digits, and each later one adds up some of those before it.
fn values_from(digits: Int, sums: [List<Int>]) -> List<Int> {
  var values: List<Int> = [digits / 100, digits / 10 % 10, digits % 10]
  for parts in sums { values.push(parts.sum(part => values[part])) }
  values
}

test "totals with far more values than their parts have combinations get exact bounds" {
  var rng = random.new(u64(each(0..4)))
  sums = List.filled_by(20, at => List.filled_by(15, _ => rng.below(3 + at)))
  names = List.filled_by(23, at => "{at}")
  most = values_from(345, sums)[22]
  var sheet = with_counts(blanks(names), names[..3])
  for name in names[..3] { sheet.limit(name, at_most: "9") }
  for at, parts in sums { sheet.sum(names[3 + at], parts.map(part => names[part])) }
  sheet.limit("22", "{most - most / 10}", "{most}")

  solutions = List
    .filled_by(1000, digits => values_from(digits, sums))
    .filter(values => most - most / 10 <= values[22] <= most)
  bounds = List.filled_by(23, at => {
    values = solutions.map(solution => solution[at]).sorted()
    "[{values[0]}, {values[values.size - 1]}]"
  })

  expect answer(sheet, names) == bounds.join(" ")
}

// Printed counts, of which figure 0 is mistyped, and blank totals and differences that are built up
// from them. The last has a printed share of 1,000.
fn mistyped_flows(seed: u64) -> Sheet {
  var rng = random.new(seed), sheet = Sheet.new()
  var truths = List.filled_by(4, _ => rng.below(100))
  for at, truth in truths {
    sheet.figure("{at}", "{if at == 0 { rng.below(300) } else { truth }}", :half_up)
    sheet.count("{at}")
  }

  for _ in 0..=rng.below(4) {
    var parts = List.filled_by(2 + rng.below(2), _ => rng.below(truths.size))
    minus = parts.split_off(1 + rng.below(2))
    sheet.blank("{truths.size}")
    sheet.sum("{truths.size}", parts.map(at => "{at}"), minus.map(at => "{at}"))
    truths.push(parts.sum(at => truths[at]) - minus.sum(at => truths[at]))
  }

  sheet.figure("n", "1,000", :exact)
  sheet.figure("share", decimal.text(truths[truths.size - 1], 1), :half_up)
  sheet.percent("share", "{truths.size - 1}", "n")
  sheet
}

test "a contradiction names the typo, and the sums that bring it in" (seed: u64) {
  :contradicted(found) = mistyped_flows(seed).check() else return
  for contradiction in found {
    expect contradiction.figures[0].name == "0"
    var reached = Set.of([contradiction.figures[0].name])
    for _ in contradiction.relations {
      for relation in contradiction.relations {
        names: List<Text> = match relation {
          :sum(total, parts, minus) => [total] + parts + minus
          :ratio(quotient, part, whole, _) => [quotient, part, whole]
        }

        if names.any(name => reached.has(name)) { reached.extend(names) }
      }
    }

    expect reached.has("share")
  }
}
