// Builds sheets from true values that are known, and uses only what a caller can.

import big { Integer }
import random { Rng }
import rounded { Fraction, Relation, Rule, Sheet }

// A figure's name is its position. `printed` is none for a blank.
data Cell { truth: Fraction, rule: Rule, places: Size, printed: Fraction? }
data Report { cells: List<Cell> = [], relations: List<Relation> = [], is_positive: Bool }

fn over(numerator: Int, denominator: Int) -> Fraction {
  Fraction.new(Integer.from_int(numerator), Integer.from_int(denominator))
}

fn divide(a: Fraction, b: Fraction) -> Fraction {
  a.mul(Fraction.new(b.denominator.mul_int(b.sign()), b.numerator.abs()))
}

// Returns what a printer that follows the rule might show. It doesn't use an interval.
fn roundings(value: Fraction, places: Size, rule: Rule) -> List<Fraction> {
  modes: List<Round> = match rule {
    :exact => return [value]
    :nearest => [:half_up, :half_down]
    :half_ceiling => if value.sign() < 0 { [:half_down] } else { [:half_up] }
    :half_floor => if value.sign() < 0 { [:half_up] } else { [:half_down] }
    else => [Round.from_name(rule.name) else panic("the other rules are Rounds")]
  }

  modes.map(mode => value.round(places, mode))
}

fn Report.add(edit self, truth: Fraction, edit rng: Rng) -> Text {
  places = rng.below(3)
  rule = Rule.all[rng.below(Rule.all.size)]
  choices = roundings(truth, places, rule)
  is_blank = rng.below(4) == 0 or (rule == :exact and truth.round(places, :floor) != truth)
  printed: Fraction? = if is_blank { none } else { choices[rng.below(choices.size)] }
  @cells.push(Cell { truth, rule, places, printed })
  "{@cells.size - 1}"
}

fn Report.truth(self, name: Str) -> Fraction { @cells[position(name)].truth }

fn position(name: Str) -> Int { name.to_int() else panic("a name is a position") }

// Eighths are often ties, and small ones often round to 0.
fn Report.add_fresh(edit self, edit rng: Rng) -> Text {
  size = if rng.below(2) == 0 { 12 } else { 400 }
  eighths = if @is_positive { 1 + rng.below(size) } else { rng.below(2 * size) - size }
  @add(over(eighths, 8), edit rng)
}

// Each relation uses one earlier figure. Unless they may overlap, its others are new.
fn honest_report(seed: u64, may_overlap: Bool, is_positive: Bool) -> Report {
  var rng = random.new(seed), report = Report { is_positive }
  _ = report.add_fresh(edit rng)
  for _ in 0..=rng.below(7) {
    earlier = report.cells.size
    var used: List<Text> = ["{rng.below(earlier)}"]
    for _ in 0..=rng.below(3) {
      is_reused = may_overlap and rng.below(3) > 0
      used.push(if is_reused { "{rng.below(earlier)}" } else { report.add_fresh(edit rng) })
    }

    rng.shuffle(edit used)

    if used.size == 2 and report.truth(used[1]).sign() != 0 {
      per = if rng.below(2) == 0 { 1 } else { 100 }
      truth = divide(report.truth(used[0]), report.truth(used[1])).mul(Fraction.of(per))
      quotient = report.add(truth, edit rng)
      report.relations.push(:ratio(quotient, used[0], used[1], per))
    } else {
      minus = used.split_off(if is_positive { used.size } else { rng.below(used.size + 1) })
      total = report.add(difference(used, minus, name => report.truth(name)), edit rng)
      report.relations.push(:sum(total, used, minus))
    }
  }

  rng.shuffle(edit report.relations)
  report
}

fn difference(parts: [Text], minus: [Text], value_of: fn(Str) -> Fraction) -> Fraction {
  var total = Fraction.of(0)
  for name in parts { total = total.add(value_of(name)) }
  for name in minus { total = total.add(value_of(name).neg()) }
  total
}

// Moves one printed figure by a few of its last digit. That may or may not be detectable.
fn Report.with_typo(take self, seed: u64) -> Report {
  var rng = random.new(~seed)
  edit cell = @cells[rng.below(@cells.size)]
  slip = over(rng.below(9) - 4, 10.pow(cell.places))
  cell.printed = (cell.printed else cell.truth.round(cell.places, :floor)).add(slip)
  self
}

fn Report.sheet(self) -> Sheet {
  var sheet = Sheet.new()
  for at, cell in @cells {
    if cell.printed is some(value) {
      units = value.mul(Fraction.of(10.pow(cell.places))).numerator
      sheet.figure("{at}", "{units}e-{cell.places}", cell.rule)
    } else {
      sheet.blank("{at}")
    }

    if @is_positive { sheet.limit("{at}", at_least: "0") }
  }

  for relation in @relations {
    match relation {
      :sum(total, parts, minus) => sheet.sum(total, parts, minus)
      :ratio(quotient, part, whole, per) => sheet.ratio(quotient, part, whole, per)
    }
  }

  sheet
}

// Whether these true values would have given the report.
fn Report.follows_from(self, values: Map<Text, Fraction>) -> Bool {
  for at, cell in @cells {
    value = values["{at}"]
    if @is_positive and value.sign() < 0 { return false }
    if cell.printed is some(printed) and not roundings(value, cell.places, cell.rule).has(printed) {
      return false
    }
  }

  @relations.all(relation => match relation {
    :sum(total, parts, minus) => values[total] == difference(parts, minus, name => values[name])
    :ratio(quotient, part, whole, per) => values[whole].sign() != 0
      and values[quotient] == divide(values[part], values[whole]).mul(Fraction.of(per))
  })
}

test "honest figures pass, and their true values are within the bounds" (
  seed: u64,
  is_positive: Bool,
) {
  report = honest_report(seed, true, is_positive)
  verdict = report.sheet().check()
  for at, cell in report.cells {
    expect verdict.bounds("{at}") is some(bounds) and bounds.has(cell.truth)
  }
}

test "a verdict is backed by what it returns" (seed: u64, is_positive: Bool) {
  report = honest_report(seed, true, is_positive).with_typo(seed)
  match report.sheet().check() {
    :consistent(_, values) => expect report.follows_from(values)
    :undecided(_) => {}
    :contradicted(found) => for contradiction in found {
      // Blank out all that it doesn't name.
      var named = Report { ..report, relations: contradiction.relations }
      for at, edit cell in named.cells {
        if not contradiction.figures.any(figure => figure.name == "{at}") { cell.printed = none }
      }

      expect named.sheet().check() is :contradicted(_)
    }
  }
}

test "relations that don't overlap are decided, and no needless one is blamed" (seed: u64) {
  report = honest_report(seed, false, true).with_typo(seed)
  verdict = report.sheet().check()
  expect verdict is not :undecided(_)
  :contradicted(found) = verdict else return
  for contradiction in found {
    for left_out in 0..contradiction.relations.size {
      var fewer = Report { ..report, relations: contradiction.relations }
      _ = fewer.relations.remove(left_out)
      expect fewer.sheet().check() is :consistent(_, _)
    }
  }
}

test "if relations don't overlap, a figure can reach each end of its bounds" (seed: u64, pick: u8) {
  report = honest_report(seed, false, true)
  name = "{Int(pick) % report.cells.size}"
  bounds = report.sheet().check().bounds(name) else panic("the figures are honest")
  for (known, inward) in [(bounds.low, 1), (bounds.high, -1)] {
    end = known else continue
    value = if end.is_included { end.value } else { end.value.add(over(inward, 10.pow(15))) }
    var sheet = report.sheet()
    sheet.figure("top", "{value.numerator}", :exact)
    sheet.figure("bottom", "{value.denominator}", :exact)
    sheet.ratio(name, "top", "bottom", per: 1)
    expect sheet.check() is :consistent(_, _)
  }
}

test "without overlap, only a whole of unknown sign can leave a sheet undecided" (seed: u64) {
  report = honest_report(seed, false, false).with_typo(seed)
  verdict = report.sheet().check()
  expect verdict is not :undecided(_) or report.relations.any(relation => {
    :ratio(_, _, whole, _) = relation else return false
    bounds = verdict.bounds(whole) else return false
    (bounds.low?.value.sign() else -1) < 0 and (bounds.high?.value.sign() else 1) > 0
  })
}
