// Builds sheets from true values that are known, and uses only what a caller can.

import random { Rng }
import rounded { Fraction, Limits, Precision, Relation, Rule, Sheet }
import ../helpers { over }

type Grain = places(Size) | step(Fraction) | significant(Int)

// A figure's name is its position. `printed` is none for a blank.
data Cell {
  truth: Fraction,
  rule: Rule,
  grain: Grain,
  printed: Fraction? = none,
  at_least: Fraction? = none,
  at_most: Fraction? = none,
  is_count: Bool = false,
}

// Some published figures, with the true values behind them. A true value that no relation gives is
// some whole number over `bottom`.
data Paper {
  cells: List<Cell> = [],
  relations: List<Relation> = [],
  is_positive: Bool,
  bottom: Int = 8,
}

fn divide(a: Fraction, b: Fraction) -> Fraction {
  a.mul(Fraction.new(b.denominator.mul_int(b.sign()), b.numerator.abs()))
}

// Returns the step that a printer rounds this value to.
fn Grain.step_for(self, value: Fraction) -> Fraction {
  match self {
    :places(places) => over(1, 10.pow(places))
    :step(step) => step
    :significant(digits) => {
      size = value.mul(Fraction.of(value.sign()))
      var first_place = Fraction.of(1)
      while size.compare(first_place) > 0 { first_place = first_place.mul(Fraction.of(10)) }
      while size.sign() > 0 and size.compare(first_place) < 0 {
        first_place = first_place.mul(over(1, 10))
      }

      first_place.mul(over(1, 10.pow(digits - 1)))
    }
  }
}

fn Grain.round(self, value: Fraction, mode: Round) -> Fraction {
  step = @step_for(value)
  divide(value, step).round(0, mode).mul(step)
}

// Returns what a printer that follows the rule might show. It doesn't use an interval.
fn roundings(value: Fraction, grain: Grain, rule: Rule) -> List<Fraction> {
  modes: List<Round> = match rule {
    :exact => return if grain.round(value, :floor) == value { [value] } else { [] }
    :nearest => [:half_up, :half_down]
    :half_ceiling => if value.sign() < 0 { [:half_down] } else { [:half_up] }
    :half_floor => if value.sign() < 0 { [:half_up] } else { [:half_down] }
    else => [Round.from_name(rule.name) else panic("the other rules are Rounds")]
  }

  modes.map(mode => grain.round(value, mode))
}

fn some_grain(edit rng: Rng) -> Grain {
  match rng.below(4) {
    0 => :step(over([5, 25, 30, 50, 200, 1000][rng.below(6)], 100))
    1 => :significant(1 + rng.below(3))
    else => :places(rng.below(3))
  }
}

// At three places an eighth is its own limit, so the true value is often right at the end.
fn some_limit(truth: Fraction, outward: Round, edit rng: Rng) -> Fraction? {
  if rng.below(4) == 0 { truth.round(3 * rng.below(2), outward) } else { none }
}

fn Paper.add(edit self, truth: Fraction, edit rng: Rng) -> Text {
  var cell = Cell {
    truth,
    rule: Rule.all[rng.below(Rule.all.size)],
    grain: some_grain(edit rng),
    at_least: some_limit(truth, :floor, edit rng),
    at_most: some_limit(truth, :ceiling, edit rng),
  }

  choices = roundings(truth, cell.grain, cell.rule)
  if rng.below(4) > 0 and not choices.is_empty() { cell.printed = choices[rng.below(choices.size)] }
  @cells.push(cell)
  "{@cells.size - 1}"
}

fn Paper.truth(self, name: Str) -> Fraction { @cells[position(name)].truth }

fn position(name: Str) -> Int { name.to_int() else panic("a name is a position") }

// Eighths are often ties, and small ones often round to 0.
fn Paper.add_fresh(edit self, edit rng: Rng) -> Text {
  size = if rng.below(2) == 0 { 12 } else { 400 }
  top = if @is_positive { 1 + rng.below(size) } else { rng.below(2 * size) - size }
  @add(over(top, @bottom), edit rng)
}

// Each relation uses one earlier figure. Unless they may overlap, its others are new. It may name
// any of them more than once.
fn honest_paper(seed: u64, may_overlap: Bool, is_positive: Bool, bottom: Int = 8) -> Paper {
  var rng = random.new(seed), paper = Paper { is_positive, bottom }
  _ = paper.add_fresh(edit rng)
  for _ in 0..=rng.below(7) {
    earlier = paper.cells.size
    var used: List<Text> = ["{rng.below(earlier)}"]
    for _ in 0..=rng.below(3) {
      name = if rng.below(6) == 0 {
        used[rng.below(used.size)]
      } else if may_overlap and rng.below(3) > 0 {
        "{rng.below(earlier)}"
      } else {
        paper.add_fresh(edit rng)
      }

      used.push(name)
    }

    rng.shuffle(edit used)

    if used.size == 2 and paper.truth(used[1]).sign() != 0 {
      per = if rng.below(2) == 0 { 1 } else { 100 }
      truth = divide(paper.truth(used[0]), paper.truth(used[1])).mul(Fraction.of(per))
      quotient = paper.add(truth, edit rng)
      paper.relations.push(:ratio(quotient, used[0], used[1], per))
    } else {
      minus = used.split_off(if is_positive { used.size } else { rng.below(used.size + 1) })
      total = paper.add(difference(used, minus, name => paper.truth(name)), edit rng)
      if rng.below(6) == 0 {
        // This says the same, with one figure on both sides.
        both = (used + minus + [total])[rng.below(used.size + minus.size + 1)]
        paper.relations.push(:sum(both, used + [both], minus + [total]))
      } else {
        paper.relations.push(:sum(total, used, minus))
      }
    }
  }

  rng.shuffle(edit paper.relations)
  paper
}

fn difference(parts: [Text], minus: [Text], value_of: fn(Str) -> Fraction) -> Fraction {
  var total = Fraction.of(0)
  for name in parts { total = total.add(value_of(name)) }
  for name in minus { total = total.add(value_of(name).neg()) }
  total
}

// Moves one printed figure by a few of its steps. That may or may not be detectable.
fn Paper.with_typo(take self, seed: u64) -> Paper {
  var rng = random.new(~seed)
  edit cell = @cells[rng.below(@cells.size)]
  right = cell.printed else cell.truth
  slip = cell.grain.step_for(right).mul(Fraction.of(rng.below(9) - 4))
  cell.printed = cell.grain.round(right.add(slip), :floor)
  self
}

fn is_whole(value: Fraction) -> Bool { value.round(0, :floor) == value }

fn is_count(value: Fraction) -> Bool { value.sign() >= 0 and is_whole(value) }

// Marks most of the figures that really are counts, of a paper that has many.
fn paper_with_counts(seed: u64, is_positive: Bool) -> Paper {
  var paper = honest_paper(seed, true, is_positive, bottom: 1), rng = random.new(seed +% 1)
  for edit cell in paper.cells { cell.is_count = is_count(cell.truth) and rng.below(4) > 0 }
  paper
}

// Only its trailing zeros say how many places a figure was rounded to.
fn Cell.text(self) -> Text? {
  plain = "{try @printed}"
  :places(places) = @grain else return plain
  (whole, fraction) = plain.cut('.')
  if places == 0 { whole } else { "{whole}.{(fraction else "").pad_end(places, '0')}" }
}

fn Cell.precision(self) -> Precision {
  match @grain {
    :places(_) => :last_digit
    :step(step) => :step("{step}")
    :significant(digits) => :significant(digits)
  }
}

// The most digits in any number that the paper states.
fn Paper.longest(self) -> Size {
  var longest = 0
  for cell in @cells {
    var texts = [cell.at_least, cell.at_most].filter_map(end => "{try end}")
    texts.push(cell.text() else "0")
    match cell.grain {
      :places(_) => {}
      :step(step) => texts.push("{step}")
      :significant(digits) => longest = max(longest, digits)
    }

    for text in texts {
      longest = max(longest, text.bytes.count(byte => byte.is_digit()))
    }
  }

  longest
}

// Limits that are so tight that a small sheet reaches them.
data Allowance { spare_digits: Few, spare_rounds: Few, effort: Few }
type Few = Int where 0 <= it <= 2

fn Paper.limits(self, allowance: Allowance) -> Limits {
  Allowance { spare_digits, spare_rounds, effort } = allowance
  Limits { digits: @longest() + spare_digits, rounds: 1 + spare_rounds, effort }
}

fn Paper.sheet(self, limits: Limits = Limits {}) -> Sheet {
  var sheet = Sheet.new(limits)
  for at, cell in @cells {
    if cell.text() is some(text) {
      sheet.figure("{at}", text, cell.rule, cell.precision())
    } else {
      sheet.blank("{at}")
    }

    (at_least, at_most) = (cell.at_least.map(end => "{end}"), cell.at_most.map(end => "{end}"))
    sheet.limit("{at}", at_least, at_most)
    if cell.is_count { sheet.count("{at}") }
    if @is_positive { sheet.limit("{at}", at_least: "0") }
  }

  for relation in @relations {
    match relation {
      :sum(total, parts, minus) => sheet.sum(total, parts, minus)
      :ratio(quotient, part, whole, per) => sheet.ratio(quotient, part, whole, per)
    }
  }

  sheet
}

// Whether these true values would have given the paper.
fn Paper.follows_from(self, values: Map<Text, Fraction>) -> Bool {
  for at, cell in @cells {
    value = values["{at}"]
    if @is_positive and value.sign() < 0 { return false }
    if cell.is_count and not is_count(value) { return false }
    if cell.at_least is some(end) and value.compare(end) < 0 { return false }
    if cell.at_most is some(end) and value.compare(end) > 0 { return false }
    if cell.printed is some(printed) and not roundings(value, cell.grain, cell.rule).has(printed) {
      return false
    }
  }

  @relations.all(relation => match relation {
    :sum(total, parts, minus) => values[total] == difference(parts, minus, name => values[name])
    :ratio(quotient, part, whole, per) => values[whole].sign() != 0
      and values[quotient] == divide(values[part], values[whole]).mul(Fraction.of(per))
  })
}

test "honest figures pass, and their true values are within the bounds" (
  seed: u64,
  is_positive: Bool,
  allowance: Allowance,
) {
  paper = each(honest_paper(seed, true, is_positive), paper_with_counts(seed, is_positive))
  verdict = paper.sheet(each(Limits {}, paper.limits(allowance))).check()
  for at, cell in paper.cells {
    expect verdict.bounds("{at}") is some(bounds) and bounds.has(cell.truth)
  }
}

test "a verdict is backed by what it returns" (seed: u64, is_positive: Bool, allowance: Allowance) {
  paper = each(honest_paper(seed, true, is_positive), paper_with_counts(seed, is_positive))
    .with_typo(seed)
  match paper.sheet(each(Limits {}, paper.limits(allowance))).check() {
    :consistent(_, values) => expect paper.follows_from(values)
    :undecided(_) => {}
    :contradicted(found) => for contradiction in found {
      // Blank out all that it doesn't name, and mark the totals that it shows as counts.
      var named = Paper { ..paper, relations: contradiction.relations }
      for at, edit cell in named.cells {
        if contradiction.figures.first_where(figure => figure.name == "{at}") is some(figure) {
          cell.is_count = figure.is_count
        } else {
          cell = Cell { truth: cell.truth, rule: cell.rule, grain: cell.grain }
        }
      }

      expect named.sheet().check() is :contradicted(_)
    }
  }
}

test "marks hide nothing, and a count's bounds have whole ends" (
  seed: u64,
  is_positive: Bool,
  allowance: Allowance,
) {
  marked = paper_with_counts(seed, is_positive).with_typo(seed)
  unmarked = Paper { ..marked, cells: marked.cells.map(cell => Cell { ..cell, is_count: false }) }
  limits = each(Limits {}, marked.limits(allowance))
  (verdict, without) = (marked.sheet(limits).check(), unmarked.sheet(limits).check())
  if verdict is :contradicted(_) { return }
  for at, cell in marked.cells {
    narrow = verdict.bounds("{at}") else panic("each figure has bounds")
    expect without.bounds("{at}") is some(wide) and wide.meet(narrow) == narrow
    if not cell.is_count { continue }
    expect narrow.low is some(end) and end.is_included and is_count(end.value)
    if narrow.high is some(end) { expect end.is_included and is_count(end.value) }
  }
}

// Returns the totals of sums whose other figures are counts, exact whole numbers or such totals.
fn Paper.whole_totals(self) -> Set<Text> {
  var totals = Set<Text>()
  for _ in @relations {
    for relation in @relations {
      :sum(total, parts, minus) = relation else continue
      times = (minus + [total]).count(name => name == total) - parts.count(name => name == total)
      others = (parts + minus).filter(name => name != total)
      is_kept_whole = times != 0 and not others.is_empty() and others.all(other => {
        cell = @cells[position(other)]
        is_exact = cell.rule == :exact and cell.printed is some(value) and is_whole(value)
        added = parts.count(name => name == other) - minus.count(name => name == other)
        (cell.is_count or is_exact or totals.has(other)) and added % times == 0
      })

      if is_kept_whole { totals.add(total) }
    }
  }

  totals
}

test "a total of whole figures has whole, included ends, if it has ends" (
  seed: u64,
  allowance: Allowance,
) {
  // Printed counts would give their totals whole ends just by narrowing.
  var paper = paper_with_counts(seed, false)
  totals = paper.whole_totals()
  for at, edit cell in paper.cells {
    if cell.is_count and not totals.has("{at}") { cell.printed = none }
  }

  verdict = paper.sheet(each(Limits {}, paper.limits(allowance))).check()
  for name in totals {
    bounds = verdict.bounds(name) else panic("the figures are honest")
    for known in [bounds.low, bounds.high] {
      if known is some(end) { expect end.is_included and is_whole(end.value) }
    }
  }
}

test "relations that don't overlap are decided, and no needless one is blamed" (seed: u64) {
  paper = honest_paper(seed, false, true).with_typo(seed)
  verdict = paper.sheet().check()
  expect verdict is not :undecided(_)
  :contradicted(found) = verdict else return
  for contradiction in found {
    for left_out in 0..contradiction.relations.size {
      var fewer = Paper { ..paper, relations: contradiction.relations }
      _ = fewer.relations.remove(left_out)
      expect fewer.sheet().check() is :consistent(_, _)
    }
  }
}

test "relations that don't overlap need only one round, and no effort" (seed: u64) {
  paper = honest_paper(seed, false, true).with_typo(seed)
  (usual, frugal) = (paper.sheet().check(), paper.sheet(Limits { rounds: 1, effort: 0 }).check())
  expect if usual is :contradicted(_) { frugal is :contradicted(_) } else { frugal == usual }
}

test "if relations don't overlap, a figure can reach each end of its bounds" (seed: u64, pick: u8) {
  paper = honest_paper(seed, false, true)
  name = "{Int(pick) % paper.cells.size}"
  bounds = paper.sheet().check().bounds(name) else panic("the figures are honest")
  for (known, inward) in [(bounds.low, 1), (bounds.high, -1)] {
    end = known else continue
    value = if end.is_included { end.value } else { end.value.add(over(inward, 10.pow(15))) }
    var sheet = paper.sheet()
    sheet.figure("top", "{value.numerator}", :exact)
    sheet.figure("bottom", "{value.denominator}", :exact)
    sheet.ratio(name, "top", "bottom", per: 1)
    expect sheet.check() is :consistent(_, _)
  }
}

test "without overlap, only a whole of unknown sign can leave a sheet undecided" (seed: u64) {
  paper = honest_paper(seed, false, false).with_typo(seed)
  verdict = paper.sheet().check()
  expect verdict is not :undecided(_) or paper.relations.any(relation => {
    :ratio(_, _, whole, _) = relation else return false
    bounds = verdict.bounds(whole) else return false
    (bounds.low?.value.sign() else -1) < 0 and (bounds.high?.value.sign() else 1) > 0
  })
}

test "relations that can't be decided don't cost other figures their bounds" (
  seed: u64,
  is_positive: Bool,
) {
  paper = honest_paper(seed, true, is_positive)
  var sheet = paper.sheet()
  before = sheet.check()

  // Their quotient is both 3 and 4, which narrowing can't see.
  for name in ["x", "y"] { sheet.blank(name) }
  for quotient in ["3", "4"] {
    sheet.figure("quotient {quotient}", quotient, :exact)
    sheet.ratio("quotient {quotient}", "x", "y", per: 1)
  }

  after = sheet.check()
  expect after is :undecided(_)
  for at in 0..paper.cells.size { expect after.bounds("{at}") == before.bounds("{at}") }
}

test "overlapping relations give bounds as narrow as any one of them does" (
  seed: u64,
  is_positive: Bool,
) {
  paper = honest_paper(seed, true, is_positive)
  together = paper.sheet().check()
  for relation in paper.relations {
    alone = Paper { ..paper, relations: [relation] }.sheet().check()
    for at in 0..paper.cells.size {
      narrow = together.bounds("{at}") else panic("the figures are honest")
      expect alone.bounds("{at}") is some(wide) and wide.meet(narrow) == narrow
    }
  }
}

// How a level of a chain comes from the one before, and the printed figure that links them.
type Link = added | subtracted | multiplied | divided | divided_into

// The levels' differences and quotients all have three places, so a rule such as `:down` leaves
// every link right at the end of its range.
const levels: List<Int> = [1, 2, 4, 5, 8, 10, 20, 25]

fn Paper.add_level(edit self, is_printed: Bool, rule: Rule, edit rng: Rng) -> Text {
  truth = Fraction.of(levels[rng.below(levels.size)])
  @cells.push(Cell {
    truth,
    rule,
    grain: :places(3),
    printed: if is_printed { truth } else { none },
  })

  "{@cells.size - 1}"
}

fn Paper.link(edit self, from: Text, to: Text, link: Link, rule: Rule) {
  (name, before, after) = ("{@cells.size}", @truth(from), @truth(to))
  (truth, relation): (Fraction, Relation) = match link {
    :added => (after.add(before.neg()), :sum(to, [from, name], []))
    :subtracted => (before.add(after.neg()), :sum(to, [from], [name]))
    :multiplied => (divide(after, before), :ratio(name, to, from, 1))
    :divided => (divide(before, after), :ratio(to, from, name, 1))
    :divided_into => (before.mul(after), :ratio(to, name, from, 1))
  }

  @cells.push(Cell { truth, rule, grain: :places(3), printed: truth })
  @relations.push(relation)
}

// The links are all of one kind, unless `only` is none. The levels between the ends are blank.
fn honest_chain(seed: u64, length: Size, only: Link?, rule: Rule, has_branches: Bool) -> Paper {
  var rng = random.new(seed), paper = Paper { is_positive: false }
  var names: List<Text> = [paper.add_level(true, rule, edit rng)]
  for at in 1..=length {
    from = names[if has_branches and rng.below(20) == 0 { rng.below(at) } else { at - 1 }]
    names.push(paper.add_level(at == length, rule, edit rng))
    paper.link(from, names[at], only else Link.all[rng.below(Link.all.size)], rule)
  }

  for name in names { paper.cells[position(name)].at_least = over(1, 2) }
  if rng.below(2) == 0 { rng.shuffle(edit paper.relations) }
  paper
}

test "however long a chain is, short figures don't take it to the limit on digits" (
  seed: u64,
  only: Link?,
  rule: Rule,
  has_branches: Bool,
) {
  paper = honest_chain(seed, 150, only, rule, has_branches)
  verdict = paper.sheet(Limits { digits: 40, rounds: 1, effort: 0 }).check()
  expect verdict is :consistent(_, values) and paper.follows_from(values)
}
