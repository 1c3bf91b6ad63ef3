// Compares random sheets of overlapping sums with the slow model in elimination.tests.

import big { Integer }
import random { Rng }
import rounded { End, Fraction, Interval, Limits, Relation, Rule, Sheet }
import ./elimination { Fact, can_hold, only_about }

// A figure's name is its position. `printed` is none for a blank.
data Cell { printed: Int?, rule: Rule, at_least: Int?, at_most: Int?, is_count: Bool = false }
data Puzzle { cells: List<Cell>, relations: List<Relation> }

// Between them, these leave out neither end, either one or both.
const rules: List<Rule> = [:exact, :nearest, :half_ceiling, :half_floor, :half_even]

fn sometimes(value: Int, one_in: Int, edit rng: Rng) -> Int? {
  if rng.below(one_in) == 0 { value } else { none }
}

fn cell_near(value: Int, printed_one_in: Int, edit rng: Rng) -> Cell {
  Cell {
    printed: sometimes(value, printed_one_in, edit rng),
    rule: rules[rng.below(rules.size)],
    at_least: sometimes(value - rng.below(4), 4, edit rng),
    at_most: sometimes(value + rng.below(4), 10, edit rng),
  }
}

// Most parts are blank and most totals are printed, since narrowing can do little with those. The
// typos are so small that many puzzles turn on a tie.
fn puzzle_from(seed: u64) -> Puzzle {
  var rng = random.new(seed), relations = List<Relation>()
  truths = List.filled_by(3 + rng.below(3), _ => rng.below(5) - 1)
  var cells = truths.map(truth => cell_near(truth, 8, edit rng))
  for _ in 0..truths.size + rng.below(3) {
    var parts = List.filled_by(2 + rng.below(4), _ => rng.below(truths.size))
    minus = parts.split_off(1 + rng.below(parts.size))
    total = if rng.below(6) == 0 { rng.below(cells.size) } else { cells.size }
    if total == cells.size {
      truth = parts.sum(at => truths[at]) - minus.sum(at => truths[at])
      typo = sometimes(rng.below(7) - 3, 2, edit rng) else 0
      cells.push(cell_near(truth + typo, 1, edit rng))
    }

    relations.push(:sum("{total}", parts.map(at => "{at}"), minus.map(at => "{at}")))
  }

  Puzzle { cells, relations }
}

// Up to three figures are counts, and each of those has only a few values.
fn puzzle_with_counts(seed: u64) -> Puzzle {
  var puzzle = puzzle_from(seed), rng = random.new(seed +% 1)
  for _ in 0..3 {
    edit cell = puzzle.cells[rng.below(min(6, puzzle.cells.size))]
    cell.is_count = true
    if cell.printed is none { cell.at_most = cell.at_most else 5 }
  }

  puzzle
}

fn Puzzle.sheet(self, limits: Limits = Limits {}) -> Sheet {
  var sheet = Sheet.new(limits)
  for at, cell in @cells {
    if cell.printed is some(n) {
      sheet.figure("{at}", "{n}", cell.rule)
    } else {
      sheet.blank("{at}")
    }

    (at_least, at_most) = (cell.at_least.map(n => "{n}"), cell.at_most.map(n => "{n}"))
    sheet.limit("{at}", at_least, at_most)
    if cell.is_count { sheet.count("{at}") }
  }

  for relation in @relations {
    match relation {
      :sum(total, parts, minus) => sheet.sum(total, parts, minus)
      :ratio(quotient, part, whole, per) => sheet.ratio(quotient, part, whole, per)
    }
  }

  sheet
}

// Says that `multiplier` times a figure is at most `bound`, or below it.
fn Puzzle.end(self, figure: Size, multiplier: Int, bound: Int, is_included: Bool = true) -> Fact {
  multipliers = List.filled_by(@cells.size, at => if at == figure { multiplier } else { 0 })
  Fact { multipliers, comparison: if is_included { :at_most } else { :below }, bound }
}

fn Puzzle.facts(self) -> List<Fact> {
  var facts = List<Fact>()
  for at, cell in @cells {
    if cell.at_least is some(n) { facts.push(@end(at, -1, -n)) }
    if cell.at_most is some(n) { facts.push(@end(at, 1, n)) }
    n = cell.printed else continue
    slack = if cell.rule == :exact { 0 } else { 1 }
    has_ties = cell.rule != :half_even or n % 2 == 0
    facts.push(@end(at, -2, slack - 2 * n, has_ties and cell.rule != :half_floor))
    facts.push(@end(at, 2, slack + 2 * n, has_ties and cell.rule != :half_ceiling))
  }

  for relation in @relations {
    :sum(total, parts, minus) = relation else panic("the model has only sums")
    multipliers = List.filled_by(@cells.size, at => {
      parts.count(name => name == "{at}") - (minus + [total]).count(name => name == "{at}")
    })

    facts.push(Fact { multipliers, comparison: :equal, bound: 0 })
  }

  facts
}

fn Puzzle.possible_values(self, figure: Size, given: Map<Size, Int> = Map()) -> Interval {
  var range = Interval {}
  for fact in only_about(@facts_with(given), figure) {
    multiplier = fact.multipliers[figure]
    if multiplier == 0 { continue }
    value = Fraction.new(
      Integer.from_int(fact.bound * multiplier.sign()),
      Integer.from_int(multiplier.abs()),
    )
    end = End { value, is_included: fact.comparison != :below }
    if multiplier < 0 or fact.comparison == :equal { range = range.meet(Interval { low: end }) }
    if multiplier > 0 or fact.comparison == :equal { range = range.meet(Interval { high: end }) }
  }

  range
}

fn expect_exact_answer(puzzle: Puzzle) {
  verdict = puzzle.sheet().check()
  if not can_hold(puzzle.facts()) {
    expect verdict is :contradicted(_)
    return
  }

  expect verdict is :consistent(_, _)
  for at, cell in puzzle.cells {
    if cell.printed is none { expect verdict.bounds("{at}") == puzzle.possible_values(at) }
  }
}

test "a sheet of sums is decided, and a blank's bounds are just its possible values" (seed: u64) {
  expect_exact_answer(puzzle_from(seed))
}

test "the model can solve a puzzle that's far too slow for plain elimination" {
  expect_exact_answer(puzzle_from(11968456638714453200))
}

test "a contradiction among sums needs each relation that it names" (seed: u64) {
  puzzle = puzzle_from(seed)
  :contradicted(found) = puzzle.sheet().check() else return
  for contradiction in found {
    named = Puzzle { ..puzzle, relations: contradiction.relations }
    expect not can_hold(named.facts())
    for left_out in 0..named.relations.size {
      var fewer = copy named
      _ = fewer.relations.remove(left_out)
      expect can_hold(fewer.facts())
    }
  }
}

test "ratios hide nothing that the sums show, even under tight limits" (seed: u64) {
  limits = each(Limits {}, Limits { rounds: 1, effort: 1 }, Limits { rounds: 1, effort: 0 })
  var puzzle = each(puzzle_from(seed), puzzle_with_counts(seed)), rng = random.new(~seed)
  alone = puzzle.sheet(limits).check()
  for _ in 0..=rng.below(2) {
    names = List.filled_by(3, _ => "{rng.below(puzzle.cells.size)}")
    puzzle.relations.insert(
      rng.below(puzzle.relations.size),
      :ratio(names[0], names[1], names[2], 1),
    )
  }

  together = puzzle.sheet(limits).check()
  if together is :contradicted(_) { return }
  for at in 0..puzzle.cells.size {
    narrow = together.bounds("{at}") else panic("each figure has bounds")
    expect alone.bounds("{at}") is some(wide) and wide.meet(narrow) == narrow
  }
}

test "narrowing alone misses the error in a tenth of the puzzles, and the bounds in another" {
  var refuted = 0, narrowed = 0
  for seed in 0..200 {
    puzzle = puzzle_from(u64(seed))
    (usual, frugal) = (puzzle.sheet().check(), puzzle.sheet(Limits { effort: 0 }).check())
    if usual is :contradicted(_) and frugal is :undecided(_) { refuted += 1 }
    if usual is :consistent(bounds, _)
        and bounds.any((name, range) => frugal.bounds(name) != range) {
      narrowed += 1
    }
  }

  expect refuted >= 20 and narrowed >= 20
}

// Tries every combination of the counts' values. Returns those that fit, by figure.
fn Puzzle.whole_solutions(self) -> List<Map<Size, Int>> {
  if not can_hold(@facts()) { return [] }
  var tries: List<Map<Size, Int>> = [Map()]
  for at, cell in @cells {
    if not cell.is_count { continue }

    // Only a total can be without a limit, and then just its first values are tried.
    most = cell.printed.map(n => n + 1) else cell.at_most else 30
    var longer = List<Map<Size, Int>>()
    for earlier in tries {
      for n in 0..=most {
        var values = copy earlier
        values[at] = n
        if can_hold(@facts_with(values)) { longer.push(values) }
      }
    }

    tries = longer
  }

  tries
}

fn Puzzle.facts_with(self, values: Map<Size, Int>) -> List<Fact> {
  values.map((at, n) => Fact { ..@end(at, 1, n), comparison: :equal }) + @facts()
}

fn included(n: Int?) -> End? { End { value: Fraction.of(try n), is_included: true } }

test "a small sheet of sums is decided, with each blank count's least and greatest" (seed: u64) {
  puzzle = puzzle_with_counts(seed)
  (verdict, solutions) = (puzzle.sheet().check(), puzzle.whole_solutions())
  if verdict is :contradicted(found) {
    for contradiction in found {
      var named = Puzzle { ..puzzle, relations: contradiction.relations }
      for at, edit cell in named.cells {
        if contradiction.figures.any(figure => figure.name == "{at}" and figure.is_count) {
          cell.is_count = true
        }
      }

      expect named.whole_solutions().is_empty()
    }

    expect solutions.is_empty()
    return
  }

  expect verdict is :consistent(_, _) and not solutions.is_empty()
  for at, cell in puzzle.cells {
    if not cell.is_count or cell.printed is not none { continue }
    values = solutions.map(solution => solution[at])
    (low, high) = (included(values.min()), included(values.max()))
    expect verdict.bounds("{at}") == Interval { low, high }
  }
}

test "narrowing alone gets a different answer to many of the puzzles with counts" {
  var searched = 0
  for seed in 0..200 {
    puzzle = puzzle_with_counts(u64(seed))
    (usual, frugal) = (puzzle.sheet().check(), puzzle.sheet(Limits { effort: 0 }).check())
    at = puzzle.cells.find_where(cell => cell.is_count) else panic("there's a count")
    if usual.bounds("{at}") != frugal.bounds("{at}") { searched += 1 }
  }

  expect searched >= 10
}

// Sums with counts lump the blanks that only they name.
test "a count that changes nothing leaves each blank just its possible values" (seed: u64) {
  var puzzle = puzzle_from(seed), rng = random.new(~seed)
  zero = "{puzzle.cells.size}"
  puzzle.cells.push(Cell { printed: 0, rule: :exact, at_least: none, at_most: none })
  for edit relation in puzzle.relations {
    :sum(total, parts, minus) = relation else panic("it has only sums")
    own = puzzle.cells.size
    for _ in 0..2 {
      puzzle.cells.push(Cell { printed: none, rule: :exact, at_least: 0, at_most: rng.below(6) })
    }

    relation = :sum(total, parts + [zero, "{own}"], minus + ["{own + 1}"])
  }

  var sheet = puzzle.sheet()
  unmarked = sheet.check()
  sheet.count(zero)
  marked = sheet.check()
  expect marked is not :undecided(_)
  for at, cell in puzzle.cells {
    if cell.printed is none { expect marked.bounds("{at}") == unmarked.bounds("{at}") }
  }
}

// A few small counts, some of which go unmarked, and totals that are built up from them.
fn puzzle_with_totals(seed: u64) -> Puzzle {
  var rng = random.new(seed), relations = List<Relation>()
  var truths = List.filled_by(2 + rng.below(2), _ => rng.below(4))
  var cells = truths.map(truth => {
    Cell { ..cell_near(truth, 4, edit rng), at_most: 3, is_count: rng.below(8) > 0 }
  })

  for _ in 0..=rng.below(4) {
    var parts = List.filled_by(1 + rng.below(3), _ => rng.below(cells.size))
    minus = parts.split_off(parts.size - (sometimes(1, 4, edit rng) else 0))
    total = if rng.below(5) == 0 { rng.below(cells.size) } else { cells.size }
    if total == cells.size {
      truths.push(parts.sum(at => truths[at]) - minus.sum(at => truths[at]))
      cells.push(cell_near(truths[total] + (sometimes(1, 6, edit rng) else 0), 2, edit rng))
    }

    relations.push(:sum("{total}", parts.map(at => "{at}"), minus.map(at => "{at}")))
  }

  rng.shuffle(edit relations)
  Puzzle { cells, relations }
}

// Marks by hand each total that just adds up other figures, all of them counts.
fn Puzzle.with_totals_marked(take self) -> Puzzle {
  for _ in 0..@relations.size {
    counts = List.filled_by(@cells.size, at => if @cells[at].is_count { "{at}" } else { "" })
    for at, edit cell in @cells {
      cell.is_count = cell.is_count or @relations.any(relation => {
        relation is :sum(total, parts, [])
          and total == "{at}"
          and not parts.is_empty()
          and parts.all(name => counts.has(name))
      })
    }
  }

  self
}

test "marking the totals of counts by hand changes nothing" (seed: u64) {
  puzzle = each(puzzle_with_totals(seed), puzzle_with_counts(seed))
  limits = each(Limits {}, Limits { rounds: 1, effort: 0 })
  expect puzzle.sheet(limits).check() == puzzle.with_totals_marked().sheet(limits).check()
}

test "totals without limits don't stop a small sheet from being decided exactly" (seed: u64) {
  puzzle = puzzle_with_totals(seed)
  (verdict, solutions) = (puzzle.sheet().check(), puzzle.whole_solutions())
  if solutions.is_empty() {
    expect verdict is :contradicted(_)
    return
  }

  expect verdict is :consistent(_, _)
  for at, cell in puzzle.with_totals_marked().cells {
    if cell.printed is not none { continue }
    ranges = solutions.map(solution => puzzle.possible_values(at, given: solution))
    bounds = verdict.bounds("{at}") else panic("each figure has bounds")
    expect ranges.all(range => bounds.meet(range) == range)
    if not cell.is_count { continue }
    expect ranges.any(range => range.low == bounds.low)
    expect ranges.any(range => range.high == bounds.high)
  }
}

test "marks may come before the sums, after them or among them, in any order" (seed: u64) {
  puzzle = puzzle_with_totals(seed)
  cells = puzzle.cells.map(cell => Cell { ..cell, is_count: false })
  var sheet = Puzzle { cells, relations: [] }.sheet(), rng = random.new(~seed)
  var marks = List.filled_by(cells.size, at => at).filter(at => puzzle.cells[at].is_count)
  rng.shuffle(edit marks)
  for relation in puzzle.relations {
    while rng.below(3) == 0 and marks.pop() is some(at) { sheet.count("{at}") }
    :sum(total, parts, minus) = relation else panic("it has only sums")
    sheet.sum(total, parts, minus)
  }

  for at in marks { sheet.count("{at}") }
  expect sheet.check() == puzzle.sheet().check()
}

test "without the warning, more effort would narrow no blank" (seed: u64) {
  puzzle = each(puzzle_from(seed), puzzle_with_counts(seed), puzzle_with_totals(seed))
  (frugal, usual) = (puzzle.sheet(Limits { effort: 0 }).report(), puzzle.sheet().report())
  expect not usual.has_unfinished_bounds
  if frugal.has_unfinished_bounds or usual.verdict is :contradicted(_) { return }
  for at, cell in puzzle.cells {
    if cell.printed is none {
      expect frugal.verdict.bounds("{at}") == usual.verdict.bounds("{at}")
    }
  }
}
