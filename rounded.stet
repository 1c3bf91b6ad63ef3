// Decides whether rounded parts, totals and percentages could all be honest.
//
//     var sheet = Sheet.new()
//     for name in ["yes", "no", "unsure"] { sheet.figure(name, "33%", :half_up) }
//     sheet.figure("all", "100%", :exact)
//     sheet.sum("all", ["yes", "no", "unsure"])
//     expect sheet.check() is :consistent(_, _)

pub module

must only panic explicitly

part meaning, proofs/rounded

import ./example
import ./fraction
import ./grounds
import ./interval
import ./network { Equation, Excerpt, Network }
import ./number { Values, less, negative_of, plus, same, times }
import ./ratio { Ratio }
import ./rounding
import ./solve
import ./sum { Term, subtotal }
import ./totals { Marked }
import ./written

pub type Fraction = fraction.Fraction
pub type End = interval.End
pub type Interval = interval.Interval
pub type Limits = network.Limits
pub type Rounds = network.Rounds
pub type Rule = rounding.Rule
pub type Precision = written.Precision
pub type Unreadable = written.Unreadable

// For claims about a Fraction or an Interval.
pub type Number = number.Number

// Each Map has every figure, by name, in the order that they were added. A figure's bounds contain
// every value that it could have.
pub type Verdict =
  // The figures can't all be honest.
  | contradicted(List<Contradiction>)
  // They could all be honest. It has the bounds, and then true values that would give the figures.
  | consistent(Map<Text, Interval>, Map<Text, Fraction>)
  // Neither was shown, so there may still be an error. It has the bounds.
  | undecided(Map<Text, Interval>)

// A verdict, with a warning if the effort ran out before the blanks' bounds were finished. They may
// then be wider than they need be. A contradicted sheet has no bounds, and so no warning.
pub data Report { verdict: Verdict, has_unfinished_bounds: Bool }

// Figures and relations that can't all be right, whatever the rest of the sheet says.
pub data Contradiction { figures: List<Figure>, relations: List<Relation> }

// `printed` is none for a blank. `range` is what was stated of it, before any narrowing. A count
// can only be a whole number in that range, 0 or more. It's marked, or else is a total of counts.
pub data Figure { name: Text, printed: Text?, range: Interval, is_count: Bool = false }

pub type Relation =
  // The total, the parts that are added, and those that are subtracted.
  | sum(Text, List<Text>, List<Text>)
  // The quotient, the part, the whole, and what the quotient is per.
  | ratio(Text, Text, Text, Int)

// A mistake in how the sheet was described. The call that fails with one changes nothing.
pub type Problem =
  | name_taken(Text)
  | unknown_name(Text)
  | unreadable(Text, Unreadable)
  | scale_not_positive(Int)

// Some figures, and the relations that their true values are said to satisfy.
pub type Sheet {
  limits: Limits,
  positions: Map<Text, Size>,
  // These two line up with the network's figures and equations.
  labels: List<Label>,
  relations: List<Relation>,
  network: Network,
}
  claim @labels.size == @network.stated.size and @relations.size == @network.equations.size
  claim every name, at in @positions { is_named(at, name, @labels) }
  claim every at, label in @labels { @positions.get(label.name) == at }
  claim every at, relation in @relations { translates(@network.equations[at], relation, @labels) }
  claim every at, relation in @relations {
    starts_with_total(@network.equations[at], relation, @labels)
  }
  claim every method { @limits == old @limits }

data Label { name: Text, printed: Text? }

pub fn Sheet.new(limits: Limits = Limits {}) -> Sheet {
  claim never panics
  claim result.figures().is_empty() and result.relations.is_empty() and result.limits == limits

  Sheet { limits, positions: Map(), labels: [], relations: [], network: Network.new() }
}

// Adds a figure as it was printed, such as "1,234.50", "33%" or "1.20e6". A % sign is only a label,
// so 33% is the number 33.
pub fn Sheet.figure(
  edit self,
  name: Str,
  printed: Str,
  rule: Rule,
  precision: Precision = :last_digit,
) fails Problem {
  claim never panics except [fraction.without_factor, "deep recursion"]
  claim if fails { identical(self, old self) }
  claim if succeeds { @adds_figure(old self, name, printed) }

  // It stands for just the values that round to it, and isn't refused if there are any.
  claim if not (old self).has_figure(name)
      and written.read(printed, @limits.digits) returns figure {
    every x: Number {
      figure.stands_for(x, rule, precision, @limits.digits) == (succeeds and @states(name, x))
    }
  }

  claim if (old self).has_figure(name) or written.read(printed, @limits.digits) fails _ { fails }

  range = written.read(printed, @limits.digits).range(rule, precision, @limits.digits) catch e {
    fail Problem.unreadable(name, e)
  }

  @add_figure(Label { name, printed }, range)
}

// Adds a figure that was left blank. It may have any value, even a negative one, until it's
// limited.
pub fn Sheet.blank(edit self, name: Str) fails Problem {
  claim never panics
  claim if fails { identical(self, old self) }
  claim fails == (old self).has_figure(name)
  claim if succeeds {
    @adds_figure(old self, name, none) and every x: Number { @states(name, x) }
  }

  @add_figure(Label { name, printed: none }, Interval {})
}

fn Sheet.add_figure(edit self, take label: Label, take range: Interval) fails Problem {
  claim if fails { identical(self, old self) }
  claim fails == (old self).has_figure(label.name)
  claim if succeeds { @adds_figure(old self, label.name, label.printed) }
  claim if succeeds {
    every x: Number { @states(label.name, x) == range.holds(x) }
  }

  if @positions.has(label.name) { fail :name_taken(label.name) }
  @positions[label.name] = @labels.size
  @labels.push(label)
  @network.add_figure(range)
}

// Says that a figure's true value is within these exact limits, as a share is at most 100.
pub fn Sheet.limit(edit self, name: Str, at_least: Str? = none, at_most: Str? = none)
    fails Problem {
  claim never panics except [fraction.without_factor, "deep recursion"]
  claim if fails { identical(self, old self) }
  claim succeeds == ((old self).has_figure(name) and @can_read(at_least) and @can_read(at_most))
  claim if succeeds { @changes_only_range(old self, name) }
  claim if succeeds {
    every x: Number {
      @states(name, x)
        == ((old self).states(name, x)
          and (if @number_in(at_least) is some(low) { not less(x, low) })
          and if @number_in(at_most) is some(high) { not less(high, x) })
    }
  }

  figure = @position(name)
  allowed = Interval { low: @end_at(name, at_least), high: @end_at(name, at_most) }
  @network.restrict(figure, allowed)
}

fn Sheet.end_at(self, name: Str, text: Str?) -> End? fails Problem {
  number = written.read(try text, @limits.digits) catch e { fail Problem.unreadable(name, e) }
  End { value: number.value(), is_included: true }
}

// Marks a figure as a count, whose true value is a whole number, 0 or more. A total of counts needs
// no mark.
pub fn Sheet.count(edit self, name: Str) fails Problem {
  claim never panics
  claim if fails { identical(self, old self) }
  claim succeeds == (old self).has_figure(name)
  claim if succeeds { @marks_count(old self, name) }

  @network.mark_count(@position(name))
}

// Says that `total` is the sum of `parts`, less the sum of `minus`.
pub fn Sheet.sum(edit self, total: Str, parts: [Text], minus: [Text] = []) fails Problem {
  claim never panics
  claim if fails { identical(self, old self) }
  claim succeeds == ([total] + parts + minus).all(name => @has_figure(name))
  claim if succeeds { @adds_relation(old self, :sum(total, parts, minus)) }

  // The total comes first, which is where totals.stet looks for it.
  var terms: List<Term> = [Term(@position(total), -1)]
  for name in parts { terms.push(Term(@position(name), 1)) }

  for name in minus { terms.push(Term(@position(name), -1)) }

  equation = Equation.sum(sum.collected(terms))
  prove translates(equation, :sum(total, parts, minus), @labels) by {
    terms_translate(terms, total, parts, minus, @labels)
  }

  @network.add_equation(equation)
  @relations.push(:sum(total, parts, minus))
}

// Says that `share` is `part` as a percentage of `whole`.
pub fn Sheet.percent(edit self, share: Str, part: Str, whole: Str) fails Problem {
  claim never panics
  claim if fails { identical(self, old self) }
  claim succeeds == (@has_figure(share) and @has_figure(part) and @has_figure(whole))
  claim if succeeds { @adds_relation(old self, :ratio(share, part, whole, 100)) }

  @ratio(share, part, whole, 100)
}

// Says that `quotient` is `per * part / whole`, and so that `whole` isn't 0. `per` is 1 for a plain
// quotient, or 100_000 for a rate per 100,000.
pub fn Sheet.ratio(edit self, quotient: Str, part: Str, whole: Str, per: Int) fails Problem {
  claim never panics
  claim if fails { identical(self, old self) }
  claim succeeds
    == (per >= 1 and @has_figure(quotient) and @has_figure(part) and @has_figure(whole))
  claim if succeeds { @adds_relation(old self, :ratio(quotient, part, whole, per)) }

  if per < 1 { fail :scale_not_positive(per) }
  equation = Ratio {
    quotient: @position(quotient),
    part: @position(part),
    denominator: @position(whole),
    per,
  }

  @network.add_equation(:ratio(equation))
  @relations.push(:ratio(quotient, part, whole, per))
}

fn Sheet.position(self, name: Str) -> Size fails Problem {
  claim succeeds == @has_figure(name)
  claim if succeeds { is_named(result, name, @labels) }

  @positions.get(name) else fail :unknown_name(name)
}

// Narrows the figures through the relations, and says what that shows.
pub fn Sheet.check(self) -> Verdict {
  claim terminates
  claim never panics except [fraction.without_factor, "deep recursion"]

  // So all that `report` claims of its verdict holds here too.
  claim identical(result, @report().verdict)

  @report().verdict
}

// Does the same, and also says whether the effort ran out on the blanks' bounds.
pub fn Sheet.report(self) -> Report {
  claim terminates
  claim never panics except [fraction.without_factor, "deep recursion"]

  // Honest figures are never rejected, and their true values are within the bounds.
  claim every truth: Truth {
    if @allows(truth) {
      result.verdict is not :contradicted(_) and every figure in @figures() {
        result.verdict.bounds(figure.name) is some(bounds) and bounds.holds(truth.of(figure.name))
      }
    }
  } by {
    network_says_the_same(self, truth, by_position(truth, @labels))
  }

  // What a contradiction names is on the sheet, and can't all be right.
  claim if result.verdict is :contradicted(found) {
    not found.is_empty() and every contradiction in found { contradiction.refutes(self) }
  }

  // If one figure is mistyped on an otherwise honest sheet, every contradiction names it.
  claim if result.verdict is :contradicted(found) {
    every contradiction in found { contradiction.names_typo(self) }
  }

  // Figures are called consistent only with values that would make them all honest.
  claim if result.verdict is :consistent(_, values) {
    any truth: Truth {
      @allows(truth) and every figure in @figures() {
        values.get(figure.name) is some(value) and value.value() == truth.of(figure.name)
      }
    }
  }

  // Totals are marked only now, so it doesn't matter in what order the sheet was described.
  marked = Marked.new(@network, @limits)
  match solve.solve(marked.as_printed, @limits, @blanks()) {
    :contradicted(found) => {
      excerpts = grounds.contradictions(marked, found, @limits)
      named = excerpts.map(excerpt => @contradiction(marked, excerpt))
      Report { verdict: :contradicted(named), has_unfinished_bounds: false }
    }
    :consistent(bounds, values) => {
      spec solution = example.values_of(values)
      proof network_says_the_same(self, by_label(solution, self), solution)
      Report {
        verdict: :consistent(@by_name(bounds.by_figure), @by_name(values)),
        has_unfinished_bounds: bounds.is_unfinished,
      }
    }
    :undecided(bounds) => Report {
      verdict: :undecided(@by_name(bounds.by_figure)),
      has_unfinished_bounds: bounds.is_unfinished,
    }
  }
}

fn Sheet.blanks(self) -> Set<Size> {
  var blanks = Set<Size>()
  for at, label in @labels {
    if label.printed is none { blanks.add(at) }
  }

  blanks
}

fn Sheet.contradiction(self, marked: Marked, excerpt: Excerpt) -> Contradiction {
  proved require marked.is_from(@network)
  proved require marked.always.has(excerpt) and marked.always.rules_out(excerpt)
  claim result.refutes(self) and result.names_typo(self)

  figures = excerpt.figures.map(at => Figure {
    ..@figure_at(at),
    is_count: marked.as_printed.counts.has(at),
  })

  relations = excerpt.equations.sorted().map(at => @relations[at])
  prove every truth: Truth { not truth.fits(figures, relations) } by {
    values = by_position(truth, @labels)
    network_says_the_same(self, truth, values)
    prove not marked.always.fits(excerpt, values)
  }

  prove every truth: Truth {
    if @describes(truth) {
      any figure in figures { not figure.range.holds(truth.of(figure.name)) }
    }
  } by {
    values = by_position(truth, @labels)
    network_says_the_same(self, truth, values)
    prove not marked.always.fits(excerpt, values)
    prove if @describes(truth) { totals.are_counts(@network.counts, values) }
    prove if @describes(truth) { totals.are_counts(marked.always.counts, values) }
  }

  Contradiction { figures, relations }
}

fn Sheet.figure_at(self, at: Size) -> Figure {
  require at < @labels.size

  Figure {
    name: @labels[at].name,
    printed: @labels[at].printed,
    range: @network.stated[at],
    is_count: @network.counts.has(at),
  }
}

fn Sheet.by_name<T: Owned + Copy>(self, items: [T]) -> Map<Text, T> {
  proved require items.size == @labels.size
  claim every at, label in @labels {
    result.get(label.name) is some(item) and identical(item, items[at])
  }

  var named = Map<Text, T>()
  for at, label in @labels {
    invariant every done in 0..at {
      named.get(@labels[done].name) is some(item) and identical(item, items[done])
    }

    named[label.name] = items[at]
  }

  named
}

// Returns the bounds for a figure, or none if the sheet is contradicted or has no such figure.
// Bounds are no sign of consistency, since an undecided sheet has them too.
pub fn Verdict.bounds(self, name: Str) -> Interval? {
  match self {
    :contradicted(_) => none
    :consistent(bounds, _) | :undecided(bounds) => try bounds.get(name)
  }
}

pub Problem is Shown {
  fn text(self) -> Text {
    match self {
      :name_taken(name) => "there's already a figure named {name}"
      :unknown_name(name) => "there's no figure named {name}"
      :unreadable(name, reason) => "{name}: {reason}"
      :scale_not_positive(per) => "a ratio has to be per 1 or more, and not per {per}"
    }
  }
}

// Prints a line for the verdict, and then each contradiction.
pub Verdict is Shown {
  fn text(self) -> Text {
    match self {
      :contradicted(found) => {
        lines = found.map(contradiction => "\n{contradiction}")
        "contradicted: these figures can't all be honest{lines.join("")}"
      }
      :consistent(_, _) => "consistent: exact values were found that give every figure"
      :undecided(_) => "undecided: no contradiction was found, but that doesn't show there is none"
    }
  }
}

pub Contradiction is Shown {
  fn text(self) -> Text {
    figures = @figures.map(figure => "\n  {figure}").join("")
    if @relations.is_empty() { return "no value is within the limits of{figures}" }
    "{@relations.map(relation => "{relation}").join(" and ")} can't hold for{figures}"
  }
}

pub Figure is Shown {
  fn text(self) -> Text {
    stated = "{@name}{if @is_count { " (a count)" } else { "" }}: {@printed else "blank"}"
    if @range.is_empty() or @range == Interval {} { return stated }
    if @range.only_value() is some(value) {
      "{stated} (exactly {value})"
    } else {
      "{stated} in {@range}"
    }
  }
}

pub Relation is Shown {
  fn text(self) -> Text {
    match self {
      :sum(total, parts, minus) => {
        added = if parts.is_empty() { "0" } else { parts.join(" + ") }
        "{total} = {added}{minus.map(name => " - {name}").join("")}"
      }
      :ratio(quotient, part, whole, 1) => "{quotient} = {part} / {whole}"
      :ratio(quotient, part, whole, per) => "{quotient} = {per} * {part} / {whole}"
    }
  }
}
