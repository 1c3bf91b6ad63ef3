import big { Integer }
import ./fraction { Fraction }
import ./interval { End, Interval }
import ./network { Equation, Network }
import ./rounding { Rule }
import ./sum { Term }
import ./ranges { Ranges }
import ./ratio { Ratio }
import ./written

pub fn over(numerator: Int, denominator: Int) -> Fraction {
  Fraction.new(Integer.from_int(numerator), Integer.from_int(denominator))
}

// Few enough values that ends often coincide.
pub type Small = Int where -4 <= it <= 4

// Each end is a whole number, and says whether it's included.
pub data SmallInterval { low: (Small, Bool)?, high: (Small, Bool)? }

pub fn SmallInterval.interval(self) -> Interval {
  Interval {
    low: @low.map(((n, is_included)) => End { value: Fraction.of(n), is_included }),
    high: @high.map(((n, is_included)) => End { value: Fraction.of(n), is_included }),
  }
}

// Says whether it has `top / bottom`, without using an Interval.
pub fn SmallInterval.has(self, top: Int, bottom: Int) -> Bool {
  if @low is some((n, is_included)) {
    if top < n * bottom or (top == n * bottom and not is_included) { return false }
  }

  if @high is some((n, is_included)) {
    if top > n * bottom or (top == n * bottom and not is_included) { return false }
  }

  true
}

// Returns what the rule may round `top / bottom` to, by the standard library's rounding.
pub fn roundings(top: Int, bottom: Int, rule: Rule) -> List<Int> {
  modes: List<Round> = match rule {
    :exact => return if top % bottom == 0 { [top / bottom] } else { [] }
    :nearest => [:half_up, :half_down]
    :half_up => [:half_up]
    :half_down => [:half_down]
    :half_even => [:half_even]
    :half_ceiling => if top < 0 { [:half_down] } else { [:half_up] }
    :half_floor => if top < 0 { [:half_up] } else { [:half_down] }
    :up => [:up]
    :down => [:down]
    :ceiling => [:ceiling]
    :floor => [:floor]
  }

  modes.map(mode => top.mul_div(1, bottom, mode) else panic("a quotient fits"))
}

// Figure i has the range of `figures[i]`, rounded half up. An empty text is a blank.
pub fn printed(figures: [Str]) -> List<Interval> {
  figures.map(text => {
    if text.is_empty() { return Interval {} }
    written.read(text, 200).range(:half_up, :last_digit, 200) catch e { panic("{e}") }
  })
}

pub fn ranges_of(intervals: [Interval]) -> Ranges {
  var ranges = Ranges.new(200)
  for figure, interval in intervals { _ = ranges.tighten(figure, interval) }
  ranges
}

pub fn exactly(n: Int) -> Interval { Interval.point(Fraction.of(n)) }

pub fn sum_of(total: Size, parts: [Size]) -> Equation {
  terms = parts.map(figure => Term(figure, 1))
  :sum(terms + [Term(total, -1)])
}

pub fn ratio_of(quotient: Size, part: Size, denominator: Size, per: Int = 1) -> Equation {
  :ratio(Ratio { quotient, part, denominator, per })
}

pub fn network_of(stated: [Interval], equations: [Equation]) -> Network {
  var network = Network.new()
  for range in stated { network.add_figure(range) }
  for equation in equations { network.add_equation(equation) }
  network
}
