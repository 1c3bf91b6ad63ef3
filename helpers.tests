import big { Integer }
import ./fraction { Fraction }
import ./interval { End, Interval }

pub fn over(numerator: Int, denominator: Int) -> Fraction {
  Fraction.new(Integer.from_int(numerator), Integer.from_int(denominator))
}

// Few enough values that ends often coincide.
pub type Small = Int where -4 <= it <= 4

// Each end is a whole number, and says whether it's included.
pub data SmallInterval { low: (Small, Bool)?, high: (Small, Bool)? }

pub fn SmallInterval.interval(self) -> Interval {
  Interval {
    low: @low.map(((n, is_included)) => End { value: Fraction.of(n), is_included }),
    high: @high.map(((n, is_included)) => End { value: Fraction.of(n), is_included }),
  }
}

// Says whether it has `top / bottom`, without using an Interval.
pub fn SmallInterval.has(self, top: Int, bottom: Int) -> Bool {
  if @low is some((n, is_included)) {
    if top < n * bottom or (top == n * bottom and not is_included) { return false }
  }

  if @high is some((n, is_included)) {
    if top > n * bottom or (top == n * bottom and not is_included) { return false }
  }

  true
}
