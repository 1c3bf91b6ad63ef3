// Exact fractions of any size.

import big { Integer, power }
import ./number { Number, less, same, plus, times, negative_of, inverse_of, ten_to, whole }

// Always in lowest terms, so `==` compares values.
pub type Fraction { pub readonly numerator: Integer, pub readonly denominator: Integer }
  where not denominator.negative and not denominator.is_zero()

pub Fraction is Equal

pub spec fn Fraction.value(self) -> Number {
  Number { top: @numerator.value(), bottom: @denominator.value() }
}

pub fn Fraction.of(n: Int) -> Fraction {
  claim result.value() == whole(n)

  Fraction.of_integer(Integer.from_int(n))
}

internal fn Fraction.of_integer(take n: Integer) -> Fraction {
  claim result.value() == whole(n.value())

  Fraction { numerator: n, denominator: Integer.from_int(1) }
}

// Returns `numerator / denominator`.
pub fn Fraction.new(take numerator: Integer, take denominator: Integer) -> Fraction {
  require denominator.sign() > 0
  claim same(result.value(), Number { top: numerator.value(), bottom: denominator.value() })

  common = numerator.magnitude.gcd(denominator.magnitude).to_integer()
  if common.magnitude.to_u64() == 1 { return Fraction { numerator, denominator } }
  Fraction {
    numerator: without_factor(numerator, common),
    denominator: without_factor(denominator, common),
  }
}

fn without_factor(n: Integer, factor: Integer) -> Integer {
  claim result.value() * factor.value() == n.value()

  division = n.div_rem_floor(factor) else panic("a common divisor isn't 0")
  if not division.remainder.is_zero() { panic("a common divisor leaves no remainder") }
  division.quotient
}

// Returns -1, 0 or 1.
pub fn Fraction.sign(self) -> Int {
  claim result == @value().top.sign()

  @numerator.sign()
}

// Returns -1, 0 or 1, as this is less than, equal to or greater than `other`.
pub fn Fraction.compare(self, other: Fraction) -> Int {
  claim (result < 0) == less(@value(), other.value())
  claim (result > 0) == less(other.value(), @value())

  if @denominator == other.denominator { return @numerator.compare(other.numerator) }
  @numerator.mul(other.denominator).compare(other.numerator.mul(@denominator))
}

pub fn Fraction.neg(self) -> Fraction {
  claim result.value() == negative_of(@value())

  Fraction { numerator: @numerator.neg(), denominator: @denominator }
}

pub fn Fraction.add(self, other: Fraction) -> Fraction {
  claim same(result.value(), plus(@value(), other.value()))

  if @is_whole() and other.is_whole() {
    return Fraction.of_integer(@numerator.add(other.numerator))
  }

  if @is_long() or other.is_long() { return @add_long(other) }
  numerator = @numerator.mul(other.denominator).add(other.numerator.mul(@denominator))
  Fraction.new(numerator, @denominator.mul(other.denominator))
}

// Only a factor that the denominators share can cancel.
fn Fraction.add_long(self, other: Fraction) -> Fraction {
  claim same(result.value(), plus(@value(), other.value()))

  common = @denominator.magnitude.gcd(other.denominator.magnitude).to_integer()
  (mine, theirs) = (without_factor(@denominator, common), without_factor(other.denominator, common))
  spec shared = common.value()
  total = Fraction.new(@numerator.mul(theirs).add(other.numerator.mul(mine)), common)
  proof number.sum_cancels_early(
    @value(),
    other.value(),
    mine.value(),
    theirs.value(),
    shared,
    total.value(),
  )
  Fraction { numerator: total.numerator, denominator: total.denominator.mul(mine).mul(theirs) }
}

pub fn Fraction.mul(self, other: Fraction) -> Fraction {
  claim same(result.value(), times(@value(), other.value()))

  if @is_whole() and other.is_whole() {
    return Fraction.of_integer(@numerator.mul(other.numerator))
  }

  if @is_long() or other.is_long() { return @mul_long(other) }
  Fraction.new(@numerator.mul(other.numerator), @denominator.mul(other.denominator))
}

// Each numerator can only cancel with the other's denominator.
fn Fraction.mul_long(self, other: Fraction) -> Fraction {
  claim same(result.value(), times(@value(), other.value()))

  a = Fraction.new(copy @numerator, copy other.denominator)
  b = Fraction.new(copy other.numerator, copy @denominator)
  proof number.product_cancels_early(@value(), other.value(), a.value(), b.value())
  Fraction {
    numerator: a.numerator.mul(b.numerator),
    denominator: a.denominator.mul(b.denominator),
  }
}

// Reducing takes most of the time on long numbers, so those are reduced before they get longer.
fn Fraction.is_long(self) -> Bool { @words() > 2 }

// Whole numbers needn't be reduced, and they're most of what solving a table works on.
internal fn Fraction.is_whole(self) -> Bool {
  claim result == (@value().bottom == 1)

  @denominator.magnitude.to_u64() == 1
}

// Returns 1 divided by this number, which has to be positive.
internal fn Fraction.inverse(self) -> Fraction {
  require @sign() > 0
  claim result.value() == inverse_of(@value())

  Fraction { numerator: @denominator, denominator: @numerator }
}

// Returns 1 divided by this number, or none if it's 0.
internal fn Fraction.reciprocal(self) -> Fraction? {
  if @sign() == 0 { return none }
  if @sign() > 0 { @inverse() } else { @neg().inverse().neg() }
}

// Returns the number rounded to so many decimal places.
pub fn Fraction.round(self, places: Size, rounding: Round) -> Fraction {
  claim if rounding == :floor { not less(@value(), result.value()) }
  claim if rounding == :ceiling { not less(result.value(), @value()) }

  scale = power_of_ten(places)
  units =
    @numerator.mul(scale).div_rounded(@denominator, rounding) else panic("a denominator isn't 0")
  Fraction.new(units, scale)
}

// Returns the greatest whole number that isn't more than this.
internal fn Fraction.floor(self) -> Integer {
  claim not less(@value(), whole(result.value())) and less(@value(), whole(result.value() + 1))

  if @is_whole() { return @numerator }
  @numerator.div_rounded(@denominator, :floor) else panic("a denominator isn't 0")
}

// Returns the least whole number that isn't less than this.
internal fn Fraction.ceiling(self) -> Integer {
  claim not less(whole(result.value()), @value()) and less(whole(result.value() - 1), @value())

  if @is_whole() { return @numerator }
  @numerator.div_rounded(@denominator, :ceiling) else panic("a denominator isn't 0")
}

// How many machine words its digits take.
internal fn Fraction.words(self) -> Int {
  @numerator.magnitude.limbs.size + @denominator.magnitude.limbs.size
}

// Whether it has more than about so many digits before the point.
internal fn Fraction.is_too_large(self, max_digits: Size) -> Bool {
  bits = @numerator.magnitude.bit_length() - @denominator.magnitude.bit_length()
  bits * 3 / 10 > max_digits
}

// Whether its denominator has more than about so many digits.
internal fn Fraction.is_too_fine(self, max_digits: Size) -> Bool {
  @denominator.magnitude.bit_length() * 3 / 10 > max_digits
}

// Returns the nearest float, or none if that would be infinite.
pub fn Fraction.to_float(self) -> F64? { @numerator.divide_to_float(@denominator) }

// Prints the exact value: as a decimal such as 32.5 if it has one, and otherwise as in 100/3.
pub Fraction is Shown {
  fn text(self) -> Text {
    // A denominator of 2^a * 5^b needs max(a, b) places, which is fewer than it has bits.
    places = @denominator.magnitude.bit_length()
    scaled = Fraction.new(@numerator.mul(power_of_ten(places)), @denominator)
    if scaled.denominator != Integer.from_int(1) { return "{@numerator}/{@denominator}" }

    digits = scaled.numerator.magnitude.decimal().pad_start(places + 1, '0')
    point = digits.size - places
    var end = digits.size
    while end > point and digits[end - 1] == '0' { end -= 1 }
    sign = if @numerator.negative { "-" } else { "" }
    "{sign}{digits[..point]}{if end > point { "." } else { "" }}{digits[point..end]}"
  }
}

internal fn power_of_ten(exponent: Size) -> Integer {
  claim result.value() == power(10, exponent)

  Integer.from_int(10).pow(exponent)
}

internal fn ten_to_the(exponent: Int) -> Fraction {
  claim result.value() == ten_to(exponent)

  // No memory could hold a number with more digits than a Size counts.
  size = Size.of(i128(exponent).abs()) else out_of_memory()
  scale = Fraction.of_integer(power_of_ten(size))
  if exponent < 0 { scale.inverse() } else { scale }
}
