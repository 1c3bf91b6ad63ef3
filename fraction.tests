import ./helpers { Small, over }

type Denominator = Int where 1 <= it <= 1000

test "equal values are ==, however they were reached" (n: i16, d: Denominator, k: Denominator) {
  expect over(n * k, d * k) == over(n, d)
  expect over(n, d).add(over(k, d)).add(over(k, d).neg()) == over(n, d)
  expect over(n, d).mul(over(k, d)).mul(over(k, d).inverse()) == over(n, d)
}

test "a tenth and two tenths make exactly three tenths" {
  expect over(1, 10).add(over(2, 10)) == over(3, 10)
}

test "a fraction prints as a decimal if it has one" {
  expect "{over(65, 2)} {over(-1, 1024)} {over(1200, 1)}" == "32.5 -0.0009765625 1200"
  expect "{over(0, 7)} {over(100, 3)} {over(-1, 30)}" == "0 100/3 -1/30"
}

test "a fraction can be rounded, or made a float" {
  expect over(-100, 3).round(1, :floor) == over(-334, 10)
  expect over(-100, 3).round(1, :ceiling) == over(-333, 10)
  expect over(5, 2).round(0, :half_even) == over(2, 1)
  expect over(1, 4).to_float() == 0.25
}

// The proofs that nothing panics take `big`'s gcd on trust, so this tries it on long numbers.
test "a long common factor is taken out" (n: Int, d: Denominator, base: u64, power: u8) {
  factor = Integer.from_i128(i128(base) + 1).pow(Int(power) % 40)
  long = Integer.from_int(n).mul(factor).add_int(1)
  lowest = Fraction.new(long.mul(factor), factor.mul(factor))
  expect lowest.numerator == long and lowest.denominator == factor
  expect Fraction.new(factor.mul_int(n), factor.mul_int(d)) == over(n, d)
}

// Powers of small numbers often share long factors.
data Powers { top: (Small, u8), bottom: (Denominator, u8) }

fn Powers.fraction(self) -> Fraction {
  Fraction.new(Integer.from_int(@top.0).pow(@top.1), Integer.from_int(@bottom.0).pow(@bottom.1))
}

test "long sums and products are in lowest terms" (first: Powers, second: Powers) {
  a = first.fraction()
  b = each(second.fraction(), a.neg(), second.fraction().add(a.neg()))
  bottom = a.denominator.mul(b.denominator)
  top = a.numerator.mul(b.denominator).add(b.numerator.mul(a.denominator))
  expect a.add(b) == Fraction.new(top, bottom)
  expect a.mul(b) == Fraction.new(a.numerator.mul(b.numerator), bottom)
}
