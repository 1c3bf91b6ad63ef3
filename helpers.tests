import big { Integer }
import ./fraction { Fraction }

pub fn over(numerator: Int, denominator: Int) -> Fraction {
  Fraction.new(Integer.from_int(numerator), Integer.from_int(denominator))
}
