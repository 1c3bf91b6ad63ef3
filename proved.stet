// Shows that a caller can read and print whatever the package returns, without a panic. Sheet's
// methods claim that for themselves.
//
// The exceptions are a gcd from `big` that doesn't divide its numbers, and running out of stack.

import big { Integer }
import ./fraction
import ./rounded { Fraction, Interval, Problem, Verdict }

// Printing a verdict also prints its contradictions, and their figures and relations.
pub fn reports_never_panic(verdict: Verdict, problem: Problem, name: Str) {
  claim never panics except [fraction.without_factor, "deep recursion"]

  _ = (verdict.bounds(name), "{verdict}", "{problem}")
}

pub fn intervals_never_panic(a: Interval, b: Interval, value: Fraction, places: Size) {
  claim never panics except [fraction.without_factor, "deep recursion"]

  _ = (Interval.point(value), a.has(value), a.is_empty(), a.only_value())
  _ = (a.meet(b), a.widened(places), "{a}")
}

pub fn fractions_never_panic(a: Fraction, b: Fraction, n: Int, places: Size, rounding: Round) {
  claim never panics except [fraction.without_factor, "deep recursion"]

  _ = (Fraction.of(n), a.sign(), a.compare(b), a.neg(), a.add(b), a.mul(b))
  _ = (a.round(places, rounding), a.to_float(), "{a}")
}

pub fn new_fractions_never_panic(numerator: Integer, denominator: Integer) {
  claim never panics except [fraction.without_factor, "deep recursion"]

  if denominator.sign() > 0 { _ = Fraction.new(numerator, denominator) }
}
