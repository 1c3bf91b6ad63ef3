// Reads figures as they were printed, and keeps the precision that their digits show.

import big { Integer }
import decimal
import ./fraction { Fraction, power_of_ten }
import ./interval { Interval }
import ./rounding { Rule, values_rounded_to }

// What a figure was rounded to.
pub type Precision =
  // Its last digit, even if that's a zero.
  | last_digit
  // A multiple of this number, such as "1000" or "0.25".
  | step(Text)
  // This many significant digits.
  | significant(Int)

pub type Unreadable =
  | not_a_number(Text)
  | too_many_digits(Text, Int)
  | step_not_positive(Text)
  | bad_digit_count(Int, Int)
  // No value gives this figure at the precision that was stated, so one of them was mistyped.
  | finer_than_stated(Text)

pub Unreadable is Shown {
  fn text(self) -> Text {
    match self {
      :not_a_number(text) => "\"{text}\" isn't a number such as -1,234.50, 33% or 1.20e6"
      :too_many_digits(text, limit) => "\"{text}\" is over Limits.digits, which is {limit}"
      :step_not_positive(text) => "a step has to be more than 0, and \"{text}\" isn't"
      :bad_digit_count(count, limit) =>
        "{count} significant digits isn't from 1 to Limits.digits, which is {limit}"
      :finer_than_stated(text) => "\"{text}\" is more precise than it was said to be rounded to"
    }
  }
}

// The number `count * 10^exponent`, where `count` has all the digits that were printed.
pub type Written { text: Text, count: Integer, exponent: Int }

// A % sign is only a label, so 33% is the number 33.
//
// A few bytes such as 1e999999999 could fill the memory, so a number may have only `max_digits`
// digits when it's written out in full.
pub fn read(text: Str, max_digits: Size) -> Written fails Unreadable {
  plain = without_commas(text.trim().trim_suffix("%").trim().replace("−", "-"))
    else fail :not_a_number(text)
  parts = decimal.split(plain) else fail :not_a_number(text)
  exponent = parts.scale()
  digits = parts.digits()
  if max(digits.size + max(exponent, 0), -exponent) > max_digits {
    fail :too_many_digits(text, max_digits)
  }

  size = Integer.parse_decimal(digits, max_digits) else panic("`split` gives only digits")
  count = if parts.is_negative { size.neg() } else { size }
  Written { text, count, exponent }
}

// Commas have to group the whole part, as in 1,234,567 or 12,34,567. Any other may be a decimal
// comma, and to read 1,5 as 15 would reject honest figures.
fn without_commas(text: Str) -> Text? {
  (before, after) = text.cut_last(',')
  last = after else return text
  last_group = last.bytes.skip(0, digit_set)
  groups = before.trim_prefix("-").trim_prefix("+").split(',').list()
  is_grouped = last_group == 3
    and groups.all(group => group.bytes.all(byte => byte.is_digit()))
    and 1 <= groups[0].size <= 3
    and not groups[0].starts_with("0")
    and groups[1..].all(group => 2 <= group.size <= 3)
  if is_grouped { text.replace(",", "") } else { none }
}

const digit_set = ascii_set("0123456789")

pub fn Written.value(self) -> Fraction {
  Fraction.new(@count, Integer.from_int(1)).mul(ten_to_the(@exponent))
}

// Returns the values that the rule rounds to this figure.
pub fn Written.range(self, rule: Rule, precision: Precision, max_digits: Size) -> Interval
    fails Unreadable {
  match precision {
    :last_digit => values_rounded_to(@count, ten_to_the(@exponent), rule)
    :step(text) => {
      step = read(text, max_digits).value()
      if step.sign() <= 0 { fail :step_not_positive(text) }
      @range_at_step(step, rule)
    }
    :significant(digits) => {
      if not 1 <= digits <= max_digits { fail :bad_digit_count(digits, max_digits) }
      @range_at_digits(digits, rule)
    }
  }
}

fn Written.range_at_step(self, step: Fraction, rule: Rule) -> Interval fails Unreadable {
  steps = @value().mul(step.inverse())
  if steps.denominator != Integer.from_int(1) { fail :finer_than_stated(@text) }
  values_rounded_to(steps.numerator, step, rule)
}

fn Written.range_at_digits(self, digits: Int, rule: Rule) -> Interval fails Unreadable {
  // Any other value keeps its first digit.
  if @count.is_zero() { return Interval.point(Fraction.of(0)) }

  shown = @count.magnitude.decimal()
  exponent = @exponent + shown.size - digits
  range = @range_at_step(ten_to_the(exponent), rule)
  if shown.trim_chars("0") != "1" { return range }

  // Just under a power of ten, the steps are ten times finer: 994 to two digits isn't 1000.
  finer = @range_at_step(ten_to_the(exponent - 1), rule)
  if @count.negative {
    Interval { low: range.low, high: finer.high }
  } else {
    Interval { low: finer.low, high: range.high }
  }
}

fn ten_to_the(exponent: Int) -> Fraction {
  power = Fraction.new(power_of_ten(exponent.abs()), Integer.from_int(1))
  if exponent < 0 { power.inverse() } else { power }
}
