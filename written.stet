// Reads figures as they were printed, and keeps the precision that their digits show.

import big { Integer, Nat }
import decimal
import ./fraction { Fraction, ten_to_the }
import ./interval { Interval }
import ./number { AnyInt, Number, is_any_multiple, is_multiple, same, ten_to, times, whole }
import ./rounding { Rule, rounds_to_digits, rounds_to_step, values_rounded_to, values_with_digits }

// What a figure was rounded to.
pub type Precision =
  // Its last digit, even if that's a zero.
  | last_digit
  // A multiple of this number, such as "1000" or "0.25".
  | step(Text)
  // This many significant digits.
  | significant(Int)

pub type Unreadable =
  | not_a_number(Text)
  | too_many_digits(Text, Int)
  | step_not_positive(Text)
  | bad_digit_count(Int, Int)
  // No value gives this figure at the precision that was stated, so one of them was mistyped.
  | finer_than_stated(Text)

pub Unreadable is Shown {
  fn text(self) -> Text {
    match self {
      :not_a_number(text) => "\"{text}\" isn't a number such as -1,234.50, 33% or 1.20e6"
      :too_many_digits(text, limit) => "\"{text}\" is over Limits.digits, which is {limit}"
      :step_not_positive(text) => "a step has to be more than 0, and \"{text}\" isn't"
      :bad_digit_count(digits, limit) =>
        "{digits} significant digits isn't from 1 to Limits.digits, which is {limit}"
      :finer_than_stated(text) => "\"{text}\" is more precise than it was said to be rounded to"
    }
  }
}

// The number `significand * 10^exponent`, where `significand` has all the digits that were printed.
pub type Written { text: Text, significand: Integer, exponent: decimal.Exponent }

pub spec fn Written.number(self) -> Number { times(whole(@significand.value()), ten_to(@exponent)) }

// A number such as 33 or -12.50, with no commas, exponent or spaces. `places` of its digits come
// after the point.
pub spec data PlainDecimal { is_negative: Bool, digits: List<u8>, places: Int }

pub spec fn PlainDecimal.significand(self) -> Int {
  if @is_negative { -value_of_digits(@digits, 10) } else { value_of_digits(@digits, 10) }
}

pub spec fn plain_decimal(text: [u8]) -> PlainDecimal? {
  claim if result is not none {
    text.size > 0 and every byte in text { '-' <= byte <= '9' }
  }

  is_negative = text.first() == '-'
  start = if is_negative { 1 } else { 0 }
  point = text.skip(start, ascii_set("0123456789"))
  if point == start or (point < text.size and text[point] != '.') { return none }
  fraction = text[min(point + 1, text.size)..]
  if not fraction.all(byte => '0' <= byte <= '9') { return none }
  PlainDecimal { is_negative, digits: text[start..point] + fraction, places: fraction.size }
}

pub spec fn without_percent(text: [u8]) -> [u8] {
  if text.last() == '%' { text[..text.size - 1] } else { text }
}

// A % sign is only a label, so 33% is the number 33.
//
// A few bytes such as 1e999999999 could fill the memory, so a number may have only `max_digits`
// digits when it's written out in full.
pub fn read(text: Str, max_digits: Size) -> Written fails Unreadable {
  claim never panics except ["deep recursion"]
  claim terminates

  // Every digit of a plain figure counts, even a trailing zero.
  claim if plain_decimal(without_percent(text)) is some(shown) {
    succeeds == (shown.digits.size <= max_digits)
      and if succeeds {
        result.significand.value() == shown.significand() and result.exponent == -shown.places
      }
  }

  plain = without_commas(tidied(text)) else fail :not_a_number(text)
  parts = split(plain) else fail :not_a_number(text)
  exponent = parts.scale()
  digits = parts.digits()
  if max(digits.size + max(exponent, 0), -exponent) > max_digits {
    fail :too_many_digits(text, max_digits)
  }

  size = Nat.parse_decimal(digits, max_digits) else panic("`split` gives only digits")
  Written { text, significand: Integer.from_sign_and_magnitude(parts.is_negative, size), exponent }
}

fn tidied(text: Str) -> Text {
  spec bare = without_percent(text)
  spec is_plain = plain_decimal(bare) is not none

  claim if is_plain { result == bare }

  prove if is_plain { bare.find_bytes("−") is none }
  text.trim().trim_suffix("%").trim().replace("−", "-")
}

// `decimal.split` has no claims of its own.
fn split(text: Str) -> decimal.Written? {
  claim if plain_decimal(text) is some(shown) {
    result is some(parts)
      and parts.is_negative == shown.is_negative
      and parts.whole + parts.fraction == shown.digits
      and parts.fraction.size == shown.places
      and parts.exponent == 0
  }

  decimal.split(text)
}

// Commas have to group the whole part, as in 1,234,567 or 12,34,567. Any other may be a decimal
// comma, and to read 1,5 as 15 would reject honest figures.
fn without_commas(text: Str) -> Text? {
  claim if plain_decimal(text) is not none { result is some(plain) and plain == text }

  (before, after) = text.cut_last(',')
  last = after else return text
  last_group = last.bytes.skip(0, digit_set)
  groups = before.trim_prefix("-").trim_prefix("+").split(',').list()
  is_grouped = last_group == 3
    and groups.all(group => group.bytes.all(byte => byte.is_digit()))
    and 1 <= groups[0].size <= 3
    and not groups[0].starts_with("0")
    and groups[1..].all(group => 2 <= group.size <= 3)
  if is_grouped { text.replace(",", "") } else { none }
}

const digit_set = ascii_set("0123456789")

pub fn Written.value(self) -> Fraction {
  claim same(result.value(), @number())

  Fraction.of_integer(@significand).mul(ten_to_the(@exponent))
}

// Whether the rule may round `x` to this figure, at a precision that's valid.
pub spec fn Written.stands_for(
  self,
  x: Number,
  rule: Rule,
  precision: Precision,
  max_digits: Size,
) -> Bool {
  match precision {
    :last_digit => rounds_to_step(rule, x, ten_to(@exponent), @number())
    :step(text) => {
      step = read(text, max_digits) catch _ { return false }
      step.number().top > 0 and rounds_to_step(rule, x, step.number(), @number())
    }
    :significant(digits) =>
      1 <= digits <= max_digits and rounds_to_digits(rule, x, digits, @number())
  }
}

// Returns the values that the rule rounds to this figure.
pub fn Written.range(self, rule: Rule, precision: Precision, max_digits: Size) -> Interval
    fails Unreadable {
  claim every x: Number {
    @stands_for(x, rule, precision, max_digits) == (succeeds and result.holds(x))
  }

  match precision {
    :last_digit => {
      proof rounding.units_give_figure(
        rule,
        @significand.value(),
        ten_to(@exponent),
        ten_to(@exponent),
        @number(),
      )
      values_rounded_to(@significand, ten_to_the(@exponent), rule)
    }
    :step(text) => @range_at_step(read(text, max_digits), rule)
    :significant(digits) => {
      if not 1 <= digits <= max_digits { fail :bad_digit_count(digits, max_digits) }
      @range_at_digits(digits, rule)
    }
  }
}

fn Written.range_at_step(self, written_step: Written, rule: Rule) -> Interval fails Unreadable {
  spec exact_step = written_step.number()

  claim succeeds == (exact_step.top > 0 and is_any_multiple(@number(), exact_step))
  claim if succeeds {
    every x: Number {
      result.holds(x) == rounds_to_step(rule, x, exact_step, @number())
    }
  }

  step = written_step.value()
  prove (step.value().top > 0) == (exact_step.top > 0)
  if step.sign() <= 0 { fail :step_not_positive(written_step.text) }
  prove every units: AnyInt {
    is_multiple(@number(), units.n, step.value()) == is_multiple(@number(), units.n, exact_step)
  } by {
    number.multiples_go_by_value(@number(), @number(), units.n, step.value(), exact_step)
  }

  units = @units_of(step)
  proof rounding.units_give_figure(rule, units.value(), step.value(), exact_step, @number())
  values_rounded_to(units, step, rule)
}

// Returns how many of the step make this figure.
fn Written.units_of(self, step: Fraction) -> Integer fails Unreadable {
  require step.sign() > 0
  claim if succeeds { is_multiple(@number(), result.value(), step.value()) }
  claim if fails { not is_any_multiple(@number(), step.value()) }

  value = @value()
  prove every units: AnyInt {
    is_multiple(@number(), units.n, step.value())
      == is_multiple(value.value(), units.n, step.value())
  } by {
    number.multiples_go_by_value(@number(), value.value(), units.n, step.value(), step.value())
  }

  division = value.numerator.mul(step.denominator)
      .div_rem_floor(step.numerator.mul(value.denominator))
    else panic("a step isn't 0")
  prove every units: AnyInt {
    if is_multiple(value.value(), units.n, step.value()) { division.remainder.value() == 0 }
  }

  if not division.remainder.is_zero() { fail :finer_than_stated(@text) }
  division.quotient
}

fn Written.range_at_digits(self, digits: Size, rule: Rule) -> Interval fails Unreadable {
  proved require digits >= 1
  claim if succeeds {
    every x: Number {
      result.holds(x) == rounds_to_digits(rule, x, digits, @number())
    }
  }

  claim if fails {
    every x: Number { not rounds_to_digits(rule, x, digits, @number()) }
  }

  // Any other value keeps its first digit.
  if @significand.is_zero() {
    prove every x: Number { rounds_to_digits(rule, x, digits, @number()) == (x.top == 0) } by {
      rounding.only_zero_rounds_to_zero(rule, x, digits, @number())
    }

    return Interval.point(Fraction.of(0))
  }

  shown = @significand.magnitude.decimal().size
  place = @exponent + shown - digits
  proof number.decimal_shows_digits(@significand.value().abs())
  prove is_multiple(@number(), @significand.value(), ten_to(@exponent))
  prove every x: Number {
    if rounds_to_digits(rule, x, digits, @number()) { is_any_multiple(@number(), ten_to(place)) }
  } by {
    rounding.rounded_figure_ends_in_zeros(
      rule,
      x,
      digits,
      @number(),
      @significand.value(),
      @exponent,
      shown,
    )
  }

  units = @units_of(ten_to_the(place))
  proof number.digits_follow_place(
    @number(),
    @significand.value(),
    @exponent,
    shown,
    units.value(),
    digits,
  )
  values_with_digits(units, place, digits, rule)
}
