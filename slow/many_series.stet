// Checks two years of growth rates for 200 series, and prints the time.

import big { Nat }
import /test/helpers { Unexpected, timed_report }
import /test/sheets { growth_rates, monthly_value }

// Times some long arithmetic that doesn't use the package, to see how fast the machine is just now.
fn yardstick() -> Duration {
  start = Clock.monotonic()
  (threes, sevens) = (Nat.from_u64(3).pow(400), Nat.from_u64(7).pow(230))
  var sum = Nat.zero()
  for n in 0..200_000 { sum = sum.add(threes.add(Nat.from_u64(u64(n))).gcd(sevens)) }
  if sum.is_zero() { fail Unexpected { shape: "yardstick" } }
  Clock.monotonic() - start
}

fn main() {
  sheet = growth_rates(200, 24, 2, monthly_value)
  before = yardstick()
  (report, time) = timed_report(sheet)
  :consistent(bounds, _) = report.verdict else fail Unexpected { shape: "200 series" }

  // The limit follows the machine, its load and the kind of build. It's about 35 s when optimized.
  after = yardstick()
  limit = (if before > after { before } else { after }) * 40
  Console.print("200 series: {time.ms()} ms, of at most {limit.ms()}")
  if time > limit { fail Unexpected { shape: "200 series, time" } }

  // These ends move with each round of narrowing, so stopping early would show.
  if "{bounds["change 1,2"].widened(20)}"
      != "(719.43100888151336346449, 720.79441307504949189576)" {
    fail Unexpected { shape: "200 series, bounds" }
  }
}
