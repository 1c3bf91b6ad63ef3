// What the scripts on counts share.

import rounded { Sheet, Verdict }

pub data Unexpected { shape: Text }

pub fn run(shape: Str, sheet: Sheet, is_expected: fn(Verdict) -> Bool) {
  start = Clock.monotonic()
  verdict = sheet.check()
  time = Clock.monotonic() - start
  Console.print("{shape}: {time.ms()} ms, {"{verdict}".cut(':').0}")
  if time > 10s or not is_expected(verdict) { fail Unexpected { shape } }
}

pub fn shows(verdict: Verdict, name: Str, start: Str) -> Bool {
  verdict is :consistent(bounds, _) and "{bounds[name]}".starts_with(start)
}
