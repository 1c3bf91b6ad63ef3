// Times checks and judges their verdicts, for the scripts here and in slow/.

import rounded { Report, Sheet, Verdict }

pub data Unexpected { shape: Text }

pub fn timed_report(sheet: Sheet) -> (Report, Duration) {
  start = Clock.monotonic()
  report = sheet.report()
  (report, Clock.monotonic() - start)
}

// Checks a sheet and prints the time. It fails if that's over the limit.
pub fn report_within(shape: Str, sheet: Sheet, time_limit: Duration) -> Report {
  (report, time) = timed_report(sheet)
  Console.print("{shape}: {time.ms()} ms, {"{report.verdict}".cut(':').0}")
  if time > time_limit { fail Unexpected { shape } }
  report
}

// Does the same, and also fails if the verdict isn't as expected.
pub fn run(shape: Str, sheet: Sheet, is_expected: fn(Verdict) -> Bool, time_limit: Duration = 10s) {
  if not is_expected(report_within(shape, sheet, time_limit).verdict) { fail Unexpected { shape } }
}

pub fn is_consistent(verdict: Verdict) -> Bool { verdict is :consistent(_, _) }

// Whether it's consistent, and a figure's bounds start with this text.
pub fn shows(verdict: Verdict, name: Str, start: Str) -> Bool {
  verdict is :consistent(bounds, _) and "{bounds[name]}".starts_with(start)
}
