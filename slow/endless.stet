// Checks that a search with no end stops within 10 seconds, at the default limits. That time is for
// an optimized build, so run it by `stet build slow/endless.stet && tmp/endless`.

import rounded { Limits }
import /test/helpers { Unexpected, report_within }
import /test/sheets { endless }

fn main() {
  report = report_within("endless", endless(Limits {}), 10s)
  if report.verdict is not :undecided(_) or not report.has_unfinished_bounds {
    fail Unexpected { shape: "endless" }
  }
}
