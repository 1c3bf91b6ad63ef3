// A series with growth rates, whose ratios overlap. slow/many_series.stet times 200 of them.

import /test/sheets { growth_rates, monthly_value }

test "two years of growth rates are consistent, and bound the changes" {
  :consistent(bounds, _) = growth_rates(1, 24, 2, monthly_value).check() else panic("it's honest")
  expect "{bounds["change 1,2"].widened(20)}"
    == "(719.43100888151336346449, 720.79441307504949189576)"
}
