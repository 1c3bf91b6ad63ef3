# Reviews

## 2027-01-08, at 76d9c19
Figures below are rounded half up at their last digit, and the limits on work are the defaults.

### Bug: a contradiction blames only honest figures, and leaves out the typo
Last year's count was 1,000 and this year's is 950, a fall of 5.0%. But 950 is mistyped:

```stet
sheet.figure("last", "1,000", :half_up)
sheet.figure("this", "1,950", :half_up)
sheet.count("last")
sheet.count("this")
sheet.blank("change")
sheet.sum("change", ["this"], minus: ["last"])
sheet.figure("growth", "-5.0%", :half_up)
sheet.percent("growth", "change", "last")
```

**The right answer** is a contradiction that names `this` and the sum, as it does without the two
marks. SPEC.md says that a contradiction comes "with the figures involved", and README.md that what
it lists "can't all be right".

**The program** rightly says contradicted, but its only contradiction is:

```
growth = 100 * change / last can't hold for
  last (a count): 1,000 in [999.5, 1000.5)
  change (a count): blank
  growth: -5.0% in (-5.05, -4.95]
```

All three figures and the ratio are right. With `this` at 950 and nothing else changed, the sheet is
consistent, and `change` is -50 and no count. So the user is sent to mend the growth rate, and the
one wrong figure is never named. NOTES.md lets a contradiction leave out the sum that makes a total
a count, but here "(a count)" is false, and rests on the mistyped figure itself.

### For the owner to decide
- **A difference of counts that may be negative isn't even kept whole** (the open question in
  NOTES.md). Let a and b be blank counts, and t = a - b be a blank. If t is 41.5% of exactly 37, the
  sheet is undecided, though no whole number fits. At 40.5% it's consistent with t in
  [14.9665, 15.0035), the answer that the last ticket complained of. A limit of at least 0 mends
  both, but can't be used for a real fall, and -41.5% is undecided too. Should t be kept whole,
  whatever its sign?
- **Many series with growth rates take over a minute.** For k from 1 to 200 and m from 1 to 24, a
  value is 5000 + (37k² + 101m³ + 13km) mod 997, rounded to a step of 10. From m = 2, each has a
  blank change from the one before, which is a percentage of the one before, printed to two places.
  Nothing is marked. Those 9,200 relations are consistent, after 68 seconds. README.md gives no time
  for overlapping ratios, and its times for 10,000 relations are mostly a few seconds. Is that
  acceptable?
- **Ordinary tables with percentages of rounded totals are often undecided.** README.md allows it.
  With no marks, all 12 honest 6 by 3 tables with row and column percentages were, and all 24 of 50
  by 10. Is that enough reach?

### Tried, and found nothing
All of this went through a caller that isn't committed. Bounds were tried by limiting a count to an
end and checking again, and not against a separate model.
- 1,500 sheets of shares or means of one whole, and 1,200 tables of counts up to 50 by 10, with up
  to 100 blanks, with and without percentages and marks on totals. All were decided in under 4
  seconds, and each end that was tried could be reached.
- 12,000 small sheets of sums with counts, differences and repeated figures. The same held, the order
  of marks didn't matter, and neither the marks nor an added ratio hid anything.
- 10,000 sheets whose relations don't overlap, built from known values with every rounding rule.
- 300 tables and loops at README.md's largest decided sizes. All were decided, in up to about 7
  seconds with four running at once.
- Long sums, running totals and shared wholes with 10,000 figures, both honest and wrong.
- About 45 odd spellings of a number, huge exponents, and significant digits at a power of ten.
- The warning that a consistent sheet's bounds may silently be too wide. Four large tables with 300
  to 1,200 blanks had the same bounds with 20 or more times the effort.
