# Reviews

## 2027-01-08, at 76d9c19
Figures below are rounded half up at their last digit, and the limits on work are the defaults.

### Bug: a contradiction blames only honest figures, and leaves out the typo
Last year's count was 1,000 and this year's is 950, a fall of 5.0%. But 950 is mistyped:

```stet
sheet.figure("last", "1,000", :half_up)
sheet.figure("this", "1,950", :half_up)
sheet.count("last")
sheet.count("this")
sheet.blank("change")
sheet.sum("change", ["this"], minus: ["last"])
sheet.figure("growth", "-5.0%", :half_up)
sheet.percent("growth", "change", "last")
```

**The right answer** is a contradiction that names `this` and the sum, as it does without the two
marks. SPEC.md says that a contradiction comes "with the figures involved", and README.md that what
it lists "can't all be right".

**The program** rightly says contradicted, but its only contradiction is:

```
growth = 100 * change / last can't hold for
  last (a count): 1,000 in [999.5, 1000.5)
  change (a count): blank
  growth: -5.0% in (-5.05, -4.95]
```

All three figures and the ratio are right. With `this` at 950 and nothing else changed, the sheet is
consistent, and `change` is -50 and no count. So the user is sent to mend the growth rate, and the
one wrong figure is never named. NOTES.md lets a contradiction leave out the sum that makes a total
a count, but here "(a count)" is false, and rests on the mistyped figure itself.

### For the owner to decide
- **A difference of counts that may be negative isn't even kept whole** (the open question in
  NOTES.md). Let a and b be blank counts, and t = a - b be a blank. If t is 41.5% of exactly 37, the
  sheet is undecided, though no whole number fits. At 40.5% it's consistent with t in
  [14.9665, 15.0035), the answer that the last ticket complained of. A limit of at least 0 mends
  both, but can't be used for a real fall, and -41.5% is undecided too. Should t be kept whole,
  whatever its sign?
- **Many series with growth rates take over a minute.** For k from 1 to 200 and m from 1 to 24, a
  value is 5000 + (37k² + 101m³ + 13km) mod 997, rounded to a step of 10. From m = 2, each has a
  blank change from the one before, which is a percentage of the one before, printed to two places.
  Nothing is marked. Those 9,200 relations are consistent, after 68 seconds. README.md gives no time
  for overlapping ratios, and its times for 10,000 relations are mostly a few seconds. Is that
  acceptable?
- **Ordinary tables with percentages of rounded totals are often undecided.** README.md allows it.
  With no marks, all 12 honest 6 by 3 tables with row and column percentages were, and all 24 of 50
  by 10. Is that enough reach?

### Tried, and found nothing
All of this went through a caller that isn't committed. Bounds were tried by limiting a count to an
end and checking again, and not against a separate model.
- 1,500 sheets of shares or means of one whole, and 1,200 tables of counts up to 50 by 10, with up
  to 100 blanks, with and without percentages and marks on totals. All were decided in under 4
  seconds, and each end that was tried could be reached.
- 12,000 small sheets of sums with counts, differences and repeated figures. The same held, the order
  of marks didn't matter, and neither the marks nor an added ratio hid anything.
- 10,000 sheets whose relations don't overlap, built from known values with every rounding rule.
- 300 tables and loops at README.md's largest decided sizes. All were decided, in up to about 7
  seconds with four running at once.
- Long sums, running totals and shared wholes with 10,000 figures, both honest and wrong.
- About 45 odd spellings of a number, huge exponents, and significant digits at a power of ten.
- The warning that a consistent sheet's bounds may silently be too wide. Four large tables with 300
  to 1,200 blanks had the same bounds with 20 or more times the effort.

## 2027-01-08, second review, at bf41d4f
Figures are rounded half up at their last digit, and the limits on work are the defaults. Times are
for one check running alone. I didn't look again at what the review above lists.

### Bug: a "small sheet of sums" is called consistent with bounds that its counts can't reach
README.md, under "Counts", and rule 12 of NOTES.md promise each blank count's least and greatest
possible values, in under 10 seconds, for up to 20 sums whose counts allow up to 1,000 combinations.
The one exception is sums that share 100 or more unmarked figures. Both sheets below are of that
kind and outside the exception. In both, a, b and c are blank counts that are at most 9. The
verdict is right, and nothing in it shows that the bounds are too wide. Neither is an everyday
sheet.

**1. Long sums of blanks, which share no unmarked figure at all.** For j from 1 to 20, sum j has 400
unmarked blanks of its own, each limited to between 0 and 0.005, and two of the counts:

| j mod 3 | Its counts | Its total, printed and unmarked |
|-|-|-|
| 0 | a + b | 10.0 |
| 1 | b + c | 12.0 |
| 2 | a + c | 11.0 |

**The right answer** is a in [3, 5], b in [4, 6] and c in [5, 7]. A sum's blanks come to between 0
and 2, so a + b is 8 to 10, b + c is 10 to 12, and a + c is 9 to 11. Then 2a is at most
10 + 11 - 10, and so on. The program says just that, in 14 ms, if each sum has one blank from 0 to 2.

**The program** gives a in [3, 8], b in [2, 7] and c in [3, 8], after 16 seconds. Yet with a limited
to exactly 6, it says contradicted in under a second. With 200 blanks a sum, each up to 0.01, it
gives b in [3, 7] and c in [4, 8], also after 16 seconds. With 100, each up to 0.02, the bounds are
right, but take 11 seconds.

**2. Sums that share 70 printed figures.** Four sums have blank, unmarked totals: ab = a + b,
ac = a + c, bc = b + c and abc = a + b + c. Then u1 to u70 are each printed as 10, and unmarked.
Number a, b, c, ab, ac, bc, abc and u1 to u70, in that order, as i from 1 to 77. For j from 1 to 16,
sum j adds those for which (37i² + 101j³ + 13ij) mod 101 is under 50. Its unmarked total is printed
as the whole number that it comes to when a, b and c are 4, 5 and 6, and each u is 10.

**The right answer** is a in [0, 8]. The program itself says consistent with a limited to exactly 0
or 8, and contradicted at 9, and it gives [0, 8] with an effort of 100.

**The program** gives a in [0, 9], after about 6 seconds. Of 54 sheets like it, with 60 to 80 shared
figures and other constants, 13 had some count's bounds too wide.

### For the owner to decide
- **Should a verdict say when the effort ran out on its bounds?** README.md says that it doesn't, and
  the ticket on counts allowed that. But it's why the bug above is silent, and a publisher who asks
  how well a blank is hidden would take [3, 8] for the truth.
- **The largest tables can take twice README.md's "about 5 seconds".** Two 70 by 70 tables and one of
  100 by 20, each with 100 blanks and no marks, took 9 to 10 seconds. A 20 by 10 by 5 table with all
  its margins and 100 blanks, for which it gives no time, was consistent after 14 seconds, but
  undecided after 21 with its cells marked. Those two times are with four checks running at once.
  Is that acceptable?

### Tried, and found nothing
All of this went through a caller that isn't committed.
- 30,000 small sheets of sums against a separate exact model, with every rounding rule, differences,
  repeated figures, typos and counts near 10^25. The verdicts and blank counts' bounds matched.
  Without counts, so did every blank's ends, and no needless sum was blamed.
- 1,200 sheets of shares of a whole with 10,000 values, against trying every whole. All matched.
- 600 tables of 50 by 10 or 10 by 50 with 100 blanks: sparse, full of ties, of mixed precision,
  shuffled, or written with `minus`. All were decided, and 30 times the effort changed no blank's
  bounds. 250 tables of README.md's largest decided sizes, varied the same way, were decided too.
- 4,000 small sheets with ratios. Without overlap, one round and no effort gave the same answers.
  With overlap, neither ratios nor marks hid anything, even under tight limits.
- Typos in tables with percentages, in series of growth rates and in a chain of 10,000 ratios, to
  time their trimming. The chain was slowest, at about 30 seconds with four running at once.
- README.md's two examples, from another project by `stet add`, and rounding, widening and printing
  negative, tiny and huge bounds.
