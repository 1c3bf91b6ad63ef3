# Notes

## Rules that must always hold
1. Figures that were honestly rounded from consistent values are never rejected, and a figure's
   bounds never leave out a value that it could have.
2. A figure stands for exactly the values that its rule rounds to it, ties included or left out as
   the rule says. Trailing zeros count, so 12.50 says more than 12.5.
3. My figures are never called consistent just because no contradiction turned up. It takes exact
   values that have been checked against all that I stated, including my marks, whether or not the
   relations overlap.
4. A contradiction names figures and relations that really can't all be right, given the counts
   that it shows. It names every figure whose printed value or limits it depends on, and the sums
   that bring that figure in. So if one figure is mistyped on an otherwise honest sheet, every
   contradiction names it.
5. Nothing that I put on a sheet makes a call panic, or takes a check past its limits on work, not
   even a count with no upper limit. A mistake fails with a `Problem`, and changes nothing.
6. On a sheet without counts, a real error is found whenever the relations don't overlap, as far as
   README.md's limits allow. If it has only sums, then within the limits on work it's always
   decided, however they overlap, and a blank's bounds are just the values that it could have.
7. Ratios hide nothing, and within the limits on work nor do marks. If the sheet without them is
   contradicted, so is the whole sheet, and a blank's bounds are never wider than without them.
8. Counts and exact whole numbers are known to be whole, and a sum's total takes after its other
   figures, if it has any, to any depth:
   - If they're all known to be whole, so is the total, unless the sum could make it a fraction.
   - If they're all counts, that whole total is a count too, just as if I had marked it, with the
     exceptions that README.md lists under "Counts". Nothing else is a count without a mark, and a
     contradiction shows only counts as counts.
   - The bounds of a count or a whole total have whole, included ends wherever they have ends, and a
     count always has a lower one. They narrow the figures that are linked to it.
9. The verdict and the bounds are the same whether I give the marks before the sums, after them or
   among them.
10. With the default limits, each kind of sheet that README.md lists under "Counts" is decided in
    under 10 seconds, and each blank count's bounds are its least and greatest possible values.
    There are two exceptions. A small sheet of sums with more than 50 unmarked figures may get wider
    bounds, with the warning, but not just because each sum has many blanks of its own. And twenty
    sums that share 100 or more unmarked figures may take about 10 seconds or need more effort.
11. Take a table up to 20 by 10, with all its totals, no marks or blanks, and row percentages,
    column percentages or both. If an effort of 100,000 shows it consistent, so do the default
    limits, in under 10 seconds.
12. If the effort runs out before the blanks' bounds are finished, `report` warns of it, whether the
    sheet is consistent or undecided. So lack of effort never leaves a blank's bounds wider than
    rules 6 and 10 promise without the warning.

## Other rules
- A figure that isn't known to be whole may be any fraction, so "50% of exactly 3 people" is only
  rejected if the part is a count, or a total of whole figures.
- In a contradiction, a count's `range` is just what its figure and limits say, so it may have ends
  that aren't whole.
- A ratio whose whole has to be exactly 0 is a contradiction, so leave out the ratios of an empty
  row.
- A contradicted sheet gives no bounds, even for blanks that the error doesn't touch, and no
  warning.
- The warning is only for work on relations that are linked to a blank. It's also given if the limit
  on digits is what stops sums from being solved together.
- The smallest sets of overlapping sums are solved first, so one that uses up the effort doesn't
  cost a smaller one its answer. Linked sets with counts are searched in that order too, except that
  those in which a count has no upper bound come last.
- `-0.0` is read as `0.0`, so its sign doesn't rule out a small positive value.
- A 0 that's stated to have some significant digits is exactly 0.
- With a step, `:half_even` sends a tie to an even number of steps.
- Commas have to group the digits before the point, as in `1,234,567` or `12,34,567`. `1,5` is
  refused, and `1,234` is never a decimal. The minus sign `−` is read, but currency signs,
  parentheses and `<5` are refused.
- A figure that its limits leave no value, or a count that they leave no whole one, is a
  contradiction with no relations. While there is one, the relations aren't checked. An unmarked
  difference is named with its sum instead.
- A contradiction names the sums behind a difference only if it needs that to be whole or a count,
  but shows it as a count either way.
- Each relation that's wrong by itself is a contradiction of its own. Each linked set of the others
  gives at most one more.
- A figure that's named twice has one value. So x = x + 1 is a contradiction, which lists x, and a
  total is exactly 100% of itself.
