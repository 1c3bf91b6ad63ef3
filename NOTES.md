# Notes

## Open questions about the spec
- Is an unmarked figure that's exactly a whole number, such as an exact 5, "known to be whole" in
  rule 18? I took it to be, since that can only narrow bounds toward the truth. It isn't a count.

## Rules that must always hold
1. Figures that were honestly rounded from consistent values are never rejected.
2. A figure stands for exactly the values that its rule rounds to it, ties included or left out as
   the rule says. Trailing zeros count, so 12.50 says more than 12.5.
3. The bounds for a blank never leave out a value that it could have.
4. My figures are never called consistent just because no contradiction turned up. It takes exact
   values that have been checked against all that I stated, whether or not the relations overlap.
   Every count among them is a whole number, 0 or more.
5. A contradiction names figures and relations that really can't all be right, given the counts
   that it shows. It names every figure whose printed value or limits it depends on, and the sums
   that bring that figure in. So if one figure is mistyped on an otherwise honest sheet, every
   contradiction names it.
6. On a sheet without counts, a real error is found whenever the relations don't overlap, as far as
   README.md's limits allow.
7. Nothing that I put on a sheet makes a call panic. A mistake fails with a `Problem`, and changes
   nothing.
8. Within the limits on work, a sheet of sums without counts is always decided, however they
   overlap, and a blank's bounds are just the values that it could have.
9. A ratio hides nothing that the sums show. If the sheet without its ratios is contradicted, so is
   the whole sheet, and a blank's bounds are never wider than they are without the ratios.
10. Within the limits on work, marks hide nothing. If the sheet without its marks is contradicted,
    so is the marked sheet, and a blank's bounds are never wider than they are without the marks.
11. A count's bounds have whole, included ends, or no upper end. They narrow the figures linked to
    it.
12. With the default limits, each kind of sheet that README.md lists under "Counts" is decided in
    under 10 seconds, and each blank count's bounds are its least and greatest possible values.
    There are two exceptions. A small sheet of sums with more than 50 unmarked figures may get wider
    bounds, with the warning of rule 19, but not just because each sum has many blanks of its own.
    And twenty sums that share 100 or more unmarked figures may take about 10 seconds or need more
    effort.
13. Every check keeps to the limits on work, even if a count has no upper limit.
14. If a sum names other figures and they're all counts, its total is a count, to any depth, just as
    if I had marked it. A contradiction shows it as one. That's unless the sum could make it a
    fraction, or could make it negative and it isn't shown to be 0 or more. Nothing else becomes a
    count without a mark.
15. The verdict and the bounds are the same whether I give the marks before the sums, after them or
    among them.
16. A sheet on which I marked nothing has no counts, and takes no longer for rule 14.
17. Take a table up to 20 by 10, with all its totals, no marks or blanks, and row percentages,
    column percentages or both. If an effort of 100,000 shows it consistent, so do the default
    limits, in under 10 seconds.
18. If a sum names other figures and they're all known to be whole, its total is whole too, to any
    depth, unless the sum could make it a fraction. Its bounds have whole, included ends wherever
    they have ends. Being whole doesn't make it a count, or show it as one.
19. If the effort runs out before the blanks' bounds are finished, `report` warns of it, whether the
    sheet is consistent or undecided. So on a sheet of sums without counts, or of a kind that
    README.md lists under "Counts", lack of effort never leaves a blank's bounds wider than promised
    without the warning.

## Other rules
- A figure that isn't known to be whole may be any fraction, so "50% of exactly 3 people" is only
  rejected if the part is a count, or a total of whole figures.
- In a contradiction, a count's `range` is still just what its figure and limits say, so it may have
  ends that aren't whole.
- A ratio whose whole has to be exactly 0 is a contradiction, so leave out the ratios of an empty
  row.
- A ratio whose whole could have either sign, or whose quotient is also its part or its whole, may
  leave a sheet undecided. `limit(whole, at_least: "0")` avoids the first.
- A contradicted sheet gives no bounds, even for blanks that the error doesn't touch, and no
  warning.
- The warning is only for work on relations that are linked to a blank. It's also given if the limit
  on digits is what stops sums from being solved together.
- The smallest sets of overlapping sums are solved first, so one that uses up the effort doesn't
  cost a smaller one its answer.
- Linked sets with counts are searched smallest first too, but those in which a count has no upper
  bound come last.
- A contradiction among sums without counts names no needless relation, unless the effort for
  trimming runs out. One with counts is trimmed, but may name some.
- `-0.0` is read as `0.0`, so its sign doesn't rule out a small positive value.
- A 0 that's stated to have some significant digits is exactly 0.
- With a step, `:half_even` sends a tie to an even number of steps.
- Commas have to group the whole part, as in `1,234,567` or `12,34,567`. `1,5` is refused, and
  `1,234` is never a decimal. The minus sign `−` is read, but currency signs, parentheses and `<5`
  are refused.
- A figure that its limits leave no value, or a count that they leave no whole one, is a
  contradiction with no relations. While there is one, the relations aren't checked. An unmarked
  difference is named with its sum instead.
- A total with something subtracted is a count only if its own figure, its limits or narrowing
  through the sums shows that it isn't negative. Ratios aren't used for that, to keep rule 9.
- A contradiction needn't name a sum that makes a total a count whatever is printed. It names the
  sums behind a difference only if it needs that to be whole or a count, but shows it as a count
  either way.
- Each relation that's wrong by itself is a contradiction of its own. Each linked set of the others
  gives at most one more.
- A figure that's named twice has one value. So x = x + 1 is a contradiction, which lists x, and a
  total is exactly 100% of itself.
