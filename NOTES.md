# Notes

## Open questions about the spec
None.

## Rules that must always hold
1. Figures that were honestly rounded from consistent values are never rejected.
2. A figure stands for exactly the values that its rule rounds to it, ties included or left out as
   the rule says. Trailing zeros count, so 12.50 says more than 12.5.
3. The bounds for a blank never leave out a value that it could have.
4. My figures are never called consistent just because no contradiction turned up. It takes exact
   values that have been checked against all that I stated, whether or not the relations overlap.
5. A contradiction names figures and relations that really can't all be right.
6. A real error is found whenever the relations don't overlap, as far as README.md's limits allow.
7. Nothing that I put on a sheet makes a call panic. A mistake fails with a `Problem`, and changes
   nothing.
8. Within the limits on work, a sheet of sums is always decided, however they overlap, and a blank's
   bounds are just the values that it could have.
9. A ratio hides nothing that the sums show. If the sheet without its ratios is contradicted, so is
   the whole sheet, and a blank's bounds are never wider than they are without the ratios.

## Other rules
- A true value may be any fraction, so "50% of exactly 3 people" isn't rejected.
- A ratio whose whole has to be exactly 0 is a contradiction, so leave out the ratios of an empty
  row.
- A ratio whose whole could have either sign, or whose quotient is also its part or its whole, may
  leave a sheet undecided. `limit(whole, at_least: "0")` avoids the first.
- A contradicted sheet gives no bounds, even for blanks that the error doesn't touch.
- The smallest sets of overlapping sums are solved first, so one that uses up the effort doesn't
  cost a smaller one its answer.
- A contradiction among sums names no needless relation, unless the effort for trimming runs out.
- `-0.0` is read as `0.0`, so its sign doesn't rule out a small positive value.
- A 0 that's stated to have some significant digits is exactly 0.
- With a step, `:half_even` sends a tie to an even number of steps.
- Commas have to group the whole part, as in `1,234,567` or `12,34,567`. `1,5` is refused, and
  `1,234` is never a decimal. The minus sign `−` is read, but currency signs, parentheses and `<5`
  are refused.
- A figure that its limits leave no value is a contradiction with no relations. While there is one,
  the relations aren't checked.
- Each relation that's wrong by itself is a contradiction of its own. Each linked set of the others
  gives at most one more.
- A figure that's named twice has one value. So x = x + 1 is a contradiction, which lists x, and a
  total is exactly 100% of itself.
