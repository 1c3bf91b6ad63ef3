# Notes

## Open questions about the spec
- **May overlapping relations ever be called consistent?** We say yes, but only with exact values
  that have been checked against every figure and relation. Otherwise the verdict is `undecided`.
- **Is 0 out of 0 a percentage?** We say no. A ratio whose whole has to be exactly 0 is a
  contradiction, so leave out the ratios of an empty row.
- **Are counts whole numbers?** The spec speaks only of intervals, so a true value may be any
  fraction. "50% of exactly 3 people" is not rejected.
- **Is narrowing enough where relations overlap?** The spec asks for no more, so we don't solve
  equations together. Given only x + y and x - y, or a new value and its rate of change, the blanks
  get no bounds. An honest two-way table of 8 by 8 is undecided at the default `effort`. Linear
  programming would decide any sheet of sums, at more cost in code and time.
- **Should we try each sign of a ratio's whole?** We don't, since the cases double with each ratio.
  So a sheet with no overlap can be undecided if a whole is an unlimited blank or is printed as 0.
  `limit(whole, at_least: "0")` avoids that.
- **Should a contradicted sheet still bound the blanks that the error doesn't touch?** We give no
  bounds at all, so that none is taken from a sheet that's known to be wrong.

## Rules that must always hold
1. Figures that were honestly rounded from consistent values are never rejected.
2. A figure stands for exactly the values that its rule rounds to it, ties included or left out as
   the rule says. Trailing zeros count, so 12.50 says more than 12.5.
3. The bounds for a blank never leave out a value that it could have.
4. My figures are never called consistent just because no contradiction turned up.
5. A contradiction names figures and relations that really can't all be right.
6. A real error is found whenever the relations don't overlap, as far as README.md's limits allow.
7. Nothing that I put on a sheet makes a call panic. A mistake fails with a `Problem`, and changes
   nothing.

## Other rules
- `-0.0` is read as `0.0`, so its sign doesn't rule out a small positive value.
- A 0 that's stated to have some significant digits is exactly 0.
- With a step, `:half_even` sends a tie to an even number of steps.
- Commas have to group the whole part, as in `1,234,567` or `12,34,567`. `1,5` is refused, and
  `1,234` is never a decimal. The minus sign `−` is read, but currency signs, parentheses and `<5`
  are refused.
- A figure that its limits leave no value is a contradiction with no relations. While there is one,
  the relations aren't checked.
- Each relation that's wrong by itself is a contradiction of its own. Each linked set of the others
  gives at most one more.
- A figure that's named twice has one value. So x = x + 1 is a contradiction, which lists x, and a
  total is exactly 100% of itself.
