# rounded

This Stet package checks whether the rounded figures in a report could all be honest. Rounded parts
often don't add up to their total, and it's hard to tell by eye when that's a real error. Three
shares printed as 33% can add up to 100, but three printed as 33.0% can't.

You put the figures on a *sheet*, as they were printed, along with the sums and ratios that relate
them. The package treats each figure as the exact range of values that round to it, and narrows
those ranges through your relations. It tells you which figures contradict each other, or else gives
bounds for any that were left blank. It uses exact fractions throughout, and no ports, so it can't
reach your files or the network.

## Catching an error
Add the package to your project with `stet add PATH/TO/THIS/FOLDER local/rounded`. Then put this in
its src/main.stet, and run it with `stet run`. To try it without a project, run
`stet run demo/typo.stet` in this folder.

```stet
import local/rounded { Sheet }

fn main() {
  var sheet = Sheet.new()
  sheet.figure("rent", "41.2", :half_up)
  sheet.figure("wages", "35.6", :half_up)
  sheet.figure("other", "12.9", :half_up)
  sheet.figure("costs", "89.9", :half_up)
  sheet.sum("costs", ["rent", "wages", "other"])
  Console.print("{sheet.check()}")
}
```

It prints:

```text
contradicted: these figures can't all be honest
costs = rent + wages + other can't hold for
  rent: 41.2 in [41.15, 41.25)
  wages: 35.6 in [35.55, 35.65)
  other: 12.9 in [12.85, 12.95)
  costs: 89.9 in [89.85, 89.95)
```

A square bracket includes its end, and a round one leaves it out. The parts come to less than 89.85,
so their total could have been printed as 89.8, but not as 89.9.

## Bounding a blank
This poll doesn't say how many people were unsure:

```stet
import local/rounded { Sheet }

fn main() {
  var sheet = Sheet.new()
  sheet.figure("yes", "47%", :half_up)
  sheet.figure("no", "41.4%", :half_up)
  sheet.blank("unsure")
  sheet.figure("all", "100%", :exact)
  sheet.sum("all", ["yes", "no", "unsure"])

  match sheet.check() {
    :contradicted(found) => for contradiction in found { Console.print("{contradiction}") }
    :consistent(bounds, _) => Console.print("Could be honest. Unsure is in {bounds["unsure"]}")
    :undecided(_) => Console.print("No error was found, but there may be one")
  }
}
```

That prints `Could be honest. Unsure is in (11.05, 12.15]`. There is a longer example in
demo/main.stet.

## Describing a sheet
Add each figure under a name of your choice, and then state the relations between those names.

| Call | What it says |
|-|-|
| `figure(name, printed, rule)` | A figure as printed, such as `-1,234.50`, `33%` or `1.20e6`. It was rounded at its last digit, even if that's a zero. A % sign is only a label, so `33%` is the number 33. |
| `figure(name, printed, rule, :step("1000"))` | It was rounded to a multiple of that number. |
| `figure(name, printed, rule, :significant(2))` | It was rounded to that many significant digits. |
| `blank(name)` | A figure that wasn't printed. It may be anything, even negative. |
| `limit(name, at_least: "0", at_most: "4")` | Exact limits on any figure's true value. Give either or both. |
| `count(name)` | Any figure's true value is a whole number, 0 or more. Its rounding and limits still apply. A total of counts needs no mark. |
| `sum(total, parts, minus: others)` | total = the parts, less any others |
| `percent(share, part, whole)` | share = 100 × part / whole |
| `ratio(quotient, part, whole, per: 1)` | quotient = per × part / whole |

A call fails with a `Problem`, and changes nothing, if a name is unknown or taken, a number can't be
read or is too long, a figure is finer than its stated precision, or a step, a digit count or `per`
isn't positive.

A figure's rule says how it was rounded.

| Rule | `3` stands for | |
|-|-|-|
| `:exact` | 3 | not rounded |
| `:nearest` | [2.5, 3.5] | for when you don't know how ties went |
| `:half_up`, `:half_down` | [2.5, 3.5), (2.5, 3.5] | ties away from 0, or toward it |
| `:half_ceiling`, `:half_floor` | [2.5, 3.5), (2.5, 3.5] | ties to the greater, or the lesser |
| `:half_even` | (2.5, 3.5) | ties to the even one |
| `:down`, `:up` | [3, 4), (2, 3] | toward 0, or away from it |
| `:floor`, `:ceiling` | [3, 4), (2, 3] | to the lesser, or the greater |

## The verdict
`sheet.check()` returns one of three verdicts, which you can match on or print.

- **`:contradicted(found)`** means that the figures can't all be honest.
- **`:consistent(bounds, values)`** means that they could all be honest, and `values` shows how.
- **`:undecided(bounds)`** means that neither was shown. **This isn't a pass.**

Each contradiction lists `figures` and `relations` that can't all be right. It has every figure
whose printed value or limits it depends on, and the sums that bring those in, but may leave out a
sum that makes a total a count whatever is printed. A figure's `is_count` says whether it's a count,
by its mark or as a total of counts, and it then prints with "(a count)". More errors may turn up
once those are mended.

Relations *overlap* if they form a loop through figures that aren't exact, as a table's rows and
columns do. Sums that overlap are solved together, so a sheet that has only sums and no counts is
undecided only if it reaches a limit on work. Another sheet can also be undecided in these cases:
- It has counts, and isn't of a kind that's listed under "Counts".
- It has ratios, and its relations overlap.
- A ratio's quotient is also its part or its whole.
- A ratio's whole could have either sign. `limit(whole, at_least: "0")` avoids that.

A contradiction is trimmed to the relations that it needs. It may still name needless ones in those
cases, if the effort runs out, or on any sheet with counts. In a large table of counts with
percentages, it may name many.

`bounds` has an `Interval` for every figure, blank or not, and `verdict.bounds(name)` looks one up.
Its `low` and `high` each have an exact `value` and `is_included`, or are none if it's unbounded. It
also has `has(value)`, and `widened(places)` for display.

## Counts
A report gives three shares, but doesn't say how many people were asked:

```stet
import local/rounded { Sheet }

fn main() {
  var sheet = Sheet.new()
  sheet.blank("asked")
  sheet.limit("asked", at_most: "200")
  for (name, share) in [("yes", "40.5%"), ("no", "35.1%"), ("unsure", "24.3%")] {
    sheet.blank(name)
    sheet.count(name)
    sheet.figure("share of {name}", share, :half_up)
    sheet.percent("share of {name}", name, "asked")
  }

  sheet.sum("asked", ["yes", "no", "unsure"])
  if sheet.check() is :consistent(bounds, _) { Console.print("Asked: {bounds["asked"]}") }
}
```

That prints `Asked: [37, 185]`. A count's bounds have whole, included ends, or no upper end, and
they narrow the figures that are linked to it.

**A total of counts needs no mark,** which is why `asked` has none. If all the other figures in a
sum are counts, its total is a count, just as if you had marked it, and so is a total of such
totals. One such sum is enough. The total may be printed or blank, and the marks may come before or
after the sum. These still need a mark of their own:
- A part, a ratio's quotient, and the total of a sum that names no other figure.
- A total with `minus` that might be negative, as 3 - 5 honestly is. It needs no mark if its own
  figure or limits allow no negative whole number, or if narrowing through the sums shows that.
  Ratios aren't used for this, nor are sums solved together. `limit(total, at_least: "0")` is always
  enough.
- A total that its own sum names again, if that could leave it a fraction or negative, as in
  t = t + a or t = a - t, or if the sum gives only a multiple of it, as t = a + a - t gives 2t.

**A difference of counts is still whole,** even if it may be negative, so none is -41.5% of 37. If a
sum's other figures are all counts, exact whole numbers or totals like this one, its total is whole,
unless the sum could make it a fraction, as t = a - t can. Its bounds have whole, included ends
wherever they have ends, though those needn't be its least and greatest values. Being whole doesn't
make it a count, or show it as one.

With the default limits, each of these kinds of sheet is decided, and each blank count's bounds are
its least and greatest possible values. So is such a linked set among others, while the effort
lasts. A total that needs no mark is a count here too.

| Kind | Reach | Time |
|-|-|-|
| Shares or means of one whole | Up to 10 counts, each the part in a ratio whose printed quotient is in no other relation. They may add up to the whole, which is exact, or a count with up to 10,000 values. | Mostly under a second, and up to about 4 for numbers of 190 digits |
| Sums of counts | Every figure is a count, and no sum names one twice. The sums don't overlap, or they form a table with its totals, up to 50 by 10 with 100 blanks. Its cells may have printed percentages of its exact totals. | Up to about 2 seconds |
| Any small sheet of sums | Up to 20 sums, whose counts' own figures and limits allow up to 1,000 combinations | Mostly under a second, and see below |
| Separate percentages of exact wholes | Any number, since they need no effort | About a second for 10,000 |

In a small sheet of sums, blanks that are each in just one sum cost little, even if there are
thousands. But twenty sums can be a lot of work if they share 100 or more unmarked figures, each in
about half of them. Such a sheet takes seconds without its marks, and with them it may take about 10
or need more effort. On any other kind of sheet, it helps to give each count an upper limit.

## How narrow the bounds are
Bounds always hold every value that a figure could have. Within the limits on work, they're also as
narrow as they can be for these figures:
- Any figure on a sheet that has no counts, and none of the cases under "The verdict" that could
  leave it undecided.
- A blank on a sheet that has only sums and no counts, however the sums overlap.
- A blank count on a kind of sheet that's listed under "Counts". Some values between its ends may
  still be impossible, as 38 to 73 are for `asked` above. To try one, limit the count to it.

**Any other bounds may be wider than they need be.** For example, a bound that takes several sums
together may not go on through a ratio. But ratios hide nothing, and within the limits on work nor
do marks: a sheet that's contradicted without them is contradicted with them, and no blank's bounds
get wider.

**Reaching a limit on work can widen any bounds, even on a consistent sheet.** That can happen to a
small sheet of sums with counts, if it has more than 50 unmarked figures. So before you rely on a
blank being well hidden, call `report` in place of `check`. It gives the same verdict, and one
warning for the whole sheet:

```stet
report = sheet.report()
Console.print("{report.verdict}")
if report.has_unfinished_bounds { Console.print("The bounds may be too wide. Try more effort.") }
```

`has_unfinished_bounds` is true if the effort ran out before the blanks' bounds were finished,
whether the sheet is consistent or undecided, though they may happen to be right. If it's false,
lack of effort hasn't widened the bounds that are listed above. It promises nothing about other
bounds, or about the limits on digits and rounds.

## Limits on work
The default limits are those of `Sheet.new(Limits { digits: 200, rounds: 20, effort: 10 })`.
`digits` limits the length of a number, and `rounds` limits the rounds of narrowing. `effort` limits
the work of solving sums together, searching counts, trimming a contradiction and searching for
values. This table shows how far the defaults reach.

| With the defaults | Reach | Time |
|-|-|-|
| A 50 by 10 table, with all its totals and up to 100 blanks | Decided, with exact bounds | Under a second |
| A table of 100 by 20, 300 by 10 or 70 by 70, or a loop of 1,000 sums | Decided, but the effort may run out on its blanks' bounds | Up to about 10 seconds, with 100 blanks |
| A three-way table of 20 by 10 by 5 | May be undecided, with or without marks | Up to about 20 seconds |
| A table of 500 by 10 or 100 by 100, or 10,000 overlapping sums | Often undecided | A few seconds, and up to about 500 MB |
| An honest table up to 20 by 10, with all its totals, percentages of its rows, its columns or both, and no marks or blanks | Consistent wherever an effort of 100,000 shows that, which is most of them. The rest are undecided | Mostly under a second, and up to about 7. An undecided one with very long figures may take 20 |
| 200 series of 24 months, with blank changes and printed growth rates | Usually consistent | About 20 seconds |
| 10,000 relations that don't overlap | Needs no effort, except to trim a contradiction or to search counts | A second or two, or ten times that for one chain of ratios |
| Counts that could be searched forever, as in 2x = 2y + 1 | Undecided | A second or two, and up to about 500 MB for thousands of counts |

All of a sheet's overlapping sums share its effort, and so do all of its counts, and all of its
tables with percentages. So give each large table a sheet of its own. More effort reaches further,
and may take that much more time and memory. At 0, sums aren't solved together, and counts aren't
searched.

## What's proved
These hold for any sheet and any `Limits`, where true values are fractions of any size. They're
claimed on `Sheet`'s own methods, in words that meaning.stet defines, and they rely on the claims of
`big` and the standard library.

**Describing a sheet**
- A plain decimal such as `33`, `-12.50` or `41.0%` is read with every digit that it shows, so
  trailing zeros count. It's refused only if it's too long. Reading other forms is only tested.
- Once it's read, a figure stands for exactly the values that its rule rounds to it, whether at its
  last digit, to a step or to significant digits. It isn't refused if there's such a value, its name
  is new, and its step or digit count is valid.
- A blank may have any value. A limit removes just the values beyond it, and keeps its own end.
- `count` marks just the figure that you name, and removes just those of its values that aren't
  whole numbers, 0 or more. Marking twice changes nothing. It fails only for an unknown name.
- `sum`, `percent` and `ratio` add just the relation that you stated. They fail only for an unknown
  name, or a `per` below 1.
- Each call leaves the other figures and relations as they were, and one that fails changes nothing.

**Checking it,** by `check` or `report`
- If some true values fit all that you stated, the sheet isn't contradicted, and each figure's value
  is within the bounds that are returned under its name. Treating totals as counts doesn't change
  that.
- A contradicted sheet has at least one contradiction. Each names figures and relations that are on
  the sheet, and shows which figures you marked. What it names can't all be right, as long as the
  figures that it shows as counts really are counts.
- If your marks and relations are right, every contradiction names a figure whose printed value or
  limits are wrong. So one mistyped figure on an otherwise honest sheet is always named.
- A contradiction may also show a sum's unmarked total as a count. It isn't proved that such a total
  really is one, and a typo can make a fall look like a count.
- A sheet is called consistent only if the values that come with it fit all that you stated, so
  every count is a whole number, 0 or more. That's checked on every call, by a check that's proved.
- A check always ends, even if a count has no upper limit.

**Panics**
- No call on a `Sheet` panics, and nor does reading or printing a verdict, a problem, an `Interval`
  or a `Fraction` (proved.stet), with these exceptions:
  - `big`'s greatest common divisor isn't proved to divide its numbers. That's checked each time
    that a fraction is reduced, and would panic if it were false.
  - The stack or the memory could run out. The search for values and `big` recurse, by halves.
    `Limits.digits` is what stops a text such as `1e999999999` from filling the memory.
  - `Fraction.new` requires a positive denominator, and `Limits` can't be built with a negative
    field or with 0 rounds.

## What's only tested
The tests check these things, but nothing proves them:
- A number is read if it has commas, an exponent, spaces, a `+` or `−`, or no digit before its
  point, and text that isn't a number is refused.
- Errors are found and bounds are narrowed. The proofs would allow a check that always said
  "undecided", with no bounds on anything. Without counts or overlap, and with the exceptions above,
  a sheet is decided, its bounds are as narrow as they can be, and a contradiction names no needless
  relation (unless `effort` runs out). Where relations overlap, the bounds are as narrow as any one
  relation makes them, even if the sheet is undecided.
- Overlapping sums without counts are decided, with exact bounds for blanks and no needless
  relation blamed, and ratios hide none of that. An unproved search (simplex.stet) proposes
  values, or multiples of the sums to add up, and proved code checks the values or does the adding.
  So a slip in the search could cost an answer, but couldn't give a wrong one.
- The kinds of sheet under "Counts" are decided, with exact bounds for blank counts. A count's
  bounds have whole ends, as a whole total's do, and marks hide nothing. Where to split a count's
  range is unproved (plan.stet), but only proved code drops a half, so a slip there couldn't give a
  wrong answer either.
- A total needs no mark just where "Counts" says so, and it gets the answers that a mark would give.
  The order of marks and sums doesn't matter.
- A contradiction names the sums that bring a mistyped figure in.
- A call fails with the right `Problem`, text is printed as shown, and a verdict's figures are in
  the order that you added them.
- Fractions are in lowest terms, so that `==` compares their values.
- There's a warning just when the effort runs out on the blanks' bounds.
- A check keeps to its `Limits`, is fast, and reaches tables with percentages.

tests/generated.tests builds sheets from known true values, with every rule and kind of precision,
limits of either sign, figures that a relation repeats, long chains, and both the default `Limits`
and tight ones. tests/sums.tests compares random sheets of sums, with and without counts, against a
slow, exact model, and tests/shares.tests does the same for shares of one whole.

## Working on the package
`stet prove` proves the claims, and `stet test --scripts` runs the tests and the timed scripts in
test/. CI doesn't run the two checks in slow/, which time the 200 series and a search with no end.
Build each one so that it's optimized, as in `stet build slow/endless.stet && tmp/endless`.

Start reading at `Sheet.report` in rounded.stet. It marks the totals of counts (totals.stet) and
calls solve.stet. That narrows the figures (network.stet), solves overlapping sums (overlap.stet)
and searches the counts (counts.stet). Then it either trims the contradictions (blame.stet) or looks
for values that fit (example.stet). budget.stet lists what each step may spend.
