# Notes

## Rules that must always hold
1. Nobody appears or vanishes: each year's population is the last one's, plus births and arrivals, minus deaths and departures.
2. A future that's followed in a SIMD lane is exactly the one that a plain run gives, person for person.
3. No age group goes negative.
4. A warning is issued when the share of futures that cross its threshold reaches the chosen level, and only then. No other part of the report warns, though the file's own words may say anything.
5. A likely range holds at least 8 futures in 10, with at most 1 in 10 on either side of it. That goes for a rounded range too.
6. The futures follow the rates that the census taker entered, and a line that can't be understood is refused, never skipped.
7. The same file, options and seed give the same report, on any number of cores.
8. A file that skips an age, or that lets anyone under 10 or over 59 have a baby, never gets a report or a ledger. To skip none, its `people` lines cover every age from 0 to their oldest, and its lines for `births`, `departures` and `returns` each cover every age from their youngest to their oldest.
9. With a `families` line, a surviving child who has possible mothers moves if they all move, and stays if they all stay.
10. `--round N` changes nothing but the table of likely ranges and the line that it adds above it. Every figure there after the census year is a multiple of N, and is less than N away from the exact figure. Without it, or with `--round 1`, nothing is rounded and there's no such line.
11. The lines under a report's title are true of the village that was projected, and each appears just when it's due. None is a warning or changes a figure, and a ledger has none of them.

## Other rules
- A future has crossed a threshold once any of its years is below it, the census year included. So a village that starts below a threshold always gets its warning, even if it grows from then on.
- A warning goes by the futures that were followed, however close the call. Another seed can change it when the chance is near the level, and the report doesn't mark that.
- There are no newcomers. The only arrivals are people who left, whom the census lists as away, or, with families, who were born away.
- Without families, each person moves by a chance of their own, and only women at home have babies, who stay even if their mother leaves that year.
- With families, women who are away have babies too. Those aren't births in the accounts, but they count toward the million.
- With families, a newborn goes with its own mother. It's a birth and a departure if she leaves that year, and an arrival if she returns. If she stays or dies, it stays where it was born.
- After that, a child aged A goes with its possible mothers. Each woman aged W in its place who survives the year weighs the birth rate for age W - A - 1, and is one if that is above 0%. Its chance of moving is the weight of those who move, divided by the weight of them all. That's rounded to the nearest 0.0001%, and then stands in for the file's rate, which a bad harvest doesn't multiply again. A child with no possible mother moves by the file's rates.
- The ages for families start at 0, and can't include one with a birth rate above 0%. So a mother is never a child.
- The line about a child's rate of leaving goes by the file's rates, whoever is in the census. "Every mother" is every age of women beyond those for families, with a birth rate or without, so with `families 0+` any rate above 0% gets the line.
- A `harvest` line with `x1` still has bad harvests, though they change nothing, so the report doesn't say that there are none.
- A census band's people are spread evenly over its ages, in the same way in every future. A tie goes to the younger age, so one person aged 14-15 is 14.
- A year's events go by each person's age and place at its start. So a baby faces the rates for age 0 in the year after its birth, and nobody both leaves and returns in one year. A child of the oldest age for families still goes with its mothers in that year.
- A woman has at most one baby in a year. A mother who dies or moves in that year still has hers.
- The chances of leaving and returning apply to those who survive the year.
- People who are away grow older and die at the village's rates. Their deaths aren't in its accounts.
- Each year's harvest is independent of the last, and changes only departures. A file is refused if a bad harvest would raise a chance of leaving above 100%.
- Ages end at 119, and anyone who outlives that stays 119. Groups may overlap, or leave ages out.
- A future can hold 1,000,000 people, at home and away together, since each person needs a ticket of their own for the dice. A larger census is refused, and if any future grows past that, there's no report.
- `--years` and `--step` go from 1 to 65,535, and `--futures` and `--ledger` from 1 to 4,294,967,295. Any other whole number is refused with those limits.
- A warning's level is from 0.1% to 100%, in tenths. Chances are printed rounded down, so one never seems to reach a level that it doesn't, and a tiny one is "<0.1%".
- With an even number of futures, the middle one is the lower of the two. Each number's middle and range are found separately, so the groups needn't add up to the population.
- With `--round`, the middle future goes to the nearest multiple, with a half going up. A range's low end goes down and its high end goes up, even around a certain figure, to keep rule 5. So a rounded figure can pass the million, and brackets are left out only where both exact ends are the same multiple.
- The line about rounding writes N as the table writes its figures, with no comma: "multiples of 1000".
- A line ends at any of Unicode's line breaks: LF, CR LF, CR, a vertical tab, a form feed, U+0085, U+2028 or U+2029. A file may mix them.
- A report leaves the direction marks U+061C, U+200E and U+200F out of the village's name and a threshold's words. Control characters, and those that override, embed or isolate a direction, are printed as U+FFFD. Words that are nothing but marks get no brackets in a warning.
- Two lines of one kind can't cover the same age.
- A skipped age is only named if the file has no other mistake. The message gives the first of people, births, departures and returns that skips one, and the youngest age that it skips.
- The seed is 1 unless another is given. A future doesn't depend on how many others are followed, and more years only extend it.
