# Notes

## Rules that must always hold
1. Nobody appears or vanishes: each year's population is the last one's, plus births and arrivals, minus deaths and departures.
2. A future that's followed in a SIMD lane is exactly the one that a plain run gives, person for person.
3. No age group goes negative.
4. A warning is issued when the share of futures that cross its threshold reaches the chosen level, and only then. No other part of the report warns, though the file's own words may say anything.
5. A likely range holds at least 8 futures in 10, with at most 1 in 10 on either side of it. That goes for a rounded range too.
6. The futures follow the rates that the census taker entered, and a line that can't be understood is refused, never skipped.
7. The same file, options and seed give the same report, on any number of cores.
8. A file that skips an age, or that lets anyone under 10 or over 59 have a baby, never gets a report or a ledger. To skip none, its `people` lines cover every age from 0 to their oldest, and its lines for `births`, `departures` and `returns` each cover every age from their youngest to their oldest.
9. With a `families` line, a surviving child who has possible mothers moves if they all move, and stays if they all stay.
10. `--round N` changes nothing but the table of likely ranges and the line that it adds above it. Every figure there after the census year is a multiple of N, and is less than N away from the exact figure. Without it, or with `--round 1`, nothing is rounded and there's no such line.
11. The lines under a report's title are true of the village that was projected, and each appears just when it's due. None is a warning or changes a figure, and a ledger has none of them.

## Other rules
- A warning goes by the futures that were followed, however close the call. Another seed can change it when the chance is near the level, and the report doesn't mark that.
- A warning's level is from 0.1% to 100%, in tenths. Chances are printed rounded down, so one never seems to reach a level that it doesn't, and a tiny one is "<0.1%".
- With an even number of futures, the middle one is the lower of the two. Each number's middle and range are found separately, so the groups needn't add up to the population.
- A future doesn't depend on how many others are followed, and more years only extend it.
- There are no newcomers. The only arrivals are people who left, whom the census lists as away, or, with families, who were born away.
- A year's events go by each person's age and place at its start. So a baby faces the rates for age 0 in the year after its birth, and nobody both leaves and returns in one year. A child of the oldest age for families still goes with its mothers in that year, and for a child aged A, a woman aged W weighs the birth rate for age W - A - 1. She's a possible mother if that is above 0%.
- A woman has at most one baby in a year. A mother who dies or moves in that year still has hers.
- The chances of leaving and returning apply to those who survive the year.
- People who are away grow older and die at the village's rates, though their deaths aren't in its accounts. Anyone who outlives 119, at home or away, stays 119.
- Each year's harvest is independent of the last, and changes only departures. The report says that there are no bad harvests only if the `harvest` line is missing or its chance is 0%, and not for `x1`, though that changes nothing.
- A census band is spread in the same way in every future. A tie goes to the younger age, so one person aged 14-15 is 14.
- Two lines of one kind can't cover the same age. Groups may overlap, or leave ages out.
- A refusal names one mistake. Of an age with no death rate and one at which a bad harvest would raise a chance above 100%, it names the younger, or the death rate if they're the same. A skipped age is only named if the file has no other mistake. The message then gives the first of people, births, departures and returns that skips one, and the youngest age that it skips.
- The line about a child's rate of leaving goes by the file's rates, whoever is in the census. "Every mother" is every age of women beyond those for families, with a birth rate or without, so with `families 0+` any rate above 0% gets the line.
- Each span under the title runs from the youngest to the oldest age with a rate above 0% for either sex, or is `none`.
- A rounded figure can pass the million, and its brackets are left out only where both exact ends are the same multiple. The line about rounding writes N with no comma, as the table does: "multiples of 1000".
- A line ends at any of Unicode's line breaks: LF, CR LF, CR, a vertical tab, a form feed, U+0085, U+2028 or U+2029. A file may mix them.
- A report leaves the direction marks U+061C, U+200E and U+200F out of the village's name and a threshold's words. Control characters, and those that override, embed or isolate a direction, are printed as U+FFFD. Words that are nothing but marks get no brackets in a warning.
