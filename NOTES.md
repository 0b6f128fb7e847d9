# Notes

## Open questions
None.

## Rules that must always hold
1. Nobody appears or vanishes: each year's population is the last one's, plus births and arrivals, minus deaths and departures.
2. A future that's followed in a SIMD lane is exactly the one that a plain run gives, person for person.
3. No age group goes negative.
4. A warning is issued when the share of futures that cross its threshold reaches the chosen level, and only then. No other part of the report warns, though the file's own words may say anything.
5. A likely range holds at least 8 futures in 10, with at most 1 in 10 on either side of it.
6. The futures follow the rates that the census taker entered, and a line that can't be understood is refused, never skipped.
7. The same file, options and seed give the same report, on any number of cores.
8. A file that skips an age never gets a report or a ledger. Its `people` lines cover every age from 0 to their oldest, and its lines for `births`, `departures` and `returns` each cover every age from their youngest to their oldest.

## Other rules
- A future has crossed a threshold once any of its years is below it, the census year included. So a village that starts below a threshold always gets its warning, even if it grows from then on.
- A warning goes by the futures that were followed, however close the call. Another seed can change it when the chance is near the level, and the report doesn't mark that.
- There are no newcomers. The only arrivals are people who left, or whom the census lists as away.
- Each person leaves by a chance of their own, and only a bad harvest moves many at once. Families moving together, and children born away, are wanted as a separate piece of work.
- A census band's people are spread evenly over its ages, in the same way in every future. A tie goes to the younger age, so one person aged 14-15 is 14.
- A year's events go by each person's age and place at its start. So a baby faces the rates for age 0 in the year after its birth, and nobody both leaves and returns in one year.
- Only women at home have babies, and at most one in a year. A mother who dies or leaves in that year still has hers, and the baby stays.
- The chances of leaving and returning apply to those who survive the year.
- People who are away grow older and die at the village's rates. Their deaths aren't in its accounts.
- Each year's harvest is independent of the last, and changes only departures. A file is refused if a bad harvest would raise a chance of leaving above 100%.
- Ages end at 119, and anyone who outlives that stays 119. Groups may overlap, or leave ages out.
- A future can hold 1,000,000 people, at home and away together, since each person needs a ticket of their own for the dice. A larger census is refused, and if any future grows past that, there's no report.
- Years go up to 65,535, and futures up to 4,294,967,295.
- A warning's level is from 0.1% to 100%, in tenths. Chances are printed rounded down, so one never seems to reach a level that it doesn't, and a tiny one is "<0.1%".
- With an even number of futures, the middle one is the lower of the two. Each number's middle and range are found separately, so the groups needn't add up to the population.
- A line ends at any of Unicode's line breaks: LF, CR LF, CR, a vertical tab, a form feed, U+0085, U+2028 or U+2029. A file may mix them.
- Two lines of one kind can't cover the same age.
- A skipped age is only named if the file has no other mistake. The message gives the first of people, births, departures and returns that skips one, and the youngest age that it skips.
- The seed is 1 unless another is given. A future doesn't depend on how many others are followed, and more years only extend it.
