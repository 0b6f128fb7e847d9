# Notes

## Open questions
- **Do families leave together?** The brief speaks of families leaving, but the census has only counts by age and sex. So each person leaves by a chance of their own, and only a bad harvest moves many at once. If brothers and sisters leave together, the true range of schoolchildren is wider than the one shown.
- **Who can arrive?** The brief gives a rate of return, and none for newcomers. So the only arrivals are people who left, or whom the census lists as away. Children who are born away aren't followed.
- **Does a dip count as falling below a threshold?** It does here, since a school that has closed may not open again. A future has crossed once any of its years is below the threshold, the census year included.

## Rules that must always hold
1. Nobody appears or vanishes: each year's population is the last one's, plus births and arrivals, minus deaths and departures.
2. A future that's followed in a SIMD lane is exactly the one that a plain run gives, person for person.
3. No age group goes negative.
4. A warning is issued when the share of futures that cross its threshold reaches the chosen level, and only then.
5. A likely range holds at least 8 futures in 10, with at most 1 in 10 on either side of it.
6. The futures follow the rates that the census taker entered, and a line that can't be understood is refused, never skipped.
7. The same file, options and seed give the same report, on any number of cores.

## Other rules
- A census band's people are spread evenly over its ages, in the same way in every future.
- A year's events go by each person's age and place at its start. So a baby faces the rates for age 0 in the year after its birth, and nobody both leaves and returns in one year.
- Only women at home have babies, and at most one in a year. A mother who dies or leaves in that year still has hers, and the baby stays.
- The chances of leaving and returning apply to those who survive the year.
- People who are away grow older and die at the village's rates. Their deaths aren't in its accounts.
- Each year's harvest is independent of the last, and changes only departures. A file is refused if a bad harvest would raise a chance of leaving above 100%.
- Ages end at 119, and anyone who outlives that stays 119. Groups may overlap, or leave ages out.
- A future can hold 1,000,000 people, at home and away together, since each person needs a ticket of their own for the dice. A larger census is refused, and if any future grows past that, there's no report.
- Years go up to 65,535, and futures up to 4,294,967,295.
- A warning's level is from 0.1% to 100%, in tenths. Chances are printed rounded down, so one never seems to reach a level that it doesn't, and a tiny one is "<0.1%".
- With an even number of futures, the middle one is the lower of the two. Each number's middle and range are found separately, so the groups needn't add up to the population.
- A line ends at any of Unicode's line breaks: LF, CR LF, CR, a vertical tab, a form feed, U+0085, U+2028 or U+2029. A file may mix them.
- Two lines of one kind can't cover the same age.
- The seed is 1 unless another is given. A future doesn't depend on how many others are followed, and more years only extend it.
