# Notes

## Open questions
- **Do families leave together?** The brief speaks of families leaving, but the census has only counts by age and sex. So each person leaves by a chance of their own, and only a bad harvest moves many at once. If brothers and sisters leave together, the true range of schoolchildren is wider than the one shown.
- **Who can arrive?** The brief gives a rate of return, and none for newcomers. So the only arrivals are people who left, or whom the census lists as away. Children who are born away aren't followed.
- **Does a dip count as falling below a threshold?** It does here, since a school that has closed may not open again. A future has crossed once any of its years is below the threshold, the census year included.

## Rules that must always hold
1. Nobody appears or vanishes: each year's population is the last one's, plus births and arrivals, minus deaths and departures.
2. A future that's followed in a SIMD lane is exactly the one that a plain run gives, person for person.
3. No age group goes negative.
4. A warning is issued when the share of futures that cross its threshold reaches the chosen level, and only then.
5. A likely range holds at least 8 futures in 10, with at most 1 in 10 on either side of it.
6. The futures follow the rates that the census taker entered, and a line that can't be understood is refused, never skipped.
7. The same file, options and seed give the same report, on any number of cores.
