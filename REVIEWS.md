# Reviews

## 2027-01-07, at 7fffabc

**No bug was found.**

### What was tried
- A separate person-by-person model, written from README.md and NOTES.md. Its ranges, chances and average year agreed with the program's exactly in 400 generated villages with rates of 0% or 100%. They agreed within sampling error in 38 with other rates, with and without families, and in Upper Tarn both ways. In all 440, `--plain` gave the same report, and `--round` followed NOTES.md and changed nothing else.
- Over 400 seeds, the school's chance varies as independent futures would. The last populations of 100 ledgers give the range that the report has for those futures.
- Odd numbers, ages, options and line breaks, names in several scripts, an empty village, the file twice over, the file cut at every byte, a link, a report piped back in, and a full disk.
- 65,535 years with `--step 1`, a census of 700,000, half a million futures, 2,000 thresholds and a 20 MB file. None took over 6 s.

### For the owner to decide
None of these breaks README.md or NOTES.md. Each input is examples/upper-tarn.txt, with the change that's given.

1. **Should a range's ends go to the nearest multiple?** The ticket for `--round` says so, but they go outward, which is the open question in NOTES.md. With `--round 10`, the 43 (39-46) schoolchildren of 2032 are 40 (30-50), where the ticket gives 40 (40-50). With `--round 50` they're 50 (0-50), which sounds as if the school could be empty in five years. The report says only that the figures are "rounded to multiples", so the assembly isn't told that the ranges were widened.
2. **Should the report say what it went without?** A forgotten line of the kinds that README.md names can remove a warning or add one, with exit 0. So can a file that's cut short anywhere after its first `returns` line, if what's left still reads.
   - Without `harvest 12% x3`, the school's chance is 24.9% in place of 42.2%, and the report says that there are no warnings. Nothing in it says that there were no bad harvests.
   - Without `away 20-29 11 14`, the bus's chance is 64.5% in place of 20.3%, and there are three warnings in place of one. Without `returns 40-69 3% 3%`, it's 55.3%, again with three. The report never shows how many are away.
   - Without `families 0-14`, the school's chance is 60.7% and the bus gets a warning. The only sign is that a line under the title is missing.
3. **Should a threshold's words be allowed to hold another line?** Move the school's threshold to the end of the bus's line, as a lost line break would: `threshold population 250 30% The bus stops coming threshold schoolchildren 30 25% The school closes`. It's read as the bus's words, and the report says that there are no warnings, though the stray words do show in the table. A village's name can swallow a `families` line in the same way. README.md doesn't name this gap.

These gaps were tried too, and the owner has already accepted them:
- A close call isn't marked. With the school's level at 42%, seeds 1 and 3 warn, and seeds 2 and 4 don't.
- A band that straddles a group's ages looks exact. The same 27 children aged 5-9, counted as `people 5 1 1` and `people 6-9 12 13`, give 52 schoolchildren in 2027 in place of 48.
- `#` cuts a threshold's words short, so `School #2 closes` is printed as `School`.

## 2027-01-07, at 6db6e89

**No bug was found.** This review looked where the one above didn't.

### What was tried
- The dice, against exact binomial chances out to four standard deviations, for 60 to a million people. They aren't perfectly independent: a billion futures of one year, with `people 0-74 150 150` leaving at 12%, miss by up to 9 standard errors. But that's about 0.01 of a percentage point, a tenth of the last digit that's printed. A copy of the hash showed no correlation beyond chance in 30,000 pairs of tickets.
- Every bar of both age charts in 300 generated villages, and the census chart's counts. The evenness of 440 spread bands. The example's lines in 100 orders, and the owner's 24 cases.
- AVX2 in place of AVX-512, under valgrind. One, two and three cores against `--plain`, with futures on either side of 32, 512 and 2,048. The reports were the same.
- A level just above and just below its chance, the years on either side of a warning's, thresholds of 0 and a million, the extreme seeds, and the full 4,294,967,295 futures of one person for one year, which took 58 s.
- A named pipe, a writer and a reader that stall for a minute, a file that's replaced during 300 runs, odd file names, UTF-16 and closed streams.

### For the owner to decide
None of these breaks README.md or NOTES.md. Each input is examples/upper-tarn.txt, with the change that's given. The likeliest to do harm is first.

1. **Should a `births` line have to give its oldest age, as a count does?** A table of births often ends with "40 and over". With `births 40+ 1.5%` in place of `births 40-44 1.5%`, women have babies up to the age of 119. The school's chance falls from 42.2% to 8.9%, and the report says that there are no warnings, with exit 0. With `40-49` it's 34.6%, and the warning stays. README.md allows `40+` there and gives no caution, though `people 80+` is refused for much the same reason. In a file without families, writing "under 20" as `births 0-19 3%` likewise gives babies to infants, and 60.7% becomes 11.9%, with no warning.
2. **Should the census taker be told when the children's own rates go unused?** Suppose that many children leave for boarding school at 12. Replace `departures 0-14 1% 1%` with `departures 0-11 1% 1%` and `departures 12-14 30% 30%`. The report is the same, byte for byte, since those children go with their mothers, as the ticket for families asked. With `families 0-11` as well, the rate counts: the school's chance is 92.4% in place of 42.2%, and there are three warnings in place of one. README.md says to keep the example's `families` line, and not that its ages should end before children start to leave alone.
3. **Should a direction mark be printed as `�`?** Hebrew or Arabic text that's pasted in often holds an invisible U+200F. Put one at the end of the village's name and of the school's words. The title and the warning then show `�`, while the table of thresholds shows the same words cleanly. No figure changes.

One more gap was tried, which the owner has already accepted. Brothers and sisters aren't kept with their own mother, but that matters little in Upper Tarn. A separate model that does keep them together gave the school 40.9% and the bus 19.5% in 40,000 futures, against the program's 42.2% and 20.3%, and the same 37 (29-46) schoolchildren in 2057.
