// Reads the file that the census taker writes. README.md describes its lines.
import ./village {
  Age, Ages, BadHarvest, Chance, Factor, Group, Level, Multiple, Percent, Share, Threshold, Village,
  age_count, all_ages, max_people, men, oldest, women,
}

// What's wrong with a file. It has no line if the fault is in the file as a whole.
pub data Mistake { line_number: Int?, message: Text }

pub Mistake is Shown {
  fn text(self) -> Text {
    if @line_number is some(number) { "line {number}: {@message}" } else { @message }
  }
}

// What's wrong with the line that's being read.
data BadLine { message: Text }

// The word that starts a line, and an example of the rest.
table Keyword    | example: Str                              | is_required: Bool | repeats: Bool {
  village        | "Upper Tarn"                              | true              | false
  year           | "2027"                                    | true              | false
  people         | "5-9 12 11"                               | true              | true
  away           | "20-24 3 5"                               | false             | true
  births         | "20-29 14%"                               | true              | true
  boys           | "51.2%"                                   | false             | false
  deaths         | "65-74 2.4% 3.1%"                         | true              | true
  departures     | "15-24 5% 6%"                             | true              | true
  returns        | "20-39 6% 7%"                             | true              | true
  harvest        | "12% x3"                                  | false             | false
  schoolchildren | "6-14"                                    | false             | false
  workers        | "15-64"                                   | false             | false
  elders         | "65+"                                     | false             | false
  threshold      | "schoolchildren 25 20% The school closes" | false             | true
  families       | "0-14"                                    | false             | false
}

type Reader {
  village: Village = Village {},
  seen: Set<Keyword> = Set(),
  covered: Set<(Keyword, Int)> = Set(),  // The ages that each kind of line has been given for.
  headcount: Int = 0,
}

pub fn parse(text: Str) -> Village {
  claim if succeeds {
    last Reader.check_whole(checked) returned _ and checked.village == result
  }

  claim if succeeds { result.has_only_adult_mothers() }
  claim if succeeds { result.has_plausible_births() }

  var reader = Reader {}
  for index, line in with_plain_breaks(text.trim_prefix("\u{feff}")).lines() {
    (content, _comment) = line.cut('#')
    reader.read_line(content.words().list()) catch BadLine(bad) {
      fail Mistake { line_number: index + 1, message: bad.message }
    }
  }

  reader.check_whole()
  reader.village
}

// Unicode's line breaks other than LF. CR LF is a single break, so it has to come before CR.
const other_breaks: List<Text> = ["\r\n", "\r", "\u{b}", "\u{c}", "\u{85}", "\u{2028}", "\u{2029}"]

// Ends every line with LF. Otherwise a comment or a threshold's words would swallow the next line.
fn with_plain_breaks(text: Str) -> Text {
  var plain: Text = text
  for line_break in other_breaks { plain = plain.replace(line_break, "\n") }
  plain
}

fn Reader.read_line(edit self, words: [Str]) {
  claim if (old @village).has_plausible_births() { @village.has_plausible_births() }

  first = words.first() else return
  keyword = Keyword.from_name(first) else {
    known = Keyword.all.map(each => each.name).join(", ")
    fail BadLine { message: "a line can't start with \"{first}\", only with one of: {known}" }
  }

  match (keyword, words[1..]) {
    (:village, [_, ..]) => @village.name = words[1..].join(" ")
    (:year, [year]) => @village.census_year = u16(parse_whole(year, "a year", u16.max_value()))
    (:people | :away, [ages, female, male]) => @read_census(keyword, ages, [female, male])
    (:births, [ages, chance]) => @read_births(ages, chance)
    (:boys, [share]) => @village.boys = parse_chance(share)
    (:deaths | :departures | :returns, [ages, female, male]) =>
      @read_rates(keyword, ages, [female, male])
    (:harvest, [chance, factor]) => @village.bad_harvest = parse_harvest(chance, factor)
    (:schoolchildren, [ages]) => @village.schoolchildren = parse_ages(ages)
    (:workers, [ages]) => @village.workers = parse_ages(ages)
    (:elders, [ages]) => @village.elders = parse_ages(ages)
    (:threshold, [group, people, level, ..]) =>
      @village.thresholds.push(parse_threshold(group, people, level, words[4..]))
    (:families, [ages]) => @village.families = parse_families(ages)
    else => fail BadLine { message: "expected a line like \"{keyword.name} {keyword.example}\"" }
  }

  if @seen.has(keyword) and not keyword.repeats {
    fail BadLine { message: "there's already a line for {keyword.name}" }
  }

  @seen.add(keyword)
}

// Reads a line's ages, which no earlier line of its kind may have had.
fn Reader.cover(edit self, keyword: Keyword, word: Str) -> Ages {
  ages = parse_ages(word)
  for age in ages.first..=ages.last {
    if @covered.has((keyword, age)) {
      fail BadLine { message: "an earlier {keyword.name} line already covers age {age}" }
    }

    @covered.add((keyword, age))
  }

  ages
}

fn Reader.read_census(edit self, keyword: Keyword, band: Str, counts: [Str; 2]) {
  ages = @cover(keyword, band)

  // Spreading "80+" over all of its ages would fill the village with centenarians.
  if band.ends_with("+") {
    fail BadLine { message: "a count needs the band's oldest age too, as in 80-89" }
  }

  for sex in [women, men] {
    count = parse_whole(counts[sex], "a number of people", max_people)
    @headcount += count
    if @headcount > max_people {
      fail BadLine { message: "the census has over {max_people.with_commas()} people" }
    }

    edit people = if keyword is :away { @village.away } else { @village.home }
    village.spread(edit people[sex], ages, u32(count))
  }
}

const childbearing = Ages { first: 10, last: 59 }

fn Reader.read_births(edit self, band: Str, chance: Str) {
  ages = @cover(:births, band)
  rate = parse_chance(chance)
  if rate > 0 and (ages.first < childbearing.first or ages.last > childbearing.last) {
    fail BadLine { message: "a birth rate above 0% must be within ages {childbearing}" }
  }

  @village.births[ages.first..ages.last + 1].fill(rate)
}

fn Reader.read_rates(edit self, keyword: Keyword, band: Str, chances: [Str; 2]) {
  ages = @cover(keyword, band)
  edit rates = if keyword is :deaths {
    @village.deaths
  } else if keyword is :departures {
    @village.departures
  } else {
    @village.returns
  }

  for sex in [women, men] {
    rates[sex][ages.first..ages.last + 1].fill(parse_chance(chances[sex]))
  }
}

fn Reader.check_whole(self) {
  // A file that skips an age is never accepted.
  claim if succeeds {
    every age in 0..age_count {
      not (@skips(:people, age)
        or @skips(:births, age)
        or @skips(:departures, age)
        or @skips(:returns, age))
    }
  }

  claim if succeeds { @village.has_only_adult_mothers() }

  // Only the first of these is named, so a skipped age is only named if nothing else is wrong.
  mistake =
    @missing_line() else @youngest_bad_rate() else @child_with_birth_rate() else @skipped_age()
  if mistake is some(message) { fail Mistake { line_number: none, message } }
}

// Each of these checks returns the message for the first mistake that it finds.
fn Reader.missing_line(self) -> Text? {
  keyword = try Keyword.all.first_where(each => each.is_required and not @seen.has(each))
  "there's no {keyword.name} line, such as \"{keyword.name} {keyword.example}\""
}

// These two checks share a loop so that the mistake at the younger age is named, whichever kind it
// is. At the same age, that's the missing death rate.
fn Reader.youngest_bad_rate(self) -> Text? {
  for age in 0..=oldest {
    mistake = @missing_death_rate(age) else @impossible_harvest(age)
    if mistake is not none { return mistake }
  }

  none
}

fn Reader.missing_death_rate(self, age: Age) -> Text? {
  if @covered.has((:deaths, age)) { return none }
  "no deaths line covers age {age}"
}

fn Reader.impossible_harvest(self, age: Age) -> Text? {
  if @village.departures.all(rates => @village.bad_harvest.can_raise(rates[age])) { return none }
  "a bad harvest would raise the chance of leaving at age {age} above 100%"
}

fn Reader.child_with_birth_rate(self) -> Text? {
  age = try @village.births[..@village.adult_age()].find_where(rate => rate > 0)
  "a child aged {age} could have a baby, so the ages for families must end before that"
}

fn Reader.skipped_age(self) -> Text? {
  for keyword in [Keyword.people, :births, :departures, :returns] {
    if @youngest_skipped(keyword) is some(age) {
      return "no {keyword.name} line covers age {age}; a line of zeros will do if there are none"
    }
  }

  none
}

// No line of this kind covers the age, though one covers an older age. A rate can start at any age,
// so it has to cover a younger one too.
spec fn Reader.skips(self, keyword: Keyword, age: Int) -> Bool {
  not @covered.has((keyword, age))
    and (any older in age..age_count { @covered.has((keyword, older)) })
    and (keyword is :people or any younger in 0..age { @covered.has((keyword, younger)) })
}

fn Reader.youngest_skipped(self, keyword: Keyword) -> Int? {
  claim if result is some(age) { @skips(keyword, age) }
  claim every age in 0..(result else age_count) { not @skips(keyword, age) }

  covered = List.filled_by(age_count, age => @covered.has((keyword, age)))
  first = if keyword is :people { 0 } else { try covered.find(true) }
  last = try covered.find_last_where(is_covered => is_covered)
  for age in first..last {
    if not covered[age] { return age }
  }

  none
}

fn parse_whole(word: Str, what: Str, most: Int) -> Int {
  if word.parse_digits(10) is some(number) and number <= most { return Int(number) }
  fail BadLine { message: "\"{word}\" isn't {what} from 0 to {most.with_commas()}" }
}

fn parse_age(word: Str) -> Age { parse_whole(word, "an age", oldest) }

// Reads "7", "5-9" or "65+".
fn parse_ages(word: Str) -> Ages {
  if word.strip_suffix("+") is some(first) { return Ages { first: parse_age(first), last: oldest } }
  (from, to) = word.cut('-')
  (first, last) = (parse_age(from), parse_age(to else from))
  if first > last { fail BadLine { message: "the ages {word} run backwards" } }
  Ages { first, last }
}

fn parse_families(word: Str) -> Ages {
  ages = parse_ages(word)
  if ages.first != 0 {
    fail BadLine { message: "the ages for families must start at 0" }
  }

  ages
}

// The sign is required, since 0.05 might mean either 5% or a twentieth of 1%.
fn parse_chance(word: Str) -> Chance {
  if word.strip_suffix("%") is some(number)
      and Percent.read(number) is some(percent)
      and Chance.of(percent) is some(chance) {
    return chance
  }

  fail BadLine { message: "\"{word}\" isn't a chance from 0% to 100%, with up to 4 decimal places" }
}

fn parse_harvest(chance: Str, factor: Str) -> BadHarvest {
  BadHarvest { chance: parse_chance(chance), factor: parse_factor(factor) }
}

fn parse_factor(word: Str) -> Factor {
  if word.strip_prefix("x") is some(number)
      and Multiple.read(number) is some(multiple)
      and Factor.of(multiple) is some(factor) {
    return factor
  }

  fail BadLine {
    message: "\"{word}\" isn't a factor from x1 to x1000000, with up to 2 decimal places",
  }
}

fn parse_threshold(group: Str, people: Str, level: Str, meaning: [Str]) -> Threshold {
  Threshold {
    group: parse_group(group),
    people: parse_whole(people, "a number of people", max_people),
    level: parse_level(level),
    meaning: meaning.join(" "),
  }
}

fn parse_group(word: Str) -> Group {
  Group.from_name(word) else {
    known = Group.all.map(group => group.name).join(", ")
    fail BadLine { message: "\"{word}\" isn't one of the groups: {known}" }
  }
}

fn parse_level(word: Str) -> Level {
  if word.strip_suffix("%") is some(number)
      and Share.read(number) is some(share)
      and Level.of(share) is some(level) {
    return level
  }

  fail BadLine { message: "\"{word}\" isn't a level from 0.1% to 100%, with up to 1 decimal place" }
}
