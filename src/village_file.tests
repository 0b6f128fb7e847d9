import random
import ./odds { Odds }
import ./samples { example_file, example_file_without }

// The fewest lines that make a village of thirty-year-olds.
const least = """
  village Upper Tarn
  year 2027
  people 30 1 2
  births 30 10%
  deaths 0+ 1% 2%
  departures 30 4% 5%
  returns 30 6% 7%
  people 0-29 0 0
  """

// Returns what's wrong with a village that has these lines first.
fn refusal(lines: Str) -> Text {
  _ = parse("{lines}\n{least}") catch mistake { return "{mistake}" }
  "accepted"
}

test "a census has single ages and bands, at home and away" {
  read = parse("{least.replace("0-29", "5-29")}\npeople 0-4 10 5\naway 0-1 2 4")
  expect read.name == "Upper Tarn" and read.census_year == 2027
  expect read.home[women][..6] == [2, 2, 2, 2, 2, 0] and read.home[men][..6] == [1, 1, 1, 1, 1, 0]
  expect read.home[women][30] == 1 and read.home[men][30] == 2
  expect read.away[women][..3] == [1, 1, 0] and read.away[men][..3] == [2, 2, 0]
}

test "comments, blank lines, tabs, CR LF and a byte-order mark change nothing" {
  expect parse(
    "\u{feff}# The spring count\r\n\r\n{least.replace(" ", " \t").replace("\n", " # x\r\n")}"
  ) == parse(least)
}

test "a line that can't be understood is refused" {
  expect refusal("peeple 5 1 1").starts_with("line 1: a line can't start with \"peeple\"")
  expect refusal("people 5 1") == "line 1: expected a line like \"people 5-9 12 11\""
  expect refusal("people 5 1 1 1") == "line 1: expected a line like \"people 5-9 12 11\""
  expect refusal("village") == "line 1: expected a line like \"village Upper Tarn\""
  expect refusal("people 9-5 1 1") == "line 1: the ages 9-5 run backwards"
  expect refusal("people 120 1 1") == "line 1: \"120\" isn't an age from 0 to 119"
  expect refusal("people 5- 1 1") == "line 1: \"\" isn't an age from 0 to 119"
  expect refusal("people 80+ 1 1") == "line 1: a count needs the band's oldest age too, as in 80-89"
  expect refusal("year 65536") == "line 1: \"65536\" isn't a year from 0 to 65,535"
}

test "a count is a whole number of people" {
  count = each("-1", "1.5", "many", "1000001", "99999999999999999999999")
  expect refusal("people 5 1 {count}")
    == "line 1: \"{count}\" isn't a number of people from 0 to 1,000,000"
}

test "the limit on people counts those who are away" {
  expect refusal("away 5 999997 0") == "accepted"
  expect refusal("away 5 999998 0") == "line 4: the census has over 1,000,000 people"
}

test "nothing can be given twice" {
  expect refusal("people 25-34 1 1") == "line 4: an earlier people line already covers age 30"
  expect refusal("year 2026") == "line 3: there's already a line for year"
  expect refusal("village Lower Tarn") == "line 2: there's already a line for village"
  expect refusal("elders 60+\nelders 70+") == "line 2: there's already a line for elders"
}

test "a missing line is named" {
  expect parse(least.replace("year 2027", "")) fails Mistake {
    line_number: none,
    message: "there's no year line, such as \"year 2027\"",
  }
}

test "rates are kept by age and sex, and are 0 where none is given" {
  read = parse(
    "{least}\nbirths 31-32 0.0001%\nreturns 31-117 0% 0%\nreturns 118+ 100% 0%\nboys 50%\nharvest 12.5% x2.25"
  )
  expect read.births[29..34] == [0, 10, 0.0001, 0.0001, 0]
  expect read.deaths[women].all(rate => rate == 1) and read.deaths[men].all(rate => rate == 2)
  expect read.departures[women][29..32] == [0, 4, 0] and read.departures[men][30] == 5
  expect read.returns[women][117..] == [0, 100, 100] and read.returns[men][30] == 7
  expect read.boys == 50 and read.bad_harvest == BadHarvest { chance: 12.5, factor: 2.25 }
}

test "a chance is a percentage" {
  chance = each("0.05", "-1%", "100.0001%", "0.00001%", "%", "five%", "99999999999999999999%")
  expect refusal("births 20 {chance}")
    == "line 1: \"{chance}\" isn't a chance from 0% to 100%, with up to 4 decimal places"
}

test "a bad harvest never keeps people at home" {
  factor = each("3", "x0.99", "x", "x1.001")
  expect refusal("harvest 10% {factor}").starts_with("line 1: \"{factor}\" isn't a factor")
}

test "a bad harvest can drive away everyone, and no more" {
  expect refusal("harvest 10% x20") == "accepted"
  expect refusal("harvest 10% x20.01")
    == "a bad harvest would raise the chance of leaving at age 30 above 100%"
}

test "every age needs a death rate, and only one" {
  expect parse(least.replace("0+", "0-99")) fails Mistake {
    message: "no deaths line covers age 100",
    ..,
  }

  expect refusal("deaths 65+ 5% 5%") == "line 6: an earlier deaths line already covers age 65"
}

test "a village can choose each group's ages" {
  usual = parse(least)
  chosen = parse("{least}\nschoolchildren 7\nworkers 16-69\nelders 60+")
  expect Group.all.map(group => "{usual.ages_of(group)}") == ["0+", "6-14", "15-64", "65+"]
  expect Group.all.map(group => "{chosen.ages_of(group)}") == ["0+", "7", "16-69", "60+"]
}

test "families are followed only if a line gives the children's ages" {
  expect parse(least).families is none and parse(least).adult_age() == 0
  expect parse("families 0-14\n{least}").families == Ages { first: 0, last: 14 }
  expect parse("{least}\nfamilies 0").adult_age() == 1
  expect parse("{least.replace("30 10%", "30 0%")}\nfamilies 0+").adult_age() == 120
}

test "a families line is refused if it's malformed or repeated, or doesn't start at 0" {
  expect refusal(each("families", "families 0-14 15"))
    == "line 1: expected a line like \"families 0-14\""
  expect refusal("families 0-120") == "line 1: \"120\" isn't an age from 0 to 119"
  expect refusal("families 0-14\nfamilies 0-14") == "line 2: there's already a line for families"
  expect refusal("families {each("1-14", "14", "6+")}")
    == "line 1: the ages for families must start at 0"
  expect refusal("family 0-14").ends_with("elders, threshold, families")
}

test "a child can't have a baby, and the youngest who could is named" {
  expect refusal("families 0-29") == "accepted"
  expect refusal("families 0-30").starts_with("a child aged 30 could have a baby")
  expect refusal("births 16-29 0.0001%\nbirths 10-15 0%\nfamilies 0+")
    .starts_with("a child aged 16 could have a baby")

  // This file skips an age too, which is only named if nothing else is wrong.
  expect refusal("families 0-14\nbirths 10 1%").starts_with("a child aged 10 could have a baby")
}

test "a births line is refused just when it gives a baby to someone under 10 or over 59" {
  ends = [0, 9, 10, 11, 58, 59, 60, 119]
  for at, first in ends {
    for last in ends[at..] {
      file = least.replace("births 30", "births {first}-{last}")
      expect parse(file.replace("10%", "0.0%")).births.all(rate => rate == 0)

      slight = file.replace("10%", "0.0001%")
      if first >= 10 and last <= 59 {
        expect parse(slight).births.count(rate => rate > 0) == last - first + 1
      } else {
        expect parse(slight) fails Mistake {
          line_number: some(4),
          message: "a birth rate above 0% must be within ages 10-59",
        }
      }
    }
  }
}

test "a threshold has a group, a number of people, a level and perhaps a meaning" {
  expect parse(
    "{least}\nthreshold workers 90 12.5% The mill stops\nthreshold workers 5 100%"
  ).thresholds
    == [
      Threshold { group: :workers, people: 90, level: 12.5, meaning: "The mill stops" },
      Threshold { group: :workers, people: 5, level: 100, meaning: "" },
    ]
  expect refusal("threshold goats 5 10%")
    == "line 1: \"goats\" isn't one of the groups: population, schoolchildren, workers, elders"
}

test "a level is a percentage above 0" {
  level = each("0%", "100.1%", "0.25", "12.55%")
  expect refusal("threshold elders 5 {level}").starts_with("line 1: \"{level}\" isn't a level")
}

test "a damaged file is refused, or else gives a village that can be followed" (
  position: u16,
  new_byte: u8?,
) {
  var damaged = example_file().into_bytes()
  index = Int(position) % damaged.size
  if new_byte is some(byte) { damaged[index] = byte } else { damaged.truncate(index) }
  read = parse(damaged.utf8_lossy()) catch _mistake { return }
  expect read.is_within_limit()
  _ = Odds(read)
}

// These are all that Unicode says must end a line.
table LineBreak       | text: Str {
  line_feed           | "\n"
  windows             | "\r\n"
  carriage_return     | "\r"
  vertical_tab        | "\u{b}"
  form_feed           | "\u{c}"
  next_line           | "\u{85}"
  line_separator      | "\u{2028}"
  paragraph_separator | "\u{2029}"
}

data Ending { comment: Text?, line_break: LineBreak }
type Endings = List<Ending> where it.size > 0

// Gives the lines these endings in turn. Each comment is kept to one line.
fn typed_with(endings: Endings, lines: [Str]) -> Text {
  var text = ""
  for at, line in lines {
    ending = endings[at % endings.size]
    text.add(line)
    if ending.comment is some(comment) {
      text.add("#")
      for char in comment.chars {
        if LineBreak.all.all(each => each.text != "{char}") { text.push_char(char) }
      }
    }

    text.add(ending.line_break.text)
  }

  text
}

test "no line is skipped, however the lines around it end" (endings: Endings, position: u8) {
  usual = example_file()
  var lines = usual.lines().filter(line => not line.is_empty())
  expect parse(typed_with(endings, lines)) == parse(usual)

  at = Int(position) % (lines.size + 1)
  lines.insert(at, "people 9-5 1 1")
  expect parse(typed_with(endings, lines)) fails Mistake {
    line_number: some(at + 1),
    message: "the ages 9-5 run backwards",
  }
}

data Band { kind: Text, first: Int, last: Int, numbers: Text }

// Divides all of the ages among a few lines of one kind. Some are zeros, and some a single age.
fn draw_bands(edit rng: random.Rng, kind: Str, usual: Str, zeros: Str) -> List<Band> {
  var bands = List<Band>(), first = 0
  while first < 120 {
    last = if rng.chance(0.3) { first } else { rng.between(first, 119) }
    is_zero = rng.chance(0.3) or (kind == "births" and (first < 10 or last > 59))
    bands.push(Band { kind, first, last, numbers: if is_zero { zeros } else { usual } })
    first = last + 1
  }

  bands
}

fn file_of(bands: [Band]) -> Text {
  lines = bands.map(band => "{band.kind} {band.first}-{band.last} {band.numbers}")
  "village Test\nyear 2000\ndeaths 0+ 1% 1%\n{lines.join("\n")}"
}

// Returns the refusal that the forgotten lines call for, by looking at what's on each side of them.
fn expected_refusal(kept: [Band], forgotten: [Band]) -> Text? {
  for kind in ["people", "births", "departures", "returns"] {
    others = kept.filter(band => band.kind == kind)
    for lost in forgotten.filter(band => band.kind == kind).sorted_by(band => band.first) {
      if others.any(band => band.first > lost.last)
          and (kind == "people" or others.any(band => band.last < lost.first)) {
        return "no {kind} line covers age {lost.first}; a line of zeros will do if there are none"
      }
    }
  }

  none
}

test "forgotten lines are refused just when they skip an age, and otherwise count as zeros" (
  shape: Int,
) {
  var rng = random.new(shape), kept = List<Band>(), forgotten = List<Band>()
  for (kind, numbers, zeros) in [
    ("people", "3 4", "0 0"),
    ("away", "1 2", "0 0"),
    ("births", "10%", "0%"),
    ("departures", "4% 5%", "0% 0%"),
    ("returns", "6% 7%", "0% 0%"),
  ] {
    bands = draw_bands(edit rng, kind, numbers, zeros)
    surely_kept = rng.below(bands.size)  // A file with no line of a kind has another message.
    for at, band in bands {
      if at != surely_kept and rng.chance(0.12) {
        forgotten.push(Band { ..band, numbers: zeros })
      } else {
        kept.push(band)
      }
    }
  }

  rng.shuffle(edit kept)
  with_zeros = parse(file_of(kept + forgotten))
  read = parse(file_of(kept)) catch mistake {
    expect expected_refusal(kept, forgotten) == "{mistake}"
    return
  }

  expect expected_refusal(kept, forgotten) is none
  expect read == with_zeros
}

test "the only lines of ages that can be lost unnoticed are those that README.md names" {
  var unnoticed = List<Text>()
  for line in example_file().lines() {
    [kind, ages, ..] = line.words().list() else continue
    if kind is not "people" | "away" | "births" | "deaths" | "departures" | "returns" { continue }
    _ = parse(example_file_without(["{kind} {ages}"])) catch _mistake { continue }
    unnoticed.push("{kind} {ages}")
  }

  expect unnoticed == [
    "people 90-94",
    "away 15-19", "away 20-29", "away 30-49",
    "births 15-19", "births 40-44",
    "departures 0-14", "departures 65+",
    "returns 0-19", "returns 40-69",
  ]
}
