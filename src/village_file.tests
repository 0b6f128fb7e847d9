// The fewest lines that make a village.
const least = "village Upper Tarn\nyear 2027\npeople 30 1 2\n"

// Returns what's wrong with a village that has these lines first.
fn refusal(lines: Str) -> Text {
  _ = parse("{lines}\n{least}") catch mistake { return "{mistake}" }
  "accepted"
}

test "a census has single ages and bands, at home and away" {
  read = parse("{least}people 0-4 10 5\naway 0-1 2 4")
  expect read.name == "Upper Tarn" and read.census_year == 2027
  expect read.home[women][..6] == [2, 2, 2, 2, 2, 0] and read.home[men][..6] == [1, 1, 1, 1, 1, 0]
  expect read.home[women][30] == 1 and read.home[men][30] == 2
  expect read.away[women][..3] == [1, 1, 0] and read.away[men][..3] == [2, 2, 0]
}

test "comments, blank lines, tabs, CR LF and a byte-order mark change nothing" {
  expect parse(
    "\u{feff}# The spring count\r\n\r\n{least.replace(" ", " \t").replace("\n", " # x\r\n")}"
  ) == parse(least)
}

test "a line that can't be understood is refused" {
  expect refusal("peeple 5 1 1").starts_with("line 1: a line can't start with \"peeple\"")
  expect refusal("people 5 1") == "line 1: expected a line like \"people 5-9 12 11\""
  expect refusal("people 5 1 1 1") == "line 1: expected a line like \"people 5-9 12 11\""
  expect refusal("village") == "line 1: expected a line like \"village Upper Tarn\""
  expect refusal("people 9-5 1 1") == "line 1: the ages 9-5 run backwards"
  expect refusal("people 120 1 1") == "line 1: \"120\" isn't an age from 0 to 119"
  expect refusal("people 5- 1 1") == "line 1: \"\" isn't an age from 0 to 119"
  expect refusal("people 80+ 1 1") == "line 1: a count needs the band's oldest age too, as in 80-89"
  expect refusal("year 65536") == "line 1: \"65536\" isn't a year from 0 to 65,535"
}

test "a count is a whole number of people" {
  count = each("-1", "1.5", "many", "1000001", "99999999999999999999999")
  expect refusal("people 5 1 {count}")
    == "line 1: \"{count}\" isn't a number of people from 0 to 1,000,000"
}

test "the limit on people counts those who are away" {
  expect refusal("away 5 999997 0") == "accepted"
  expect refusal("away 5 999998 0") == "line 4: the census has over 1,000,000 people"
}

test "nothing can be given twice" {
  expect refusal("people 25-34 1 1") == "line 4: an earlier people line already covers age 30"
  expect refusal("year 2026") == "line 3: there's already a year line"
  expect refusal("village Lower Tarn") == "line 2: there's already a village line"
}

test "a missing line is named" {
  expect parse(least.replace("year 2027", "")) fails Mistake {
    line_number: none,
    message: "there's no year line, such as \"year 2027\"",
  }
}
