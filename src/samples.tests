// Villages for the tests to share.
import random
import ./village { Ages, Group, Percent, Village, age_count, oldest, women }
import ./village_file

const example_bytes: [u8] = embed "../examples/upper-tarn.txt"

pub fn example_file() -> Text { example_bytes.utf8_lossy() }

// The example's village, just as its file has it.
pub fn upper_tarn() -> Village { village_file.parse(example_file()) }

// Here everyone moves alone, so that a batch can follow it.
pub fn upper_tarn_without_families() -> Village {
  village_file.parse(example_file_without(["families 0-14"]))
}

// Returns the example's file, without the lines that start with these words, such as "people 0-4".
pub fn example_file_without(forgotten: [Str]) -> Text {
  example_file().lines().filter(line => not forgotten.has(start_of(line))).join("\n")
}

// Returns the example's file, with other lines in place of the one that starts with these words.
pub fn example_file_replacing(start: Str, lines: Str) -> Text {
  example_file()
    .lines()
    .map(line => if start_of(line) == start { "{lines}" } else { "{line}" })
    .join("\n")
}

fn start_of(line: Str) -> Text { line.words().list().first_items(2).join(" ") }

// Returns a village with these lines, where each count and rate that they don't mention is 0.
pub fn village_with(lines: Str) -> Village {
  var text = "village Test\nyear 2000\n{lines}"
  for unused in ["births 0+ 0%", "deaths 0+ 0% 0%", "departures 0+ 0% 0%", "returns 0+ 0% 0%"] {
    if not lines.contains(unused.cut(' ').0) { text.add("\n{unused}") }
  }

  counted = lines.lines().flat_map(line => ages_counted_by(line))
  for age in 0..age_count {
    if not counted.has(age) { text.add("\npeople {age} 0 0") }
  }

  village_file.parse(text)
}

fn ages_counted_by(line: Str) -> List<Int> {
  ["people", band, ..] = line.words().list() else return []
  ends = band.split('-').map(age => age.to_int() else panic("a count's band is like 7 or 5-9"))
  List.filled_by(ends[ends.size - 1] - ends[0] + 1, step => ends[0] + step)
}

// Returns a small village with people at the ends of life, and rates that are often extreme.
// Its birth rates don't go through the file, so that there can be mothers at the ends of life too.
pub fn odd_village(seed: Int) -> Village {
  var rng = random.new(seed)
  var lines = "boys {odd_chance(edit rng, 100)}\nharvest {odd_chance(edit rng, 100)} x2\n"
  lines.add("schoolchildren 0-{rng.below(5)}\nelders {115 + rng.below(5)}+\n")
  for group in Group.all { lines.add("threshold {group.name} {rng.below(20)} 50%\n") }
  var births = Village {}.births
  for (first, last) in [(0, 0), (1, 3), (4, 116), (117, 118), (119, 119)] {
    ages = "{first}-{last}"
    births[first..last + 1].fill(Percent(odd_percent(edit rng, 100)))
    lines.add("""
      people {ages} {rng.below(6)} {rng.below(6)}
      away {ages} {rng.below(3)} {rng.below(3)}
      deaths {ages} {odd_chance(edit rng, 100)} {odd_chance(edit rng, 100)}
      departures {ages} {odd_chance(edit rng, 50)} {odd_chance(edit rng, 50)}
      returns {ages} {odd_chance(edit rng, 100)} {odd_chance(edit rng, 100)}

      """)
  }

  Village { ..village_with(lines), births }
}

// The same with families, so that the children have no babies. It has several ages of mothers, and
// children who may have many, few or none.
pub fn odd_families(seed: Int) -> Village {
  var rng = random.new(seed)
  var place = odd_village(seed)
  last = [0, 1, 3, 14, 116, 119][rng.below(6)]
  place.families = Ages { first: 0, last }
  for age in 0..age_count {
    if age <= last or rng.chance(0.3) { place.births[age] = 0 }
  }

  for _ in 0..8 {
    age = min(last + 1 + rng.below(8), oldest)
    if age > last { place.births[age] = Percent.units(rng.between(0, 1_000_000)) }
    place.home[women][age] = u32(rng.below(4))
    place.away[women][age] = u32(rng.below(3))
  }

  place
}

fn odd_chance(edit rng: random.Rng, most: Int) -> Text { "{odd_percent(edit rng, most)}%" }

fn odd_percent(edit rng: random.Rng, most: Int) -> Int {
  match rng.below(5) {
    0 => 0
    1 => most
    else => rng.below(most)
  }
}
