// Villages for the tests to share.
import ./village { Village }
import ./village_file

const upper_tarn_file: [u8] = embed "../examples/upper-tarn.txt"

pub fn upper_tarn() -> Village { village_file.parse(upper_tarn_file.utf8_lossy()) }

// Returns a village with these lines, where each rate that they don't mention is 0.
pub fn village_with(lines: Str) -> Village {
  var text = "village Test\nyear 2000\n{lines}"
  for unused in ["births 0+ 0%", "deaths 0+ 0% 0%", "departures 0+ 0% 0%", "returns 0+ 0% 0%"] {
    if not lines.contains(unused.cut(' ').0) { text.add("\n{unused}") }
  }

  village_file.parse(text)
}
