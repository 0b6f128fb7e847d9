import ./village { max_people, oldest }

test "a portion is exact at 0% and 100%, and the smallest chance isn't lost" (span: Cutoff) {
  expect portion(span, 0) == 0 and portion(span, 100) == span
  expect portion(certain, 0.0001) == 1074 and portion(certain, 25) == certain / 4
}

test "no two people share a ticket" {
  var next_free = 0
  for decision in [Decision.harvest, :baby(:at_home), :fate(:at_home), :fate(:away), :baby(:away)] {
    for sex in 0..2 {
      for age in 0..=oldest {
        expect first_ticket(decision, sex, age) >= next_free
        next_free = Int(first_ticket(decision, sex, age)) + max_people
      }
    }
  }
}

// Returns chi-squared for pairs of draws on an 8 by 8 grid. For fair and independent draws it's 63
// on average, and outside 25 to 125 about one time in 100,000.
fn unevenness(pair: fn(Int) -> (u32, u32)) -> Int {
  var cells = [0; 64]
  for at in 0..64 * 200 {
    (a, b) = pair(at)
    cells[Int(a >> 27) * 8 + Int(b >> 27)] += 1
  }

  cells.sum(count => (count - 200) * (count - 200)) / 200
}

test "neighbors in a cohort, and in the next cohort, draw independently" {
  var keys = Keys.new(1, 0)
  key = keys.next_year()
  gap = each(1, 1 << person_bits)
  expect 25 < unevenness(at => (draw(key, u32(2 * at)), draw(key, u32(2 * at + gap)))) < 125
}

test "another year, future or seed draws independently" {
  (seed, step, years_on) = each((1, 0, 1), (1, 1, 0), (2, 0, 0))
  score = unevenness(future => {
    var ours = Keys.new(1, 2 * future), theirs = Keys.new(seed, 2 * future + step)
    for _ in 0..years_on { _ = theirs.next_year() }
    (draw(ours.next_year(), 0), draw(theirs.next_year(), 0))
  })

  expect 25 < score < 125
}
