import ./village { nobody }

test "every age is in just one band" {
  var ages = List<Int>()
  for band in 0..band_count {
    for age in ages_of(band).first..=ages_of(band).last { ages.push(age) }
  }

  expect ages == List.filled_by(oldest + 1, age => age)
}

test "a bar shows the low end, the middle and the high end" {
  range = Range { low: 3, middle: 5, high: 9 }
  expect bar(range, 1).join("") == "███▒▒░░░░"
  expect bar(range, 2).join("") == "██▒░░"
  expect bar(Range.exactly(1), 100).join("") == "█" and bar(Range.exactly(0), 1).is_empty()
}

test "no bar is too long for the chart" (ours: Range, theirs: Range) {
  per_block = people_per_block([[[ours, Range.exactly(0)]], [[Range.exactly(0), theirs]]])
  expect bar(ours, per_block).size <= max_blocks and bar(theirs, per_block).size <= max_blocks
}

test "women are on the left, and the oldest are on top" {
  pyramid: Pyramid = [
    [Range { low: 1, middle: 2, high: 4 }, Range.exactly(0)],
    [Range.exactly(1), Range { low: 0, middle: 1, high: 2 }],
  ]
  expect draw(pyramid, 1) == """
      Women                           Age                          Men
          1                       █   5-9  ▒░                      1 (0-2)
    2 (1-4)                    ░░▒█   0-4                          0

    """
}

test "an empty village can be drawn" { expect people_per_block([exactly([nobody; 2])]) == 1 }
