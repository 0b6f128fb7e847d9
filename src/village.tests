test "spreading a band keeps everyone, inside it and evenly" (ages: Ages, count: u32) {
  var cohorts = nobody
  spread(edit cohorts, ages, count)
  even = Int(count) / (ages.last - ages.first + 1)
  expect count_aged([cohorts, nobody], ages) == count
  expect count_aged([cohorts, nobody], all_ages) == count
  expect cohorts[ages.first..ages.last + 1].all(n => even <= n <= even + 1)
}

test "those who are left over are spaced across the band" {
  var cohorts = nobody
  spread(edit cohorts, Ages { first: 0, last: 4 }, 1)
  spread(edit cohorts, Ages { first: 5, last: 9 }, 7)
  expect cohorts[..10] == [0, 0, 1, 0, 0, 1, 2, 1, 2, 1]
}
