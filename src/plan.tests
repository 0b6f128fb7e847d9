type FewYears = Years where it <= 100

test "the years that are shown fill the rows in order" (years: FewYears, step: FewYears) {
  plan = Plan { futures: 1, years, step, seed: 1 }
  var rows = 0
  for year in 0..=Int(years) {
    if not plan.has_row(year) { continue }
    expect plan.row_of(year) == rows
    rows += 1
  }

  expect plan.row_count() == rows
}
