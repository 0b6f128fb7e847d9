import ./outlook
import ./plan { Plan }
import ./report { wording_of }
import ./samples { odd_village }

test "a ledger has no warnings" (shape: Int, seed: Int) {
  (place, plan) = (odd_village(shape), Plan { futures: 1, years: 3, seed })
  future = outlook.single_future(place, plan, 1)
  bad_years = future.years.count(year => year.had_bad_harvest)
  expect wording_of(text(place, future))
    == "Year Births Arrivals Deaths Departures Population Harvest{" bad".repeat(bad_years)}"
}
