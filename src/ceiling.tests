import ./split { Minutes }

// Returns the minutes that are charged of each entry, when all of them begin as held.
fn charged_of(held: [Minutes], rate: Rate, ceiling: Cents?) -> List<Int> {
  day = Date.from_day_number(0)
  var work = held.map(minutes => Work { day, split: Split { held: minutes } })
  charge(edit work, ceiling.map(cents => affordable(rate, cents)))
  work.map(each => Int(each.split.charged))
}

test "a price is rounded to the nearest cent" {
  expect price(10_000, 20) == 3333 and price(10_000, 40) == 6667 and price(30, 1) == 1
  expect price(10_000, 0) == 0 and price(100_000_000, 1440) == 2_400_000_000
}

test "the ceiling divides an entry, and holds all that follow it" {
  expect charged_of([60, 60, 1], 6000, 9050) == [60, 30, 0]
  expect charged_of([60, 60], 6000, 0) == [0, 0]
  expect charged_of([60, 60], 6000, none) == [60, 60]
  expect charged_of([], 6000, 0) == []
}

test "time that costs exactly the ceiling is charged" {
  expect charged_of([20, 20, 20], 10_000, 10_000) == [20, 20, 20]
  expect charged_of([20, 20, 20], 10_000, 9999) == [20, 20, 19]
}

// After rounding, one minute costs 166 cents here, and two cost 333.
test "a minute that's a cent too dear is held" { expect charged_of([3, 3], 9980, 332) == [1, 0] }
