import ./samples { date, day }

fn schedule() -> Schedule {
  Schedule([Rate { from: day(10), percent: 0.0005 }, Rate { from: day(0), percent: 0.0002 }])
}

test "the first day counts and the last doesn't" {
  expect schedule().accrual(day(3), day(3)) == 0
  expect schedule().accrual(day(3), day(4)) == 2
}

test "a new rate applies from its own date" {
  expect schedule().accrual(day(9), day(10)) == 2
  expect schedule().accrual(day(9), day(11)) == 2 + 5
}

test "nothing accrues before the start" { expect schedule().accrual(day(9), day(2)) == 0 }

test "the last rate runs to the end of the calendar" {
  expect schedule().accrual(date("9999-12-30"), date("9999-12-31")) == 5
}

test "matches a count of each day" (changes: List<(u8, Percent)>, from: u8, until: u8) {
  by_day = Map.of_pairs(changes)
  rates = by_day.map((start, percent) => Rate { from: day(start), percent })
  var in_force = 0, expected = 0
  for today in 0..until {
    if by_day.get(today) is some(percent) { in_force = percent.units }
    if today >= from { expected += in_force }
  }

  expect Schedule(rates).accrual(day(from), day(until)) == expected
}
