fn until(day: DayNumber, allowance: Int = 90) -> Terms {
  Terms { limit: 0.2, expires_on: day, allowance }
}

test "overlapping waivers count each day once" {
  expect Tally(0).as_of(0, 0.1, [until(5), until(8)]).total() == 1
  expect Tally(0).as_of(30, 0.1, [until(5), until(8)]).total() == 8
}

test "a day isn't counted if the test passes, or fails beyond the limit" {
  expect Tally(0).as_of(4, none, [until(8)]).total() == 0
  expect Tally(0).as_of(4, 0.3, [until(8)]).total() == 0
}

test "a day stays counted when its waiver goes" {
  expect Tally(0).as_of(2, 0.1, [until(8)]).as_of(2, 0.1, []).as_of(9, 0.1, []).total() == 3
}

test "a new waiver every day gains nothing" {
  var tally = Tally(0)
  for day in 0..100 {
    tally = tally.as_of(day, 0.1, [until(day + 1, allowance: 14)])
  }

  expect tally.total() == 14
}

test "a waiver until the last date there is stops at its allowance" {
  expect Tally(0).as_of(2_932_895, 0.1, [until(2_932_896)]).total() == 90
}

test "counting goes on after the clock is set back" {
  tally = Tally(100).as_of(102, 0.1, [until(200)]).as_of(50, 0.1, [until(200)])
  expect tally.total() == 3 and tally.as_of(51, 0.1, [until(200)]).total() == 4
}

test "taking over gives the larger count before today, and today if either had it" {
  (ended, recent) = (Tally(0).as_of(20, 0.1, [until(14)]), Tally(18).as_of(20, 0.1, [until(99)]))
  expect ended.total() == 14 and recent.total() == 3
  expect ended.merged(recent).total() == 15 and recent.merged(ended).total() == 15
  expect ended.merged(ended).total() == 14 and recent.merged(recent).total() == 3
}
