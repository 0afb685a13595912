import ./helpers { five_day_week, march }

test "only the open days after the first day count" {
  expect five_day_week().load_between(march(1), march(8)) == 500
  expect five_day_week().load_between(march(5), march(7)) == 0
  expect five_day_week().load_between(march(7), march(8)) == 100
  expect five_day_week().load_between(march(8), march(1)) == 0
}

test "a workshop makes open days busier, and doesn't open the weekend" {
  workshop = Period { first: march(4), last: march(8), pace: :double }
  studio = Calendar { ..five_day_week(), periods: [workshop] }
  expect [3, 4, 6, 8, 9].map(day => studio.load_on(march(day))) == [100, 200, 0, 200, 100]
}

test "a closure outranks a workshop, and the busier of two workshops counts" {
  periods: List<Period> = [
    Period { first: march(1), last: march(3), pace: :triple },
    Period { first: march(3), last: march(3), pace: :closed },
    Period { first: march(2), last: march(4), pace: :busy },
  ]
  studio = Calendar { ..five_day_week(), periods }
  expect [1, 2, 3, 4].map(day => studio.load_on(march(day))) == [300, 300, 0, 150]
}

test "a workshop that's open every day opens just its own, at the busiest pace, unless closed" {
  periods: List<Period> = [
    Period { first: march(6), last: march(13), pace: :busy, opens_every_day: true },
    Period { first: march(13), last: march(14), pace: :triple },
    Period { first: march(7), last: march(7), pace: :closed },
  ]
  studio = Calendar { ..five_day_week(), periods: each(periods, periods.reversed()) }
  expect [0, 6, 7, 8, 13, 14].map(day => studio.load_on(march(day))) == [0, 150, 0, 150, 300, 0]
}

test "new open days leave the weeks before them alone" {
  change = WeekChange { from: march(8), week: [:tuesday, :saturday] }
  studio = Calendar { ..five_day_week(), changes: [change] }
  expect studio.load_between(march(0), march(7)) == 500
  expect studio.load_between(march(7), march(14)) == 200
}
