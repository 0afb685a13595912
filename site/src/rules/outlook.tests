import ./helpers {
  march, order_of, outlooks_of, red, runways_of, small_studio, studio_with_notice, working_studio,
}

test "each supply has its own rate, stock and goods on order" {
  all = outlooks_of(working_studio())
  expect all.map(it => it.estimate?.rate else -1) == [1_000_000, 2_000_000, 500_000]
  expect all.map(it => it.on_shelf else -1) == [300, 2000, 3000]
  expect all.map(it => it.on_order) == [0, 1200, 0]
}

test "goods on order put off the day that a supply runs short" {
  all = runways_of(working_studio())
  expect all.map(it => it.risk) == [:before_next_truck, :if_truck_missed, :covered]
  expect all[0].first_short == march(5)
  expect all[1].shelf_runs_out == march(16) and all[1].first_short == march(24)
}

test "goods on order don't hide a gap before the truck" {
  var diary = working_studio()
  diary.write(march(1), order_of(red, 60))
  expect runways_of(diary)[0].first_short == march(5)
}

test "each order counts from its own truck, and not before" {
  expect runways_of(studio_with_notice(0, [(24, 0)]))[0].first_short == march(50)
  expect runways_of(studio_with_notice(0, [(24, 1)]))[0].first_short == march(16)
  expect runways_of(studio_with_notice(0, [(24, 1), (18, 0)]))[0].first_short == march(74)
}

// Red has 25 open days to get through, up to and including 5 April.
test "goods come too late for their own truck's day, which leaves a gap" {
  expect runways_of(studio_with_notice(0, [(15, 0), (5, 1)]))[0].ordered
    == [Spell { from: march(8), runs_out: march(44) }]
  expect runways_of(studio_with_notice(0, [(14, 0), (5, 1)]))[0].ordered == [
    Spell { from: march(8), runs_out: march(36) },
    Spell { from: march(36), runs_out: march(44) },
  ]
}

test "a supply that runs short on a truck's day hasn't lasted until that truck" {
  trucks = Schedule { next: 10, after_next: 20, last_day: 30, usual_gap: 10 }
  expect [10, 11, 20, 21, 30, 31].map(day => Int(risk_of(day, trucks))) == [1, 2, 2, 3, 3, 4]
}

test "an empty shelf is reported before its rate is known" {
  var diary = small_studio()
  diary.record_count(red, march(1), 0)
  expect runways_of(diary).map(it => it.risk) == [:empty, :unknown, :unknown]
}
