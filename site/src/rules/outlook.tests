import ./entries { Count }
import ./helpers {
  SomeTubs, delivery_of, march, order_of, outlook_of_red, outlooks_of, red, runways_of,
  small_studio, studio_with_notice, working_studio,
}

test "each supply has its own rate, stock and goods on order" {
  all = outlooks_of(working_studio())
  expect all.map(it => it.estimate?.rate else -1) == [1_000_000, 2_000_000, 500_000]
  expect all.map(it => it.on_shelf else -1) == [300, 2000, 3000]
  expect all.map(it => it.on_order) == [0, 1200, 0]
}

test "goods on order put off the day that a supply runs short" {
  all = runways_of(working_studio())
  expect all.map(it => it.risk) == [:before_next_truck, :if_truck_missed, :covered]
  expect all[0].first_short == march(5)
  expect all[1].shelf_runs_out == march(16) and all[1].first_short == march(24)
}

test "goods on order don't hide a gap before the truck" {
  var diary = working_studio()
  diary.write(march(1), order_of(red, 60))
  expect runways_of(diary)[0].first_short == march(5)
}

test "each order counts from its own truck, and not before" {
  expect runways_of(studio_with_notice(0, [(24, 0)]))[0].first_short == march(50)
  expect runways_of(studio_with_notice(0, [(24, 1)]))[0].first_short == march(16)
  expect runways_of(studio_with_notice(0, [(24, 1), (18, 0)]))[0].first_short == march(74)
}

// Red has 25 open days to get through, up to and including 5 April.
test "goods come too late for their own truck's day, which leaves a gap" {
  expect runways_of(studio_with_notice(0, [(15, 0), (5, 1)]))[0].ordered
    == [Spell { from: march(8), runs_out: march(44) }]
  expect runways_of(studio_with_notice(0, [(14, 0), (5, 1)]))[0].ordered == [
    Spell { from: march(8), runs_out: march(36) },
    Spell { from: march(36), runs_out: march(44) },
  ]
}

test "a supply that runs short on a truck's day hasn't lasted until that truck" {
  trucks = Schedule { next: 10, after_next: 20, last_day: 30, usual_gap: 10 }
  expect [10, 11, 20, 21, 30, 31].map(day => Int(risk_of(day, trucks))) == [1, 2, 2, 3, 3, 4]
}

test "an empty shelf is reported before its rate is known" {
  var diary = small_studio()
  diary.record_count(red, march(1), 0)
  expect runways_of(diary).map(it => it.risk) == [:empty, :unknown, :unknown]
}

type Logged = at_once | before_a_count | after_a_count | after_a_count_and_a_gift

// Red had 20 tubs five open days ago. Its shelf is seen before today's goods come, and none is used
// after that.
test "however late a day's deliveries are logged, none is queried, lost or taken as used" (
  deliveries: List<(SomeTubs, Logged)>,
) {
  var diary = small_studio()
  diary.record_count(red, march(-6), 2000)
  left = each(0, 5)
  var tubs = u16(left)
  if left == 0 {
    diary.write(march(1), delivery_of(red, 6, shelf: :was_empty))
    tubs += 6
  } else {
    diary.record_count(red, march(1), 500)
  }

  for (came, logged) in deliveries {
    tubs += came
    is_late = logged is :after_a_count | :after_a_count_and_a_gift
    if not is_late { diary.write(march(1), delivery_of(red, came)) }
    if logged != :at_once { diary.record_count(red, march(1), Int(tubs) * 100) }
    if logged == :after_a_count_and_a_gift {
      diary.write(march(1), delivery_of(red, 1, is_extra: true))
      tubs += 1
    }

    if is_late {
      diary.write(march(1), delivery_of(red, came, shelf: :already_counted))
    }
  }

  it = outlook_of_red(diary)
  expect it.history.queries.is_empty() and it.on_shelf == Int(tubs) * 100
  expect it.estimate?.rate == (20 - left) * 200_000
}

type DaysOn = u8 where it <= 3
type Visits = List<(DaysOn, SomeTubs, Bool)> where it.size <= 20

// At each visit some paint has gone, and the shelf may be topped up before it's counted. It never
// runs out, and nothing is old enough to be forgotten.
test "however the counts fall, the rate is all the paint that went over all the open days" (
  visits: Visits,
) {
  var diary = small_studio()
  var day = -60, tubs = u16(1000), gone = 0, open_days = 0
  diary.record_count(red, march(day), 100_000)
  for (days_on, used, is_topped_up) in visits {
    for _ in 0..days_on {
      day += 1
      if days.weekday(march(day)) is not :saturday | :sunday { open_days += 1 }
    }

    if is_topped_up {
      diary.write(march(day), delivery_of(red, 6))
      tubs += 6
    }

    tubs -= used
    gone += used
    diary.write(march(day), :count(Count { supply: red, amount: Int(tubs) * 100 }))
  }

  learned = outlook_of_red(diary).estimate
  expect (learned is none) == (open_days == 0)
  if learned is some(it) { expect it.rate == (gone * 1_000_000).ceil_div(open_days) }
}
