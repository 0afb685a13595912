import ./stretches { Evidence }

fn stretch(evidence: Evidence, tubs: u8, open_days: u8) -> Stretch {
  Stretch { from: 0, to: 0, used: Int(tubs) * 100, load: Int(open_days) * 100, evidence }
}

fn rate(all: [Stretch]) -> Int { of(all)?.rate else 0 }

test "there's no estimate until something has been learned" {
  expect of([]) is none
  expect of([stretch(:in_doubt, 9, 5), stretch(:measured, 2, 0), stretch(:held_nothing, 0, 5)])
    is none
  expect of([stretch(:ran_out, 2, 0)]) is none
  expect of([stretch(:measured, 0, 5)]) == Estimate { rate: 0, measured_load: 500 }
}

test "a long stretch counts for more than a short one" {
  expect rate([stretch(:measured, 4, 2), stretch(:measured, 6, 18)]) == 500_000
}

test "a stretch that ran out raises the estimate if it was faster, and otherwise leaves it" {
  expect rate([stretch(:measured, 10, 10), stretch(:ran_out, 1, 30)]) == 1_000_000
  expect rate([stretch(:measured, 10, 10), stretch(:ran_out, 30, 10)]) == 2_000_000
}

test "if every stretch ran out, the estimate is at least the fastest of them" {
  expect of([stretch(:ran_out, 6, 4), stretch(:ran_out, 2, 10)])
    == Estimate { rate: 1_500_000, measured_load: 0 }
}

test "old stretches are forgotten, but an empty shelf doesn't push out a fast one" {
  fast = stretch(:measured, 101, 1)
  expect rate([fast, stretch(:measured, 99, 99)]) == 2_000_000
  expect rate([fast, stretch(:measured, 100, 100)]) == 1_000_000
  expect rate([fast, stretch(:measured, 99, 99), stretch(:ran_out, 1, 200)]) == 2_000_000
}

test "a stretch that ran out pushes out a slow one, even if it's not the fastest itself" {
  (slow, fast) = (stretch(:measured, 0, 100), stretch(:measured, 90, 90))
  expect rate([slow, fast, stretch(:ran_out, 1, 10)]) == 910_000
  expect rate([slow, stretch(:ran_out, 1, 10), fast]) == 910_000

  // Nine days don't fill the memory, so these would only water it down.
  expect rate([slow, fast, stretch(:ran_out, 1, 9)]) == rate([slow, fast])
}

test "of two stretches that ran out, one can be counted in full and the other passed over" {
  expect rate([
    stretch(:measured, 10, 50),
    stretch(:measured, 20, 50),
    stretch(:ran_out, 50, 50),
    stretch(:ran_out, 1, 100),
  ]) == 700_000
}

test "a fast stretch that ran out raises the estimate without pushing out a faster one" {
  expect rate([stretch(:measured, 200, 50), stretch(:measured, 0, 50), stretch(:ran_out, 175, 50)])
    == 2_500_000
}

test "a slow stretch that ran out doesn't leave the estimate to one busy day" {
  expect rate([stretch(:measured, 17, 99), stretch(:ran_out, 1, 99), stretch(:measured, 3, 1)])
    == 200_000
}

test "an estimate is a least rate if all that was measured has been pushed out" {
  expect of([stretch(:measured, 10, 50), stretch(:ran_out, 100, 100)])
    == Estimate { rate: 1_000_000, measured_load: 0 }
  expect of([stretch(:measured, 0, 50), stretch(:ran_out, 0, 100)])
    == Estimate { rate: 0, measured_load: 5000 }
}

test "use with no open days is added, until it's forgotten" {
  shut = stretch(each(Evidence.measured, Evidence.ran_out), 99, 0)
  expect rate([shut, stretch(:measured, 99, 99)]) == 2_000_000
  expect rate([shut, stretch(:measured, 100, 100)]) == 1_000_000
  expect rate([stretch(:measured, 1, 100), shut]) == 1_000_000
}

test "if no measured stretch has an open day, the days are those of one that ran out" {
  (shut, slow, short) =
    (stretch(:measured, 3, 0), stretch(:ran_out, 10, 10), stretch(:ran_out, 1, 2))
  expect of([slow, shut]) == Estimate { rate: 1_300_000, measured_load: 0 }
  expect of([short, slow, shut]) == Estimate { rate: 2_000_000, measured_load: 0 }
  expect of([slow, shut, stretch(:measured, 0, 1)])
    == Estimate { rate: 3_000_000, measured_load: 100 }
}

// README.md lists this among the accepted limits.
test "if a shelf always runs out, all its use on shut days may go on one stretch's days" {
  months = List.filled_by(24, i => if i % 2 == 0 {
    stretch(:ran_out, 10, 10)
  } else {
    stretch(:measured, 3, 0)
  })

  expect of(months) == Estimate { rate: 4_600_000, measured_load: 0 }
}

test "a stretch in which the shelf held nothing neither gives days nor pushes any out" {
  bare = stretch(:held_nothing, 0, 10)
  expect rate([stretch(:ran_out, 10, 20), bare, stretch(:measured, 30, 0)]) == 2_000_000
  expect rate([stretch(:measured, 0, 110), stretch(:measured, 90, 90), bare]) == 450_000
}

test "half a day of a workshop counts toward the memory" {
  recent = Stretch { ..stretch(:measured, 0, 1), load: 9950 }
  half_day = Stretch { ..recent, load: 50 }
  expect rate([stretch(:measured, 201, 1), recent]) == 2_000_000
  expect rate([stretch(:measured, 201, 1), half_day, recent]) == 0
}

test "five years of running out every week still give an estimate" {
  weeks = List.filled_by(260, week => stretch(:ran_out, if week % 13 == 0 { 10 } else { 1 }, 5))

  // The twenty fast weeks fill the memory between them.
  expect rate([stretch(:measured, 1, 100)] + weeks) == 2_000_000
}

test "a rate gives back the use that it was learned from" (tubs: u8, open_days: OpenDays) {
  all = [stretch(:measured, tubs, open_days)]
  expect used_over(all[0].load, fastest_pool(all).rate()) == all[0].used
}

type OpenDays = u8 where 1 <= it <= 15

// The model pools the measured stretches with every choice of those that ran out.
test "the estimate is the fastest that any such pool gives" (drawn: [(Bool, u8, OpenDays); 6]) {
  all = drawn.map(
    ((ran_out, tubs, days)) => stretch(if ran_out { :ran_out } else { :measured }, tubs, days)
  )
  var fastest = 0
  for choice in 1..64 {
    var tubs = 0, days = 0
    for i, (ran_out, used, open_days) in drawn {
      if ran_out and (choice >> i) % 2 == 0 { continue }
      tubs += used
      days += open_days
    }

    fastest = max(fastest, (tubs * 1_000_000).ceil_div(days))
  }

  expect rate(all) == fastest
}

// A few of these fill the memory, some fill it exactly, and some have no open days.
type Fortnights = u8 where it <= 12

fn long_history(drawn: [(Bool, u8, Fortnights)]) -> List<Stretch> {
  drawn.map(((ran_out, tubs, fortnights)) => {
    stretch(if ran_out { :ran_out } else { :measured }, tubs, fortnights * 10)
  })
}

test "a stretch that ran out gives no less than if counted in full, or left out" (
  drawn: [(Bool, u8, Fortnights); 6],
) {
  all = long_history(drawn)
  for at, it in all {
    if it.evidence != :ran_out { continue }
    expect rate(all) >= rate(all[..at] + [Stretch { ..it, evidence: :measured }] + all[at + 1..])
    expect rate(all) >= rate(all[..at] + all[at + 1..])
  }
}

type Way = in_full | joined | passed_over

// The model goes back from the newest stretch, and tries each that ran out in all three ways.
test "over any length of diary, the estimate is the fastest that those ways give" (
  drawn: [(Bool, u8, Fortnights); 5],
) {
  var fastest = 0
  for choice in 0..243 {
    var tubs = 0, days = 0, days_in_full = 0
    for i, (ran_out, used, fortnights) in reverse drawn {
      way = if ran_out { Way.all[choice / 3.pow(i) % 3] } else { Way.in_full }
      if way == :passed_over or days_in_full >= 100 { continue }
      tubs += used
      days += fortnights * 10
      if way == :in_full { days_in_full += fortnights * 10 }
    }

    if days > 0 { fastest = max(fastest, (tubs * 1_000_000).ceil_div(days)) }
  }

  expect rate(long_history(drawn)) == fastest
}

test "the stretches that are said to be counted give the estimate" (
  drawn: List<(Evidence, u8, Fortnights)>,
) {
  all = drawn.map(((evidence, tubs, fortnights)) => stretch(evidence, tubs, fortnights * 10))
  flags = fastest_pool(all).is_counted
  var counted = List<Stretch>()
  for age, is_counted in flags {
    it = all[all.size - 1 - age]
    if it.evidence != :ran_out { expect is_counted == (it.evidence == :measured) }
    if it.evidence == :ran_out and it.load == 0 { expect is_counted }
    if is_counted { counted.push(it) }
  }

  (used, load) = (counted.sum(it => it.used), counted.sum(it => it.load))
  expect flags.size == all.size or load >= 10_000
  expect of(all)
    == if load == 0 {
      none
    } else {
      some(Estimate {
        rate: (used * 1_000_000).ceil_div(load),
        measured_load: counted.filter(it => it.evidence != :ran_out).sum(it => it.load),
      })
    }
}
