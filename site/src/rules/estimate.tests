import ./stretches { Evidence }

fn stretch(evidence: Evidence, tubs: u8, open_days: u8) -> Stretch {
  Stretch { from: 0, to: 0, used: Int(tubs) * 100, load: Int(open_days) * 100, evidence }
}

fn rate(all: [Stretch]) -> Int { of(all)?.rate else 0 }

test "there's no estimate until something has been learned" {
  expect of([]) is none
  expect of([stretch(:in_doubt, 9, 5), stretch(:no_open_days, 2, 0), stretch(:ran_out, 0, 5)])
    is none
  expect of([stretch(:measured, 0, 5)]) == Estimate { rate: 0, is_floor: false }
}

test "a long stretch counts for more than a short one" {
  expect rate([stretch(:measured, 4, 2), stretch(:measured, 6, 18)]) == 500_000
}

test "a stretch that ran out raises the estimate if it was faster, and otherwise leaves it" {
  expect rate([stretch(:measured, 10, 10), stretch(:ran_out, 1, 30)]) == 1_000_000
  expect rate([stretch(:measured, 10, 10), stretch(:ran_out, 30, 10)]) == 2_000_000
}

test "if every stretch ran out, the estimate is at least the fastest of them" {
  expect of([stretch(:ran_out, 6, 4), stretch(:ran_out, 2, 10)])
    == Estimate { rate: 1_500_000, is_floor: true }
}

test "old stretches are forgotten, but not because of an empty shelf" {
  fast = stretch(:measured, 101, 1)
  expect rate([fast, stretch(:measured, 99, 99)]) == 2_000_000
  expect rate([fast, stretch(:measured, 100, 100)]) == 1_000_000
  expect rate([fast, stretch(:measured, 99, 99), stretch(:ran_out, 1, 200)]) == 2_000_000
}

test "a rate gives back the use that it was learned from" (tubs: u8, open_days: OpenDays) {
  all = [stretch(:measured, tubs, open_days)]
  expect used_over(all[0].load, slowest_rate(all)) == all[0].used
}

type OpenDays = u8 where 1 <= it <= 15

// The model pools the measured stretches with every choice of those that ran out.
test "the estimate is the fastest that any such pool gives" (drawn: [(Bool, u8, OpenDays); 6]) {
  all = drawn.map(
    ((ran_out, tubs, days)) => stretch(if ran_out { :ran_out } else { :measured }, tubs, days)
  )
  var fastest = 0
  for choice in 1..64 {
    var tubs = 0, days = 0
    for i, (ran_out, used, open_days) in drawn {
      if ran_out and (choice >> i) % 2 == 0 { continue }
      tubs += used
      days += open_days
    }

    fastest = max(fastest, (tubs * 1_000_000).ceil_div(days))
  }

  expect rate(all) == fastest
}

// A few of these fill the memory, and some fill it exactly.
type Fortnights = u8 where 1 <= it <= 12

fn long_history(drawn: [(Bool, u8, Fortnights)]) -> List<Stretch> {
  drawn.map(((ran_out, tubs, fortnights)) => {
    stretch(if ran_out { :ran_out } else { :measured }, tubs, fortnights * 10)
  })
}

test "a stretch that ran out gives no less than if counted in full, or left out" (
  drawn: [(Bool, u8, Fortnights); 6],
) {
  all = long_history(drawn)
  for at, it in all {
    if it.evidence != :ran_out { continue }
    expect rate(all) >= rate(all[..at] + [Stretch { ..it, evidence: :measured }] + all[at + 1..])
    expect rate(all) >= rate(all[..at] + all[at + 1..])
  }
}
