import ./helpers {
  DaysAgo, Happening, cartons_of, confirmed, counted, delivered, diary_after, five_day_week, march,
  outlook_of_red, red,
}

fn history(movements: [Movement]) -> History { History.of(movements, five_day_week()) }

fn findings(movements: [Movement]) -> List<(Int, Int, Evidence)> {
  history(movements).stretches.map(it => (Int(it.used), Int(it.load), it.evidence))
}

test "one count makes no stretch, whatever was delivered before it" {
  expect findings([]) == [] and findings([delivered(1, 6), counted(2, 9)]) == []
  expect history([delivered(1, 6), counted(2, 9)]).queries.is_empty()
}

test "what was used is the opening count and the deliveries, less the closing count" {
  expect history([counted(1, 10), delivered(3, 6), counted(8, 12)]).stretches
    == [Stretch { from: march(1), to: march(8), used: 400, load: 500, evidence: :measured }]
}

test "a stretch that ends with an empty shelf ran out" {
  expect findings([counted(1, 3), counted(8, 0)]) == [(300, 500, :ran_out)]
}

test "the days that a shelf stood empty aren't days of use" {
  expect findings([counted(1, 0), delivered(8, 6), delivered(9, 6), counted(10, 8)])
    == [(400, 200, :measured)]
}

test "a stretch with no open day is read as any other" {
  expect findings([counted(5, 9), counted(7, 8)]) == [(100, 0, :measured)]
  expect findings([counted(5, 9), counted(7, 0)]) == [(900, 0, :ran_out)]
  expect findings([counted(5, 9), counted(6, 70), counted(7, 8)]) == [(100, 0, :in_doubt)]
  expect findings([counted(5, 9), counted(6, 70), counted(7, 0)]) == [(900, 0, :ran_out)]
}

test "a shelf that held nothing didn't run out" {
  expect findings([counted(1, 0), counted(8, 0)]) == [(0, 500, :held_nothing)]
  expect findings([counted(1, 0), delivered(8, 6), counted(8, 0)]) == [(600, 0, :ran_out)]
}

test "a count is queried only if it's more than the deliveries explain" {
  expect history([counted(1, 4), counted(8, 4)]).queries.is_empty()
  expect history([counted(1, 4), delivered(2, 6), counted(8, 10)]).queries.is_empty()
  expect history([counted(1, 4), delivered(2, 6), counted(8, 11)]).queries
    == [Query { count: counted(8, 11), trusted: counted(1, 4), delivered: 600 }]
}

test "a queried count is set aside, along with the stretch that it's in" {
  expect history([counted(1, 9), counted(8, 70)]).last_count() == counted(1, 9)
  movements = [counted(1, 9), counted(8, 70), counted(15, 5), counted(22, 3)]
  expect findings(movements) == [(400, 1000, :in_doubt), (200, 500, :measured)]
  expect history(movements).trusted == [counted(1, 9), counted(15, 5), counted(22, 3)]
}

test "a stretch that ran out is still the least that was needed, with a query in it" {
  expect findings([counted(1, 9), counted(3, 70), counted(8, 0)]) == [(900, 500, :ran_out)]
}

test "a confirmed count starts afresh" {
  movements = [counted(1, 4), confirmed(8, 9), counted(15, 7)]
  expect history(movements).queries.is_empty()
  expect findings(movements) == [(0, 500, :stock_found), (200, 500, :measured)]
}

test "a rise is queried however far back the lower count is" {
  expect history([counted(1, 4), counted(2, 70), counted(3, 6)]).queries.map(it => it.count)
    == [counted(2, 70), counted(3, 6)]
  expect history([counted(1, 4), counted(2, 70), delivered(3, 6), counted(4, 11)]).queries.last()
    == Query { count: counted(4, 11), trusted: counted(1, 4), delivered: 600 }
}

test "in any diary, a wild count is queried and changes no order" (
  steps: List<(DaysAgo, Happening)>,
) {
  var diary = diary_after(steps)
  diary.record_count(red, march(-50), 3000)
  before = cartons_of(diary)
  diary.record_count(red, march(1), 90_000_000)
  expect outlook_of_red(diary).history.queries.last()?.count.day == march(1)
  expect cartons_of(diary) == before
}
