import ./calendar { Period }
import ./helpers { counted, delivered, five_day_week, march }

const studio = five_day_week()

fn a_tub_a_day() -> Usage { Usage { rate: 1_000_000, studio } }

test "the shelf is worked forward from its last count" {
  expect a_tub_a_day().on_shelf([delivered(1, 6)], march(8)) is none
  expect a_tub_a_day().on_shelf([counted(1, 20), counted(3, 9)], march(8)) == 600
  expect a_tub_a_day().on_shelf([counted(1, 9), delivered(3, 6)], march(8)) == 1000
}

test "a shelf that ran dry owes nothing to the next delivery" {
  expect a_tub_a_day().on_shelf([counted(1, 1)], march(8)) == 0
  expect a_tub_a_day().on_shelf([counted(1, 1), delivered(8, 6)], march(9)) == 500
}

test "stock runs out on the first open day that it can't cover" {
  expect a_tub_a_day().runs_out(399, march(1)) == march(5)
  expect a_tub_a_day().runs_out(400, march(1)) == march(8)
  expect a_tub_a_day().runs_out(0, march(5)) == march(8)
}

test "a workshop brings that day closer, and a closure puts it off" {
  busy = Calendar { ..studio, periods: [Period { first: march(1), last: march(5), pace: :double }] }
  shut = Calendar { ..studio, periods: [Period { first: march(1), last: march(5), pace: :closed }] }
  expect Usage { rate: 1_000_000, studio: busy }.runs_out(400, march(1)) == march(4)
  expect Usage { rate: 1_000_000, studio: shut }.runs_out(400, march(1)) == march(12)
}

test "what nobody uses never runs out" {
  expect Usage { rate: 0, studio }.runs_out(100, march(1)) is none
}
