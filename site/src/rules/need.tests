import ./calendar { Calendar, Period }
import ./helpers { five_day_week, march }
import ./orders { Owed }
import ./trucks { Schedule }
import ./usage { Usage }

// There are 5 open days until the next truck, 10 between the trucks, and 5 in the cushion. After
// that a truck comes every 5.
fn need_for(
  turn: Turn,
  on_shelf: Amount,
  orders: [(Amount, Turn)],
  studio: Calendar = five_day_week(),
) -> Need {
  trucks = Schedule { next: march(8), after_next: march(22), last_day: march(29), usual_gap: 7 }
  owed = orders.map(((amount, on)) => Owed { order: 0, turn: on, amount })
  Need.of(
    Forecast.of(on_shelf, owed, Usage { rate: 1_000_000, studio }, trucks, march(1)),
    turn,
    600,
  )
}

fn need(on_shelf: Amount, on_order: Amount, studio: Calendar = five_day_week()) -> Need {
  need_for(0, on_shelf, [(on_order, 0)], studio)
}

test "the order makes up what the shelf and the goods on order won't cover" {
  expect need(700, 600)
    == Need { between_trucks: 1000, cushion: 500, left_at_truck: 200, on_order: 600, carton: 600 }
  expect need(700, 600).shortfall() == 700 and need(700, 600).cartons() == 2
}

test "the least bit over takes another carton" {
  expect need(800, 0).cartons() == 2 and need(799, 0).cartons() == 3
  expect need(2000, 0).cartons() == 0 and need(1999, 0).cartons() == 1
}

test "days without paint before the truck aren't ordered for" {
  expect need(0, 0).shortfall() == 1500 and need(500, 0).shortfall() == 1500
}

test "a workshop that's coming is ordered for" {
  workshop = Period { first: march(15), last: march(19), pace: :triple }
  expect need(0, 0, Calendar { ..five_day_week(), periods: [workshop] }).between_trucks == 2000
}

test "goods on a later truck aren't ordered again, but the days before they come are" {
  expect need_for(0, 0, [(300, 1)]).shortfall() == 1200
  late = need_for(0, 0, [(2400, 1)])
  expect late.on_order == 500 and late.too_late == 1900 and late.shortfall() == 1000
}

test "goods that come on the cushion's last day, or after it, are no help" {
  expect need_for(0, 0, [(600, each(2, 3))]) == Need { ..need(0, 0), too_late: 600 }
}

test "goods on an earlier truck are in what's left when the draft's truck comes" {
  expect need_for(1, 0, [(1200, 0), (100, 1)]) == Need {
    between_trucks: 500,
    cushion: 500,
    left_at_truck: 200,
    on_order: 100,
    carton: 600,
    earlier_trucks: 1200,
  }
}
