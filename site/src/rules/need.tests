import ./calendar { Calendar, Period }
import ./helpers { five_day_week, march }

// There are 5 open days until the next truck, 10 between the trucks, and 5 in the cushion.
fn need(on_shelf: Amount, on_order: Amount, studio: Calendar = five_day_week()) -> Need {
  trucks = Schedule { next: march(8), after_next: march(22), last_day: march(29), usual_gap: 7 }
  Need.of(
    Stock { on_shelf, on_order, carton: 600 },
    Usage { rate: 1_000_000, studio },
    trucks,
    march(1),
  )
}

test "the order makes up what the shelf and the goods on order won't cover" {
  expect need(700, 600)
    == Need { between_trucks: 1000, cushion: 500, left_at_truck: 200, on_order: 600, carton: 600 }
  expect need(700, 600).shortfall() == 700 and need(700, 600).cartons() == 2
}

test "the least bit over takes another carton" {
  expect need(800, 0).cartons() == 2 and need(799, 0).cartons() == 3
  expect need(2000, 0).cartons() == 0 and need(1999, 0).cartons() == 1
}

test "days without paint before the truck aren't ordered for" {
  expect need(0, 0).shortfall() == 1500 and need(500, 0).shortfall() == 1500
}

test "a workshop that's coming is ordered for" {
  workshop = Period { first: march(15), last: march(19), pace: :triple }
  expect need(0, 0, Calendar { ..five_day_week(), periods: [workshop] }).between_trucks == 2000
}
