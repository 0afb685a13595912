import ./helpers { march }

fn expected() -> Trucks {
  Trucks { next: march(8), after_next: march(22), usual_gap: 7 }
}

test "the cushion is the usual gap for each missed truck" {
  expect expected().schedule(march(1))
    == Schedule { next: march(8), after_next: march(22), last_day: march(29) }
  expect Trucks { ..expected(), cushion: :two_trucks }.schedule(march(1)).last_day == march(36)
}

test "an overdue truck doesn't shorten the time that an order has to last" {
  expect expected().schedule(march(30))
    == Schedule { next: march(30), after_next: march(44), last_day: march(51) }
}

test "when a truck comes early or on its day, the one after it is next" {
  expect expected().after_arrival(march(each(5, 8)))
    == Trucks { next: march(22), after_next: march(29), usual_gap: 7 }
}

test "a late truck puts the next back by as long, unless another date is given" {
  expect expected().after_arrival(march(9))
    == Trucks { next: march(23), after_next: march(30), usual_gap: 7 }
  expect expected().after_arrival(march(22))
    == Trucks { next: march(36), after_next: march(43), usual_gap: 7 }
  expect expected().after_arrival(march(22), march(23))
    == Trucks { next: march(23), after_next: march(30), usual_gap: 7 }
  expect expected().after_arrival(march(22), march(22)) is none
}
