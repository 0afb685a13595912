import ./helpers { march }

fn expected() -> Trucks {
  Trucks { next: march(8), after_next: march(22), usual_gap: 7 }
}

test "the cushion is the usual gap for each missed truck" {
  expect expected().schedule(march(1))
    == Schedule { next: march(8), after_next: march(22), last_day: march(29), usual_gap: 7 }
  expect Trucks { ..expected(), cushion: :two_trucks }.schedule(march(1)).last_day == march(36)
}

test "an overdue truck doesn't shorten the time that an order has to last" {
  expect expected().schedule(march(30))
    == Schedule { next: march(30), after_next: march(44), last_day: march(51), usual_gap: 7 }
}

test "when a truck comes early or on its day, the one after it is next" {
  expect expected().after_arrival(march(each(5, 8)))
    == Trucks { next: march(22), after_next: march(29), usual_gap: 7 }
}

test "a late truck puts the next back by as long, unless another date is given" {
  expect expected().after_arrival(march(9))
    == Trucks { next: march(23), after_next: march(30), usual_gap: 7 }
  expect expected().after_arrival(march(22))
    == Trucks { next: march(36), after_next: march(43), usual_gap: 7 }
  expect expected().after_arrival(march(22), march(23))
    == Trucks { next: march(23), after_next: march(30), usual_gap: 7 }
  expect expected().after_arrival(march(22), march(22)) is none
}

test "a delivery is taken for the truck from three days before it's due" {
  expect [4, 5, 8, 40].map(day => expected().is_likely_on(march(day))) == [false, true, true, true]
}

test "one truck follows another by 1 to 360 days" {
  expect [-1, 0, 1, 360, 361].map(gap => spacing(march(8), march(8 + gap)))
    == [:out_of_turn, :out_of_turn, :fine, :fine, :too_far]
}

test "after the first two, a truck comes every usual gap, and an overdue one holds them all up" {
  (today, late) = each((1, 0), (8, 0), (11, 3))
  schedule = expected().schedule(march(today))
  expect [Turn(0), 1, 2, 3].map(turn => schedule.day_of(turn) - march(late)) == [8, 22, 29, 36]
}

test "an order makes the first truck whose cut-off hasn't passed" {
  (notice, turn) = each((0, 0), (7, 0), (8, 1), (21, 1), (22, 2), (28, 2), (29, 3))
  expect Trucks { ..expected(), notice }.first_for(march(1), march(1)) == turn
}

test "an overdue truck takes today's order only if the supplier needs no notice" {
  expect expected().first_for(march(30), march(30)) == 0
  expect Trucks { ..expected(), notice: 1 }.first_for(march(30), march(30)) == 1
  expect Trucks { ..expected(), notice: 1 }.first_for(march(29), march(30)) == 0
}

test "daily trucks and the longest notice leave a place in line after the draft's" {
  daily = Trucks { next: march(1), after_next: march(2), usual_gap: 1, notice: 90 }
  expect Turn.of(daily.first_for(march(1), march(1)) + 1) == 91
}
