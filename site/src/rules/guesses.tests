import ./diary { Diary }
import ./entries { Period }
import ./helpers {
  cartons_of, counted_last_year, delivery_of, guessing, march, monthly_studio, outlook_of_red,
  outlooks_of, red, runways_of,
}
import ./town
import ./calendar

// Returns the day of March that red goes short, if it has a date, and its cartons.
fn date_and_cartons(diary: Diary) -> (Int?, Int) {
  (runways_of(diary)[0].first_short.map(day => day - march(0)), cartons_of(diary)[0])
}

fn guessed(rate: estimate.Rate) -> Estimate { Estimate { rate, measured_load: 0, is_guess: true } }

test "a guess gives a date and cartons from one count" {
  diary = monthly_studio([(1, 10)])
  expect date_and_cartons(diary) == (none, 0)
  expect date_and_cartons(guessing(100, diary)) == (16, 6)
  expect date_and_cartons(guessing(50, diary)) == (30, 3)
}

test "a guess carries the shelf forward, and says what to get from town" {
  diary = guessing(200, monthly_studio([(-6, 16)]))
  expect outlook_of_red(diary).on_shelf == 600 and date_and_cartons(diary) == (5, 14)
  errands = town.errands(diary, outlooks_of(diary), march(1))
  expect errands.map(it => it.shortage) == [town.Shortage { first_day: march(5), amount: 400 }]
}

test "workshops and closures apply to a guess" {
  var diary = guessing(100, monthly_studio([(1, 10)]))
  (pace, expected) = each((calendar.Pace.double, (15, 7)), (calendar.Pace.closed, (23, 5)))
  diary.write(march(15), :period(Period { last: march(19), pace }))
  expect date_and_cartons(diary) == (expected.0, expected.1)
}

test "the counts take over, whether they're faster or slower" {
  diary = guessing(each(300, 25), monthly_studio([(-13, 20), (1, 10)]))
  expect outlook_of_red(diary).estimate == Estimate { rate: 1_000_000, measured_load: 1000 }
  expect date_and_cartons(diary) == (16, 6)
}

test "nine open days don't end a guess, and ten do, in one stretch or two" {
  nine = guessing(300, monthly_studio([(-12, 19), (1, 10)]))
  expect outlook_of_red(nine).estimate == guessed(3_000_000) and date_and_cartons(nine).1 == 20

  var ten = guessing(300, monthly_studio([(-13, 20), (1, 10)]))
  if each(true, false) { ten.record_count(red, march(-6), 1500) }
  expect outlook_of_red(ten).estimate == Estimate { rate: 1_000_000, measured_load: 1000 }
  expect date_and_cartons(ten).1 == 6
}

test "a workshop's days count for more toward ending a guess, and a closure's for nothing" {
  var busy = guessing(300, monthly_studio([(-6, 20), (1, 10)]))
  busy.write(march(-6), :period(Period { last: march(1), pace: :double }))
  expect outlook_of_red(busy).estimate == Estimate { rate: 1_000_000, measured_load: 1000 }

  var shut = guessing(300, monthly_studio([(-13, 20), (1, 10)]))
  shut.write(march(-6), :period(Period { last: march(-6), pace: :closed }))
  expect outlook_of_red(shut).estimate == guessed(3_000_000)
}

test "young counts that match a guess are still called one, and faster ones aren't" {
  diary = monthly_studio([(-6, 15), (1, 10)])
  expect outlook_of_red(guessing(100, diary)).estimate == guessed(1_000_000)
  expect outlook_of_red(guessing(99, diary)).estimate
    == Estimate { rate: 1_000_000, measured_load: 500 }
}

test "a guess is never enough for now, and needs a count" {
  expect date_and_cartons(guessing(100, monthly_studio([(1, 60)]))) == (none, 0)
  uncounted = guessing(100, monthly_studio())
  expect outlook_of_red(uncounted).on_shelf is none and date_and_cartons(uncounted) == (none, 0)
}

test "a guess outlasts a count that's queried, and one that found more" {
  var diary = guessing(100, monthly_studio([(-6, 10), (1, 14)]))
  expect outlook_of_red(diary).history.queries.size == 1
  expect outlook_of_red(diary).on_shelf == 500 and date_and_cartons(diary) == (9, 7)
  diary.confirm_count(diary.entries[1].id)
  expect outlook_of_red(diary).on_shelf == 1400 and date_and_cartons(diary) == (22, 6)
  expect outlook_of_red(diary).estimate == guessed(1_000_000)
}

test "a guess outlasts shut days, a bare shelf and a stretch in doubt" {
  diary = each(
    monthly_studio([(-2, 20), (0, 14)]),
    monthly_studio([(-6, 0), (1, 0)]),
    monthly_studio([(-13, 20), (-6, 99), (1, 10)]),
  )

  expect outlook_of_red(guessing(50, diary)).estimate == guessed(500_000)
}

test "a shelf that ran out raises a guess that's too low, and lowers none" {
  var diary = monthly_studio([(-13, 10)])
  if each(true, false) {
    diary.record_count(red, march(1), 0)
  } else {
    diary.write(march(1), delivery_of(red, 6, shelf: :was_empty))
  }

  expect outlook_of_red(guessing(300, diary)).estimate == guessed(3_000_000)
  expect outlook_of_red(guessing(100, diary)).estimate == guessed(1_000_000)
  expect outlook_of_red(guessing(99, diary)).estimate
    == Estimate { rate: 1_000_000, measured_load: 0 }
}

test "a guess doesn't return when the stretch that ended it is forgotten" {
  var diary = counted_last_year([6000, 5000, 0])
  diary.write(march(-69), delivery_of(red, 50))
  diary.record_count(red, march(1), 0)
  expect outlook_of_red(guessing(300, diary)).estimate
    == Estimate { rate: 1_000_000, measured_load: 0 }
}

// This is an accepted limit. Without the tick, the whole stretch is in doubt.
test "an earlier tick can end a guess, by beginning a stretch that has no query in it" {
  var ticked = guessing(300, monthly_studio([(-27, 10), (-20, 14), (1, 11)]))
  var unticked = copy ticked
  ticked.write(march(-13), delivery_of(red, 12, shelf: :was_empty))
  unticked.write(march(-13), delivery_of(red, 12))
  expect outlook_of_red(ticked).estimate == Estimate { rate: 550_000, measured_load: 1000 }
  expect outlook_of_red(unticked).estimate == guessed(3_000_000)
}
