// A guess stands in until the counts show the real rate, and never passes for one that was learned.
import test_tabs { css }
import ../views/pages {
  count_shelf, drafted, facts_about, heading_and_date, open_with, stretches_of, sum_of_red,
}
import ../rules/estimate { Estimate }
import ../rules/diary { Diary }
import ../rules/entries { Period }
import ../rules/helpers {
  cartons_of, counted_last_year, delivery_of, guessing, march, monthly_studio, outlook_of_red,
  outlooks_of, red, runways_of,
}
import ../rules/town
import ../rules/calendar

// Returns the day of March that red goes short, if it has a date, and its cartons.
fn date_and_cartons(diary: Diary) -> (Int?, Int) {
  (runways_of(diary)[0].first_short.map(day => day - march(0)), cartons_of(diary)[0])
}

fn guessed(rate: estimate.Rate) -> Estimate { Estimate { rate, measured_load: 0, is_guess: true } }

test "a guess gives a date and cartons from one count" {
  diary = monthly_studio([(1, 10)])
  expect date_and_cartons(diary) == (none, 0)
  expect date_and_cartons(guessing(100, diary)) == (16, 6)
  expect date_and_cartons(guessing(50, diary)) == (30, 3)
}

test "a guess carries the shelf forward, and says what to get from town" {
  diary = guessing(200, monthly_studio([(-6, 16)]))
  expect outlook_of_red(diary).on_shelf == 600 and date_and_cartons(diary) == (5, 14)
  errands = town.errands(diary, outlooks_of(diary), march(1))
  expect errands.map(it => it.shortage) == [town.Shortage { first_day: march(5), amount: 400 }]
}

test "workshops and closures apply to a guess" {
  var diary = guessing(100, monthly_studio([(1, 10)]))
  (pace, expected) = each((calendar.Pace.double, (15, 7)), (calendar.Pace.closed, (23, 5)))
  diary.write(march(15), :period(Period { last: march(19), pace }))
  expect date_and_cartons(diary) == (expected.0, expected.1)
}

test "the counts take over, whether they're faster or slower" {
  diary = guessing(each(300, 25), monthly_studio([(-13, 20), (1, 10)]))
  expect outlook_of_red(diary).estimate == Estimate { rate: 1_000_000, measured_load: 1000 }
  expect date_and_cartons(diary) == (16, 6)
}

test "nine open days don't end a guess, and ten do, in one stretch or two" {
  nine = guessing(300, monthly_studio([(-12, 19), (1, 10)]))
  expect outlook_of_red(nine).estimate == guessed(3_000_000) and date_and_cartons(nine).1 == 20

  var ten = guessing(300, monthly_studio([(-13, 20), (1, 10)]))
  if each(true, false) { ten.record_count(red, march(-6), 1500) }
  expect outlook_of_red(ten).estimate == Estimate { rate: 1_000_000, measured_load: 1000 }
  expect date_and_cartons(ten).1 == 6
}

test "a workshop's days count for more toward ending a guess, and a closure's for nothing" {
  var busy = guessing(300, monthly_studio([(-6, 20), (1, 10)]))
  busy.write(march(-6), :period(Period { last: march(1), pace: :double }))
  expect outlook_of_red(busy).estimate == Estimate { rate: 1_000_000, measured_load: 1000 }

  var shut = guessing(300, monthly_studio([(-13, 20), (1, 10)]))
  shut.write(march(-6), :period(Period { last: march(-6), pace: :closed }))
  expect outlook_of_red(shut).estimate == guessed(3_000_000)
}

test "young counts that match a guess are still called one, and faster ones aren't" {
  diary = monthly_studio([(-6, 15), (1, 10)])
  expect outlook_of_red(guessing(100, diary)).estimate == guessed(1_000_000)
  expect outlook_of_red(guessing(99, diary)).estimate
    == Estimate { rate: 1_000_000, measured_load: 500 }
}

test "a guess is never enough for now, and needs a count" {
  expect date_and_cartons(guessing(100, monthly_studio([(1, 60)]))) == (none, 0)
  uncounted = guessing(100, monthly_studio())
  expect outlook_of_red(uncounted).on_shelf is none and date_and_cartons(uncounted) == (none, 0)
}

test "a guess outlasts a count that's queried, and one that found more" {
  var diary = guessing(100, monthly_studio([(-6, 10), (1, 14)]))
  expect outlook_of_red(diary).history.queries.size == 1
  expect outlook_of_red(diary).on_shelf == 500 and date_and_cartons(diary) == (9, 7)
  diary.confirm_count(diary.entries[1].id)
  expect outlook_of_red(diary).on_shelf == 1400 and date_and_cartons(diary) == (22, 6)
  expect outlook_of_red(diary).estimate == guessed(1_000_000)
}

test "a guess outlasts shut days, a bare shelf and a stretch in doubt" {
  diary = each(
    monthly_studio([(-2, 20), (0, 14)]),
    monthly_studio([(-6, 0), (1, 0)]),
    monthly_studio([(-13, 20), (-6, 99), (1, 10)]),
  )

  expect outlook_of_red(guessing(50, diary)).estimate == guessed(500_000)
}

test "a shelf that ran out raises a guess that's too low, and lowers none" {
  var diary = monthly_studio([(-13, 10)])
  if each(true, false) {
    diary.record_count(red, march(1), 0)
  } else {
    diary.write(march(1), delivery_of(red, 6, shelf: :was_empty))
  }

  expect outlook_of_red(guessing(300, diary)).estimate == guessed(3_000_000)
  expect outlook_of_red(guessing(100, diary)).estimate == guessed(1_000_000)
  expect outlook_of_red(guessing(99, diary)).estimate
    == Estimate { rate: 1_000_000, measured_load: 0 }
}

test "a guess doesn't return when the stretch that ended it is forgotten" {
  var diary = counted_last_year([6000, 5000, 0])
  diary.write(march(-69), delivery_of(red, 50))
  diary.record_count(red, march(1), 0)
  expect outlook_of_red(guessing(300, diary)).estimate
    == Estimate { rate: 1_000_000, measured_load: 0 }
}

// This is an accepted limit. Without the tick, the whole stretch is in doubt.
test "an earlier tick can end a guess, by beginning a stretch that has no query in it" {
  var ticked = guessing(300, monthly_studio([(-27, 10), (-20, 14), (1, 11)]))
  var unticked = copy ticked
  ticked.write(march(-13), delivery_of(red, 12, shelf: :was_empty))
  unticked.write(march(-13), delivery_of(red, 12))
  expect outlook_of_red(ticked).estimate == Estimate { rate: 550_000, measured_load: 1000 }
  expect outlook_of_red(unticked).estimate == guessed(3_000_000)
}

test "one quiet day doesn't throw away a guess, but a busy one outruns it" with test_tabs {
  (tubs, facts, cartons, marks) =
    each(("3", "3 tubs · 0.5 a day (guess)", "4", 1), ("1", "1 tub · 2 a day", "14", 0))

  tab = open_with(guessing(50, monthly_studio([(-2, 3)])), "/count")
  count_shelf(tab, "Red", tubs)
  expect facts_about(tab, "Red") == facts
  expect heading_and_date(tab)[1] == if tubs == "3" { "Wed 10 Mar" } else { "Tue 2 Mar" }
  expect drafted(tab)[0] == cartons and tab.count(css(".guess")) == marks
}

// Returns the headline, and red's heading, facts and date.
fn top_of_outlook(diary: Diary) -> List<Text> {
  open_with(diary).texts(css("h1, .runway h3, .facts, .when"))[..4]
}

test "a rate that's a guess says so, and the stock that follows from it is only about right"
    with test_tabs {
  expect top_of_outlook(guessing(200, monthly_studio([(-6, 16)]))) == [
    "Red won’t last until the truck",
    "Runs out before the next truck",
    "about 6 tubs · 2 a day (guess)",
    "Fri 5 Mar",
  ]
}

test "a rate from the counts isn't called a guess, even if it's only the least" with test_tabs {
  expect top_of_outlook(guessing(each(300, 100, 25), monthly_studio([(-13, 20), (1, 10)])))[2..]
    == ["10 tubs · 1 a day", "Tue 16 Mar"]

  ran_out = monthly_studio([(-13, 10), (1, 0)])
  expect top_of_outlook(guessing(50, ran_out))[2] == "0 tubs · 1+ a day"
  expect top_of_outlook(guessing(300, ran_out))[2] == "0 tubs · 3 a day (guess)"
}

test "a guess that lasts is still learning" with test_tabs {
  expect top_of_outlook(guessing(100, monthly_studio([(1, 60)]))) == [
    "Still learning, so keep counting",
    "Still learning",
    "60 tubs · 1 a day (guess)",
    "Too soon to say",
  ]
}

test "a guess with no count asks for one" with test_tabs {
  var diary = guessing(100, monthly_studio())
  for other in diary.supplies[1..].map(it => it.id) { diary.remove_supply(other) }

  expect top_of_outlook(diary) == [
    "Count a shelf, and its forecast begins",
    "Still learning",
    "not counted yet",
    "Needs a count",
  ]
}

test "a line that goes by a guess says so, and the supplier's message doesn't" with test_tabs {
  tab = open_with(guessing(200, monthly_studio([(-6, 16)])), "/order")
  expect tab.texts(css("td .name, td .guess")) == ["Red", "guess", "White", "Canvas"]
  expect sum_of_red(tab) == "40 40 0 0 80: 14" and tab.texts(css(".town b")) == ["4 tubs"]
  tab.click("Copy")
  expect tab.copied() == "Order for the truck on 8 Mar 2027\n\nRed: 14 cartons of 6 tubs"
}

test "a line that goes by the counts isn't marked as a guess" with test_tabs {
  tab = open_with(guessing(each(300, 25), monthly_studio([(-13, 20), (1, 10)])), "/order")
  expect sum_of_red(tab) == "20 20 5 0 35: 6" and not tab.screen().contains("guess")
}

test "a line with a guess and no count has no cartons, and says why" with test_tabs {
  tab = open_with(guessing(100, monthly_studio()), "/order")
  expect sum_of_red(tab) == "? ? ? 0 ?: 0" and tab.is_visible("Nothing more to order")
  expect tab.texts(css(".stepper small span"))
    == ["Not counted yet", "No estimate yet", "No estimate yet"]
}

test "a supply's page says that its rate is a guess, and charts the shelf by it" with test_tabs {
  tab = open_with(guessing(200, monthly_studio([(-6, 16)])), "/supplies/1")
  expect tab.texts(css(".stats dd")) == ["about 6 tubs", "2 tubs (guess)", "0 tubs", "Fri 5 Mar"]
  expect tab.has_text(css("hgroup p"), "It’s your guess, and wasn’t learned from the counts.")

  // It spans the 70 days from 22 February, and today is day 7, with 6 tubs of the 16.
  expect (tab.attribute(css("polyline.ahead"), "points") else "").contains(" 10,62.5 ")
}

test "a guess is shown before the first count, and not once the counts have taken over"
    with test_tabs {
  expect open_with(guessing(1, monthly_studio()), "/supplies/1").texts(css(".stats dd"))
    == ["Not counted", "0.01 tubs (guess)", "0 tubs", "Needs a count"]

  tab = open_with(guessing(300, monthly_studio([(-13, 20), (1, 10)])), "/supplies/1")
  expect tab.texts(css(".stats dd"))[1] == "1 tub" and not tab.screen().contains("guess")
}

test "no stretch is said to be in an estimate that's a guess" with test_tabs {
  expect stretches_of(guessing(100, monthly_studio([(-2, 20), (0, 14)])))
    == ["6 | 0 | ? | Will count once there’s an open day"]

  ran_out = monthly_studio([(-13, 10), (1, 0)])
  expect stretches_of(guessing(300, ran_out)) == ["10 | 10 | 1 | Too little to raise your guess"]
  expect stretches_of(guessing(50, ran_out)) == ["10 | 10 | 1 | Ran out, so at least this much"]

  young = monthly_studio([(-6, 15), (1, 10)])
  expect stretches_of(guessing(300, young)) == ["5 | 5 | 1 | Counts toward replacing your guess"]
  expect stretches_of(guessing(50, young)) == ["5 | 5 | 1 | Counted in full"]
}
