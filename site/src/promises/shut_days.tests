// Paint that went between two trusted counts is never left out just because the studio was shut.
import test_tabs
import ../rules/days
import ../rules/entries { Count, Shelf }
import ../rules/helpers {
  SomeTubs, delivery_of, march, monthly_studio, outlook_of_red, red, small_studio,
}
import ../views/pages { after_counting, drafted, facts_about, open_with }

test "ticking a Saturday delivery's shelf as empty loses none of the paint that went"
    with test_tabs {
  var diary = monthly_studio([(-16, 10)])
  diary.write(march(-15), delivery_of(red, 12, shelf: each(Shelf.stocked, Shelf.was_empty)))
  expect after_counting(diary, "2") == ("2 tubs · 1.82 a day", "13")
}

test "paint that went over a weekend is ordered for, once there's an open day to go by"
    with test_tabs {
  tab = open_with(monthly_studio([(-16, 30), (-2, 20), (0, 14)]))
  expect facts_about(tab, "Red") == "about 12.4 tubs · 1.6 a day" and drafted(tab)[0] == "10"
  expect facts_about(open_with(monthly_studio([(-2, 20), (0, 14)])), "Red") == "up to 14 tubs"
}

test "paint that went on the day it came adds to a least rate, and days with none are left out"
    with test_tabs {
  var diary = monthly_studio([(-13, 10)])
  diary.write(march(1), delivery_of(red, 12, shelf: :was_empty))
  expect after_counting(diary, "9") == ("9 tubs · 1.3+ a day", "9")
  diary.record_count(red, march(-2), 0)
  expect after_counting(diary, "9") == ("9 tubs · 1.44+ a day", "10")
}

type DaysOn = u8 where it <= 3
type Visits = List<(DaysOn, SomeTubs, Bool)> where it.size <= 20

// At each visit some paint has gone, and the shelf may be topped up before it's counted. It never
// runs out, and nothing is old enough to be forgotten.
test "however the counts fall, the rate is all the paint that went over all the open days" (
  visits: Visits,
) {
  var diary = small_studio()
  var day = -60, tubs = u16(1000), gone = 0, open_days = 0
  diary.record_count(red, march(day), 100_000)
  for (days_on, used, is_topped_up) in visits {
    for _ in 0..days_on {
      day += 1
      if days.weekday(march(day)) is not :saturday | :sunday { open_days += 1 }
    }

    if is_topped_up {
      diary.write(march(day), delivery_of(red, 6))
      tubs += 6
    }

    tubs -= used
    gone += used
    diary.write(march(day), :count(Count { supply: red, amount: Int(tubs) * 100 }))
  }

  learned = outlook_of_red(diary).estimate
  expect (learned is none) == (open_days == 0)
  if learned is some(it) { expect it.rate == (gone * 1_000_000).ceil_div(open_days) }
}
