import test_tabs { css }
import ../rules/amounts { EnteredAmount }
import ../rules/helpers {
  counted_last_year, delivery_of, march, monthly_studio, red, small_studio, studio_with_notice,
  working_studio,
}
import ./pages { open_with, stretches_of }

with test_tabs

test "a supply's page is reached from the outlook, and gives its figures" {
  tab = open_with(working_studio())
  tab.click("White")
  expect tab.texts(css(".stats dd")) == ["about 20 tubs", "2 tubs", "12 tubs", "Wed 24 Mar"]
}

test "a slow stretch that ran out is shown, and doesn't lower the estimate" {
  var diary = small_studio()
  for (day, amount) in [(-20, 1200), (-13, 200), (1, 0)] {
    diary.record_count(red, march(day), amount)
  }

  tab = open_with(diary, "/supplies/1")
  expect tab.texts(css(".stats dd")) == ["0 tubs", "2 tubs", "0 tubs", "Empty"]
  expect tab.texts(css("tbody td")).chunks(5).map(row => row.join(" | ")) == [
    "15 Feb to 1 Mar 2027 | 2 | 10 | 0.2 | Ran out, so it can’t lower the estimate",
    "8 Feb to 15 Feb 2027 | 10 | 5 | 2 | Counted in full",
  ]
}

test "a supply with no counts, or one that's gone, says so" {
  tab = open_with(small_studio(), "/supplies/1")
  expect tab.texts(css(".stats dd")) == ["Not counted", "Not known yet", "0 tubs", "Needs a count"]
  tab.visit("/supplies/99")
  expect tab.is_visible("That supply isn’t on the list")
}

test "the chart goes through the counts, and steps up when the order is due" {
  tab = open_with(working_studio(), "/supplies/2")

  // It spans the 42 days from 15 February, and goes up to 40 tubs.
  expect tab.texts(css(".level")) == ["0", "20", "40"]
  expect tab.attribute(css("polyline.past"), "points") == "0,0 26.19,45"

  // On day 21, the 10 tubs that are left become 22.
  expect (tab.attribute(css("polyline.ahead"), "points") else "").contains(" 50,75 50,45 ")
}

test "the chart stays empty until an order's own truck" {
  // It spans the 77 days from 15 February, and 5 April is day 49.
  tab = open_with(studio_with_notice(0, [(20, 1)]), "/supplies/1")
  expect (tab.attribute(css("polyline.ahead"), "points") else "").contains(" 63.63,100 63.63,0 ")
  expect tab.texts(css(".stats dd"))[2..] == ["20 tubs", "Tue 16 Mar"]
}

test "a stretch from over a hundred open days ago is marked as forgotten" {
  var diary = small_studio()
  for (day, amount) in [(-146, 9000), (-139, 6000), (1, 1000)] {
    diary.record_count(red, march(day), amount)
  }

  tab = open_with(diary, "/supplies/1")
  expect tab.texts(css("tbody td:last-child")) == ["Counted in full", "Too long ago"]
  expect tab.texts(css(".stats dd"))[1] == "0.5 tubs"
}

fn verdicts_once_empty(counts: [EnteredAmount]) -> (Text, List<Text>) {
  var diary = counted_last_year(counts)
  diary.record_count(red, march(1), 0)
  tab = open_with(diary, "/supplies/1")
  (tab.texts(css(".stats dd"))[1], tab.texts(css("tbody td:last-child")))
}

test "a stretch that ran out is shown as counted when it pushes out a slow one" {
  expect verdicts_once_empty([8000, 7000, 5000])
    == ("0.7 tubs", ["Ran out, so at least this much", "Counted in full", "Too long ago"])

  // This one is slower than the estimate, which would be 0.5 without it.
  expect verdicts_once_empty([8000, 8000, 3000])
    == ("0.8 tubs", ["Ran out, so at least this much", "Counted in full", "Too long ago"])
}

test "a stretch that ran out and is passed over pushes nothing out" {
  expect verdicts_once_empty([8000, 3000, 1000])
    == (
      "0.7 tubs",
      ["Ran out, so it can’t lower the estimate", "Counted in full", "Counted in full"],
    )
}

test "each stretch that's left out says why, and the rate is that of the rest" {
  var diary = small_studio()
  counts = [(-27, 2000), (-20, 1500), (-17, 9000), (-13, 500), (-9, 3000), (-7, 2000), (0, 500)]
  for (day, amount) in counts { diary.record_count(red, march(day), amount) }

  diary.confirm_count(diary.entries[4].id)
  tab = open_with(diary, "/supplies/1")
  expect tab.texts(css("tbody td")).chunks(5).map(row => row[1..].join(" | ")) == [
    "15 | 5 | 3 | Counted in full",
    "10 | 0 | ? | Its use is counted, with no open days",
    "? | 4 | ? | Left out, as more was found",
    "10 | 5 | ? | Left out, as a count in it is queried",
    "5 | 5 | 1 | Counted in full",
  ]
  expect tab.texts(css(".stats dd"))[1] == "3 tubs"
}

test "the table says what was made of a bare shelf, and of one that ran out while shut" {
  var diary = monthly_studio([(-13, 10), (-6, 0), (-2, 0), (0, 0)])
  diary.write(march(-1), delivery_of(red, 6))
  expect stretches_of(diary) == [
    "6 | 0 | ? | Ran out, and its use is counted, with no open days",
    "0 | 4 | ? | Left out, as the shelf held nothing",
    "10 | 5 | 2 | Ran out, so at least this much",
  ]
}

test "use on shut days isn't said to be in an estimate before there is one" {
  expect stretches_of(monthly_studio([(-2, 20), (0, 14)]))
    == ["6 | 0 | ? | Will count once there’s an open day"]
}

test "a rate that goes only by stretches that ran out is given as the least" {
  expect verdicts_once_empty([5000]) == ("at least 1 tub", ["Ran out, so at least this much"])
}
