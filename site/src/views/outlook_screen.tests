import test_tabs { BrowserTab, css, open_blank_tab, wait }
import ../rules/diary { Diary }
import ../rules/entries { Period }
import ../rules/helpers {
  canvas, delivery_of, march, monthly_studio, order_of, red, small_studio, studio_with_notice,
  white, working_studio,
}
import ./pages { facts_about, open_with }

with test_tabs

fn style(tab: BrowserTab, selector: Str) -> Text { tab.attribute(css(selector), "style") else "" }

test "supplies are listed by what runs out first, with their stock and rate" {
  var diary = working_studio()
  diary.record_count(white, march(1), 0)
  tab = open_with(diary)
  expect tab.texts(css(".runway h3"))
    == ["Out now", "Runs out before the next truck", "Enough for now"]
  expect tab.texts(css(".runway .name")) == ["White", "Red", "Canvas"]

  // White used 40 tubs in 10 open days, counting the last stretch, which was the faster.
  expect tab.texts(css(".facts"))
    == ["0 tubs · 4 a day", "about 3 tubs · 1 a day", "about 30 meters · 0.5 a day"]
  expect tab.texts(css(".when")) == ["Empty", "Fri 5 Mar", "Tue 25 May"]
}

test "each stroke ends with the last day that it covers, on a chart of 32 days" {
  var diary = working_studio()
  diary.write(march(1), order_of(red, 6))
  tab = open_with(diary)
  expect tab.texts(css(".marker"))
    == ["Next truck 8 Mar", "Truck after 22 Mar", "Cushion ends 29 Mar"]
  expect style(tab, ".marker:last-child") == "left: 87.5%;"

  // Red lasts through the 4th, and its order from the 8th through the 16th.
  expect style(tab, "[data-risk=before_next_truck] .stroke:first-child")
    == "left: 0%; width: 9.37%;"
  expect style(tab, "[data-risk=before_next_truck] .ordered") == "left: 21.87%; width: 25%;"

  // White's order takes over after the 15th, and lasts through the 23rd.
  expect style(tab, "[data-risk=if_truck_missed] .ordered") == "left: 43.75%; width: 25%;"
}

test "the page doesn't guess at a supply that it knows too little about" {
  var diary = small_studio()
  diary.record_count(red, march(-2), 400)
  tab = open_with(diary)
  expect tab.texts(css(".runway h3")) == ["Still learning"]
  expect tab.texts(css(".facts")) == ["up to 4 tubs", "not counted yet", "not counted yet"]
  expect tab.count(css(".track .stroke")) == 0
}

test "the headline names what won't last, and promises nothing that isn't known" {
  tab = open_with(working_studio())
  expect tab.is_visible("Next truck Mon 8 Mar, in 7 days")
  expect tab.texts(css("h1")) == ["Red won’t last until the truck"]
  expect open_with(small_studio()).is_visible("Count a shelf twice, and its forecast begins")
}

test "the rain slider shows a late truck, and saves nothing" {
  tab = open_with(working_studio())
  tab.type("What if rain closes the road?", "7")
  expect tab.texts(css("h1")) == ["Red won’t last until the truck"]
  tab.type("What if rain closes the road?", "8")
  expect tab.is_visible("If rain holds the truck until Tue 16 Mar")
  expect tab.texts(css("h1")) == ["2 supplies won’t last until the truck"]
  tab.reload()
  expect tab.is_visible("Next truck Mon 8 Mar, in 7 days")
}

test "a page that's left open overnight moves on a day" {
  tab = open_with(working_studio())
  wait(24h)
  expect tab.is_visible("Next truck Mon 8 Mar, in 6 days")
  expect tab.texts(css(".facts"))[0] == "about 2 tubs · 1 a day"
}

test "under one heading, what runs out sooner comes first" {
  var diary = working_studio()
  diary.record_count(white, march(1), 400)
  expect open_with(diary).texts(css("[data-risk=before_next_truck] .name")) == ["White", "Red"]
}

test "a workshop is shaded from the start of its first day to the end of its last" {
  var diary = working_studio()
  diary.write(march(10), :period(Period { last: march(17), pace: :double }))
  expect style(open_with(diary), ".period") == "left: 25%; width: 25%;"
}

test "a shelf that's only reckoned to be empty isn't said to be so" {
  var diary = small_studio()
  diary.record_count(red, march(-20), 900)
  diary.record_count(red, march(-13), 400)
  expect open_with(diary).texts(css(".when"))[0] == "Likely empty"
}

test "the headline doesn't vouch for supplies that have no forecast" {
  var diary = small_studio()
  diary.record_count(red, march(-13), 9000)
  diary.record_count(red, march(1), 8900)
  expect open_with(diary).is_visible("Nothing with a forecast runs out before the truck")
}

fn only_red(counts: [(Int, u16)]) -> Diary {
  var diary = monthly_studio(counts)
  for supply in [white, canvas] { diary.remove_supply(supply) }

  diary
}

// The headline, the heading that red is under, and its date.
fn said_of(diary: Diary) -> List<Text> { open_with(diary).texts(css("h1, .runway h3, .when")) }

test "there's enough for now only after ten open days" {
  nine_days = only_red([(-12, 21), (1, 20)])
  expect said_of(nine_days)
    == ["Still learning, so keep counting", "Still learning", "Too soon to say"]
  expect open_with(nine_days).count(css(".track .stroke")) == 0
  expect said_of(only_red([(-13, 21), (1, 20)]))
    == ["Everything should last until the truck", "Enough for now", "Tue 7 Dec"]
}

test "a day short is given as a date only within a year" {
  (left, date) = each((u16(2590), "Mon 28 Feb"), (u16(2600), "Over a year"))
  var diary = only_red([])
  diary.record_count(red, march(-13), left + 100)
  diary.record_count(red, march(1), left)
  expect said_of(diary)[1..] == ["Enough for now", date]
  expect facts_about(open_with(diary), "Red").ends_with(" tubs · 0.1 a day")
}

test "a workshop's days are weighed toward the ten, and those that ran out aren't" {
  var busy = only_red([(-12, 21), (1, 20)])
  busy.write(march(-3), :period(Period { last: march(-3), pace: :busy }))
  expect said_of(busy)[1] == "Still learning"
  busy.write(march(-2), :period(Period { last: march(-2), pace: :busy }))
  expect said_of(busy)[1] == "Enough for now"

  var ran_out = only_red([(-41, 3), (1, 60)])
  ran_out.write(march(-6), delivery_of(red, 60, shelf: :was_empty))
  expect said_of(ran_out)[1] == "Still learning"
}

test "a warning doesn't wait for ten open days, and nor does the draft" {
  diary = only_red([(-2, 4), (1, 2)])
  expect said_of(diary)
    == ["Red won’t last until the truck", "Runs out before the next truck", "Wed 3 Mar"]
  expect open_with(diary, "/order").value("Cartons of Red") == "14"
  expect said_of(only_red([(-2, 41), (1, 40)]))[1] == "Runs out if a truck is missed"
}

test "the day turns at midnight in Alice Springs" {
  tab = open_blank_tab()
  tab.set_time_zone("Australia/Darwin")
  tab.visit("/count")
  wait(6h)
  expect tab.value("Counted on") == "2027-03-02"
}

test "each order is drawn from its own truck, with a gap for the days without paint" {
  tab = open_with(studio_with_notice(40, [(12, 0), (30, 1)]))
  expect tab.texts(css(".when"))[0] == "Thu 1 Apr"
  expect tab.texts(css(".runway h3"))[0] == "Runs out before the truck after"

  // Of the chart's 72 days, the first order covers days 14 to 30, and the second begins at day 35.
  expect style(tab, ".track .stroke:nth-child(2)") == "left: 19.44%; width: 22.22%;"
  expect style(tab, ".track .stroke:nth-child(3)") == "left: 48.61%; width: 51.39%;"
}

test "the chart stretches to show an order that comes after the cushion" {
  // 31 May is day 91 of 104.
  tab = open_with(studio_with_notice(40, [(6, 3)]))
  expect style(tab, ".track .ordered") == "left: 87.5%; width: 7.69%;"
}

test "rain holds up every truck, with its orders" {
  tab = open_with(studio_with_notice(0, [(24, 1), (18, 0)]))
  expect tab.texts(css(".when"))[0] == "Thu 13 May"
  tab.type("What if rain closes the road?", "7")
  expect tab.texts(css(".when"))[0] == "Fri 9 Apr"
}
