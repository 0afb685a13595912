import test_tabs { BrowserTab, css }
import ../rules/helpers { march, studio_with_notice, working_studio }
import ./pages { drafted, facts_about, open_with, saved_diary }

with test_tabs

test "the truck that was due moves the dates on, and Undo moves them back" {
  var diary = working_studio()
  diary.trucks.next = march(2)
  tab = open_with(diary)
  tab.click("Log a delivery")
  expect tab.is_checked("This was the truck due on 2 Mar")
  tab.double_click("Save")
  expect tab.is_visible("Next truck Mon 22 Mar, in 21 days")
  expect facts_about(tab, "White") == "about 32 tubs · 2 a day"
  tab.click("Undo")
  expect tab.is_visible("Next truck Tue 2 Mar, tomorrow")
}

test "a delivery that wasn't the truck leaves the trucks' dates alone" {
  var diary = working_studio()
  diary.trucks.next = march(2)
  tab = open_with(diary)
  tab.click("Log a delivery")
  tab.click("This was the truck due on 2 Mar")
  tab.click("Save")
  expect tab.is_visible("Next truck Tue 2 Mar, tomorrow")
  expect facts_about(tab, "White") == "about 32 tubs · 2 a day"
}

test "an overdue truck is asked about until it's logged" {
  var diary = working_studio()
  diary.trucks.next = march(0)
  tab = open_with(diary)
  expect tab.is_visible("Did the truck due on 28 Feb come?")
  tab.click("Yes, log it")
  tab.click("Save")
  expect tab.count(css(".notice")) == 0 and tab.is_visible("Next truck Mon 22 Mar, in 21 days")
}

const next_truck = "Next truck expected on"

// The trucks were due on 2 February and 2 March.
fn log_the_late_truck() -> BrowserTab {
  tab = open_with(studio_with_notice(0, due: -26))
  tab.click("Log a delivery")
  tab.type("Red delivered", "6")
  tab
}

fn truck_dates(tab: BrowserTab) -> List<Text> {
  tab.click("Studio")
  tab.texts(css(".trucks dd"))[..2]
}

test "a truck that came 27 days late puts the next one back by as long" {
  tab = log_the_late_truck()
  expect tab.value(next_truck) == "2027-03-29"
  tab.click("Save")
  expect truck_dates(tab) == ["Mon 29 Mar", "Mon 26 Apr"] and drafted(tab)[0] == "7"
  tab.click("Undo")
  expect saved_diary(tab) == studio_with_notice(0, due: -26)
}

test "the next truck can be given any date after a late one came" {
  tab = log_the_late_truck()
  (typed, next, after) =
    each(("2027-03-02", "Tue 2 Mar", "Tue 30 Mar"), ("2028-02-24", "Thu 24 Feb", "Thu 23 Mar"))

  tab.type(next_truck, typed)
  tab.click("Save")
  expect truck_dates(tab) == [next, after]
}

test "a next truck that isn't later, or has a slip in its year, is refused with the delivery" {
  tab = log_the_late_truck()
  (typed, message) = each(
    ("2027-03-01", "The next truck has to come later than this one did."),
    ("2026-03-29", "The next truck has to come later than this one did."),
    ("2028-03-02", "The next truck is too far off. Check its year."),
  )

  tab.type(next_truck, typed)
  tab.click("Save")
  expect tab.is_visible(message) and saved_diary(tab) == studio_with_notice(0, due: -26)
}

test "the date that's offered follows the arrival's, until another is typed" {
  tab = log_the_late_truck()
  tab.type("Arrived on", "2027-02-03")
  expect tab.value(next_truck) == "2027-03-03"
  tab.type(next_truck, "2027-03-10")
  tab.type("Arrived on", "2027-02-20")
  expect tab.value(next_truck) == "2027-03-10"
}

test "a next truck's date that's typed or cleared is as it was left when it's asked for again" {
  tab = log_the_late_truck()
  typed = each("2027-03-10", "")
  tab.type(next_truck, typed)
  tab.type("Arrived on", "2027-02-02")
  expect not tab.is_visible(next_truck)
  tab.type("Arrived on", "2027-02-20")
  expect tab.value(next_truck) == typed
}

test "the next truck's date is asked for, and used, only if the delivery is a late truck" {
  tab = log_the_late_truck()
  tab.type(next_truck, "2027-03-10")
  kind = each("punctual", "not the truck", "gift")
  match kind {
    "punctual" => tab.type("Arrived on", "2027-02-02")
    "gift" => tab.click("A gift or a trip to town, which fills no order")
    else => tab.click("This was the truck due on 2 Feb")
  }

  expect not tab.is_visible(next_truck)
  tab.click("Save")
  expect truck_dates(tab)[0] == if kind == "punctual" { "Tue 2 Mar" } else { "Tue 2 Feb" }
}

test "a late truck that another tab has logged meanwhile doesn't move the dates again" {
  (tab, other) = (log_the_late_truck(), log_the_late_truck())
  tab.type(next_truck, "2027-03-10")
  other.click("Save")
  tab.click("Save")
  expect truck_dates(tab) == ["Mon 29 Mar", "Mon 26 Apr"]
}

test "a truck that brought nothing can be logged, so that an order on the one after moves up" {
  var diary = studio_with_notice(8, [(42, 1)])
  diary.trucks.next = march(0)
  tab = open_with(diary, "/order")
  tab.click("Yes, log it")
  expect tab.value("Red delivered") == ""
  tab.click("Save")
  expect tab.texts(css(".ordered")) == ["Ordered 22 Feb, for the truck on 5 Apr"]
  expect saved_diary(tab).entries == diary.entries
  expect truck_dates(tab) == ["Mon 5 Apr", "Mon 3 May"]
}

test "a truck that brought nothing is said to be logged, and Undo makes it overdue again" {
  tab = open_with(studio_with_notice(0, [(42, 1)], due: -2), "/order")
  tab.click("Yes, log it")
  expect tab.is_visible("If it brought nothing, leave the amounts blank.")
  tab.click("Save")
  expect tab.is_visible("Truck logged, with no goods.")
  expect tab.texts(css(".plan b"))[0] == "Fri 26 Mar"
  expect tab.texts(css(".ordered, .awaited"))
    == ["Ordered 22 Feb, for the truck on 26 Mar", "Red, 42 tubs"]
  tab.click("Undo")
  expect tab.texts(css(".plan b"))[0] == "Mon 1 Mar"
  expect tab.texts(css(".ordered, .awaited"))
    == ["Ordered 22 Feb, for the truck on 29 Mar", "Red, 42 tubs"]
}

test "a blank delivery is still refused if it isn't the truck, or no order is behind it" {
  is_truck = each(true, false)
  tab = open_with(studio_with_notice(8, if is_truck { [] } else { [(42, 1)] }))
  tab.click("Log a delivery")
  if is_truck { tab.click("This was the truck due on 8 Mar") }
  tab.click("Save")
  expect tab.is_visible("Say how much came of at least one supply.")
}
