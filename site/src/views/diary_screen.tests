import test_tabs { BrowserTab, css }
import ../rules/helpers { delivery_of, march, monthly_studio, red, small_studio, working_studio }
import ./pages { drafted, facts_about, figures_of_red, open_with, sum_of_red }

with test_tabs

fn log_period(tab: BrowserTab, button: Str, first: Str, last: Str) {
  tab.click(button)
  tab.type("First day", first)
  tab.type("Last day", last)
  tab.click("Save")
}

test "the diary lists its entries newest first, or says that it has none" {
  tab = open_with(working_studio(), "/diary")
  expect tab.texts(css(".details")) == [
    "White, 12 tubs",
    "Red, 4 tubs",
    "White, 22 tubs",
    "Canvas, 30.5 meters",
    "White, 40 tubs",
    "Red, 13 tubs",
    "Canvas, 35.5 meters",
  ]
  expect open_with(small_studio(), "/diary").is_visible("Nothing has been written yet.")
}

test "a past workshop isn't taken for the usual pace" {
  tab = open_with(working_studio(), "/diary")
  log_period(tab, "Log a workshop", "2027-02-24", "2027-02-26")
  expect tab.is_visible("Until 26 Feb 2027 (twice as busy)")

  // The 9 tubs now went in the work of 12 ordinary days.
  expect facts_about(tab, "Red") == "about 3.3 tubs · 0.75 a day"
}

test "a coming workshop adds to the order, and a closure takes from it" {
  tab = open_with(working_studio(), "/diary")
  log_period(tab, "Log a workshop", "2027-03-15", "2027-03-19")
  expect drafted(tab) == ["4", "2", "0"]
  tab.click("Diary")
  log_period(tab, "Log a closure", "2027-03-15", "2027-03-19")
  expect drafted(tab) == ["2", "0", "0"]
}

test "a workshop that's half as busy again brings the date closer, and adds to the sum" {
  tab = open_with(monthly_studio([(-13, 20), (1, 10)]), "/diary")
  tab.click("Log a workshop")
  tab.type("First day", "2027-03-15")
  tab.type("Last day", "2027-03-19")
  tab.type("How busy is each open day?", "Half as busy again")
  tab.click("Save")
  expect tab.is_visible("Until 19 Mar 2027 (half as busy again)")
  expect figures_of_red(tab) == ["10 tubs · 1 a day", "Mon 15 Mar", "7"]
  expect sum_of_red(tab) == "22.5 20 5 0 37.5: 7"
}

test "a weekend workshop adds to the order if it's open every day, unless there's a closure" {
  tab = open_with(monthly_studio([(-13, 20), (1, 10)]), "/diary")
  (is_ticked, is_closed, cartons) = each((true, false, "7"), (false, false, "6"), (true, true, "6"))
  tab.click("Log a workshop")
  tab.type("First day", "2027-03-13")
  tab.type("Last day", "2027-03-14")
  tab.type("How busy is each open day?", "Three times as busy")
  if is_ticked { tab.click("Open every day of it") }
  tab.click("Save")
  if is_closed { log_period(tab, "Log a closure", "2027-03-13", "2027-03-14") }
  expect drafted(tab)[0] == cartons
}

test "a workshop can't end before it begins" {
  tab = open_with(small_studio(), "/diary")
  log_period(tab, "Log a workshop", "2027-03-19", "2027-03-15")
  expect tab.is_visible("The last day can’t be before the first.")
}

test "a delivery is corrected in place, and can be removed and brought back" {
  var diary = working_studio()
  diary.write(march(1), delivery_of(red, 60))
  tab = open_with(diary, "/diary")
  tab.click("Correct Red, 60 tubs")
  tab.type("Red delivered", "6")
  tab.click("Save")
  tab.click("Remove Red, 6 tubs")
  expect facts_about(tab, "Red") == "about 3 tubs · 1 a day"
  tab.click("Undo")
  expect facts_about(tab, "Red") == "about 9 tubs · 1 a day"
}

test "a workshop is corrected in place" {
  tab = open_with(small_studio(), "/diary")
  log_period(tab, "Log a workshop", "2027-03-15", "2027-03-19")
  tab.click("Correct Until 19 Mar 2027 (twice as busy)")
  tab.type("What is it? (optional)", "School visit")
  tab.type("How busy is each open day?", "Three times as busy")
  tab.click("Save")
  expect tab.texts(css(".details")) == ["School visit, until 19 Mar 2027 (three times as busy)"]
}

test "a past workshop's tick is shown, and is kept when it's corrected" {
  tab = open_with(monthly_studio([(-13, 24), (1, 10)]), "/diary")
  log_period(tab, "Log a workshop", "2027-02-20", "2027-02-21")
  tab.click("Correct Until 21 Feb 2027 (twice as busy)")
  expect not tab.is_checked("Open every day of it")
  tab.click("Open every day of it")
  tab.click("Save")
  tab.click("Correct Until 21 Feb 2027 (twice as busy) (open every day)")
  tab.click("Save")

  // The 14 tubs went in 10 ordinary days and 2 double ones.
  expect facts_about(tab, "Red") == "10 tubs · 1 a day"
  tab.click("Diary")
  tab.click("Log a closure")
  expect not tab.is_visible("Open every day of it")
}
