import test_tabs { BrowserTab, css }
import ../rules/helpers { delivery_of, march, monthly_studio, order_of, red, white, working_studio }
import ./pages { count_shelf, drafted, facts_about, open_with }

with test_tabs

fn open_with_query() -> BrowserTab {
  var diary = working_studio()
  diary.record_count(red, march(1), 900)
  open_with(diary)
}

test "a count that rose is asked about, and meanwhile changes nothing" {
  tab = open_with_query()
  expect tab.texts(css(".question")) == ["Red went up, with no delivery."]
  expect tab.has_text(css(".notice"), "It was 4 tubs on 26 Feb, and 9 tubs on 1 Mar.")
  expect facts_about(tab, "Red") == "about 3 tubs · 1 a day"
}

test "a delivery that's too small doesn't explain a rise" {
  var diary = working_studio()
  diary.write(march(0), delivery_of(red, 2))
  diary.record_count(red, march(1), 900)
  expect open_with(diary).has_text(css(".question"), "with only 2 tubs delivered.")
}

test "logging the missing delivery answers the query" {
  tab = open_with_query()
  tab.click("A delivery came")
  expect tab.value("White delivered") == ""
  tab.type("Arrived on", "2027-02-28")
  expect tab.value("White delivered") == ""
  tab.type("Arrived on", "2027-03-01")
  tab.type("Red delivered", "6")
  tab.click("Save")
  expect tab.count(css(".question")) == 0 and facts_about(tab, "Red") == "9 tubs · 1 a day"
}

test "the missing delivery starts from the orders that were placed before the count" {
  var diary = working_studio()
  diary.record_count(white, march(0), 3400)
  diary.write(march(1), order_of(white, 24))
  tab = open_with(diary)
  tab.click("A delivery came")
  expect tab.value("White delivered") == "12" and tab.value("Arrived on") == "2027-02-28"
  tab.type("Arrived on", "2027-03-01")
  expect tab.value("White delivered") == "36"
}

test "correcting the count answers the query" {
  tab = open_with_query()
  tab.click("I miscounted")
  tab.type("On the shelf", "")
  tab.click("Save")
  expect tab.is_visible("Give a number, such as 4 or 2.5.")
  tab.type("On the shelf", "2")
  tab.click("Save")
  expect tab.count(css(".question")) == 0 and facts_about(tab, "Red") == "2 tubs · 1.1 a day"
}

test "correcting the earlier count answers it too" {
  tab = open_with_query()
  tab.click("Was the earlier one wrong?")
  expect tab.value("On the shelf") == "4"
  tab.type("On the shelf", "10")
  tab.click("Save")
  expect tab.count(css(".question")) == 0 and facts_about(tab, "Red") == "9 tubs · 0.4 a day"
}

test "stock that was found is accepted at the shelf, and leaves the rate alone" {
  tab = open_with(working_studio(), "/count")
  count_shelf(tab, "Red", "9")
  tab.click("Why did it go up? Red")
  tab.click("We found more")
  expect tab.texts(css(".badge")) == ["Counted"] and facts_about(tab, "Red") == "9 tubs · 1 a day"
}

test "a query that's to be answered later is still asked, and its count is still set aside" {
  tab = open_with(monthly_studio([(-27, 20), (-13, 10)]), "/count")
  count_shelf(tab, "Red", "14")
  tab.click("Why did it go up? Red")
  expect tab.count(css("dialog")) == 1
  tab.click("Answer later")
  expect tab.count(css("dialog")) == 0 and tab.texts(css(".badge"))[0] == "Queried"
  tab.click("Outlook")
  expect tab.texts(css(".question")) == ["Red went up, with no delivery."]
  expect tab.texts(css(".when"))[0] == "Likely empty" and drafted(tab)[0] == "7"
}

test "a count that was accepted is queried again if its number or its date is changed" {
  tab = open_with_query()
  tab.click("We found more")
  tab.click("Diary")
  tab.click("Correct Red, 9 tubs (found more)")
  (field, text, questions) =
    each(("On the shelf", "9", 0), ("On the shelf", "90", 1), ("Date", "2027-02-28", 1))

  tab.type(field, text)
  tab.click("Save")
  tab.click("Outlook")
  expect tab.count(css(".question")) == questions
}

test "a carton that was left off the day's delivery answers the query, and isn't taken as used" {
  var diary = working_studio()
  diary.write(march(1), delivery_of(red, 6, shelf: :was_empty))
  diary.record_count(red, march(1), 1200)
  tab = open_with(diary)
  tab.click("A delivery came")
  tab.type("Red delivered", "6")
  tab.click("Save")
  expect facts_about(tab, "Red") == "12 tubs · 1.3 a day" and tab.count(css(".question")) == 0
}
