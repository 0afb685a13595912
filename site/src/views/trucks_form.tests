import test_tabs { css }
import ../rules/days
import ../rules/helpers { march, working_studio }
import ../rules/trucks { Trucks }
import ./pages { drafted, open_with, saved_diary }

with test_tabs

test "a later truck makes for a larger order, and trucks can't come out of turn" {
  tab = open_with(working_studio(), "/studio")
  expect tab.texts(css(".trucks dd")) == ["Mon 8 Mar", "Mon 22 Mar", "7 days", "0 days"]
  tab.click("Change truck dates")
  tab.type("The truck after", "2027-03-08")
  tab.click("Save")
  expect tab.is_visible("The truck after has to come later than the next one.")
  tab.type("The truck after", "2027-03-29")
  tab.type("Usual days between trucks", "14")
  tab.click("Save")
  expect drafted(tab) == ["5", "3", "0"]
}

test "a next truck that's given last year's date is refused" {
  tab = open_with(working_studio(), "/studio")
  tab.click("Change truck dates")
  tab.type("Next truck", "2026-03-08")
  tab.click("Save")
  expect tab.is_visible("Those dates are too far apart. Check the year of each.")
}

test "a slip in either truck's year isn't saved, even if both are overdue" {
  var diary = working_studio()
  due = each(8, -40)
  diary.trucks = Trucks { next: march(due), after_next: march(due + 1), usual_gap: 7 }
  tab = open_with(diary, "/studio")
  tab.click("Change truck dates")
  field = each("Next truck", "The truck after")
  tab.type(field, tab.value(field).replace("2027", each("2026", "2028")))
  tab.click("Save")
  expect saved_diary(tab) == diary and tab.count(css("dialog")) == 1
}

test "trucks that come only twice a year can be set, however overdue" {
  tab = open_with(working_studio(), "/studio")
  next = each(march(181), march(-300))
  tab.click("Change truck dates")
  tab.type("Next truck", "{days.date(next)}")
  tab.type("The truck after", "{days.date(next + 180)}")
  tab.click("Save")
  expect saved_diary(tab).trucks.next == next
}

test "the supplier's notice is a whole number of days from 0 to 90" {
  tab = open_with(working_studio(), "/studio")
  (typed, is_taken) =
    each(("90", true), ("1", true), ("91", false), ("-1", false), ("2.5", false), ("", false))

  tab.click("Change truck dates")
  expect tab.value("Days’ notice the supplier needs") == "0"
  tab.type("Days’ notice the supplier needs", typed)
  tab.click("Save")
  expect tab.count(css("dialog")) == if is_taken { 0 } else { 1 }
  expect "{saved_diary(tab).trucks.notice}" == if is_taken { typed } else { "0" }
}
