import test_tabs { css, open_tab }
import ../rules/helpers { working_studio }
import ./pages { facts_about, open_with }

with test_tabs

test "a backup carries the diary to another browser" {
  tab = open_with(working_studio(), "/studio")
  tab.click("Save a backup")
  file = tab.downloads()[0]
  expect file.name == "paint-shelf-2027-03-01.json"

  phone = open_tab("/studio", browser: "phone")
  phone.add_file(file.name, "application/json", file.body)
  phone.type(css("input[type=file]"), file.name)
  phone.click("Replace")
  expect facts_about(phone, "White") == "about 20 tubs · 2 a day"
}

test "a file that isn't a backup changes nothing" {
  tab = open_with(working_studio(), "/studio")
  tab.add_file("notes.json", "application/json", `{}`.bytes)
  tab.type(css("input[type=file]"), "notes.json")
  expect tab.is_visible("That isn’t a Paint Shelf backup, so nothing was changed.")
  expect facts_about(tab, "White") == "about 20 tubs · 2 a day"
}
