import test_tabs { css, open_tab }
import ../rules/helpers { working_studio }
import ./pages { facts_about, open_with }

with test_tabs

test "a backup carries the diary to another browser" {
  tab = open_with(working_studio(), "/studio")
  tab.click("Save a backup")
  file = tab.downloads()[0]
  expect file.name == "paint-shelf-2027-03-01.json"

  phone = open_tab("/studio", browser: "phone")
  phone.add_file(file.name, "application/json", file.body)
  phone.type(css("input[type=file]"), file.name)
  phone.click("Replace")
  expect facts_about(phone, "White") == "about 20 tubs · 2 a day"
}

test "a file that isn't a backup changes nothing" {
  tab = open_with(working_studio(), "/studio")
  tab.add_file("notes.json", "application/json", `{}`.bytes)
  tab.type(css("input[type=file]"), "notes.json")
  expect tab.is_visible("That isn’t a Paint Shelf backup, so nothing was changed.")
  expect facts_about(tab, "White") == "about 20 tubs · 2 a day"
}

// The page saved this before workshops had a tick. Red goes at 1 a day, with a weekend workshop.
const older_diary =
  `{"supplies":[{"id":1,"name":"Red","color":"#a03c1e","unit":"tub","per_carton":6}],`
    + `"entries":[{"id":2,"day":20864,"event":{"count":{"supply":1,"amount":2000,"is_confirmed":false}}},`
    + `{"id":3,"day":20878,"event":{"count":{"supply":1,"amount":1000,"is_confirmed":false}}},`
    + `{"id":4,"day":20890,"event":{"period":{"last":20891,"pace":"triple","name":""}}}],`
    + `"next_id":5,"week":["monday","tuesday","wednesday","thursday","friday"],`
    + `"trucks":{"next":20885,"after_next":20913,"usual_gap":28,"cushion":"one_truck"},`
    + `"chosen":[],"is_example":false}`

test "an older diary or backup opens, with its workshop unticked" {
  tab = open_tab("/studio")
  if each("saved", "backup") == "saved" {
    tab.store(:unsent, "paint-shelf", older_diary)
    tab.reload()
  } else {
    tab.add_file("old.json", "application/json", older_diary.bytes)
    tab.type(css("input[type=file]"), "old.json")
    tab.click("Replace")
  }

  tab.click("Order")
  expect tab.value("Cartons of Red") == "6"
  tab.click("Diary")
  tab.click("Correct Until 14 Mar 2027 (three times as busy)")
  expect not tab.is_checked("Open every day of it")
}
