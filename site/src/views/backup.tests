import test_tabs { BrowserTab, css, open_tab }
import ../rules/helpers { studio_with_notice, working_studio }
import ./pages { facts_about, open_with }

with test_tabs

test "a backup carries the diary to another browser" {
  tab = open_with(working_studio(), "/studio")
  tab.click("Save a backup")
  file = tab.downloads()[0]
  expect file.name == "paint-shelf-2027-03-01.json"

  phone = open_tab("/studio", browser: "phone")
  phone.add_file(file.name, "application/json", file.body)
  phone.type(css("input[type=file]"), file.name)
  phone.click("Replace")
  expect facts_about(phone, "White") == "about 20 tubs · 2 a day"
}

test "a file that isn't a backup changes nothing" {
  tab = open_with(working_studio(), "/studio")
  tab.add_file("notes.json", "application/json", `{}`.bytes)
  tab.type(css("input[type=file]"), "notes.json")
  expect tab.is_visible("That isn’t a Paint Shelf backup, so nothing was changed.")
  expect facts_about(tab, "White") == "about 20 tubs · 2 a day"
}

// The page saved this before workshops had a tick. Red goes at 1 a day, with a weekend workshop.
const older_diary =
  `{"supplies":[{"id":1,"name":"Red","color":"#a03c1e","unit":"tub","per_carton":6}],`
    + `"entries":[{"id":2,"day":20864,"event":{"count":{"supply":1,"amount":2000,"is_confirmed":false}}},`
    + `{"id":3,"day":20878,"event":{"count":{"supply":1,"amount":1000,"is_confirmed":false}}},`
    + `{"id":4,"day":20890,"event":{"period":{"last":20891,"pace":"triple","name":""}}}],`
    + `"next_id":5,"week":["monday","tuesday","wednesday","thursday","friday"],`
    + `"trucks":{"next":20885,"after_next":20913,"usual_gap":28,"cushion":"one_truck"},`
    + `"chosen":[],"is_example":false}`

test "an older diary or backup opens, with its workshop unticked" {
  tab = open_tab("/studio")
  if each("saved", "backup") == "saved" {
    tab.store(:unsent, "paint-shelf", older_diary)
    tab.reload()
  } else {
    tab.add_file("old.json", "application/json", older_diary.bytes)
    tab.type(css("input[type=file]"), "old.json")
    tab.click("Replace")
  }

  tab.click("Order")
  expect tab.value("Cartons of Red") == "6"
  tab.click("Diary")
  tab.click("Correct Until 14 Mar 2027 (three times as busy)")
  expect not tab.is_checked("Open every day of it")
}

// The page saved this before there was a notice. It has 24 tubs on order, after 6 of 30 came.
const diary_without_notice =
  `{"supplies":[{"id":1,"name":"Red","color":"#a03c1e","unit":"tub","per_carton":6}],"entries":[`
    + `{"id":2,"day":20857,"event":{"order":{"lines":[{"supply":1,"amount":3000}]}}},`
    + `{"id":3,"day":20860,"event":{"delivery":{"lines":[{"supply":1,"amount":600,"shelf":"stocked"}],"is_extra":false}}},`
    + `{"id":4,"day":20864,"event":{"count":{"supply":1,"amount":2000,"is_confirmed":false}}},`
    + `{"id":5,"day":20878,"event":{"count":{"supply":1,"amount":1000,"is_confirmed":false}}}],`
    + `"next_id":6,"week":["monday","tuesday","wednesday","thursday","friday"],`
    + `"trucks":{"next":20885,"after_next":20913,"usual_gap":28,"cushion":"one_truck"},`
    + `"chosen":[],"is_example":false}`

fn restore(tab: BrowserTab, backup: [u8]) {
  tab.add_file("backup.json", "application/json", backup)
  tab.type(css("input[type=file]"), "backup.json")
  tab.click("Replace")
}

test "an older diary or backup has no notice, and its orders are on the next truck" {
  tab = open_tab("/studio")
  if each("saved", "backup") == "saved" {
    tab.store(:unsent, "paint-shelf", diary_without_notice)
    tab.reload()
  } else {
    restore(tab, diary_without_notice)
  }

  expect tab.texts(css(".trucks dd"))[3] == "0 days"
  tab.click("Order")
  expect tab.texts(css(".ordered, .awaited"))
    == ["Ordered 8 Feb, for the truck on 8 Mar", "Red, 24 tubs"]
  expect tab.value("Cartons of Red") == "2" and tab.count(css(".order-by")) == 0
}

test "a backup keeps the notice, and each order's truck" {
  tab = open_with(studio_with_notice(40, [(12, 0), (30, 1)]), "/studio")
  tab.click("Save a backup")
  phone = open_tab("/studio", browser: "phone")
  restore(phone, tab.downloads()[0].body)
  expect phone.texts(css(".trucks dd"))[3] == "40 days"
  phone.click("Order")
  expect phone.texts(css(".ordered"))
    == ["Ordered 22 Feb, for the truck on 8 Mar", "Ordered 22 Feb, for the truck on 5 Apr"]
}
