import test_tabs { BrowserTab, css, open_tab }
import ../rules/helpers {
  delivery_of, guessing, march, monthly_studio, red, studio_with_notice, working_studio,
}
import ./pages { drafted, facts_about, open_with, saved_diary }

with test_tabs

test "a backup carries the diary to another browser" {
  tab = open_with(working_studio(), "/studio")
  tab.click("Save a backup")
  file = tab.downloads()[0]
  expect file.name == "paint-shelf-2027-03-01.json"

  phone = open_tab("/studio", browser: "phone")
  phone.add_file(file.name, "application/json", file.body)
  phone.type(css("input[type=file]"), file.name)
  phone.click("Replace")
  expect facts_about(phone, "White") == "about 20 tubs · 2 a day"
}

test "a file that isn't a backup changes nothing" {
  tab = open_with(working_studio(), "/studio")
  tab.add_file("notes.json", "application/json", `{}`.bytes)
  tab.type(css("input[type=file]"), "notes.json")
  expect tab.is_visible("That isn’t a Paint Shelf backup, so nothing was changed.")
  expect facts_about(tab, "White") == "about 20 tubs · 2 a day"
}

// The page saved this before workshops had a tick. Red goes at 1 a day, with a weekend workshop.
const older_diary =
  `{"supplies":[{"id":1,"name":"Red","color":"#a03c1e","unit":"tub","per_carton":6}],`
    + `"entries":[{"id":2,"day":20864,"event":{"count":{"supply":1,"amount":2000,"is_confirmed":false}}},`
    + `{"id":3,"day":20878,"event":{"count":{"supply":1,"amount":1000,"is_confirmed":false}}},`
    + `{"id":4,"day":20890,"event":{"period":{"last":20891,"pace":"triple","name":""}}}],`
    + `"next_id":5,"week":["monday","tuesday","wednesday","thursday","friday"],`
    + `"trucks":{"next":20885,"after_next":20913,"usual_gap":28,"cushion":"one_truck"},`
    + `"chosen":[],"is_example":false}`

test "an older diary or backup opens, with its workshop unticked" {
  tab = open_tab("/studio")
  if each("saved", "backup") == "saved" {
    tab.store(:unsent, "paint-shelf", older_diary)
    tab.reload()
  } else {
    tab.add_file("old.json", "application/json", older_diary.bytes)
    tab.type(css("input[type=file]"), "old.json")
    tab.click("Replace")
  }

  tab.click("Order")
  expect tab.value("Cartons of Red") == "6"
  tab.click("Diary")
  tab.click("Correct Until 14 Mar 2027 (three times as busy)")
  expect not tab.is_checked("Open every day of it")
}

// The page saved this before there was a notice. It has 24 tubs on order, after 6 of 30 came.
const diary_without_notice =
  `{"supplies":[{"id":1,"name":"Red","color":"#a03c1e","unit":"tub","per_carton":6}],"entries":[`
    + `{"id":2,"day":20857,"event":{"order":{"lines":[{"supply":1,"amount":3000}]}}},`
    + `{"id":3,"day":20860,"event":{"delivery":{"lines":[{"supply":1,"amount":600,"shelf":"stocked"}],"is_extra":false}}},`
    + `{"id":4,"day":20864,"event":{"count":{"supply":1,"amount":2000,"is_confirmed":false}}},`
    + `{"id":5,"day":20878,"event":{"count":{"supply":1,"amount":1000,"is_confirmed":false}}}],`
    + `"next_id":6,"week":["monday","tuesday","wednesday","thursday","friday"],`
    + `"trucks":{"next":20885,"after_next":20913,"usual_gap":28,"cushion":"one_truck"},`
    + `"chosen":[],"is_example":false}`

fn restore(tab: BrowserTab, backup: [u8]) {
  tab.add_file("backup.json", "application/json", backup)
  tab.type(css("input[type=file]"), "backup.json")
  tab.click("Replace")
}

test "an older diary or backup has no notice, and its orders are on the next truck" {
  tab = open_tab("/studio")
  if each("saved", "backup") == "saved" {
    tab.store(:unsent, "paint-shelf", diary_without_notice)
    tab.reload()
  } else {
    restore(tab, diary_without_notice)
  }

  expect tab.texts(css(".trucks dd"))[3] == "0 days"
  tab.click("Order")
  expect tab.texts(css(".ordered, .awaited"))
    == ["Ordered 8 Feb, for the truck on 8 Mar", "Red, 24 tubs"]
  expect tab.value("Cartons of Red") == "2" and tab.count(css(".order-by")) == 0
}

test "a backup keeps the notice, and each order's truck" {
  tab = open_with(studio_with_notice(40, [(12, 0), (30, 1)]), "/studio")
  tab.click("Save a backup")
  phone = open_tab("/studio", browser: "phone")
  restore(phone, tab.downloads()[0].body)
  expect phone.texts(css(".trucks dd"))[3] == "40 days"
  phone.click("Order")
  expect phone.texts(css(".ordered"))
    == ["Ordered 22 Feb, for the truck on 8 Mar", "Ordered 22 Feb, for the truck on 5 Apr"]
}

test "a backup keeps a guess, and one from before guesses has none" {
  tab = open_with(guessing(200, monthly_studio([(-6, 16)])), "/studio")
  tab.click("Save a backup")
  phone = open_tab("/studio", browser: "phone")
  restore(phone, tab.downloads()[0].body)
  expect facts_about(phone, "Red") == "about 6 tubs · 2 a day (guess)" and drafted(phone)[0] == "14"

  phone.click("Studio")
  restore(phone, diary_without_guesses)
  expect saved_diary(phone).supplies.all(it => it.guess is none)
  expect facts_about(phone, "Red") == "up to 16 tubs"
  expect facts_about(phone, "White") == "10 tubs · 1 a day"
  phone.click("Order")
  expect phone.value("Cartons of Red") == "0" and phone.value("Cartons of White") == "6"
}

test "a backup keeps both of a delivery's ticks" {
  var diary = monthly_studio([(-34, 10), (-27, 5), (1, 24)])
  diary.write(march(1), delivery_of(red, 24, shelf: :empty_then_counted))
  tab = open_with(diary, "/studio")
  tab.click("Save a backup")
  phone = open_tab("/studio", browser: "phone")
  restore(phone, tab.downloads()[0].body)
  expect saved_diary(phone) == diary and facts_about(phone, "Red") == "24 tubs · 1 a day"
}

// Red has one count, and white has two.
const diary_without_guesses =
  `{"supplies":[{"id":1,"name":"Red","color":"#a03c1e","unit":"tub","per_carton":6},`
    + `{"id":2,"name":"White","color":"#ffffff","unit":"tub","per_carton":6}],"entries":[`
    + `{"id":3,"day":20871,"event":{"count":{"supply":1,"amount":1600,"is_confirmed":false}}},`
    + `{"id":4,"day":20864,"event":{"count":{"supply":2,"amount":2000,"is_confirmed":false}}},`
    + `{"id":5,"day":20878,"event":{"count":{"supply":2,"amount":1000,"is_confirmed":false}}}],`
    + `"next_id":6,"week":["monday","tuesday","wednesday","thursday","friday"],`
    + `"trucks":{"next":20885,"after_next":20913,"usual_gap":28,"cushion":"one_truck","notice":0},`
    + `"next_truck":0,"chosen":[],"chosen_for":0,"is_example":false}`

test "a backup with a guess that's out of range is refused" {
  tab = open_with(working_studio(), "/studio")
  backup =
    diary_without_guesses.replace(`"name":"Red"`, `"name":"Red","guess":` + each("0", "99901"))
  tab.add_file("backup.json", "application/json", backup.bytes)
  tab.type(css("input[type=file]"), "backup.json")
  expect tab.is_visible("That isn’t a Paint Shelf backup, so nothing was changed.")
}
