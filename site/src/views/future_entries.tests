import test_tabs { css, wait }
import ../rules/entries { Period }
import ../rules/helpers { delivery_of, march, order_of, red, working_studio }
import ./pages { open_with }

with test_tabs

test "a delivery that's dated next year is reported until it's corrected" {
  var diary = working_studio()
  diary.write(march(367), delivery_of(red, 6))
  diary.write(march(8), :period(Period { last: march(12), pace: :double }))
  address = each("/", "/order")
  tab = open_with(diary, address)
  expect tab.texts(css(".future")) == ["1 entry is dated after today."]
  tab.click("Check the diary")
  tab.click("Correct Red, 6 tubs")
  expect tab.value("Arrived on") == "2028-03-01"
  tab.type("Arrived on", "2027-03-01")
  tab.click("Save")
  tab.visit(address)
  expect tab.count(css(".future")) == 0
}

test "counts, deliveries and orders are each reported until their day comes" {
  var diary = working_studio()
  diary.record_count(red, march(1), 300)
  diary.record_count(red, march(2), 200)
  diary.write(march(2), delivery_of(red, 6, is_extra: true))
  diary.write(march(3), order_of(red, 6))
  diary.write(march(3), :open_days([:monday]))
  tab = open_with(diary)
  expect tab.texts(css(".future")) == ["3 entries are dated after today."]
  wait(24h)
  expect tab.texts(css(".future")) == ["1 entry is dated after today."]
}
