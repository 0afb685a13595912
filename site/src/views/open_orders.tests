import test_tabs { css, in_row }
import ../rules/helpers { delivery_of, march, red, white, working_studio }
import ./pages { drafted, open_with }

with test_tabs

test "a short delivery leaves the rest on order, until it's given up on" {
  var diary = working_studio()
  diary.write(march(1), delivery_of(white, 2))
  tab = open_with(diary, "/order")
  expect tab.texts(css(".awaited")) == ["White, 10 tubs"] and drafted(tab) == ["3", "1", "0"]
  expect tab.is_visible("A delivery came without these")
  tab.click("It isn’t coming")
  expect tab.is_visible("Nothing is on its way.") and drafted(tab) == ["3", "2", "0"]
}

test "an order that was phoned in comes off the draft, and can be corrected" {
  tab = open_with(working_studio(), "/order")
  tab.click("More Red")
  tab.click("Log another order")
  tab.click("Save")
  expect tab.is_visible("Say how much was ordered of at least one supply.")
  tab.type("Red ordered", "12")
  tab.click("Save")
  expect tab.texts(css(".awaited")) == ["White, 12 tubs", "Red, 12 tubs"]
  expect drafted(tab) == ["1", "1", "0"] and not tab.is_visible("A delivery came without these")

  tab.click(in_row("Red, 12 tubs", "Change"))
  tab.type("Red ordered", "6")
  tab.click("Save")
  expect drafted(tab) == ["2", "1", "0"]
}

test "an order that's phoned in while the clock is behind isn't filled by an earlier delivery" {
  var diary = working_studio()
  diary.write(march(3), delivery_of(red, 6))
  tab = open_with(diary, "/order")
  tab.click("Log another order")
  tab.type("Red ordered", "18")
  tab.click("Save")
  expect drafted(tab) == ["0", "1", "0"]
}

test "adding red to an order keeps the cartons that were chosen for white" {
  tab = open_with(working_studio(), "/order")
  tab.click("More White")
  tab.click("Change")
  tab.type("Red ordered", "6")
  tab.click("Save")
  expect drafted(tab) == ["2", "2", "0"]
}
