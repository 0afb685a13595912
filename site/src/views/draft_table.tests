import test_tabs { BrowserTab, css, open_tab, wait }
import ../rules/helpers { march, red, small_studio, studio_with_notice, working_studio }
import ./pages { drafted, open_with }

with test_tabs

test "the coordinator's changes are kept, and are what's copied" {
  tab = open_with(working_studio(), "/order")
  tab.click("Less White")
  tab.click("More Canvas")
  tab.type("Cartons of Red", "5")
  tab.press("enter")
  tab.reload()
  tab.click("Copy")
  expect tab.copied()
    == "Order for the truck on 8 Mar 2027\n\nRed: 5 cartons of 6 tubs\nCanvas: 1 roll of 10 meters"
  expect tab.texts(css(".total")) == ["5 cartons and 1 roll to order"]
  tab.click("Reset Red")
  expect drafted(tab) == ["3", "0", "1"]
}

test "part of a carton can't be ordered" {
  tab = open_with(working_studio(), "/order")
  tab.type("Cartons of Red", each("1.5", "-2", ""))
  tab.press("enter")
  expect tab.texts(css(".total")) == ["4 cartons to order"]
}

test "1000 cartons are refused, and 999 can be ordered" {
  tab = open_with(studio_with_notice(0), "/order")
  choose_red(tab, "1000")
  expect tab.is_visible("Give a whole number of cartons, from 0 to 999.")
  expect tab.value("Cartons of Red") == "6"
  tab.type("Cartons of Red", "999")
  tab.click("Mark as ordered")
  expect tab.texts(css(".ordered, .awaited"))
    == ["Ordered 1 Mar, for the truck on 8 Mar", "Red, 5994 tubs"]
}

test "a supply with no estimate is ordered by hand, and then shows as on order" {
  tab = open_with(small_studio(), "/order")
  tab.click("More Red")
  tab.click("Mark as ordered")
  expect tab.texts(css(".figure"))[..4] == ["?", "?", "?", "6"]
}

test "a number that was chosen for one truck isn't kept for the next" {
  var diary = working_studio()
  diary.trucks.next = march(1)
  diary.chosen[red] = 0
  tab = open_with(diary)
  tab.click("Log a delivery")
  tab.click("Save")

  // Red will be gone by 22 March, and 10 tubs are needed from then.
  expect drafted(tab)[0] == "2"
}

fn choose_red(tab: BrowserTab, cartons: Str) {
  tab.type("Cartons of Red", cartons)
  tab.press("enter")
}

fn change_trucks(tab: BrowserTab, field: Str, typed: Str) {
  tab.click("Change truck dates")
  tab.type(field, typed)
  tab.click("Save")
}

const notice = "Days’ notice the supplier needs"

test "chosen cartons go when the draft moves to another truck, and stay when an earlier one comes" {
  tab = open_with(studio_with_notice(3), "/order")
  choose_red(tab, "9")
  change_trucks(tab, notice, "8")
  expect drafted(tab)[0] == "7"
  choose_red(tab, "9")
  tab.click("Outlook")
  tab.click("Log a delivery")
  tab.type("Red delivered", "6")
  tab.click("This was the truck due on 8 Mar")
  tab.click("Save")
  expect drafted(tab)[0] == "9" and tab.texts(css(".plan b"))[0] == "Mon 5 Apr"
}

test "chosen cartons stay when their truck's date changes, and don't return with the draft" {
  tab = open_with(studio_with_notice(3), "/order")
  choose_red(tab, "9")
  change_trucks(tab, "Next truck", "2027-03-09")
  expect drafted(tab)[0] == "9"
  change_trucks(tab, notice, "20")
  change_trucks(tab, notice, "3")
  expect drafted(tab)[0] == "6"
}

test "chosen cartons go when the cut-off passes overnight, and another choice doesn't revive them" {
  tab = open_with(studio_with_notice(7), "/order")
  choose_red(tab, "9")
  wait(24h)
  expect tab.is_visible("The order for the truck on 5 Apr") and drafted(tab)[0] == "7"
  if each(true, false) {
    tab.click("More White")
    expect drafted(tab) == ["7", "1", "0"]
  } else {
    change_trucks(tab, notice, "0")
    expect drafted(tab)[0] == "6"
  }
}

test "the made-up studio's draft shows the whole of each carton's size" {
  tab = open_tab("/order")
  tab.resize(1280, 800)
  expect tab.texts(css(".stepper small")).count(it => it == "× 10 meters") == 3
  expect not tab.overflows_horizontally(css("td:has(.stepper)"))
}

test "at 1024 wide, the draft's last heading and \"Turquoise\" are whole" {
  tab = open_tab("/order")
  tab.resize(1024, 800)
  (heading, panel) =
    (tab.bounding_box(css("th:last-child")), tab.bounding_box(css(".panel:has(table)")))
  heights =
    ["Turquoise", "Violet"].map(name => tab.bounding_box(css("td .name", text: name)).height)
  expect heights[0] == heights[1] and heading.x + heading.width <= panel.x + panel.width
  expect not tab.overflows_horizontally(css("html, .data-table, th"))
}
