import json
import test_tabs { BrowserTab, css, open_blank_tab, wait }
import ../rules/choices
import ../rules/days
import ../rules/helpers {
  cartons_of, march, monthly_studio, order_of, red, studio_with_notice, working_studio,
}
import ../rules/supplies { Supply }
import ./pages { count_shelf, drafted, just_before_midnight, open_with, saved_diary }

with test_tabs

type Writing = count | delivery | draft | other_order | open_days

test "whatever is written first after the computer wakes is dated that day"
    with Clock = just_before_midnight() {
  (writing, address) = each(
    (Writing.count, "/count"),
    (Writing.delivery, "/"),
    (Writing.draft, "/order"),
    (Writing.other_order, "/order"),
    (Writing.open_days, "/studio"),
  )

  tab = open_with(working_studio(), address)
  wait(20s)
  tab.click(css("h1"))
  match writing {
    :count => count_shelf(tab, "Red", "1")
    :delivery => tab.click("Log a delivery")
    :draft => tab.click("Mark as ordered")
    :other_order => {
      tab.click("Log another order")
      tab.type("Red ordered", "6")
    }
    :open_days => tab.click("Change open days")
  }

  if writing is not :count | :draft { tab.click("Save") }
  expect saved_diary(tab).entries[working_studio().entries.size..].map(it => Int(it.day))
    == [Int(march(2))]
}

test "a key, a press or being shown again is enough to bring the date up to date"
    with Clock = just_before_midnight() {
  tab = open_with(working_studio(), "/count")
  wait(20s)
  match each("key", "press", "shown") {
    "key" => tab.press("shift")
    "press" => tab.click(css("h1"))
    else => {
      tab.hide()
      tab.show()
    }
  }

  expect tab.value("Counted on") == "2027-03-02"
}

test "a count that's made as the computer wakes doesn't overwrite the one before it slept"
    with Clock = just_before_midnight() {
  tab = open_with(working_studio(), "/count")
  count_shelf(tab, "Red", "3")
  wait(20s)
  tab.click(css("h1"))
  count_shelf(tab, "Red", "1")
  expect saved_diary(tab).movements(red)[2..].map(it => "{days.short(it.day)}: {it.amount}")
    == ["1 Mar: 300", "2 Mar: 100"]
}

const has_changed = "The draft has changed, so nothing was marked. If you’ve already sent an order, put it under “Log another order”."

test "a draft whose cut-off passed while the computer slept isn't marked, and nor is the next"
    with Clock = just_before_midnight() {
  tab = open_with(studio_with_notice(7), "/order")
  expect tab.value("Cartons of Red") == "6"
  wait(20s)
  tab.click("Mark as ordered")
  expect saved_diary(tab).entries == studio_with_notice(7).entries
  expect tab.is_visible(has_changed) and not tab.is_visible("Undo")
  expect tab.texts(css(".message"))
    == ["Order for the truck on 5 Apr 2027 Red: 7 cartons of 6 tubs"]

  wait(1s)
  tab.click("Mark as ordered")
  expect tab.texts(css(".ordered, .awaited"))
    == ["Ordered 2 Mar, for the truck on 5 Apr", "Red, 42 tubs"]
  expect not tab.is_visible(has_changed)
}

test "a draft that's the same after the night is marked by one press"
    with Clock = just_before_midnight() {
  tab = open_with(studio_with_notice(0), "/order")
  wait(20s)
  tab.click("Mark as ordered")
  expect tab.texts(css(".ordered, .awaited"))
    == ["Ordered 2 Mar, for the truck on 8 Mar", "Red, 36 tubs"]
}

// Returns the trucks and tubs of red that are on order.
fn marked(tab: BrowserTab) -> List<(Int, Int)> {
  saved_diary(tab).entries.flat_map(entry => match entry.event {
    :order(order) => order.lines.map(line => (Int(order.truck), line.amount / 100))
    else => []
  })
}

// A truck that's due today is overdue tomorrow, and a notice pushes the button down the page. The
// draft is then a day longer, which takes a sixth carton if there are 10 tubs, and not if there are
// 11.
test "however the button is pressed after a night, it marks what was showing or says why not"
    with Clock = just_before_midnight() {
  set_time_limit(240s)
  (diary, is_same) = each(
    (studio_with_notice(7), false),
    (monthly_studio([(-13, 20), (1, 10)], due: 1), false),
    (monthly_studio([(-13, 21), (1, 11)], due: 1), true),
  )

  way = each("click", "double click", "tap", "enter", "space")
  tab = open_blank_tab()
  if way == "tap" { tab.add_touch_screen() }
  tab.visit("/nowhere")
  tab.store(:unsent, "paint-shelf", json.encode(diary))
  tab.visit("/order")
  tab.resize(1280, 1400)
  shown = (tab.value("Cartons of Red").to_int() else 0) * 6
  wait(20s)
  match way {
    "click" => tab.click("Mark as ordered")
    "double click" => tab.double_click("Mark as ordered")
    "tap" => tab.tap("Mark as ordered")
    else => tab.press_in("Mark as ordered", way)
  }

  expect marked(tab) == if is_same { [(0, shown)] } else { [] }
  expect tab.is_visible(has_changed) == not is_same
}

test "whatever another tab changes before a press is over, only what was showing is marked" {
  set_time_limit(240s)
  var diary = studio_with_notice(0)
  tab = open_with(diary, "/order")
  change = each("cartons", "truck", "marked", "a name")
  match change {
    "cartons" => diary.record_count(red, march(1), 200)
    "truck" => {
      diary.trucks.notice = 8
      choices.choose(edit diary, red, 6, march(1))
    }
    "marked" => diary.write(march(1), order_of(red, 36))
    else => diary.put_supply(Supply { ..diary.supplies[1], name: "Chalk" })
  }

  tab.hover("Mark as ordered")
  tab.pointer_down()
  is_heard = each(false, true)
  tab.store(:unsent, "paint-shelf", json.encode(diary), is_heard)
  tab.pointer_up()
  if change == "a name" {
    expect marked(tab) == [(0, 36)]
  } else {
    expect saved_diary(tab) == diary
    expect is_heard or tab.is_visible(has_changed)
    expect tab.value("Cartons of Red") == "{cartons_of(diary)[0]}"
  }
}

test "a press on a line after a night chooses no cartons for a truck that wasn't showing"
    with Clock = just_before_midnight() {
  tab = open_with(studio_with_notice(7), "/order")
  wait(20s)
  if each(true, false) { tab.click("Less Red") } else { tab.press_in("Less Red", "enter") }
  expect tab.is_visible("The order for the truck on 5 Apr") and tab.value("Cartons of Red") == "7"
}

test "cartons that are typed just before the press are what's showing, and are marked" {
  tab = open_with(studio_with_notice(0), "/order")
  tab.type("Cartons of Red", "9")
  tab.click("Mark as ordered")
  expect marked(tab) == [(0, 54)]
}

test "leaving cartons that were typed moves nothing from under the press that leaves them" {
  set_time_limit(120s)
  var diary = studio_with_notice(7)
  if each(false, true) { choices.choose(edit diary, red, 0, march(1)) }
  tab = open_with(diary, "/order")
  tab.resize(360, 2400)
  for (name, typed) in [
    ("White", "7"), ("Red", "0"), ("White", "0"), ("Red", "6"), ("Red", "1.5"),
  ] {
    tab.type("Cartons of {name}", typed)
    before = tab.bounding_box("Log another order")
    tab.click(css("h1"))
    expect tab.bounding_box("Log another order") == before
  }

  expect drafted(tab) == ["6", "0", "0"]
}

test "a double click marks only the order that was on the screen" {
  tab = open_with(working_studio(), "/order")
  tab.click("Less Red")
  tab.double_click("Mark as ordered")
  expect tab.texts(css(".awaited")) == ["White, 12 tubs", "Red, 12 tubs · White, 12 tubs"]
  expect drafted(tab) == ["1", "0", "0"]
}

test "a double click accepts only the count that was asked about" {
  tab = open_with(monthly_studio([(-27, 20), (-13, 10), (-6, 14), (1, 90)]))
  tab.double_click("We found more")
  expect tab.has_text(css(".notice"), "It was 14 tubs on 22 Feb, and 90 tubs on 1 Mar.")
}

test "a double click removes one entry, and not also the one that takes its place" {
  tab = open_with(working_studio(), "/diary")
  tab.double_click("Remove Red, 4 tubs")
  expect tab.count(css(".details")) == 6
}
