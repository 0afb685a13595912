import json
import test_tabs { BrowserTab, css, open_blank_tab, open_tab, wait }
import ../rules/draft
import ../rules/helpers {
  cartons_of, counted_last_year, delivery_of, guessing, march, monthly_studio, order_of, red,
  small_studio, studio_with_notice, working_studio,
}
import ../rules/supplies { Supply }
import ./pages {
  count_shelf, drafted, facts_about, heading_and_date, just_before_midnight, open_with, saved_diary,
  sum_of_red,
}

with test_tabs

test "the draft shows its dates, its sums and its cartons" {
  tab = open_with(working_studio(), "/order")
  expect tab.texts(css(".plan b")) == ["Mon 8 Mar", "Mon 22 Mar", "Mon 29 Mar"]
  expect tab.texts(css(".figure")).chunks(5).map(row => row.join(" "))
    == ["10 5 0 0 15", "20 10 10 12 8", "5 2.5 27.5 0 0"]
  expect drafted(tab) == ["3", "1", "0"]
  expect tab.texts(css(".total")) == ["4 cartons to order"]
}

test "a cushion for two missed trucks orders more" {
  tab = open_with(working_studio(), "/order")
  tab.type("Cushion", "Cushion for two missed trucks")
  expect tab.texts(css(".plan b"))[2] == "Mon 5 Apr" and drafted(tab) == ["4", "2", "0"]
}

test "the coordinator's changes are kept, and are what's copied" {
  tab = open_with(working_studio(), "/order")
  tab.click("Less White")
  tab.click("More Canvas")
  tab.type("Cartons of Red", "5")
  tab.press("enter")
  tab.reload()
  tab.click("Copy")
  expect tab.copied()
    == "Order for the truck on 8 Mar 2027\n\nRed: 5 cartons of 6 tubs\nCanvas: 1 roll of 10 meters"
  expect tab.texts(css(".total")) == ["5 cartons and 1 roll to order"]
  tab.click("Reset Red")
  expect drafted(tab) == ["3", "0", "1"]
}

test "part of a carton can't be ordered" {
  tab = open_with(working_studio(), "/order")
  tab.type("Cartons of Red", each("1.5", "-2", ""))
  tab.press("enter")
  expect tab.texts(css(".total")) == ["4 cartons to order"]
}

test "what's marked as ordered isn't offered again, in any tab, unless that's undone" {
  tab = open_with(working_studio(), "/order")
  other = open_tab("/order")
  tab.click("More Canvas")
  tab.click("Mark as ordered")
  expect drafted(tab) == ["0", "0", "0"] and other.is_visible("Nothing more to order")
  tab.click("Undo")
  expect drafted(other) == ["3", "1", "1"]
}

test "a supply with no estimate is ordered by hand, and then shows as on order" {
  tab = open_with(small_studio(), "/order")
  tab.click("More Red")
  tab.click("Mark as ordered")
  expect tab.texts(css(".figure"))[..4] == ["?", "?", "?", "6"]
}

test "the made-up studio's draft shows the whole of each carton's size" {
  tab = open_tab("/order")
  tab.resize(1280, 800)
  expect tab.texts(css(".stepper small")).count(it => it == "× 10 meters") == 3
  expect not tab.overflows_horizontally(css("td:has(.stepper)"))
}

test "at 1024 wide, the draft's last heading and \"Turquoise\" are whole" {
  tab = open_tab("/order")
  tab.resize(1024, 800)
  (heading, panel) =
    (tab.bounding_box(css("th:last-child")), tab.bounding_box(css(".panel:has(table)")))
  heights =
    ["Turquoise", "Violet"].map(name => tab.bounding_box(css("td .name", text: name)).height)
  expect heights[0] == heights[1] and heading.x + heading.width <= panel.x + panel.width
  expect not tab.overflows_horizontally(css("html, .data-table, th"))
}

test "a double click marks only the order that was on the screen" {
  tab = open_with(working_studio(), "/order")
  tab.click("Less Red")
  tab.double_click("Mark as ordered")
  expect tab.texts(css(".awaited")) == ["White, 12 tubs", "Red, 12 tubs · White, 12 tubs"]
  expect drafted(tab) == ["1", "0", "0"]
}

test "a draft that's too large to record is refused, and nothing goes on order" {
  var diary = small_studio()
  diary.record_count(red, march(-2), 99_999_999)
  diary.record_count(red, march(1), 1)
  tab = open_with(diary, "/order")
  tab.click("Mark as ordered")
  expect tab.is_visible("That’s too much to order. Check the counts.")
  expect tab.is_visible("Nothing is on its way.")
}

test "goods are drafted once, from the order to the truck and after it" {
  tab = open_with(working_studio(), "/order")
  tab.click("Mark as ordered")
  expect tab.texts(css(".awaited")) == ["White, 12 tubs", "Red, 18 tubs · White, 12 tubs"]

  // They've come a week early, so the 3 tubs and the 18 have to last the 20 days.
  tab.click("Outlook")
  tab.click("Log a delivery")
  tab.click("Save")
  expect facts_about(tab, "Red") == "about 21 tubs · 1 a day" and drafted(tab) == ["0", "0", "0"]
  expect tab.is_visible("Nothing is on its way.")
}

test "a number that was chosen for one truck isn't kept for the next" {
  var diary = working_studio()
  diary.trucks.next = march(1)
  diary.chosen[red] = 0
  tab = open_with(diary)
  tab.click("Log a delivery")
  tab.click("Save")

  // Red will be gone by 22 March, and 10 tubs are needed from then.
  expect drafted(tab)[0] == "2"
}

test "an order on its cut-off day still makes the next truck" {
  tab = open_with(studio_with_notice(7), "/order")
  expect tab.is_visible("The order for the next truck") and sum_of_red(tab) == "20 20 5 0 35: 6"
  expect tab.has_text(css(".message"), "Order for the truck on 8 Mar 2027")
}

test "a day later, the draft is for the truck after, and the screen and the message say so" {
  tab = open_with(studio_with_notice(8), "/order")
  expect tab.is_visible("The order for the truck on 5 Apr") and sum_of_red(tab) == "20 20 0 0 40: 7"
  expect tab.texts(css(".plan b")) == ["Mon 5 Apr", "Mon 3 May", "Mon 31 May"]
  tab.click("Copy")
  expect tab.copied() == "Order for the truck on 5 Apr 2027\n\nRed: 7 cartons of 6 tubs"
  expect heading_and_date(tab) == ["Runs out before the truck after", "Tue 16 Mar"]
}

test "a draft for the second truck allows for what the first brings, and goes on the second" {
  tab = open_with(studio_with_notice(10, [(24, 0)]))
  expect heading_and_date(tab) == ["Runs out if a truck is missed", "Mon 19 Apr"]
  expect drafted(tab)[0] == "6" and sum_of_red(tab) == "20 20 9 0 31: 6"
  expect tab.texts(css(".aside")) == ["counting 24 ordered"]
  tab.click("Mark as ordered")
  expect tab.is_visible("Nothing more to order") and sum_of_red(tab) == "20 20 9 36 0: 0"
  expect heading_and_date(tab) == ["Enough for now", "Tue 8 Jun"]
}

test "the sum counts only as much of a later truck's goods as comes in time" {
  tab = open_with(studio_with_notice(0, [(24, 1)]), "/order")
  expect sum_of_red(tab) == "20 20 5 20 15: 3" and tab.texts(css(".aside")) == ["and 4 too late"]
}

test "with a long notice, the draft is for the third truck" {
  tab = open_with(studio_with_notice(40, [(12, 0), (30, 1)]), "/order")
  expect tab.texts(css(".plan b")) == ["Mon 3 May", "Mon 31 May", "Mon 28 Jun"]
  expect sum_of_red(tab) == "20 20 10 0 30: 5"
}

fn choose_red(tab: BrowserTab, cartons: Str) {
  tab.type("Cartons of Red", cartons)
  tab.press("enter")
}

fn change_trucks(tab: BrowserTab, field: Str, typed: Str) {
  tab.click("Change truck dates")
  tab.type(field, typed)
  tab.click("Save")
}

const notice = "Days’ notice the supplier needs"

test "chosen cartons go when the draft moves to another truck, and stay when an earlier one comes" {
  tab = open_with(studio_with_notice(3), "/order")
  choose_red(tab, "9")
  change_trucks(tab, notice, "8")
  expect drafted(tab)[0] == "7"
  choose_red(tab, "9")
  tab.click("Outlook")
  tab.click("Log a delivery")
  tab.type("Red delivered", "6")
  tab.click("This was the truck due on 8 Mar")
  tab.click("Save")
  expect drafted(tab)[0] == "9" and tab.texts(css(".plan b"))[0] == "Mon 5 Apr"
}

test "chosen cartons stay when their truck's date changes, and don't return with the draft" {
  tab = open_with(studio_with_notice(3), "/order")
  choose_red(tab, "9")
  change_trucks(tab, "Next truck", "2027-03-09")
  expect drafted(tab)[0] == "9"
  change_trucks(tab, notice, "20")
  change_trucks(tab, notice, "3")
  expect drafted(tab)[0] == "6"
}

test "chosen cartons go when the cut-off passes overnight, and another choice doesn't revive them" {
  tab = open_with(studio_with_notice(7), "/order")
  choose_red(tab, "9")
  wait(24h)
  expect tab.is_visible("The order for the truck on 5 Apr") and drafted(tab)[0] == "7"
  if each(true, false) {
    tab.click("More White")
    expect drafted(tab) == ["7", "1", "0"]
  } else {
    change_trucks(tab, notice, "0")
    expect drafted(tab)[0] == "6"
  }
}

const has_changed = "The draft has changed, so nothing was marked. If you’ve already sent an order, put it under “Log another order”."

test "a draft whose cut-off passed while the computer slept isn't marked, and nor is the next"
    with Clock = just_before_midnight() {
  tab = open_with(studio_with_notice(7), "/order")
  expect tab.value("Cartons of Red") == "6"
  wait(20s)
  tab.click("Mark as ordered")
  expect saved_diary(tab).entries == studio_with_notice(7).entries
  expect tab.is_visible(has_changed) and not tab.is_visible("Undo")
  expect tab.texts(css(".message"))
    == ["Order for the truck on 5 Apr 2027 Red: 7 cartons of 6 tubs"]

  wait(1s)
  tab.click("Mark as ordered")
  expect tab.texts(css(".ordered, .awaited"))
    == ["Ordered 2 Mar, for the truck on 5 Apr", "Red, 42 tubs"]
  expect not tab.is_visible(has_changed)
}

test "a draft that's the same after the night is marked by one press"
    with Clock = just_before_midnight() {
  tab = open_with(studio_with_notice(0), "/order")
  wait(20s)
  tab.click("Mark as ordered")
  expect tab.texts(css(".ordered, .awaited"))
    == ["Ordered 2 Mar, for the truck on 8 Mar", "Red, 36 tubs"]
}

// Returns the trucks and tubs of red that are on order.
fn marked(tab: BrowserTab) -> List<(Int, Int)> {
  saved_diary(tab).entries.flat_map(entry => match entry.event {
    :order(order) => order.lines.map(line => (Int(order.truck), line.amount / 100))
    else => []
  })
}

// A truck that's due today is overdue tomorrow, and a notice pushes the button down the page. The
// draft is then a day longer, which takes a sixth carton if there are 10 tubs, and not if there are
// 11.
test "however the button is pressed after a night, it marks what was showing or says why not"
    with Clock = just_before_midnight() {
  set_time_limit(240s)
  (diary, is_same) = each(
    (studio_with_notice(7), false),
    (monthly_studio([(-13, 20), (1, 10)], due: 1), false),
    (monthly_studio([(-13, 21), (1, 11)], due: 1), true),
  )

  way = each("click", "double click", "tap", "enter", "space")
  tab = open_blank_tab()
  if way == "tap" { tab.add_touch_screen() }
  tab.visit("/nowhere")
  tab.store(:unsent, "paint-shelf", json.encode(diary))
  tab.visit("/order")
  tab.resize(1280, 1400)
  shown = (tab.value("Cartons of Red").to_int() else 0) * 6
  wait(20s)
  match way {
    "click" => tab.click("Mark as ordered")
    "double click" => tab.double_click("Mark as ordered")
    "tap" => tab.tap("Mark as ordered")
    else => tab.press_in("Mark as ordered", way)
  }

  expect marked(tab) == if is_same { [(0, shown)] } else { [] }
  expect tab.is_visible(has_changed) == not is_same
}

test "whatever another tab changes before a press is over, only what was showing is marked" {
  set_time_limit(240s)
  var diary = studio_with_notice(0)
  tab = open_with(diary, "/order")
  change = each("cartons", "truck", "marked", "a name")
  match change {
    "cartons" => diary.record_count(red, march(1), 200)
    "truck" => {
      diary.trucks.notice = 8
      draft.choose(edit diary, red, 6, march(1))
    }
    "marked" => diary.write(march(1), order_of(red, 36))
    else => diary.put_supply(Supply { ..diary.supplies[1], name: "Chalk" })
  }

  tab.hover("Mark as ordered")
  tab.pointer_down()
  is_heard = each(false, true)
  tab.store(:unsent, "paint-shelf", json.encode(diary), is_heard)
  tab.pointer_up()
  if change == "a name" {
    expect marked(tab) == [(0, 36)]
  } else {
    expect saved_diary(tab) == diary
    expect is_heard or tab.is_visible(has_changed)
    expect tab.value("Cartons of Red") == "{cartons_of(diary)[0]}"
  }
}

test "a press on a line after a night chooses no cartons for a truck that wasn't showing"
    with Clock = just_before_midnight() {
  tab = open_with(studio_with_notice(7), "/order")
  wait(20s)
  if each(true, false) { tab.click("Less Red") } else { tab.press_in("Less Red", "enter") }
  expect tab.is_visible("The order for the truck on 5 Apr") and tab.value("Cartons of Red") == "7"
}

test "cartons that are typed just before the press are what's showing, and are marked" {
  tab = open_with(studio_with_notice(0), "/order")
  tab.type("Cartons of Red", "9")
  tab.click("Mark as ordered")
  expect marked(tab) == [(0, 54)]
}

test "leaving cartons that were typed moves nothing from under the press that leaves them" {
  set_time_limit(120s)
  var diary = studio_with_notice(7)
  if each(false, true) { draft.choose(edit diary, red, 0, march(1)) }
  tab = open_with(diary, "/order")
  tab.resize(360, 2400)
  for (name, typed) in [
    ("White", "7"), ("Red", "0"), ("White", "0"), ("Red", "6"), ("Red", "1.5"),
  ] {
    tab.type("Cartons of {name}", typed)
    before = tab.bounding_box("Log another order")
    tab.click(css("h1"))
    expect tab.bounding_box("Log another order") == before
  }

  expect drafted(tab) == ["6", "0", "0"]
}
