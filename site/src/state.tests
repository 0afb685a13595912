import json
import test_tabs { css, wait }
import ./rules/helpers { march, white, working_studio }
import ./rules/supplies { Supply }
import ./views/pages { count_shelf, just_before_midnight, open_with, saved_diary }

with test_tabs

type Writing = count | delivery | draft | other_order | open_days

test "whatever is written first after the computer wakes is dated that day"
    with Clock = just_before_midnight() {
  (writing, address) = each(
    (Writing.count, "/count"),
    (Writing.delivery, "/"),
    (Writing.draft, "/order"),
    (Writing.other_order, "/order"),
    (Writing.open_days, "/studio"),
  )

  tab = open_with(working_studio(), address)
  wait(20s)
  tab.click(css("h1"))
  match writing {
    :count => count_shelf(tab, "Red", "1")
    :delivery => tab.click("Log a delivery")
    :draft => tab.click("Mark as ordered")
    :other_order => {
      tab.click("Log another order")
      tab.type("Red ordered", "6")
    }
    :open_days => tab.click("Change open days")
  }

  if writing is not :count | :draft { tab.click("Save") }
  expect saved_diary(tab).entries[working_studio().entries.size..].map(it => Int(it.day))
    == [Int(march(2))]
}

test "a key, a press or being shown again is enough to bring the date up to date"
    with Clock = just_before_midnight() {
  tab = open_with(working_studio(), "/count")
  wait(20s)
  match each("key", "press", "shown") {
    "key" => tab.press("shift")
    "press" => tab.click(css("h1"))
    else => {
      tab.hide()
      tab.show()
    }
  }

  expect tab.value("Counted on") == "2027-03-02"
}

test "Undo doesn't erase a count that this tab hasn't heard of" {
  tab = open_with(working_studio(), "/diary")
  tab.click("Remove Red, 4 tubs")
  var elsewhere = saved_diary(tab)
  elsewhere.record_count(white, march(1), 1900)
  tab.store(:unsent, "paint-shelf", json.encode(elsewhere), is_heard: false)
  tab.click("Undo")
  expect saved_diary(tab).closing_count(white, march(1))?.amount == 1900
}

test "Undo takes back its own change and no other, whether or not it has heard of that" {
  tab = open_with(working_studio(), "/studio")
  tab.click("Change open days")
  tab.click("Save")
  var elsewhere = saved_diary(tab)
  match each("entry", "erasure", "supply", "choice", "cushion") {
    "entry" => elsewhere.record_count(white, march(1), 1900)
    "erasure" => elsewhere.erase(elsewhere.entries[0].id)
    "supply" => elsewhere.put_supply(Supply { ..elsewhere.supplies[0], name: "Scarlet" })
    "choice" => elsewhere.chosen[white] = 4
    else => elsewhere.trucks.cushion = :two_trucks
  }

  is_heard = each(false, true)
  tab.store(:unsent, "paint-shelf", json.encode(elsewhere), is_heard)
  if not is_heard { tab.click("Undo") }
  expect saved_diary(tab) == elsewhere and not tab.is_visible("Undo")
}
