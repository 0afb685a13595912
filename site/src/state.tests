import json
import test_tabs
import ./rules/helpers { march, white, working_studio }
import ./rules/supplies { Supply }
import ./views/pages { open_with, saved_diary }

with test_tabs

test "Undo doesn't erase a count that this tab hasn't heard of" {
  tab = open_with(working_studio(), "/diary")
  tab.click("Remove Red, 4 tubs")
  var elsewhere = saved_diary(tab)
  elsewhere.record_count(white, march(1), 1900)
  tab.store(:unsent, "paint-shelf", json.encode(elsewhere), is_heard: false)
  tab.click("Undo")
  expect saved_diary(tab).closing_count(white, march(1))?.amount == 1900
}

test "Undo takes back its own change and no other, whether or not it has heard of that" {
  tab = open_with(working_studio(), "/studio")
  tab.click("Change open days")
  tab.click("Save")
  var elsewhere = saved_diary(tab)
  match each("entry", "erasure", "supply", "choice", "cushion") {
    "entry" => elsewhere.record_count(white, march(1), 1900)
    "erasure" => elsewhere.erase(elsewhere.entries[0].id)
    "supply" => elsewhere.put_supply(Supply { ..elsewhere.supplies[0], name: "Scarlet" })
    "choice" => elsewhere.chosen[white] = 4
    else => elsewhere.trucks.cushion = :two_trucks
  }

  is_heard = each(false, true)
  tab.store(:unsent, "paint-shelf", json.encode(elsewhere), is_heard)
  if not is_heard { tab.click("Undo") }
  expect saved_diary(tab) == elsewhere and not tab.is_visible("Undo")
}
