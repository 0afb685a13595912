import test_tabs { css, open_tab }
import ../rules/helpers { small_studio, working_studio }
import ./pages { drafted, open_with }

with test_tabs

test "the draft shows its dates, its sums and its cartons" {
  tab = open_with(working_studio(), "/order")
  expect tab.texts(css(".plan b")) == ["Mon 8 Mar", "Mon 22 Mar", "Mon 29 Mar"]
  expect tab.texts(css(".figure")).chunks(5).map(row => row.join(" "))
    == ["10 5 0 0 15", "20 10 10 12 8", "5 2.5 27.5 0 0"]
  expect drafted(tab) == ["3", "1", "0"]
  expect tab.texts(css(".total")) == ["4 cartons to order"]
}

test "a cushion for two missed trucks orders more" {
  tab = open_with(working_studio(), "/order")
  tab.type("Cushion", "Cushion for two missed trucks")
  expect tab.texts(css(".plan b"))[2] == "Mon 5 Apr" and drafted(tab) == ["4", "2", "0"]
}

test "the coordinator's changes are kept, and are what's copied" {
  tab = open_with(working_studio(), "/order")
  tab.click("Less White")
  tab.click("More Canvas")
  tab.type("Cartons of Red", "5")
  tab.press("enter")
  tab.reload()
  tab.click("Copy")
  expect tab.copied()
    == "Order for the truck on 8 Mar 2027\n\nRed: 5 cartons of 6 tubs\nCanvas: 1 roll of 10 meters"
  expect tab.texts(css(".total")) == ["5 cartons and 1 roll to order"]
  tab.click("Reset Red")
  expect drafted(tab) == ["3", "0", "1"]
}

test "part of a carton can't be ordered" {
  tab = open_with(working_studio(), "/order")
  tab.type("Cartons of Red", each("1.5", "-2", ""))
  tab.press("enter")
  expect tab.texts(css(".total")) == ["4 cartons to order"]
}

test "what's marked as ordered isn't offered again, in any tab, unless that's undone" {
  tab = open_with(working_studio(), "/order")
  other = open_tab("/order")
  tab.click("More Canvas")
  tab.click("Mark as ordered")
  expect drafted(tab) == ["0", "0", "0"] and other.is_visible("Nothing more to order")
  tab.click("Undo")
  expect drafted(other) == ["3", "1", "1"]
}

test "a supply with no estimate is ordered by hand, and then shows as on order" {
  tab = open_with(small_studio(), "/order")
  tab.click("More Red")
  tab.click("Mark as ordered")
  expect tab.texts(css(".figure"))[..4] == ["?", "?", "?", "6"]
}
