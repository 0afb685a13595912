import test_tabs { css, open_tab }
import ./pages { count_shelf, facts_about }

with test_tabs

test "a new diary keeps the example's supplies, and none of its entries" {
  tab = open_tab("/")
  tab.click("Start my own diary")
  tab.type("Next truck", "2027-03-10")
  tab.click("Start")
  tab.reload()
  expect tab.count(css(".tiles button")) == 14 and not tab.is_visible("Start my own diary")
  expect facts_about(tab, "Red oxide") == "not counted yet"
  expect tab.is_visible("Next truck Wed 10 Mar, in 9 days")
}

test "every screen of an empty diary says what's missing" {
  tab = open_tab("/")
  tab.click("Start my own diary")
  tab.click("Keep the list of colors and canvas widths")
  tab.click("Start")
  expect tab.is_visible("Add each color and canvas width that you keep.")
  tab.click("Outlook")
  expect tab.is_visible("Start by adding your paint and canvas") and tab.is_visible("Add supplies")
  tab.click("Count")
  expect tab.is_visible("There’s nothing to count until you add supplies, under Studio.")
  tab.click("Order")
  expect tab.is_visible("Add supplies under Studio.")
}

test "a start form that was left open can't wipe a diary that another tab has begun" {
  (tab, other) = (open_tab("/"), open_tab("/"))
  tab.click("Start my own diary")
  other.click("Start my own diary")
  other.click("Start")
  other.click("Count")
  count_shelf(other, "Violet", "4")
  tab.click("Start")
  expect facts_about(tab, "Violet") == "4 tubs"
}

test "a saved diary that can't be read is reported" {
  tab = open_tab("/")
  tab.store(:unsent, "paint-shelf", "damaged")
  tab.reload()
  expect tab.has_text(css(".alert"), "Your saved diary couldn’t be read")
}

test "the made-up studio needs 7 days' notice, and one's own starts at 0" {
  tab = open_tab("/studio")
  expect tab.texts(css(".trucks dd"))[3] == "7 days"
  tab.click("Start my own diary")
  tab.click("Start")
  expect tab.texts(css(".trucks dd"))[3] == "0 days"
}
