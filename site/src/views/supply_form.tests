import test_tabs { css }
import ../rules/helpers { working_studio }
import ./pages { drafted, facts_about, open_with }

with test_tabs

test "a new canvas width is counted in meters and comes in rolls" {
  tab = open_with(working_studio(), "/studio")
  tab.click("Add a supply")
  tab.type("Name", " Linen 120 cm ")
  tab.type("Counted in", "meters of canvas")
  tab.type("How many meters to a roll?", "25")
  tab.click("Save")
  expect tab.is_visible("25 meters to a roll")
    and facts_about(tab, "Linen 120 cm") == "not counted yet"
}

test "a supply needs a name of its own and a carton size" {
  tab = open_with(working_studio(), "/studio")
  tab.click("Add a supply")
  tab.click("Save")
  expect tab.is_visible("Give it a name.")
  tab.type("Name", "RED")
  tab.click("Save")
  expect tab.is_visible("Red is already on the list.")
  tab.type("Name", "Pink")
  tab.type("How many tubs to a carton?", "0")
  tab.click("Save")
  tab.click("Cancel")
  expect tab.count(css(".tiles button")) == 3
}

test "a new name keeps the history, and a new carton size changes the order" {
  tab = open_with(working_studio(), "/studio")
  tab.click("Change Red")
  tab.type("How many tubs to a carton?", "4")
  tab.click("Save")
  expect drafted(tab) == ["4", "1", "0"]
  tab.click("Studio")
  tab.click("Change Red")
  tab.type("Name", "Scarlet")
  tab.click("Save")
  expect facts_about(tab, "Scarlet") == "about 3 tubs · 1 a day"
}

test "a supply that's removed comes back with its history on Undo" {
  tab = open_with(working_studio(), "/studio")
  tab.click("Change Red")
  tab.click("Remove this supply")
  tab.click("Remove")
  expect facts_about(tab, "Red") == "not listed"
  tab.click("Undo")
  expect facts_about(tab, "Red") == "about 3 tubs · 1 a day"
}
