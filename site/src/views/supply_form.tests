import test_tabs { BrowserTab, css }
import ../rules/entries { Period }
import ../rules/helpers { guessing, march, monthly_studio, working_studio }
import ./pages { drafted, facts_about, figures_of_red, open_with, saved_diary }

with test_tabs

test "a new canvas width is counted in meters and comes in rolls" {
  tab = open_with(working_studio(), "/studio")
  tab.click("Add a supply")
  tab.type("Name", " Linen 120 cm ")
  tab.type("Counted in", "meters of canvas")
  tab.type("How many meters to a roll?", "25")
  tab.click("Save")
  expect tab.is_visible("25 meters to a roll")
    and facts_about(tab, "Linen 120 cm") == "not counted yet"
}

test "a supply needs a name of its own and a carton size" {
  tab = open_with(working_studio(), "/studio")
  tab.click("Add a supply")
  tab.click("Save")
  expect tab.is_visible("Give it a name.")
  tab.type("Name", "RED")
  tab.click("Save")
  expect tab.is_visible("Red is already on the list.")
  tab.type("Name", "Pink")
  tab.type("How many tubs to a carton?", "0")
  tab.click("Save")
  tab.click("Cancel")
  expect tab.count(css(".tiles button")) == 3
}

test "a new name keeps the history, and a new carton size changes the order" {
  tab = open_with(working_studio(), "/studio")
  tab.click("Change Red")
  tab.type("How many tubs to a carton?", "4")
  tab.click("Save")
  expect drafted(tab) == ["4", "1", "0"]
  tab.click("Studio")
  tab.click("Change Red")
  tab.type("Name", "Scarlet")
  tab.click("Save")
  expect facts_about(tab, "Scarlet") == "about 3 tubs · 1 a day"
}

test "a new unit keeps the counts' numbers, and the form says so" {
  warning = "Earlier counts keep their numbers, and aren’t converted."
  tab = open_with(monthly_studio([(-13, 20), (1, 10)]), "/studio")
  tab.click("Change Red")
  expect not tab.is_visible(warning)
  tab.type("Counted in", "bottles of paint")
  expect tab.is_visible(warning)
  tab.click("Save")
  expect facts_about(tab, "Red") == "10 bottles · 1 a day"
  tab.click("Order")
  expect tab.texts(css(".message"))
    == ["Order for the truck on 8 Mar 2027 Red: 6 cartons of 6 bottles"]
}

test "a supply that's removed comes back with its history on Undo" {
  tab = open_with(working_studio(), "/studio")
  tab.click("Change Red")
  tab.click("Remove this supply")
  tab.click("Remove")
  expect facts_about(tab, "Red") == "not listed"
  tab.click("Undo")
  expect facts_about(tab, "Red") == "about 3 tubs · 1 a day"
}

const guess_field = "My guess of tubs used each open day"

fn open_red(tab: BrowserTab) {
  tab.click("Studio")
  tab.click("Change Red")
}

fn guess_red(tab: BrowserTab, typed: Str) {
  open_red(tab)
  tab.type(guess_field, typed)
  tab.click("Save")
}

test "a guess starts blank, and can be given, changed and cleared" {
  tab = open_with(monthly_studio([(1, 10)]))
  expect figures_of_red(tab) == ["10 tubs", "Needs a count", "0"]
  open_red(tab)
  expect tab.value(guess_field) == ""
  tab.click("Cancel")
  guess_red(tab, "1")
  expect figures_of_red(tab) == ["10 tubs · 1 a day (guess)", "Tue 16 Mar", "6"]
  expect tab.texts(css(".guess")) == ["guess"]
  tab.click("Red")
  expect tab.texts(css(".stats dd"))[1] == "1 tub (guess)"
  guess_red(tab, "0.5")
  expect figures_of_red(tab) == ["10 tubs · 0.5 a day (guess)", "Tue 30 Mar", "3"]
  guess_red(tab, "")
  expect figures_of_red(tab) == ["10 tubs", "Needs a count", "0"] and tab.count(css(".guess")) == 0
}

test "a guess takes 0.01 to 999, with two decimals at most" {
  tab = open_with(guessing(200, monthly_studio()), "/studio")
  for typed in ["0", "-1", "1.234", "1000", "999.01", "lots"] {
    guess_red(tab, typed)
    expect tab.has_text(css("form [role=alert]"), "Give a guess from 0.01 to 999")
    expect saved_diary(tab).supplies[0].guess == 200
    tab.click("Cancel")
  }

  for (typed, hundredths) in [("0.01", 1), (" 999 ", 99_900)] {
    guess_red(tab, typed)
    expect (saved_diary(tab).supplies[0].guess else 0) == hundredths
  }
}

test "a new supply can start with a guess, in its own unit" {
  tab = open_with(working_studio(), "/studio")
  tab.click("Add a supply")
  tab.type("Name", "Linen")
  tab.type("Counted in", "meters of canvas")
  tab.type("My guess of meters used each open day", "2.5")
  tab.click("Save")
  expect saved_diary(tab).supplies.map(it => it.guess else 0) == [0, 0, 0, 250]
}

test "chosen cartons stay when the guess is changed or cleared" {
  var diary = guessing(100, monthly_studio([(1, 10)]))
  diary.write(march(15), :period(Period { last: march(19), pace: :double }))
  tab = open_with(diary)
  expect figures_of_red(tab)[1..] == ["Mon 15 Mar", "7"]
  tab.type("Cartons of Red", "9")
  tab.press("enter")
  for typed in ["0.5", ""] {
    guess_red(tab, typed)
    expect drafted(tab)[0] == "9"
  }
}

test "the form still has the guess once the counts have taken over" {
  tab = open_with(monthly_studio([(-13, 20), (1, 10)]))
  for typed in ["3", "0.25", ""] {
    guess_red(tab, typed)
    expect figures_of_red(tab) == ["10 tubs · 1 a day", "Tue 16 Mar", "6"]
    open_red(tab)
    expect tab.value(guess_field) == typed
    tab.click("Cancel")
  }
}
