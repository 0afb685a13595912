// Helpers for the page tests, whose clock starts on Monday 1 March 2027.
import clock { FakeClock }
import json
import test_tabs { BrowserTab, css, open_tab }
import ../rules/diary { Diary }

pub fn open_with(diary: Diary, address: Str = "/") -> BrowserTab {
  tab = open_tab("/nowhere")
  tab.store(:unsent, "paint-shelf", json.encode(diary))
  tab.visit(address)
  tab
}

pub fn saved_diary(tab: BrowserTab) -> Diary {
  json.decode<Diary>(tab.stored(:unsent, "paint-shelf") else panic("nothing is saved"))
}

pub fn count_shelf(tab: BrowserTab, name: Str, amount: Str) {
  tab.type("Count of {name}", amount)
  tab.press("enter")
}

// Goes to the outlook, and returns what it says of one supply's stock and rate.
pub fn facts_about(tab: BrowserTab, name: Str) -> Text {
  tab.click("Outlook")
  row = tab.texts(css(".runway .name")).find(name) else return "not listed"
  tab.texts(css(".facts"))[row]
}

// Goes to the order, and returns its cartons of red, white and canvas.
pub fn drafted(tab: BrowserTab) -> List<Text> {
  tab.click(css("nav a", text: "Order"))
  ["Red", "White", "Canvas"].map(name => tab.value("Cartons of {name}"))
}

// Returns red's stock and rate, the day that it goes short, and its cartons. Figures may leave out
// a count that's queried, so none is allowed.
pub fn figures_of_red(tab: BrowserTab) -> List<Text> {
  facts = facts_about(tab, "Red")
  expect tab.count(css(".question")) == 0
  [facts, tab.texts(css(".when"))[0], drafted(tab)[0]]
}

// Counts red today, and returns what the outlook says of it and its cartons in the draft.
pub fn after_counting(diary: Diary, tubs: Str) -> (Text, Text) {
  tab = open_with(diary, "/count")
  count_shelf(tab, "Red", tubs)
  (facts_about(tab, "Red"), drafted(tab)[0])
}

// Returns the figures of red's line on the order, and its cartons.
pub fn sum_of_red(tab: BrowserTab) -> Text {
  "{tab.texts(css(".figure"))[..5].join(" ")}: {tab.value("Cartons of Red")}"
}

// Goes to the outlook, and returns red's heading and date.
pub fn heading_and_date(tab: BrowserTab) -> List<Text> {
  tab.click("Outlook")
  tab.texts(css(".runway h3, .when"))[..2]
}

// Returns the rows of red's table of stretches, without their dates.
pub fn stretches_of(diary: Diary) -> List<Text> {
  open_with(diary, "/supplies/1").texts(css("tbody td")).chunks(5).map(row => row[1..].join(" | "))
}

// Twenty seconds later it's 2 March, and the page's timer hasn't yet fired. That's how the page
// stands when a computer wakes, which a test can't put to sleep.
pub fn just_before_midnight() -> FakeClock {
  var fake = FakeClock()
  fake.ms += (15h - 10s).ms()
  fake
}
