import random
import test_tabs { BrowserTab, css, open_tab, wait }
import time
import ../rules/days
import ../rules/helpers { march, monthly_studio, red, small_studio, white, working_studio }
import ./pages { count_shelf, drafted, facts_about, open_with, saved_diary }

with test_tabs

test "two counts give a rate, and are still there after a reload" {
  tab = open_with(small_studio(), "/count")
  count_shelf(tab, "Red", "7.5")
  tab.type("Counted on", "2027-02-22")
  expect tab.value("Count of Red") == ""
  count_shelf(tab, "Red", "10")
  tab.reload()
  expect tab.value("Count of Red") == "7.5"
  expect tab.texts(css(".last")) == ["10 tubs on 22 Feb", "No earlier count", "No earlier count"]
  expect facts_about(tab, "Red") == "7.5 tubs · 0.5 a day"
  expect facts_about(tab, "White") == "not counted yet"
}

test "a shelf is due for a count after ten days" {
  var diary = small_studio()
  diary.record_count(red, march(-8), 100)
  diary.record_count(white, march(-9), 100)
  tab = open_with(diary, "/count")
  expect tab.texts(css(".badge")) == ["Due", "Due"]
  count_shelf(tab, "White", "0")
  expect tab.texts(css(".badge")) == ["Counted", "Due"]
}

test "a slip is queried, and typing over it or clearing it puts it right" {
  tab = open_with(working_studio(), "/count")
  count_shelf(tab, "Red", "30")
  expect tab.texts(css(".badge")) == ["Queried"]
  count_shelf(tab, "Red", "3")
  expect tab.texts(css(".badge")) == ["Counted"]
  count_shelf(tab, "Red", "")
  expect facts_about(tab, "Red") == "about 3 tubs · 1 a day"
  tab.click("Undo")
  expect facts_about(tab, "Red") == "3 tubs · 1 a day"
}

test "text that isn't an amount leaves the saved count alone" {
  tab = open_with(working_studio(), "/count")
  count_shelf(tab, "Red", "3")
  count_shelf(tab, "Red", each("-1", "lots", "99999999"))
  expect tab.has_text(css(".shelves [role=alert]"), "wasn’t saved")
  expect facts_about(tab, "Red") == "3 tubs · 1 a day"
}

test "a count is kept if the coordinator goes to another screen without pressing Enter" {
  tab = open_with(working_studio(), "/count")
  tab.type("Count of Red", ".5")
  expect facts_about(tab, "Red") == "0.5 tubs · 1.25 a day"
}

test "a count is dated today, even after a night or after another day was chosen" {
  tab = open_with(working_studio(), "/count")
  if each(false, true) {
    tab.type("Counted on", "2027-02-22")
    tab.type("Counted on", "2027-03-01")
  }

  tab.focus("Count of Red")
  expect tab.value("Counted on") == "2027-03-01"
  wait(24h)
  expect tab.value("Counted on") == "2027-03-02"
}

test "a later day, or a slip in the year, takes no count for today or any other" {
  tab = open_with(working_studio(), "/count")
  typed = each("2027-03-02", "2027-04-01", "1027-02-15", "0027-02-15", "")
  tab.type("Counted on", typed)
  tab.click(css("h1"))

  // Stet's field doesn't read a year of two digits, and clears it.
  expect tab.value("Counted on") == if typed == "0027-02-15" { "" } else { typed }
  expect tab.is_visible(needs_a_date)
  expect tab.is_disabled("Count of Red") and saved_diary(tab) == working_studio()
}

test "two tabs count side by side, and Undo can't erase the other's work" {
  tab = open_with(working_studio(), "/count")
  other = open_tab("/count")
  count_shelf(tab, "Red", "3")
  count_shelf(tab, "Canvas", "9")
  count_shelf(tab, "Canvas", "")
  expect tab.is_visible("Undo")
  count_shelf(other, "White", "20")
  expect not tab.is_visible("Undo")
  expect tab.value("Count of White") == "20" and other.value("Count of Red") == "3"
}

test "Undo is withdrawn by the next count, which it would erase" {
  tab = open_with(working_studio(), "/count")
  count_shelf(tab, "Canvas", "9")
  count_shelf(tab, "Canvas", "")
  expect tab.is_visible("Undo")
  count_shelf(tab, "Red", "3")
  expect not tab.is_visible("Undo")
}

test "a count is kept if the coordinator presses Back without leaving its field" {
  tab = open_with(working_studio())
  tab.click("Count")
  tab.type("Count of Red", "2")
  tab.back()
  expect facts_about(tab, "Red") == "2 tubs · 1.1 a day"
}

type Interruption = back | reload | put_away | called_away | other_screen | other_day

test "however counting is interrupted, an amount that was typed is saved for its day" {
  set_time_limit(120s)
  tab = open_with(working_studio())
  tab.click("Count")
  day = each(march(0), march(1))
  tab.type("Counted on", "{days.date(day)}")
  typed = each("2.5", "2.5 or so")
  tab.type("Count of Red", typed)
  match Interruption.all[each(0..6)] {
    :back => tab.back()
    :reload => tab.reload()
    :put_away => tab.hide()
    :called_away => wait(24h)
    :other_screen => tab.click("Diary")
    :other_day => tab.type("Counted on", "2027-02-27")
  }

  added = saved_diary(tab).movements(red).filter(it => it.day > march(-2))
  expect added.size == if typed == "2.5" { 1 } else { 0 }
  expect added.all(it => it.day == day and it.amount == 250)
}

const needs_a_date =
  "“Counted on” needs a real date, up to today. No counts can be saved until it has one."

// Presses a key at a time, month first, so that the field passes through other dates on the way.
fn key_in_date(tab: BrowserTab, keys: Str) {
  tab.click(css("h1"))
  tab.focus("Counted on")
  for key in keys.chars { tab.press("{key}") }
}

fn try_to_count(tab: BrowserTab, amount: Str) {
  if tab.is_enabled("Count of Red") { count_shelf(tab, "Red", amount) }
}

test "a date that's impossible or half deleted takes no count, until it's put right" {
  set_time_limit(120s)
  diary = monthly_studio([(-26, 30), (-13, 21)])
  tab = open_with(diary, "/count")
  if each("impossible", "half deleted") == "impossible" {
    key_in_date(tab, "02292027")
  } else {
    tab.type("Counted on", "2027-02-15")
    tab.click(css("h1"))
    tab.press_in("Counted on", "backspace")
  }

  tab.click(css("h1"))
  try_to_count(tab, "12")
  try_to_count(tab, "")
  expect saved_diary(tab) == diary and tab.is_visible(needs_a_date)

  tab.type("Counted on", "2027-02-26")
  count_shelf(tab, "Red", "12")
  expect not tab.is_visible(needs_a_date)
  expect saved_diary(tab).movements(red).map(it => Int(it.amount)) == [3000, 2100, 1200]
  expect drafted(tab)[0] == "6"
}

const date_keys = [
  "0", "1", "2", "2", "3", "9", "backspace", "up", "down", "down", "right", "right", "left",
]

// The keys are drawn in one tab, since only Chromium's date field takes them.
test "whatever keys the date is given, a count changes only the real, past day that it shows" {
  set_time_limit(240s)
  var right = monthly_studio([(-26, 30), (-13, 21), (1, 10)])
  var rng = random.new(1), days_shown = Set<Int>(), refusals = 0
  tab = open_with(right, "/count")
  for round in 0..30 {
    tab.type("Counted on", ["2027-02-02", "2027-02-15", "2027-03-01"][rng.below(3)])
    tab.click(css("h1"))
    tab.focus("Counted on")
    for _ in 0..=rng.below(3) { tab.press(date_keys[rng.below(date_keys.size)]) }

    tab.click(css("h1"))
    shown = days.entered(time.Date.parse(tab.value("Counted on")))
    amount = if rng.below(3) == 0 { 0 } else { round + 1 }
    try_to_count(tab, if amount == 0 { "" } else { "{amount}" })
    if shown is some(day) and day <= march(1) {
      days_shown.add(day)
      if amount > 0 {
        right.record_count(red, day, amount * 100)
      } else if right.closing_count(red, day)?.entry is some(id) {
        right.erase(id)
      }
    } else {
      refusals += 1
      expect tab.is_visible(needs_a_date)
    }

    expect saved_diary(tab) == right
  }

  expect days_shown.size >= 5 and refusals >= 5
}
