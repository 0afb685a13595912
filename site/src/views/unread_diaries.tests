import test_tabs { BrowserTab, css, open_tab }
import ./pages { count_shelf, facts_about }

with test_tabs

fn open_broken(text: Str = "broken") -> BrowserTab {
  tab = open_tab("/")
  tab.store(:unsent, "paint-shelf", text)
  tab.reload()
  tab
}

fn start_and_count(tab: BrowserTab) {
  tab.click("Start my own diary")
  tab.click("Start")
  tab.click("Count")
  count_shelf(tab, "Violet", "4")
}

fn reports(tab: BrowserTab) -> Int {
  tab.count(css(".alert"), showing: "Your saved diary couldn’t be read")
}

fn discard(tab: BrowserTab) {
  tab.click("Discard the unread diary")
  tab.click("Discard")
}

test "an unread diary is reported through changes and reloads, until it's discarded" {
  tab = open_broken()
  start_and_count(tab)
  expect reports(tab) == 1
  tab.reload()
  expect reports(tab) == 1 and not tab.has_text(css(".alert"), "this is the example")
  tab.click("Download the unread diary")
  expect tab.downloads()[0].text() == "broken"

  tab.click("Discard the unread diary")
  tab.click("Cancel")
  tab.reload()
  discard(tab)
  expect reports(tab) == 0
  tab.reload()
  expect reports(tab) == 0 and facts_about(tab, "Violet") == "4 tubs"
}

test "its exact text can be downloaded, and discarded, before anything else is saved" {
  text = each("", " \{\"name\": \"Ngurra ✓\"\r\n\n")
  tab = open_broken(text)
  expect tab.has_text(css(".alert"), "this is the example")
  tab.click("Download the unread diary")
  expect tab.downloads()[0].body == text.bytes
  discard(tab)
  expect reports(tab) == 0
  start_and_count(tab)
  tab.reload()
  expect reports(tab) == 0
}

test "a second unread diary doesn't take the place of the first" {
  tab = open_broken()
  start_and_count(tab)
  tab.store(:unsent, "paint-shelf", "damaged")
  expect reports(tab) == 2
  tab.reload()
  start_and_count(tab)
  tab.reload()
  tab.click(css(".alert:first-child button", text: "Download the unread diary"))
  tab.click(css(".alert:first-child button", text: "Discard the unread diary"))
  tab.click("Discard")
  tab.click("Download the unread diary")
  expect tab.downloads().map(it => it.text()) == ["broken", "damaged"]
}

test "discarding text that came while a diary was showing keeps that diary" {
  tab = open_tab("/")
  start_and_count(tab)
  tab.store(:unsent, "paint-shelf", "broken")
  discard(tab)
  tab.reload()
  expect reports(tab) == 0 and facts_about(tab, "Violet") == "4 tubs"
}

test "a diary that's found unreadable only as a change is saved is reported" {
  tab = open_tab("/count")
  tab.store(:unsent, "paint-shelf", "broken", is_heard: false)
  count_shelf(tab, "Violet", "4")
  expect reports(tab) == 1
}

test "discarding it leaves a diary that another tab has begun meanwhile, and tells that tab" {
  tab = open_broken()
  tab.click("Discard the unread diary")
  other = open_tab("/")
  start_and_count(other)
  expect reports(other) == 1
  tab.click("Discard")
  expect reports(other) == 0
  other.reload()
  expect reports(other) == 0 and facts_about(other, "Violet") == "4 tubs"
}

test "it isn't lost when there's no room to set it aside" {
  tab = open_broken()
  tab.set_storage_full(true)
  start_and_count(tab)
  tab.reload()
  tab.click("Download the unread diary")
  expect tab.downloads()[0].text() == "broken"
}
