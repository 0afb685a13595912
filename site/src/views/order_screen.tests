import test_tabs { css, open_tab }
import ../rules/helpers { march, red, small_studio, studio_with_notice, working_studio }
import ./pages { drafted, facts_about, heading_and_date, open_with, sum_of_red }

with test_tabs

test "the draft shows its dates, its sums and its cartons" {
  tab = open_with(working_studio(), "/order")
  expect tab.texts(css(".plan b")) == ["Mon 8 Mar", "Mon 22 Mar", "Mon 29 Mar"]
  expect tab.texts(css(".figure")).chunks(5).map(row => row.join(" "))
    == ["10 5 0 0 15", "20 10 10 12 8", "5 2.5 27.5 0 0"]
  expect drafted(tab) == ["3", "1", "0"]
  expect tab.texts(css(".total")) == ["4 cartons to order"]
}

test "a cushion for two missed trucks orders more" {
  tab = open_with(working_studio(), "/order")
  tab.type("Cushion", "Cushion for two missed trucks")
  expect tab.texts(css(".plan b"))[2] == "Mon 5 Apr" and drafted(tab) == ["4", "2", "0"]
}

test "what's marked as ordered isn't offered again, in any tab, unless that's undone" {
  tab = open_with(working_studio(), "/order")
  other = open_tab("/order")
  tab.click("More Canvas")
  tab.click("Mark as ordered")
  expect drafted(tab) == ["0", "0", "0"] and other.is_visible("Nothing more to order")
  tab.click("Undo")
  expect drafted(other) == ["3", "1", "1"]
}

test "a draft that's too large to record is refused, and nothing goes on order" {
  var diary = small_studio()
  diary.record_count(red, march(-2), 99_999_999)
  diary.record_count(red, march(1), 1)
  tab = open_with(diary, "/order")
  tab.click("Mark as ordered")
  expect tab.is_visible("That’s too much to order. Check the counts.")
  expect tab.is_visible("Nothing is on its way.")
}

test "goods are drafted once, from the order to the truck and after it" {
  tab = open_with(working_studio(), "/order")
  tab.click("Mark as ordered")
  expect tab.texts(css(".awaited")) == ["White, 12 tubs", "Red, 18 tubs · White, 12 tubs"]

  // They've come a week early, so the 3 tubs and the 18 have to last the 20 days.
  tab.click("Outlook")
  tab.click("Log a delivery")
  tab.click("Save")
  expect facts_about(tab, "Red") == "about 21 tubs · 1 a day" and drafted(tab) == ["0", "0", "0"]
  expect tab.is_visible("Nothing is on its way.")
}

test "an order on its cut-off day still makes the next truck" {
  tab = open_with(studio_with_notice(7), "/order")
  expect tab.is_visible("The order for the next truck") and sum_of_red(tab) == "20 20 5 0 35: 6"
  expect tab.has_text(css(".message"), "Order for the truck on 8 Mar 2027")
}

test "a day later, the draft is for the truck after, and the screen and the message say so" {
  tab = open_with(studio_with_notice(8), "/order")
  expect tab.is_visible("The order for the truck on 5 Apr") and sum_of_red(tab) == "20 20 0 0 40: 7"
  expect tab.texts(css(".plan b")) == ["Mon 5 Apr", "Mon 3 May", "Mon 31 May"]
  tab.click("Copy")
  expect tab.copied() == "Order for the truck on 5 Apr 2027\n\nRed: 7 cartons of 6 tubs"
  expect heading_and_date(tab) == ["Runs out before the truck after", "Tue 16 Mar"]
}

test "a draft for the second truck allows for what the first brings, and goes on the second" {
  tab = open_with(studio_with_notice(10, [(24, 0)]))
  expect heading_and_date(tab) == ["Runs out if a truck is missed", "Mon 19 Apr"]
  expect drafted(tab)[0] == "6" and sum_of_red(tab) == "20 20 9 0 31: 6"
  expect tab.texts(css(".aside")) == ["counting 24 ordered"]
  tab.click("Mark as ordered")
  expect tab.is_visible("Nothing more to order") and sum_of_red(tab) == "20 20 9 36 0: 0"
  expect heading_and_date(tab) == ["Enough for now", "Tue 8 Jun"]
}

test "the sum counts only as much of a later truck's goods as comes in time" {
  tab = open_with(studio_with_notice(0, [(24, 1)]), "/order")
  expect sum_of_red(tab) == "20 20 5 20 15: 3" and tab.texts(css(".aside")) == ["and 4 too late"]
}

test "with a long notice, the draft is for the third truck" {
  tab = open_with(studio_with_notice(40, [(12, 0), (30, 1)]), "/order")
  expect tab.texts(css(".plan b")) == ["Mon 3 May", "Mon 31 May", "Mon 28 Jun"]
  expect sum_of_red(tab) == "20 20 10 0 30: 5"
}
