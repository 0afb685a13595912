import test_tabs { BrowserTab, css, in_row }
import ../rules/helpers { delivery_of, march, red, studio_with_notice, white, working_studio }
import ./pages { drafted, open_with }

with test_tabs

test "a short delivery leaves the rest on order, until it's given up on" {
  var diary = working_studio()
  diary.write(march(1), delivery_of(white, 2))
  tab = open_with(diary, "/order")
  expect tab.texts(css(".awaited")) == ["White, 10 tubs"] and drafted(tab) == ["3", "1", "0"]
  expect tab.is_visible("A delivery came without these")
  tab.click("It isn’t coming")
  expect tab.is_visible("Nothing is on its way.") and drafted(tab) == ["3", "2", "0"]
}

test "an order that was phoned in comes off the draft, and can be corrected" {
  tab = open_with(working_studio(), "/order")
  tab.click("More Red")
  tab.click("Log another order")
  tab.click("Save")
  expect tab.is_visible("Say how much was ordered of at least one supply.")
  tab.type("Red ordered", "12")
  tab.click("Save")
  expect tab.texts(css(".awaited")) == ["White, 12 tubs", "Red, 12 tubs"]
  expect drafted(tab) == ["1", "1", "0"] and not tab.is_visible("A delivery came without these")

  tab.click(in_row("Red, 12 tubs", "Change"))
  tab.type("Red ordered", "6")
  tab.click("Save")
  expect drafted(tab) == ["2", "1", "0"]
}

test "an order that's phoned in while the clock is behind isn't filled by an earlier delivery" {
  var diary = working_studio()
  diary.write(march(3), delivery_of(red, 6))
  tab = open_with(diary, "/order")
  tab.click("Log another order")
  tab.type("Red ordered", "18")
  tab.click("Save")
  expect drafted(tab) == ["0", "1", "0"]
}

test "adding red to an order keeps the cartons that were chosen for white" {
  tab = open_with(working_studio(), "/order")
  tab.click("More White")
  tab.click("Change")
  tab.type("Red ordered", "6")
  tab.click("Save")
  expect drafted(tab) == ["2", "2", "0"]
}

// Each open order's date, truck and goods.
fn on_order(tab: BrowserTab) -> List<Text> {
  tab.texts(css(".ordered, .awaited")).chunks(2).map(it => it.join(": "))
}

fn move_to(tab: BrowserTab, goods: Str, truck: Str) {
  tab.click(in_row(goods, "Change"))
  tab.type("Coming on", "The truck on {truck}")
  tab.click("Save")
}

fn trucks_offered(tab: BrowserTab) -> List<Text> {
  tab.texts(css("dialog option")).map(it => it.replace("The truck on ", ""))
}

// Returns the red that a delivery's form starts with, and goes back to the order.
fn expected_red(tab: BrowserTab) -> Text {
  tab.click("Outlook")
  tab.click("Log a delivery")
  typed = tab.value("Red delivered")
  tab.click("Cancel")
  tab.click(css("nav a", text: "Order"))
  typed
}

test "the delivery form starts with only what's on the next truck" {
  tab = open_with(studio_with_notice(10, [(24, 0)]), "/order")
  tab.click("Mark as ordered")
  expect on_order(tab) == [
    "Ordered 22 Feb, for the truck on 8 Mar: Red, 24 tubs",
    "Ordered 1 Mar, for the truck on 5 Apr: Red, 36 tubs",
  ]
  expect expected_red(tab) == "24"
}

test "an order can be moved to a later truck, and no move changes what's owed" {
  tab = open_with(studio_with_notice(0, [(24, 0)]), "/order")
  expect drafted(tab)[0] == "2"
  move_to(tab, "Red, 24 tubs", "5 Apr")
  expect drafted(tab)[0] == "3"
  tab.click("Mark as ordered")
  expect tab.is_visible("Nothing more to order")

  tab.click("Outlook")
  expect tab.texts(css(".when"))[0] == "Thu 13 May"
  tab.click("Log a delivery")
  tab.type("Red delivered", "12")
  tab.click("This was the truck due on 8 Mar")
  tab.click("Save")
  expect drafted(tab)[0] == "2" and tab.count(css(".list .badge")) == 1
  expect tab.has_text(css("li:has(.badge)"), "Red, 6 tubs")
  expect tab.texts(css(".town b")) == ["3 tubs"]
  older = "Ordered 22 Feb, for the truck on 5 Apr: Red, 24 tubs"
  expect on_order(tab) == [older, "Ordered 1 Mar, for the truck on 5 Apr: Red, 6 tubs"]

  move_to(tab, "Red, 6 tubs", "3 May")
  expect on_order(tab) == [older, "Ordered 1 Mar, for the truck on 3 May: Red, 6 tubs"]
  expect expected_red(tab) == "24"
  tab.click("Undo")
  expect on_order(tab) == [older, "Ordered 1 Mar, for the truck on 5 Apr: Red, 6 tubs"]
}

test "a new order starts on the first truck that its date makes, until another is picked" {
  set_time_limit(120s)
  tab = open_with(studio_with_notice(40, [(12, 0), (30, 1)]), "/order")
  tab.click("Log another order")
  expect trucks_offered(tab) == ["8 Mar", "5 Apr", "3 May", "31 May"]
  (typed, pick, truck) = each(
    ("2027-03-01", "", "3 May"),
    ("2027-02-25", "", "3 May"),
    ("2027-02-24", "", "5 Apr"),
    ("2027-01-27", "", "8 Mar"),
    ("2027-01-27", "31 May", "31 May"),
    ("2027-03-01", "8 Mar", "8 Mar"),
  )

  if pick != "" { tab.type("Coming on", "The truck on {pick}") }
  tab.type("Ordered on", typed)
  tab.type("Red ordered", "7")
  tab.click("Save")
  expect on_order(tab).any(it => it.ends_with("for the truck on {truck}: Red, 7 tubs"))
}

test "an order that's changed can keep its own truck, however far off that is" {
  tab = open_with(studio_with_notice(0, [(12, 3)]), "/order")
  tab.click("Change")
  expect trucks_offered(tab) == ["8 Mar", "5 Apr", "31 May"]
  tab.type("Ordered on", "2027-02-01")
  tab.type("Red ordered", "6")
  tab.click("Save")
  expect on_order(tab) == ["Ordered 1 Feb, for the truck on 31 May: Red, 6 tubs"]
}

test "an order on the second truck stays on the second when the dates change" {
  tab = open_with(studio_with_notice(10, due: -6), "/order")
  expect tab.is_visible("The order for the truck on 29 Mar") and drafted(tab)[0] == "7"
  tab.click("Mark as ordered")
  tab.click("Change truck dates")
  tab.type("Next truck", "2027-03-15")
  tab.type("The truck after", "2027-04-12")
  tab.click("Save")
  expect on_order(tab) == ["Ordered 1 Mar, for the truck on 12 Apr: Red, 42 tubs"]
  expect drafted(tab)[0] == "4" and tab.texts(css(".plan b"))[0] == "Mon 15 Mar"
}
