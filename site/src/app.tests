import clock { FakeClock }
import test_tabs { css, open_tab }
import time
import ./rules/choices
import ./rules/days
import ./rules/diary { Diary }
import ./rules/entries { Arrival, Count, Delivery, Order, OrderLine, Period }
import ./rules/helpers { canvas, march, order_of, red, small_studio, working_studio }
import ./rules/supplies { Supply, Unit }
import ./views/pages { count_shelf, drafted, facts_about, open_with }

with test_tabs

const screens = ["/", "/count", "/order", "/diary", "/studio", "/supplies/2"]

const widths = [360, 768, 769, 820, 900, 1024, 1280, 1920]

fn days_on(count: Int) -> FakeClock {
  var fake = FakeClock()
  fake.ms += (24h * count).ms()
  fake
}

test "README.md's first order has the same figures on each day of the week"
    with Clock = days_on(each(0..7)) {
  set_time_limit(120s)
  today = time.date(Clock.now()).day_number()
  tab = open_tab("/")
  tab.click("Start my own diary")
  tab.type("Next truck", "{days.date(today + 7)}")
  tab.type("The truck after", "{days.date(today + 35)}")
  tab.click("Keep the list of colors and canvas widths")
  tab.click("Start")
  tab.click("Add a supply")
  tab.type("Name", "Teal")
  tab.click("Save")

  tab.click("Count")
  for (day, tubs) in [(today - 14, "20"), (today, "10")] {
    tab.type("Counted on", "{days.date(day)}")
    count_shelf(tab, "Teal", tubs)
  }

  expect facts_about(tab, "Teal") == "10 tubs · 1 a day"
  expect tab.texts(css(".runway h3")) == ["Runs out before the truck after"]

  tab.click("Order")
  expect tab.texts(css(".figure")) == ["20", "20", "5", "0", "35"]
  tab.click("Copy")
  expect (tab.copied() else "").ends_with("Teal: 6 cartons of 6 tubs")
  tab.click("Mark as ordered")
  expect tab.is_visible("Nothing more to order") and tab.texts(css(".awaited")) == ["Teal, 36 tubs"]
  tab.click("Outlook")
  expect tab.texts(css(".runway h3")) == ["Enough for now"]
}

test "every screen fits a phone" {
  set_time_limit(120s)
  tab = open_tab("/")
  tab.resize(360, 740)
  for address in screens {
    tab.visit(address)
    expect not tab.overflows_horizontally(css("html"))
  }
}

// The draft has the largest carton of each unit, lines with no estimate, and a line to reset, which
// has goods on an earlier truck and a later one.
fn longest_labels() -> Diary {
  var diary = small_studio()
  for unit in Unit.all {
    diary.put_supply(Supply {
      ..diary.supplies[0],
      id: 0,
      name: unit.plural,
      unit,
      per_carton: 999,
    })
  }

  diary.record_count(red, march(-6), 99_999)
  diary.record_count(red, march(1), 1)
  diary.trucks.notice = 10
  for truck in [0, 3] { diary.write(march(1), order_of(red, 9999, truck)) }

  choices.choose(edit diary, red, 999, march(1))
  diary
}

// Each supply has the largest guess. Red has a long name and a stretch with no open days, and
// canvas hasn't been counted.
fn largest_guesses() -> Diary {
  var diary = small_studio()
  for supply in copy diary.supplies {
    name = if supply.id == red {
      "Quinacridone magenta, extra heavy body"
    } else {
      copy supply.name
    }

    diary.put_supply(Supply { ..supply, name, per_carton: 999, guess: 99_900 })
    if supply.id != canvas { diary.record_count(supply.id, march(1), 500_001) }
  }

  diary.write(march(1), :count(Count { supply: red, amount: 500_000 }))
  diary
}

test "no table cuts off a cell or a heading, or scrolls sideways, at any width" {
  set_time_limit(120s)
  tab = match each("example", "labels", "guesses") {
    "example" => open_tab("/")
    "labels" => open_with(longest_labels())
    else => open_with(largest_guesses())
  }

  for address in ["/order", "/diary", "/supplies/1"] {
    tab.visit(address)
    for width in widths {
      tab.resize(width, 800)
      expect not tab.overflows_horizontally(css("tbody tr, tbody td, tbody td > *"))
      expect not tab.overflows_horizontally(css(".data-table, thead th, thead th > :not(.sr-only)"))
    }
  }
}

test "the draft breaks none of the example's one-word names, at any width" {
  set_time_limit(120s)
  tab = open_tab("/order")
  for width in widths {
    tab.resize(width, 800)
    one_line = tab.bounding_box(css("td .name", text: "Violet")).height
    for name in tab.texts(css("td .name")).filter(it => not it.has(' ')) {
      expect tab.bounding_box(css("td .name", text: name)).height == one_line
    }
  }
}

test "on a phone, each supply takes two rows, however long its name" {
  set_time_limit(120s)
  var diary = longest_labels()
  diary.put_supply(Supply { ..diary.supplies[0], name: "Quinacridone magenta, extra heavy body" })
  tab = open_with(diary, "/order")
  tab.resize(each(360, 768), 740)
  (names, shortfalls) = (tab.bounding_boxes(css("td .name")), tab.bounding_boxes(css(".short")))
  expect names.size == 8 and shortfalls.size == 8 and tab.texts(css(".figure")).size == 8
  for i, cartons in tab.bounding_boxes(css(".cartons")) {
    expect names[i].height < 30.0 and (names[i].y - shortfalls[i].y).abs() < 10.0
    expect not names[i].overlaps(shortfalls[i])
    expect cartons.height < 45.0 and cartons.y - names[i].y < 40.0
  }
}

test "on a phone, a guessed line takes two rows, and shows the whole word with its sum shut" {
  set_time_limit(120s)
  tab = open_with(largest_guesses(), "/order")
  tab.resize(each(360, 768), 740)
  expect tab.texts(css(".guess")) == ["guess", "guess", "guess"]
  expect tab.texts(css(".figure")).size == 3
  expect not tab.overflows_horizontally(css("html, tbody td, td .title, .guess"))
  (names, marks) = (tab.bounding_boxes(css("td .name")), tab.bounding_boxes(css(".guess")))
  shortfalls = tab.bounding_boxes(css(".short"))
  for i, cartons in tab.bounding_boxes(css(".cartons")) {
    expect names[i].height < 30.0 and (names[i].y - marks[i].y).abs() < 10.0
    expect not marks[i].overlaps(names[i]) and not marks[i].overlaps(shortfalls[i])
    expect cartons.height < 45.0 and cartons.y - names[i].y < 40.0
  }
}

test "on a phone, a line's sum is shown on request, and on a wide screen it's always there" {
  tab = open_with(working_studio(), "/order")
  tab.resize(360, 740)
  expect tab.texts(css(".figure")) == ["15", "8", "0"]
  tab.click("Sum for White")
  expect tab.texts(css(".figure")) == ["15", "20", "10", "10", "12", "8", "0"]
  expect not tab.overflows_horizontally(css("html, .data-table, tbody td"))
  tab.click("Sum for White")
  expect tab.texts(css(".figure")).size == 3
  tab.resize(769, 740)
  expect tab.texts(css(".figure")).size == 15 and not tab.is_visible("Sum for White")
}

test "clicking and typing at random breaks no screen" {
  set_time_limit(240s)
  open_tab(screens[each(0..6)]).run_random_steps(40)
}

test "an unknown address leads back to the outlook" {
  tab = open_tab("/nowhere")
  tab.click("Go to the outlook")
  expect tab.is_visible("What runs out first")
}

// Thirty supplies each go at 5 a week. The workshops stop a year before the end.
fn five_years() -> Diary {
  var diary = small_studio()
  for n in 4..=30 {
    diary.put_supply(Supply { ..diary.supplies[0], id: 0, name: "Color {n}" })
  }

  ids = diary.supplies.map(it => it.id)
  for week in 0..260 {
    day = march(1 - 7 * (260 - week))
    if week % 4 == 0 {
      diary.write(day, :order(Order {
        lines: ids.map(supply => OrderLine { supply, amount: 2000 }),
      }))

      diary.write(day, :delivery(Delivery {
        lines: ids.map(supply => Arrival { supply, amount: 2000 }),
      }))
    }

    if week % 6 == 0 and week < 208 {
      diary.write(day, :period(Period { last: day, pace: :double }))
    }

    if week % 2 == 0 {
      for supply in ids {
        diary.write(day, :count(Count { supply, amount: 3000 - week % 4 * 500 }))
      }
    }
  }

  diary
}

test "five years of counts can be saved, added to and read" {
  set_time_limit(120s)
  tab = open_with(five_years(), "/count")
  count_shelf(tab, "Red", "10")
  tab.reload()
  expect facts_about(tab, "Red") == "10 tubs · 1 a day"
}

test "after one visit, every screen opens without a network" {
  first = open_with(working_studio())
  first.set_network(:offline)
  first.close()
  (address, heading) = each(
    ("/", "What runs out first"),
    ("/count", "Count the shelves"),
    ("/order", "The order for the next truck"),
    ("/diary", "The diary"),
    ("/studio", "The studio"),
    ("/supplies/2", "White"),
  )

  expect open_tab(address).is_visible(heading)
}

test "a count and an order that are made without a network are kept" {
  tab = open_with(working_studio())
  tab.set_network(:offline)
  tab.visit("/count")
  count_shelf(tab, "Red", "2")
  tab.reload()
  expect facts_about(tab, "Red") == "2 tubs · 1.1 a day" and drafted(tab) == ["3", "1", "0"]
  tab.click("Mark as ordered")
  tab.reload()
  expect drafted(tab) == ["0", "0", "0"]
}
