import test_tabs { BrowserTab, css, in_row }
import ../rules/days
import ../rules/helpers {
  DaysAgo, SomeTubs, Tubs, delivery_of, march, monthly_studio, order_of, outlook_of_red, red,
  small_studio, white, working_studio,
}
import ./pages { count_shelf, drafted, facts_about, figures_of_red, open_with, saved_diary }

with test_tabs

test "a delivery starts from what's on order, and is on the shelf once it's saved" {
  tab = open_with(working_studio())
  tab.click("Log a delivery")
  expect tab.value("White delivered") == "12" and tab.value("Red delivered") == ""
  tab.type("White delivered", "8")
  tab.click("Save")
  expect facts_about(tab, "White") == "about 28 tubs · 2 a day"
  expect tab.is_visible("Next truck Mon 8 Mar, in 7 days")
  tab.click("Log a delivery")
  expect tab.value("White delivered") == "4"
}

test "a gift leaves the order waiting" {
  tab = open_with(working_studio())
  tab.click("Log a delivery")
  tab.click("A gift or a trip to town, which fills no order")
  expect tab.value("White delivered") == ""
  tab.type("White delivered", "2")
  tab.click("Save")
  tab.click("Log a delivery")
  expect tab.value("White delivered") == "12"
}

test "a gift keeps the amount that was typed, and the day's count is told to include it" {
  tab = open_with(monthly_studio([(-13, 20)]), "/count")
  expect tab.texts(css(".last"))[0] == "20 tubs on 15 Feb"
  tab.click("Outlook")
  tab.click("Log a delivery")
  tab.type("Red delivered", "6")
  tab.click("A gift or a trip to town, which fills no order")
  expect tab.value("Red delivered") == "6"
  tab.click("Save")
  tab.click("Count")
  expect tab.texts(css(".last"))[0] == "Include the 6 tubs that came on 1 Mar"
  count_shelf(tab, "Red", "16")
  expect facts_about(tab, "Red") == "16 tubs · 1 a day" and drafted(tab)[0] == "5"
  tab.click("Diary")
  expect tab.texts(css("tbody .badge")) == ["Count", "Extra delivery", "Count"]
}

test "shelves counted before and after unpacking both come out right" {
  tab = open_with(working_studio(), "/count")
  count_shelf(tab, "Red", "3")
  count_shelf(tab, "White", "32")
  tab.click("Outlook")
  tab.click("Log a delivery")
  tab.type("Red delivered", "6")
  expect tab.is_checked("In that day’s count: White")
    and not tab.is_checked("In that day’s count: Red")
  tab.click("Save")
  expect facts_about(tab, "Red") == "about 9 tubs · 1 a day"
  expect facts_about(tab, "White") == "32 tubs · 2 a day"
}

test "a shelf that the truck found empty gives a least rate" {
  var diary = small_studio()
  diary.record_count(red, march(-6), 1000)
  tab = open_with(diary)
  tab.click("Log a delivery")
  tab.type("Red delivered", "6")
  tab.click("Shelf was empty: Red")
  tab.click("Save")
  expect facts_about(tab, "Red") == "up to 6 tubs · 2+ a day"
}

test "a delivery with a mistake, or one that's canceled, isn't saved" {
  tab = open_with(working_studio())
  tab.click("Log a delivery")
  tab.type("White delivered", "a dozen")
  tab.click("Save")
  expect tab.is_visible("White needs a number, such as 12.")
  tab.type("White delivered", "0")
  tab.click("Save")
  expect tab.is_visible("Say how much came of at least one supply.")
  tab.type("White delivered", "5")
  tab.type("Arrived on", "2027-03-02")
  tab.click("Save")
  expect tab.count(css("dialog")) == 1
  tab.press("escape")
  expect facts_about(tab, "White") == "about 20 tubs · 2 a day"
}

test "correcting a delivery keeps its tick, until that's taken off" {
  var diary = small_studio()
  diary.record_count(red, march(-6), 1000)
  diary.write(march(1), delivery_of(red, 6, shelf: :was_empty))
  tab = open_with(diary, "/diary")
  tab.click("Correct Red, 6 tubs (shelf was empty)")
  tab.type("Red delivered", "12")
  tab.click("Save")
  expect facts_about(tab, "Red") == "up to 12 tubs · 2+ a day"

  tab.click("Diary")
  tab.click("Correct Red, 12 tubs (shelf was empty)")
  tab.click("Shelf was empty: Red")
  tab.click("Save")
  expect tab.texts(css(".details")) == ["Red, 12 tubs", "Red, 10 tubs"]
}

test "a gift that's corrected still fills no order" {
  var diary = working_studio()
  diary.write(march(1), delivery_of(white, 2, is_extra: true))
  tab = open_with(diary, "/diary")
  tab.click("Correct White, 2 tubs")
  tab.type("White delivered", "3")
  tab.click("Save")
  tab.click("Log a delivery")
  expect tab.value("White delivered") == "12"
}

test "a tick isn't offered for a supply of which none came, since it wouldn't be saved" {
  tab = open_with(working_studio())
  tab.click("Log a delivery")
  expect tab.is_visible("Shelf was empty: White")
  tab.type("White delivered", "0")
  expect not tab.is_visible("Shelf was empty: White")
}

test "a tick is saved just when it's showing, whatever amount is typed after it" {
  tab = open_with(working_studio())
  tab.click("Log a delivery")
  tab.type("Red delivered", "6")
  tab.click("Shelf was empty: White")
  tab.type("White delivered", each("12", "0.01", "", " ", "0", " 0.00"))
  is_showing = tab.is_visible("Shelf was empty: White")
  tab.click("Save")
  expect saved_diary(tab).movements(white).any(it => it.amount == 0) == is_showing
}

const was_empty = "Shelf was empty: Red"
const in_the_count = "In that day’s count: Red"

// The truck is due today, with the 24 tubs that were ordered when red was down to 5.
fn count_after_unpacking(tubs: [Str]) -> BrowserTab {
  tab = open_with(monthly_studio([(-34, 10), (-27, 5)], due: 1, ordered: [(-27, 24)]), "/count")
  for it in tubs { count_shelf(tab, "Red", it) }
  tab.click("Outlook")
  tab
}

test "a shelf that's counted before its delivery is logged can still have been empty" {
  tab = count_after_unpacking(if each(true, false) { ["24"] } else { ["0", "24"] })
  tab.click(each("A delivery came", "Log a delivery"))
  expect tab.is_checked(in_the_count) and tab.is_checked(was_empty)
  tab.click("Save")
  tab.reload()
  expect figures_of_red(tab) == ["24 tubs · 1 a day", "Mon 5 Apr", "6"]
}

test "a delivery keeps its tick when its date is corrected to a day with a count" {
  tab = count_after_unpacking(["24"])
  tab.click("Log a delivery")
  tab.type("Arrived on", "2027-02-26")
  tab.click(was_empty)
  tab.click("Save")
  tab.click("Diary")
  tab.click("Correct Red, 24 tubs (shelf was empty)")
  tab.type("Arrived on", "2027-03-01")
  tab.click(in_the_count)
  tab.click("Save")
  expect tab.is_visible("Red, 24 tubs (shelf was empty)")
  expect figures_of_red(tab) == ["24 tubs · 1 a day", "Mon 5 Apr", "6"]
}

test "a delivery with both boxes ticked keeps the first when it's moved to a day with no count" {
  tab = count_after_unpacking(["24"])
  tab.click("A delivery came")
  expect tab.is_checked(in_the_count) and tab.is_checked(was_empty)
  tab.click("Save")
  tab.click("Diary")
  tab.click("Correct Red, 24 tubs (shelf was empty)")
  tab.type("Arrived on", "2027-02-26")
  expect not tab.is_visible(in_the_count) and tab.is_checked(was_empty)
  tab.click("Save")
  expect figures_of_red(tab) == ["24 tubs · 0.83 a day", "Fri 9 Apr", "5"]
}

type Counts = List<(DaysAgo, Tubs)> where it.size <= 4

fn answer(tab: BrowserTab, box: Str, is_so: Bool) {
  if tab.is_checked(box) != is_so { tab.click(box) }
}

// The goods came today, and then the shelf was counted.
test "a day's goods and count teach the same, whichever is entered first" (
  earlier: Counts,
  came: SomeTubs,
  counted: Tubs,
  is_empty: Bool,
) {
  set_time_limit(240s)
  var diary = monthly_studio(earlier.map(it => (1 - it.0, u16(it.1))))
  var as_it_happened = copy diary
  as_it_happened.write(
    march(1),
    delivery_of(red, came, shelf: if is_empty { :was_empty } else { :stocked }),
  )
  as_it_happened.record_count(red, march(1), Int(counted) * 100)

  diary.record_count(red, march(1), Int(counted) * 100)
  tab = open_with(diary)
  tab.click("Log a delivery")
  tab.type("Red delivered", "{came}")
  answer(tab, in_the_count, true)
  answer(tab, was_empty, is_empty)
  tab.click("Save")

  (got, right) = (outlook_of_red(saved_diary(tab)), outlook_of_red(as_it_happened))
  expect got.history.stretches == right.history.stretches and got.estimate == right.estimate
  expect got.on_shelf == right.on_shelf and got.history.queries.size == right.history.queries.size
}

test "the shelf is taken to have been empty just when the count is no more than what came" {
  (tubs, is_ticked, facts, cartons) =
    each(("22", true, "22 tubs · 1.4 a day", "10"), ("27", false, "27 tubs · 0.28 a day", "0"))

  tab = count_after_unpacking([tubs])
  tab.click("A delivery came")
  expect tab.is_checked(in_the_count) and tab.is_checked(was_empty) == is_ticked
  tab.click("Save")
  expect facts_about(tab, "Red") == facts and drafted(tab)[0] == cartons
}

test "the tick that's given for the coordinator follows the amount and the other box" {
  tab = count_after_unpacking(["24"])
  tab.click("A delivery came")
  tab.type("Red delivered", "23.99")
  expect not tab.is_checked(was_empty)
  tab.type("Red delivered", "30")
  expect tab.is_checked(was_empty)
  tab.click(in_the_count)
  expect not tab.is_checked(was_empty)
}

test "a tick that's taken off stays off, in the form and in a correction" {
  tab = count_after_unpacking(["24"])
  tab.click("A delivery came")
  tab.click(was_empty)
  tab.type("Red delivered", "24.0")
  tab.click("Save")
  tab.click("Diary")
  tab.click(in_row("Delivery", "Correct Red, 24 tubs"))
  expect tab.is_checked(in_the_count) and not tab.is_checked(was_empty)
  tab.click("Save")
  expect figures_of_red(tab) == ["24 tubs · 0.4 a day", "Tue 25 May", "0"]
}

test "a shelf can be counted, and then be empty by the time that the goods come" {
  tab = count_after_unpacking(["1"])
  tab.click("Log a delivery")
  expect not tab.is_checked(in_the_count) and not tab.is_checked(was_empty)
  tab.click(was_empty)
  tab.click("Save")
  expect saved_diary(tab).movements(red)[2..].map(it => Int(it.amount)) == [100, 0, 2400]
}

// Red's counts on 1 and 15 February.
const february: List<(Int, u16)> = [(-27, 30), (-13, 20)]

test "a late truck's form has what was ordered while it was overdue, once its date is changed" {
  tab = open_with(monthly_studio(february, due: -6, ordered: [(-13, 12), (-4, 18)]))
  tab.click("Yes, log it")
  expect tab.value("Red delivered") == "12"
  tab.type("Arrived on", "2027-03-01")
  expect tab.value("Red delivered") == "30"
  tab.click("Save")
  expect facts_about(tab, "Red") == "about 40 tubs · 1 a day" and drafted(tab)[0] == "4"
  expect tab.is_visible("Nothing is on its way.") and tab.texts(css(".plan b"))[0] == "Mon 29 Mar"
}

test "an amount that's typed or cleared stays as it was left when the date is changed" {
  tab = open_with(monthly_studio(february, due: -6, ordered: [(-13, 12), (-4, 18)]))
  tab.click("Yes, log it")
  typed = each("10", "12", "")
  tab.type("Red delivered", typed)
  tab.type("Arrived on", "2027-03-01")
  expect tab.value("Red delivered") == typed
}

type Placed = List<(DaysAgo, SomeTubs, Bool)> where it.size <= 4
type Edits = List<Edit> where it.size <= 4
type Edit = arrived(DaysAgo) | typed(Tubs?) | gift

// Each order is of red, and may be for the truck after. Today's count of 99 is queried.
test "however a new delivery is begun and edited, what's filled in is for the day that it shows" (
  placed: Placed,
  edits: Edits,
  is_from_notice: Bool,
) {
  set_time_limit(240s)
  var diary = monthly_studio(february, due: -6)
  diary.record_count(red, march(1), 9900)
  for (ago, tubs, is_later) in placed {
    diary.write(march(2 - ago), order_of(red, tubs, if is_later { 1 } else { 0 }))
  }

  tab = open_with(diary)
  tab.click(if is_from_notice { "Yes, log it" } else { "Log a delivery" })
  var day = march(if is_from_notice { -6 } else { 1 }), is_gift = false, own: Text? = none
  for step in edits {
    match step {
      :arrived(ago) => {
        day = march(2 - ago)
        tab.type("Arrived on", "{days.date(day)}")
      }
      :typed(tubs) => {
        text = tubs.map(it => "{it}") else ""
        tab.type("Red delivered", "1")
        tab.type("Red delivered", text)
        own = text
      }
      :gift => {
        is_gift = not is_gift
        tab.click("A gift or a trip to town, which fills no order")
      }
    }

    due = placed.filter(it => march(2 - it.0) <= day and not it.2).sum(it => Int(it.1))
    filled_in = if due == 0 or is_gift { "" } else { "{due}" }
    expect tab.value("Red delivered") == (own else filled_in)
    if tab.is_visible(in_the_count) { expect tab.is_checked(in_the_count) == (day == march(1)) }
  }
}

test "a correction's amounts don't follow its date" {
  var diary = monthly_studio(february, due: -6, ordered: [(-13, 12), (-4, 18)])
  diary.write(march(-6), delivery_of(red, 10))
  tab = open_with(diary, "/diary")
  tab.click("Correct Red, 10 tubs")
  tab.type("Arrived on", "2027-03-01")
  expect tab.value("Red delivered") == "10"
}

test "a blank amount and the ticks are filled in once the date reaches their order and count" {
  var diary = monthly_studio(february, due: -6, ordered: [(1, 30)])
  diary.record_count(red, march(1), 3000)
  tab = open_with(diary)
  tab.click("Yes, log it")
  expect tab.value("Red delivered") == ""
  tab.type("Arrived on", "2027-03-01")
  expect tab.value("Red delivered") == "30"
  expect tab.is_checked(in_the_count) and tab.is_checked(was_empty)
}
