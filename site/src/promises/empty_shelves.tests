// A stretch that ended with an empty shelf is the least that was needed, and never lowers the
// estimate. These tests go by whole diaries. estimate.tests has the sums, for stretches alone.
import test_tabs
import ../rules/entries { Count, Shelf }
import ../rules/helpers {
  DaysAgo, Happening, Tubs, cartons_of, counted_last_year, delivery_of, diary_after, guessing,
  march, monthly_studio, outlook_of_red, rate_of_red, red,
}
import ../rules/supplies { Guess }
import ../views/pages { after_counting, facts_about, open_with }

test "an empty shelf gets as large an order as a nearly empty one" with test_tabs {
  tubs = each("0.5", "0")
  expect after_counting(counted_last_year([8000, 7000, 5000]), tubs)
    == ("{tubs} tubs · 0.7 a day", "5")
}

test "a shelf that the truck found empty gets as large an order as one that it didn't"
    with test_tabs {
  var diary = counted_last_year([8000, 7000, 5000])
  diary.write(march(-6), delivery_of(red, 12, shelf: each(Shelf.stocked, Shelf.was_empty)))
  expect after_counting(diary, "7") == ("7 tubs · 0.75 a day", "5")
}

test "a slow stretch that ran out doesn't shrink the order" with test_tabs {
  expect after_counting(counted_last_year([8000, 3000, 1000]), "0") == ("0 tubs · 0.7 a day", "5")
}

test "a shelf that has only ever run out is ordered for at its least rate" with test_tabs {
  expect after_counting(counted_last_year([5000]), "0") == ("0 tubs · 1+ a day", "7")
}

test "goods that are said to be in a count of 0 were all used" with test_tabs {
  var diary = monthly_studio([(-6, 20), (1, 10)])
  diary.write(march(1), delivery_of(red, 6))
  diary.record_count(red, march(1), 0)
  diary.write(march(1), delivery_of(red, 6, shelf: :already_counted))
  expect facts_about(open_with(diary), "Red") == "0 tubs · 6.4 a day"
  diary.erase(diary.entries[3].id)
  expect facts_about(open_with(diary), "Red") == "about 16 tubs · 3.2 a day"
}

test "in any diary, finding the shelf empty doesn't lower its rate" (
  steps: List<(DaysAgo, Happening)>,
) {
  var diary = diary_after(steps, spread: each(1, 10))
  before = rate_of_red(diary)
  diary.record_count(red, march(1), 0)
  expect rate_of_red(diary) >= before
}

test "in any diary, a latest count of 0 gives no lower a rate or order than a higher one" (
  steps: List<(DaysAgo, Happening)>,
  hundredths: u16,
) {
  var empty = diary_after(steps, spread: each(1, 10))
  var stocked = copy empty
  empty.record_count(red, march(1), 0)
  stocked.record_count(red, march(1), each(1, hundredths))
  expect rate_of_red(empty) >= rate_of_red(stocked)
  expect cartons_of(empty)[0] >= cartons_of(stocked)[0]
}

test "in any diary, with any guess, an empty shelf gives no lower a rate or order than another count" (
  steps: List<(DaysAgo, Happening)>,
  guess: Guess,
  hundredths: u16?,
) {
  var empty = guessing(each(guess, guess % 300 + 1), diary_after(steps, spread: each(1, 10)))
  var other = copy empty
  empty.record_count(red, march(1), 0)
  if hundredths is some(amount) { other.record_count(red, march(1), amount) }
  expect rate_of_red(empty) >= rate_of_red(other)
  expect cartons_of(empty)[0] >= cartons_of(other)[0]
}

// Today's steps come in any order, so that the goods have other counts and deliveries to go past.
test "in any diary, a 0 with goods said to be in it gives no lower a rate than no count" (
  steps: List<(DaysAgo, Happening)>,
  todays: List<(Tubs, Bool)>,
  late: Tubs,
) {
  var empty = diary_after(steps, spread: each(1, 10))
  for (tubs, is_count) in todays {
    if is_count {
      empty.record_count(red, march(1), Int(tubs) * 100)
    } else {
      empty.write(march(1), delivery_of(red, tubs))
    }
  }

  var uncounted = copy empty
  empty.write(march(1), :count(Count { supply: red, amount: 0 }))
  empty.write(march(1), delivery_of(red, late, shelf: :already_counted))
  uncounted.write(march(1), delivery_of(red, late, shelf: :already_counted))
  expect rate_of_red(empty) >= rate_of_red(uncounted)
}

// This is why `a_count_of_0_never_lowers_the_rate` leaves out such a day. With the 0, today's 22 is
// queried too, and the tick ends a slow stretch. Without it, the tick says that 22 went on no days.
test "late goods can give a higher rate without their 0, if a tick follows a stretch in doubt" {
  var diary = monthly_studio([(-27, 21), (-26, 20), (-13, 99), (1, 22)])
  diary.write(march(1), delivery_of(red, 1, shelf: :was_empty))
  var uncounted = copy diary
  diary.record_count(red, march(1), 0)
  diary.write(march(1), delivery_of(red, 6, shelf: :already_counted))
  uncounted.write(march(1), delivery_of(red, 6, shelf: :already_counted))
  expect outlook_of_red(diary).estimate?.rate == 8_000_000
    and outlook_of_red(diary).history.queries.size == 2
  expect outlook_of_red(uncounted).estimate?.rate == 23_000_000
}

// The proof about a latest 0 doesn't reach one that's followed by a delivery with both boxes
// ticked.
test "in any diary, a 0 with a tick and goods before it gives no lower a rate than another count" (
  steps: List<(DaysAgo, Happening)>,
  hundredths: u16?,
  late: Tubs,
) {
  var empty = guessing(each(none, 300), diary_after(steps, spread: each(1, 10)))
  var other = copy empty
  empty.record_count(red, march(1), 0)
  if hundredths is some(amount) { other.record_count(red, march(1), amount) }
  empty.write(march(1), delivery_of(red, late, shelf: :empty_then_counted))
  other.write(march(1), delivery_of(red, late, shelf: :empty_then_counted))
  expect rate_of_red(empty) >= rate_of_red(other)
}

// It's the same kind of day. Without the 0, the tick goes before the 1, and so ends the doubt.
test "a late tick can give a higher rate without its 0, if it follows a stretch in doubt" {
  var diary = monthly_studio([(-2, 1), (0, 2), (1, 1)])
  diary.write(march(1), delivery_of(red, 6))
  diary.record_count(red, march(1), 0)
  diary.write(march(1), delivery_of(red, 6, shelf: :empty_then_counted))
  expect outlook_of_red(diary).estimate is none
  diary.erase(diary.entries[4].id)
  expect outlook_of_red(diary).estimate?.rate == 6_000_000
}

test "in any diary, ticking the latest delivery's shelf as empty gives no lower a rate or order" (
  steps: List<(DaysAgo, Happening)>,
  tubs: Tubs,
) {
  var ticked = guessing(each(none, 300), diary_after(steps, spread: each(1, 10)))
  var unticked = copy ticked
  ticked.write(march(0), delivery_of(red, tubs, shelf: :was_empty))
  unticked.write(march(0), delivery_of(red, tubs))
  expect rate_of_red(ticked) >= rate_of_red(unticked)
  expect cartons_of(ticked)[0] >= cartons_of(unticked)[0]
}

test "in any diary, nor does ticking a delivery whose goods are in the latest count" (
  steps: List<(DaysAgo, Happening)>,
  came: Tubs,
  counted: Tubs,
) {
  var ticked = guessing(each(none, 300), diary_after(steps, spread: each(1, 10)))
  ticked.record_count(red, march(1), Int(counted) * 100)
  var unticked = copy ticked
  ticked.write(march(1), delivery_of(red, came, shelf: :empty_then_counted))
  unticked.write(march(1), delivery_of(red, came, shelf: :already_counted))
  expect rate_of_red(ticked) >= rate_of_red(unticked)
  expect cartons_of(ticked)[0] >= cartons_of(unticked)[0]
}

// Nothing is forgotten within these 41 days. The opening count gives the tick a stretch to end, for
// as a shelf's first count it would only begin one.
test "an earlier tick lowers no rate, unless it raises a query" (
  steps: List<(DaysAgo, Happening)>,
  ago: DaysAgo,
  tubs: Tubs,
) {
  var ticked = guessing(each(none, 300), diary_after(steps))
  ticked.record_count(red, march(-40), 3000)
  var unticked = copy ticked
  ticked.write(march(1 - ago), delivery_of(red, tubs, shelf: :was_empty))
  unticked.write(march(1 - ago), delivery_of(red, tubs))
  history = outlook_of_red(ticked).history
  expect rate_of_red(ticked) >= rate_of_red(unticked)
    or not history.queries.is_empty()
    // A line of 0, which no form saves, is just a count of 0. See the next test.
    or (tubs == 0 and history.stretches.any(it => it.load == 0 and it.used > 0))
}

// With the 0, the shelf held nothing on the next day, so the 2 tubs go with the 30 and their days.
test "an earlier 0 with no goods after it can lower a least rate, by leaving a day out" {
  var diary = monthly_studio([(-40, 30), (-5, 0)])
  diary.write(march(-6), delivery_of(red, 2, shelf: :was_empty))
  expect outlook_of_red(diary).estimate?.rate == 2_000_000
  diary.record_count(red, march(-6), 0)
  expect outlook_of_red(diary).estimate?.rate == 1_333_334
}
