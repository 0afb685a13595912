import ./calendar { Pace }
import ./entries { Count, Period, Shelf }
import ./helpers {
  DaysAgo, Tubs, canvas, cartons_of, delivery_of, draft_of, guessing, march, monthly_studio,
  order_of, outlook_of_red, rate_of_red, red, small_studio, working_studio,
}

fn place_draft(edit diary: Diary) {
  order = as_order(draft_of(diary)) else panic("the order is too large")
  place(edit diary, order, march(1))
}

test "the draft has the fewest cartons that last through the cushion" {
  // Red needs 15 tubs. White needs 30, less 10 left at the truck and 12 on order.
  expect cartons_of(working_studio()) == [3, 1, 0]
}

test "the coordinator's own number is ordered once, in place of the suggestion" {
  var diary = working_studio()
  diary.chosen[red] = 1
  diary.chosen[canvas] = 2
  expect cartons_of(diary) == [1, 1, 2]
  place_draft(edit diary)
  expect cartons_of(diary) == [2, 0, 0]
}

type Step = count(Tubs) | deliver(Tubs, Shelf, Bool) | order(Tubs) | week_of(Pace)

// `spread` puts the steps that many times as far back.
fn diary_after(steps: [(DaysAgo, Step)], spread: Int = 1) -> Diary {
  var diary = small_studio()
  for (days_ago, step) in steps {
    ago = days_ago * spread
    day = march(1 - ago)
    match step {
      :count(tubs) => diary.record_count(red, day, Int(tubs) * 100)
      :deliver(tubs, shelf, is_extra) => diary.write(day, delivery_of(red, tubs, shelf, is_extra))
      :order(tubs) => diary.write(day, order_of(red, tubs))
      :week_of(pace) => diary.write(day, :period(Period { last: march(7 - ago), pace }))
    }
  }

  diary
}

test "in any diary, placing the draft leaves nothing to order" (steps: List<(DaysAgo, Step)>) {
  var diary = diary_after(steps)
  place_draft(edit diary)
  expect cartons_of(diary) == [0, 0, 0]
}

test "in any diary, finding the shelf empty doesn't lower its rate" (steps: List<(DaysAgo, Step)>) {
  var diary = diary_after(steps, spread: each(1, 10))
  before = rate_of_red(diary)
  diary.record_count(red, march(1), 0)
  expect rate_of_red(diary) >= before
}

test "in any diary, with any guess, an empty shelf gives no lower a rate or order than another count" (
  steps: List<(DaysAgo, Step)>,
  guess: supplies.Guess,
  hundredths: u16?,
) {
  var empty = guessing(each(guess, guess % 300 + 1), diary_after(steps, spread: each(1, 10)))
  var other = copy empty
  empty.record_count(red, march(1), 0)
  if hundredths is some(amount) { other.record_count(red, march(1), amount) }
  expect rate_of_red(empty) >= rate_of_red(other)
  expect cartons_of(empty)[0] >= cartons_of(other)[0]
}

// Today's steps come in any order, so that the goods have other counts and deliveries to go past.
test "in any diary, a 0 with goods said to be in it gives no lower a rate than no count" (
  steps: List<(DaysAgo, Step)>,
  todays: List<(Tubs, Bool)>,
  late: Tubs,
) {
  var empty = diary_after(steps, spread: each(1, 10))
  for (tubs, is_count) in todays {
    if is_count {
      empty.record_count(red, march(1), Int(tubs) * 100)
    } else {
      empty.write(march(1), delivery_of(red, tubs))
    }
  }

  var uncounted = copy empty
  empty.write(march(1), :count(Count { supply: red, amount: 0 }))
  empty.write(march(1), delivery_of(red, late, shelf: :already_counted))
  uncounted.write(march(1), delivery_of(red, late, shelf: :already_counted))
  expect rate_of_red(empty) >= rate_of_red(uncounted)
}

// This is why `a_count_of_0_never_lowers_the_rate` leaves out such a day. With the 0, today's 22 is
// queried too, and the tick ends a slow stretch. Without it, the tick says that 22 went on no days.
test "late goods can give a higher rate without their 0, if a tick follows a stretch in doubt" {
  var diary = monthly_studio([(-27, 21), (-26, 20), (-13, 99), (1, 22)])
  diary.write(march(1), delivery_of(red, 1, shelf: :was_empty))
  var uncounted = copy diary
  diary.record_count(red, march(1), 0)
  diary.write(march(1), delivery_of(red, 6, shelf: :already_counted))
  uncounted.write(march(1), delivery_of(red, 6, shelf: :already_counted))
  expect outlook_of_red(diary).estimate?.rate == 8_000_000
    and outlook_of_red(diary).history.queries.size == 2
  expect outlook_of_red(uncounted).estimate?.rate == 23_000_000
}

// The proof about a latest 0 doesn't reach one that's followed by a delivery with both boxes
// ticked.
test "in any diary, a 0 with a tick and goods before it gives no lower a rate than another count" (
  steps: List<(DaysAgo, Step)>,
  hundredths: u16?,
  late: Tubs,
) {
  var empty = guessing(each(none, 300), diary_after(steps, spread: each(1, 10)))
  var other = copy empty
  empty.record_count(red, march(1), 0)
  if hundredths is some(amount) { other.record_count(red, march(1), amount) }
  empty.write(march(1), delivery_of(red, late, shelf: :empty_then_counted))
  other.write(march(1), delivery_of(red, late, shelf: :empty_then_counted))
  expect rate_of_red(empty) >= rate_of_red(other)
}

// It's the same kind of day. Without the 0, the tick goes before the 1, and so ends the doubt.
test "a late tick can give a higher rate without its 0, if it follows a stretch in doubt" {
  var diary = monthly_studio([(-2, 1), (0, 2), (1, 1)])
  diary.write(march(1), delivery_of(red, 6))
  diary.record_count(red, march(1), 0)
  diary.write(march(1), delivery_of(red, 6, shelf: :empty_then_counted))
  expect outlook_of_red(diary).estimate is none
  diary.erase(diary.entries[4].id)
  expect outlook_of_red(diary).estimate?.rate == 6_000_000
}

test "in any diary, a latest count of 0 gives no lower a rate or order than a higher one" (
  steps: List<(DaysAgo, Step)>,
  hundredths: u16,
) {
  var empty = diary_after(steps, spread: each(1, 10))
  var stocked = copy empty
  empty.record_count(red, march(1), 0)
  stocked.record_count(red, march(1), each(1, hundredths))
  expect rate_of_red(empty) >= rate_of_red(stocked)
  expect cartons_of(empty)[0] >= cartons_of(stocked)[0]
}

test "in any diary, ticking the latest delivery's shelf as empty gives no lower a rate or order" (
  steps: List<(DaysAgo, Step)>,
  tubs: Tubs,
) {
  var ticked = guessing(each(none, 300), diary_after(steps, spread: each(1, 10)))
  var unticked = copy ticked
  ticked.write(march(0), delivery_of(red, tubs, shelf: :was_empty))
  unticked.write(march(0), delivery_of(red, tubs))
  expect rate_of_red(ticked) >= rate_of_red(unticked)
  expect cartons_of(ticked)[0] >= cartons_of(unticked)[0]
}

test "in any diary, nor does ticking a delivery whose goods are in the latest count" (
  steps: List<(DaysAgo, Step)>,
  came: Tubs,
  counted: Tubs,
) {
  var ticked = guessing(each(none, 300), diary_after(steps, spread: each(1, 10)))
  ticked.record_count(red, march(1), Int(counted) * 100)
  var unticked = copy ticked
  ticked.write(march(1), delivery_of(red, came, shelf: :empty_then_counted))
  unticked.write(march(1), delivery_of(red, came, shelf: :already_counted))
  expect rate_of_red(ticked) >= rate_of_red(unticked)
  expect cartons_of(ticked)[0] >= cartons_of(unticked)[0]
}

// Nothing is forgotten within these 41 days. The opening count gives the tick a stretch to end, for
// as a shelf's first count it would only begin one.
test "an earlier tick lowers no rate, unless it raises a query" (
  steps: List<(DaysAgo, Step)>,
  ago: DaysAgo,
  tubs: Tubs,
) {
  var ticked = guessing(each(none, 300), diary_after(steps))
  ticked.record_count(red, march(-40), 3000)
  var unticked = copy ticked
  ticked.write(march(1 - ago), delivery_of(red, tubs, shelf: :was_empty))
  unticked.write(march(1 - ago), delivery_of(red, tubs))
  history = outlook_of_red(ticked).history
  expect rate_of_red(ticked) >= rate_of_red(unticked)
    or not history.queries.is_empty()
    // A line of 0, which no form saves, is just a count of 0. See the next test.
    or (tubs == 0 and history.stretches.any(it => it.load == 0 and it.used > 0))
}

// With the 0, the shelf held nothing on the next day, so the 2 tubs go with the 30 and their days.
test "an earlier 0 with no goods after it can lower a least rate, by leaving a day out" {
  var diary = monthly_studio([(-40, 30), (-5, 0)])
  diary.write(march(-6), delivery_of(red, 2, shelf: :was_empty))
  expect outlook_of_red(diary).estimate?.rate == 2_000_000
  diary.record_count(red, march(-6), 0)
  expect outlook_of_red(diary).estimate?.rate == 1_333_334
}

test "in any diary, a wild count is queried and changes no order" (steps: List<(DaysAgo, Step)>) {
  var diary = diary_after(steps)
  diary.record_count(red, march(-50), 3000)
  before = cartons_of(diary)
  diary.record_count(red, march(1), 90_000_000)
  expect outlook_of_red(diary).history.queries.last()?.count.day == march(1)
  expect cartons_of(diary) == before
}

test "an order that's placed while the clock is behind isn't filled by an earlier delivery" {
  var diary = working_studio()
  diary.write(march(3), delivery_of(red, 6))
  expect cartons_of(diary) == [3, 1, 0]
  place_draft(edit diary)
  expect cartons_of(diary) == [0, 0, 0] and diary.entries.last()?.day == march(3)
}
