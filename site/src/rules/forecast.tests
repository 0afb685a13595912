// Compares the outlook, the draft and the list for town with plain models, on whole diaries.
import ./calendar { Pace }
import ./diary { Diary }
import ./entries { Period }
import ./helpers {
  Soon, Tubs, cartons_of, draft_of, guessing, march, mark_draft, monthly_studio, order_of,
  outlook_of_red, outlooks_of, red, runways_of,
}
import ./need
import ./outlook { Runway }
import ./town
import ./trucks { Cushion, Notice, Trucks }

type OnShelf = Int where 0 <= it <= 4000
type Used = Int where 0 <= it <= 2000
type Days = Int where 1 <= it <= 30
type Orders = List<(Tubs, Soon)> where it.size <= 5

// `used` is the hundredths that went in the ten open days before today. A truck that's `due` in
// under 10 days' time is overdue by the rest. If that use `is_guessed`, there's only today's count.
data Studio {
  on_shelf: OnShelf,
  used: Used,
  due: Days,
  second_gap: Days,
  usual_gap: Days,
  cushion: Cushion,
  notice: Notice,
  week_of: (Days, Pace),
  orders: Orders,
  is_guessed: Bool,
}

fn Studio.diary(self) -> Diary {
  var diary = monthly_studio()
  diary.trucks = Trucks {
    next: march(@due - 9),
    after_next: march(@due - 9 + @second_gap),
    usual_gap: @usual_gap,
    cushion: @cushion,
    notice: @notice,
  }

  if @is_guessed and @used >= 10 {
    diary = guessing(@used / 10, diary)
  } else {
    diary.record_count(red, march(-13), @on_shelf + @used)
  }

  diary.record_count(red, march(1), @on_shelf)
  (start, pace) = @week_of
  diary.write(march(start + 1), :period(Period { last: march(start + 7), pace }))
  for (tubs, truck) in @orders { diary.write(march(-6), order_of(red, tubs, truck)) }

  diary
}

// Days are of March here, so today is 1.
fn Studio.truck(self, turn: Int) -> Int {
  max(1, @due - 9) + if turn == 0 { 0 } else { @second_gap + (turn - 1) * @usual_gap }
}

fn Studio.draft_turn(self) -> Int {
  var turn = 0
  while @truck(turn) - @notice < 1 { turn += 1 }

  turn
}

fn Studio.cushion_ends(self) -> Int {
  @truck(@draft_turn() + 1) + @usual_gap * @cushion.missed_trucks
}

fn Studio.outlook_ends(self) -> Int { @truck(1) + @usual_gap * @cushion.missed_trucks }

// Plays out each day, with some hundredths from town and some cartons on the draft's truck.
fn Studio.days_short(self, calendar: calendar.Calendar, from_town: Int, cartons: Int) -> List<Int> {
  var stock = @on_shelf + from_town, short = List<Int>()
  draft_day = @truck(@draft_turn())
  for day in 1..=@cushion_ends() {
    wanted = if day == 1 { 0 } else { @used * calendar.load_on(march(day)) / 1000 }
    if wanted > stock { short.push(day) }
    stock = max(0, stock - wanted)
    for (tubs, truck) in @orders {
      if @truck(truck) == day { stock += Int(tubs) * 100 }
    }

    if day == draft_day { stock += cartons * 600 }
  }

  short
}

// Each day takes a whole number of hundredths here, so the model needs no rule for rounding.
test "the date, the cartons and the trip to town are what playing out each day gives" (
  drawn: Studio,
) {
  it = Studio { ..drawn, used: drawn.used / 20 * 20 }
  var diary = it.diary()
  (studio, draft_day) = (diary.calendar(), it.truck(it.draft_turn()))
  short = it.days_short(studio, 0, 0)
  date = runways_of(diary)[0].first_short else march(1000)
  if it.on_shelf == 0 {
    expect date == march(1)
  } else if diary.supplies[0].guess is not none and short.all(day => day > it.outlook_ends()) {
    // A guess is never enough for now, so it's still learning.
    expect runways_of(diary)[0] == Runway { risk: :unknown }
  } else if short.first() is some(day) {
    expect date == march(day)
  } else {
    expect date > march(it.cushion_ends())
  }

  cartons = cartons_of(diary)[0]
  expect it.days_short(studio, 0, cartons).all(day => day <= draft_day)
  expect cartons == 0 or it.days_short(studio, 0, cartons - 1).any(day => day > draft_day)

  errands = town.errands(diary, outlooks_of(diary), march(1))
  expect errands.map(errand => errand.shortage.first_day - march(0)).first()
    == short.first_where(day => day <= draft_day)
  for errand in errands {
    expect it.days_short(studio, errand.shortage.amount, 0).all(day => day > draft_day)
    expect it.days_short(studio, errand.shortage.amount - 100, 0).any(day => day <= draft_day)
  }
}

test "once the draft is marked it's empty, at any rate, and the outlook agrees" (it: Studio) {
  var diary = it.diary()
  mark_draft(edit diary)
  expect cartons_of(diary)[0] == 0

  // The last test here has the one case that's left out.
  ahead = outlook_of_red(diary)
      .forecast(diary.calendar(), diary.trucks.schedule(march(1)), march(1))
    else return
  truck_day = march(it.truck(it.draft_turn()))
  missed = ahead.until(march(it.cushion_ends())).missed - ahead.until(truck_day).missed
  expect missed == 0 or (missed == 1 and it.draft_turn() == 0 and ahead.arriving(truck_day) == 0)
}

// The sums are the ones that the page used before orders had trucks.
test "with no notice, and all on the next truck, the figures are as they were" (drawn: Studio) {
  it = Studio {
    ..drawn,
    is_guessed: false,
    notice: 0,
    orders: drawn.orders.map(((tubs, _)) => (tubs, Soon(0))),
  }

  diary = it.diary()
  (today, trucks, studio) = (march(1), diary.trucks.schedule(march(1)), diary.calendar())
  learned = outlook.of_all(diary, today)[0].estimate else return
  pace = Usage { rate: learned.rate, studio }
  on_order = it.orders.sum(((tubs, _)) => Int(tubs) * 100)
  left_at_truck = pace.left_of(it.on_shelf, today, trucks.next)
  between_trucks = pace.between(trucks.next, trucks.after_next)
  cushion = pace.between(trucks.next, trucks.last_day) - between_trucks
  expect draft_of(diary)[0].need
    == need.Need { between_trucks, cushion, left_at_truck, on_order, carton: 600 }

  runway = runways_of(diary)[0]
  shelf: Day? = if it.on_shelf == 0 { today } else { pace.runs_out(it.on_shelf, today) }
  with_order = pace.runs_out(left_at_truck + on_order, trucks.next)
  is_short_first = shelf is some(day) and day <= trucks.next
  expect runway.shelf_runs_out == shelf
  expect runway.first_short == if on_order == 0 or is_short_first { shelf } else { with_order }
  expect runway.ordered.map(spell => (spell.from, spell.runs_out))
    == if on_order == 0 { [] } else { [(trucks.next, with_order)] }
}

// At a third of a tub a day, the 45 days take 15 tubs. Rounded down, the 5 before the truck take
// 1.66, and the 40 after it 13.33. Older diaries have to keep both their date and their cartons.
test "a shelf that's a hundredth short can be dated on the cushion's last day, with no carton" {
  var diary = monthly_studio()
  diary.record_count(red, march(-20), 1999)
  diary.record_count(red, march(1), 1499)
  expect cartons_of(diary)[0] == 0 and runways_of(diary)[0].first_short == march(64)
}
