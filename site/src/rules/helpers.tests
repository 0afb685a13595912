import colors
import ./amounts { EnteredAmount }
import ./calendar { Calendar, Pace }
import ./days { EnteredDay }
import ./diary { Diary }
import ./draft { Line }
import ./entries { Arrival, Delivery, Event, Order, OrderLine, Period, Shelf, TruckNumber }
import ./outlook { Outlook, Runway }
import ./stretches { Movement }
import ./supplies { Guess, Supply }
import ./trucks { Notice, Trucks }

// What the generated tests draw. No form saves a line of 0, so goods are often `SomeTubs`.
pub type Tubs = u8 where it <= 40
pub type SomeTubs = u8 where 1 <= it <= 40
pub type DaysAgo = Int where 1 <= it <= 40
pub type Soon = Int where 0 <= it <= 4

// Returns a day of March 2027, whose 1st is a Monday. `march(0)` is the last day of February.
pub fn march(day: Int) -> EnteredDay { EnteredDay.of(20_877 + day) else panic("too far from 2027") }

pub fn five_day_week() -> Calendar {
  Calendar { week: [:monday, :tuesday, :wednesday, :thursday, :friday] }
}

// These take a day of March and a number of whole tubs.
pub fn counted(day: Int, tubs: u16) -> Movement {
  Movement { entry: day, day: march(day), kind: :counted, amount: Int(tubs) * 100 }
}

pub fn confirmed(day: Int, tubs: u16) -> Movement {
  Movement { ..counted(day, tubs), kind: :confirmed }
}

pub fn delivered(day: Int, tubs: u16) -> Movement {
  Movement { ..counted(day, tubs), kind: :delivered }
}

// These are the ids in `small_studio`.
pub const red = 1
pub const white = 2
pub const canvas = 3

// Red comes in cartons of 6, white in cartons of 12, and canvas in rolls of 10 meters.
pub fn small_studio() -> Diary {
  var diary = Diary(Trucks { next: march(8), after_next: march(22), usual_gap: 7 })
  color = colors.rgb(160, 60, 30)
  diary.put_supply(Supply { id: 0, name: "Red", color, unit: :tub, per_carton: 6 })
  diary.put_supply(Supply { id: 0, name: "White", color, unit: :tub, per_carton: 12 })
  diary.put_supply(Supply { id: 0, name: "Canvas", color, unit: :meter, per_carton: 10 })
  diary
}

pub fn delivery_of(
  supply: Int,
  tubs: u16,
  shelf: Shelf = :stocked,
  is_extra: Bool = false,
) -> Event {
  :delivery(Delivery { lines: [Arrival { supply, amount: Int(tubs) * 100, shelf }], is_extra })
}

pub fn order_of(supply: Int, tubs: u16, truck: TruckNumber = 0) -> Event {
  :order(Order { lines: [OrderLine { supply, amount: Int(tubs) * 100 }], truck })
}

// On 1 March, there are 5 open days to the next truck, 10 between the trucks and 5 in the cushion.
// Red goes at 1 a day and has 3 left. White goes at 2 a day and has 20 left, with 12 on order.
// Canvas goes at half a meter a day, and has 30 left.
pub fn working_studio() -> Diary {
  var diary = small_studio()
  diary.record_count(red, march(-13), 1300)
  diary.record_count(white, march(-13), 4000)
  diary.record_count(canvas, march(-16), 3550)
  diary.record_count(canvas, march(-2), 3050)
  diary.record_count(white, march(-2), 2200)
  diary.record_count(red, march(-2), 400)
  diary.write(march(-2), order_of(white, 12))
  diary
}

// Trucks come every four weeks, and the next is `due` on that day of March. Each of red's counts,
// and each of its orders for that truck, is a day of March and its tubs.
pub fn monthly_studio(
  counts: [(Int, u16)] = [],
  due: Int = 8,
  ordered: [(Int, u16)] = [],
) -> Diary {
  var diary = small_studio()
  diary.trucks = Trucks { next: march(due), after_next: march(due + 28), usual_gap: 28 }
  for (day, tubs) in counts { diary.record_count(red, march(day), Int(tubs) * 100) }
  for (day, tubs) in ordered { diary.write(march(day), order_of(red, tubs)) }

  diary
}

// Red has these counts, in hundredths, ten weeks apart and ending on 21 December 2026. From each to
// the next is 50 open days, and so is from the last to 1 March.
pub fn counted_last_year(counts: [EnteredAmount]) -> Diary {
  var diary = monthly_studio()
  for i, amount in counts {
    diary.record_count(red, march(1 - 70 * (counts.size - i)), amount)
  }

  diary
}

// Red goes at 1 a day and has 10 left. Each order is dated 22 February, and is its tubs and the
// number of its truck.
pub fn studio_with_notice(
  notice: Notice,
  orders: [(u16, TruckNumber)] = [],
  due: Int = 8,
) -> Diary {
  var diary = monthly_studio([(-13, 20), (1, 10)], due)
  diary.trucks.notice = notice
  for (tubs, truck) in orders { diary.write(march(-6), order_of(red, tubs, truck)) }

  diary
}

// Gives red a guess, in hundredths of a tub a day.
pub fn guessing(guess: Guess?, take diary: Diary) -> Diary {
  diary.put_supply(Supply { ..diary.supplies[0], guess })
  diary
}

// One thing that happened to red.
pub type Happening = count(Tubs) | deliver(Tubs, Shelf, Bool) | order(Tubs) | week_of(Pace)

// `spread` puts the steps that many times as far back.
pub fn diary_after(steps: [(DaysAgo, Happening)], spread: Int = 1) -> Diary {
  var diary = small_studio()
  for (days_ago, step) in steps {
    ago = days_ago * spread
    day = march(1 - ago)
    match step {
      :count(tubs) => diary.record_count(red, day, Int(tubs) * 100)
      :deliver(tubs, shelf, is_extra) => diary.write(day, delivery_of(red, tubs, shelf, is_extra))
      :order(tubs) => diary.write(day, order_of(red, tubs))
      :week_of(pace) => diary.write(day, :period(Period { last: march(7 - ago), pace }))
    }
  }

  diary
}

// These say how a diary stands on 1 March.
pub fn outlooks_of(diary: Diary) -> List<Outlook> { outlook.of_all(diary, march(1)) }

pub fn runways_of(diary: Diary) -> List<Runway> {
  (studio, schedule) = (diary.calendar(), diary.trucks.schedule(march(1)))
  outlooks_of(diary).map(it => it.runway(studio, schedule, march(1)))
}

pub fn draft_of(diary: Diary) -> List<Line> { draft.lines(diary, outlooks_of(diary), march(1)) }

pub fn cartons_of(diary: Diary) -> List<Int> { draft_of(diary).map(line => Int(line.cartons())) }

pub fn outlook_of_red(diary: Diary) -> Outlook { outlooks_of(diary)[0] }

// With no estimate, this is 0.
pub fn rate_of_red(diary: Diary) -> Int { outlook_of_red(diary).estimate?.rate else 0 }

// Does what "Mark as ordered" does on 1 March.
pub fn mark_draft(edit diary: Diary) {
  shown = draft.as_order(draft_of(diary), diary, march(1)) else panic("the order is too large")
  draft.mark(edit diary, shown, march(1)) catch _ { panic("the draft was refused") }
}
