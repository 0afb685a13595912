// What the diary's entries say about each shelf and the calendar, for the claims in diary.stet.
import ./calendar { Period, WeekChange }
import ./date_order
import ./days { Day }
import ./diary { Diary }
import ./entries { Arrival, Entry }
import ./late_goods { arranged }
import ./stretches { Movement }

// One day's movements are in the order that they were written, except that goods which are already
// in a count come just before it, along with their tick.
pub spec fn movements(all: [Entry], supply: Int) -> [Movement] {
  date_order.of(arranged(written(all, supply)), day_of)
}

pub spec fn day_of(movement: Movement) -> Day { movement.day }

pub spec fn written(all: [Entry], supply: Int) -> [Movement] {
  all.flat_map(entry => written_in(entry, supply))
}

pub spec fn written_in(entry: Entry, supply: Int) -> [Movement] {
  claim every it in result { it.entry == entry.id and it.day == entry.day }
  claim every it in result { it.kind is :delivered | :tick or is_count(entry, supply, it) }

  match entry.event {
    :count(count) if count.supply == supply => [
      Movement {
        entry: entry.id,
        day: entry.day,
        kind: if count.is_confirmed { :confirmed } else { :counted },
        amount: count.amount,
      },
    ]
    :delivery(delivery) => delivery.lines.flat_map(line => written_by(entry, line, supply))
    else => []
  }
}

// A tick for "Shelf was empty" is a count of 0, just before the goods arrive.
pub spec fn written_by(entry: Entry, line: Arrival, supply: Int) -> [Movement] {
  if line.supply != supply { return [] }
  match line.shelf {
    :stocked => [arrival(entry, line)]
    :was_empty => [tick(entry), arrival(entry, line)]
    :already_counted => [Movement { ..arrival(entry, line), is_late: true }]
    :empty_then_counted => [
      Movement { ..tick(entry), is_late: true },
      Movement { ..arrival(entry, line), is_late: true },
    ]
  }
}

pub spec fn arrival(entry: Entry, line: Arrival) -> Movement {
  Movement { entry: entry.id, day: entry.day, kind: :delivered, amount: line.amount }
}

pub spec fn tick(entry: Entry) -> Movement {
  Movement { entry: entry.id, day: entry.day, kind: :tick, amount: 0 }
}

pub spec fn is_count(entry: Entry, supply: Int, movement: Movement) -> Bool {
  entry.event is :count(count)
    and count.supply == supply
    and count.amount == movement.amount
    and entry.id == movement.entry
    and entry.day == movement.day
}

pub proof fn a_day_never_closes_on_a_tick(all: [Entry], supply: Int, day: Day) {
  claim if movements(all, supply).last_where(it => it.day == day) is some(last) {
    last.kind == :delivered or all.any(it => is_count(it, supply, last))
  }

  date_order.keeps_the_last_of_a_day(arranged(written(all, supply)), day, day_of)
  late_goods.keeps_the_items(written(all, supply))
  nor_before_sorting(all, supply, day)
  counts_are_entries(all, supply)
}

proof fn counts_are_entries(all: [Entry], supply: Int) {
  claim every found in written(all, supply) {
    found.kind is :delivered | :tick or all.any(it => is_count(it, supply, found))
  }

  if all.size > 0 { counts_are_entries(all[..all.size - 1], supply) }
}

spec fn closes_on_a_tick(movements: [Movement], day: Day) -> Bool {
  arranged(movements).last_where(it => it.day == day) is some(last) and last.kind == :tick
}

proof fn nor_before_sorting(all: [Entry], supply: Int, day: Day) {
  claim not closes_on_a_tick(written(all, supply), day)

  if all.last() is some(entry) {
    earlier = all[..all.size - 1]
    nor_before_sorting(earlier, supply, day)
    if entry.event is :delivery(delivery) {
      goods_come_last(written(earlier, supply), entry, delivery.lines, supply, day)
    }
  }
}

proof fn goods_come_last(
  earlier: [Movement],
  entry: Entry,
  lines: [Arrival],
  supply: Int,
  day: Day,
) {
  require not closes_on_a_tick(earlier, day)
  claim not closes_on_a_tick(earlier + lines.flat_map(line => written_by(entry, line, supply)), day)

  if lines.last() is some(line) {
    sooner = lines[..lines.size - 1]
    goods_come_last(earlier, entry, sooner, supply, day)
    so_far = earlier + sooner.flat_map(it => written_by(entry, it, supply))
    if line.supply == supply and line.shelf == :empty_then_counted {
      pair = written_by(entry, line, supply)
      late_goods.closing_deliveries(so_far, pair, entry.day)
      prove not closes_on_a_tick(so_far + pair, day)
    }
  }
}

pub spec fn drafted_truck(diary: Diary, today: Day) -> Int {
  diary.next_truck + diary.trucks.drafted(today)
}

pub spec fn periods_in(entry: Entry) -> [Period] {
  :period(it) = entry.event else return []
  [Period { first: entry.day, last: it.last, pace: it.pace, opens_every_day: it.opens_every_day }]
}

pub spec fn changes_in(entry: Entry) -> [WeekChange] {
  :open_days(week) = entry.event else return []
  [WeekChange { from: entry.day, week }]
}

pub spec fn start_of(change: WeekChange) -> Day { change.from }

// Counts, deliveries and orders don't affect the calendar.
pub proof fn same_calendar(
  one: Diary,
  other: Diary,
  older: [Entry],
  middle: [Entry],
  instead: [Entry],
  newer: [Entry],
) {
  require one.entries == older + middle + newer and other.entries == older + instead + newer
  require every it in middle + instead { it.event is :count(_) | :delivery(_) | :order(_) }
  require one.week == other.week
  claim one.calendar() == other.calendar()

  adds_no_dates(older, middle, newer)
  adds_no_dates(older, instead, newer)
}

proof fn adds_no_dates(older: [Entry], middle: [Entry], newer: [Entry]) {
  require every it in middle { it.event is :count(_) | :delivery(_) | :order(_) }
  claim (older + middle + newer).flat_map(periods_in) == (older + newer).flat_map(periods_in)
  claim (older + middle + newer).flat_map(changes_in) == (older + newer).flat_map(changes_in)
}
