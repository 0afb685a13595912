// Proves that finding a shelf empty at its latest count never lowers its rate, by comparing two
// diaries that differ in one entry. None of this is built.
//
// It's only true of the latest count. An earlier one also begins the stretch that follows it.
import ./calendar { Calendar }
import ./date_order
import ./days { Day }
import ./diary { Diary }
import ./diary_spec { day_of, written, written_in }
import ./entries { Arrival, Delivery, Entry }
import ./estimate
import ./late_goods { is_count_on, is_late }
import ./outlook
import ./shelf_spec { as_finding, findings }
import ./stretches { History, Movement, Stretch }

spec fn rate(diary: Diary, shelf: Int, today: Day) -> Int {
  outlook.of_all(diary, today)[shelf].estimate?.rate else 0
}

// `other` is `diary`, with `instead` where its entry `at` was.
spec fn differs_at(diary: Diary, at: Int, instead: [Entry], other: Diary) -> Bool {
  0 <= at < diary.entries.size
    and other.entries == diary.entries[..at] + instead + diary.entries[at + 1..]
    and other.supplies == diary.supplies
    and other.week == diary.week
}

// A tick is a count too.
spec fn counts(entry: Entry, supply: Int) -> Bool {
  match entry.event {
    :count(count) => count.supply == supply
    :delivery(delivery) => delivery.lines.any(it => it.supply == supply and it.shelf == :was_empty)
    else => false
  }
}

// No count of the supply is dated after entry `at`, or was written after it for the same day.
spec fn is_latest(all: [Entry], at: Int, supply: Int) -> Bool {
  all[..at].all(it => not counts(it, supply) or it.day <= all[at].day)
    and all[at + 1..].all(it => not counts(it, supply) or it.day < all[at].day)
}

// One of these says that its goods are in a count of that day.
spec fn has_late_goods(entries: [Entry], supply: Int, day: Day) -> Bool {
  entries.any(
    it => it.day == day
      and it.event is :delivery(delivery)
      and delivery.lines.any(line => line.supply == supply and line.shelf == :already_counted)
  )
}

spec fn has_confirmed_count(entries: [Entry], supply: Int, day: Day) -> Bool {
  entries.any(
    it => it.day == day
      and it.event is :count(count)
      and count.supply == supply
      and count.is_confirmed
  )
}

// A latest count of 0 gives no lower a rate than any other count that day, or than no count at all.
// Without the 0, goods that are said to be in it go to the day's count before. If that one is
// confirmed, they may turn a rise into use.
pub proof fn a_count_of_0_never_lowers_the_rate(
  empty: Diary,
  at: Size,
  instead: [Entry],
  other: Diary,
  shelf: Size,
  today: Day,
) {
  require shelf < empty.supplies.size and differs_at(empty, at, instead, other)

  spec supply = empty.supplies[shelf].id
  spec entry = empty.entries[at]

  require entry.event is :count(count) and count.supply == supply and count.amount == 0
  require is_latest(empty.entries, at, supply)
  require instead.size <= 1
  require instead.size == 1
    or not has_late_goods(empty.entries[at + 1..], supply, entry.day)
    or not has_confirmed_count(other.entries, supply, entry.day)
  require every it in instead {
    it.day == entry.day and it.event is :count(count) and count.supply == supply
  }

  claim rate(empty, shelf, today) >= rate(other, shelf, today)

  one_entry_differs(
    empty,
    at,
    instead,
    other,
    shelf,
    today,
    written_in(entry, supply)[0],
    written(instead, supply),
    [],
  )
}

// Ticking "Shelf was empty" gives no lower a rate than the same delivery without the tick, if the
// shelf hasn't been counted since. A delivery's form has one line for each supply.
pub proof fn a_tick_never_lowers_the_rate(
  ticked: Diary,
  at: Size,
  delivery: Delivery,
  line: Size,
  unticked: Delivery,
  other: Diary,
  shelf: Size,
  today: Day,
) {
  require shelf < ticked.supplies.size and at < ticked.entries.size

  spec supply = ticked.supplies[shelf].id
  spec entry = ticked.entries[at]
  spec lines = delivery.lines

  require entry.event == :delivery(delivery)
    and line < lines.size
    and lines[line].shelf == :was_empty
  require every i, it in lines { (it.supply == supply) == (i == line) }
  require unticked.lines
    == lines[..line] + [Arrival { ..lines[line], shelf: :stocked }] + lines[line + 1..]

  spec instead = Entry { ..entry, event: :delivery(unticked) }

  require differs_at(ticked, at, [instead], other) and is_latest(ticked.entries, at, supply)

  claim rate(ticked, shelf, today) >= rate(other, shelf, today)

  only_one_line_matters(entry, delivery, line, supply)
  only_one_line_matters(instead, unticked, line, supply)
  one_entry_differs(
    ticked,
    at,
    [instead],
    other,
    shelf,
    today,
    diary_spec.bare_shelf(entry),
    [],
    [diary_spec.arrival(entry, lines[line])],
  )
}

proof fn only_one_line_matters(entry: Entry, delivery: Delivery, line: Size, supply: Int) {
  require entry.event == :delivery(delivery) and line < delivery.lines.size
  require every i, it in delivery.lines { (it.supply == supply) == (i == line) }
  claim written_in(entry, supply) == diary_spec.written_by(entry, delivery.lines[line], supply)

  lines = delivery.lines
  prove lines[..line].flat_map(it => diary_spec.written_by(entry, it, supply)).is_empty()
  prove lines[line + 1..].flat_map(it => diary_spec.written_by(entry, it, supply)).is_empty()
}

// The entry `at` gives the shelf `bare` and `goods`, where the other diary has `count` and `goods`.
proof fn one_entry_differs(
  empty: Diary,
  at: Size,
  instead: [Entry],
  other: Diary,
  shelf: Size,
  today: Day,
  bare: Movement,
  count: [Movement],
  goods: [Movement],
) {
  require shelf < empty.supplies.size and differs_at(empty, at, instead, other)

  spec supply = empty.supplies[shelf].id
  spec entry = empty.entries[at]

  require is_latest(empty.entries, at, supply)
  require every it in [entry] + instead { it.event is :count(_) | :delivery(_) }
  require written([entry], supply) == [bare] + goods and written(instead, supply) == count + goods
  require is_bare_instead_of(bare, count) and bare.day == entry.day
  require every it in goods {
    it.kind == :delivered and it.day == entry.day and not is_late(it)
  }

  require if bare.shelf == :stocked {
    count.all(it => it.shelf == :stocked)
      and (count.size == 1 or not has_late_goods(empty.entries[at + 1..], supply, entry.day))
  } else {
    bare.shelf == :was_empty and count.is_empty()
  }

  claim rate(empty, shelf, today) >= rate(other, shelf, today)

  (older, newer) = (empty.entries[..at], empty.entries[at + 1..])
  gathered(older, [entry], newer, supply)
  gathered(older, instead, newer, supply)
  diary_spec.same_calendar(empty, other, older, [entry], instead, newer)

  late_goods_are_ticked(newer, supply, entry.day)
  counted_on = if bare.shelf == :stocked { some(bare.day) } else { none }
  late_goods.splits(written(older, supply), [bare] + goods, counted_on, written(newer, supply))
  late_goods.splits(written(older, supply), count + goods, counted_on, written(newer, supply))
  late_goods.sides_keep_their_counts(written(older, supply), counted_on, written(newer, supply))

  around = late_goods.sides(written(older, supply), counted_on, written(newer, supply))
  (before, after) = (around.ahead, around.behind)
  ahead = date_order.ahead_of(before, after, entry.day, day_of)
  behind = date_order.behind(before, after, entry.day, day_of)
  date_order.splits(before, [bare] + goods, after, entry.day, day_of)
  date_order.splits(before, count + goods, after, entry.day, day_of)
  counts_come_by(older, supply, entry.day)
  counts_come_by(newer, supply, entry.day - 1)
  date_order.sides(before, after, entry.day, day_of)

  // The two shelves have the same movements on either side, and no count follows this one.
  prove every it in behind { it.kind == :delivered }

  studio = empty.calendar()
  deliveries_end_no_stretch(ahead + [bare], goods + behind, studio)
  deliveries_end_no_stretch(ahead + count, goods + behind, studio)
  prove empty.movements(supply) == ahead + [bare] + (goods + behind)
  prove other.movements(supply) == ahead + count + (goods + behind)
  ending_bare_gives_the_most(
    outlook.of_all(empty, today)[shelf].history.stretches,
    outlook.of_all(other, today)[shelf].history.stretches,
    ahead,
    bare,
    count,
    studio,
  )
}

proof fn gathered(older: [Entry], middle: [Entry], newer: [Entry], supply: Int) {
  claim written(older + middle + newer, supply)
    == written(older, supply) + written(middle, supply) + written(newer, supply)
}

proof fn late_goods_are_ticked(all: [Entry], supply: Int, day: Day) {
  claim has_late_goods(all, supply, day)
    or every it in written(all, supply) { not is_late(it) or it.day != day }

  if all.size > 0 { late_goods_are_ticked(all[..all.size - 1], supply, day) }
}

proof fn counts_come_by(all: [Entry], supply: Int, day: Int) {
  require all.all(it => not counts(it, supply) or it.day <= day)
  claim every it in written(all, supply) { it.kind == :delivered or it.day <= day }

  if all.size > 0 { counts_come_by(all[..all.size - 1], supply, day) }
}

proof fn deliveries_end_no_stretch(movements: [Movement], goods: [Movement], studio: Calendar) {
  require every it in goods { it.kind == :delivered }
  claim findings(movements + goods, studio) == findings(movements, studio)

  if goods.size > 0 {
    deliveries_end_no_stretch(movements, goods[..goods.size - 1], studio)
  }
}

// `bare` is a count of 0, and `count` is another for that day or is empty.
spec fn is_bare_instead_of(bare: Movement, count: [Movement]) -> Bool {
  bare.kind != :delivered
    and bare.amount == 0
    and count.size <= 1
    and count.all(it => it.kind != :delivered and it.day == bare.day)
}

proof fn ending_bare_gives_the_most(
  empty: [Stretch],
  other: [Stretch],
  earlier: [Movement],
  bare: Movement,
  count: [Movement],
  studio: Calendar,
) {
  require is_bare_instead_of(bare, count)
  require empty.map(as_finding) == findings(earlier + [bare], studio)
  require other.map(as_finding) == findings(earlier + count, studio)
  claim (estimate.of(empty)?.rate else 0) >= (estimate.of(other)?.rate else 0)

  last = findings(earlier, studio).size

  prove empty[..last] == other[..last]
  if empty.size > last {
    estimate.an_empty_shelf_never_lowers_the_estimate(empty, empty[..last], last)
  }

  if other.size > last {
    match other[last].evidence {
      :measured => estimate.an_empty_shelf_counts_for_at_least_its_use(empty, other, last)
      // Both counts were 0.
      :ran_out => { prove empty == other }
      else => estimate.an_empty_shelf_gives_no_less_than_a_doubt(empty, other, last)
    }
  }
}
