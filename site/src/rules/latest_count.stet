// Proves that finding a shelf empty at its latest count never lowers its rate, by comparing two
// diaries that differ in one entry. None of this is built.
//
// It's only true of the latest count. An earlier one also begins the stretch that follows it.
import ./calendar { Calendar }
import ./counted_first
import ./date_order
import ./days { Day }
import ./diary { Diary }
import ./diary_spec { day_of, written, written_in }
import ./entries { Arrival, Delivery, Entry }
import ./estimate
import ./guesses
import ./last_day
import ./late_goods { arranged, is_count_on }
import ./outlook
import ./shelf_spec { as_finding, findings }
import ./stretches { Movement, Stretch }

pub spec fn rate(diary: Diary, shelf: Int, today: Day) -> Int {
  outlook.of_all(diary, today)[shelf].estimate?.rate else 0
}

// `other` is `diary`, with `instead` where its entry `at` was.
spec fn differs_at(diary: Diary, at: Int, instead: [Entry], other: Diary) -> Bool {
  0 <= at < diary.entries.size
    and other.entries == diary.entries[..at] + instead + diary.entries[at + 1..]
    and other.supplies == diary.supplies
    and other.week == diary.week
}

// A tick is a count too.
pub spec fn counts(entry: Entry, supply: Int) -> Bool {
  match entry.event {
    :count(count) => count.supply == supply
    :delivery(delivery) =>
      delivery.lines.any(it => it.supply == supply and it.shelf is :was_empty | :empty_then_counted)
    else => false
  }
}

// No count of the supply is dated after entry `at`, or was written after it for the same day.
spec fn is_latest(all: [Entry], at: Int, supply: Int) -> Bool {
  all[..at].all(it => not counts(it, supply) or it.day <= all[at].day)
    and all[at + 1..].all(it => not counts(it, supply) or it.day < all[at].day)
}

// One of these says that its goods are in a count of that day.
spec fn has_late_goods(entries: [Entry], supply: Int, day: Day) -> Bool {
  entries.any(
    it => it.day == day
      and it.event is :delivery(delivery)
      and delivery.lines.any(
        line => line.supply == supply and line.shelf is :already_counted | :empty_then_counted
      )
  )
}

// Late goods may do more for the rate in an earlier count of `day`, if that rose without them. It
// takes a confirmed count, or else a stretch that's in doubt and a tick after the count that ends
// it.
spec fn may_gain_from_late_goods(diary: Diary, shelf: Int, day: Day, today: Day) -> Bool {
  movements = diary.movements(diary.supplies[shelf].id)
  all = outlook.of_all(diary, today)[shelf].history.stretches
  movements.any(it => it.day == day and it.kind == :confirmed)
    or (ends_on_a_tick(movements) and all.any(it => it.to == day and it.evidence == :in_doubt))
}

spec fn ends_on_a_tick(movements: [Movement]) -> Bool {
  movements.last_where(it => it.kind != :delivered) is some(last) and last.kind == :tick
}

// A latest count of 0 gives no lower a rate than any other count that day, or than no count at all.
// With no count, any goods that are said to be in it go to the day's count before.
pub proof fn a_count_of_0_never_lowers_the_rate(
  empty: Diary,
  at: Size,
  instead: [Entry],
  other: Diary,
  shelf: Size,
  today: Day,
) {
  require shelf < empty.supplies.size and differs_at(empty, at, instead, other)

  spec supply = empty.supplies[shelf].id
  spec entry = empty.entries[at]

  require entry.event is :count(count) and count.supply == supply and count.amount == 0
  require is_latest(empty.entries, at, supply)
  require instead.size <= 1
  require instead.size == 1
    or not has_late_goods(empty.entries[at + 1..], supply, entry.day)
    or not may_gain_from_late_goods(other, shelf, entry.day, today)
  require every it in instead {
    it.day == entry.day and it.event is :count(count) and count.supply == supply
  }

  claim rate(empty, shelf, today) >= rate(other, shelf, today)

  one_entry_differs(
    empty,
    at,
    instead,
    other,
    shelf,
    today,
    written_in(entry, supply)[0],
    written(instead, supply),
    [],
  )
}

// Ticking "Shelf was empty" gives no lower a rate than the same delivery without the tick, if the
// shelf hasn't been counted since. A delivery's form has one line for each supply.
pub proof fn a_tick_never_lowers_the_rate(
  ticked: Diary,
  at: Size,
  delivery: Delivery,
  line: Size,
  unticked: Delivery,
  other: Diary,
  shelf: Size,
  today: Day,
) {
  require shelf < ticked.supplies.size and at < ticked.entries.size

  spec supply = ticked.supplies[shelf].id
  spec entry = ticked.entries[at]
  spec lines = delivery.lines

  require entry.event == :delivery(delivery)
    and line < lines.size
    and lines[line].shelf == :was_empty
  require every i, it in lines { (it.supply == supply) == (i == line) }
  require unticked.lines
    == lines[..line] + [Arrival { ..lines[line], shelf: :stocked }] + lines[line + 1..]

  spec instead = Entry { ..entry, event: :delivery(unticked) }

  require differs_at(ticked, at, [instead], other) and is_latest(ticked.entries, at, supply)

  claim rate(ticked, shelf, today) >= rate(other, shelf, today)

  prove lines.filter(it => it.supply == supply) == [lines[line]]
  prove unticked.lines.filter(it => it.supply == supply) == [unticked.lines[line]]
  counted_first.only_its_line(entry, lines[line])
  counted_first.only_its_line(instead, unticked.lines[line])
  one_entry_differs(
    ticked,
    at,
    [instead],
    other,
    shelf,
    today,
    diary_spec.tick(entry),
    [],
    [diary_spec.arrival(entry, lines[line])],
  )
}

// The entry `at` gives the shelf `bare` and `goods`, where the other diary has `count` and `goods`.
proof fn one_entry_differs(
  empty: Diary,
  at: Size,
  instead: [Entry],
  other: Diary,
  shelf: Size,
  today: Day,
  bare: Movement,
  count: [Movement],
  goods: [Movement],
) {
  require shelf < empty.supplies.size and differs_at(empty, at, instead, other)

  spec supply = empty.supplies[shelf].id
  spec entry = empty.entries[at]

  require is_latest(empty.entries, at, supply)
  require every it in [entry] + instead { it.event is :count(_) | :delivery(_) }
  require written([entry], supply) == [bare] + goods and written(instead, supply) == count + goods
  require is_bare_instead_of(bare, count) and bare.day == entry.day
  require every it in goods {
    it.kind == :delivered and it.day == entry.day and not it.is_late
  }

  require if bare.kind != :tick {
    goods.is_empty()
      and (count.size == 1
        or not has_late_goods(empty.entries[at + 1..], supply, entry.day)
        or not may_gain_from_late_goods(other, shelf, entry.day, today))
  } else {
    count.is_empty()
  }

  claim rate(empty, shelf, today) >= rate(other, shelf, today)

  (older, newer) = (empty.entries[..at], empty.entries[at + 1..])
  diary_spec.same_calendar(empty, other, older, [entry], instead, newer)
  (was, then) = (written(older, supply), written(newer, supply))
  gathered(older, [entry], newer, supply)
  gathered(older, instead, newer, supply)
  counts_come_by(older, supply, entry.day)
  counts_come_by(newer, supply, entry.day - 1)
  late_goods_are_ticked(newer, supply, entry.day)
  in_three_parts(was, [bare] + goods, then, entry.day)
  in_three_parts(was, count + goods, then, entry.day)

  // The two shelves differ only on this day, and nothing but deliveries was written after the
  // entry.
  (sooner, later) = (before_day(was + then, entry.day), after_day(was + then, entry.day))
  (first, last) = (on_day(was, entry.day), on_day(then, entry.day))
  prove every it in last { it.kind == :delivered and it.day == entry.day }
  prove empty.movements(supply) == sooner + arranged(first + ([bare] + goods) + last) + later
  prove other.movements(supply) == sooner + arranged(first + (count + goods) + last) + later

  (with_0, without) = (
    outlook.of_all(empty, today)[shelf].history.stretches,
    outlook.of_all(other, today)[shelf].history.stretches,
  )
  if bare.kind != :tick and count.is_empty() and last.any(it => it.is_late) {
    prove first + ([bare] + goods) + last == first + [bare] + last

    // Without this, the proof takes the longer search.
    prove empty.movements(supply) == sooner + arranged(first + [bare] + last) + later
    late_goods_count_most_in_a_0(
      with_0,
      without,
      sooner,
      first,
      bare,
      last,
      later,
      empty.calendar(),
    )
  } else {
    late_goods_stay_put(
      with_0,
      without,
      sooner,
      first,
      bare,
      count,
      goods,
      last,
      later,
      empty.calendar(),
    )
  }
}

spec fn before_day(all: [Movement], day: Day) -> [Movement] {
  date_order.of(arranged(all.filter(it => it.day < day)), day_of)
}

spec fn on_day(all: [Movement], day: Day) -> [Movement] { all.filter(it => it.day == day) }

spec fn after_day(all: [Movement], day: Day) -> [Movement] {
  date_order.of(arranged(all.filter(it => it.day > day)), day_of)
}

proof fn in_three_parts(older: [Movement], middle: [Movement], newer: [Movement], day: Day) {
  require every it in middle { it.day == day }
  require every it in older + newer { it.kind == :delivered or it.day <= day }
  claim date_order.of(arranged(older + middle + newer), day_of)
    == before_day(older + newer, day)
      + arranged(on_day(older, day) + middle + on_day(newer, day))
      + after_day(older + newer, day)
  claim every it in after_day(older + newer, day) { it.kind == :delivered }

  all = older + middle + newer
  date_order.around_a_day(arranged(all), day, day_of)
  late_goods.keeps_days_apart(all, it => it < day)
  late_goods.keeps_days_apart(all, it => it == day)
  late_goods.keeps_days_apart(all, it => it > day)
  prove all.filter(it => it.day < day) == (older + newer).filter(it => it.day < day)
  prove all.filter(it => it.day > day) == (older + newer).filter(it => it.day > day)
  prove on_day(all, day) == on_day(older, day) + middle + on_day(newer, day)
  late_goods.keeps_the_items((older + newer).filter(it => it.day > day))
  date_order.keeps_the_items(arranged((older + newer).filter(it => it.day > day)), day_of)
}

// `first` and `last` were written on the day of `bare`, before it and after it. Any late goods go
// to the same place on both shelves, so those have the same movements ahead of `bare` or `count`.
proof fn late_goods_stay_put(
  empty: [Stretch],
  other: [Stretch],
  sooner: [Movement],
  first: [Movement],
  bare: Movement,
  count: [Movement],
  goods: [Movement],
  last: [Movement],
  later: [Movement],
  studio: Calendar,
) {
  require is_bare_instead_of(bare, count)
  require every it in goods + last { it.kind == :delivered and it.day == bare.day }
  require goods.all(it => not it.is_late) and later.all(it => it.kind == :delivered)
  require if bare.kind != :tick {
    count.size == 1 or not last.any(it => it.is_late)
  } else {
    count.is_empty()
  }

  require empty.map(as_finding)
    == findings(sooner + arranged(first + ([bare] + goods) + last) + later, studio)
  require other.map(as_finding)
    == findings(sooner + arranged(first + (count + goods) + last) + later, studio)
  claim guesses.gives_no_less(empty, other)

  late_goods.closing_deliveries(first + [bare], goods + last, bare.day)
  late_goods.closing_deliveries(first + count, goods + last, bare.day)
  so_far = arranged(first)
  (late, rest) =
    ((goods + last).filter(it => it.is_late), (goods + last).filter(it => not it.is_late))
  (ahead, behind) = if bare.kind != :tick {
    (so_far + late, rest)
  } else if so_far.find_last_where(it => is_count_on(it, bare.day)) is some(at) {
    (so_far[..at] + late + so_far[at..], rest)
  } else {
    (so_far, goods + last)
  }

  prove arranged(first + [bare]) == so_far + [bare] and arranged(first + count) == so_far + count
  prove arranged(first + [bare] + (goods + last)) == ahead + [bare] + behind
  prove arranged(first + count + (goods + last)) == ahead + count + behind
  deliveries_end_no_stretch(sooner + ahead + [bare], behind + later, studio)
  deliveries_end_no_stretch(sooner + ahead + count, behind + later, studio)
  ending_bare_gives_the_most(empty, other, sooner + ahead, bare, count, studio)
}

// The late goods in `last` go before `bare` on one shelf, and before the day's last count on the
// other.
proof fn late_goods_count_most_in_a_0(
  empty: [Stretch],
  other: [Stretch],
  sooner: [Movement],
  first: [Movement],
  bare: Movement,
  last: [Movement],
  later: [Movement],
  studio: Calendar,
) {
  require is_bare_instead_of(bare, []) and bare.kind != :tick
  require every it in first { it.day == bare.day }
  require every it in last { it.kind == :delivered and it.day == bare.day }
  require later.all(it => it.kind == :delivered)

  spec without = sooner + arranged(first + last) + later

  require empty.map(as_finding)
    == findings(sooner + arranged(first + [bare] + last) + later, studio)
  require other.map(as_finding) == findings(without, studio)
  require not without.any(it => it.day == bare.day and it.kind == :confirmed)
  require not (ends_on_a_tick(without)
    and other.any(it => it.to == bare.day and it.evidence == :in_doubt))

  claim guesses.gives_no_less(empty, other)

  late_goods.closing_deliveries(first + [bare], last, bare.day)
  late_goods.closing_deliveries(first, last, bare.day)
  late_goods.keeps_the_items(first)
  so_far = arranged(first)
  (late, rest) = (last.filter(it => it.is_late), last.filter(it => not it.is_late))
  prove arranged(first + [bare]) == so_far + [bare]
  prove arranged(first + [bare] + last) == so_far + late + [bare] + rest
  deliveries_end_no_stretch(sooner + so_far + late + [bare], rest + later, studio)
  if so_far.find_last_where(it => is_count_on(it, bare.day)) is some(at) {
    (earlier, count, between) = (sooner + so_far[..at], so_far[at], so_far[at + 1..])
    prove without == earlier + late + [count] + between + (rest + later)
    prove sooner + so_far + late + [bare] == earlier + [count] + (between + late + [bare])
    deliveries_end_no_stretch(earlier + late + [count] + between, rest + later, studio)
    prove without[(earlier + late).size] == count
    prove between.all(it => it.kind == :delivered) or ends_on_a_tick(without)
    last_day.goods_weigh_most_in_the_0(earlier, count, between, late, bare, studio)
    guesses.a_heavier_last_day_gives_no_less(empty, other, findings(earlier, studio).size)
  } else {
    deliveries_end_no_stretch(sooner + so_far, last + later, studio)
    deliveries_end_no_stretch(sooner + so_far, late, studio)
    ending_bare_gives_the_most(empty, other, sooner + so_far + late, bare, [], studio)
  }
}

proof fn gathered(older: [Entry], middle: [Entry], newer: [Entry], supply: Int) {
  claim written(older + middle + newer, supply)
    == written(older, supply) + written(middle, supply) + written(newer, supply)
}

proof fn late_goods_are_ticked(all: [Entry], supply: Int, day: Day) {
  claim has_late_goods(all, supply, day)
    or every it in written(all, supply) { not it.is_late or it.day != day }

  if all.size > 0 { late_goods_are_ticked(all[..all.size - 1], supply, day) }
}

pub proof fn counts_come_by(all: [Entry], supply: Int, day: Int) {
  require all.all(it => not counts(it, supply) or it.day <= day)
  claim every it in written(all, supply) { it.kind == :delivered or it.day <= day }

  if all.size > 0 { counts_come_by(all[..all.size - 1], supply, day) }
}

pub proof fn deliveries_end_no_stretch(movements: [Movement], goods: [Movement], studio: Calendar) {
  require every it in goods { it.kind == :delivered }
  claim findings(movements + goods, studio) == findings(movements, studio)

  if goods.size > 0 {
    deliveries_end_no_stretch(movements, goods[..goods.size - 1], studio)
  }
}

// `bare` is a count of 0, and `count` is another for that day or is empty.
spec fn is_bare_instead_of(bare: Movement, count: [Movement]) -> Bool {
  bare.kind != :delivered
    and bare.amount == 0
    and not bare.is_late
    and count.size <= 1
    and count.all(it => is_count_on(it, bare.day))
}

proof fn ending_bare_gives_the_most(
  empty: [Stretch],
  other: [Stretch],
  earlier: [Movement],
  bare: Movement,
  count: [Movement],
  studio: Calendar,
) {
  require is_bare_instead_of(bare, count)
  require empty.map(as_finding) == findings(earlier + [bare], studio)
  require other.map(as_finding) == findings(earlier + count, studio)
  claim guesses.gives_no_less(empty, other)

  last = findings(earlier, studio).size

  prove empty[..last] == other[..last]
  if empty.size > last {
    estimate.an_empty_shelf_never_lowers_the_estimate(empty, empty[..last], last)
  }

  if other.size > last {
    match other[last].evidence {
      :measured => estimate.an_empty_shelf_counts_for_at_least_its_use(empty, other, last)
      // Both counts were 0.
      :ran_out => { prove empty == other }
      else => estimate.an_empty_shelf_gives_no_less_than_a_doubt(empty, other, last)
    }
  }
}
