// Proves that an empty shelf is worth as much when it's counted after unpacking, and its delivery
// is logged afterwards. None of this is built.
import ./calendar { Calendar }
import ./date_order { ahead_of, behind }
import ./days { Day }
import ./diary { Diary }
import ./diary_spec { day_of, written, written_in }
import ./entries { Arrival, Entry }
import ./guesses
import ./last_day { outweighs }
import ./late_goods { arranged }
import ./latest_count
import ./outlook
import ./shelf_spec { as_finding, beginning, ceiling, findings }
import ./stretches { Movement }

// The entry is a delivery on `day`, and this is its only line for the line's supply.
spec fn delivers(entry: Entry, day: Day, line: Arrival) -> Bool {
  entry.day == day
    and entry.event is :delivery(delivery)
    and delivery.lines.filter(it => it.supply == line.supply) == [line]
}

// Other shelves may have been counted between the two entries.
spec fn ends_with(
  diary: Diary,
  older: [Entry],
  one: Entry,
  others: [Entry],
  last: Entry,
  supply: Int,
) -> Bool {
  diary.entries == older + [one] + others + [last]
    and every it in others { it.event is :count(count) and count.supply != supply }
}

// Counting and then logging the delivery, with both boxes ticked, gives the same stretches and
// estimate as logging it with "Shelf was empty" and then counting.
pub proof fn either_order_gives_the_same(
  counted_first: Diary,
  logged_first: Diary,
  older: [Entry],
  count: Entry,
  others: [Entry],
  late: Entry,
  prompt: Entry,
  line: Arrival,
  shelf: Size,
  today: Day,
) {
  require shelf < counted_first.supplies.size and counted_first.supplies[shelf].id == line.supply
  require logged_first.supplies == counted_first.supplies
    and logged_first.week == counted_first.week
  require count.event.is_count_of(line.supply)
  require delivers(late, count.day, Arrival { ..line, shelf: :empty_then_counted })
  require delivers(prompt, count.day, Arrival { ..line, shelf: :was_empty })

  spec recount = Entry { ..count, id: late.id }

  require ends_with(counted_first, older, count, others, late, line.supply)
  require ends_with(logged_first, older, prompt, others, recount, line.supply)

  spec (one, other) =
    (outlook.of_all(counted_first, today)[shelf], outlook.of_all(logged_first, today)[shelf])
  claim one.history.stretches == other.history.stretches and one.estimate == other.estimate

  (supply, day) = (line.supply, count.day)
  diary_spec.same_calendar(
    counted_first,
    logged_first,
    older,
    [count] + others + [late],
    [prompt] + others + [recount],
    [],
  )
  only_its_line(late, Arrival { ..line, shelf: :empty_then_counted })
  only_its_line(prompt, Arrival { ..line, shelf: :was_empty })
  goods_go_first(counted_first, older, count, others, late, supply)
  goods_stay_first(logged_first, older, prompt, others, recount, supply)
  only_figures_matter(
    counted_first.movements(supply),
    logged_first.movements(supply),
    counted_first.calendar(),
  )
  prove one.history.stretches.map(as_finding) == other.history.stretches.map(as_finding)
}

// If the goods are in the shelf's latest count, ticking "Shelf was empty" too gives no lower a
// rate.
pub proof fn a_late_tick_never_lowers_the_rate(
  ticked: Diary,
  unticked: Diary,
  older: [Entry],
  count: Entry,
  others: [Entry],
  both: Entry,
  only_counted: Entry,
  line: Arrival,
  shelf: Size,
  today: Day,
) {
  require shelf < ticked.supplies.size and ticked.supplies[shelf].id == line.supply
  require unticked.supplies == ticked.supplies and unticked.week == ticked.week
  require count.event.is_count_of(line.supply)
  require older.all(it => not latest_count.counts(it, line.supply) or it.day <= count.day)
  require delivers(both, count.day, Arrival { ..line, shelf: :empty_then_counted })
  require delivers(only_counted, count.day, Arrival { ..line, shelf: :already_counted })
  require ends_with(ticked, older, count, others, both, line.supply)
  require ends_with(unticked, older, count, others, only_counted, line.supply)

  spec (one, other) = (outlook.of_all(ticked, today)[shelf], outlook.of_all(unticked, today)[shelf])
  claim latest_count.rate(ticked, shelf, today) >= latest_count.rate(unticked, shelf, today)

  (supply, day, studio) = (line.supply, count.day, ticked.calendar())
  diary_spec.same_calendar(ticked, unticked, older + [count] + others, [both], [only_counted], [])
  only_its_line(both, Arrival { ..line, shelf: :empty_then_counted })
  only_its_line(only_counted, Arrival { ..line, shelf: :already_counted })
  goods_go_first(ticked, older, count, others, both, supply)
  goods_go_first(unticked, older, count, others, only_counted, supply)
  no_count_is_later(older, supply, day)

  (earlier, later) = (up_to(older, supply, day), after(older, supply, day))
  (with_tick, without) = (
    earlier + written_in(both, supply) + written_in(count, supply),
    earlier + written_in(only_counted, supply) + written_in(count, supply),
  )
  latest_count.deliveries_end_no_stretch(with_tick, later, studio)
  latest_count.deliveries_end_no_stretch(without, later, studio)
  a_tick_only_adds(
    one.history.stretches,
    other.history.stretches,
    earlier,
    written_in(both, supply)[0],
    written_in(both, supply)[1],
    written_in(only_counted, supply)[0],
    written_in(count, supply)[0],
    studio,
  )
}

proof fn a_tick_only_adds(
  ticked: [stretches.Stretch],
  unticked: [stretches.Stretch],
  earlier: [Movement],
  bare: Movement,
  goods: Movement,
  same_goods: Movement,
  count: Movement,
  studio: Calendar,
) {
  require bare.kind == :tick and count.kind != :delivered
  require goods.kind == :delivered and is_alike(goods, same_goods)
  require bare.day == count.day and goods.day == count.day
  require ticked.map(as_finding) == findings(earlier + [bare, goods] + [count], studio)
  require unticked.map(as_finding) == findings(earlier + [same_goods] + [count], studio)
  claim guesses.gives_no_less(ticked, unticked)

  at = findings(earlier, studio).size
  prove earlier + [bare, goods] == earlier + [bare] + [goods]
  prove findings(earlier + [same_goods], studio) == findings(earlier, studio)
  prove findings(earlier + [bare] + [goods], studio) == findings(earlier + [bare], studio)
  prove ceiling(earlier + [bare] + [goods]) == goods.amount
  prove beginning(earlier + [bare] + [goods]).stocked_from == count.day
  prove ticked[..at] == unticked[..at]
  if ticked.size > at {
    prove outweighs(ticked[at..].map(as_finding), unticked[at..].map(as_finding))
    guesses.a_heavier_last_day_gives_no_less(ticked, unticked, at)
  } else {
    prove ticked == unticked
  }
}

// The shelf's movements from `older`, up to the close of `day` and after it.
spec fn up_to(older: [Entry], supply: Int, day: Day) -> [Movement] {
  ahead_of(arranged(written(older, supply)), [], day, day_of)
}

spec fn after(older: [Entry], supply: Int, day: Day) -> [Movement] {
  behind(arranged(written(older, supply)), [], day, day_of)
}

proof fn no_count_is_later(older: [Entry], supply: Int, day: Day) {
  require older.all(it => not latest_count.counts(it, supply) or it.day <= day)
  claim every it in after(older, supply, day) { it.kind == :delivered }

  latest_count.counts_come_by(older, supply, day)
  late_goods.keeps_the_items(written(older, supply))
  date_order.sides(arranged(written(older, supply)), [], day, day_of)
}

pub proof fn only_its_line(entry: Entry, line: Arrival) {
  require delivers(entry, entry.day, line)
  claim written_in(entry, line.supply) == diary_spec.written_by(entry, line, line.supply)

  if entry.event is :delivery(delivery) {
    other_lines_write_nothing(entry, delivery.lines, line.supply)
  }
}

proof fn other_lines_write_nothing(entry: Entry, lines: [Arrival], supply: Int) {
  claim lines.flat_map(it => diary_spec.written_by(entry, it, supply))
    == lines
      .filter(it => it.supply == supply)
      .flat_map(it => diary_spec.written_by(entry, it, supply))

  if lines.size > 0 {
    other_lines_write_nothing(entry, lines[..lines.size - 1], supply)
  }
}

proof fn other_shelves_write_nothing(
  diary: Diary,
  older: [Entry],
  one: Entry,
  others: [Entry],
  last: Entry,
  supply: Int,
) {
  require ends_with(diary, older, one, others, last, supply)
  claim written(diary.entries, supply)
    == written(older, supply) + written_in(one, supply) + written_in(last, supply)

  prove written(others, supply).is_empty()
}

proof fn goods_go_first(
  diary: Diary,
  older: [Entry],
  count: Entry,
  others: [Entry],
  late: Entry,
  supply: Int,
) {
  require ends_with(diary, older, count, others, late, supply)
  require count.event.is_count_of(supply) and late.day == count.day
  require written_in(late, supply).all(it => it.is_late)
  claim diary.movements(supply)
    == up_to(older, supply, count.day)
      + written_in(late, supply)
      + written_in(count, supply)
      + after(older, supply, count.day)

  (was, counted, goods) =
    (written(older, supply), written_in(count, supply), written_in(late, supply))
  other_shelves_write_nothing(diary, older, count, others, late, supply)
  prove arranged(was + counted) == arranged(was) + counted
  late_goods.closing_deliveries(was + counted, goods, count.day)
  prove arranged(was + counted + goods) == arranged(was) + (goods + counted) + []
  date_order.splits(arranged(was), goods + counted, [], count.day, day_of)
}

proof fn goods_stay_first(
  diary: Diary,
  older: [Entry],
  prompt: Entry,
  others: [Entry],
  count: Entry,
  supply: Int,
) {
  require ends_with(diary, older, prompt, others, count, supply)
  require count.event.is_count_of(supply) and prompt.day == count.day
  require not written_in(prompt, supply).any(it => it.is_late)
  claim diary.movements(supply)
    == up_to(older, supply, count.day)
      + written_in(prompt, supply)
      + written_in(count, supply)
      + after(older, supply, count.day)

  (was, added) = (written(older, supply), written_in(prompt, supply) + written_in(count, supply))
  other_shelves_write_nothing(diary, older, prompt, others, count, supply)
  the_rest_stay_put(was, added)
  date_order.splits(arranged(was), added, [], count.day, day_of)
}

proof fn the_rest_stay_put(older: [Movement], newer: [Movement]) {
  require not newer.any(it => it.is_late)
  claim arranged(older + newer) == arranged(older) + newer

  if newer.size > 0 { the_rest_stay_put(older, newer[..newer.size - 1]) }
}

spec fn is_alike(one: Movement, other: Movement) -> Bool {
  one.day == other.day and one.kind == other.kind and one.amount == other.amount
}

// Neither the entries' ids nor the way that the movements were put in order reach the stretches.
proof fn only_figures_matter(one: [Movement], other: [Movement], studio: Calendar) {
  require one.size == other.size and every i, it in one { is_alike(it, other[i]) }
  claim ceiling(one) == ceiling(other) and beginning(one) == beginning(other)
  claim findings(one, studio) == findings(other, studio)

  if one.size > 0 {
    only_figures_matter(one[..one.size - 1], other[..one.size - 1], studio)
  }
}
