// A stretch that ended with an empty shelf is the least that was needed, and never lowers the
// estimate. These six claims are what README.md promises about that, from a diary's entries to the
// rate in its outlook. terms.stet defines their words, and steps/ has the lemmas that prove them.
// None of this is built.
//
// The comparisons of two diaries hold only at a shelf's latest count, since an earlier one also
// begins the stretch that follows it.
import ../rules/date_order
import ../rules/days { Day }
import ../rules/diary { Diary }
import ../rules/diary_spec { day_of, written, written_in }
import ../rules/entries { Arrival, Delivery, Entry }
import ../rules/late_goods
import ../rules/outlook
import ../rules/shelf_spec { as_finding }
import ../rules/stretches { Stretch }
import ./steps/rates { gives_no_less }
import ./steps/sorting { after, up_to }
import ./steps/stretch_ends
import ./steps/two_diaries
import ./steps/two_shelves
import ./steps/writing
import ./terms {
  counts, delivers, differs_at, ends_with, finds_empty, has_late_goods, is_bare, is_latest,
  may_gain_from_late_goods, place_of, rate, rate_from,
}

// Each count of 0 and each tick reaches its shelf as a count of 0, and nothing else does.
pub proof fn no_empty_shelf_is_missed(diary: Diary, supply: Int, id: Int, day: Day) {
  claim diary.entries.any(it => it.id == id and it.day == day and finds_empty(it, supply))
    == diary.movements(supply).any(it => it.entry == id and it.day == day and is_bare(it))

  late_goods.keeps_the_items(written(diary.entries, supply))
  date_order.keeps_the_items(late_goods.arranged(written(diary.entries, supply)), day_of)
  if diary.entries.first_where(it => it.id == id and it.day == day and finds_empty(it, supply))
      is some(entry) {
    prove written_in(entry, supply).any(it => it.entry == id and it.day == day and is_bare(it))
    prove written(diary.entries, supply).any(it => it.entry == id and it.day == day and is_bare(it))
  } else {
    prove every entry in diary.entries {
      every it in written_in(entry, supply) { not is_bare(it) or finds_empty(entry, supply) }
    }

    prove not written(diary.entries, supply)
      .any(it => it.entry == id and it.day == day and is_bare(it))
  }
}

// Wherever a shelf is found empty after its first count, that ends a stretch in which all that it
// held was used. The outlook's rate is at least what it would be without that stretch, and at least
// what it would be had that use, or any less, been counted in full, if the shelf held anything.
// That's so with the supply's guess, and without it.
pub proof fn an_empty_shelf_is_the_least_that_was_needed(
  diary: Diary,
  today: Day,
  shelf: Size,
  at: Size,
  without: [Stretch],
  in_full: [Stretch],
  measured: Stretch,
) {
  require shelf < diary.supplies.size

  spec it = outlook.of_all(diary, today)[shelf]
  spec movements = diary.movements(diary.supplies[shelf].id)

  require at < movements.size and is_bare(movements[at])
  require movements[..at].any(earlier => earlier.kind != :delivered)

  spec all = it.history.stretches
  spec place = place_of(movements, at, diary.calendar())
  claim place < all.size and all[place].to == movements[at].day
  claim all[place].used == shelf_spec.ceiling(movements[..at])
  claim if without == all[..place] + all[place + 1..] {
    rate(diary, shelf, today) >= max(rate_from(without, none), rate_from(without, it.supply.guess))
  }

  claim if in_full == all[..place] + [measured] + all[place + 1..]
      and all[place].used > 0
      and measured.evidence == :measured
      and measured.used <= all[place].used
      and measured.load == all[place].load {
    rate(diary, shelf, today) >= max(rate_from(in_full, none), rate_from(in_full, it.supply.guess))
  }

  stretch_ends.later_movements_change_no_stretch(movements, at, diary.calendar())
  prove as_finding(all[place])
    == shelf_spec.ended_by(movements[..at], movements[at], diary.calendar())
  if without == all[..place] + all[place + 1..] {
    rates.an_empty_shelf_never_lowers_the_estimate(all, without, place)
  }

  if in_full == all[..place] + [measured] + all[place + 1..]
      and all[place].used > 0
      and measured.evidence == :measured
      and measured.used <= all[place].used
      and measured.load == all[place].load {
    rates.an_empty_shelf_counts_for_at_least_its_use(all, in_full, place)
    rates.measured_loads_add_up(all[..place], [all[place]], all[place + 1..])
    rates.measured_loads_add_up(all[..place], [measured], all[place + 1..])
    prove all == all[..place] + [all[place]] + all[place + 1..]
    prove gives_no_less(all, in_full)
  }
}

// A latest count of 0 gives no lower a rate than any other count that day, or than no count at all.
// With no count, any goods that are said to be in it go to the day's count before.
pub proof fn a_count_of_0_never_lowers_the_rate(
  empty: Diary,
  at: Size,
  instead: [Entry],
  other: Diary,
  shelf: Size,
  today: Day,
) {
  require shelf < empty.supplies.size and differs_at(empty, at, instead, other)

  spec supply = empty.supplies[shelf].id
  spec entry = empty.entries[at]

  require entry.event is :count(count) and count.supply == supply and count.amount == 0
  require is_latest(empty.entries, at, supply)
  require instead.size <= 1
  require instead.size == 1
    or not has_late_goods(empty.entries[at + 1..], supply, entry.day)
    or not may_gain_from_late_goods(other, shelf, entry.day, today)
  require every it in instead {
    it.day == entry.day and it.event is :count(count) and count.supply == supply
  }

  claim rate(empty, shelf, today) >= rate(other, shelf, today)

  two_diaries.one_entry_differs(
    empty,
    at,
    instead,
    other,
    shelf,
    today,
    written_in(entry, supply)[0],
    written(instead, supply),
    [],
  )
}

// Ticking "Shelf was empty" gives no lower a rate than the same delivery without the tick, if the
// shelf hasn't been counted since. A delivery's form has one line for each supply.
pub proof fn a_tick_never_lowers_the_rate(
  ticked: Diary,
  at: Size,
  delivery: Delivery,
  line: Size,
  unticked: Delivery,
  other: Diary,
  shelf: Size,
  today: Day,
) {
  require shelf < ticked.supplies.size and at < ticked.entries.size

  spec supply = ticked.supplies[shelf].id
  spec entry = ticked.entries[at]
  spec lines = delivery.lines

  require entry.event == :delivery(delivery)
    and line < lines.size
    and lines[line].shelf == :was_empty
  require every i, it in lines { (it.supply == supply) == (i == line) }
  require unticked.lines
    == lines[..line] + [Arrival { ..lines[line], shelf: :stocked }] + lines[line + 1..]

  spec instead = Entry { ..entry, event: :delivery(unticked) }

  require differs_at(ticked, at, [instead], other) and is_latest(ticked.entries, at, supply)

  claim rate(ticked, shelf, today) >= rate(other, shelf, today)

  prove lines.filter(it => it.supply == supply) == [lines[line]]
  prove unticked.lines.filter(it => it.supply == supply) == [unticked.lines[line]]
  writing.only_its_line(entry, lines[line])
  writing.only_its_line(instead, unticked.lines[line])
  two_diaries.one_entry_differs(
    ticked,
    at,
    [instead],
    other,
    shelf,
    today,
    diary_spec.tick(entry),
    [],
    [diary_spec.arrival(entry, lines[line])],
  )
}

// Counting and then logging the delivery, with both boxes ticked, gives the same stretches and
// estimate as logging it with "Shelf was empty" and then counting.
pub proof fn either_order_gives_the_same(
  counted_first: Diary,
  logged_first: Diary,
  older: [Entry],
  count: Entry,
  others: [Entry],
  late: Entry,
  prompt: Entry,
  line: Arrival,
  shelf: Size,
  today: Day,
) {
  require shelf < counted_first.supplies.size and counted_first.supplies[shelf].id == line.supply
  require logged_first.supplies == counted_first.supplies
    and logged_first.week == counted_first.week
  require count.event.is_count_of(line.supply)
  require delivers(late, count.day, Arrival { ..line, shelf: :empty_then_counted })
  require delivers(prompt, count.day, Arrival { ..line, shelf: :was_empty })

  spec recount = Entry { ..count, id: late.id }

  require ends_with(counted_first, older, count, others, late, line.supply)
  require ends_with(logged_first, older, prompt, others, recount, line.supply)

  spec (one, other) =
    (outlook.of_all(counted_first, today)[shelf], outlook.of_all(logged_first, today)[shelf])
  claim one.history.stretches == other.history.stretches and one.estimate == other.estimate

  (supply, day) = (line.supply, count.day)
  diary_spec.same_calendar(
    counted_first,
    logged_first,
    older,
    [count] + others + [late],
    [prompt] + others + [recount],
    [],
  )
  writing.only_its_line(late, Arrival { ..line, shelf: :empty_then_counted })
  writing.only_its_line(prompt, Arrival { ..line, shelf: :was_empty })
  sorting.goods_go_first(counted_first, older, count, others, late, supply)
  sorting.goods_stay_first(logged_first, older, prompt, others, recount, supply)
  stretch_ends.only_figures_matter(
    counted_first.movements(supply),
    logged_first.movements(supply),
    counted_first.calendar(),
  )
  prove one.history.stretches.map(as_finding) == other.history.stretches.map(as_finding)
}

// If the goods are in the shelf's latest count, ticking "Shelf was empty" too gives no lower a
// rate.
pub proof fn a_late_tick_never_lowers_the_rate(
  ticked: Diary,
  unticked: Diary,
  older: [Entry],
  count: Entry,
  others: [Entry],
  both: Entry,
  only_counted: Entry,
  line: Arrival,
  shelf: Size,
  today: Day,
) {
  require shelf < ticked.supplies.size and ticked.supplies[shelf].id == line.supply
  require unticked.supplies == ticked.supplies and unticked.week == ticked.week
  require count.event.is_count_of(line.supply)
  require older.all(it => not counts(it, line.supply) or it.day <= count.day)
  require delivers(both, count.day, Arrival { ..line, shelf: :empty_then_counted })
  require delivers(only_counted, count.day, Arrival { ..line, shelf: :already_counted })
  require ends_with(ticked, older, count, others, both, line.supply)
  require ends_with(unticked, older, count, others, only_counted, line.supply)

  spec (one, other) = (outlook.of_all(ticked, today)[shelf], outlook.of_all(unticked, today)[shelf])
  claim rate(ticked, shelf, today) >= rate(unticked, shelf, today)

  (supply, day, studio) = (line.supply, count.day, ticked.calendar())
  diary_spec.same_calendar(ticked, unticked, older + [count] + others, [both], [only_counted], [])
  writing.only_its_line(both, Arrival { ..line, shelf: :empty_then_counted })
  writing.only_its_line(only_counted, Arrival { ..line, shelf: :already_counted })
  sorting.goods_go_first(ticked, older, count, others, both, supply)
  sorting.goods_go_first(unticked, older, count, others, only_counted, supply)
  sorting.no_count_is_later(older, supply, day)

  (earlier, later) = (up_to(older, supply, day), after(older, supply, day))
  (with_tick, without) = (
    earlier + written_in(both, supply) + written_in(count, supply),
    earlier + written_in(only_counted, supply) + written_in(count, supply),
  )
  stretch_ends.deliveries_end_no_stretch(with_tick, later, studio)
  stretch_ends.deliveries_end_no_stretch(without, later, studio)
  two_shelves.a_tick_only_adds(
    one.history.stretches,
    other.history.stretches,
    earlier,
    written_in(both, supply)[0],
    written_in(both, supply)[1],
    written_in(only_counted, supply)[0],
    written_in(count, supply)[0],
    studio,
  )
}
