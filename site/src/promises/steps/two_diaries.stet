// The lemma that compares two diaries which differ in one entry, a shelf's latest count or tick.
import ../../rules/days { Day }
import ../../rules/diary { Diary }
import ../../rules/diary_spec { written }
import ../../rules/entries { Entry }
import ../../rules/late_goods { arranged }
import ../../rules/outlook
import ../../rules/stretches { Movement }
import ../terms { differs_at, has_late_goods, is_latest, may_gain_from_late_goods, rate }
import ./sorting { after_day, before_day, on_day }
import ./two_shelves { is_bare_instead_of }
import ./writing

// The entry `at` gives the shelf `bare` and `goods`, where the other diary has `count` and `goods`.
pub proof fn one_entry_differs(
  empty: Diary,
  at: Size,
  instead: [Entry],
  other: Diary,
  shelf: Size,
  today: Day,
  bare: Movement,
  count: [Movement],
  goods: [Movement],
) {
  require shelf < empty.supplies.size and differs_at(empty, at, instead, other)

  spec supply = empty.supplies[shelf].id
  spec entry = empty.entries[at]

  require is_latest(empty.entries, at, supply)
  require every it in [entry] + instead { it.event is :count(_) | :delivery(_) }
  require written([entry], supply) == [bare] + goods and written(instead, supply) == count + goods
  require is_bare_instead_of(bare, count) and bare.day == entry.day
  require every it in goods {
    it.kind == :delivered and it.day == entry.day and not it.is_late
  }

  require if bare.kind != :tick {
    goods.is_empty()
      and (count.size == 1
        or not has_late_goods(empty.entries[at + 1..], supply, entry.day)
        or not may_gain_from_late_goods(other, shelf, entry.day, today))
  } else {
    count.is_empty()
  }

  claim rate(empty, shelf, today) >= rate(other, shelf, today)

  (older, newer) = (empty.entries[..at], empty.entries[at + 1..])
  diary_spec.same_calendar(empty, other, older, [entry], instead, newer)
  (was, then) = (written(older, supply), written(newer, supply))
  writing.gathered(older, [entry], newer, supply)
  writing.gathered(older, instead, newer, supply)
  writing.counts_come_by(older, supply, entry.day)
  writing.counts_come_by(newer, supply, entry.day - 1)
  writing.late_goods_are_ticked(newer, supply, entry.day)
  sorting.in_three_parts(was, [bare] + goods, then, entry.day)
  sorting.in_three_parts(was, count + goods, then, entry.day)

  // The two shelves differ only on this day, and nothing but deliveries was written after the
  // entry.
  (sooner, later) = (before_day(was + then, entry.day), after_day(was + then, entry.day))
  (first, last) = (on_day(was, entry.day), on_day(then, entry.day))
  prove every it in last { it.kind == :delivered and it.day == entry.day }
  prove empty.movements(supply) == sooner + arranged(first + ([bare] + goods) + last) + later
  prove other.movements(supply) == sooner + arranged(first + (count + goods) + last) + later

  (with_0, without) = (
    outlook.of_all(empty, today)[shelf].history.stretches,
    outlook.of_all(other, today)[shelf].history.stretches,
  )
  if bare.kind != :tick and count.is_empty() and last.any(it => it.is_late) {
    prove first + ([bare] + goods) + last == first + [bare] + last

    // Without this, the proof takes the longer search.
    prove empty.movements(supply) == sooner + arranged(first + [bare] + last) + later
    two_shelves.late_goods_count_most_in_a_0(
      with_0,
      without,
      sooner,
      first,
      bare,
      last,
      later,
      empty.calendar(),
    )
  } else {
    two_shelves.late_goods_stay_put(
      with_0,
      without,
      sooner,
      first,
      bare,
      count,
      goods,
      last,
      later,
      empty.calendar(),
    )
  }
}
