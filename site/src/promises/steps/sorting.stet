// Lemmas about where one day's movements come, once a shelf's are all in order.
import ../../rules/date_order { ahead_of, behind }
import ../../rules/days { Day }
import ../../rules/diary { Diary }
import ../../rules/diary_spec { day_of, written, written_in }
import ../../rules/entries { Entry }
import ../../rules/late_goods { arranged }
import ../../rules/stretches { Movement }
import ../terms { counts, ends_with }
import ./writing

pub spec fn before_day(all: [Movement], day: Day) -> [Movement] {
  date_order.of(arranged(all.filter(it => it.day < day)), day_of)
}

pub spec fn on_day(all: [Movement], day: Day) -> [Movement] { all.filter(it => it.day == day) }

pub spec fn after_day(all: [Movement], day: Day) -> [Movement] {
  date_order.of(arranged(all.filter(it => it.day > day)), day_of)
}

pub proof fn in_three_parts(older: [Movement], middle: [Movement], newer: [Movement], day: Day) {
  require every it in middle { it.day == day }
  require every it in older + newer { it.kind == :delivered or it.day <= day }
  claim date_order.of(arranged(older + middle + newer), day_of)
    == before_day(older + newer, day)
      + arranged(on_day(older, day) + middle + on_day(newer, day))
      + after_day(older + newer, day)
  claim every it in after_day(older + newer, day) { it.kind == :delivered }

  all = older + middle + newer
  date_order.around_a_day(arranged(all), day, day_of)
  late_goods.keeps_days_apart(all, it => it < day)
  late_goods.keeps_days_apart(all, it => it == day)
  late_goods.keeps_days_apart(all, it => it > day)
  prove all.filter(it => it.day < day) == (older + newer).filter(it => it.day < day)
  prove all.filter(it => it.day > day) == (older + newer).filter(it => it.day > day)
  prove on_day(all, day) == on_day(older, day) + middle + on_day(newer, day)
  late_goods.keeps_the_items((older + newer).filter(it => it.day > day))
  date_order.keeps_the_items(arranged((older + newer).filter(it => it.day > day)), day_of)
}

// The shelf's movements from `older`, up to the close of `day` and after it.
pub spec fn up_to(older: [Entry], supply: Int, day: Day) -> [Movement] {
  ahead_of(arranged(written(older, supply)), [], day, day_of)
}

pub spec fn after(older: [Entry], supply: Int, day: Day) -> [Movement] {
  behind(arranged(written(older, supply)), [], day, day_of)
}

pub proof fn no_count_is_later(older: [Entry], supply: Int, day: Day) {
  require older.all(it => not counts(it, supply) or it.day <= day)
  claim every it in after(older, supply, day) { it.kind == :delivered }

  writing.counts_come_by(older, supply, day)
  late_goods.keeps_the_items(written(older, supply))
  date_order.sides(arranged(written(older, supply)), [], day, day_of)
}

pub proof fn goods_go_first(
  diary: Diary,
  older: [Entry],
  count: Entry,
  others: [Entry],
  late: Entry,
  supply: Int,
) {
  require ends_with(diary, older, count, others, late, supply)
  require count.event.is_count_of(supply) and late.day == count.day
  require written_in(late, supply).all(it => it.is_late)
  claim diary.movements(supply)
    == up_to(older, supply, count.day)
      + written_in(late, supply)
      + written_in(count, supply)
      + after(older, supply, count.day)

  (was, counted, goods) =
    (written(older, supply), written_in(count, supply), written_in(late, supply))
  writing.other_shelves_write_nothing(diary, older, count, others, late, supply)
  prove arranged(was + counted) == arranged(was) + counted
  late_goods.closing_deliveries(was + counted, goods, count.day)
  prove arranged(was + counted + goods) == arranged(was) + (goods + counted) + []
  date_order.splits(arranged(was), goods + counted, [], count.day, day_of)
}

pub proof fn goods_stay_first(
  diary: Diary,
  older: [Entry],
  prompt: Entry,
  others: [Entry],
  count: Entry,
  supply: Int,
) {
  require ends_with(diary, older, prompt, others, count, supply)
  require count.event.is_count_of(supply) and prompt.day == count.day
  require not written_in(prompt, supply).any(it => it.is_late)
  claim diary.movements(supply)
    == up_to(older, supply, count.day)
      + written_in(prompt, supply)
      + written_in(count, supply)
      + after(older, supply, count.day)

  (was, added) = (written(older, supply), written_in(prompt, supply) + written_in(count, supply))
  writing.other_shelves_write_nothing(diary, older, prompt, others, count, supply)
  the_rest_stay_put(was, added)
  date_order.splits(arranged(was), added, [], count.day, day_of)
}

proof fn the_rest_stay_put(older: [Movement], newer: [Movement]) {
  require not newer.any(it => it.is_late)
  claim arranged(older + newer) == arranged(older) + newer

  if newer.size > 0 { the_rest_stay_put(older, newer[..newer.size - 1]) }
}
