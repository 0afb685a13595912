// Lemmas about the movements that entries write for a shelf, before those are put in order.
import ../../rules/days { Day }
import ../../rules/diary { Diary }
import ../../rules/diary_spec { written, written_in }
import ../../rules/entries { Arrival, Entry }
import ../terms { counts, delivers, ends_with, has_late_goods }

pub proof fn gathered(older: [Entry], middle: [Entry], newer: [Entry], supply: Int) {
  claim written(older + middle + newer, supply)
    == written(older, supply) + written(middle, supply) + written(newer, supply)
}

pub proof fn only_its_line(entry: Entry, line: Arrival) {
  require delivers(entry, entry.day, line)
  claim written_in(entry, line.supply) == diary_spec.written_by(entry, line, line.supply)

  if entry.event is :delivery(delivery) {
    other_lines_write_nothing(entry, delivery.lines, line.supply)
  }
}

proof fn other_lines_write_nothing(entry: Entry, lines: [Arrival], supply: Int) {
  claim lines.flat_map(it => diary_spec.written_by(entry, it, supply))
    == lines
      .filter(it => it.supply == supply)
      .flat_map(it => diary_spec.written_by(entry, it, supply))

  if lines.size > 0 {
    other_lines_write_nothing(entry, lines[..lines.size - 1], supply)
  }
}

pub proof fn other_shelves_write_nothing(
  diary: Diary,
  older: [Entry],
  one: Entry,
  others: [Entry],
  last: Entry,
  supply: Int,
) {
  require ends_with(diary, older, one, others, last, supply)
  claim written(diary.entries, supply)
    == written(older, supply) + written_in(one, supply) + written_in(last, supply)

  prove written(others, supply).is_empty()
}

pub proof fn late_goods_are_ticked(all: [Entry], supply: Int, day: Day) {
  claim has_late_goods(all, supply, day)
    or every it in written(all, supply) { not it.is_late or it.day != day }

  if all.size > 0 { late_goods_are_ticked(all[..all.size - 1], supply, day) }
}

pub proof fn counts_come_by(all: [Entry], supply: Int, day: Int) {
  require all.all(it => not counts(it, supply) or it.day <= day)
  claim every it in written(all, supply) { it.kind == :delivered or it.day <= day }

  if all.size > 0 { counts_come_by(all[..all.size - 1], supply, day) }
}
