// The words that the claims about empty shelves and shut days are stated in. None of this is built.
import ../rules/calendar { Calendar }
import ../rules/days { Day }
import ../rules/diary { Diary }
import ../rules/entries { Arrival, Entry }
import ../rules/guesses
import ../rules/outlook
import ../rules/shelf_spec { findings }
import ../rules/stretches { Movement, Stretch }
import ../rules/supplies { Guess }

// The rate in the outlook, which is 0 if there is none. `shelf` is a supply's place in the diary.
pub spec fn rate(diary: Diary, shelf: Int, today: Day) -> Int {
  outlook.of_all(diary, today)[shelf].estimate?.rate else 0
}

// The rate that these stretches would give.
pub spec fn rate_from(all: [Stretch], guess: Guess?) -> Int {
  guesses.estimate_with(guess, all)?.rate else 0
}

pub spec fn is_bare(movement: Movement) -> Bool {
  movement.kind != :delivered and movement.amount == 0
}

// A count of 0, or a delivery with "Shelf was empty" ticked.
pub spec fn finds_empty(entry: Entry, supply: Int) -> Bool {
  match entry.event {
    :count(count) => count.supply == supply and count.amount == 0
    :delivery(delivery) =>
      delivery.lines.any(it => it.supply == supply and it.shelf is :was_empty | :empty_then_counted)
    else => false
  }
}

// The stretch that `movements[at]` ends has this place among the shelf's stretches.
pub spec fn place_of(movements: [Movement], at: Int, studio: Calendar) -> Int {
  findings(movements[..at], studio).size
}

// `other` is `diary`, with `instead` where its entry `at` was.
pub spec fn differs_at(diary: Diary, at: Int, instead: [Entry], other: Diary) -> Bool {
  0 <= at < diary.entries.size
    and other.entries == diary.entries[..at] + instead + diary.entries[at + 1..]
    and other.supplies == diary.supplies
    and other.week == diary.week
}

// A tick is a count too.
pub spec fn counts(entry: Entry, supply: Int) -> Bool {
  match entry.event {
    :count(count) => count.supply == supply
    :delivery(delivery) =>
      delivery.lines.any(it => it.supply == supply and it.shelf is :was_empty | :empty_then_counted)
    else => false
  }
}

// No count of the supply is dated after entry `at`, or was written after it for the same day.
pub spec fn is_latest(all: [Entry], at: Int, supply: Int) -> Bool {
  all[..at].all(it => not counts(it, supply) or it.day <= all[at].day)
    and all[at + 1..].all(it => not counts(it, supply) or it.day < all[at].day)
}

// One of these says that its goods are in a count of that day.
pub spec fn has_late_goods(entries: [Entry], supply: Int, day: Day) -> Bool {
  entries.any(
    it => it.day == day
      and it.event is :delivery(delivery)
      and delivery.lines.any(
        line => line.supply == supply and line.shelf is :already_counted | :empty_then_counted
      )
  )
}

// Late goods may do more for the rate in an earlier count of `day`, if that rose without them. It
// takes a confirmed count, or else a stretch that's in doubt and a tick after the count that ends
// it.
pub spec fn may_gain_from_late_goods(diary: Diary, shelf: Int, day: Day, today: Day) -> Bool {
  movements = diary.movements(diary.supplies[shelf].id)
  all = outlook.of_all(diary, today)[shelf].history.stretches
  movements.any(it => it.day == day and it.kind == :confirmed)
    or (ends_on_a_tick(movements) and all.any(it => it.to == day and it.evidence == :in_doubt))
}

pub spec fn ends_on_a_tick(movements: [Movement]) -> Bool {
  movements.last_where(it => it.kind != :delivered) is some(last) and last.kind == :tick
}

// The entry is a delivery on `day`, and this is its only line for the line's supply.
pub spec fn delivers(entry: Entry, day: Day, line: Arrival) -> Bool {
  entry.day == day
    and entry.event is :delivery(delivery)
    and delivery.lines.filter(it => it.supply == line.supply) == [line]
}

// Other shelves may have been counted between the two entries.
pub spec fn ends_with(
  diary: Diary,
  older: [Entry],
  one: Entry,
  others: [Entry],
  last: Entry,
  supply: Int,
) -> Bool {
  diary.entries == older + [one] + others + [last]
    and every it in others { it.event is :count(count) and count.supply != supply }
}
