// Carries the two proofs about empty shelves in estimate.stet through to a whole diary, from its
// counts and ticks to the rate in its outlook. None of this is built.
import ./calendar { Calendar }
import ./date_order
import ./days { Day }
import ./diary { Diary }
import ./diary_spec { day_of, written, written_in }
import ./entries { Entry }
import ./estimate
import ./guesses
import ./late_goods
import ./latest_count
import ./outlook
import ./shelf_spec { as_finding, findings }
import ./stretches { Movement, Stretch }
import ./supplies { Guess }

spec fn rate_from(all: [Stretch], guess: Guess?) -> Int {
  guesses.estimate_with(guess, all)?.rate else 0
}

spec fn is_bare(movement: Movement) -> Bool { movement.kind != :delivered and movement.amount == 0 }

// A count of 0, or a delivery with "Shelf was empty" ticked.
spec fn finds_empty(entry: Entry, supply: Int) -> Bool {
  match entry.event {
    :count(count) => count.supply == supply and count.amount == 0
    :delivery(delivery) =>
      delivery.lines.any(it => it.supply == supply and it.shelf is :was_empty | :empty_then_counted)
    else => false
  }
}

// Each count of 0 and each tick reaches its shelf as a count of 0, and nothing else does.
pub proof fn no_empty_shelf_is_missed(diary: Diary, supply: Int, id: Int, day: Day) {
  claim diary.entries.any(it => it.id == id and it.day == day and finds_empty(it, supply))
    == diary.movements(supply).any(it => it.entry == id and it.day == day and is_bare(it))

  late_goods.keeps_the_items(written(diary.entries, supply))
  date_order.keeps_the_items(late_goods.arranged(written(diary.entries, supply)), day_of)
  if diary.entries.first_where(it => it.id == id and it.day == day and finds_empty(it, supply))
      is some(entry) {
    prove written_in(entry, supply).any(it => it.entry == id and it.day == day and is_bare(it))
    prove written(diary.entries, supply).any(it => it.entry == id and it.day == day and is_bare(it))
  } else {
    prove every entry in diary.entries {
      every it in written_in(entry, supply) { not is_bare(it) or finds_empty(entry, supply) }
    }

    prove not written(diary.entries, supply)
      .any(it => it.entry == id and it.day == day and is_bare(it))
  }
}

// The stretch that `movements[at]` ends has this place among the shelf's stretches.
pub spec fn place_of(movements: [Movement], at: Int, studio: Calendar) -> Int {
  findings(movements[..at], studio).size
}

// Wherever a shelf is found empty after its first count, that ends a stretch in which all that it
// held was used. The outlook's rate is at least what it would be without that stretch, and at least
// what it would be had that use, or any less, been counted in full, if the shelf held anything.
// That's so with the supply's guess, and without it.
pub proof fn an_empty_shelf_is_the_least_that_was_needed(
  diary: Diary,
  today: Day,
  shelf: Size,
  at: Size,
  without: [Stretch],
  in_full: [Stretch],
  measured: Stretch,
) {
  require shelf < diary.supplies.size

  spec it = outlook.of_all(diary, today)[shelf]
  spec movements = diary.movements(diary.supplies[shelf].id)

  require at < movements.size and is_bare(movements[at])
  require movements[..at].any(earlier => earlier.kind != :delivered)

  spec all = it.history.stretches
  spec place = place_of(movements, at, diary.calendar())
  claim place < all.size and all[place].to == movements[at].day
  claim all[place].used == shelf_spec.ceiling(movements[..at])
  claim if without == all[..place] + all[place + 1..] {
    latest_count.rate(diary, shelf, today)
      >= max(rate_from(without, none), rate_from(without, it.supply.guess))
  }

  claim if in_full == all[..place] + [measured] + all[place + 1..]
      and all[place].used > 0
      and measured.evidence == :measured
      and measured.used <= all[place].used
      and measured.load == all[place].load {
    latest_count.rate(diary, shelf, today)
      >= max(rate_from(in_full, none), rate_from(in_full, it.supply.guess))
  }

  later_movements_change_no_stretch(movements, at, diary.calendar())
  prove as_finding(all[place])
    == shelf_spec.ended_by(movements[..at], movements[at], diary.calendar())
  if without == all[..place] + all[place + 1..] {
    estimate.an_empty_shelf_never_lowers_the_estimate(all, without, place)
  }

  if in_full == all[..place] + [measured] + all[place + 1..]
      and all[place].used > 0
      and measured.evidence == :measured
      and measured.used <= all[place].used
      and measured.load == all[place].load {
    estimate.an_empty_shelf_counts_for_at_least_its_use(all, in_full, place)
    guesses.measured_loads_add_up(all[..place], [all[place]], all[place + 1..])
    guesses.measured_loads_add_up(all[..place], [measured], all[place + 1..])
    prove all == all[..place] + [all[place]] + all[place + 1..]
    prove guesses.gives_no_less(all, in_full)
  }
}

pub proof fn later_movements_change_no_stretch(movements: [Movement], at: Size, studio: Calendar) {
  require at < movements.size and shelf_spec.ends_a_stretch(movements[..at], movements[at])

  spec place = place_of(movements, at, studio)
  claim place < findings(movements, studio).size
  claim findings(movements, studio)[place]
    == shelf_spec.ended_by(movements[..at], movements[at], studio)

  if at < movements.size - 1 {
    later_movements_change_no_stretch(movements[..movements.size - 1], at, studio)
  }
}
