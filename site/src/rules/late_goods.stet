// A delivery may be logged after a count that already has its goods in it. Those belong just before
// that count, and after whatever came earlier that day. A tick for an empty shelf goes with them.
import ./days { Day }
import ./stretches { Movement }

// `written` is in the order that it was written.
pub fn put_back(written: [Movement]) -> List<Movement> {
  claim result == arranged(written)

  var found = List<Movement>()
  for movement in written {
    count = if movement.is_late {
      found.find_last_where(it => it.day == movement.day and it.kind is :counted | :confirmed)
    } else {
      none
    }

    found.insert(count else found.size, movement)
  }

  found
}

// A tick for an empty shelf has no goods in it.
pub spec fn is_count_on(movement: Movement, day: Day) -> Bool {
  movement.day == day and movement.kind is :counted | :confirmed
}

pub spec fn arranged(written: [Movement]) -> [Movement] {
  last = written.last() else return []
  add(arranged(written[..written.size - 1]), last)
}

// Late goods whose count has been removed stay where they were written.
spec fn add(earlier: [Movement], movement: Movement) -> [Movement] {
  if movement.is_late and earlier.find_last_where(it => is_count_on(it, movement.day)) is some(at) {
    earlier[..at] + [movement] + earlier[at..]
  } else {
    earlier + [movement]
  }
}

pub proof fn keeps_the_items(written: [Movement]) {
  claim is_permutation(arranged(written), written)

  if written.size > 0 { keeps_the_items(written[..written.size - 1]) }
}

// Goods move only within their own day.
pub proof fn keeps_days_apart(written: [Movement], is_kept: fn(Day) -> Bool) {
  claim arranged(written).filter(it => is_kept(it.day))
    == arranged(written.filter(it => is_kept(it.day)))

  if written.last() is some(last) {
    earlier = written[..written.size - 1]
    keeps_days_apart(earlier, is_kept)
    adds_within_a_day(arranged(earlier), last, is_kept)
  }
}

proof fn adds_within_a_day(earlier: [Movement], movement: Movement, is_kept: fn(Day) -> Bool) {
  spec kept = earlier.filter(it => is_kept(it.day))
  claim add(earlier, movement).filter(it => is_kept(it.day))
    == if is_kept(movement.day) { add(kept, movement) } else { kept }

  if earlier.size > 0 {
    adds_within_a_day(earlier[..earlier.size - 1], movement, is_kept)
  }
}

// Of the goods and ticks that end a day, the late ones go before its last count, if it has one.
pub proof fn closing_deliveries(older: [Movement], newer: [Movement], day: Day) {
  require every it in newer { it.kind is :delivered | :tick and it.day == day }

  spec so_far = arranged(older)
  claim arranged(older + newer)
    == if so_far.find_last_where(it => is_count_on(it, day)) is some(at) {
      so_far[..at]
        + newer.filter(it => it.is_late)
        + so_far[at..]
        + newer.filter(it => not it.is_late)
    } else {
      so_far + newer
    }

  if newer.size > 0 { closing_deliveries(older, newer[..newer.size - 1], day) }
}
