// A delivery may be logged after a count that already has its goods in it. Those belong just before
// that count, and after whatever came earlier that day.
import ./days { Day }
import ./stretches { Movement }

// `written` is in the order that it was written.
pub fn put_back(written: [Movement]) -> List<Movement> {
  claim result == arranged(written)

  var found = List<Movement>()
  for movement in written {
    count = if movement.shelf == :already_counted {
      found.find_last_where(
        it => it.day == movement.day and it.kind != :delivered and it.shelf == :stocked
      )
    } else {
      none
    }

    found.insert(count else found.size, movement)
  }

  found
}

pub spec fn is_late(movement: Movement) -> Bool { movement.shelf == :already_counted }

// A tick for an empty shelf has no goods in it.
pub spec fn is_count_on(movement: Movement, day: Day) -> Bool {
  movement.day == day and movement.kind != :delivered and movement.shelf == :stocked
}

pub spec fn arranged(written: [Movement]) -> [Movement] {
  last = written.last() else return []
  add(arranged(written[..written.size - 1]), last)
}

// Late goods whose count has been removed stay where they were written.
spec fn add(earlier: [Movement], movement: Movement) -> [Movement] {
  if is_late(movement)
      and earlier.find_last_where(it => is_count_on(it, movement.day)) is some(at) {
    earlier[..at] + [movement] + earlier[at..]
  } else {
    earlier + [movement]
  }
}

pub proof fn keeps_the_items(written: [Movement]) {
  claim is_permutation(arranged(written), written)

  if written.size > 0 { keeps_the_items(written[..written.size - 1]) }
}

// What ends up on either side of something that was written between `older` and `newer`. If that's
// a count, `counted_on` is its day.
pub spec data Sides { ahead: [Movement], behind: [Movement] }

pub spec fn sides(older: [Movement], counted_on: Day?, newer: [Movement]) -> Sides {
  last = newer.last() else return Sides { ahead: arranged(older), behind: [] }
  so_far = sides(older, counted_on, newer[..newer.size - 1])
  if not is_late(last) or so_far.behind.any(it => is_count_on(it, last.day)) {
    Sides { ..so_far, behind: add(so_far.behind, last) }
  } else if counted_on == last.day {
    Sides { ..so_far, ahead: so_far.ahead + [last] }
  } else if so_far.ahead.any(it => is_count_on(it, last.day)) {
    Sides { ..so_far, ahead: add(so_far.ahead, last) }
  } else {
    Sides { ..so_far, behind: so_far.behind + [last] }
  }
}

// Only late goods cross from one side to the other.
pub proof fn sides_keep_their_counts(older: [Movement], counted_on: Day?, newer: [Movement]) {
  spec around = sides(older, counted_on, newer)
  claim every it in around.ahead { older.has(it) or (newer.has(it) and is_late(it)) }
  claim every it in around.behind { newer.has(it) }

  keeps_the_items(older)
  if newer.size > 0 {
    sides_keep_their_counts(older, counted_on, newer[..newer.size - 1])
  }
}

// The order of the rest depends on `middle` only by which late goods it's the count for.
pub proof fn splits(older: [Movement], middle: [Movement], counted_on: Day?, newer: [Movement]) {
  require every it in middle { not is_late(it) }
  require every goods in newer {
    not is_late(goods) or every i, it in middle {
      is_count_on(it, goods.day) == (i == 0 and counted_on == goods.day)
    }
  }

  require every goods in newer {
    not is_late(goods) or counted_on != goods.day or middle.size > 0
  }

  spec around = sides(older, counted_on, newer)
  claim arranged(older + middle + newer) == around.ahead + middle + around.behind

  decreases middle.size + newer.size

  if newer.size > 0 {
    splits(older, middle, counted_on, newer[..newer.size - 1])
  } else if middle.size > 0 {
    splits(older, middle[..middle.size - 1], counted_on, newer)
  }
}
