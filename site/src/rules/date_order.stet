// Says what a sort by day gives, in a form that a proof can follow one entry at a time.
import ./days { Day }

// Each item goes after all those before it that aren't later, so a day's items keep their order.
pub spec fn of<T: Exact>(items: [T], day: fn(T) -> Day) -> [T] {
  claim result.size == items.size

  last = items.last() else return []
  slot_in(of(items[..items.size - 1], day), last, day)
}

pub spec fn slot_in<T: Exact>(sorted: [T], item: T, day: fn(T) -> Day) -> [T] {
  claim result.size == sorted.size + 1

  last = sorted.last() else return [item]
  if day(last) <= day(item) { return sorted + [item] }
  slot_in(sorted[..sorted.size - 1], item, day) + [last]
}

pub proof fn slot_in_adds_one<T: Exact>(sorted: [T], item: T, day: fn(T) -> Day) {
  claim is_permutation(slot_in(sorted, item, day), sorted + [item])

  if sorted.size > 0 { slot_in_adds_one(sorted[..sorted.size - 1], item, day) }
}

pub proof fn keeps_the_items<T: Exact>(items: [T], day: fn(T) -> Day) {
  claim is_permutation(of(items, day), items)

  if items.last() is some(last) {
    keeps_the_items(items[..items.size - 1], day)
    slot_in_adds_one(of(items[..items.size - 1], day), last, day)
  }
}

spec fn is_in_order(places: [Int], day: fn(Int) -> Day) -> Bool {
  every j in 0..places.size {
    every i in 0..j {
      day(places[i]) < day(places[j])
        or (day(places[i]) == day(places[j]) and places[i] < places[j])
    }
  }
}

proof fn slot_in_keeps_order(places: [Int], place: Int, day: fn(Int) -> Day) {
  require is_in_order(places, day) and every it in places { it < place }
  claim is_in_order(slot_in(places, place, day), day)

  if places.size > 0 { slot_in_keeps_order(places[..places.size - 1], place, day) }
}

proof fn places_are_in_order(count: Int, day: fn(Int) -> Day) {
  claim is_in_order(of(range_list(0, count), day), day)
  decreases count

  if count > 0 {
    places_are_in_order(count - 1, day)
    keeps_the_items(range_list(0, count - 1), day)
    slot_in_keeps_order(of(range_list(0, count - 1), day), count - 1, day)
  }
}

proof fn slot_in_and_map<T: Exact, U: Exact>(
  sorted: [T],
  item: T,
  day: fn(T) -> Day,
  change: fn(T) -> U,
  new_day: fn(U) -> Day,
) {
  require every it in sorted { new_day(change(it)) == day(it) }
  require new_day(change(item)) == day(item)
  claim identical(
    slot_in(sorted.map(change), change(item), new_day),
    slot_in(sorted, item, day).map(change),
  )

  if sorted.size > 0 {
    slot_in_and_map(sorted[..sorted.size - 1], item, day, change, new_day)
  }
}

// Changing items moves none of them, if their days stay the same.
pub proof fn commutes_with_map<T: Exact, U: Exact>(
  items: [T],
  day: fn(T) -> Day,
  change: fn(T) -> U,
  new_day: fn(U) -> Day,
) {
  require every it in items { new_day(change(it)) == day(it) }
  claim identical(of(items.map(change), new_day), of(items, day).map(change))

  if items.last() is some(last) {
    earlier = items[..items.size - 1]
    commutes_with_map(earlier, day, change, new_day)
    keeps_the_items(earlier, day)
    slot_in_and_map(of(earlier, day), last, day, change, new_day)
  }
}

pub proof fn is_the_stable_sort<T: Exact>(sorted: [T], items: [T], day: fn(T) -> Day) {
  require sorted.sorted((a, b) => day(a) < day(b))
  require keeps_ties(sorted, items, (a, b) => day(a) < day(b))
  claim identical(sorted, of(items, day))

  if items.first() is some(first) {
    all = range_list(0, items.size)
    places = of(all, i => day(items.get(i) else first))
    keeps_the_items(all, i => day(items.get(i) else first))
    places_are_in_order(items.size, i => day(items.get(i) else first))
    commutes_with_map(all, i => day(items.get(i) else first), i => items.get(i) else first, day)
    prove identical(all.map(i => items.get(i) else first), items)
    keeps_ties_by_indexes(of(items, day), items, places, (a, b) => day(a) < day(b))
    stable_sorts_agree(sorted, of(items, day), items, (a, b) => day(a) < day(b))
  }
}

// What's sorted ahead of an item of the day `on`, which was written between `older` and `newer`.
pub spec fn ahead_of<T: Exact>(older: [T], newer: [T], on: Day, day: fn(T) -> Day) -> [T] {
  of(older.filter(it => day(it) <= on) + newer.filter(it => day(it) < on), day)
}

pub spec fn behind<T: Exact>(older: [T], newer: [T], on: Day, day: fn(T) -> Day) -> [T] {
  of(older.filter(it => day(it) > on) + newer.filter(it => day(it) >= on), day)
}

// Items of one day that were written together stay together, and the order of the rest doesn't
// depend on them.
pub proof fn splits<T: Exact>(older: [T], middle: [T], newer: [T], on: Day, day: fn(T) -> Day) {
  require every it in middle { day(it) == on }
  claim identical(
    of(older + middle + newer, day),
    ahead_of(older, newer, on, day) + middle + behind(older, newer, on, day),
  )
  decreases older.size + middle.size + newer.size

  if newer.last() is some(last) {
    rest = newer[..newer.size - 1]
    splits(older, middle, rest, on, day)
    sides(older, rest, on, day)
    (ahead, after) = (ahead_of(older, rest, on, day), behind(older, rest, on, day))
    slot_in_one_side(ahead + middle, after, last, day)
    slot_in_one_side(ahead, middle + after, last, day)
  } else if middle.last() is some(last) {
    rest = middle[..middle.size - 1]
    splits(older, rest, newer, on, day)
    sides(older, newer, on, day)
    slot_in_one_side(
      ahead_of(older, newer, on, day) + rest,
      behind(older, newer, on, day),
      last,
      day,
    )
  } else if older.last() is some(last) {
    rest = older[..older.size - 1]
    splits(rest, middle, newer, on, day)
    sides(rest, newer, on, day)
    slot_in_one_side(ahead_of(rest, newer, on, day), behind(rest, newer, on, day), last, day)
  }
}

pub proof fn sides<T: Exact>(older: [T], newer: [T], on: Day, day: fn(T) -> Day) {
  claim every it in ahead_of(older, newer, on, day) {
    (older.has(it) and day(it) <= on) or (newer.has(it) and day(it) < on)
  }

  claim every it in behind(older, newer, on, day) {
    (older.has(it) and day(it) > on) or (newer.has(it) and day(it) >= on)
  }

  keeps_the_items(older.filter(it => day(it) <= on) + newer.filter(it => day(it) < on), day)
  keeps_the_items(older.filter(it => day(it) > on) + newer.filter(it => day(it) >= on), day)
}

// A day's items come between those of earlier days and those of later ones, as they were written.
pub proof fn around_a_day<T: Exact>(items: [T], on: Day, day: fn(T) -> Day) {
  claim identical(
    of(items, day),
    of(items.filter(it => day(it) < on), day)
      + items.filter(it => day(it) == on)
      + of(items.filter(it => day(it) > on), day),
  )

  if items.last() is some(last) {
    rest = items[..items.size - 1]
    around_a_day(rest, on, day)
    (sooner, later) = (rest.filter(it => day(it) < on), rest.filter(it => day(it) > on))
    keeps_the_items(sooner, day)
    keeps_the_items(later, day)
    that_day = rest.filter(it => day(it) == on)
    (ahead, after) = (of(sooner, day), of(later, day))
    prove every it in ahead { day(it) < on }
    prove every it in after { day(it) > on }
    if day(last) < on {
      slot_in_one_side(ahead, that_day + after, last, day)
      prove identical(of(items, day), slot_in(ahead, last, day) + that_day + after)
    } else if day(last) == on {
      slot_in_one_side(ahead + that_day, after, last, day)
      prove identical(of(items, day), ahead + that_day + [last] + after)
    } else {
      slot_in_one_side(ahead + that_day, after, last, day)
      prove identical(of(items, day), ahead + that_day + slot_in(after, last, day))
    }
  }
}

proof fn slot_in_one_side<T: Exact>(left: [T], right: [T], item: T, day: fn(T) -> Day) {
  claim if left.all(it => day(it) <= day(item)) {
    identical(slot_in(left + right, item, day), left + slot_in(right, item, day))
  }

  claim if right.all(it => day(it) > day(item)) {
    identical(slot_in(left + right, item, day), slot_in(left, item, day) + right)
  }

  if right.size > 0 { slot_in_one_side(left, right[..right.size - 1], item, day) }
}

pub proof fn keeps_the_last_of_a_day<T: Exact>(items: [T], on: Day, day: fn(T) -> Day) {
  claim identical(
    of(items, day).last_where(it => day(it) == on),
    items.last_where(it => day(it) == on),
  )

  if items.last() is some(last) {
    keeps_the_last_of_a_day(items[..items.size - 1], on, day)
    slots_in_last_of_its_day(of(items[..items.size - 1], day), last, on, day)
  }
}

proof fn slots_in_last_of_its_day<T: Exact>(sorted: [T], item: T, on: Day, day: fn(T) -> Day) {
  claim identical(
    slot_in(sorted, item, day).last_where(it => day(it) == on),
    (sorted + [item]).last_where(it => day(it) == on),
  )

  if sorted.size > 0 {
    slots_in_last_of_its_day(sorted[..sorted.size - 1], item, on, day)
  }
}
