// What the diary's orders and deliveries mean, for the claims in orders.stet and draft.stet. None
// of this is built.
import ./date_order
import ./days { Day }
import ./entries { Entry, OrderLine }
import ./filling
import ./trucks { Schedule }

// The orders and deliveries, by date and then as they were written.
pub spec fn book(all: [Entry]) -> [Entry] { date_order.of(all.filter(is_booked), day_of) }

pub spec fn is_booked(entry: Entry) -> Bool { entry.event is :order(_) | :delivery(_) }

pub spec fn day_of(entry: Entry) -> Day { entry.day }

pub spec fn ordered(entry: Entry, supply: Int) -> Int {
  claim result >= 0

  match entry.event {
    :order(order) => amount_in(order.lines, supply)
    else => 0
  }
}

pub spec fn amount_in(lines: [OrderLine], supply: Int) -> Int {
  lines.first_where(it => it.supply == supply)?.amount else 0
}

// A gift fills no order.
pub spec fn received(entry: Entry, supply: Int) -> Int {
  claim result >= 0

  match entry.event {
    :delivery(delivery) if not delivery.is_extra =>
      delivery.lines.first_where(it => it.supply == supply)?.amount else 0
    else => 0
  }
}

pub spec fn fills_orders(entry: Entry) -> Bool {
  entry.event is :delivery(delivery) and not delivery.is_extra
}

pub spec fn all_ordered(entries: [Entry], supply: Int) -> Int {
  entries.sum(it => ordered(it, supply))
}

pub spec fn all_received(entries: [Entry], supply: Int) -> Int {
  entries.sum(it => received(it, supply))
}

// Goods stay on order until they're delivered. What comes over and above isn't set against an order
// that's placed later.
pub spec fn on_order(entries: [Entry], supply: Int) -> Int {
  claim result >= 0

  last = entries.last() else return 0
  before = on_order(entries[..entries.size - 1], supply)
  max(0, before + ordered(last, supply) - received(last, supply))
}

// What's on order has gone up by just `goods`.
pub spec fn is_added(goods: [OrderLine], before: [Entry], after: [Entry]) -> Bool {
  every supply: Int {
    on_order(book(after), supply) == on_order(book(before), supply) + amount_in(goods, supply)
  }
}

// No delivery that has already come can fill the new entry.
pub spec fn is_written_last(before: [Entry], after: [Entry]) -> Bool {
  after.last() is some(added) and every it in before { not fills_orders(it) or it.day <= added.day }
}

// The truck that an order was expected on when a delivery was logged.
pub spec fn truck_then(entry: Entry, logged: Entry) -> Int {
  :order(order) = entry.event else return 0
  :delivery(delivery) = logged.event else return 0
  since = order.moves.first_where(it => it.next_id > logged.id)
  max(delivery.next_truck, since?.from else order.truck)
}

pub spec fn trucks_then(earlier: [Entry], logged: Entry) -> [Int] {
  earlier.map(it => truck_then(it, logged))
}

// What's still to come of each entry.
pub spec fn owed(entries: [Entry], supply: Int) -> [Int] {
  claim result.size == entries.size and result.sum() == on_order(entries, supply)
  claim every at, it in entries { 0 <= result[at] <= ordered(it, supply) }

  last = entries.last() else return []
  earlier = entries[..entries.size - 1]
  filling.after_delivery(owed(earlier, supply), trucks_then(earlier, last), received(last, supply))
    + [ordered(last, supply)]
}

pub spec fn unfilled(entries: [Entry], at: Int, supply: Int) -> Int { owed(entries, supply)[at] }

pub spec fn filled(entries: [Entry], at: Int, supply: Int) -> Int {
  ordered(entries[at], supply) - unfilled(entries, at, supply)
}

// Where the orders for the supply are.
pub spec fn places(entries: [Entry], supply: Int) -> [Int] {
  claim every at in result { 0 <= at < entries.size and ordered(entries[at], supply) > 0 }
  claim every at, it in entries { ordered(it, supply) == 0 or result.has(at) }

  last = entries.last() else return []
  earlier = places(entries[..entries.size - 1], supply)
  if ordered(last, supply) > 0 { earlier + [entries.size - 1] } else { earlier }
}

// An order whose truck has come is expected on the next.
pub spec fn is_due(entry: Entry, next_truck: Int, schedule: Schedule, day: Day) -> Bool {
  :order(order) = entry.event else return false
  day == schedule.exact_day(order.truck - next_truck)
}

pub spec fn sum_due(
  entries: [Entry],
  amounts: [Int],
  next_truck: Int,
  schedule: Schedule,
  day: Day,
) -> Int {
  require amounts.size == entries.size

  last = entries.last() else return 0
  at = entries.size - 1
  sum_due(entries[..at], amounts[..at], next_truck, schedule, day)
    + if is_due(last, next_truck, schedule, day) { amounts[at] } else { 0 }
}

pub spec fn due_on(
  entries: [Entry],
  supply: Int,
  next_truck: Int,
  schedule: Schedule,
  day: Day,
) -> Int {
  sum_due(entries, owed(entries, supply), next_truck, schedule, day)
}

// While no more comes than was on order, nothing is over and above, so the amounts simply add up.
proof fn adds_up(older: [Entry], newer: [Entry], supply: Int) {
  require all_received(newer, supply) <= on_order(older, supply)
  claim on_order(older + newer, supply)
    == on_order(older, supply) + all_ordered(newer, supply) - all_received(newer, supply)

  if newer.size > 0 { adds_up(older, newer[..newer.size - 1], supply) }
}

proof fn cutting_in_the_book(
  older: [Entry],
  order: Entry,
  instead: [Entry],
  newer: [Entry],
  supply: Int,
) {
  spec before = older + [order] + newer
  spec cut = ordered(order, supply) - all_ordered(instead, supply)

  require instead.size <= 1 and every it in [order] + instead { it.event is :order(_) }
  require 0 <= cut <= unfilled(before, older.size, supply)

  claim on_order(older + instead + newer, supply) == on_order(before, supply) - cut

  // The part that's cut was on order all along, so no delivery was over and above without it.
  if newer.size > 0 {
    cutting_in_the_book(older, order, instead, newer[..newer.size - 1], supply)
  } else {
    adds_up(older, instead, supply)
  }
}

// Changing the orders or deliveries of one day leaves the rest of the book as it was.
proof fn book_around(older: [Entry], middle: [Entry], newer: [Entry], day: Day) {
  require every it in middle { is_booked(it) and it.day == day }
  claim book(older + middle + newer)
    == ahead_of(older, newer, day) + middle + behind(older, newer, day)
  claim every it in ahead_of(older, newer, day) + behind(older, newer, day) {
    (older + newer).has(it)
  }

  prove (older + middle + newer).filter(is_booked)
    == older.filter(is_booked) + middle + newer.filter(is_booked)

  date_order.splits(older.filter(is_booked), middle, newer.filter(is_booked), day, day_of)
  date_order.sides(older.filter(is_booked), newer.filter(is_booked), day, day_of)
}

spec fn ahead_of(older: [Entry], newer: [Entry], day: Day) -> [Entry] {
  date_order.ahead_of(older.filter(is_booked), newer.filter(is_booked), day, day_of)
}

spec fn behind(older: [Entry], newer: [Entry], day: Day) -> [Entry] {
  date_order.behind(older.filter(is_booked), newer.filter(is_booked), day, day_of)
}

// Where the diary's entry `written` is in the book.
pub spec fn place_of(all: [Entry], written: Int) -> Int {
  ahead_of(all[..written], all[written + 1..], all[written].day).size
}

pub proof fn is_booked_once(all: [Entry], written: Size) {
  require written < all.size and is_booked(all[written])
  require every i, it in all { (it.id == all[written].id) == (i == written) }
  claim book(all).get(place_of(all, written)) == all[written]
  claim every i, it in book(all) { (it.id == all[written].id) == (i == place_of(all, written)) }

  book_around(all[..written], [all[written]], all[written + 1..], all[written].day)
}

pub proof fn cutting_an_order(
  all: [Entry],
  written: Size,
  instead: [Entry],
  after: [Entry],
  supply: Int,
) {
  require written < all.size and after == all[..written] + instead + all[written + 1..]

  spec order = all[written]
  spec owed = unfilled(book(all), place_of(all, written), supply)

  require instead.size <= 1
    and every it in [order] + instead { it.event is :order(_) and it.day == order.day }
  require all_ordered(instead, supply) == ordered(order, supply) - owed

  claim on_order(book(after), supply) == on_order(book(all), supply) - owed

  (older, newer) = (all[..written], all[written + 1..])
  book_around(older, [order], newer, order.day)
  book_around(older, instead, newer, order.day)
  cutting_in_the_book(
    ahead_of(older, newer, order.day),
    order,
    instead,
    behind(older, newer, order.day),
    supply,
  )
}

pub proof fn adding_an_order(all: [Entry], order: Entry, supply: Int) {
  require order.event is :order(_)
    and every it in all { not fills_orders(it) or it.day <= order.day }
  claim on_order(book(all + [order]), supply)
    == on_order(book(all), supply) + ordered(order, supply)

  (older, newer) = (ahead_of(all, [], order.day), behind(all, [], order.day))
  book_around(all, [], [], order.day)
  book_around(all, [order], [], order.day)
  date_order.sides(all.filter(is_booked), [], order.day, day_of)
  prove every it in newer { received(it, supply) == 0 }
  adds_up(older, newer, supply)
  adds_up(older + [order], newer, supply)
}

// With no delivery after it, a new order adds to its own truck and changes no other.
pub proof fn adding_to_a_truck(
  all: [Entry],
  order: Entry,
  supply: Int,
  next_truck: Int,
  schedule: Schedule,
  day: Day,
) {
  require order.event is :order(_)
    and every it in all { not fills_orders(it) or it.day <= order.day }
  claim due_on(book(all + [order]), supply, next_truck, schedule, day)
    == due_on(book(all), supply, next_truck, schedule, day)
      + if is_due(order, next_truck, schedule, day) { ordered(order, supply) } else { 0 }

  (older, newer) = (ahead_of(all, [], order.day), behind(all, [], order.day))
  book_around(all, [], [], order.day)
  book_around(all, [order], [], order.day)
  date_order.sides(all.filter(is_booked), [], order.day, day_of)
  adding_in_the_book(older, order, newer, supply, next_truck, schedule, day)
}

proof fn adding_in_the_book(
  older: [Entry],
  order: Entry,
  newer: [Entry],
  supply: Int,
  next_truck: Int,
  schedule: Schedule,
  day: Day,
) {
  require every it in [order] + newer { received(it, supply) == 0 }
  claim due_on(older + [order] + newer, supply, next_truck, schedule, day)
    == due_on(older + newer, supply, next_truck, schedule, day)
      + if is_due(order, next_truck, schedule, day) { ordered(order, supply) } else { 0 }

  if newer.size > 0 {
    adding_in_the_book(older, order, newer[..newer.size - 1], supply, next_truck, schedule, day)
  }
}

// It's the same order, and every delivery so far found it on the same truck.
pub spec fn is_only_moved(was: Entry, now: Entry, others: [Entry]) -> Bool {
  was.event is :order(before)
    and now.event is :order(after)
    and before.lines == after.lines
    and was.day == now.day
    and every it in others { truck_then(was, it) == truck_then(now, it) }
}

pub proof fn moving_an_order(older: [Entry], was: Entry, now: Entry, newer: [Entry], supply: Int) {
  require is_only_moved(was, now, older + newer)
  claim owed(book(older + [now] + newer), supply) == owed(book(older + [was] + newer), supply)

  book_around(older, [was], newer, was.day)
  book_around(older, [now], newer, was.day)
  moving_in_the_book(
    ahead_of(older, newer, was.day),
    was,
    now,
    behind(older, newer, was.day),
    supply,
  )
}

proof fn moving_in_the_book(older: [Entry], was: Entry, now: Entry, newer: [Entry], supply: Int) {
  require is_only_moved(was, now, newer)
  claim owed(older + [now] + newer, supply) == owed(older + [was] + newer, supply)

  if newer.last() is some(last) {
    earlier = newer[..newer.size - 1]
    moving_in_the_book(older, was, now, earlier, supply)
    prove trucks_then(older + [now] + earlier, last) == trucks_then(older + [was] + earlier, last)
  }
}
