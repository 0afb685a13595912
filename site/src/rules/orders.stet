// What's been ordered and hasn't come. A delivery fills the earliest truck's orders first, and of
// those the oldest, so nobody has to say which order a carton belongs to.
import ./amounts { Amount }
import ./date_order
import ./days { Day, EnteredDay }
import ./diary { Diary }
import ./entries { Delivery, Entry, Move, Order, OrderLine, TruckNumber }
import ./filling
import ./order_spec { amount_in, filled, on_order, places, unfilled }
import ./trucks { Schedule, Turn }

// What one order is still owed of one supply, and the truck that it's now expected on.
pub data Owed { order: Int, turn: Turn, amount: Amount }

pub fn total(owed: [Owed]) -> Amount { owed.sum(it => it.amount) }

pub fn due_on(owed: [Owed], trucks: Schedule, day: Day) -> Amount {
  claim result == exact_due(owed, trucks, day)

  owed.sum(it => if trucks.day_of(it.turn) == day { it.amount } else { 0 })
}

pub spec fn exact_due(owed: [Owed], trucks: Schedule, day: Day) -> Int {
  claim result >= 0

  owed.sum(it => if trucks.exact_day(it.turn) == day { it.amount } else { 0 })
}

// Returns each order of the supply, oldest first. `entries` are in the order that they happened.
pub fn owed(entries: [Entry], supply: Int, next_truck: TruckNumber) -> List<Owed> {
  claim result.sum(it => it.amount) == on_order(entries, supply)
  claim result.size == places(entries, supply).size
  claim every i, at in places(entries, supply) {
    result[i].order == entries[at].id and result[i].amount == unfilled(entries, at, supply)
  }

  // What each order is owed is due on its own truck's day, and on no other.
  claim every schedule: Schedule {
    every day: Day {
      exact_due(result, schedule, day)
        == order_spec.due_on(entries, supply, next_truck, schedule, day)
    }
  }

  to_come = still_owed(entries, supply)
  var found = List<Owed>()
  for at, entry in entries {
    invariant found.sum(it => it.amount) == to_come[..at].sum()
    invariant found.size == places(entries[..at], supply).size
    invariant every i, place in places(entries[..at], supply) {
      found[i].order == entries[place].id and found[i].amount == to_come[place]
    }

    invariant every schedule: Schedule {
      every day: Day {
        exact_due(found, schedule, day)
          == order_spec.sum_due(entries[..at], to_come[..at], next_truck, schedule, day)
      }
    }

    :order(order) = entry.event else continue
    if ordered(entry, supply) == 0 { continue }
    found.push(Owed {
      order: entry.id,
      turn: max(0, order.truck - next_truck),
      amount: to_come[at],
    })
  }

  found
}

// Has an amount for each entry.
fn still_owed(entries: [Entry], supply: Int) -> List<Amount> {
  claim result == order_spec.owed(entries, supply)

  var found = List<Amount>()
  for done, entry in entries {
    fill(edit found, entries[..done], entry, received(entry, supply))
    found.push(ordered(entry, supply))
  }

  found
}

// `waiting` has what each of the `earlier` entries is still owed.
fn fill(edit waiting: List<Amount>, earlier: [Entry], delivery: Entry, delivered: Amount) {
  proved require waiting.size == earlier.size

  spec on_trucks = order_spec.trucks_then(earlier, delivery)
  claim waiting == filling.after_delivery(old waiting, on_trucks, delivered)

  var left = delivered
  while left > 0 {
    invariant waiting.size == earlier.size
    invariant filling.after_delivery(waiting, on_trucks, left)
      == filling.after_delivery(old waiting, on_trucks, delivered)

    at = first_in_line(waiting, earlier, delivery) else return
    part = min(left, waiting[at])
    waiting[at] -= part
    left -= part
  }
}

fn first_in_line(waiting: [Amount], earlier: [Entry], delivery: Entry) -> Size? {
  proved require waiting.size == earlier.size

  spec on_trucks = order_spec.trucks_then(earlier, delivery)
  claim filling.is_first(result else -1, waiting, on_trucks)

  var first: Size? = none
  for at, amount in waiting {
    if amount == 0 { continue }
    truck = truck_then(earlier[at], delivery)
    if first is some(other) and truck_then(earlier[other], delivery) <= truck { continue }
    first = at
  }

  first
}

// Returns the truck that an order was expected on when a delivery was logged.
pub fn truck_then(entry: Entry, logged: Entry) -> Int {
  claim result == order_spec.truck_then(entry, logged)

  :order(order) = entry.event else return 0
  :delivery(delivery) = logged.event else return 0
  truck = order.moves.first_where(move => logged.id < move.next_id)?.from else order.truck
  max(truck, delivery.next_truck)
}

fn ordered(entry: Entry, supply: Int) -> Amount {
  claim result == order_spec.ordered(entry, supply)

  :order(order) = entry.event else return 0
  order.lines.first_where(line => line.supply == supply)?.amount else 0
}

fn received(entry: Entry, supply: Int) -> Amount {
  claim result == order_spec.received(entry, supply)

  :delivery(delivery) = entry.event else return 0
  if delivery.is_extra { return 0 }
  delivery.lines.first_where(line => line.supply == supply)?.amount else 0
}

// Returns the diary's orders and deliveries, in the order that they happened.
pub fn book(diary: Diary) -> List<Entry> {
  claim result == order_spec.book(diary.entries)

  sorted = diary.entries.filter(it => it.event is :order(_) | :delivery(_)).sorted_by(it => it.day)
  proof date_order.is_the_stable_sort(
    sorted,
    diary.entries.filter(order_spec.is_booked),
    order_spec.day_of,
  )
  sorted
}

// Logs a delivery, or corrects the one that it's `replacing`.
pub fn log_delivery(edit diary: Diary, delivery: Delivery, day: EnteredDay, replacing: Int?) {
  next_truck = match diary.entries.first_where(it => it.id == replacing)?.event {
    some(:delivery(was)) => was.next_truck
    else => diary.next_truck
  }

  diary.write(day, :delivery(Delivery { ..delivery, next_truck }), replacing)
}

// Returns one of the diary's orders, put on the truck that has this turn.
pub fn moved(order: Order, turn: Turn, diary: Diary) -> Order {
  claim diary.turn_of(result.truck) == turn and result.lines == order.lines

  if diary.turn_of(order.truck) == turn { return order }
  move = Move { from: order.truck, next_id: diary.next_id }
  Order { ..order, truck: diary.next_truck + turn, moves: order.moves + [move] }
}

// Cuts an order down to what has come, so that the rest can be drafted again.
pub fn give_up_on(edit diary: Diary, id: Int) {
  spec before = order_spec.book(old diary.entries)

  // What that order was still owed comes off what's on order, and nothing else does.
  claim every at, it in before {
    if it.id == id and it.event is :order(_) {
      every supply: Int {
        on_order(order_spec.book(diary.entries), supply)
          == on_order(before, supply) - unfilled(before, at, supply)
      }
    }
  }

  claim every it in old diary.entries { it.id == id or diary.entries.has(it) }
  claim every it in diary.entries { it.id == id or (old diary.entries).has(it) }
  claim diary.differs_only_in_entries(old diary)

  proof date_order.keeps_the_items(diary.entries.filter(order_spec.is_booked), order_spec.day_of)
  entry = diary.entry(id) else return
  :order(order) = entry.event else return
  spec written = diary.entries.find_where(it => it.id == id) else 0
  proof order_spec.is_booked_once(diary.entries, written)
  lines = what_came(entry, order, book(diary))
  if lines.is_empty() {
    diary.erase(id)
  } else {
    diary.write(entry.day, :order(Order { ..order, lines }), replacing: id)
  }

  spec instead = if diary.entries.size < old diary.entries.size {
    []
  } else {
    [diary.entries[written]]
  }

  prove every supply: Int {
    on_order(order_spec.book(diary.entries), supply)
      == on_order(before, supply)
        - unfilled(before, order_spec.place_of(old diary.entries, written), supply)
  } by {
    order_spec.cutting_an_order(old diary.entries, written, instead, diary.entries, supply)
  }
}

// Returns the order's lines, each cut down to what has been delivered.
fn what_came(entry: Entry, order: Order, entries: [Entry]) -> List<OrderLine> {
  spec at = entries.find(entry) else 0
  proved require entry.event == :order(order) and entries.has(entry)
  proved require every i, it in entries { (it.id == entry.id) == (i == at) }
  claim every supply: Int { amount_in(result, supply) == filled(entries, at, supply) }

  place = entries.find_where(it => it.id == entry.id) else panic("the order isn't in the book")
  var lines = List<OrderLine>()
  for done, line in order.lines {
    invariant every it in lines { it.amount == filled(entries, at, it.supply) }
    invariant every it in order.lines[..done] {
      filled(entries, at, it.supply) == 0 or lines.any(kept => kept.supply == it.supply)
    }

    came = ordered(entry, line.supply) - still_owed(entries, line.supply)[place]
    if came > 0 { lines.push(OrderLine { ..line, amount: came }) }
  }

  lines
}
