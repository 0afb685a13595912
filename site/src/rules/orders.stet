// What's been ordered and hasn't come. A delivery fills the earliest truck's orders first, and of
// those the oldest, so nobody has to say which order a carton belongs to.
import ./amounts { Amount }
import ./date_order
import ./days { Day, EnteredDay }
import ./diary { Diary }
import ./entries { Delivery, Entry, Move, Order, OrderLine, TruckNumber }
import ./filling
import ./order_spec { amount_in, filled, is_added, is_written_last, on_order, places, unfilled }
import ./trucks { Schedule, Turn }

// What one order is still owed of one supply, and the truck that it's now expected on.
pub data Owed { order: Int, turn: Turn, amount: Amount }

pub fn total(owed: [Owed]) -> Amount { owed.sum(it => it.amount) }

pub fn due_on(owed: [Owed], trucks: Schedule, day: Day) -> Amount {
  claim result == exact_due(owed, trucks, day)

  owed.sum(it => if trucks.day_of(it.turn) == day { it.amount } else { 0 })
}

pub spec fn exact_due(owed: [Owed], trucks: Schedule, day: Day) -> Int {
  claim result >= 0

  owed.sum(it => if trucks.exact_day(it.turn) == day { it.amount } else { 0 })
}

// Returns each order of the supply, oldest first. `entries` are in the order that they happened.
pub fn owed(entries: [Entry], supply: Int, next_truck: TruckNumber) -> List<Owed> {
  claim result.sum(it => it.amount) == on_order(entries, supply)
  claim result.size == places(entries, supply).size
  claim every i, at in places(entries, supply) {
    result[i].order == entries[at].id and result[i].amount == unfilled(entries, at, supply)
  }

  // What each order is owed is due on its own truck's day, and on no other.
  claim every schedule: Schedule {
    every day: Day {
      exact_due(result, schedule, day)
        == order_spec.due_on(entries, supply, next_truck, schedule, day)
    }
  }

  to_come = still_owed(entries, supply)
  var found = List<Owed>()
  for at, entry in entries {
    invariant found.sum(it => it.amount) == to_come[..at].sum()
    invariant found.size == places(entries[..at], supply).size
    invariant every i, place in places(entries[..at], supply) {
      found[i].order == entries[place].id and found[i].amount == to_come[place]
    }

    invariant every schedule: Schedule {
      every day: Day {
        exact_due(found, schedule, day)
          == order_spec.sum_due(entries[..at], to_come[..at], next_truck, schedule, day)
      }
    }

    :order(order) = entry.event else continue
    if ordered(entry, supply) == 0 { continue }
    found.push(Owed {
      order: entry.id,
      turn: max(0, order.truck - next_truck),
      amount: to_come[at],
    })
  }

  found
}

// Has an amount for each entry.
fn still_owed(entries: [Entry], supply: Int) -> List<Amount> {
  claim result == order_spec.owed(entries, supply)

  var found = List<Amount>()
  for done, entry in entries {
    fill(edit found, entries[..done], entry, received(entry, supply))
    found.push(ordered(entry, supply))
  }

  found
}

// `waiting` has what each of the `earlier` entries is still owed.
fn fill(edit waiting: List<Amount>, earlier: [Entry], delivery: Entry, delivered: Amount) {
  proved require waiting.size == earlier.size

  spec on_trucks = order_spec.trucks_then(earlier, delivery)
  claim waiting == filling.after_delivery(old waiting, on_trucks, delivered)

  var left = delivered
  while left > 0 {
    invariant waiting.size == earlier.size
    invariant filling.after_delivery(waiting, on_trucks, left)
      == filling.after_delivery(old waiting, on_trucks, delivered)

    at = first_in_line(waiting, earlier, delivery) else return
    part = min(left, waiting[at])
    waiting[at] -= part
    left -= part
  }
}

fn first_in_line(waiting: [Amount], earlier: [Entry], delivery: Entry) -> Size? {
  proved require waiting.size == earlier.size

  spec on_trucks = order_spec.trucks_then(earlier, delivery)
  claim filling.is_first(result else -1, waiting, on_trucks)

  var first: Size? = none
  for at, amount in waiting {
    if amount == 0 { continue }
    truck = truck_then(earlier[at], delivery)
    if first is some(other) and truck_then(earlier[other], delivery) <= truck { continue }
    first = at
  }

  first
}

// Returns the truck that an order was expected on when a delivery was logged.
pub fn truck_then(entry: Entry, logged: Entry) -> Int {
  claim result == order_spec.truck_then(entry, logged)

  :order(order) = entry.event else return 0
  :delivery(delivery) = logged.event else return 0
  truck = order.moves.first_where(move => logged.id < move.next_id)?.from else order.truck
  max(truck, delivery.next_truck)
}

fn ordered(entry: Entry, supply: Int) -> Amount {
  claim result == order_spec.ordered(entry, supply)

  :order(order) = entry.event else return 0
  order.lines.first_where(line => line.supply == supply)?.amount else 0
}

fn received(entry: Entry, supply: Int) -> Amount {
  claim result == order_spec.received(entry, supply)

  :delivery(delivery) = entry.event else return 0
  if delivery.is_extra { return 0 }
  delivery.lines.first_where(line => line.supply == supply)?.amount else 0
}

// Returns the diary's orders and deliveries, in the order that they happened.
pub fn book(diary: Diary) -> List<Entry> {
  claim result == order_spec.book(diary.entries)

  sorted = diary.entries.filter(it => it.event is :order(_) | :delivery(_)).sorted_by(it => it.day)
  proof date_order.is_the_stable_sort(
    sorted,
    diary.entries.filter(order_spec.is_booked),
    order_spec.day_of,
  )
  sorted
}

// Logs a delivery, or corrects the one that it's `replacing`.
pub fn log_delivery(edit diary: Diary, delivery: Delivery, day: EnteredDay, replacing: Int?) {
  next_truck = match diary.entries.first_where(it => it.id == replacing)?.event {
    some(:delivery(was)) => was.next_truck
    else => diary.next_truck
  }

  diary.write(day, :delivery(Delivery { ..delivery, next_truck }), replacing)
}

// Puts all of an order that's placed today on order.
pub fn place(edit diary: Diary, order: Order, today: EnteredDay) {
  claim is_added(order.lines, old diary.entries, diary.entries)
  claim is_written_last(old diary.entries, diary.entries)

  // If the clock has gone back, a delivery that's already come mustn't be taken to fill this order.
  var day = today
  for done, entry in diary.entries {
    invariant every it in diary.entries[..done] { not order_spec.fills_orders(it) or it.day <= day }

    if entry.event is :delivery(delivery) and not delivery.is_extra { day = max(day, entry.day) }
  }

  diary.write(day, :order(order))

  prove every supply: Int {
    order_spec.on_order(order_spec.book(diary.entries), supply)
      == order_spec.on_order(order_spec.book(old diary.entries), supply)
        + order_spec.amount_in(order.lines, supply)
  } by {
    order_spec.adding_an_order(old diary.entries, diary.entries[diary.entries.size - 1], supply)
  }
}

// Logs an order that was placed some other way, or corrects the one that it's `replacing`.
pub fn log_order(
  edit diary: Diary,
  goods: [OrderLine],
  turn: Turn,
  day: EnteredDay,
  today: Day,
  replacing: Int?,
) {
  // All of an order that's placed today goes on order.
  claim if replacing is none and day == today { is_added(goods, old diary.entries, diary.entries) }

  // A choice is dropped just when the order has a new line or a new amount for its supply.
  spec earlier = (old diary).entries.first_where(it => it.id == replacing)
  claim every supply, cartons in old diary.chosen {
    is_new = goods.any(
      line => line.supply == supply
        and not (earlier?.event is some(:order(it)) and it.lines.has(line))
    )
    if is_new { not diary.chosen.has(supply) } else { diary.chosen.get(supply) == cartons }
  }

  // It's expected on the truck that was picked.
  claim diary.entries.any(
    it => it.event is :order(order)
      and order.lines == goods
      and diary.turn_of(order.truck) == turn
      and (earlier is none or it.id == replacing)
  )

  // Moving an order to another truck changes no amount owed, on it or any other.
  spec is_only_moved =
    earlier is some(entry) and entry.day == day and entry.event is :order(it) and it.lines == goods
  claim if is_only_moved {
    every supply: Int {
      order_spec.owed(order_spec.book(diary.entries), supply)
        == order_spec.owed(order_spec.book(old diary.entries), supply)
    }
  }

  was = match diary.entries.first_where(it => it.id == replacing)?.event {
    some(:order(it)) => copy it
    else => Order { lines: [], truck: diary.next_truck + turn }
  }

  new_lines = goods.filter(line => not was.lines.has(line))
  order = Order { ..moved(was, turn, diary), lines: goods }
  if replacing is none and day == today {
    place(edit diary, order, day)
  } else {
    diary.write(day, :order(order), replacing)
  }

  spec before = old diary.entries
  spec at = before.find_where(it => it.id == replacing) else 0
  prove every supply: Int {
    not is_only_moved
      or order_spec.owed(order_spec.book(diary.entries), supply)
        == order_spec.owed(order_spec.book(before), supply)
  } by {
    if is_only_moved {
      order_spec.moving_an_order(
        before[..at],
        before[at],
        diary.entries[at],
        before[at + 1..],
        supply,
      )
    }
  }

  // A number that was chosen before this order would have the same goods ordered again.
  diary.chosen.retain((supply, _) => new_lines.all(line => line.supply != supply))
}

// Returns one of the diary's orders, put on the truck that has this turn.
fn moved(order: Order, turn: Turn, diary: Diary) -> Order {
  claim diary.turn_of(result.truck) == turn and result.lines == order.lines

  if diary.turn_of(order.truck) == turn { return order }
  move = Move { from: order.truck, next_id: diary.next_id }
  Order { ..order, truck: diary.next_truck + turn, moves: order.moves + [move] }
}

// Cuts an order down to what has come, so that the rest can be drafted again.
pub fn give_up_on(edit diary: Diary, id: Int) {
  spec before = order_spec.book(old diary.entries)

  // What that order was still owed comes off what's on order, and nothing else does.
  claim every at, it in before {
    if it.id == id and it.event is :order(_) {
      every supply: Int {
        on_order(order_spec.book(diary.entries), supply)
          == on_order(before, supply) - unfilled(before, at, supply)
      }
    }
  }

  claim every it in old diary.entries { it.id == id or diary.entries.has(it) }
  claim every it in diary.entries { it.id == id or (old diary.entries).has(it) }
  claim diary.differs_only_in_entries(old diary)

  proof date_order.keeps_the_items(diary.entries.filter(order_spec.is_booked), order_spec.day_of)
  entry = diary.entry(id) else return
  :order(order) = entry.event else return
  spec written = diary.entries.find_where(it => it.id == id) else 0
  proof order_spec.is_booked_once(diary.entries, written)
  lines = what_came(entry, order, book(diary))
  if lines.is_empty() {
    diary.erase(id)
  } else {
    diary.write(entry.day, :order(Order { ..order, lines }), replacing: id)
  }

  spec instead = if diary.entries.size < old diary.entries.size {
    []
  } else {
    [diary.entries[written]]
  }

  prove every supply: Int {
    on_order(order_spec.book(diary.entries), supply)
      == on_order(before, supply)
        - unfilled(before, order_spec.place_of(old diary.entries, written), supply)
  } by {
    order_spec.cutting_an_order(old diary.entries, written, instead, diary.entries, supply)
  }
}

// Returns the order's lines, each cut down to what has been delivered.
fn what_came(entry: Entry, order: Order, entries: [Entry]) -> List<OrderLine> {
  spec at = entries.find(entry) else 0
  proved require entry.event == :order(order) and entries.has(entry)
  proved require every i, it in entries { (it.id == entry.id) == (i == at) }
  claim every supply: Int { amount_in(result, supply) == filled(entries, at, supply) }

  place = entries.find_where(it => it.id == entry.id) else panic("the order isn't in the book")
  var lines = List<OrderLine>()
  for done, line in order.lines {
    invariant every it in lines { it.amount == filled(entries, at, it.supply) }
    invariant every it in order.lines[..done] {
      filled(entries, at, it.supply) == 0 or lines.any(kept => kept.supply == it.supply)
    }

    came = ordered(entry, line.supply) - still_owed(entries, line.supply)[place]
    if came > 0 { lines.push(OrderLine { ..line, amount: came }) }
  }

  lines
}
