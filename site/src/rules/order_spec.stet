// What the diary's orders and deliveries mean, for the claims in orders.stet and draft.stet. None
// of this is built.
import ./date_order
import ./days { Day }
import ./entries { Entry }

// The orders and deliveries, by date and then as they were written.
pub spec fn book(all: [Entry]) -> [Entry] { date_order.of(all.filter(is_booked), day_of) }

pub spec fn is_booked(entry: Entry) -> Bool { entry.event is :order(_) | :delivery(_) }

pub spec fn day_of(entry: Entry) -> Day { entry.day }

pub spec fn ordered(entry: Entry, supply: Int) -> Int {
  claim result >= 0

  match entry.event {
    :order(order) => order.lines.first_where(it => it.supply == supply)?.amount else 0
    else => 0
  }
}

// A gift fills no order.
pub spec fn received(entry: Entry, supply: Int) -> Int {
  claim result >= 0

  match entry.event {
    :delivery(delivery) if not delivery.is_extra =>
      delivery.lines.first_where(it => it.supply == supply)?.amount else 0
    else => 0
  }
}

pub spec fn all_ordered(entries: [Entry], supply: Int) -> Int {
  entries.sum(it => ordered(it, supply))
}

pub spec fn all_received(entries: [Entry], supply: Int) -> Int {
  entries.sum(it => received(it, supply))
}

// Goods stay on order until they're delivered. What comes over and above isn't set against an order
// that's placed later.
pub spec fn on_order(entries: [Entry], supply: Int) -> Int {
  claim result >= 0

  last = entries.last() else return 0
  before = on_order(entries[..entries.size - 1], supply)
  max(0, before + ordered(last, supply) - received(last, supply))
}

// What's still to come of the order `entries[at]` and of all the older ones, which are filled
// first.
pub spec fn queued(entries: [Entry], at: Int, supply: Int) -> Int {
  max(0, on_order(entries[..at + 1], supply) - all_received(entries[at + 1..], supply))
}

// What's still to come of that order alone.
pub spec fn unfilled(entries: [Entry], at: Int, supply: Int) -> Int {
  min(ordered(entries[at], supply), queued(entries, at, supply))
}

// Where the orders for the supply are.
pub spec fn places(entries: [Entry], supply: Int) -> [Int] {
  claim every at in result { 0 <= at < entries.size and ordered(entries[at], supply) > 0 }
  claim every at, it in entries { ordered(it, supply) == 0 or result.has(at) }

  last = entries.last() else return []
  earlier = places(entries[..entries.size - 1], supply)
  if ordered(last, supply) > 0 { earlier + [entries.size - 1] } else { earlier }
}
