// What's been ordered and hasn't come. A delivery fills the oldest orders first, so nobody has to
// say which order a carton belongs to.
import ./amounts { Amount, EnteredAmount }
import ./diary { Diary }
import ./entries { Entry, Order, OrderLine }

// What one order is still owed of one supply.
pub data Owed { order: Int, amount: Amount }

pub fn total(owed: [Owed]) -> Amount { owed.sum(it => it.amount) }

// Returns each order of the supply, oldest first. `entries` are in the order that they happened.
pub fn owed(entries: [Entry], supply: Int) -> List<Owed> {
  claim result.sum(it => it.amount) == on_order(entries, supply)

  var found = List<Owed>()
  for entry in entries {
    amount = ordered(entry, supply)
    if amount > 0 { found.push(Owed { order: entry.id, amount }) }
    fill(edit found, received(entry, supply))
  }

  found
}

// Goods stay on order until they're delivered. What comes over and above isn't set against an order
// that's placed later.
pub spec fn on_order(entries: [Entry], supply: Int) -> Int {
  last = entries.last() else return 0
  before = on_order(entries[..entries.size - 1], supply)
  max(0, before + ordered(last, supply) - received(last, supply))
}

fn ordered(entry: Entry, supply: Int) -> Amount {
  :order(order) = entry.event else return 0
  order.lines.first_where(line => line.supply == supply)?.amount else 0
}

fn received(entry: Entry, supply: Int) -> Amount {
  :delivery(delivery) = entry.event else return 0
  if delivery.is_extra { return 0 }
  delivery.lines.first_where(line => line.supply == supply)?.amount else 0
}

fn fill(edit waiting: List<Owed>, delivered: Amount) {
  spec before = (old waiting).sum(it => it.amount)
  claim waiting.sum(it => it.amount) == max(0, before - delivered)

  var left = delivered
  for at in 0..waiting.size {
    invariant waiting.size == old waiting.size
      and every i in 0..at { waiting[i].amount == 0 or left == 0 }
    invariant waiting.sum(it => it.amount) - left == before - delivered

    if left == 0 { return }
    part = min(left, waiting[at].amount)
    waiting[at].amount -= part
    left -= part
  }
}

// Returns the diary's orders and deliveries, in the order that they happened.
pub fn book(diary: Diary) -> List<Entry> {
  diary.entries.filter(it => it.event is :order(_) | :delivery(_)).sorted_by(it => it.day)
}

pub fn still_owed(entries: [Entry], order: Int, supply: Int) -> Amount {
  owed(entries, supply).first_where(it => it.order == order)?.amount else 0
}

// Cuts an order down to what has come, so that the rest can be drafted again.
pub fn give_up_on(edit diary: Diary, id: Int) {
  entry = diary.entry(id) else return
  :order(order) = entry.event else return
  entries = book(diary)
  var lines = List<OrderLine>()
  for line in order.lines {
    came = line.amount - still_owed(entries, id, line.supply)
    if came > 0 { lines.push(OrderLine { ..line, amount: came }) }
  }

  if lines.is_empty() { return diary.erase(id) }
  diary.write(entry.day, :order(Order { lines }), replacing: id)
}
