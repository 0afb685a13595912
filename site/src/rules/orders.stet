// What's been ordered and hasn't come. A delivery fills the oldest orders first, so nobody has to
// say which order a carton belongs to.
import ./amounts { Amount, EnteredAmount }
import ./date_order
import ./diary { Diary }
import ./entries { Entry, Order, OrderLine }
import ./order_spec { amount_in, filled, on_order, places, queued, unfilled }

// What one order is still owed of one supply.
pub data Owed { order: Int, amount: Amount }

pub fn total(owed: [Owed]) -> Amount { owed.sum(it => it.amount) }

// Returns each order of the supply, oldest first. `entries` are in the order that they happened.
pub fn owed(entries: [Entry], supply: Int) -> List<Owed> {
  claim result.sum(it => it.amount) == on_order(entries, supply)
  claim result.size == places(entries, supply).size
  claim every i, at in places(entries, supply) {
    result[i].order == entries[at].id and result[i].amount == unfilled(entries, at, supply)
  }

  var found = List<Owed>()
  for done, entry in entries {
    invariant found.sum(it => it.amount) == on_order(entries[..done], supply)
    invariant found.size == places(entries[..done], supply).size
    invariant every i, at in places(entries[..done], supply) {
      found[i].order == entries[at].id
        and found[i].amount == unfilled(entries[..done], at, supply)
        and found[..i + 1].sum(it => it.amount) == queued(entries[..done], at, supply)
    }

    amount = ordered(entry, supply)
    if amount > 0 { found.push(Owed { order: entry.id, amount }) }
    fill(edit found, received(entry, supply))
  }

  found
}

fn ordered(entry: Entry, supply: Int) -> Amount {
  claim result == order_spec.ordered(entry, supply)

  :order(order) = entry.event else return 0
  order.lines.first_where(line => line.supply == supply)?.amount else 0
}

fn received(entry: Entry, supply: Int) -> Amount {
  claim result == order_spec.received(entry, supply)

  :delivery(delivery) = entry.event else return 0
  if delivery.is_extra { return 0 }
  delivery.lines.first_where(line => line.supply == supply)?.amount else 0
}

fn fill(edit waiting: List<Owed>, delivered: Amount) {
  spec before = (old waiting).sum(it => it.amount)
  claim waiting.sum(it => it.amount) == max(0, before - delivered)
  claim waiting.size == old waiting.size
  claim every i, it in old waiting {
    to_come = max(0, (old waiting)[..i + 1].sum(older => older.amount) - delivered)
    waiting[i].order == it.order
      and waiting[i].amount == min(it.amount, to_come)
      and waiting[..i + 1].sum(older => older.amount) == to_come
  }

  var left = delivered
  for at in 0..waiting.size {
    invariant waiting.sum(it => it.amount) - left == before - delivered
    invariant left == max(0, delivered - (old waiting)[..at].sum(it => it.amount))
    invariant every i, it in old waiting {
      to_come = max(0, (old waiting)[..i + 1].sum(older => older.amount) - delivered)
      waiting[i].order == it.order
        and waiting[i].amount == if i < at { min(it.amount, to_come) } else { it.amount }
    }

    if left == 0 { return }
    part = min(left, waiting[at].amount)
    waiting[at].amount -= part
    left -= part
  }
}

// Returns the diary's orders and deliveries, in the order that they happened.
pub fn book(diary: Diary) -> List<Entry> {
  claim result == order_spec.book(diary.entries)

  sorted = diary.entries.filter(it => it.event is :order(_) | :delivery(_)).sorted_by(it => it.day)
  proof date_order.is_the_stable_sort(
    sorted,
    diary.entries.filter(order_spec.is_booked),
    order_spec.day_of,
  )
  sorted
}

pub fn still_owed(entries: [Entry], order: Int, supply: Int) -> Amount {
  claim every at in 0..entries.size {
    if every i, it in entries { (it.id == order) == (i == at) } {
      result == unfilled(entries, at, supply)
    }
  }

  owed(entries, supply).first_where(it => it.order == order)?.amount else 0
}

// Cuts an order down to what has come, so that the rest can be drafted again.
pub fn give_up_on(edit diary: Diary, id: Int) {
  spec before = order_spec.book(old diary.entries)

  // What that order was still owed comes off what's on order, and nothing else does.
  claim every at, it in before {
    if it.id == id and it.event is :order(_) {
      every supply: Int {
        on_order(order_spec.book(diary.entries), supply)
          == on_order(before, supply) - unfilled(before, at, supply)
      }
    }
  }

  claim every it in old diary.entries { it.id == id or diary.entries.has(it) }
  claim every it in diary.entries { it.id == id or (old diary.entries).has(it) }
  claim diary.differs_only_in_entries(old diary)

  proof date_order.keeps_the_items(diary.entries.filter(order_spec.is_booked), order_spec.day_of)
  entry = diary.entry(id) else return
  :order(order) = entry.event else return
  spec written = diary.entries.find_where(it => it.id == id) else 0
  proof order_spec.is_booked_once(diary.entries, written)
  lines = what_came(entry, order, book(diary))
  if lines.is_empty() {
    diary.erase(id)
  } else {
    diary.write(entry.day, :order(Order { lines }), replacing: id)
  }

  spec instead = if diary.entries.size < old diary.entries.size {
    []
  } else {
    [diary.entries[written]]
  }

  prove every supply: Int {
    on_order(order_spec.book(diary.entries), supply)
      == on_order(before, supply)
        - unfilled(before, order_spec.place_of(old diary.entries, written), supply)
  } by {
    order_spec.cutting_an_order(old diary.entries, written, instead, diary.entries, supply)
  }
}

// Returns the order's lines, each cut down to what has been delivered.
fn what_came(entry: Entry, order: Order, entries: [Entry]) -> List<OrderLine> {
  spec at = entries.find(entry) else 0
  proved require entry.event == :order(order) and entries.has(entry)
  proved require every i, it in entries { (it.id == entry.id) == (i == at) }
  claim every supply: Int { amount_in(result, supply) == filled(entries, at, supply) }

  var lines = List<OrderLine>()
  for done, line in order.lines {
    invariant every it in lines { it.amount == filled(entries, at, it.supply) }
    invariant every it in order.lines[..done] {
      filled(entries, at, it.supply) == 0 or lines.any(kept => kept.supply == it.supply)
    }

    came = ordered(entry, line.supply) - still_owed(entries, entry.id, line.supply)
    if came > 0 { lines.push(OrderLine { ..line, amount: came }) }
  }

  lines
}
