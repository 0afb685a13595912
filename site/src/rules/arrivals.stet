// What a delivery's form fills in for the coordinator: how much of each supply came, and how its
// shelf stood.
import ./amounts { Amount, EnteredAmount }
import ./days { Day }
import ./diary { Diary }
import ./entries { Shelf }
import ./outlook { Outlook }
import ./supplies { Supply }

// What an order that was placed on `day` is still owed on the next truck.
data Owing { day: Day, amount: Amount }

// What the diary says of one supply. `counts` has each day's last count.
pub type Facts {
  pub readonly supply: Supply,
  owing: List<Owing> = [],
  counts: Map<Day, Amount> = Map(),
  queried_on: List<Day>,
}

// A delivery that's being corrected can be only in a count that was written before it.
pub fn Facts.of(it: Outlook, diary: Diary, correcting: Int? = none) -> Facts {
  var facts = Facts {
    supply: it.supply,
    queried_on: it.history.queries.map(query => query.count.day),
  }

  for owed in it.owed {
    order = diary.entry(owed.order) else panic("the order isn't in the diary")
    if owed.turn == 0 {
      facts.owing.push(Owing { day: order.day, amount: owed.amount })
    }
  }

  for entry in diary.entries {
    if entry.id == correcting { break }
    if entry.event is :count(count) and count.supply == it.supply.id {
      facts.counts[entry.day] = count.amount
    }
  }

  facts
}

// Says whether a new delivery is filled in with what's expected. A gift isn't what was on order,
// and nor is a delivery that's `explaining` the query of a supply of which none was.
pub fn is_from_orders(all: [Facts], day: Day, is_extra: Bool, explaining: Int?) -> Bool {
  not is_extra and all.all(it => it.supply.id != explaining or it.expected_by(day) > 0)
}

// Returns what's expected on the next truck, from the orders that were placed by `day`.
pub fn Facts.expected_by(self, day: Day) -> EnteredAmount {
  EnteredAmount.of(@owing.filter(it => it.day <= day).sum(it => it.amount)) else 0
}

pub fn Facts.has_count_on(self, day: Day) -> Bool { @counts.has(day) }

// Returns the two boxes, as they're shown and saved. Each is none until it's given by hand.
pub fn Facts.boxes(
  self,
  day: Day,
  came: EnteredAmount?,
  was_empty: Bool? = none,
  is_in_count: Bool? = none,
) -> Shelf {
  count = @counts.get(day) else return Shelf.of(was_empty else false, false)

  // If that day's count is queried, it was most likely made after unpacking.
  is_counted = is_in_count else @queried_on.has(day)

  // A count with no more in it than these goods leaves no room for older stock.
  seems_empty = is_counted and came is some(amount) and count <= amount
  Shelf.of(was_empty else seems_empty, is_counted)
}
