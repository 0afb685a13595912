// The things that can be written in the diary.
import ./amounts { EnteredAmount }
import ./calendar { Pace }
import ./days { EnteredDay, Weekday }

// Ids rise in the order that entries were written, which settles the order of one day's entries.
pub data Entry { key id: Int, day: EnteredDay, event: Event }

pub type Event =
  | count(Count)
  | delivery(Delivery)
  | order(Order)
  | period(Period)
  | open_days(List<Weekday>)

pub data Count { supply: Int, amount: EnteredAmount, is_confirmed: Bool = false }

// A delivery that `is_extra`, such as a gift, fills no order.
pub data Delivery { lines: List<Arrival>, is_extra: Bool = false }
pub data Arrival { supply: Int, amount: EnteredAmount, shelf: Shelf = :stocked }

// How a shelf stood when a delivery was logged. `already_counted` means that a count from earlier
// that day has these goods in it.
pub type Shelf = stocked | was_empty | already_counted

pub data Order { lines: List<OrderLine> }
pub data OrderLine { supply: Int, amount: EnteredAmount }

// A workshop or a closure, which begins on its entry's day.
pub data Period { last: EnteredDay, pace: Pace, name: Text = "", opens_every_day: Bool = false }

pub fn Event.drop_lines_for(edit self, supply: Int) {
  match edit self {
    :delivery(delivery) => delivery.lines.retain(line => line.supply != supply)
    :order(order) => order.lines.retain(line => line.supply != supply)
    else => {}
  }
}

pub fn Event.has_no_lines(self) -> Bool {
  match self {
    :delivery(delivery) => delivery.lines.is_empty()
    :order(order) => order.lines.is_empty()
    else => false
  }
}

pub fn Event.is_count_of(self, supply: Int) -> Bool {
  self is :count(count) and count.supply == supply
}
