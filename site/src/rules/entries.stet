// The things that can be written in the diary.
import ./amounts { EnteredAmount }
import ./calendar { Pace }
import ./days { EnteredDay, Weekday }

// Ids rise in the order that entries were written, which settles the order of one day's entries.
pub data Entry { key id: Int, day: EnteredDay, event: Event }

pub type Event =
  | count(Count)
  | delivery(Delivery)
  | order(Order)
  | period(Period)
  | open_days(List<Weekday>)

pub data Count { supply: Int, amount: EnteredAmount, is_confirmed: Bool = false }

// Trucks are numbered from 0 as they come, so a truck keeps its number when its date changes.
pub type TruckNumber = Int where it >= 0

// A delivery that `is_extra`, such as a gift, fills no order. `next_truck` is the truck that was
// awaited when the delivery was first logged.
pub data Delivery { lines: List<Arrival>, is_extra: Bool = false, next_truck: TruckNumber = 0 }
pub data Arrival { supply: Int, amount: EnteredAmount, shelf: Shelf = :stocked }

// What the form's two boxes said of a shelf: "Shelf was empty", and "In that day's count", which
// means that a count from earlier that day has these goods in it. `empty_then_counted` is both: the
// shelf was empty, the goods came, and then it was counted.
pub type Shelf = stocked | was_empty | already_counted | empty_then_counted

pub table Shelf.of(was_empty: Bool, is_in_count: Bool) -> Shelf {
  false | false => :stocked
  true  | false => :was_empty
  false | true  => :already_counted
  true  | true  => :empty_then_counted
}

pub fn Shelf.was_found_empty(self) -> Bool { self is :was_empty | :empty_then_counted }

pub fn Shelf.is_in_count(self) -> Bool { self is :already_counted | :empty_then_counted }

// Once its `truck` has come, what an order is still owed is expected on the next.
pub data Order { lines: List<OrderLine>, truck: TruckNumber = 0, moves: List<Move> = [] }
pub data OrderLine { supply: Int, amount: EnteredAmount }

// An order was taken off the truck `from`, just before the entry `next_id` was written. This is
// kept so that the deliveries before then go on filling the orders that they did.
pub data Move { from: TruckNumber, next_id: Int }

// A workshop or a closure, which begins on its entry's day.
pub data Period { last: EnteredDay, pace: Pace, name: Text = "", opens_every_day: Bool = false }

pub fn Event.drop_lines_for(edit self, supply: Int) {
  match edit self {
    :delivery(delivery) => delivery.lines.retain(line => line.supply != supply)
    :order(order) => order.lines.retain(line => line.supply != supply)
    else => {}
  }
}

pub fn Event.has_no_lines(self) -> Bool {
  match self {
    :delivery(delivery) => delivery.lines.is_empty()
    :order(order) => order.lines.is_empty()
    else => false
  }
}

pub fn Event.is_count_of(self, supply: Int) -> Bool {
  self is :count(count) and count.supply == supply
}
