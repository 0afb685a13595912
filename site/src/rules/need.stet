// How many cartons of one supply to order.
import ./amounts { Amount }
import ./forecast { Forecast }
import ./trucks { Turn }

pub type Cartons = Int where it >= 0

// The sum behind one line of an order. `on_order` has what's on the order's own truck, and as much
// from later trucks as can be used after they come. The rest of theirs is `too_late`. What's on
// `earlier_trucks` has gone into `left_at_truck`. Neither of those two is part of the sum.
pub data Need {
  between_trucks: Amount,
  cushion: Amount,
  left_at_truck: Amount,
  on_order: Amount,
  carton: Amount,
  earlier_trucks: Amount = 0,
  too_late: Amount = 0,
} where carton > 0

pub fn Need.of(shelf: Forecast, turn: Turn, carton: Amount) -> Need {
  require carton > 0

  (ahead, trucks) = (shelf.for_draft(turn), shelf.trucks.starting_at(turn))
  between_trucks = ahead.wanted_between(trucks.next, trucks.after_next)
  cushion = ahead.wanted_between(trucks.after_next, trucks.last_day)
  on_this_truck = ahead.arriving(trucks.next)

  // Later trucks are good for all that wouldn't be missed if this one left the shelf bare.
  in_time = between_trucks + cushion - ahead.carry(0, trucks.next, trucks.last_day).missed
  Need {
    between_trucks,
    cushion,
    left_at_truck: ahead.until(trucks.next).left - on_this_truck,
    on_order: on_this_truck + in_time,
    carton,
    earlier_trucks: ahead.owed.sum(it => if it.turn < turn { it.amount } else { 0 }),
    too_late: ahead.owed.sum(it => if it.turn > turn { it.amount } else { 0 }) - in_time,
  }
}

pub fn Need.shortfall(self) -> Amount {
  max(0, @between_trucks + @cushion - @left_at_truck - @on_order)
}

pub fn Need.cartons(self) -> Cartons {
  // There's enough for the gap between the trucks and the cushion, and one carton fewer isn't.
  spec spare = @left_at_truck + @on_order + result * @carton - @between_trucks - @cushion
  claim spare >= 0
  claim result == 0 or spare < @carton

  @shortfall().ceil_div(@carton)
}

// Even if the truck after the order's never brings another, the artists can paint until the
// cushion's last day. With one carton fewer they couldn't.
pub proof fn the_order_outlasts_a_missed_truck(shelf: Forecast, turn: Turn, carton: Amount) {
  require carton > 0

  spec ahead = shelf.for_draft(turn)
  spec trucks = shelf.trucks.starting_at(turn)
  spec cartons = Need.of(shelf, turn, carton).cartons()
  spec stocked = ahead.left_on(trucks.next) + cartons * carton
  claim ahead.exact_missed(stocked, trucks.next, trucks.last_day) == 0
  claim cartons == 0 or ahead.exact_missed(stocked - carton, trucks.next, trucks.last_day) > 0
}

// Each carton that's put on the draft's truck comes off the draft, so once that's ordered, it's
// empty.
pub proof fn nothing_is_ordered_twice(
  before: Forecast,
  after: Forecast,
  turn: Turn,
  ordered: Cartons,
  carton: Amount,
) {
  require carton > 0
  require forecast.brings_more(
    before.for_draft(turn),
    after.for_draft(turn),
    before.trucks.day_of(turn),
    ordered * carton,
  )

  spec drafted = Need.of(before, turn, carton).cartons()
  claim Need.of(after, turn, carton).cartons() == max(0, drafted - ordered)
}
