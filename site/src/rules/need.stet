// How many cartons of one supply to order.
import ./amounts { Amount }
import ./forecast { Forecast }
import ./forecast_proofs
import ./trucks { Schedule, Turn }

pub type Cartons = Int where it >= 0

// The sum behind one line of an order. `on_order` has what's on the order's own truck, and as much
// from later trucks as can be used after they come. The rest of theirs is `too_late`. What's on
// `earlier_trucks` has gone into `left_at_truck`. Neither of those two is part of the sum.
pub data Need {
  between_trucks: Amount,
  cushion: Amount,
  left_at_truck: Amount,
  on_order: Amount,
  carton: Amount,
  earlier_trucks: Amount = 0,
  too_late: Amount = 0,
} where carton > 0

pub fn Need.of(shelf: Forecast, turn: Turn, carton: Amount) -> Need {
  require carton > 0
  claim result.is_for(shelf.for_draft(turn), shelf.trucks.starting_at(turn), carton)

  (ahead, trucks) = (shelf.for_draft(turn), shelf.trucks.starting_at(turn))
  between_trucks = ahead.wanted_between(trucks.next, trucks.after_next)
  cushion = ahead.wanted_between(trucks.after_next, trucks.last_day)
  on_this_truck = ahead.arriving(trucks.next)

  // Later trucks are good for all that wouldn't be missed if this one left the shelf bare.
  in_time = between_trucks + cushion - ahead.carry(0, trucks.next, trucks.last_day).missed
  proof forecast_proofs.more_stock(
    ahead,
    0,
    ahead.left_on(trucks.next),
    trucks.next,
    trucks.last_day,
  )
  Need {
    between_trucks,
    cushion,
    left_at_truck: ahead.until(trucks.next).left - on_this_truck,
    on_order: on_this_truck + in_time,
    carton,
    earlier_trucks: ahead.owed.sum(it => if it.turn < turn { it.amount } else { 0 }),
    too_late: ahead.owed.sum(it => if it.turn > turn { it.amount } else { 0 }) - in_time,
  }
}

// Each term is the forecast's, and the sum comes to just what would be missed without an order.
pub spec fn Need.is_for(self, ahead: Forecast, trucks: Schedule, carton: Int) -> Bool {
  @carton == carton
    and @between_trucks == ahead.wanted_by(trucks.after_next) - ahead.wanted_by(trucks.next)
    and @cushion == ahead.wanted_by(trucks.last_day) - ahead.wanted_by(trucks.after_next)
    and @left_at_truck == ahead.left_on(trucks.next) - ahead.due_on(trucks.next)
    and @on_order
      == ahead.due_on(trucks.next)
        + @between_trucks
        + @cushion
        - ahead.exact_missed(0, trucks.next, trucks.last_day)
    and max(0, @between_trucks + @cushion - @left_at_truck - @on_order)
      == missed_after(ahead, trucks, 0)
}

// What would be missed from the first of `trucks` to the end of its cushion, if it brought `extra`.
pub spec fn missed_after(ahead: Forecast, trucks: Schedule, extra: Int) -> Int {
  ahead.exact_missed(ahead.left_on(trucks.next) + extra, trucks.next, trucks.last_day)
}

pub spec fn cartons_for(ahead: Forecast, trucks: Schedule, carton: Int) -> Int {
  require carton > 0

  missed_after(ahead, trucks, 0).ceil_div(carton)
}

pub fn Need.shortfall(self) -> Amount {
  max(0, @between_trucks + @cushion - @left_at_truck - @on_order)
}

pub fn Need.cartons(self) -> Cartons {
  // There's enough for the gap between the trucks and the cushion, and one carton fewer isn't.
  spec spare = @left_at_truck + @on_order + result * @carton - @between_trucks - @cushion
  claim spare >= 0
  claim result == 0 or spare < @carton

  @shortfall().ceil_div(@carton)
}

// Even if the truck after the order's never brings another, the artists can paint until the
// cushion's last day. With one carton fewer they couldn't.
pub proof fn the_order_outlasts_a_missed_truck(ahead: Forecast, trucks: Schedule, carton: Amount) {
  require carton > 0

  spec cartons = cartons_for(ahead, trucks, carton)
  claim missed_after(ahead, trucks, cartons * carton) == 0
  claim cartons == 0 or missed_after(ahead, trucks, (cartons - 1) * carton) > 0

  left = ahead.left_on(trucks.next)
  forecast_proofs.more_stock(ahead, left, cartons * carton, trucks.next, trucks.last_day)
  if cartons > 0 {
    forecast_proofs.more_stock(ahead, left, (cartons - 1) * carton, trucks.next, trucks.last_day)
  }
}

// Each carton that's put on the draft's truck comes off the draft. Once they all are, it's empty,
// and no day is short from that truck on.
pub proof fn nothing_is_ordered_twice(
  before: Forecast,
  after: Forecast,
  trucks: Schedule,
  ordered: Cartons,
  carton: Amount,
) {
  require carton > 0 and before.today <= trucks.next
  require forecast_proofs.brings_more(before, after, trucks.next, ordered * carton)

  spec drafted = cartons_for(before, trucks, carton)
  claim cartons_for(after, trucks, carton) == max(0, drafted - ordered)
  claim after.lasts(trucks.next, trucks.last_day) == (ordered >= drafted)

  (from, to) = (trucks.next, trucks.last_day)
  (extra, left) = (ordered * carton, before.left_on(from))

  // The order changes nothing until its truck, and from then on is stock like any other.
  forecast_proofs.nothing_changes_before_the_truck(before, after, from, extra, from)
  forecast_proofs.only_the_stock_carries_on(before, after, from, extra, left + extra, to)
  forecast_proofs.more_stock(before, left, extra, from, to)

  // So the order takes just its own amount off what would be missed.
  prove missed_after(after, trucks, 0) == max(0, missed_after(before, trucks, 0) - extra)
  whole_cartons_come_off(missed_after(before, trucks, 0), ordered, carton)
  forecast_proofs.missed_on_short_days(after, from, to)
}

proof fn whole_cartons_come_off(missed: Int, ordered: Int, carton: Int) {
  require missed >= 0 and ordered >= 0 and carton > 0
  claim max(0, missed - ordered * carton).ceil_div(carton)
    == max(0, missed.ceil_div(carton) - ordered)
  claim (missed <= ordered * carton) == (ordered >= missed.ceil_div(carton))
}
