// How many cartons of one supply to order.
import ./amounts { Amount }
import ./calendar
import ./days { Day }
import ./trucks { Schedule }
import ./usage { Usage }

pub type Cartons = Int where it >= 0

// The sum behind one line of an order.
pub data Need {
  between_trucks: Amount,
  cushion: Amount,
  left_at_truck: Amount,
  on_order: Amount,
  carton: Amount,
} where carton > 0

pub data Stock { on_shelf: Amount, on_order: Amount, carton: Amount } where carton > 0

pub fn Need.of(stock: Stock, usage: Usage, trucks: Schedule, today: Day) -> Need {
  claim result.between_trucks + result.cushion == usage.exact_use(trucks.next, trucks.last_day)
  claim result.left_at_truck == max(0, stock.on_shelf - usage.exact_use(today, trucks.next))
  claim result.on_order == stock.on_order and result.carton == stock.carton

  between_trucks = usage.between(trucks.next, trucks.after_next)
  Need {
    between_trucks,
    cushion: usage.between(trucks.next, trucks.last_day) - between_trucks,
    left_at_truck: usage.left_of(stock.on_shelf, today, trucks.next),
    on_order: stock.on_order,
    carton: stock.carton,
  }
}

pub fn Need.shortfall(self) -> Amount {
  max(0, @between_trucks + @cushion - @left_at_truck - @on_order)
}

pub fn Need.cartons(self) -> Cartons {
  // There's enough for the gap between the trucks and the cushion, and one carton fewer isn't.
  spec spare = @left_at_truck + @on_order + result * @carton - @between_trucks - @cushion
  claim spare >= 0
  claim result == 0 or spare < @carton

  @shortfall().ceil_div(@carton)
}

// Even if the truck after next never comes, the artists can paint until the cushion's last day.
pub proof fn the_order_outlasts_a_missed_truck(
  stock: Stock,
  usage: Usage,
  trucks: Schedule,
  today: Day,
  day: Day,
) {
  require day <= trucks.last_day

  spec need = Need.of(stock, usage, trucks, today)
  spec left = max(0, stock.on_shelf - usage.exact_use(today, trucks.next))
  claim usage.exact_use(trucks.next, day) <= left + stock.on_order + need.cartons() * stock.carton

  // The order is sized for the last day, and no earlier day can need more.
  calendar.load_only_grows(usage.studio, trucks.next, day, trucks.last_day)
}

// Each carton that's on order comes off the draft, so once the draft is ordered, it's empty.
pub proof fn nothing_is_ordered_twice(
  before: Stock,
  after: Stock,
  ordered: Cartons,
  usage: Usage,
  trucks: Schedule,
  today: Day,
) {
  require after.on_shelf == before.on_shelf and after.carton == before.carton
  require after.on_order == before.on_order + ordered * before.carton

  spec drafted = Need.of(before, usage, trucks, today).cartons()
  claim Need.of(after, usage, trucks, today).cartons() == max(0, drafted - ordered)
}
