// The order for the first truck that the supplier can still make.
import ./amounts { Amount, EnteredAmount }
import ./calendar { Calendar }
import ./days { Day, EnteredDay }
import ./diary { ChosenCartons, Diary }
import ./entries { Entry, Order, OrderLine, TruckNumber }
import ./need { Cartons, Need }
import ./order_spec
import ./orders
import ./outlook { Outlook }
import ./supplies { Supply }
import ./trucks { Trucks, Turn }

// `need` is none until the supply has an estimate and a count. `is_guessed` says that the estimate
// is the coordinator's guess.
pub data Line {
  supply: Supply,
  on_order: Amount,
  chosen: Cartons?,
  is_guessed: Bool,
  need: Need? = none,
}

pub fn Line.suggested(self) -> Cartons { @need?.cartons() else 0 }

pub fn Line.cartons(self) -> Cartons { @chosen else @suggested() }

pub fn lines(diary: Diary, outlooks: [Outlook], today: Day) -> List<Line> {
  claim result.size == outlooks.size
  claim every i, line in result { line.is_drafted_from(outlooks[i], diary, today) }

  (studio, trucks) = (diary.calendar(), diary.trucks.schedule(today))
  turn = diary.trucks.drafted(today)
  are_choices_kept = diary.chosen_for == truck_for(diary, today)
  outlooks.map(it => {
    var line = Line {
      supply: it.supply,
      on_order: it.on_order,
      chosen: if are_choices_kept { diary.chosen.get(it.supply.id) } else { none },
      is_guessed: it.is_guessed(),
    }

    if it.forecast(studio, trucks, today) is some(ahead) {
      line.need = Need.of(ahead, turn, it.supply.carton())
    }

    line
  })
}

// The line has this supply's own figures, and a sum just when its rate and its shelf are known.
pub spec fn Line.is_drafted_from(self, it: Outlook, diary: Diary, today: Day) -> Bool {
  (trucks, turn) = (diary.trucks.schedule(today), diary.trucks.drafted(today))
  @supply == it.supply
    and @on_order == it.on_order
    and (@chosen else -1) == choice(diary, it.supply.id, today)
    and @is_guessed == (it.estimate is some(pace) and pace.is_guess)
    and (@need is none) == (it.estimate is none or it.on_shelf is none)
    and match it.forecast(diary.calendar(), trucks, today) {
      some(ahead) => @need is some(need)
        and need.is_for(ahead.for_draft(turn), trucks.starting_at(turn), it.supply.per_carton * 100)
      else => @need is none
    }
}

// The cartons that were chosen for the draft's truck, or else -1.
spec fn choice(diary: Diary, supply: Int, today: Day) -> Int {
  if diary.chosen_for != drafted_truck(diary, today) { return -1 }
  diary.chosen.get(supply) else -1
}

spec fn drafted_truck(diary: Diary, today: Day) -> Int {
  diary.next_truck + diary.trucks.drafted(today)
}

// Whole cartons, as many as the coordinator chose, or else as many as were suggested.
pub spec fn Line.amount(self) -> Int {
  (@chosen else (@need?.cartons() else 0)) * @supply.per_carton * 100
}

// The cut-off is a warning once the studio opens on no more than this many days before it's past.
const days_of_warning = 3

pub fn is_urgent(draft: [Line], studio: Calendar, cut_off: Day, today: Day) -> Bool {
  require today <= cut_off
  claim result == (draft.any(line => line.amount() > 0) and days_open(studio, today, cut_off) <= 3)

  var open_days = 0
  for day in today..=cut_off {
    invariant open_days == if day == today { 0 } else { days_open(studio, today, day - 1) }

    if studio.load_on(day) > 0 { open_days += 1 }
  }

  open_days <= days_of_warning and draft.any(line => line.cartons() > 0)
}

spec fn days_open(studio: Calendar, first: Day, last: Day) -> Int {
  decreases max(0, last - first)

  earlier = if last <= first { 0 } else { days_open(studio, first, last - 1) }
  earlier + if studio.load_on(last) > 0 { 1 } else { 0 }
}

// Returns none if a line is too large to record, which only a wild count or guess could cause.
pub fn as_order(draft: [Line]) -> Order? {
  claim (result is none) == draft.any(line => line.amount() > 99_999_999)
  claim if result is some(order) { is_order_for(draft, order) }

  var order = Order { lines: [] }
  for done, line in draft {
    invariant is_order_for(draft[..done], order)

    amount = try EnteredAmount.of(line.cartons() * line.supply.carton())
    if amount > 0 {
      order.lines.push(OrderLine { supply: line.supply.id, amount })
    }
  }

  order
}

// The order has each line that's wanted, once, and nothing else.
pub spec fn is_order_for(draft: [Line], order: Order) -> Bool {
  order.lines.size == draft.count(line => line.amount() > 0)
    and (every line in draft {
      line.amount() == 0
        or order.lines.any(it => it.supply == line.supply.id and it.amount == line.amount())
    })
    and every it in order.lines {
      it.amount > 0
        and draft.any(line => it.supply == line.supply.id and it.amount == line.amount())
    }
}

fn truck_for(diary: Diary, today: Day) -> TruckNumber {
  diary.next_truck + diary.trucks.drafted(today)
}

// Returns the draft as an order on its own truck, or none if it's too large to record.
pub fn on_its_truck(draft: [Line], diary: Diary, today: Day) -> Order? {
  claim (result is none) == (as_order(draft) is none)
  claim if result is some(order) {
    is_order_for(draft, order) and order.truck == drafted_truck(diary, today)
  }

  Order { ..(try as_order(draft)), truck: truck_for(diary, today) }
}

pub data Changed {}

// Places the order that was `shown`, if that's still the draft.
pub fn mark(edit diary: Diary, shown: Order, today: EnteredDay) fails Changed {
  spec before = old diary
  claim succeeds
    == (on_its_truck(lines(before, outlook.of_all(before, today), today), before, today) == shown)

  // No truck or carton is recorded that wasn't shown.
  claim if fails { identical(diary, before) } else { is_placed(shown, before, diary, today) }
  claim fails
    or (diary.entries.last()?.event is some(:order(it))
      and it.truck == shown.truck
      and it.lines == shown.lines)

  draft = lines(diary, outlook.of_all(diary, today), today)
  if on_its_truck(draft, diary, today) != shown { fail Changed {} }
  place(edit diary, shown, today)
}

// The choices for the draft are dropped, or the cartons that were chosen would be offered again.
pub fn place(edit diary: Diary, order: Order, today: EnteredDay) {
  claim is_placed(order, old diary, diary, today)
  claim diary.entries.last() is some(placed)
    and (placed.day == today
      or (old diary.entries).any(
        it => it.day == placed.day and it.day > today and it.event is :delivery(_)
      ))

  add_order(edit diary, Order { ..order, truck: truck_for(diary, today) }, today)
  diary.chosen = Map()
}

fn add_order(edit diary: Diary, order: Order, today: EnteredDay) {
  claim is_added(order.lines, old diary.entries, diary.entries)
  claim is_written_last(old diary.entries, diary.entries)

  // If the clock has gone back, a delivery that's already come mustn't be taken to fill this order.
  var day = today
  for done, entry in diary.entries {
    invariant every it in diary.entries[..done] { not order_spec.fills_orders(it) or it.day <= day }

    if entry.event is :delivery(delivery) and not delivery.is_extra { day = max(day, entry.day) }
  }

  diary.write(day, :order(order))

  prove every supply: Int {
    order_spec.on_order(order_spec.book(diary.entries), supply)
      == order_spec.on_order(order_spec.book(old diary.entries), supply)
        + order_spec.amount_in(order.lines, supply)
  } by {
    order_spec.adding_an_order(old diary.entries, diary.entries[diary.entries.size - 1], supply)
  }
}

// The order is written once, all of it goes on order for the draft's truck, and only the choices
// change besides.
pub spec fn is_placed(order: Order, before: Diary, after: Diary, today: Day) -> Bool {
  after.entries.last() is some(placed)
    and placed.event is :order(written)
    and written.lines == order.lines
    and written.truck == drafted_truck(before, today)
    and after.entries == before.entries + [placed]
    and after.chosen.is_empty()
    and after.supplies == before.supplies
    and after.week == before.week
    and after.trucks == before.trucks
    and after.next_truck == before.next_truck
    and is_added(order.lines, before.entries, after.entries)
    and is_written_last(before.entries, after.entries)
}

// No delivery that has already come can fill the new entry.
spec fn is_written_last(before: [Entry], after: [Entry]) -> Bool {
  after.last() is some(added)
    and every it in before { not order_spec.fills_orders(it) or it.day <= added.day }
}

// Logs an order that was placed some other way, or corrects the one that it's `replacing`.
pub fn log_order(
  edit diary: Diary,
  goods: [OrderLine],
  turn: Turn,
  day: EnteredDay,
  today: Day,
  replacing: Int?,
) {
  // All of an order that's placed today goes on order.
  claim if replacing is none and day == today { is_added(goods, old diary.entries, diary.entries) }

  // A choice is dropped just when the order has a new line or a new amount for its supply.
  spec earlier = (old diary).entries.first_where(it => it.id == replacing)
  claim every supply, cartons in old diary.chosen {
    is_new = goods.any(
      line => line.supply == supply
        and not (earlier?.event is some(:order(it)) and it.lines.has(line))
    )
    if is_new { not diary.chosen.has(supply) } else { diary.chosen.get(supply) == cartons }
  }

  // It's expected on the truck that was picked.
  claim diary.entries.any(
    it => it.event is :order(order)
      and order.lines == goods
      and diary.turn_of(order.truck) == turn
      and (earlier is none or it.id == replacing)
  )

  // Moving an order to another truck changes no amount owed, on it or any other.
  spec is_only_moved =
    earlier is some(entry) and entry.day == day and entry.event is :order(it) and it.lines == goods
  claim if is_only_moved {
    every supply: Int {
      order_spec.owed(order_spec.book(diary.entries), supply)
        == order_spec.owed(order_spec.book(old diary.entries), supply)
    }
  }

  was = match diary.entries.first_where(it => it.id == replacing)?.event {
    some(:order(it)) => copy it
    else => Order { lines: [], truck: diary.next_truck + turn }
  }

  new_lines = goods.filter(line => not was.lines.has(line))
  order = Order { ..orders.moved(was, turn, diary), lines: goods }
  if replacing is none and day == today {
    add_order(edit diary, order, day)
  } else {
    diary.write(day, :order(order), replacing)
  }

  spec before = old diary.entries
  spec at = before.find_where(it => it.id == replacing) else 0
  prove every supply: Int {
    not is_only_moved
      or order_spec.owed(order_spec.book(diary.entries), supply)
        == order_spec.owed(order_spec.book(before), supply)
  } by {
    if is_only_moved {
      order_spec.moving_an_order(
        before[..at],
        before[at],
        diary.entries[at],
        before[at + 1..],
        supply,
      )
    }
  }

  // A number that was chosen before this order would have the same goods ordered again.
  diary.chosen.retain((supply, _) => new_lines.all(line => line.supply != supply))
}

spec fn is_added(goods: [OrderLine], before: [Entry], after: [Entry]) -> Bool {
  every supply: Int {
    order_spec.on_order(order_spec.book(after), supply)
      == order_spec.on_order(order_spec.book(before), supply) + order_spec.amount_in(goods, supply)
  }
}

// Sets one line's cartons. With none, it follows the suggestion again.
pub fn choose(edit diary: Diary, supply: Int, cartons: ChosenCartons?, today: Day) {
  claim every it: Int {
    choice(diary, it, today)
      == if it == supply { cartons else -1 } else { choice(old diary, it, today) }
  }

  drop_old_choices(edit diary, today)
  if cartons is some(number) {
    diary.chosen[supply] = number
  } else {
    _ = diary.chosen.swap_remove(supply)
  }
}

// Sets the trucks' dates and the notice. Each order keeps its truck's place in line.
pub fn set_trucks(edit diary: Diary, expected: Trucks, today: Day) {
  claim diary.trucks == expected and diary.next_truck == old diary.next_truck
  claim diary.entries == old diary.entries
    and choices_stay_with_their_truck(old diary, diary, today)

  drop_old_choices(edit diary, today)
  diary.trucks = expected
  drop_old_choices(edit diary, today)
}

// Moves every truck up one, with its orders.
pub fn truck_came(edit diary: Diary, day: EnteredDay, today: Day, expected: Day? = none) {
  claim diary.trucks == ((old diary.trucks).after_arrival(day, expected) else old diary.trucks)
  claim diary.entries == old diary.entries
  claim diary.next_truck
    == old diary.next_truck
      + if (old diary.trucks).after_arrival(day, expected) is none { 0 } else { 1 }
  claim choices_stay_with_their_truck(old diary, diary, today)

  // Only the coordinator can make that truck sooner than it was while this one was awaited.
  claim expected is not none
    or diary.trucks == old diary.trucks
    or diary.trucks.next >= (old diary.trucks).schedule(day).after_next

  later = diary.trucks.after_arrival(day, expected) else return
  drop_old_choices(edit diary, today)
  diary.trucks = later
  diary.count_truck()
  drop_old_choices(edit diary, today)
}

// They're dropped and not just passed over, so that they don't return if the draft moves back.
fn drop_old_choices(edit diary: Diary, today: Day) {
  truck = truck_for(diary, today)
  if diary.chosen_for != truck { diary.chosen = Map() }
  diary.chosen_for = truck
}

// No number that was chosen for one truck stands in for another's suggestion, and none is lost
// while the draft is still for its truck.
spec fn choices_stay_with_their_truck(before: Diary, after: Diary, today: Day) -> Bool {
  if drafted_truck(after, today) != drafted_truck(before, today) { return after.chosen.is_empty() }
  every supply: Int {
    choice(after, supply, today) == choice(before, supply, today)
  }
}
