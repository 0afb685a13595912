// The order for the first truck that the supplier can still make.
import ./amounts { Amount, EnteredAmount }
import ./calendar { Calendar }
import ./choices
import ./days { Day, EnteredDay }
import ./diary { Diary }
import ./diary_spec { drafted_truck }
import ./entries { Order, OrderLine }
import ./need { Cartons, Need }
import ./order_spec
import ./orders
import ./outlook { Outlook }
import ./supplies { Supply }

// `need` is none until the supply has an estimate and a count. `is_guessed` says that the estimate
// is the coordinator's guess.
pub data Line {
  supply: Supply,
  on_order: Amount,
  chosen: Cartons?,
  is_guessed: Bool,
  need: Need? = none,
}

pub fn Line.suggested(self) -> Cartons { @need?.cartons() else 0 }

pub fn Line.cartons(self) -> Cartons { @chosen else @suggested() }

pub fn lines(diary: Diary, outlooks: [Outlook], today: Day) -> List<Line> {
  claim result.size == outlooks.size
  claim every i, line in result { line.is_drafted_from(outlooks[i], diary, today) }

  (studio, trucks) = (diary.calendar(), diary.trucks.schedule(today))
  turn = diary.trucks.drafted(today)
  are_choices_kept = diary.chosen_for == diary.draft_truck(today)
  outlooks.map(it => {
    var line = Line {
      supply: it.supply,
      on_order: it.on_order,
      chosen: if are_choices_kept { diary.chosen.get(it.supply.id) } else { none },
      is_guessed: it.is_guessed(),
    }

    if it.forecast(studio, trucks, today) is some(ahead) {
      line.need = Need.of(ahead, turn, it.supply.carton())
    }

    line
  })
}

// The line has this supply's own figures, and a sum just when its rate and its shelf are known.
pub spec fn Line.is_drafted_from(self, it: Outlook, diary: Diary, today: Day) -> Bool {
  (trucks, turn) = (diary.trucks.schedule(today), diary.trucks.drafted(today))
  @supply == it.supply
    and @on_order == it.on_order
    and (@chosen else -1) == choices.choice(diary, it.supply.id, today)
    and @is_guessed == (it.estimate is some(pace) and pace.is_guess)
    and (@need is none) == (it.estimate is none or it.on_shelf is none)
    and match it.forecast(diary.calendar(), trucks, today) {
      some(ahead) => @need is some(need)
        and need.is_for(ahead.for_draft(turn), trucks.starting_at(turn), it.supply.per_carton * 100)
      else => @need is none
    }
}

// Whole cartons, as many as the coordinator chose, or else as many as were suggested.
pub spec fn Line.amount(self) -> Int {
  (@chosen else (@need?.cartons() else 0)) * @supply.per_carton * 100
}

// The cut-off is a warning once the studio opens on no more than this many days before it's past.
const days_of_warning = 3

pub fn is_urgent(draft: [Line], studio: Calendar, cut_off: Day, today: Day) -> Bool {
  require today <= cut_off
  claim result == (draft.any(line => line.amount() > 0) and days_open(studio, today, cut_off) <= 3)

  var open_days = 0
  for day in today..=cut_off {
    invariant open_days == if day == today { 0 } else { days_open(studio, today, day - 1) }

    if studio.load_on(day) > 0 { open_days += 1 }
  }

  open_days <= days_of_warning and draft.any(line => line.cartons() > 0)
}

spec fn days_open(studio: Calendar, first: Day, last: Day) -> Int {
  decreases max(0, last - first)

  earlier = if last <= first { 0 } else { days_open(studio, first, last - 1) }
  earlier + if studio.load_on(last) > 0 { 1 } else { 0 }
}

// Returns the draft as an order on its own truck. It's none if a line is too large to record, which
// only a wild count or guess could cause.
pub fn as_order(draft: [Line], diary: Diary, today: Day) -> Order? {
  claim (result is none) == draft.any(line => line.amount() > 99_999_999)
  claim if result is some(order) {
    is_order_for(draft, order) and order.truck == drafted_truck(diary, today)
  }

  var order = Order { lines: [], truck: diary.draft_truck(today) }
  for done, line in draft {
    invariant is_order_for(draft[..done], order)

    amount = try EnteredAmount.of(line.cartons() * line.supply.carton())
    if amount > 0 {
      order.lines.push(OrderLine { supply: line.supply.id, amount })
    }
  }

  order
}

// The order has each line that's wanted, once, and nothing else.
pub spec fn is_order_for(draft: [Line], order: Order) -> Bool {
  order.lines.size == draft.count(line => line.amount() > 0)
    and (every line in draft {
      line.amount() == 0
        or order.lines.any(it => it.supply == line.supply.id and it.amount == line.amount())
    })
    and every it in order.lines {
      it.amount > 0
        and draft.any(line => it.supply == line.supply.id and it.amount == line.amount())
    }
}

pub data Changed {}

// Places the order that was `shown`, if that's still the draft.
pub fn mark(edit diary: Diary, shown: Order, today: EnteredDay) fails Changed {
  spec before = old diary
  claim succeeds
    == (as_order(lines(before, outlook.of_all(before, today), today), before, today) == shown)

  // No truck or carton is recorded that wasn't shown.
  claim if fails { identical(diary, before) } else { is_placed(shown, before, diary, today) }
  claim fails
    or (diary.entries.last()?.event is some(:order(it))
      and it.truck == shown.truck
      and it.lines == shown.lines)

  // It's dated today, unless the clock is behind a delivery.
  claim fails
    or (diary.entries.last() is some(placed)
      and (placed.day == today
        or before.entries.any(
          it => it.day == placed.day and it.day > today and it.event is :delivery(_)
        )))

  draft = lines(diary, outlook.of_all(diary, today), today)
  if as_order(draft, diary, today) != shown { fail Changed {} }
  orders.place(edit diary, shown, today)

  // Otherwise the cartons that were chosen would be offered again.
  diary.chosen = Map()
}

// The order is written once, all of it goes on order for the draft's truck, and only the choices
// change besides.
pub spec fn is_placed(order: Order, before: Diary, after: Diary, today: Day) -> Bool {
  after.entries.last() is some(placed)
    and placed.event is :order(written)
    and written.lines == order.lines
    and written.truck == drafted_truck(before, today)
    and after.entries == before.entries + [placed]
    and after.chosen.is_empty()
    and after.supplies == before.supplies
    and after.week == before.week
    and after.trucks == before.trucks
    and after.next_truck == before.next_truck
    and order_spec.is_added(order.lines, before.entries, after.entries)
    and order_spec.is_written_last(before.entries, after.entries)
}
