// Carries the two proofs in need.stet through to a whole diary, by the calls that the order's
// screen makes. None of this is built. `shelf` is a supply's place in the diary's list.
import ./days { Day }
import ./diary { Diary }
import ./diary_spec
import ./draft { Line }
import ./entries { Order }
import ./need { Stock }
import ./order_spec
import ./outlook
import ./usage { Usage }

// At the outlook's rate, the suggested cartons, with the shelf and what's on order, cover each day
// from the next truck to the end of the cushion. One carton fewer wouldn't cover the last.
pub proof fn the_draft_outlasts_a_missed_truck(diary: Diary, today: Day, shelf: Size, day: Day) {
  require shelf < diary.supplies.size

  spec it = outlook.of_all(diary, today)[shelf]
  spec trucks = diary.trucks.schedule(today)

  require it.estimate is not none and it.on_shelf is not none and day <= trucks.last_day

  spec suggested = draft.lines(diary, outlook.of_all(diary, today), today)[shelf].suggested()
  spec usage = Usage { rate: it.estimate?.rate else 0, studio: diary.calendar() }
  spec carton = diary.supplies[shelf].per_carton * 100
  spec left = max(0, (it.on_shelf else 0) - usage.exact_use(today, trucks.next))
  spec stocked = left + it.on_order + suggested * carton
  claim usage.exact_use(trucks.next, day) <= stocked
  claim suggested == 0 or stocked - carton < usage.exact_use(trucks.next, trucks.last_day)

  stock = Stock { on_shelf: it.on_shelf else 0, on_order: it.on_order, carton }
  need.the_order_outlasts_a_missed_truck(stock, usage, trucks, today, day)
}

// Once the draft is marked as ordered, its cartons are on order, and all that's drafted again is
// what the coordinator took off the suggestion.
pub proof fn a_placed_draft_isnt_drafted_again(
  before: Diary,
  order: Order,
  after: Diary,
  today: Day,
  shelf: Size,
) {
  spec drafted = draft.lines(before, outlook.of_all(before, today), today)

  require shelf < before.supplies.size and draft.as_order(drafted) == order
  require draft.is_placed(order, before, after)

  spec was = drafted[shelf]
  spec now = draft.lines(after, outlook.of_all(after, today), today)[shelf]
  claim now.on_order == was.on_order + was.cartons() * was.supply.per_carton * 100
  claim now.cartons() == max(0, was.suggested() - was.cartons())

  (it, later) = (outlook.of_all(before, today)[shelf], outlook.of_all(after, today)[shelf])
  placed = after.entries[before.entries.size]
  diary_spec.same_calendar(before, after, before.entries, [], [placed], [])
  prove before.movements(it.supply.id) == after.movements(it.supply.id)
  prove later.estimate == it.estimate and later.on_shelf == it.on_shelf
  no_other_supply_has_its_id(before, shelf)
  prove every i, line in drafted { line.supply.id == before.supplies[i].id }
  prove every i, line in drafted { (line.supply.id == it.supply.id) == (i == shelf) }
  prove order_spec.amount_in(order.lines, it.supply.id) == was.amount()
  if it.estimate is some(learned) and it.on_shelf is some(on_shelf) {
    carton = it.supply.per_carton * 100
    need.nothing_is_ordered_twice(
      Stock { on_shelf, on_order: it.on_order, carton },
      Stock { on_shelf, on_order: later.on_order, carton },
      was.cartons(),
      Usage { rate: learned.rate, studio: before.calendar() },
      before.trucks.schedule(today),
      today,
    )
  }
}

proof fn no_other_supply_has_its_id(diary: Diary, shelf: Size) {
  require shelf < diary.supplies.size
  claim every i, it in diary.supplies { (it.id == diary.supplies[shelf].id) == (i == shelf) }
}
