// Carries the two proofs in need.stet through to a whole diary, by the calls that the order's
// screen makes. None of this is built. `shelf` is a supply's place in the diary's list.
import ./days { Day }
import ./diary { Diary }
import ./diary_spec
import ./draft { Line }
import ./entries { Order }
import ./need
import ./order_spec
import ./outlook

// At the outlook's rate, the suggested cartons leave no day short from the draft's truck to the end
// of its cushion. One carton fewer would.
pub proof fn the_draft_outlasts_a_missed_truck(diary: Diary, today: Day, shelf: Size) {
  require shelf < diary.supplies.size

  spec it = outlook.of_all(diary, today)[shelf]
  spec turn = diary.trucks.drafted(today)
  spec trucks = diary.trucks.schedule(today).starting_at(turn)
  spec suggested = draft.lines(diary, outlook.of_all(diary, today), today)[shelf].suggested()
  spec carton = diary.supplies[shelf].per_carton * 100
  claim if it.forecast(diary.calendar(), diary.trucks.schedule(today), today) is some(found) {
    ahead = found.for_draft(turn)
    stocked = ahead.left_on(trucks.next) + suggested * carton
    ahead.exact_missed(stocked, trucks.next, trucks.last_day) == 0
      and (suggested == 0 or ahead.exact_missed(stocked - carton, trucks.next, trucks.last_day) > 0)
  }

  if it.forecast(diary.calendar(), diary.trucks.schedule(today), today) is some(found) {
    need.the_order_outlasts_a_missed_truck(found, turn, carton)
  }
}

// Once the draft is marked as ordered, its cartons are on order, and all that's drafted again is
// what the coordinator took off the suggestion.
pub proof fn a_placed_draft_isnt_drafted_again(
  before: Diary,
  order: Order,
  after: Diary,
  today: Day,
  shelf: Size,
) {
  spec drafted = draft.lines(before, outlook.of_all(before, today), today)

  require shelf < before.supplies.size and draft.as_order(drafted) == order
  require draft.is_placed(order, before, after, today)

  spec was = drafted[shelf]
  spec now = draft.lines(after, outlook.of_all(after, today), today)[shelf]
  claim now.on_order == was.on_order + was.cartons() * was.supply.per_carton * 100
  claim now.cartons() == max(0, was.suggested() - was.cartons())

  (it, later) = (outlook.of_all(before, today)[shelf], outlook.of_all(after, today)[shelf])
  placed = after.entries[before.entries.size]
  diary_spec.same_calendar(before, after, before.entries, [], [placed], [])
  prove before.movements(it.supply.id) == after.movements(it.supply.id)
  prove later.estimate == it.estimate and later.on_shelf == it.on_shelf
  no_other_supply_has_its_id(before, shelf)
  prove every i, line in drafted { line.supply.id == before.supplies[i].id }
  prove every i, line in drafted { (line.supply.id == it.supply.id) == (i == shelf) }
  prove order_spec.amount_in(order.lines, it.supply.id) == was.amount()
  (studio, trucks) = (before.calendar(), before.trucks.schedule(today))
  if it.forecast(studio, trucks, today) is some(one)
      and later.forecast(studio, trucks, today) is some(other) {
    need.nothing_is_ordered_twice(
      one,
      other,
      before.trucks.drafted(today),
      was.cartons(),
      it.supply.per_carton * 100,
    )
  }
}

proof fn no_other_supply_has_its_id(diary: Diary, shelf: Size) {
  require shelf < diary.supplies.size
  claim every i, it in diary.supplies { (it.id == diary.supplies[shelf].id) == (i == shelf) }
}
