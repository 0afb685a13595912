// An order lasts through its cushion, and goods that are ordered aren't ordered again. This carries
// the two proofs in need.stet through to a whole diary, by the calls that the order's screen makes.
// None of this is built. `shelf` is a supply's place in the diary's list.
import ../rules/calendar { Calendar }
import ../rules/days { Day }
import ../rules/diary { Diary }
import ../rules/diary_spec
import ../rules/draft
import ../rules/entries { Order }
import ../rules/forecast { Forecast }
import ../rules/forecast_proofs
import ../rules/need
import ../rules/order_spec
import ../rules/orders
import ../rules/outlook { Outlook }
import ../rules/trucks { Schedule, Turn }

// At the outlook's rate, the suggested cartons leave nothing missed from the draft's truck to the
// end of its cushion. One carton fewer would.
pub proof fn the_draft_outlasts_a_missed_truck(
  diary: Diary,
  today: Day,
  shelf: Size,
  found: Forecast,
) {
  require shelf < diary.supplies.size

  spec it = outlook.of_all(diary, today)[shelf]
  spec trucks = diary.trucks.schedule(today)

  require it.forecast(diary.calendar(), trucks, today) == found
  require draft.lines(diary, outlook.of_all(diary, today), today) returns _
  require draft.lines(diary, outlook.of_all(diary, today), today)[shelf].suggested() returns _
  require trucks.starting_at(diary.trucks.drafted(today)) returns _

  spec turn = diary.trucks.drafted(today)
  spec ahead = found.for_draft(turn)
  spec covered = trucks.starting_at(turn)
  spec suggested = draft.lines(diary, outlook.of_all(diary, today), today)[shelf].suggested()
  spec carton = diary.supplies[shelf].per_carton * 100
  claim need.missed_after(ahead, covered, suggested * carton) == 0
  claim suggested == 0 or need.missed_after(ahead, covered, (suggested - 1) * carton) > 0

  // That's the outlook's own forecast, unless the draft is for a next truck that brings none of the
  // supply. Then the two round from different days.
  claim ahead == found or (turn == 0 and found.due_on(trucks.next) == 0)

  line = draft.lines(diary, outlook.of_all(diary, today), today)[shelf]
  prove line.need is some(sum) and sum.is_for(ahead, covered, carton)
  prove suggested == need.cartons_for(ahead, covered, carton)
  need.the_order_outlasts_a_missed_truck(ahead, covered, carton)
}

// Once the draft is marked as ordered, its cartons are on order, and all that's drafted again is
// what the coordinator took off the suggestion. If that's nothing, no day is short from the draft's
// truck to the end of its cushion, and otherwise one is.
pub proof fn a_placed_draft_isnt_drafted_again(
  before: Diary,
  order: Order,
  after: Diary,
  today: Day,
  shelf: Size,
) {
  spec drafted = draft.lines(before, outlook.of_all(before, today), today)

  require shelf < before.supplies.size and draft.as_order(drafted, before, today) == order
  require draft.is_placed(order, before, after, today)
  require draft.lines(before, outlook.of_all(before, today), today) returns _
  require draft.lines(after, outlook.of_all(after, today), today) returns _

  spec was = drafted[shelf]
  spec now = draft.lines(after, outlook.of_all(after, today), today)[shelf]

  require was.suggested() returns _
  require now.suggested() returns _
  require before.trucks.schedule(today).starting_at(before.trucks.drafted(today)) returns _

  claim now.on_order == was.on_order + was.cartons() * was.supply.per_carton * 100
  claim now.cartons() == max(0, was.suggested() - was.cartons())

  spec it = outlook.of_all(before, today)[shelf]
  spec later = outlook.of_all(after, today)[shelf]
  spec trucks = before.trucks.schedule(today)
  spec turn = before.trucks.drafted(today)
  spec covered = trucks.starting_at(turn)
  claim if later.forecast(after.calendar(), trucks, today) is some(ahead) {
    ahead.for_draft(turn).lasts(covered.next, covered.last_day)
      == (was.cartons() >= was.suggested())
  }

  prove every i, line in drafted { line.supply.id == before.supplies[i].id }
  prove order_spec.amount_in(order.lines, it.supply.id) == was.amount()
  placing_changes_no_shelf(before, order, after, today, it.supply.id)
  prove later.estimate == it.estimate and later.on_shelf == it.on_shelf
  placing_adds_to_one_truck(before, order, after, today, it, later, trucks, turn)
  if it.forecast(before.calendar(), trucks, today) is some(one)
      and later.forecast(after.calendar(), trucks, today) is some(other) {
    carton = it.supply.per_carton * 100
    prove was.need is some(sum) and sum.is_for(one.for_draft(turn), covered, carton)
    prove now.need is some(sum) and sum.is_for(other.for_draft(turn), covered, carton)
    prove was.suggested() == need.cartons_for(one.for_draft(turn), covered, carton)
    prove now.suggested() == need.cartons_for(other.for_draft(turn), covered, carton)
    only_one_truck_differs(
      it,
      later,
      before.calendar(),
      trucks,
      today,
      turn,
      was.amount(),
      one,
      other,
    )
    need.nothing_is_ordered_twice(
      one.for_draft(turn),
      other.for_draft(turn),
      covered,
      was.cartons(),
      carton,
    )
  }
}

proof fn placing_changes_no_shelf(
  before: Diary,
  order: Order,
  after: Diary,
  today: Day,
  supply: Int,
) {
  require draft.is_placed(order, before, after, today)
  claim before.calendar() == after.calendar()
  claim before.movements(supply) == after.movements(supply)
}

proof fn placing_adds_to_one_truck(
  before: Diary,
  order: Order,
  after: Diary,
  today: Day,
  it: Outlook,
  later: Outlook,
  trucks: Schedule,
  turn: Turn,
) {
  require draft.is_placed(order, before, after, today) and turn == before.trucks.drafted(today)
  require it.supply == later.supply and it.is_owed_by(before) and later.is_owed_by(after)

  spec amount = order_spec.amount_in(order.lines, it.supply.id)
  claim every day: Day {
    orders.exact_due(later.owed, trucks, day)
      == orders.exact_due(it.owed, trucks, day)
        + if day == trucks.exact_day(turn) { amount } else { 0 }
  }

  placed = after.entries[before.entries.size]
  prove every day: Day {
    orders.exact_due(later.owed, trucks, day)
      == orders.exact_due(it.owed, trucks, day)
        + if day == trucks.exact_day(turn) { amount } else { 0 }
  } by {
    order_spec.adding_to_a_truck(
      before.entries, placed, it.supply.id, before.next_truck, trucks, day,
    )
  }
}

proof fn only_one_truck_differs(
  it: Outlook,
  later: Outlook,
  studio: Calendar,
  trucks: Schedule,
  today: Day,
  turn: Turn,
  extra: Int,
  one: Forecast,
  other: Forecast,
) {
  require later.estimate == it.estimate and later.on_shelf == it.on_shelf
  require it.forecast(studio, trucks, today) == one
    and later.forecast(studio, trucks, today) == other
  require every day: Day {
    orders.exact_due(later.owed, trucks, day)
      == orders.exact_due(it.owed, trucks, day)
        + if day == trucks.exact_day(turn) { extra } else { 0 }
  }

  claim forecast_proofs.brings_more(
    one.for_draft(turn),
    other.for_draft(turn),
    trucks.exact_day(turn),
    extra,
  )
}
