import ./entries { Event }
import ./helpers { delivery_of, march, order_of, red, small_studio, white }

fn diary_of(events: [(Int, Event)]) -> Diary {
  var diary = small_studio()
  for (day, event) in events { diary.write(march(day), event) }
  diary
}

fn tubs_owed(diary: Diary) -> List<Int> { owed(book(diary), red).map(it => it.amount / 100) }

test "a delivery fills the oldest order first, and what's short stays on order" {
  diary = diary_of([(2, order_of(red, 12)), (1, order_of(red, 6)), (9, delivery_of(red, 8))])
  expect tubs_owed(diary) == [0, 10]
}

test "a gift, or a delivery of something else, fills no order" {
  gift = delivery_of(red, 2, is_extra: true)
  expect tubs_owed(diary_of([(1, order_of(red, 6)), (2, gift), (3, delivery_of(white, 6))])) == [6]
}

test "a delivery doesn't fill an order that's placed after it, even on the same day" {
  expect tubs_owed(diary_of([(1, delivery_of(red, 6)), (1, order_of(red, 6))])) == [6]
}

test "giving up on one order leaves the others as they were" {
  var diary = diary_of([(1, order_of(red, 12)), (2, order_of(red, 6)), (9, delivery_of(red, 8))])
  give_up_on(edit diary, diary.entries[0].id)
  expect tubs_owed(diary) == [0, 6] and diary.entries[0].event == order_of(red, 8)
  give_up_on(edit diary, diary.entries[1].id)
  expect tubs_owed(diary) == [0] and diary.entries.size == 2
}

test "giving up leaves nothing owed, even on a restored order that lists a supply twice" {
  lines: List<OrderLine> = [
    OrderLine { supply: red, amount: 600 },
    OrderLine { supply: red, amount: 1200 },
  ]
  var diary = diary_of([(1, :order(Order { lines })), (2, delivery_of(red, each(0, 2)))])
  give_up_on(edit diary, diary.entries[0].id)
  expect total(owed(book(diary), red)) == 0
}
