import ./entries { Arrival, Event }
import ./helpers { SomeTubs, Soon, delivery_of, march, order_of, red, small_studio, white }

fn diary_of(events: [(Int, Event)]) -> Diary {
  var diary = small_studio()
  for (day, event) in events { diary.write(march(day), event) }
  diary
}

fn tubs_owed(diary: Diary) -> List<Int> {
  owed(book(diary), red, diary.next_truck).map(it => it.amount / 100)
}

test "a delivery fills the oldest order first, and what's short stays on order" {
  diary = diary_of([(2, order_of(red, 12)), (1, order_of(red, 6)), (9, delivery_of(red, 8))])
  expect tubs_owed(diary) == [0, 10]
}

test "a gift, or a delivery of something else, fills no order" {
  gift = delivery_of(red, 2, is_extra: true)
  expect tubs_owed(diary_of([(1, order_of(red, 6)), (2, gift), (3, delivery_of(white, 6))])) == [6]
}

test "a delivery doesn't fill an order that's placed after it, even on the same day" {
  expect tubs_owed(diary_of([(1, delivery_of(red, 6)), (1, order_of(red, 6))])) == [6]
}

test "giving up on one order leaves the others as they were" {
  var diary = diary_of([(1, order_of(red, 12)), (2, order_of(red, 6)), (9, delivery_of(red, 8))])
  give_up_on(edit diary, diary.entries[0].id)
  expect tubs_owed(diary) == [0, 6] and diary.entries[0].event == order_of(red, 8)
  give_up_on(edit diary, diary.entries[1].id)
  expect tubs_owed(diary) == [0] and diary.entries.size == 2
}

test "giving up leaves nothing owed, even on a restored order that lists a supply twice" {
  lines: List<OrderLine> = [
    OrderLine { supply: red, amount: 600 },
    OrderLine { supply: red, amount: 1200 },
  ]
  var diary = diary_of([(1, :order(Order { lines })), (2, delivery_of(red, each(0, 2)))])
  give_up_on(edit diary, diary.entries[0].id)
  expect total(owed(book(diary), red, 0)) == 0
}

fn deliver(edit diary: Diary, day: Int, tubs: u16, replacing: Int? = none) {
  delivery = Delivery { lines: [Arrival { supply: red, amount: Int(tubs) * 100 }] }
  log_delivery(edit diary, delivery, march(day), replacing)
}

fn move_order(edit diary: Diary, id: Int, turn: Turn) {
  entry = diary.entry(id) else panic("there's no such entry")
  :order(order) = entry.event else panic("that isn't an order")
  log_order(edit diary, order.lines, turn, entry.day, march(1), id)
}

test "a delivery fills the earliest truck's orders first, and of those the oldest" {
  var diary = diary_of([(1, order_of(red, 6, 1)), (2, order_of(red, 6)), (3, order_of(red, 6))])
  (tubs, left) = each((8, [6, 0, 4]), (14, [4, 0, 0]))
  deliver(edit diary, 8, u16(tubs))
  expect tubs_owed(diary) == left
}

test "what a truck didn't bring waits behind the older orders on the following one" {
  var diary = diary_of([(1, order_of(red, 24, 1)), (2, order_of(red, 18))])
  deliver(edit diary, 8, 12)
  diary.count_truck()
  expect tubs_owed(diary) == [24, 6]
  deliver(edit diary, 22, 20)
  expect tubs_owed(diary) == [4, 6]
}

test "a delivery that's corrected fills the orders as they stood when it was logged" {
  var diary = diary_of([(1, order_of(red, 24, 1)), (2, order_of(red, 18))])
  deliver(edit diary, 8, 12)
  diary.count_truck()
  move_order(edit diary, diary.entries[1].id, 2)
  deliver(edit diary, 8, 10, replacing: diary.entries[2].id)
  expect tubs_owed(diary) == [24, 8]
}

test "an order that's logged late for a later truck takes nothing from the one that came" {
  var diary = diary_of([(2, order_of(red, 12))])
  deliver(edit diary, 8, 12)
  diary.count_truck()
  log_order(edit diary, [OrderLine { supply: red, amount: 600 }], 0, march(1), march(9), none)
  expect tubs_owed(diary) == [6, 0]
}

type Step = order(SomeTubs, Soon) | deliver(SomeTubs) | truck_comes | move(u8, Soon) | give_up(u8)

// The model keeps each open order's turn and amount as it goes, and never looks back.
fn fill_model(edit model: List<Owed>, delivered: Int) {
  var left = delivered
  for turn in 0..=4 {
    for edit it in model {
      part = if it.turn == turn { min(left, it.amount) } else { 0 }
      it.amount -= part
      left -= part
    }
  }
}

test "orders are owed what a running tally says, however they're moved" (steps: List<Step>) {
  var diary = small_studio(), model = List<Owed>()
  for step in steps {
    match step {
      :order(tubs, turn) => {
        line = OrderLine { supply: red, amount: Int(tubs) * 100 }
        model.push(Owed { order: diary.next_id, turn, amount: line.amount })
        log_order(edit diary, [line], turn, march(1), march(1), none)
      }
      :deliver(tubs) => {
        fill_model(edit model, Int(tubs) * 100)
        deliver(edit diary, 1, tubs)
      }
      :truck_comes => {
        for edit it in model { it.turn = max(0, it.turn - 1) }
        diary.count_truck()
      }
      :move(pick, turn) => if not model.is_empty() {
        at = Int(pick) % model.size
        model[at].turn = turn
        move_order(edit diary, model[at].order, turn)
      }
      :give_up(pick) => if not model.is_empty() {
        give_up_on(edit diary, model.remove(Int(pick) % model.size).order)
      }
    }

    model.retain(it => it.amount > 0)
    expect owed(book(diary), red, diary.next_truck).filter(it => it.amount > 0) == model
  }
}
