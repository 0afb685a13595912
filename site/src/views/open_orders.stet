// The orders that haven't come in full.
import ../rules/days
import ../rules/entries { Entry, Order }
import ../rules/orders
import ../state
import ./forms

pub view OpenOrders() {
  live book = orders.book(state.diary)
  live waiting = still_to_come(@book)

  <section class="panel">
    <header>
      <h2>"Already on order"</h2>
      <button on.click={forms.open(:new_order)}>"Log another order"</button>
    </header>
    if @waiting.is_empty() { <p class="muted">"Nothing is on its way."</p> }
    <ul class="list">
      for entry in @book {
        goods = @waiting.get(entry.id) else continue
        :order(order) = entry.event else continue
        <OpenOrder
          entry={entry}
          order={order}
          goods={goods}
          is_passed_over={is_passed_over(entry, @book)}
        />
      }
    </ul>
  </section>
}

view OpenOrder(entry: Entry, order: Order, goods: List<Text>, is_passed_over: Bool) {
  live truck_day = state.trucks.day_of(state.diary.turn_of(order.truck))

  fn give_up() {
    id = entry.id
    state.change_with_undo(
      "Those goods can be ordered again.",
      diary => orders.give_up_on(edit diary, id),
    )
  }

  <li>
    <div>
      <b class="ordered">
        "Ordered {days.short(entry.day)}, for the truck on {days.short(@truck_day)} "
      </b>
      if is_passed_over {
        <span class="badge warning">"A delivery came without these"</span>
      }
      <small class="awaited">{goods.join(" · ")}</small>
    </div>
    <button class="small" on.click={forms.correct(entry.id)}>"Change"</button>
    <button class="small" on.click={give_up()}>"It isn’t coming"</button>
  </li>
}

// Words what each order is still owed, by the order's id.
fn still_to_come(book: [Entry]) -> Map<Int, List<Text>> {
  var goods = Map<Int, List<Text>>()
  for supply in state.diary.supplies {
    for owed in orders.owed(book, supply.id, state.diary.next_truck) {
      if owed.amount == 0 { continue }
      goods.get_or_insert(owed.order, []).push("{supply.name}, {supply.quantity(owed.amount)}")
    }
  }

  goods
}

// An order that was on a later truck wasn't expected yet.
fn is_passed_over(order: Entry, book: [Entry]) -> Bool {
  later = book.filter(it => (it.day, it.id) > (order.day, order.id))
  later.any(
    it => it.event is :delivery(delivery)
      and not delivery.is_extra
      and orders.truck_then(order, it) == delivery.next_truck
  )
}
