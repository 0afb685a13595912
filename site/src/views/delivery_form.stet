// Logs a delivery, or corrects one.
import time
import ../rules/amounts
import ../rules/days { Day }
import ../rules/draft
import ../rules/entries { Arrival, Delivery, Shelf }
import ../rules/orders
import ../rules/supplies { Supply }
import ../rules/trucks
import ../state
import ./form_parts { AmountField, DateField, FormDialog, Mistake }
import ./forms

// What the form holds when it opens.
pub data Start {
  day: Day,
  delivery: Delivery,
  replacing: Int? = none,
  is_from_orders: Bool = false,
}

// `counted_on` has the days of the counts that were written before this delivery was.
data Row { supply: Supply, counted_on: List<Day>, typed: Text = "", shelf: Shelf = :stocked }

// A truck may be this many days early and still be taken for the one that's expected.
const days_early = 3

// Starts from all that's expected on the next truck from orders placed by `day`, so that only the
// differences have to be typed.
pub fn expected(day: Day) -> Start {
  placed_later = state.diary.entries.filter(it => it.day > day).map(it => it.id)
  var lines = List<Arrival>()
  for it in state.outlooks {
    due = it.owed.filter(owed => owed.turn == 0 and not placed_later.has(owed.order))
    amount = amounts.EnteredAmount.of(orders.total(due)) else 0

    // If that day's count is queried, it was most likely made after unpacking.
    is_counted = it.history.queries.any(query => query.count.day == day)
    shelf = if is_counted { Shelf.already_counted } else { :stocked }
    lines.push(Arrival { supply: it.supply.id, amount, shelf })
  }

  Start { day, delivery: Delivery { lines }, is_from_orders: true }
}

// Starts a delivery to explain a count. If the supply was on order, the rest most likely came too.
pub fn missing_before(supply: Int, day: Day) -> Start {
  var start = expected(day)
  if not start.delivery.lines.any(line => line.supply == supply and line.amount > 0) {
    for edit line in start.delivery.lines { line.amount = 0 }
  }

  start
}

pub view DeliveryForm(start: Start) {
  var date: time.Date? = days.date(start.day)
  var rows = state.diary.supplies.map(supply => row_for(supply, start))
  var is_extra = start.delivery.is_extra
  var truck_answer: Bool? = none
  var next_truck: time.Date? = none
  var is_offer_changed = false
  var problem: Text? = none

  live day: Day = days.entered(@date) else start.day
  live due = state.diary.trucks.next
  live may_be_truck = start.replacing is none and not @is_extra
  live is_truck = @may_be_truck and (@truck_answer else (@day >= @due - days_early))
  live is_late = @is_truck and @day > @due

  // Orders on later trucks move up only when this one is logged, even if it brought nothing.
  live may_be_blank = @is_truck and state.outlooks.any(it => it.owed.any(owed => owed.turn > 0))
  live offer = state.diary.trucks.schedule(@day).after_next

  // The date that's offered follows the arrival's, until the coordinator gives another.
  task offer_next_truck {
    run while not @is_offer_changed
    restart on @offer

    @next_truck = days.date(@offer)
  }

  // A gift isn't what was on order, so the amounts that were filled in for the truck go.
  fn offer_order(is_offered: Bool) {
    if not start.is_from_orders { return }
    for i in 0..@rows.size {
      offered = row_for(@rows[i].supply, start).typed
      if is_offered and @rows[i].typed.is_empty() { @rows[i].typed = offered }
      if not is_offered and @rows[i].typed == offered { @rows[i].typed = "" }
    }
  }

  fn save() {
    came_on = days.entered(@date) else return
    is_next_given = @is_late and @is_offer_changed
    (lines, next) = (
      read_rows(@rows, came_on, @may_be_blank),
      if is_next_given { some(read_next_truck(@next_truck, came_on)) } else { none },
    ) catch mistake {
      @problem = mistake.message
      return
    }

    delivery = Delivery { lines, is_extra: @is_extra }
    (replacing, moves_trucks, today) = (start.replacing, @is_truck, state.today)
    message = if lines.is_empty() { "Truck logged, with no goods." } else { "Delivery saved." }
    state.change_with_undo(message, diary => {
      if not lines.is_empty() {
        orders.log_delivery(edit diary, delivery, came_on, replacing)
      }

      if moves_trucks { draft.truck_came(edit diary, came_on, today, next) }
    })

    forms.close()
  }

  <FormDialog title="What was delivered?" problem={@problem} on.save={save()}>
    <DateField label="Arrived on" date={edit @date} latest={state.today}/>
    if @may_be_truck {
      <label>
        <input type="checkbox" checked={@is_truck} on.change={@truck_answer = checked}/>
        "This was the truck due on {days.short(@due)}"
      </label>
    }
    if @may_be_blank {
      <small class="muted">"If it brought nothing, leave the amounts blank."</small>
    }
    if @is_late {
      <div on.input={@is_offer_changed = true}>
        <DateField label="Next truck expected on" date={edit @next_truck}/>
      </div>
    }
    <label>
      <input type="checkbox" checked={edit @is_extra} on.change={offer_order(not checked)}/>
      "A gift or a trip to town, which fills no order"
    </label>
    <ul class="goods">
      for i in 0..@rows.size { <ArrivalFields row={edit @rows[i]} day={@day}/> }
    </ul>
  </FormDialog>
}

view ArrivalFields(edit row: Row, day: Day) {
  live asked = @row.shelf_question(day)
  live wording = if @asked == :was_empty { "Shelf was empty" } else { "In that day’s count" }

  <li>
    <AmountField supply={@row.supply} verb="delivered" typed={edit @row.typed}/>
    // A line of 0 isn't saved, so its tick wouldn't be.
    if not @row.typed.is_blank() and amounts.read(@row.typed) != 0 {
      <label>
        <input
          type="checkbox"
          aria-label="{@wording}: {@row.supply.name}"
          checked={@row.shelf == @asked}
          on.change={@row.shelf = if checked { @asked } else { :stocked }}
        />
        {@wording}
      </label>
    }
  </li>
}

// With a count on the same day, what matters is which came first. Without one, it's whether the
// shelf had run out unnoticed.
fn Row.shelf_question(self, day: Day) -> Shelf {
  if @counted_on.has(day) { :already_counted } else { :was_empty }
}

fn row_for(supply: Supply, start: Start) -> Row {
  var row = Row { supply, counted_on: [] }
  for entry in state.diary.entries {
    if entry.id == start.replacing { break }
    if entry.event.is_count_of(supply.id) { row.counted_on.push(entry.day) }
  }

  line = start.delivery.lines.first_where(it => it.supply == supply.id) else return row
  if line.amount > 0 { row.typed = amounts.text(line.amount) }
  Row { ..row, shelf: line.shelf }
}

fn read_rows(rows: [Row], day: Day, may_be_blank: Bool) -> List<Arrival> {
  var lines = List<Arrival>()
  for row in rows {
    amount = form_parts.read_amount(row.supply, row.typed)
    shelf = if row.shelf == row.shelf_question(day) { row.shelf } else { :stocked }
    if amount > 0 { lines.push(Arrival { supply: row.supply.id, amount, shelf }) }
  }

  if lines.is_empty() and not may_be_blank {
    fail Mistake { message: "Say how much came of at least one supply." }
  }

  lines
}

fn read_next_truck(typed: time.Date?, came_on: Day) -> Day {
  next = days.entered(typed) else fail Mistake { message: "Say when the next truck is expected." }
  if next <= came_on {
    fail Mistake { message: "The next truck has to come later than this one did." }
  }

  if next - came_on > 2 * trucks.longest_gap {
    fail Mistake { message: "The next truck is too far off. Check its year." }
  }

  next
}
