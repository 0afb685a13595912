// Logs a delivery, or corrects one.
import time
import ../rules/amounts { Amount, EnteredAmount }
import ../rules/days { Day }
import ../rules/draft
import ../rules/entries { Arrival, Delivery, Shelf }
import ../rules/orders
import ../rules/outlook { Outlook }
import ../rules/supplies { Supply }
import ../rules/timetable
import ../rules/trucks
import ../state
import ./form_parts { AmountField, DateField, FormDialog, Mistake }
import ./forms

// What the form holds when it opens. `explaining` is the supply whose query led here, if one did.
pub data Start {
  day: Day,
  delivery: Delivery = Delivery { lines: [] },
  replacing: Int? = none,
  explaining: Int? = none,
}

// What an order that was placed on `day` is still owed on the next truck.
data Due { day: Day, amount: Amount }

// `counts` has each day's last count, of those that were written before this delivery was. The
// amount and the two ticks are filled in for the coordinator, until each is given by hand.
data Row {
  supply: Supply,
  due: List<Due> = [],
  counts: Map<Day, Amount> = Map(),
  queried_on: List<Day>,
  typed: Text = "",
  is_typed: Bool = false,
  was_empty: Bool? = none,
  is_in_count: Bool? = none,
}

pub view DeliveryForm(start: Start) {
  var date: time.Date? = days.date(start.day)
  var rows = state.outlooks.map(it => row_for(it, start))
  var is_extra = start.delivery.is_extra
  var truck_answer: Bool? = none
  var next_truck: time.Date? = none
  var is_offer_changed = false
  var problem: Text? = none

  live day: Day = days.entered(@date) else start.day
  live due = state.diary.trucks.next
  live may_be_truck = start.replacing is none and not @is_extra
  live is_truck = @may_be_truck and (@truck_answer else state.diary.trucks.is_likely_on(@day))
  live is_late = @is_truck and @day > @due

  // Orders on later trucks move up only when this one is logged, even if it brought nothing.
  live may_be_blank = @is_truck and state.outlooks.any(it => it.owed.any(owed => owed.turn > 0))
  live offer = state.diary.trucks.schedule(@day).after_next

  // The date that's offered follows the arrival's, until the coordinator gives another.
  task offer_next_truck {
    run while not @is_offer_changed
    restart on @offer

    @next_truck = days.date(@offer)
  }

  // A new delivery has all that's expected, so that only the differences have to be typed.
  task fill_in_amounts {
    run while start.replacing is none
    restart on @day, @is_extra

    // A gift isn't what was on order. Nor is a delivery that explains a supply of which none was.
    is_from_orders = not @is_extra
      and @rows.all(row => row.supply.id != start.explaining or row.expected_by(@day) > 0)
    for edit row in @rows {
      amount = if is_from_orders { row.expected_by(@day) } else { 0 }
      if not row.is_typed {
        row.typed = if amount > 0 { amounts.text(amount) } else { "" }
      }
    }
  }

  fn save() {
    came_on = days.entered(@date) else return
    is_next_given = @is_late and @is_offer_changed
    (lines, next) = (
      read_rows(@rows, came_on, @may_be_blank),
      if is_next_given { some(read_next_truck(@next_truck, came_on)) } else { none },
    ) catch mistake {
      @problem = mistake.message
      return
    }

    delivery = Delivery { lines, is_extra: @is_extra }
    (replacing, moves_trucks, today) = (start.replacing, @is_truck, state.today)
    message = if lines.is_empty() { "Truck logged, with no goods." } else { "Delivery saved." }
    state.change_with_undo(message, diary => {
      if not lines.is_empty() {
        orders.log_delivery(edit diary, delivery, came_on, replacing)
      }

      if moves_trucks { timetable.truck_came(edit diary, came_on, today, next) }
    })

    forms.close()
  }

  <FormDialog title="What was delivered?" problem={@problem} on.save={save()}>
    <DateField label="Arrived on" date={edit @date} latest={state.today}/>
    if @may_be_truck {
      <label>
        <input type="checkbox" checked={@is_truck} on.change={@truck_answer = checked}/>
        "This was the truck due on {days.short(@due)}"
      </label>
    }
    if @may_be_blank {
      <small class="muted">"If it brought nothing, leave the amounts blank."</small>
    }
    if @is_late {
      <div on.input={@is_offer_changed = true}>
        <DateField label="Next truck expected on" date={edit @next_truck}/>
      </div>
    }
    <label>
      <input type="checkbox" checked={edit @is_extra}/>
      "A gift or a trip to town, which fills no order"
    </label>
    <ul class="goods">
      for i in 0..@rows.size { <ArrivalFields row={edit @rows[i]} day={@day}/> }
    </ul>
  </FormDialog>
}

view ArrivalFields(edit row: Row, day: Day) {
  live shelf = @row.shelf(day)

  <li>
    <AmountField
      supply={@row.supply}
      verb="delivered"
      typed={edit @row.typed}
      on.input={@row.is_typed = true}
    />
    // A line of 0 isn't saved, so its ticks wouldn't be.
    if not @row.typed.is_blank() and amounts.read(@row.typed) != 0 {
      <div class="ticks">
        <Tick
          wording="Shelf was empty"
          supply={@row.supply}
          is_on={@shelf.was_found_empty()}
          on.answer={@row.was_empty = value}
        />
        if @row.counts.has(day) {
          <Tick
            wording="In that day’s count"
            supply={@row.supply}
            is_on={@shelf.is_in_count()}
            on.answer={@row.is_in_count = value}
          />
        }
      </div>
    }
  </li>
}

view Tick(wording: Str, supply: Supply, is_on: Bool, on.answer: Bool) {
  <label>
    <input
      type="checkbox"
      aria-label="{wording}: {supply.name}"
      checked={is_on}
      on.change={on.answer(checked)}
    />
    {wording}
  </label>
}

fn Row.expected_by(self, day: Day) -> EnteredAmount {
  EnteredAmount.of(@due.filter(it => it.day <= day).sum(it => it.amount)) else 0
}

// Returns the ticks as they're shown, and as they're saved.
fn Row.shelf(self, day: Day) -> Shelf {
  count = @counts.get(day) else return Shelf.of(@was_empty else false, false)

  // If that day's count is queried, it was most likely made after unpacking.
  is_in_count = @is_in_count else @queried_on.has(day)

  // A count with no more in it than these goods leaves no room for older stock.
  seems_empty = is_in_count and amounts.read(@typed) is some(came) and count <= came
  Shelf.of(@was_empty else seems_empty, is_in_count)
}

fn row_for(it: Outlook, start: Start) -> Row {
  supply = it.supply
  var row = Row { supply, queried_on: it.history.queries.map(query => query.count.day) }
  if start.replacing is not none {
    line = start.delivery.lines.first_where(saved => saved.supply == supply.id)
    shelf = line?.shelf else Shelf.stocked
    row.was_empty = shelf.was_found_empty()
    row.is_in_count = shelf.is_in_count()
    if line is some(saved) and saved.amount > 0 { row.typed = amounts.text(saved.amount) }
  }

  for owed in it.owed {
    order = state.diary.entry(owed.order) else panic("the order isn't in the diary")
    if owed.turn == 0 { row.due.push(Due { day: order.day, amount: owed.amount }) }
  }

  for entry in state.diary.entries {
    if entry.id == start.replacing { break }
    if entry.event is :count(count) and count.supply == supply.id {
      row.counts[entry.day] = count.amount
    }
  }

  row
}

fn read_rows(rows: [Row], day: Day, may_be_blank: Bool) -> List<Arrival> {
  var lines = List<Arrival>()
  for row in rows {
    amount = form_parts.read_amount(row.supply, row.typed)
    if amount > 0 {
      lines.push(Arrival { supply: row.supply.id, amount, shelf: row.shelf(day) })
    }
  }

  if lines.is_empty() and not may_be_blank {
    fail Mistake { message: "Say how much came of at least one supply." }
  }

  lines
}

fn read_next_truck(typed: time.Date?, came_on: Day) -> Day {
  next = days.entered(typed) else fail Mistake { message: "Say when the next truck is expected." }
  match trucks.spacing(came_on, next) {
    :out_of_turn => fail Mistake { message: "The next truck has to come later than this one did." }
    :too_far => fail Mistake { message: "The next truck is too far off. Check its year." }
    :fine => next
  }
}
