// Logs an order that was placed some other way, or corrects one.
import time
import ../rules/amounts
import ../rules/days { Day }
import ../rules/draft
import ../rules/entries { Order, OrderLine }
import ../rules/orders
import ../rules/supplies { Supply }
import ../rules/trucks { Turn }
import ../state
import ./form_parts { AmountField, DateField, FormDialog, Mistake }
import ./forms

data Row { supply: Supply, typed: Text }

pub view OrderForm(day: Day, order: Order, replacing: Int? = none) {
  var date: time.Date? = days.date(day)
  var rows = state.diary.supplies.map(supply => row_for(supply, order))
  var picked: Turn? = none
  var problem: Text? = none

  // A new order's truck follows its date, until one is picked.
  live first_turn = if replacing is none {
    state.diary.trucks.first_for(min(days.entered(@date) else day, state.today), state.today)
  } else {
    state.diary.turn_of(order.truck)
  }

  live turn = @picked else @first_turn

  fn save() {
    ordered_on = days.entered(@date) else return
    lines = read_rows(@rows) catch mistake {
      @problem = mistake.message
      return
    }

    (on_truck, today, id) = (@turn, state.today, replacing)
    state.change_with_undo(
      "Order saved.",
      diary => orders.log_order(edit diary, lines, on_truck, ordered_on, today, id),
    )
    forms.close()
  }

  <FormDialog title="What was ordered?" problem={@problem} on.save={save()}>
    <div class="pair">
      <DateField label="Ordered on" date={edit @date} latest={state.today}/>
      <label>
        "Coming on"
        <select aria-label="Coming on" value={Int(@turn)} on.change={@picked = Turn.of(value)}>
          for it in 0..=trucks.last_turn {
            if it > state.draft_turn + 1 and it != @first_turn and it != @turn { continue }
            <option value={it}>"The truck on {days.short(state.trucks.day_of(it))}"</option>
          }
        </select>
      </label>
    </div>
    <ul class="goods">
      for i in 0..@rows.size {
        <li>
          <AmountField
            supply={@rows[i].supply}
            verb="ordered"
            typed={@rows[i].typed}
            on.type={@rows[i].typed = value}
          />
        </li>
      }
    </ul>
  </FormDialog>
}

fn row_for(supply: Supply, order: Order) -> Row {
  line = order.lines.first_where(it => it.supply == supply.id)
  Row { supply, typed: line.map(it => amounts.text(it.amount)) else "" }
}

fn read_rows(rows: [Row]) -> List<OrderLine> {
  var lines = List<OrderLine>()
  for row in rows {
    amount = form_parts.read_amount(row.supply, row.typed)
    if amount > 0 { lines.push(OrderLine { supply: row.supply.id, amount }) }
  }

  if lines.is_empty() {
    fail Mistake { message: "Say how much was ordered of at least one supply." }
  }

  lines
}
