// The part of a delivery's form that says what came of each supply, and how its shelf stood.
import ../rules/amounts { EnteredAmount }
import ../rules/arrivals { Facts }
import ../rules/days { Day }
import ../rules/entries { Arrival, Delivery, Shelf }
import ../rules/supplies { Supply }
import ./form_parts { AmountField, Mistake }

// What's been given by hand for one supply. A part that's none is filled in.
pub data Given { amount: Text? = none, was_empty: Bool? = none, is_in_count: Bool? = none }

// A correction starts with all that was saved, so nothing is filled in for it.
pub fn Given.as_saved(delivery: Delivery, supply: Int) -> Given {
  line = delivery.lines.first_where(it => it.supply == supply)
  shelf = line?.shelf else Shelf.stocked
  Given {
    amount: as_text(line?.amount else 0),
    was_empty: shelf.was_found_empty(),
    is_in_count: shelf.is_in_count(),
  }
}

// One supply as the form shows it, which is also how it's saved.
pub data Row { supply: Supply, amount: Text, shelf: Shelf, has_count: Bool }

pub fn rows(all: [Facts], answers: [Given], day: Day, is_from_orders: Bool = false) -> List<Row> {
  List.filled_by(all.size, i => {
    (facts, given) = (all[i], answers[i])
    amount = given.amount else as_text(if is_from_orders { facts.expected_by(day) } else { 0 })
    shelf = facts.boxes(day, amounts.read(amount), given.was_empty, given.is_in_count)
    Row { supply: facts.supply, amount, shelf, has_count: facts.has_count_on(day) }
  })
}

fn as_text(amount: EnteredAmount) -> Text {
  if amount > 0 { amounts.text(amount) } else { "" }
}

pub fn read(shown: [Row], may_be_blank: Bool = false) -> List<Arrival> fails Mistake {
  var lines = List<Arrival>()
  for row in shown {
    amount = form_parts.read_amount(row.supply, row.amount)
    if amount > 0 {
      lines.push(Arrival { supply: row.supply.id, amount, shelf: row.shelf })
    }
  }

  if lines.is_empty() and not may_be_blank {
    fail Mistake { message: "Say how much came of at least one supply." }
  }

  lines
}

pub view GoodsFields(shown: List<Row>, edit answers: List<Given>) {
  <ul class="goods">
    for i, row in shown key i { <ArrivalFields row={row} given={edit @answers[i]}/> }
  </ul>
}

view ArrivalFields(row: Row, edit given: Given) {
  <li>
    <AmountField
      supply={row.supply}
      verb="delivered"
      typed={row.amount}
      on.type={@given.amount = value}
    />
    // A line of 0 isn't saved, so its ticks wouldn't be.
    if not row.amount.is_blank() and amounts.read(row.amount) != 0 {
      <div class="ticks">
        <Tick
          wording="Shelf was empty"
          supply={row.supply}
          is_on={row.shelf.was_found_empty()}
          on.answer={@given.was_empty = value}
        />
        if row.has_count {
          <Tick
            wording="In that day’s count"
            supply={row.supply}
            is_on={row.shelf.is_in_count()}
            on.answer={@given.is_in_count = value}
          />
        }
      </div>
    }
  </li>
}

view Tick(wording: Str, supply: Supply, is_on: Bool, on.answer: Bool) {
  <label>
    <input
      type="checkbox"
      aria-label="{wording}: {supply.name}"
      checked={is_on}
      on.change={on.answer(checked)}
    />
    {wording}
  </label>
}
