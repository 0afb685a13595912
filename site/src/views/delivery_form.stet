// Logs a delivery, or corrects one.
import time
import ../rules/arrivals { Facts }
import ../rules/days { Day }
import ../rules/draft
import ../rules/entries { Delivery }
import ../rules/orders
import ../rules/outlook
import ../rules/timetable
import ../rules/trucks
import ../state
import ./form_parts { DateField, FormDialog, Mistake }
import ./forms
import ./goods_fields { Given, GoodsFields }

// What the form holds when it opens. `explaining` is the supply whose query led here, if one did.
pub data Start {
  day: Day,
  delivery: Delivery = Delivery { lines: [] },
  replacing: Int? = none,
  explaining: Int? = none,
}

pub view DeliveryForm(start: Start) {
  var date: time.Date? = days.date(start.day)
  var facts = state.outlooks.map(it => Facts.of(it, state.diary, start.replacing))
  var answers = state.outlooks.map(it => if start.replacing is none {
    Given {}
  } else {
    Given.as_saved(start.delivery.lines.first_where(line => line.supply == it.supply.id))
  })

  var is_extra = start.delivery.is_extra
  var truck_answer: Bool? = none
  var next_truck: time.Date? = none
  var is_offer_changed = false
  var problem: Text? = none

  live day: Day = days.entered(@date) else start.day
  live is_from_orders = arrivals.is_from_orders(@facts, @day, @is_extra, start.explaining)
  live rows = goods_fields.rows(@facts, @answers, @day, @is_from_orders)
  live due = state.diary.trucks.next
  live may_be_truck = start.replacing is none and not @is_extra
  live is_truck = @may_be_truck and (@truck_answer else state.diary.trucks.is_likely_on(@day))
  live is_late = @is_truck and @day > @due

  // Orders on later trucks move up only when this one is logged, even if it brought nothing.
  live may_be_blank = @is_truck and state.outlooks.any(it => it.owed.any(owed => owed.turn > 0))
  live offer = state.diary.trucks.schedule(@day).after_next

  // The date that's offered follows the arrival's, until the coordinator gives another.
  task offer_next_truck {
    run while not @is_offer_changed
    restart on @offer

    @next_truck = days.date(@offer)
  }

  fn save() {
    came_on = days.entered(@date) else return
    is_next_given = @is_late and @is_offer_changed
    (lines, next) = (
      goods_fields.read(@rows, @may_be_blank),
      if is_next_given { some(read_next_truck(@next_truck, came_on)) } else { none },
    ) catch mistake {
      @problem = mistake.message
      return
    }

    delivery = Delivery { lines, is_extra: @is_extra }
    (replacing, moves_trucks, today) = (start.replacing, @is_truck, state.today)
    message = if lines.is_empty() { "Truck logged, with no goods." } else { "Delivery saved." }
    state.change_with_undo(message, diary => {
      if not lines.is_empty() {
        orders.log_delivery(edit diary, delivery, came_on, replacing)
      }

      if moves_trucks { timetable.truck_came(edit diary, came_on, today, next) }
    })

    forms.close()
  }

  <FormDialog title="What was delivered?" problem={@problem} on.save={save()}>
    <DateField label="Arrived on" date={edit @date} latest={state.today}/>
    if @may_be_truck {
      <label>
        <input type="checkbox" checked={@is_truck} on.change={@truck_answer = checked}/>
        "This was the truck due on {days.short(@due)}"
      </label>
    }
    if @may_be_blank {
      <small class="muted">"If it brought nothing, leave the amounts blank."</small>
    }
    if @is_late {
      <div on.input={@is_offer_changed = true}>
        <DateField label="Next truck expected on" date={edit @next_truck}/>
      </div>
    }
    <label>
      <input type="checkbox" checked={edit @is_extra}/>
      "A gift or a trip to town, which fills no order"
    </label>
    <GoodsFields shown={@rows} answers={edit @answers}/>
  </FormDialog>
}

fn read_next_truck(typed: time.Date?, came_on: Day) -> Day {
  next = days.entered(typed) else fail Mistake { message: "Say when the next truck is expected." }
  match trucks.spacing(came_on, next) {
    :out_of_turn => fail Mistake { message: "The next truck has to come later than this one did." }
    :too_far => fail Mistake { message: "The next truck is too far off. Check its year." }
    :fine => next
  }
}
