// The forms that log a delivery and correct one.
import time
import ../rules/arrivals { Facts }
import ../rules/days { Day }
import ../rules/entries { Delivery, Entry }
import ../rules/orders
import ../rules/timetable
import ../state
import ./form_parts { DateField, FormDialog }
import ./forms
import ./goods_fields { Given, GoodsFields }
import ./truck_fields { TruckAnswers, TruckFields }

// `explaining` is the supply whose query led here, if one did.
pub view NewDeliveryForm(first_day: Day, explaining: Int? = none) {
  var facts = state.outlooks.map(it => Facts.of(it, state.diary))
  var date: time.Date? = days.date(first_day)
  var is_extra = false
  var goods = state.outlooks.map(_ => Given {})
  var truck = TruckAnswers {}
  var problem: Text? = none

  live day: Day = days.entered(@date) else first_day
  live is_from_orders = arrivals.is_from_orders(@facts, @day, @is_extra, explaining)
  live rows = goods_fields.rows(@facts, @goods, @day, @is_from_orders)

  fn save() {
    came_on = days.entered(@date) else return
    is_truck = not @is_extra and @truck.is_the_truck(came_on)
    (lines, next) = (
      goods_fields.read(@rows, may_be_blank: is_truck and truck_fields.may_bring_nothing),
      if is_truck { @truck.read_next(came_on) } else { none },
    ) catch mistake {
      @problem = mistake.message
      return
    }

    (delivery, today) = (Delivery { lines, is_extra: @is_extra }, state.today)
    message = if lines.is_empty() { "Truck logged, with no goods." } else { "Delivery saved." }
    state.change_with_undo(message, diary => {
      if not lines.is_empty() { orders.log_delivery(edit diary, delivery, came_on, none) }
      if is_truck { timetable.truck_came(edit diary, came_on, today, next) }
    })

    forms.close()
  }

  <DeliveryDialog date={edit @date} problem={@problem} on.save={save()}>
    if not @is_extra { <TruckFields day={@day} answers={edit @truck}/> }
    <GiftBox is_extra={edit @is_extra}/>
    <GoodsFields shown={@rows} answers={edit @goods}/>
  </DeliveryDialog>
}

// A correction moves no truck.
pub view DeliveryCorrectionForm(entry: Entry, delivery: Delivery) {
  var facts = state.outlooks.map(it => Facts.of(it, state.diary, correcting: entry.id))
  var date: time.Date? = days.date(entry.day)
  var is_extra = delivery.is_extra
  var goods = state.outlooks.map(it => Given.as_saved(delivery, it.supply.id))
  var problem: Text? = none

  live day: Day = days.entered(@date) else entry.day
  live rows = goods_fields.rows(@facts, @goods, @day)

  fn save() {
    came_on = days.entered(@date) else return
    lines = goods_fields.read(@rows) catch mistake {
      @problem = mistake.message
      return
    }

    (id, corrected) = (entry.id, Delivery { lines, is_extra: @is_extra })
    state.change_with_undo(
      "Delivery saved.",
      diary => orders.log_delivery(edit diary, corrected, came_on, id),
    )
    forms.close()
  }

  <DeliveryDialog date={edit @date} problem={@problem} on.save={save()}>
    <GiftBox is_extra={edit @is_extra}/>
    <GoodsFields shown={@rows} answers={edit @goods}/>
  </DeliveryDialog>
}

view DeliveryDialog(edit date: time.Date?, problem: Text?, on.save, children: view()) {
  <FormDialog title="What was delivered?" problem={problem} on.save={on.save()}>
    <DateField label="Arrived on" date={edit @date} latest={state.today}/>
    children()
  </FormDialog>
}

view GiftBox(edit is_extra: Bool) {
  <label>
    <input type="checkbox" checked={edit @is_extra}/>
    "A gift or a trip to town, which fills no order"
  </label>
}
