// The dialogs that write in the diary. Any screen can open one, and the layout draws it.
import ../rules/calendar { Pace }
import ../rules/days { Day, EnteredDay, Weekday }
import ../rules/diary { Diary }
import ../rules/entries { Count, Delivery, Entry, Order, Period }
import ../rules/stretches { Query }
import ../rules/supplies { Supply }
import ../state
import ./backup { RestoreForm }
import ./count_form { CountForm }
import ./delivery_form { DeliveryCorrectionForm, NewDeliveryForm }
import ./order_form { OrderForm }
import ./period_form { NewPeriodForm, PeriodForm }
import ./queries { QueryDialog }
import ./starting { StartForm }
import ./supply_form { SupplyForm }
import ./trucks_form { TrucksForm }
import ./week_form { WeekForm }

pub type Form =
  | count(Entry, Count)
  | new_delivery(Day)
  | missing_delivery(Supply, Query)
  | delivery(Entry, Delivery)
  | new_order
  | order(Entry, Order)
  | new_period(Pace)
  | period(Entry, Period)
  | supply(Supply)
  | trucks
  | week(from: EnteredDay, days: List<Weekday>, replacing: Int?)
  | start
  | restore(Diary)
  | query(Supply, Query)

var current: Form? = none

pub fn open(form: Form) { @current = form }

pub fn close() { @current = none }

// Opens the form that suits an entry of the diary.
pub fn correct(id: Int) {
  entry = state.diary.entry(id) else return
  open(match entry.event {
    :count(count) => :count(entry, count)
    :delivery(delivery) => :delivery(entry, delivery)
    :order(order) => :order(entry, order)
    :period(period) => :period(entry, period)
    :open_days(week) => :week(entry.day, week, id)
  })
}

pub view OpenForm() {
  if @current is some(shown) {
    match shown {
      :count(entry, count) => <CountForm key={entry.id} entry={entry} count={count}/>
      :new_delivery(day) => <NewDeliveryForm first_day={day}/>
      :missing_delivery(supply, query) => <NewDeliveryForm
        first_day={query.count.day}
        explaining={supply.id}
      />
      :delivery(entry, delivery) => <DeliveryCorrectionForm
        key={entry.id}
        entry={entry}
        delivery={delivery}
      />
      :new_order => <OrderForm day={state.today} order={Order { lines: [] }}/>
      :order(entry, order) => <OrderForm
        key={entry.id}
        day={entry.day}
        order={order}
        replacing={entry.id}
      />
      :new_period(pace) => <NewPeriodForm pace={pace}/>
      :period(entry, period) => <PeriodForm
        key={entry.id}
        day={entry.day}
        period={period}
        replacing={entry.id}
      />
      :supply(supply) => <SupplyForm key={supply.id} supply={supply}/>
      :trucks => <TrucksForm/>
      :week(from, week, replacing) => <WeekForm from={from} week={week} replacing={replacing}/>
      :start => <StartForm/>
      :restore(saved) => <RestoreForm backup={saved}/>
      :query(supply, query) => <QueryDialog supply={supply} query={query}/>
    }
  }
}
