// The top of the outlook, which gives the whole position in a sentence.
import ../rules/days
import ../state
import ./delivery_form
import ./forms
import ./landscape { Landscape }
import ./runway { Ranked }

// `delay` is how many days late the coordinator is imagining the truck.
pub view Headline(rows: List<Ranked>, delay: Int) {
  live days_to_go = state.trucks.next - state.today
  live progress = max(0, 100 - @days_to_go * 100 / state.diary.trucks.usual_gap)

  <div class="headline" class.raining={delay > 0}>
    <Landscape progress={@progress} is_raining={delay > 0}/>
    <p class="truck-day">{truck_day(delay)}</p>
    <h1>{verdict(rows)}</h1>
    if rows.is_empty() {
      <a class="button primary" href="/studio">"Add supplies"</a>
    } else {
      <NextSteps/>
    }
  </div>
}

view NextSteps() {
  <div class="row">
    <a class="button primary" href="/count">"Count a few shelves"</a>
    <button on.click={forms.open(:new_delivery(state.today))}>"Log a delivery"</button>
    <a class="button" href="/order">"Draft the order"</a>
  </div>
}

fn truck_day(delay: Int) -> Text {
  due = state.diary.trucks.next
  if delay > 0 {
    return "If rain holds the truck until {days.with_weekday(state.trucks.next + delay)}"
  }

  opening = if due < state.today { "The truck was due" } else { "Next truck" }
  "{opening} {days.with_weekday(due)}, {days.relative(due, state.today)}"
}

fn verdict(rows: [Ranked]) -> Text {
  short = rows.filter(row => row.runway.risk is :empty | :before_next_truck)
  unknown = rows.count(row => row.runway.risk == :unknown)
  has_begun =
    rows.any(row => row.outlook.has_forecast() or not row.outlook.history.stretches.is_empty())
  is_one_count_away = rows.all(row => row.outlook.is_guessed())
  match short {
    [only] => "{only.outlook.supply.name} won’t last until the truck"
    [_, _, ..] => "{short.size} supplies won’t last until the truck"
    [] if rows.is_empty() => "Start by adding your paint and canvas"
    [] if unknown == rows.size and has_begun => "Still learning, so keep counting"
    [] if unknown == rows.size and is_one_count_away => "Count a shelf, and its forecast begins"
    [] if unknown == rows.size => "Count a shelf twice, and its forecast begins"
    [] if unknown > 0 => "Nothing with a forecast runs out before the truck"
    [] => "Everything should last until the truck"
  }
}
