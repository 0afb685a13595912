// The chart of what runs out first. Each supply is a stroke of its own color, which goes on for as
// long as the supply will last.
import ../rules/days { Day }
import ../rules/outlook { Outlook, Risk, Runway }
import ../rules/trucks { Schedule }
import ../state
import ./swatch { Swatch }
import ./timeline { Timeline }
import ./words

pub data Ranked { outlook: Outlook, runway: Runway }

table heading(risk: Risk) -> Str {
  :empty              => "Out now"
  :before_next_truck  => "Runs out before the next truck"
  :before_truck_after => "Runs out before the truck after"
  :if_truck_missed    => "Runs out if a truck is missed"
  :covered            => "Enough for now"
  :unknown            => "Still learning"
}

pub view RunwayChart(rows: List<Ranked>, trucks: Schedule) {
  // An order may be on a truck that comes after the cushion has ended.
  live last_truck =
    trucks.day_of(rows.flat_map(row => row.outlook.owed.map(it => it.turn)).max() else 0)
  live last_day = max(trucks.last_day, @last_truck)
  live line = Timeline { first: state.today, last: @last_day + (@last_day - state.today) / 7 }

  <div class="runway">
    <div class="backdrop">
      for i, period in state.studio.periods key i {
        width = @line.width(period.first - 1, period.last)
        if width == 0.0 { continue }
        <div
          class="period"
          class.closed={period.pace == :closed}
          style.left="{@line.at(period.first - 1)}%"
          style.width="{width}%"
        >
          <small>
            if period.pace == :closed { "Closed" } else { "Workshop" }
          </small>
        </div>
      }
      <Marker label="Next truck" day={trucks.next} line={@line}/>
      <Marker label="Truck after" day={trucks.after_next} line={@line}/>
      <Marker label="Cushion ends" day={trucks.last_day} line={@line}/>
    </div>
    for risk in Risk.all {
      group = rows.filter(row => row.runway.risk == risk)
      if group.is_empty() { continue }
      <div class="group" data-risk={risk}>
        <h3>{heading(risk)}</h3>
        <ul>
          for row in group key row.outlook.supply.id {
            <Row it={row.outlook} runway={row.runway} line={@line}/>
          }
        </ul>
      </div>
    }
  </div>
  <p class="legend muted">
    <span><i class="stroke"></i>"On the shelf"</span>
    <span><i class="stroke ordered"></i>"Already ordered"</span>
  </p>
}

view Marker(label: Str, day: Day, line: Timeline) {
  <div class="marker" style.left="{line.at(day)}%">
    <span><b>{label}</b>" {days.short(day)}"</span>
  </div>
}

view Row(it: Outlook, runway: Runway, line: Timeline) {
  <li>
    <div class="supply">
      <Swatch supply={it.supply}/>
      <div>
        <a class="name" href="/supplies/{it.supply.id}">{it.supply.name}</a>
        <small class="facts">{facts(it, state.today)}</small>
      </div>
    </div>
    <div class="track" aria-hidden="true" style.color="{it.supply.color}">
      if it.estimate is not none and runway.risk != :unknown {
        shelf_end = last_full_day(runway.shelf_runs_out, line)
        <Stroke from={line.first} to={shelf_end} line={line}/>
        for spell in runway.ordered key spell.from {
          <Stroke
            from={max(shelf_end, spell.from)}
            to={last_full_day(spell.runs_out, line)}
            line={line}
            is_ordered={true}
          />
        }
      }
    </div>
    <span class="when">{when(it, runway, state.today)}</span>
  </li>
}

view Stroke(from: Day, to: Day, line: Timeline, is_ordered: Bool = false) {
  if from < to {
    <i
      class="stroke"
      class.ordered={is_ordered}
      style.left="{line.at(from)}%"
      style.width="{line.width(from, to)}%"
    ></i>
  }
}

fn last_full_day(runs_out: Day?, line: Timeline) -> Day {
  runs_out.map(day => day - 1) else line.last
}

fn facts(it: Outlook, today: Day) -> Text {
  stock = words.stock(it, today) else return "not counted yet"
  pace = it.estimate else return stock
  "{stock} · {words.rate_a_day(pace)}"
}

pub fn when(it: Outlook, runway: Runway, today: Day) -> Text {
  match (runway.risk, runway.first_short) {
    (:empty, _) => if it.history.trusted.last()?.amount == 0 { "Empty" } else { "Likely empty" }
    (:unknown, _) => if it.has_forecast() { "Too soon to say" } else { "Needs a count" }
    (_, some(day)) if day - today < 365 => days.with_weekday(day)
    else => "Over a year"
  }
}
