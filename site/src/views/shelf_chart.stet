// Draws one shelf's counts over the last half year, and its forecast to the end of the cushion.
import ../rules/amounts { Amount }
import ../rules/days { Day }
import ../rules/levels { Level }
import ../rules/outlook { Outlook }
import ../rules/stretches { Movement }
import ../rules/supplies { Supply }
import ../rules/usage { Usage }
import ../state
import ./timeline { Timeline }

const days_back = 180

// Turns days and amounts into percentages, across and down. `top` is the amount at the top edge.
data Frame { line: Timeline, top: Amount } where top > 0

pub view ShelfChart(it: Outlook) {
  live past = recent(levels.past(it.history.trusted))
  live ahead = forecast(it)
  live frame = frame_for(@past + @ahead)

  <div
    class="chart"
    role="img"
    aria-label="The amount of {it.supply.name} on the shelf over time"
    style.color="{it.supply.color}"
  >
    <Axes frame={@frame}/>
    <svg viewBox="0 0 100 100" preserveAspectRatio="none">
      <polygon points={@frame.area(@past)}/>
      <polygon class="ahead" points={@frame.area(@ahead)}/>
      <polyline class="past" points={@frame.points(@past)}/>
      <polyline class="ahead" points={@frame.points(@ahead)}/>
    </svg>
    for i, count in it.history.trusted key i {
      if count.kind != :delivered { <Dot count={count} supply={it.supply} frame={@frame}/> }
    }
    for i, query in it.history.queries key i {
      <Dot count={query.count} supply={it.supply} frame={@frame} is_queried={true}/>
    }
  </div>
  <p class="legend muted">
    <span><i class="dot"></i>"Counted"</span>
    <span><i class="dot bare"></i>"Found empty"</span>
    <span><i class="dot queried"></i>"Queried"</span>
    <span><i class="dash"></i>"Forecast, with what’s on order"</span>
  </p>
}

view Axes(frame: Frame) {
  for amount in [0, frame.top / 2, frame.top] {
    <div class="level" style.top="{frame.y(amount)}%"><small>{amounts.text(amount)}</small></div>
  }
  for day in month_starts(frame.line) {
    <small class="month" style.left="{frame.line.at(day)}%">{days.month(day)}</small>
  }
  <div class="today" style.left="{frame.line.at(state.today)}%"><small>"Today"</small></div>
}

view Dot(count: Movement, supply: Supply, frame: Frame, is_queried: Bool = false) {
  if count.day >= frame.line.first {
    <i
      class="dot"
      class.bare={count.amount == 0}
      class.queried={is_queried}
      style.left="{frame.line.at(count.day)}%"
      style.top="{frame.y(count.amount)}%"
      data-tip="{supply.quantity(count.amount)} on {days.short(count.day)}"
    ></i>
  }
}

fn recent(line: [Level]) -> List<Level> {
  line.filter(level => level.day >= state.today - days_back)
}

fn forecast(it: Outlook) -> List<Level> {
  pace = it.estimate else return []
  last_count = it.history.trusted.find_last_where(move => move.kind != :delivered) else return []
  expected = it.owed.sorted_by(order => order.turn).map(order => Movement {
    entry: 0,
    day: state.trucks.day_of(order.turn),
    kind: :delivered,
    amount: order.amount,
  })

  usage = Usage { rate: pace.rate, studio: state.studio }
  movements = it.history.trusted[last_count..] + expected
  levels.forecast(movements, usage, state.today - days_back, state.trucks.last_day)
}

// A long chart names only every third month, and the last twentieth has no room for a name.
fn month_starts(line: Timeline) -> List<Day> {
  step = if line.last - line.first > 330 { 3 } else { 1 }
  all = List.filled_by((line.last - line.first) * 19 / 20, i => line.first + i)
  all.filter(day => days.date(day).day == 1 and (days.date(day).month - 1) % step == 0)
}

// The top is an even number of tubs, so that the line across the middle is at a whole one.
fn frame_for(all: [Level]) -> Frame {
  first = min(all.first()?.day else state.today, state.today)
  highest = all.map(level => Int(level.amount)).max() else 0
  top = max(1, highest.ceil_div(2 * amounts.one)) * 2 * amounts.one
  Frame { line: Timeline { first, last: state.trucks.last_day }, top }
}

fn Frame.y(self, amount: Amount) -> F64 { F64(1000 - min(amount, @top) * 1000 / @top) / 10.0 }

fn Frame.points(self, line: [Level]) -> Text {
  line.map(level => "{@line.at(level.day)},{@y(level.amount)}").join(" ")
}

fn Frame.area(self, line: [Level]) -> Text {
  (some(first), some(last)) = (line.first(), line.last()) else return ""
  "{@line.at(first.day)},100 {@points(line)} {@line.at(last.day)},100"
}
