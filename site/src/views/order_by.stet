// Gives the last day on which the supplier can take the draft for its truck.
import ../rules/days
import ../rules/draft { Line }
import ../state

pub view OrderBy(lines: List<Line>) {
  live cut_off = state.diary.trucks.cut_off(state.draft_turn, state.today)
  live is_urgent = draft.is_urgent(lines, state.studio, @cut_off, state.today)
  live when = if @cut_off == state.today { "today, " } else { "" }

  if state.diary.trucks.notice > 0 {
    <div class="order-by" class.notice={@is_urgent}>
      <p>
        <b>"Order by {@when}{days.with_weekday(@cut_off)}"</b>
        " for the truck on {days.with_weekday(state.draft_trucks.next)}."
        if @is_urgent { " After that, it comes a truck later." }
      </p>
    </div>
  }
}
