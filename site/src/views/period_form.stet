// Logs a workshop or a closure, past or to come, or corrects one.
import time
import ../rules/calendar { Pace }
import ../rules/days { Day }
import ../rules/entries { Period }
import ../state
import ./form_parts { DateField, FormDialog }
import ./forms

pub view NewPeriodForm(pace: Pace) {
  live monday = state.today - Int(days.weekday(state.today))

  <PeriodForm key={pace.name} day={@monday} period={Period { last: @monday + 4, pace }}/>
}

pub view PeriodForm(day: Day, period: Period, replacing: Int? = none) {
  var first: time.Date? = days.date(day)
  var last: time.Date? = days.date(period.last)
  var pace = period.pace
  var name = period.name
  var opens_every_day = period.opens_every_day
  var problem: Text? = none

  live noun = if period.pace == :closed { "Closure" } else { "Workshop" }

  fn save() {
    (some(from), some(to)) = (days.entered(@first), days.entered(@last)) else return
    if to < from {
      @problem = "The last day can’t be before the first."
      return
    }

    id = replacing
    entered = Period {
      last: to,
      pace: @pace,
      name: @name.trim(),
      opens_every_day: @opens_every_day,
    }

    state.change_with_undo(
      "{@noun} saved.",
      diary => diary.write(from, :period(entered), replacing: id),
    )
    forms.close()
  }

  <FormDialog title={@noun} problem={@problem} on.save={save()}>
    <label>"What is it? (optional)" <input maxlength="80" value={edit @name}/></label>
    <div class="pair">
      <DateField label="First day" date={edit @first}/>
      <DateField label="Last day" date={edit @last}/>
    </div>
    if period.pace != :closed {
      <label>
        "How busy is each open day?"
        <select value={edit @pace}>
          for choice in Pace.all if choice != :closed {
            <option value={choice.name}>{choice.label}</option>
          }
        </select>
      </label>
      <label><input type="checkbox" checked={edit @opens_every_day}/>"Open every day of it"</label>
    }
  </FormDialog>
}
