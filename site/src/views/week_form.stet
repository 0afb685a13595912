// Sets the days of the week that the studio opens.
import ../rules/days { EnteredDay, Weekday }
import ../state
import ./form_parts { FormDialog }
import ./forms

pub view WeekForm(from: EnteredDay, week: List<Weekday>, replacing: Int? = none) {
  var is_open = Weekday.all.map(day => week.has(day))
  var is_all_along = false
  var problem: Text? = none

  // With no counts or ticks yet, there's no past to leave alone.
  live has_past = state.outlooks.any(it => it.history.last_count() is not none)

  fn save() {
    chosen = Weekday.all.filter(day => @is_open[Int(day)])
    if chosen.is_empty() {
      @problem = "Choose at least one day."
      return
    }

    (day, id, is_for_all_time) = (from, replacing, @is_all_along or not @has_past)
    state.change_with_undo("Open days saved.", diary => {
      if is_for_all_time { return diary.set_week_all_along(chosen, day) }
      diary.write(day, :open_days(chosen), replacing: id)
    })

    forms.close()
  }

  <FormDialog title="Which days is the studio open?" problem={@problem} on.save={save()}>
    <div class="row">
      for i, day in Weekday.all key i {
        <label><input type="checkbox" checked={edit @is_open[i]}/>{day.label}</label>
      }
    </div>
    if @has_past {
      <label>
        <input type="checkbox" checked={edit @is_all_along}/>
        "It was like this before {days.short(from)} too"
      </label>
    }
  </FormDialog>
}
