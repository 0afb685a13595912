// Sets when the next two trucks are expected, and the notice that the supplier needs.
import time
import ../rules/days
import ../rules/draft
import ../rules/timetable
import ../rules/trucks { Gap, Notice, Trucks }
import ../state
import ./delivery_form
import ./form_parts { DateField, FormDialog }
import ./forms

pub view TrucksForm() {
  fn save(entered: Trucks) {
    today = state.today
    state.change_with_undo(
      "Truck dates saved.",
      diary => timetable.set_trucks(edit diary, entered, today),
    )
  }

  <TrucksDialog
    title="When are the trucks expected?"
    submit="Save"
    first_notice={state.diary.trucks.notice}
    on.save={save(value)}
  >
    <p class="muted">"A best guess will do. Change it whenever you hear more."</p>
  </TrucksDialog>
}

pub view TrucksDialog(
  title: Str,
  submit: Str,
  first_notice: Notice,
  on.save: Trucks,
  children: view(),
) {
  var next: time.Date? = days.date(state.diary.trucks.next)
  var after_next: time.Date? = days.date(state.diary.trucks.after_next)
  var gap: Gap? = state.diary.trucks.usual_gap
  var notice: Notice? = first_notice
  var problem: Text? = none

  fn save() {
    (some(first), some(second)) = (days.entered(@next), days.entered(@after_next)) else return
    (some(usual_gap), some(days_needed)) = (@gap, @notice) else return

    // An overdue truck may have any date, so the fields' limits let an early year through.
    @problem = match trucks.spacing(first, second) {
      :out_of_turn => "The truck after has to come later than the next one."
      :too_far => "Those dates are too far apart. Check the year of each."
      :fine => none
    }

    if @problem is not none { return }
    on.save(Trucks {
      ..state.diary.trucks,
      next: first,
      after_next: second,
      usual_gap,
      notice: days_needed,
    })

    forms.close()
  }

  <FormDialog title={title} submit={submit} problem={@problem} on.save={save()}>
    children()
    // The limits catch a mistyped year, which would make the order enormous.
    <div class="pair">
      <DateField label="Next truck" date={edit @next} latest={state.today + trucks.longest_gap}/>
      <DateField
        label="The truck after"
        date={edit @after_next}
        latest={state.today + trucks.furthest_apart}
      />
    </div>
    <label>
      "Usual days between trucks"
      <input inputmode="numeric" required aria-label="Usual days between trucks" value={edit @gap}/>
      <small>"This is how long you’d wait if one were missed, so it sets the cushion."</small>
    </label>
    <label>
      "Days’ notice the supplier needs"
      <input
        inputmode="numeric"
        required
        aria-label="Days’ notice the supplier needs"
        value={edit @notice}
      />
      <small>"An order with less notice than this goes on a later truck."</small>
    </label>
  </FormDialog>
}

pub view OverdueNotice() {
  if state.diary.trucks.next < state.today {
    <div class="notice">
      <p>
        <b>"Did the truck due on {days.short(state.diary.trucks.next)} come?"</b>
        " Until you say, it’s expected today."
      </p>
      <div class="row">
        <button on.click={forms.open(:new_delivery(state.diary.trucks.next))}>"Yes, log it"</button>
        <button on.click={forms.open(:trucks)}>"No, set a new date"</button>
      </div>
    </div>
  }
}
