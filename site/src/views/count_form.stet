// Corrects a count that's already in the diary.
import time
import ../rules/amounts
import ../rules/days
import ../rules/entries { Count, Entry }
import ../state
import ./form_parts { DateField, FormDialog }
import ./forms

pub view CountForm(entry: Entry, count: Count) {
  var date: time.Date? = days.date(entry.day)
  var typed = amounts.text(count.amount)
  var problem: Text? = none

  live name = state.diary.supply(count.supply)?.name else "a removed supply"

  fn save() {
    day = days.entered(@date) else return
    amount = amounts.read(@typed) else {
      @problem = "Give a number, such as 4 or 2.5."
      return
    }

    is_confirmed = count.is_confirmed and amount == count.amount and day == entry.day
    (id, corrected) = (entry.id, Count { ..count, amount, is_confirmed })
    state.change_with_undo(
      "Count saved.",
      diary => diary.write(day, :count(corrected), replacing: id),
    )
    forms.close()
  }

  <FormDialog title="Correct the count of {@name}" problem={@problem} on.save={save()}>
    <label>"On the shelf" <input inputmode="decimal" autofocus value={edit @typed}/></label>
    <DateField label="Date" date={edit @date} latest={state.today}/>
  </FormDialog>
}
