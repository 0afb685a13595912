// What the dialogs have in common.
import time
import widgets/dialog
import ../rules/amounts { EnteredAmount }
import ../rules/days { Day }
import ../rules/supplies { Supply }
import ./forms
import ./swatch { Swatch }

// A stray click outside doesn't close it, since that would throw away what's been typed.
pub view FormDialog(
  title: Str,
  problem: Text? = none,
  submit: Str = "Save",
  on.save,
  children: view(),
) {
  <dialog.AlertDialog class="entry-form" aria-label={title} on.close={forms.close()}>
    <form on.submit={on.save()}>
      <h2>{title}</h2>
      children()
      <footer>
        if problem is some(message) { <p class="danger" role="alert">{message}</p> }
        <button type="button" on.click={forms.close()}>"Cancel"</button>
        <button class="primary">{submit}</button>
      </footer>
    </form>
  </dialog.AlertDialog>
}

// The browser won't send the form while the date is blank or out of range.
pub view DateField(label: Str, edit date: time.Date?, latest: Day = days.latest) {
  <label>
    {label}
    <input
      type="date"
      required
      min={days.date(days.earliest)}
      max={days.date(latest)}
      value={edit @date}
    />
  </label>
}

// A supply's name, and a field for how much of it was ordered or delivered.
pub view AmountField(supply: Supply, verb: Str, typed: Str, on.type: Text) {
  <span class="supply"><Swatch supply={supply}/><span class="name">{supply.name}</span></span>
  <span class="input">
    <input
      inputmode="decimal"
      autocomplete="off"
      aria-label="{supply.name} {verb}"
      value={typed}
      on.input={on.type(value)}
    />
    <span class="unit">{supply.unit.plural}</span>
  </span>
}

pub data Mistake { message: Text }

// Reads an AmountField, in which a blank is nothing.
pub fn read_amount(supply: Supply, typed: Str) -> EnteredAmount fails Mistake {
  if typed.is_blank() { return 0 }
  amounts.read(typed) else fail Mistake { message: "{supply.name} needs a number, such as 12." }
}
