// What the dialogs have in common.
import time
import widgets/dialog
import ../rules/days { Day }
import ./forms

// A stray click outside doesn't close it, since that would throw away what's been typed.
pub view FormDialog(
  title: Str,
  problem: Text? = none,
  submit: Str = "Save",
  on.save,
  children: view(),
) {
  <dialog.AlertDialog class="entry-form" aria-label={title} on.close={forms.close()}>
    <form on.submit={on.save()}>
      <h2>{title}</h2>
      children()
      <footer>
        if problem is some(message) { <p class="danger" role="alert">{message}</p> }
        <button type="button" on.click={forms.close()}>"Cancel"</button>
        <button class="primary">{submit}</button>
      </footer>
    </form>
  </dialog.AlertDialog>
}

// The browser won't send the form while the date is blank or out of range.
pub view DateField(label: Str, edit date: time.Date?, latest: Day = days.latest) {
  <label>
    {label}
    <input
      type="date"
      required
      min={days.date(days.earliest)}
      max={days.date(latest)}
      value={edit @date}
    />
  </label>
}
