// Every entry, newest first, to look up, correct or remove.
import fields
import icons { Icon }
import time
import extra/data_table
import ../rules/amounts { Amount }
import ../rules/days
import ../rules/diary { Diary }
import ../rules/entries { Entry, Period }
import ../state
import ./delivery_form
import ./forms
import ./layout { Layout }
import ./words

data Row { id: Int, date: time.Date, kind: Text, details: Text }
pub Row is fields.Fields

view DiaryScreen() at "/diary" in Layout {
  <title>"Diary · Paint Shelf"</title>
  <header>
    <hgroup>
      <h1>"The diary"</h1>
      <p>"Correct any entry, and the estimates follow."</p>
    </hgroup>
    <div class="row">
      <button on.click={forms.open(:new_period(:closed))}>"Log a closure"</button>
      <button on.click={forms.open(:new_period(:double))}>"Log a workshop"</button>
      <button class="primary" on.click={forms.open(:new_delivery(state.today))}>
        "Log a delivery"
      </button>
    </div>
  </header>
  <section class="panel"><Entries/></section>
}

view Entries() {
  live columns = [
    data_table.column("date", "Date", width: 130),
    data_table.column("kind", "Entry", filter: true, width: 120, cell_class: "card-top"),
    data_table.column("details", "Details", sortable: false, cell_class: "wrap"),
    data_table.actions_column("Changes", width: 96),
  ]
  live rows =
    state.diary.entries.sorted_by(it => (-it.day, -it.id)).map(it => row_for(it, state.diary))
  live table = data_table.table(@rows, row => "{row.id}", @columns)

  <data_table.DataTable table={@table} label="Entries" empty="Nothing has been written yet.">
    view cell(row, field) {
      match field {
        "date" => "{days.with_year(row.date.day_number())}"
        "kind" => <span class="badge">{row.kind}</span>
        "details" => <span class="details">{row.details}</span>
        else => <span class="changes"><Buttons row={row}/></span>
      }
    }
  </data_table.DataTable>
}

view Buttons(row: Row) {
  fn remove() {
    id = row.id
    state.change_with_undo("{row.kind} removed.", diary => diary.erase(id))
  }

  <button
    class="icon ghost small"
    aria-label="Correct {row.details}"
    data-tip="Correct"
    on.click={forms.correct(row.id)}
  >
    <Icon name={icons.pencil}/>
  </button>
  <button
    class="icon ghost small"
    aria-label="Remove {row.details}"
    data-tip="Remove"
    on.click={remove()}
  >
    <Icon name={icons.trash}/>
  </button>
}

fn row_for(entry: Entry, diary: Diary) -> Row {
  (kind, details) = match entry.event {
    :count(it) =>
      ("Count", goods(diary, it.supply, it.amount) + note(it.is_confirmed, "found more"))
    :delivery(it) => (
      if it.is_extra { "Extra delivery" } else { "Delivery" },
      it.lines
        .map(
          line => goods(diary, line.supply, line.amount)
            + note(line.shelf.was_found_empty(), "shelf was empty")
        )
        .join(" · "),
    )
    :order(it) =>
      ("Order", it.lines.map(line => goods(diary, line.supply, line.amount)).join(" · "))
    :period(it) => (if it.pace == :closed { "Closure" } else { "Workshop" }, period_details(it))
    :open_days(week) => ("Open days", words.week(week))
  }

  Row { id: entry.id, date: days.date(entry.day), kind, details }
}

fn goods(diary: Diary, id: Int, amount: Amount) -> Text {
  supply = diary.supply(id) else return "A supply that was removed"
  "{supply.name}, {supply.quantity(amount)}"
}

fn period_details(period: Period) -> Text {
  opening = if period.name.is_empty() { "Until" } else { "{period.name}, until" }
  "{opening} {days.with_year(period.last)}"
    + note(period.pace != :closed, period.pace.label.lower_ascii())
    + note(period.opens_every_day, "open every day")
}

fn note(applies: Bool, text: Str) -> Text {
  if applies { " ({text})" } else { "" }
}
