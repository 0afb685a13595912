// Asks about a count that rose by more than the deliveries explain.
import widgets/dialog
import ../rules/days
import ../rules/stretches { Query }
import ../rules/supplies { Supply }
import ../state
import ./delivery_form
import ./forms
import ./swatch { Swatch }

// Only each supply's earliest query is asked, since its answer often settles the later ones.
pub view OpenQueries(only: Int? = none) {
  for it in state.outlooks key it.supply.id {
    if only is some(id) and id != it.supply.id { continue }
    query = it.history.queries.first() else continue

    // The key gives the next query buttons of its own, which a double click's second half can't
    // press. presses.stet says why.
    <div class="notice" key={query.count.entry}><Question supply={it.supply} query={query}/></div>
  }
}

pub view QueryDialog(supply: Supply, query: Query) {
  <dialog.Dialog aria-label="A count went up" on.close={forms.close()}>
    <div class="stack">
      <Question supply={supply} query={query}/>
      <button class="ghost" autofocus on.click={forms.close()}>"Answer later"</button>
    </div>
  </dialog.Dialog>
}

view Question(supply: Supply, query: Query) {
  fn confirm() {
    id = query.count.entry
    state.change_with_undo("Count of {supply.name} accepted.", diary => diary.confirm_count(id))
    forms.close()
  }

  <div class="supply">
    <Swatch supply={supply}/>
    <div>
      <b class="question">{question(supply, query)}</b>
      <div class="muted">
        "{figures(supply, query)} The later count is set aside for now. "
        <button class="link" on.click={forms.correct(query.trusted.entry)}>
          "Was the earlier one wrong?"
        </button>
      </div>
    </div>
  </div>
  <div class="row" role="group" aria-label="What happened to {supply.name}?">
    <button on.click={forms.open(:missing_delivery(supply, query))}>"A delivery came"</button>
    <button on.click={forms.correct(query.count.entry)}>"I miscounted"</button>
    <button on.click={confirm()}>"We found more"</button>
  </div>
}

fn question(supply: Supply, query: Query) -> Text {
  delivered = if query.delivered == 0 {
    "no delivery"
  } else {
    "only {supply.quantity(query.delivered)} delivered"
  }

  "{supply.name} went up, with {delivered}."
}

fn figures(supply: Supply, query: Query) -> Text {
  (before, after) = (query.trusted, query.count)
  from = "{supply.quantity(before.amount)} on {days.short(before.day)}"
  to = "{supply.quantity(after.amount)} on {days.short(after.day)}"
  "It was {from}, and {to}."
}
