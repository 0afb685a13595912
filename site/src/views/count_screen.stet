// The shelves, with a field under each supply. A count is saved as soon as it's entered, since the
// coordinator may be called away at any moment.
import icons { Icon }
import router
import time
import ../rules/amounts
import ../rules/days { Day, EnteredDay }
import ../rules/outlook { Outlook }
import ../rules/supplies { Kind }
import ../state
import ./forms
import ./layout { Layout }
import ./swatch { Swatch }

// A shelf is worth counting again after this many days.
const stale_after = 10

// What's in the count's field that has the focus. It's saved however the typing is interrupted, so
// it keeps the day that it was typed for.
data TypedCount { supply: Int, day: EnteredDay, text: Text }

var typing: TypedCount? = none

fn save_typing() {
  typed = @typing.take() else return
  amount = amounts.read(typed.text) else return
  state.change(diary => diary.record_count(typed.supply, typed.day, amount))
}

// A field gets no change event if it goes while it has the focus, as it does at Back and at
// midnight, or if the page is closed or the phone is put away.
task save_when_interrupted {
  restart on router.url, state.today

  loop {
    save_typing()
    await Window.wait_for(["visibilitychange", "pagehide"])
  }
}

view CountScreen() at "/count" in Layout {
  var date: time.Date? = days.date(state.today)
  var is_today = true

  // This is none while the field shows no day that a count could be for.
  live day: EnteredDay? = match days.entered(@date) {
    _ if @is_today => state.today
    some(chosen) if chosen <= state.today => chosen
    else => none
  }

  // A page that's left open overnight mustn't write to yesterday.
  task follow_today {
    run while @is_today
    restart on state.today

    @date = days.date(state.today)
  }

  <title>"Count · Paint Shelf"</title>
  <header>
    <hgroup>
      <h1>"Count the shelves"</h1>
      <p>
        "Do as few as you have time for. Each is saved as you go, and part tubs like 2.5 are fine."
      </p>
    </hgroup>
    <label>
      "Counted on"
      <input
        type="date"
        max={days.date(state.today)}
        value={edit @date}
        on.input={@is_today = days.entered(@date) == state.today}
      />
    </label>
  </header>
  if @day is none {
    <div class="notice" role="alert">
      <p>"“Counted on” needs a real date, up to today. No counts can be saved until it has one."</p>
    </div>
  }
  if state.outlooks.is_empty() {
    <p class="empty">"There’s nothing to count until you add supplies, under Studio."</p>
  }
  for kind in Kind.all {
    shelf = state.outlooks.filter(it => it.supply.unit.kind == kind)
    if shelf.is_empty() { continue }
    <section class="panel">
      <h2>{kind.label}</h2>
      <ul class="shelves">
        for it in shelf key it.supply.id { <Bay it={it} day={@day} key={@day else 0}/> }
      </ul>
    </section>
  }
}

view Bay(it: Outlook, day: EnteredDay?) {
  var problem: Text? = none

  live saved = if day is some(chosen) {
    state.diary.closing_count(it.supply.id, chosen)
  } else {
    none
  }

  live query = it.history.queries.first_where(asked => asked.count == @saved)
  live shown = match @typing {
    some(typed) if typed.supply == it.supply.id => copy typed.text
    else => @saved.map(count => amounts.text(count.amount)) else ""
  }

  fn hold(text: Str) {
    @typing = TypedCount { supply: it.supply.id, day: day else return, text }
  }

  fn enter(text: Str) {
    @typing = none
    @problem = none
    if text.is_blank() { return clear() }
    amount = amounts.read(text) else {
      @problem = "“{text}” wasn’t saved. Give a number, such as 4 or 2.5."
      return
    }

    (supply, counted_on) = (it.supply.id, day else return)
    state.change(diary => diary.record_count(supply, counted_on, amount))
  }

  fn clear() {
    id = @saved?.entry else return
    state.change_with_undo("Count of {it.supply.name} removed.", diary => diary.erase(id))
  }

  <li>
    <div class="plank">
      <Swatch supply={it.supply}/>
      <span class="tag" role="status">
        if @query is not none {
          <span class="badge warning">"Queried"</span>
        } else if @saved is not none {
          <span class="badge success"><Icon name={icons.check}/>"Counted"</span>
        } else if is_due(it, state.today) {
          <span class="badge">"Due"</span>
        }
      </span>
    </div>
    <label>
      <b>{it.supply.name}</b>
      <span class="input">
        <input
          inputmode="decimal"
          autocomplete="off"
          aria-label="Count of {it.supply.name}"
          value={@shown}
          disabled={day is none}
          on.input={hold(value)}
          on.change={enter(value)}
          on.blur={save_typing()}
        />
        <span class="unit">{it.supply.unit.plural}</span>
      </span>
    </label>
    if @problem is some(message) { <small class="danger" role="alert">{message}</small> }
    if day is some(chosen) { <small class="last">{last_seen(it, chosen)}</small> }
    if @query is some(query) {
      <button
        class="link"
        aria-label="Why did it go up? {it.supply.name}"
        on.click={forms.open(:query(it.supply, query))}
      >
        "Why did it go up?"
      </button>
    }
  </li>
}

fn is_due(it: Outlook, today: Day) -> Bool {
  last = it.history.last_count() else return true
  today - last.day >= stale_after
}

// The page's own estimate of the stock isn't shown, since it would be tempting to copy.
fn last_seen(it: Outlook, day: Day) -> Text {
  came = it.history.trusted.filter(move => move.day == day and move.kind == :delivered)
  if not came.is_empty() {
    return "Include the {it.supply.quantity(came.sum(move => move.amount))} that came on {days.short(day)}"
  }

  last = it.history.trusted.last_where(move => move.day < day and move.kind != :delivered)
    else return "No earlier count"
  "{it.supply.quantity(last.amount)} on {days.short(last.day)}"
}
