// The things that are set once and seldom changed.
import icons { Icon }
import ../rules/days { Weekday }
import ../state
import ./backup { Backup }
import ./forms
import ./layout { Layout }
import ./supply_form
import ./swatch { Swatch }
import ./words

view StudioScreen() at "/studio" in Layout {
  <title>"Studio · Paint Shelf"</title>
  <h1>"The studio"</h1>
  <Supplies/>
  <div class="columns"><TruckDates/><OpenDays/></div>
  <Backup/>
}

view Supplies() {
  <section class="panel">
    <header>
      <h2>"Colors and canvas widths"</h2>
      <button class="primary" on.click={forms.open(:supply(supply_form.blank()))}>
        <Icon name={icons.plus}/>"Add a supply"
      </button>
    </header>
    if state.diary.supplies.is_empty() {
      <p class="muted">"Add each color and canvas width that you keep."</p>
    }
    <div class="tiles">
      for supply in state.diary.supplies {
        <button
          class="plain supply"
          aria-label="Change {supply.name}"
          on.click={forms.open(:supply(supply))}
        >
          <Swatch supply={supply}/>
          <span>
            <span class="name">{supply.name}</span>
            <small class="muted">
              "{supply.quantity(supply.carton())} to a {supply.unit.kind.pack}"
            </small>
          </span>
        </button>
      }
    </div>
  </section>
}

view TruckDates() {
  live expected = state.diary.trucks

  <section class="panel">
    <header>
      <h2>"Trucks"</h2>
      <button on.click={forms.open(:trucks)}>"Change truck dates"</button>
    </header>
    <dl class="trucks">
      <div><dt>"Next"</dt><dd>{days.with_weekday(@expected.next)}</dd></div>
      <div><dt>"The one after"</dt><dd>{days.with_weekday(@expected.after_next)}</dd></div>
      <div><dt>"Usual gap"</dt><dd>{@expected.usual_gap.with_noun("day", "days")}</dd></div>
      <div><dt>"Notice"</dt><dd>{@expected.notice.with_noun("day", "days")}</dd></div>
    </dl>
  </section>
}

view OpenDays() {
  live week = Weekday.all.filter(day => state.studio.usually_opens(day, state.today))

  <section class="panel">
    <header>
      <h2>"Open days"</h2>
      <button on.click={forms.open(:week(state.today, @week, none))}>"Change open days"</button>
    </header>
    <div class="week" role="img" aria-label={words.week(@week)}>
      for day in Weekday.all { <span class.open={@week.has(day)}>{day.label}</span> }
    </div>
  </section>
}
