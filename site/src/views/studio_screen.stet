// The things that are set once and seldom changed.
import icons { Icon }
import ../state
import ./forms
import ./layout { Layout }
import ./supply_form
import ./swatch { Swatch }

view StudioScreen() at "/studio" in Layout {
  <title>"Studio · Paint Shelf"</title>
  <h1>"The studio"</h1>
  <Supplies/>
}

view Supplies() {
  <section class="panel">
    <header>
      <h2>"Colors and canvas widths"</h2>
      <button class="primary" on.click={forms.open(:supply(supply_form.blank()))}>
        <Icon name={icons.plus}/>"Add a supply"
      </button>
    </header>
    if state.diary.supplies.is_empty() {
      <p class="muted">"Add each color and canvas width that you keep."</p>
    }
    <div class="tiles">
      for supply in state.diary.supplies {
        <button
          class="plain supply"
          aria-label="Change {supply.name}"
          on.click={forms.open(:supply(supply))}
        >
          <Swatch supply={supply}/>
          <span>
            <span class="name">{supply.name}</span>
            <small class="muted">
              "{supply.quantity(supply.carton())} to a {supply.unit.kind.pack}"
            </small>
          </span>
        </button>
      }
    </div>
  </section>
}
