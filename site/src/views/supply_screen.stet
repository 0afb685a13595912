// One supply, and how its estimate was reached.
import ../rules/estimate
import ../rules/guesses
import ../rules/outlook { Outlook }
import ../state
import ./forms
import ./layout { Layout }
import ./queries { OpenQueries }
import ./runway
import ./shelf_chart { ShelfChart }
import ./stretch_table { StretchTable }
import ./swatch { Swatch }
import ./words

view SupplyScreen(id: Int) at "/supplies/{id}" in Layout {
  live found = state.outlooks.first_where(it => it.supply.id == id)

  <title>"{@found?.supply.name else "Not found"} · Paint Shelf"</title>
  if @found is some(it) {
    <Details it={it}/>
  } else {
    <h1>"That supply isn’t on the list"</h1>
    <p><a href="/">"Go to the outlook"</a></p>
  }
}

view Details(it: Outlook) {
  live ahead = it.runway(state.studio, state.trucks, state.today)

  <header>
    <h1 class="supply"><Swatch supply={it.supply}/>{it.supply.name}</h1>
    <button on.click={forms.open(:supply(it.supply))}>"Change details"</button>
  </header>
  <dl class="stats panel">
    <div><dt>"On the shelf"</dt><dd>{words.stock(it, state.today) else "Not counted"}</dd></div>
    <div>
      <dt>"Used each open day"</dt>
      <dd>{it.estimate.map(pace => words.daily_use(pace, it.supply)) else "Not known yet"}</dd>
    </div>
    <div><dt>"On order"</dt><dd>{it.supply.quantity(it.on_order)}</dd></div>
    <div><dt>"Runs out"</dt><dd>{runway.when(it, @ahead, state.today)}</dd></div>
  </dl>
  <OpenQueries only={it.supply.id}/>
  if it.on_shelf is not none {
    <section class="panel">
      <h2>"The shelf, in {it.supply.unit.plural}"</h2>
      <ShelfChart it={it}/>
    </section>
  }
  <section class="panel">
    <hgroup>
      <h2>"How the estimate was made"</h2>
      <p>
        if it.is_guessed() {
          "It’s your guess, and wasn’t learned from the counts. They take over after {guesses.days_to_replace} open days in stretches where the shelf didn’t run out. Until then they can only raise it."
        } else {
          "It goes by about the last {estimate.days_remembered} open days. A workshop day that’s twice as busy counts as two. A stretch that ran out is counted, unless that would lower the estimate."
        }
      </p>
    </hgroup>
    <StretchTable it={it}/>
  </section>
}
