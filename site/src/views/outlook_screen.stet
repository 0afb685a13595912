// The first screen, which says what will run out first.
import ../state
import ./layout { Layout }
import ./runway { Ranked, RunwayChart }

view OutlookScreen() at "/" in Layout {
  live rows = state.outlooks
    .map(it => Ranked { outlook: it, runway: it.runway(state.studio, state.trucks, state.today) })
    .sorted_by(row => row.runway.urgency())

  <title>"Paint Shelf"</title>
  <section class="panel">
    <h2>"What runs out first"</h2>
    <RunwayChart rows={@rows} trucks={state.trucks}/>
  </section>
}
