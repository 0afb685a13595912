// The first screen, which says what will run out first.
import icons { Icon }
import ../state
import ./future_entries { FutureNotice }
import ./headline { Headline }
import ./layout { Layout }
import ./order_by { OrderBy }
import ./queries { OpenQueries }
import ./runway { Ranked, RunwayChart }
import ./trucks_form { OverdueNotice }

view OutlookScreen() at "/" in Layout {
  // This is only a question, so it's never saved and doesn't change the order.
  var delay = 0

  live trucks = state.diary.trucks.schedule(state.trucks.next + @delay)
  live rows = state.outlooks
    .map(it => Ranked { outlook: it, runway: it.runway(state.studio, @trucks, state.today) })
    .sorted_by(row => row.runway.urgency())

  <title>"Paint Shelf"</title>
  <Headline rows={@rows} delay={@delay}/>
  <OrderBy lines={state.draft_lines}/>
  <FutureNotice/>
  <OverdueNotice/>
  <OpenQueries/>
  if not @rows.is_empty() {
    <section class="panel">
      <header>
        <h2>"What runs out first"</h2>
        <RainSlider delay={edit @delay}/>
      </header>
      <RunwayChart rows={@rows} trucks={@trucks}/>
    </section>
  }
}

view RainSlider(edit delay: Int) {
  <div class="rain-slider">
    <label for="delay"><Icon name={icons.cloud_rain}/>"What if rain closes the road?"</label>
    <input id="delay" type="range" min="0" max="42" value={edit @delay}/>
    <output for="delay">
      if @delay == 0 { "No delay" } else { "{@delay.with_noun("day", "days")} late" }
    </output>
  </div>
}
