// The supplies that go short before the draft can come.
import ../rules/days
import ../rules/town
import ../state
import ./swatch { Swatch }

pub view FromTown() {
  live errands = town.errands(state.diary, state.outlooks, state.today)

  if not @errands.is_empty() {
    <section class="panel town">
      <hgroup>
        <h2>"Get from town"</h2>
        <p>
          "The truck on {days.short(state.draft_trucks.next)} comes too late for these, and the days until then aren’t ordered for. This much, bought today, would cover them."
        </p>
      </hgroup>
      <ul class="list">
        for it in @errands key it.supply.id {
          opening = if it.is_out { "Out now, and short" } else { "Short" }
          <li>
            <div class="supply">
              <Swatch supply={it.supply}/>
              <div>
                <a class="name" href="/supplies/{it.supply.id}">{it.supply.name}</a>
                <small class="muted">
                  "{opening} from {days.with_weekday(it.shortage.first_day)}"
                </small>
              </div>
            </div>
            <b>{it.supply.quantity(it.shortage.amount)}</b>
          </li>
        }
      </ul>
    </section>
  }
}
