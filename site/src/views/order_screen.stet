// Drafts the order for the first truck that the supplier can still make.
import icons { Icon }
import widgets/toasts
import ../rules/days
import ../rules/draft { Line }
import ../rules/entries { Order }
import ../rules/supplies { Kind }
import ../rules/trucks { Cushion }
import ../state
import ./draft_table { DraftTable, TypedCartons }
import ./forms
import ./from_town { FromTown }
import ./future_entries { FutureNotice }
import ./layout { Layout }
import ./open_orders { OpenOrders }
import ./order_by { OrderBy }
import ./presses { MarkButton }
import ./queries { OpenQueries }
import ./trucks_form { OverdueNotice }

view OrderScreen() at "/order" in Layout {
  var is_refused = false
  var typing: TypedCartons? = none

  live lines = state.draft_lines.map(line => draft_table.as_typed(line, @typing))
  live wanted = @lines.filter(line => line.cartons() > 0)
  live truck = if state.draft_turn == 0 {
    "the next truck"
  } else {
    "the truck on {days.short(state.draft_trucks.next)}"
  }

  <title>"Order · Paint Shelf"</title>
  <header>
    <hgroup>
      <h1>"The order for {@truck}"</h1>
      <p>
        "Whole cartons to last until the truck after it, with a cushion in case that one can’t get through."
      </p>
    </hgroup>
    <button on.click={forms.open(:trucks)}>"Change truck dates"</button>
  </header>
  <OrderBy lines={@lines}/>
  <Plan/>
  <FutureNotice/>
  <OverdueNotice/>
  <OpenQueries/>
  <section class="panel">
    <h2>"Draft"</h2>
    <DraftTable lines={@lines} typing={edit @typing}/>
  </section>
  if @is_refused {
    <div class="notice" role="alert">
      <p>
        "The draft has changed, so nothing was marked. If you’ve already sent an order, put it under “Log another order”."
      </p>
    </div>
  }
  <section class="panel">
    if @wanted.is_empty() {
      <h2>"Nothing more to order"</h2>
      <p class="muted">
        "Every counted supply that has an estimate is covered once this truck comes, or you’ve set it to 0."
      </p>
    } else {
      <Message lines={@wanted}>
        <MarkButton lines={@lines} is_refused={edit @is_refused}/>
      </Message>
    }
  </section>
  <FromTown/>
  <OpenOrders/>
}

view Plan() {
  fn set_cushion(cushion: Cushion) { state.change(diary => diary.trucks.cushion = cushion) }

  <ol class="plan panel">
    <li><b>{days.with_weekday(state.draft_trucks.next)}</b>"This order arrives"</li>
    <li><b>{days.with_weekday(state.draft_trucks.after_next)}</b>"The truck after is due"</li>
    <li>
      <b>{days.with_weekday(state.draft_trucks.last_day)}</b>
      <select
        aria-label="Cushion"
        value={state.diary.trucks.cushion}
        on.change={set_cushion(value)}
      >
        for cushion in Cushion.all {
          <option value={cushion.name}>"Cushion for {cushion.label}"</option>
        }
      </select>
    </li>
  </ol>
}

view Message(lines: List<Line>, children: view()) {
  live text = message(lines)

  <header>
    <hgroup>
      <h2 class="total">"{total(lines)} to order"</h2>
      <p>"Send this to your supplier, and then mark it as ordered."</p>
    </hgroup>
    <div class="row">
      <button on.click={copy_message(@text)}><Icon name={icons.clipboard}/>"Copy"</button>
      children()
    </div>
  </header>
  <pre class="message">{@text}</pre>
}

action copy_message(text: Text) {
  skip if running

  if await Clipboard.write(text) {
    toasts.show("Copied.", kind: :success)
  } else {
    toasts.show("This browser wouldn’t copy it. Select the text and copy it by hand.", kind: :error)
  }
}

fn message(lines: [Line]) -> Text {
  goods = lines.map(line => {
    (supply, cartons) = (line.supply, line.cartons())
    "{supply.name}: {supply.unit.kind.packs(cartons)} of {supply.quantity(supply.carton())}"
  })

  "Order for the truck on {days.with_year(state.draft_trucks.next)}\n\n{goods.join("\n")}"
}

fn total(lines: [Line]) -> Text {
  var parts = List<Text>()
  for kind in Kind.all {
    count = lines.filter(line => line.supply.unit.kind == kind).sum(line => line.cartons())
    if count > 0 { parts.push(kind.packs(count)) }
  }

  parts.join(" and ")
}
