// The draft order, with the sum behind each line.
import fields
import icons { Icon }
import extra/data_table
import widgets/toasts
import ../rules/amounts { Amount }
import ../rules/choices
import ../rules/diary { ChosenCartons }
import ../rules/draft { Line }
import ../state
import ./presses { HoldsTheDate }
import ./swatch { Swatch }

// `at` is the line's place in the draft.
data Row { at: Int, id: Int, name: Text }
pub Row is fields.Fields

fn figure(
  field: Str,
  label: Str,
  cell_class: HtmlName = "sum",
  width: data_table.Width? = none,
) -> data_table.Column {
  data_table.column(
    field,
    label,
    width: width,
    numeric: true,
    cell_class: cell_class,
    has_data: false,
  )
}

// What's in the cartons' field that has the focus. It's saved only by Enter or by leaving the
// field, so an interruption drops it.
pub data TypedCartons { supply: Int, text: Text }

fn read_cartons(text: Str) -> ChosenCartons? { ChosenCartons.of(try text.trim().to_int()) }

// Cartons show in the draft as they're typed. If they waited to be saved, the page would change
// under the press that leaves their field.
pub fn as_typed(line: Line, typing: TypedCartons?) -> Line {
  if typing is some(it) and it.supply == line.supply.id and read_cartons(it.text) is some(cartons) {
    return Line { ..line, chosen: if cartons == line.suggested() { none } else { cartons } }
  }

  line
}

pub view DraftTable(lines: List<Line>, edit typing: TypedCartons?) {
  live columns = [
    data_table.column("name", "Supply", cell_class: "wrap"),
    figure("between", "Between trucks"),
    figure("cushion", "+\u{a0}Cushion"),
    figure("left", "− Left on arrival"),
    figure("on_order", "− On order"),
    figure("short", "= Short by", "short"),
    figure("cartons", "Cartons or rolls", "cartons", width: 236),
  ]
  live rows = List.filled_by(lines.size, at => Row {
    at,
    id: lines[at].supply.id,
    name: lines[at].supply.name,
  })

  live table = data_table.table(@rows, row => "{row.id}", @columns, is_paged: false)

  <data_table.Table
    table={@table}
    class="draft"
    label="Draft order"
    empty="Add supplies under Studio."
  >
    view cell(row, field) {
      line = lines.get(row.at) else return
      match field {
        "name" => <span class="supply">
          <Swatch supply={line.supply}/>
          <span class="title">
            <a class="name" href="/supplies/{row.id}">{row.name}</a>
            if line.is_guessed { <span class="badge guess">"guess"</span> }
          </span>
        </span>
        "between" => <Figure amount={line.need?.between_trucks}/>
        "cushion" => <Figure amount={line.need?.cushion}/>
        "left" => {
          <Figure amount={line.need?.left_at_truck}/>
          earlier = line.need?.earlier_trucks else 0
          if earlier > 0 {
            <small class="aside muted">"counting {amounts.text(earlier)} ordered"</small>
          }
        }
        "on_order" => {
          <Figure amount={line.need?.on_order else line.on_order}/>
          too_late = line.need?.too_late else 0
          if too_late > 0 {
            <small class="aside muted">"and {amounts.text(too_late)} too late"</small>
          }
        }
        "short" => <Figure amount={line.need?.shortfall()}/>
        else => <div class="amount">
          <Stepper line={line} typing={edit @typing}/><SumButton name={row.name}/>
        </div>
      }
    }
  </data_table.Table>
  if lines.any(line => line.need is some(need) and need.on_order != line.on_order) {
    <p class="muted">
      "Goods on an earlier truck are in what’s left on arrival. Those on a later truck count only for the days after they come, and the rest are too late for this order’s days."
    </p>
  }
}

view Figure(amount: Amount?) {
  <span class="figure" class.muted={(amount else 0) == 0}>{amount.map(amounts.text) else "?"}</span>
}

// This shows only on a phone, where the styles hide a row's sum until it's pressed.
view SumButton(name: Str) {
  var is_open = false

  <button
    class="ghost small show-sum"
    aria-label="Sum for {name}"
    aria-expanded={@is_open}
    on.click={@is_open = not @is_open}
  >
    "Sum"<Icon name={if @is_open { icons.chevron_up } else { icons.chevron_down }}/>
  </button>
}

view Stepper(line: Line, edit typing: TypedCartons?) {
  live name = line.supply.name
  live shown = match @typing {
    some(typed) if typed.supply == line.supply.id => copy typed.text
    else => "{line.cartons()}"
  }

  fn enter(text: Str) {
    @typing = none
    cartons = read_cartons(text)
      else return toasts.show("Give a whole number of cartons, from 0 to 999.", kind: :error)
    choose(cartons)
  }

  // Going back to the suggestion lets the line follow later counts again.
  fn choose(cartons: Int) {
    (id, today) = (line.supply.id, state.today)
    if cartons == line.suggested() {
      return state.change(it => choices.choose(edit it, id, none, today))
    }

    chosen = ChosenCartons.of(cartons) else return
    state.change(it => choices.choose(edit it, id, chosen, today))
  }

  <HoldsTheDate class="stepper" class.none={line.cartons() == 0}>
    <button
      class="icon small"
      aria-label="Less {@name}"
      disabled={line.cartons() == 0}
      on.click={choose(line.cartons() - 1)}
    >
      <Icon name={icons.minus}/>
    </button>
    <input
      inputmode="numeric"
      aria-label="Cartons of {@name}"
      value={@shown}
      on.input={@typing = TypedCartons { supply: line.supply.id, text: value }}
      on.change={enter(value)}
      on.blur={@typing = none}
    />
    <button class="icon small" aria-label="More {@name}" on.click={choose(line.cartons() + 1)}>
      <Icon name={icons.plus}/>
    </button>
    <small class="muted">
      "× {line.supply.quantity(line.supply.carton())}"
      if line.need is none {
        <span>
          {if line.is_guessed { "Not counted yet" } else { "No estimate yet" }}
        </span>
      } else if line.chosen is not none {
        <button class="link" aria-label="Reset {@name}" on.click={choose(line.suggested())}>
          "Reset to {line.suggested()}"
        </button>
      }
    </small>
  </HoldsTheDate>
}
