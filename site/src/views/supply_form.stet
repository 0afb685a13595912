// Adds a color or a canvas width, or changes or removes one.
import colors
import unicode
import widgets/dialog
import ../rules/amounts
import ../rules/guesses
import ../rules/supplies { CartonSize, Guess, Supply, Unit }
import ../state
import ./form_parts { FormDialog }
import ./forms

pub fn blank() -> Supply {
  Supply {
    id: supplies.unsaved_id,
    name: "",
    color: colors.rgb(211, 154, 44),
    unit: :tub,
    per_carton: 6,
  }
}

pub view SupplyForm(supply: Supply) {
  var name = supply.name
  var color = supply.color
  var unit = supply.unit
  var per_carton: CartonSize? = supply.per_carton
  var guess = supply.guess.map(it => amounts.text(it)) else ""
  var problem: Text? = none

  live is_new = supply.id == supplies.unsaved_id

  fn save() {
    size = @per_carton else return
    entered = Supply {
      ..supply,
      name: unicode.trim(@name),
      color: @color,
      unit: @unit,
      per_carton: size,
      guess: read_guess(@guess),
    }

    @problem = problem_with(entered, @guess)
    if @problem is not none { return }
    state.change_with_undo("{entered.name} saved.", diary => diary.put_supply(entered))
    forms.close()
  }

  <FormDialog
    title={if @is_new { "Add a supply" } else { supply.name }}
    problem={@problem}
    on.save={save()}
  >
    <div class="pair">
      <label>
        "Name" <input maxlength="60" placeholder="Red oxide, or Canvas 120 cm" value={edit @name}/>
      </label>
      <label>"Color" <input type="color" value={edit @color}/></label>
    </div>
    <div class="pair">
      <label>
        "Counted in"
        <select value={edit @unit}>
          for choice in Unit.all {
            <option value={choice.name}>"{choice.plural} of {choice.kind.name}"</option>
          }
        </select>
      </label>
      <label>
        "How many {@unit.plural} to a {@unit.kind.pack}?"
        <input inputmode="numeric" required value={edit @per_carton}/>
      </label>
    </div>
    <div>
      <label>
        "My guess of {@unit.plural} used each open day"
        <input
          inputmode="decimal"
          autocomplete="off"
          aria-describedby="guess-hint"
          value={edit @guess}
        />
      </label>
      <small id="guess-hint" class="muted">
        "Optional. It’s for an ordinary day, and the counts can only raise it until they’ve measured {guesses.days_to_replace} open days."
      </small>
    </div>
    if not @is_new {
      if @unit != supply.unit {
        <p class="warning">"Earlier counts keep their numbers, and aren’t converted."</p>
      }
      <div>
        <button type="button" class="link danger" on.click={remove(supply)}>
          "Remove this supply"
        </button>
      </div>
    }
  </FormDialog>
}

fn read_guess(typed: Str) -> Guess? { Guess.of(try amounts.read(typed)) }

fn problem_with(supply: Supply, typed_guess: Str) -> Text? {
  if supply.name.is_empty() { return "Give it a name." }
  if supply.guess is none and not typed_guess.is_blank() {
    return "Give a guess from 0.01 to 999, with two decimals at most, or leave it blank."
  }

  other = try state.diary.supply_named(supply.name)
  if other.id == supply.id { none } else { "{other.name} is already on the list." }
}

action remove(supply: Supply) {
  skip if running

  detail = "Its counts, deliveries and orders go with it."
  if not await dialog.confirm(
    "Remove {supply.name}?",
    detail,
    accept: "Remove",
    is_destructive: true,
  ) {
    return
  }

  id = supply.id
  state.change_with_undo("{supply.name} removed.", diary => diary.remove_supply(id))
  forms.close()
}
