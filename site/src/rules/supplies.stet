// The colors and canvas widths that the studio keeps.
import colors { Color }
import ./amounts { Amount }

pub table Kind | label: Str | pack: Str {
  paint        | "Paint"    | "carton"
  canvas       | "Canvas"   | "roll"
}

pub table Unit | plural: Str | kind: Kind {
  tub          | "tubs"      | :paint
  bottle       | "bottles"   | :paint
  tube         | "tubes"     | :paint
  liter        | "liters"    | :paint
  meter        | "meters"    | :canvas
}

pub type CartonSize = Int where 1 <= it <= 999, "Give a whole number from 1 to 999."

// Hundredths of a unit in an ordinary open day.
pub type Guess = Int where 1 <= it <= 99_900

// A supply has this id until the diary gives it its own.
pub const unsaved_id = 0

// A roll is canvas's carton, and `per_carton` is its length.
pub data Supply {
  key id: Int,
  name: Text,
  color: Color,
  unit: Unit,
  per_carton: CartonSize,
  guess: Guess? = none,
}

pub fn Supply.carton(self) -> Amount { @per_carton * amounts.one }

pub fn Supply.quantity(self, amount: Amount) -> Text {
  "{amounts.text(amount)} {if amount == amounts.one { @unit.name } else { @unit.plural }}"
}

pub fn Kind.packs(self, count: Int) -> Text { count.with_noun(@pack, "{@pack}s") }
