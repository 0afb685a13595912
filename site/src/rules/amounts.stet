// Amounts are kept in hundredths of a tub or a meter, so that part tubs add up exactly.

pub const one = 100

pub type Amount = Int where it >= 0

// An amount that someone may enter.
pub type EnteredAmount = Int where 0 <= it <= 99_999_999

// Leaves off trailing zeros, as in "3" or "2.5".
pub fn text(amount: Amount) -> Text {
  (whole, part) = (amount / one, amount % one)
  if part == 0 { return "{whole}" }
  if part % 10 == 0 { "{whole}.{part / 10}" } else { "{whole}.{part.zero_pad(2)}" }
}

type Hundredths = Decimal(2)

pub fn read(typed: Str) -> EnteredAmount? {
  EnteredAmount.of((try Hundredths.read(typed.trim())).units)
}

expect [0, 5, 250, 275, 120_000].map(n => text(n)) == ["0", "0.05", "2.5", "2.75", "1200"]
expect ["4", " 2.5 ", ".25"].map(it => read(it) else -1) == [400, 250, 25]
expect ["", "-1", "1.234", "2,5", "1000000"].all(it => read(it) is none)

test "an amount reads back as it's shown" (amount: EnteredAmount) {
  expect read(text(amount)) == amount
}
