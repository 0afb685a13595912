// Amounts are kept in hundredths of a tub or a meter, so that part tubs add up exactly.

pub const one = 100

pub type Amount = Int where it >= 0

// An amount that someone may enter.
pub type EnteredAmount = Int where 0 <= it <= 99_999_999

// Leaves off trailing zeros, as in "3" or "2.5".
pub fn text(amount: Amount) -> Text {
  (whole, part) = ((amount / one).with_commas(), amount % one)
  if part == 0 { return whole }
  if part % 10 == 0 { "{whole}.{part / 10}" } else { "{whole}.{part.zero_pad(2)}" }
}

expect [0, 5, 250, 275, 120_000].map(n => text(n)) == ["0", "0.05", "2.5", "2.75", "1,200"]
