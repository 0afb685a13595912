// How figures are worded, wherever they appear.
import ../rules/amounts
import ../rules/days { Day, Weekday }
import ../rules/estimate { Estimate, Rate }
import ../rules/outlook { Outlook }
import ../rules/supplies { Supply }

// A slow supply gets a third decimal place, so that it doesn't seem to be unused.
pub fn rate(millionths: Rate) -> Text {
  if 0 < millionths < 9500 { return "0.00{max(1, (millionths + 500) / 1000)}" }
  amounts.text((millionths + 5000) / 10_000)
}

pub fn daily_use(pace: Estimate, supply: Supply) -> Text {
  number = rate(pace.rate)
  unit = if number == "1" { supply.unit.name } else { supply.unit.plural }
  "{if pace.is_floor() { "at least " } else { "" }}{number} {unit}{guess_mark(pace)}"
}

pub fn rate_a_day(pace: Estimate) -> Text {
  "{rate(pace.rate)}{if pace.is_floor() { "+" } else { "" }} a day{guess_mark(pace)}"
}

fn guess_mark(pace: Estimate) -> Str {
  if pace.is_guess { " (guess)" } else { "" }
}

// Only a count that was made today is given as a fact.
pub fn stock(it: Outlook, today: Day) -> Text? {
  (amount, latest) = (try it.on_shelf, try it.history.trusted.last())
  is_counted = latest.kind != :delivered and (latest.day == today or latest.amount == 0)
  if is_counted { return it.supply.quantity(amount) }
  if it.estimate?.is_floor() else true { return "up to {it.supply.quantity(amount)}" }
  "about {it.supply.quantity((amount + 5) / 10 * 10)}"
}

pub fn week(open_days: [Weekday]) -> Text { open_days.map(day => day.label).join(", ") }

expect [0, 1, 4400, 9500, 333_334, 1_000_001].map(it => rate(it))
  == ["0", "0.001", "0.004", "0.01", "0.33", "1"]
