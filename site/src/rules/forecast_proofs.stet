// What more stock, or one more order, does to a forecast. None of this is built.
import ./days { Day }
import ./forecast { Forecast }

// More stock goes first to the days that were missed, and the rest is left over.
pub proof fn more_stock(ahead: Forecast, stock: Int, extra: Int, from: Day, to: Day) {
  require stock >= 0 and extra >= 0

  spec missed = ahead.exact_missed(stock, from, to)
  claim ahead.exact_missed(stock + extra, from, to) == max(0, missed - extra)
  claim ahead.exact_left(stock + extra, from, to)
    == ahead.exact_left(stock, from, to) + max(0, extra - missed)

  decreases max(0, to - from)

  if from < to { more_stock(ahead, stock, extra, from, to - 1) }
}

// Nothing is missed just when no day is short.
pub proof fn missed_on_short_days(ahead: Forecast, from: Day, to: Day) {
  require ahead.today <= from <= to

  spec stock = ahead.left_on(from)
  claim ahead.exact_left(stock, from, to) == ahead.left_on(to)
  claim (ahead.exact_missed(stock, from, to) == 0) == ahead.lasts(from, to)

  decreases to - from

  if from < to { missed_on_short_days(ahead, from, to - 1) }
}

// The two are alike, except that `extra` comes on the day `on`.
pub spec fn brings_more(one: Forecast, other: Forecast, on: Day, extra: Int) -> Bool {
  other.on_shelf == one.on_shelf
    and other.usage == one.usage
    and other.trucks == one.trucks
    and other.today == one.today
    and other.restart == one.restart
    and every day: Day {
      other.due_on(day) == one.due_on(day) + if day == on { extra } else { 0 }
    }
}

// Goods are no help until the close of their truck's day.
pub proof fn nothing_changes_before_the_truck(
  one: Forecast,
  other: Forecast,
  on: Day,
  extra: Int,
  day: Day,
) {
  require brings_more(one, other, on, extra) and one.today <= day <= on
  claim other.left_on(day) == one.left_on(day) + if day == on { extra } else { 0 }
  decreases day - one.today

  if one.today < day {
    nothing_changes_before_the_truck(one, other, on, extra, day - 1)
  }
}

// After that, they're stock like any other.
pub proof fn only_the_stock_carries_on(
  one: Forecast,
  other: Forecast,
  on: Day,
  extra: Int,
  stock: Int,
  to: Day,
) {
  require brings_more(one, other, on, extra)
  claim other.exact_left(stock, on, to) == one.exact_left(stock, on, to)
  claim other.exact_missed(stock, on, to) == one.exact_missed(stock, on, to)
  decreases max(0, to - on)

  if on < to {
    only_the_stock_carries_on(one, other, on, extra, stock, to - 1)
  }
}
