// Carries one shelf forward a day at a time. Each order comes at the close of its own truck's day.
import ./amounts { Amount }
import ./calendar { Load }
import ./days { Day }
import ./estimate
import ./orders { Owed }
import ./trucks { Schedule, Turn }
import ./usage { Usage }

// Use is added up from today and rounded down, and then afresh from `restart`.
pub type Forecast {
  pub readonly on_shelf: Amount,
  pub readonly owed: [Owed],
  pub readonly usage: Usage,
  pub readonly trucks: Schedule,
  pub readonly today: Day,
  pub readonly restart: Day,
  last_arrival: Day,
}
  claim @today <= @restart <= @trucks.next
  claim every it in @owed { @trucks.exact_day(it.turn) <= @last_arrival }

// `left` has the last day's truck in it, and `missed` is all that was wanted and wasn't there.
pub data Outcome { left: Amount, missed: Amount, first_short: Day? }

pub fn Forecast.of(
  on_shelf: Amount,
  owed: [Owed],
  usage: Usage,
  trucks: Schedule,
  today: Day,
) -> Forecast {
  require today <= trucks.next
  claim result.on_shelf == on_shelf and result.owed == owed and result.usage == usage
  claim result.trucks == trucks and result.today == today
  claim result.restart == if result.due_on(trucks.next) > 0 { trucks.next } else { today }

  // Goods on the next truck restart the sum, just as they will once they're in the diary.
  restart = if orders.due_on(owed, trucks, trucks.next) > 0 { trucks.next } else { today }
  last_arrival = owed.map(it => trucks.day_of(it.turn)).max() else today
  Forecast { on_shelf, owed, usage, trucks, today, restart, last_arrival }
}

// The draft takes it that its truck will bring something.
pub fn Forecast.for_draft(self, turn: Turn) -> Forecast {
  claim result == Forecast { ..self, restart: result.restart }

  Forecast { ..self, restart: if turn == 0 { @trucks.next } else { @restart } }
}

pub fn Forecast.arriving(self, day: Day) -> Amount {
  claim result == @due_on(day)

  // Most of the days that are looked at come after every order.
  if day > @last_arrival { 0 } else { orders.due_on(@owed, @trucks, day) }
}

// Returns how the shelf stands at the close of `day`.
pub fn Forecast.until(self, day: Day) -> Outcome {
  @carry(@on_shelf + @arriving(@today), @today, day)
}

// Returns what would become of `stock`, if that were on the shelf once `from` was over.
pub fn Forecast.carry(self, stock: Amount, from: Day, to: Day) -> Outcome {
  require @today <= from <= to
  claim result.left == @exact_left(stock, from, to)
  claim result.missed == @exact_missed(stock, from, to)
  claim @is_first_short(result.first_short, stock, from, to)

  var left = stock, missed: Amount = 0, first_short: Day? = none, load: Load = @load_by(from)
  for day in from..to {
    invariant left == @exact_left(stock, from, day) and missed == @exact_missed(stock, from, day)

    wanted = @use_on(day + 1, edit load)
    if wanted > left and first_short is none { first_short = day + 1 }
    missed += max(0, wanted - left)
    left = max(0, left - wanted) + @arriving(day + 1)
  }

  Outcome { left, missed, first_short }
}

// Returns the first day short after `from`, or none if that's past the horizon.
pub fn Forecast.first_short(self, from: Day) -> Day? {
  require @today <= from

  spec last_covered = if result is some(day) { day - 1 } else { from + usage.horizon }
  claim every day in from..last_covered { not @is_short(day + 1) }
  claim if result is some(day) { from < day and @is_short(day) }

  var left = @until(from).left, load: Load = @load_by(from)
  for day in from..max(from, @restart) + usage.horizon {
    invariant load == @exact_load_by(day) and left == @left_on(day)

    wanted = @use_on(day + 1, edit load)
    if wanted > left { return day + 1 }
    left += @arriving(day + 1) - wanted
  }

  none
}

pub fn Forecast.wanted_between(self, from: Day, to: Day) -> Amount {
  require @restart <= from <= to
  claim result == @wanted_by(to) - @wanted_by(from)

  @usage.between(@restart, to) - @usage.between(@restart, from)
}

// Returns the load that's been added up by the close of `day`.
fn Forecast.load_by(self, day: Day) -> Load {
  claim result == @exact_load_by(day)

  @usage.studio.load_between(if day < @restart { @today } else { @restart }, day)
}

fn Forecast.use_on(self, day: Day, edit load: Load) -> Amount {
  proved require @today < day and load == @exact_load_by(day - 1)
  claim result == @wanted_on(day) and load == @exact_load_by(day)

  before = estimate.used_over(load, @usage.rate)
  load += @usage.studio.load_on(day)
  wanted = estimate.used_over(load, @usage.rate) - before
  if day == @restart { load = 0 }
  wanted
}

pub spec fn Forecast.due_on(self, day: Day) -> Int { orders.exact_due(@owed, @trucks, day) }

spec fn Forecast.exact_load_by(self, day: Day) -> Int {
  @usage.studio.exact_load(if day < @restart { @today } else { @restart }, day)
}

pub spec fn Forecast.wanted_by(self, day: Day) -> Int {
  @usage.exact_use(@today, min(day, @restart)) + @usage.exact_use(@restart, day)
}

pub spec fn Forecast.wanted_on(self, day: Day) -> Int {
  claim result >= 0

  if day <= @today { 0 } else { @wanted_by(day) - @wanted_by(day - 1) }
}

// Painting that was missed for want of paint isn't made up later.
pub spec fn Forecast.exact_left(self, stock: Int, from: Day, day: Day) -> Int {
  claim result >= min(0, stock)
  decreases max(0, day - from)

  if day <= from { return stock }
  max(0, @exact_left(stock, from, day - 1) - @wanted_on(day)) + @due_on(day)
}

pub spec fn Forecast.exact_missed(self, stock: Int, from: Day, day: Day) -> Int {
  claim result >= 0
  decreases max(0, day - from)

  if day <= from { return 0 }
  @exact_missed(stock, from, day - 1) + max(0, @wanted_on(day) - @exact_left(stock, from, day - 1))
}

pub spec fn Forecast.is_first_short(self, first: Day?, stock: Int, from: Day, to: Day) -> Bool {
  day = first else return @exact_missed(stock, from, to) == 0
  from < day <= to
    and @exact_missed(stock, from, day - 1) == 0
    and @exact_missed(stock, from, day) > 0
}

pub spec fn Forecast.left_on(self, day: Day) -> Int {
  @exact_left(@on_shelf + @due_on(@today), @today, day)
}

// A day is short if it needs more than was there the evening before.
pub spec fn Forecast.is_short(self, day: Day) -> Bool { @left_on(day - 1) < @wanted_on(day) }

pub spec fn Forecast.lasts(self, from: Day, to: Day) -> Bool {
  every day in from..to { not @is_short(day + 1) }
}
