// Carries an estimate forward over the studio's calendar.
import ./amounts { Amount }
import ./calendar { Calendar, Load }
import ./days { Day }
import ./estimate { Rate }
import ./stretches { Movement }

// Nothing is forecast further ahead than this many days.
pub const horizon = 730

pub data Usage { rate: Rate, studio: read Calendar }

pub fn Usage.between(self, from: Day, to: Day) -> Amount {
  claim result == @exact_use(from, to)

  estimate.used_over(@studio.load_between(from, to), @rate)
}

pub spec fn Usage.exact_use(self, from: Day, to: Day) -> Int {
  @rate * @studio.exact_load(from, to) / estimate.one_a_day
}

// Painting that was missed for want of paint isn't made up later, so a shelf never owes anything.
pub fn Usage.left_of(self, stock: Amount, from: Day, to: Day) -> Amount {
  max(0, stock - @between(from, to))
}

// Returns the first day that needs more than is left, or none if that's past the horizon.
pub fn Usage.runs_out(self, stock: Amount, from: Day) -> Day? {
  claim if result is some(day) { @exact_use(from, day - 1) <= stock < @exact_use(from, day) }
  claim if result is none { @exact_use(from, from + horizon) <= stock }

  var load: Load = 0
  for day in from..from + horizon {
    invariant load == @studio.exact_load(from, day) and @exact_use(from, day) <= stock

    load += @studio.load_on(day + 1)
    if estimate.used_over(load, @rate) > stock { return day + 1 }
  }

  none
}

// Returns what's likely to be on the shelf, or none if it has never been counted.
pub fn Usage.on_shelf(self, movements: [Movement], today: Day) -> Amount? {
  claim (result is none) == movements.all(it => it.kind == :delivered)
  claim if result is some(left) { left == @exact_shelf(movements, today) }

  last_count = try movements.find_last_where(it => it.kind != :delivered)
  var stock: Amount = movements[last_count].amount, day = movements[last_count].day
  for done, delivery in movements[last_count + 1..] {
    invariant every until: Day {
      @exact_shelf(movements[..last_count + 1 + done], until)
        == max(0, stock - @exact_use(day, until))
    }

    stock = @left_of(stock, day, delivery.day) + delivery.amount
    day = delivery.day
  }

  @left_of(stock, day, today)
}

// A count says what was there, a delivery adds to what was left, and use takes from it until `day`.
spec fn Usage.exact_shelf(self, movements: [Movement], day: Day) -> Int {
  last = movements.last() else return 0
  kept = if last.kind == :delivered {
    @exact_shelf(movements[..movements.size - 1], last.day)
  } else {
    0
  }

  max(0, kept + last.amount - @exact_use(last.day, day))
}
