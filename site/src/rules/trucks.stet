// When the trucks are expected.
import ./days { Day, EnteredDay }

pub const longest_gap = 180

pub type Gap = Int where 1 <= it <= longest_gap, "Give from 1 to 180 days."

pub table Cushion | missed_trucks: Int | label: Str {
  one_truck       | 1                  | "one missed truck"
  two_trucks      | 2                  | "two missed trucks"
}

// `usual_gap` is how long the studio would wait for another truck if it missed one.
pub data Trucks {
  next: EnteredDay,
  after_next: EnteredDay,
  usual_gap: Gap,
  cushion: Cushion = :one_truck,
} where next < after_next

// An order comes on `next`. It has to last until `after_next`, and with its cushion to `last_day`.
pub data Schedule { next: Day, after_next: Day, last_day: Day } where next < after_next < last_day

// A truck that's overdue could come at any time, and holds up the one after it by as long.
pub fn Trucks.schedule(self, today: Day) -> Schedule {
  claim result.next == max(today, @next)
  claim result.after_next - result.next == @after_next - @next
  claim result.last_day >= result.after_next + @usual_gap
  claim result.last_day - result.after_next
    == if @cushion == :two_trucks { 2 * @usual_gap } else { @usual_gap }

  days_late = max(0, today - @next)
  after_next = @after_next + days_late
  Schedule {
    next: @next + days_late,
    after_next,
    last_day: after_next + @usual_gap * @cushion.missed_trucks,
  }
}

// Moves on to the following truck, once the next has come on `day`. Unless the coordinator has said
// when that one is `expected`, it's put back by as many days as this one was late.
pub fn Trucks.after_arrival(self, day: Day, expected: Day? = none) -> Trucks? {
  spec following = expected else (@after_next + max(0, day - @next))
  claim (result is not none)
    == (day < following and days.earliest <= following and following + @usual_gap <= days.latest)
  claim if result is some(later) {
    later.next == following
      and later.after_next == later.next + @usual_gap
      and later.usual_gap == @usual_gap
      and later.cushion == @cushion
  }

  next = try EnteredDay.of(expected else @schedule(day).after_next)
  if next <= day { return none }
  Trucks { ..self, next, after_next: try EnteredDay.of(next + @usual_gap) }
}
