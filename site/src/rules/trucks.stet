// When the trucks are expected.
import ./days { Day, EnteredDay }

pub const longest_gap = 180

pub type Gap = Int where 1 <= it <= longest_gap, "Give from 1 to 180 days."

// Two trucks that are further apart than this have a mistyped year.
pub const furthest_apart = 2 * longest_gap

pub type Spacing = fine | out_of_turn | too_far

// Checks the dates that are given for one truck and the truck after it.
pub fn spacing(first: Day, second: Day) -> Spacing {
  if second <= first { return :out_of_turn }
  if second - first > furthest_apart { :too_far } else { :fine }
}

// A truck may be this many days early and still be taken for the one that's expected.
const days_early = 3

const longest_notice = 90

pub type Notice = Int where 0 <= it <= longest_notice, "Give a whole number from 0 to 90."

// With a truck every day and the longest notice, this is the truck after the draft's.
pub const last_turn = longest_notice + 1

// A truck's place in line, where the next is 0.
pub type Turn = Int where 0 <= it <= last_turn

pub table Cushion | missed_trucks: Int | label: Str {
  one_truck       | 1                  | "one missed truck"
  two_trucks      | 2                  | "two missed trucks"
}

// `usual_gap` is how long the studio would wait for another truck if it missed one, and `notice` is
// how many days before a truck the supplier needs its order.
pub data Trucks {
  next: EnteredDay,
  after_next: EnteredDay,
  usual_gap: Gap,
  cushion: Cushion = :one_truck,
  notice: Notice = 0,
} where next < after_next

// An order comes on `next`. It has to last until `after_next`, and with its cushion to `last_day`.
pub data Schedule { next: Day, after_next: Day, last_day: Day, usual_gap: Gap }
  where next < after_next < last_day

pub fn Schedule.day_of(self, turn: Turn) -> Day {
  claim result == @exact_day(turn)

  if turn == 0 { @next } else { @after_next + (turn - 1) * @usual_gap }
}

// The trucks are the next, the one after, and then one every usual gap.
pub spec fn Schedule.exact_day(self, turn: Int) -> Int {
  if turn <= 0 { @next } else { @after_next + (turn - 1) * @usual_gap }
}

// Returns the days that matter to an order on a later truck.
pub fn Schedule.starting_at(self, turn: Turn) -> Schedule {
  claim result.next == @day_of(turn)
  claim result.after_next == if turn == 0 { @after_next } else { result.next + @usual_gap }
  claim result.last_day - result.after_next == @last_day - @after_next

  put_back = turn * @usual_gap
  Schedule {
    ..self,
    next: @day_of(turn),
    after_next: @after_next + put_back,
    last_day: @last_day + put_back,
  }
}

// A truck that's overdue could come at any time, and holds up all the others by as long.
pub fn Trucks.schedule(self, today: Day) -> Schedule {
  claim result.next == max(today, @next)
  claim result.after_next - result.next == @after_next - @next
  claim result.last_day >= result.after_next + @usual_gap
  claim result.last_day - result.after_next
    == if @cushion == :two_trucks { 2 * @usual_gap } else { @usual_gap }
  claim result.usual_gap == @usual_gap

  days_late = max(0, today - @next)
  after_next = @after_next + days_late
  Schedule {
    next: @next + days_late,
    after_next,
    last_day: after_next + @usual_gap * @cushion.missed_trucks,
    usual_gap: @usual_gap,
  }
}

// Returns the last day on which an order can make this truck.
pub fn Trucks.cut_off(self, turn: Turn, today: Day) -> Day {
  spec late = max(0, today - @next)
  claim result + @notice
    == late + if turn == 0 { @next } else { @after_next + (turn - 1) * @usual_gap }

  @schedule(today).day_of(turn) - @notice
}

// Returns the first truck that an order from today or earlier can make.
pub fn Trucks.first_for(self, ordered_on: Day, today: Day) -> Turn {
  require ordered_on <= today
  claim result <= @notice and ordered_on <= @cut_off(result, today)
  claim every sooner in 0..result { @cut_off(sooner, today) < ordered_on }

  var turn: Turn = 0
  while @cut_off(turn, today) < ordered_on { turn += 1 }

  turn
}

// The draft is for the first truck whose cut-off hasn't passed.
pub fn Trucks.drafted(self, today: Day) -> Turn {
  claim today <= @cut_off(result, today)
  claim every sooner in 0..result { @cut_off(sooner, today) < today }

  @first_for(today, today)
}

// Says whether a delivery on `day` is taken for the next truck, until the coordinator says.
pub fn Trucks.is_likely_on(self, day: Day) -> Bool { day >= @next - days_early }

// Moves on to the following truck, once the next has come on `day`. Unless the coordinator has said
// when that one is `expected`, it's put back by as many days as this one was late.
pub fn Trucks.after_arrival(self, day: Day, expected: Day? = none) -> Trucks? {
  spec following = expected else (@after_next + max(0, day - @next))
  claim (result is not none)
    == (day < following and days.earliest <= following and following + @usual_gap <= days.latest)
  claim if result is some(later) {
    later.next == following
      and later.after_next == later.next + @usual_gap
      and later.usual_gap == @usual_gap
      and later.cushion == @cushion
      and later.notice == @notice
  }

  next = try EnteredDay.of(expected else @schedule(day).after_next)
  if next <= day { return none }
  Trucks { ..self, next, after_next: try EnteredDay.of(next + @usual_gap) }
}
