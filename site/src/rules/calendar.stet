// When the studio is open, and how busy it is.
import ./days { Day, Weekday }

// An amount of studio time, in hundredths of an ordinary open day.
pub type Load = Int where it >= 0

pub const ordinary_day = 100
pub const half_day = ordinary_day / 2

pub table Pace | load: Load | label: Str {
  closed       | 0          | "Closed"
  busy         | 150        | "Half as busy again"
  double       | 200        | "Twice as busy"
  triple       | 300        | "Three times as busy"
}

// An estimate's memory goes by half days.
claim every pace: Pace { pace.load % half_day == 0 }

// A workshop or a closure. It includes both its first day and its last. A workshop that
// `opens_every_day` opens the studio on those that are usually shut.
pub data Period { first: Day, last: Day, pace: Pace, opens_every_day: Bool = false }

pub data WeekChange { from: Day, week: List<Weekday> }

// `week` has the days that the studio opens until the first of `changes`, which are in date order.
pub data Calendar {
  week: List<Weekday>,
  changes: List<WeekChange> = [],
  periods: List<Period> = [],
}

fn Period.covers(self, day: Day) -> Bool { @first <= day <= @last }

pub fn Calendar.usually_opens(self, weekday: Weekday, as_of: Day) -> Bool {
  change = @changes.last_where(change => change.from <= as_of) else return @week.has(weekday)
  change.week.has(weekday)
}

// A closure outranks a workshop, and where workshops overlap, the busiest one counts.
pub fn Calendar.load_on(self, day: Day) -> Load {
  spec that_day = @periods.filter(it => it.first <= day <= it.last)
  spec opens = @usually_opens(days.weekday(day), day) or that_day.any(it => it.opens_every_day)
  claim (result == 0) == (not opens or that_day.any(it => it.pace == :closed))
  claim result == 0 or (result >= 100 and that_day.all(it => it.pace.load <= result))
  claim result == 0 or result == 100 or that_day.any(it => it.pace.load == result)

  var is_open = @usually_opens(days.weekday(day), day)
  var load: Load = ordinary_day
  for period in @periods {
    if not period.covers(day) { continue }
    if period.pace == :closed { return 0 }
    if period.opens_every_day { is_open = true }
    load = max(load, period.pace.load)
  }

  if is_open { load } else { 0 }
}

// Everything in the diary happens at the close of its day, so this leaves out `from` itself.
pub fn Calendar.load_between(self, from: Day, to: Day) -> Load {
  claim result == @exact_load(from, to)

  var total: Load = 0
  for day in from..max(from, to) { total += @load_on(day + 1) }

  total
}

pub spec fn Calendar.exact_load(self, from: Day, to: Day) -> Int {
  claim result >= 0
  decreases max(0, to - from)

  if to <= from { 0 } else { @exact_load(from, to - 1) + @load_on(to) }
}

pub proof fn load_only_grows(studio: Calendar, from: Day, sooner: Day, later: Day) {
  require sooner <= later
  claim studio.exact_load(from, sooner) <= studio.exact_load(from, later)
  decreases later - sooner

  if sooner < later { load_only_grows(studio, from, sooner, later - 1) }
}

pub proof fn loads_add_up(studio: Calendar, from: Day, middle: Day, to: Day) {
  require from <= middle <= to
  claim studio.exact_load(from, middle) + studio.exact_load(middle, to)
    == studio.exact_load(from, to)
  decreases to - middle

  if middle < to { loads_add_up(studio, from, middle, to - 1) }
}
