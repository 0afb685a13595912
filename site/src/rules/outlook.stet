// Puts the rules together, to say where each supply stands today and what will run out first.
import ./amounts { Amount }
import ./calendar { Calendar }
import ./days { Day }
import ./diary { Diary }
import ./estimate { Estimate }
import ./forecast { Forecast }
import ./guesses
import ./order_spec
import ./orders { Owed }
import ./stretches { History }
import ./supplies { Supply }
import ./trucks { Schedule }
import ./usage { Usage }

// No supply is said to be covered until its estimate goes by this many open days of stretches that
// didn't run out.
const days_to_be_sure = 10

// `on_shelf` is none if the supply has never been counted. `owed` has the orders that make up
// `on_order`.
pub data Outlook {
  supply: Supply,
  history: History,
  estimate: Estimate?,
  on_shelf: Amount?,
  on_order: Amount,
  owed: List<Owed>,
}

// The most urgent comes first.
pub type Risk = empty | before_next_truck | before_truck_after | if_truck_missed | covered | unknown

// The days from a truck that brings an order, until the next day short.
pub data Spell { from: Day, runs_out: Day? }

// `shelf_runs_out` goes by the shelf alone, and `ordered` is for after each truck has brought its
// orders. `first_short` is the first day that anyone goes without.
pub data Runway {
  risk: Risk,
  shelf_runs_out: Day? = none,
  ordered: List<Spell> = [],
  first_short: Day? = none,
}

pub fn of_all(diary: Diary, today: Day) -> List<Outlook> {
  claim result.size == diary.supplies.size
  claim every i, it in result {
    it.supply == diary.supplies[i] and it.follows_from(diary, today) and it.is_owed_by(diary)
  }

  (studio, book) = (diary.calendar(), orders.book(diary))
  diary.supplies.map(supply => {
    history = History.of(diary.movements(supply.id), studio)
    pace = guesses.estimate_with(supply.guess, history.stretches)
    on_shelf = Usage { rate: pace?.rate else 0, studio }.on_shelf(history.trusted, today)
    owed = orders.owed(book, supply.id, diary.next_truck).filter(it => it.amount > 0)
    Outlook { supply, history, estimate: pace, on_shelf, on_order: orders.total(owed), owed }
  })
}

// Each figure comes from this supply's own entries and guess.
pub spec fn Outlook.follows_from(self, diary: Diary, today: Day) -> Bool {
  studio = diary.calendar()
  usage = Usage { rate: @estimate?.rate else 0, studio }
  @history == History.of(diary.movements(@supply.id), studio)
    and @estimate == guesses.estimate_with(@supply.guess, @history.stretches)
    and @on_shelf == usage.on_shelf(@history.trusted, today)
    and @on_order == order_spec.on_order(order_spec.book(diary.entries), @supply.id)
}

// What each order is still owed is expected on its own truck's day, and on no other.
pub spec fn Outlook.is_owed_by(self, diary: Diary) -> Bool {
  book = order_spec.book(diary.entries)
  every trucks: Schedule {
    every day: Day {
      orders.exact_due(@owed, trucks, day)
        == order_spec.due_on(book, @supply.id, diary.next_truck, trucks, day)
    }
  }
}

pub fn Outlook.is_guessed(self) -> Bool { @estimate?.is_guess else false }

// A guess gives a supply an estimate even before it's counted.
pub fn Outlook.has_forecast(self) -> Bool { @estimate is not none and @on_shelf is not none }

// Returns none until the supply's rate and its shelf are known.
pub fn Outlook.forecast(self, studio: Calendar, trucks: Schedule, today: Day) -> Forecast? {
  claim (result is none) == (@estimate is none or @on_shelf is none)
  claim if result is some(ahead) {
    ahead.on_shelf == @on_shelf
      and ahead.owed == @owed
      and ahead.trucks == trucks
      and ahead.today == today
      and ahead.usage == Usage { rate: @estimate?.rate else 0, studio }
  }

  usage = Usage { rate: (try @estimate).rate, studio }
  Forecast.of(try @on_shelf, @owed, usage, trucks, today)
}

pub fn Outlook.runway(self, studio: Calendar, trucks: Schedule, today: Day) -> Runway {
  claim (result.risk == :empty) == (@on_shelf == 0)
  claim if @on_shelf != 0 and (@estimate is none or @on_shelf is none) { result.risk == :unknown }

  // Ten open days are what it takes to be covered, and with them a supply is never unknown.
  spec is_sure = @on_shelf is not none and (@estimate?.measured_load else 0) >= 1000
  claim result.risk != if is_sure { Risk.unknown } else { Risk.covered }

  // Unless the shelf is empty already, its date is its first day short.
  claim if result.risk is not :empty | :unknown
      and @forecast(studio, trucks, today) is some(ahead) {
    result.first_short == ahead.first_short(today)
  }

  claim if result.risk == :empty { result.first_short == today }
  claim if result.risk == :unknown { result.first_short is none }
  claim if result.risk is not :empty | :unknown {
    result.risk == risk_of(result.first_short, trucks)
      and (result.first_short else today + 1) > today
  }

  is_empty = @on_shelf == 0
  (some(pace), some(ahead)) = (@estimate, @forecast(studio, trucks, today)) else {
    return if is_empty {
      Runway { risk: :empty, first_short: today }
    } else {
      Runway { risk: :unknown }
    }
  }

  shelf_runs_out: Day? = if is_empty { today } else { ahead.usage.runs_out(ahead.on_shelf, today) }
  first_short: Day? = if is_empty { today } else { ahead.first_short(today) }
  risk = if is_empty { Risk.empty } else { risk_of(first_short, trucks) }
  if risk == :covered and pace.measured_load < days_to_be_sure * calendar.ordinary_day {
    return Runway { risk: :unknown }
  }

  Runway { risk, shelf_runs_out, ordered: spells(ahead), first_short }
}

fn spells(ahead: Forecast) -> List<Spell> {
  var found = List<Spell>()
  for from in ahead.owed.map(it => ahead.trucks.day_of(it.turn)).sorted() {
    // A truck that comes before the paint has run out only makes that spell longer.
    if found.last() is some(last) and from < (last.runs_out else Int.max_value()) { continue }
    found.push(Spell { from, runs_out: ahead.first_short(from) })
  }

  found
}

fn risk_of(first_short: Day?, trucks: Schedule) -> Risk {
  match first_short {
    some(day) if day <= trucks.next => :before_next_truck
    some(day) if day <= trucks.after_next => :before_truck_after
    some(day) if day <= trucks.last_day => :if_truck_missed
    else => :covered
  }
}

// Sorting by this puts first what will run out first.
pub fn Runway.urgency(self) -> (Int, Day) { (Int(@risk), @first_short else Int.max_value()) }

// Whichever supply goes short sooner is listed first, and so is one that does over one that
// doesn't.
pub proof fn the_sooner_comes_first(
  one: Outlook,
  other: Outlook,
  studio: Calendar,
  trucks: Schedule,
  today: Day,
) {
  require today <= trucks.next
  claim if one.runway(studio, trucks, today) returns first {
    if other.runway(studio, trucks, today) returns second {
      if first.first_short is some(day) and day < (second.first_short else Int.max_value()) {
        first.urgency() < second.urgency()
      }
    }
  }
}

// A supply that's said to be covered has no day short until the end of the cushion, if that's
// within the forecast's two years. Nor has one whose estimate is too young to say so, which means
// that no warning waits for more counts.
pub proof fn whats_covered_lasts(it: Outlook, studio: Calendar, trucks: Schedule, today: Day) {
  require today <= trucks.next <= days.latest and trucks.last_day <= today + 730
  require it.runway(studio, trucks, today).risk is :covered | :unknown

  claim if it.forecast(studio, trucks, today) is some(ahead) {
    every day in today..trucks.last_day { not ahead.is_short(day + 1) }
  }
}
