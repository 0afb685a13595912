// Puts the rules together, to say where each supply stands today and what will run out first.
import ./amounts { Amount }
import ./calendar { Calendar }
import ./days { Day }
import ./diary { Diary }
import ./estimate { Estimate }
import ./order_spec
import ./orders
import ./stretches { History }
import ./supplies { Supply }
import ./trucks { Schedule }
import ./usage { Usage }

// No supply is said to be covered until its estimate goes by this many open days of stretches that
// didn't run out.
const days_to_be_sure = 10

// `on_shelf` is none if the supply has never been counted.
pub data Outlook {
  supply: Supply,
  history: History,
  estimate: Estimate?,
  on_shelf: Amount?,
  on_order: Amount,
}

// The most urgent comes first.
pub type Risk = empty | before_next_truck | before_truck_after | if_truck_missed | covered | unknown

// `shelf_runs_out` goes by the shelf alone, and `order_runs_out` is for after the next truck has
// brought what's on order. `first_short` is the first day that anyone goes without.
pub data Runway {
  risk: Risk,
  shelf_runs_out: Day? = none,
  order_runs_out: Day? = none,
  first_short: Day? = none,
}

pub fn of_all(diary: Diary, today: Day) -> List<Outlook> {
  claim result.size == diary.supplies.size
  claim every i, it in result {
    it.supply == diary.supplies[i] and it.follows_from(diary, today)
  }

  (studio, book) = (diary.calendar(), orders.book(diary))
  diary.supplies.map(supply => {
    history = History.of(diary.movements(supply.id), studio)
    learned = estimate.of(history.stretches)
    on_shelf = Usage { rate: learned?.rate else 0, studio }.on_shelf(history.trusted, today)
    on_order = orders.total(orders.owed(book, supply.id, diary.next_truck))
    Outlook { supply, history, estimate: learned, on_shelf, on_order }
  })
}

// Each figure comes from this supply's own entries.
pub spec fn Outlook.follows_from(self, diary: Diary, today: Day) -> Bool {
  studio = diary.calendar()
  usage = Usage { rate: @estimate?.rate else 0, studio }
  @history == History.of(diary.movements(@supply.id), studio)
    and @estimate == estimate.of(@history.stretches)
    and @on_shelf == usage.on_shelf(@history.trusted, today)
    and @on_order == order_spec.on_order(order_spec.book(diary.entries), @supply.id)
}

pub fn Outlook.runway(self, studio: Calendar, trucks: Schedule, today: Day) -> Runway {
  claim (result.risk == :empty) == (@on_shelf == 0)
  claim if @on_shelf != 0 and (@estimate is none or @on_shelf is none) { result.risk == :unknown }

  // Ten open days are what it takes to be covered, and with them a supply is never unknown.
  spec is_sure = @on_shelf is not none and (@estimate?.measured_load else 0) >= 1000
  claim result.risk != if is_sure { Risk.unknown } else { Risk.covered }

  is_empty = @on_shelf == 0
  (some(learned), some(stock)) = (@estimate, @on_shelf) else {
    return if is_empty {
      Runway { risk: :empty, first_short: today }
    } else {
      Runway { risk: :unknown }
    }
  }

  usage = Usage { rate: learned.rate, studio }
  shelf_runs_out: Day? = if is_empty { today } else { usage.runs_out(stock, today) }
  after_truck = usage.left_of(stock, today, trucks.next) + @on_order
  order_runs_out = if @on_order > 0 {
    usage.runs_out(after_truck, trucks.next)
  } else {
    shelf_runs_out
  }

  first_short = if shelf_runs_out is some(day) and day <= trucks.next {
    shelf_runs_out
  } else {
    order_runs_out
  }

  risk = if is_empty { Risk.empty } else { risk_of(first_short, trucks) }
  if risk == :covered and learned.measured_load < days_to_be_sure * calendar.ordinary_day {
    return Runway { risk: :unknown }
  }

  Runway { risk, shelf_runs_out, order_runs_out, first_short }
}

fn risk_of(first_short: Day?, trucks: Schedule) -> Risk {
  match first_short {
    some(day) if day <= trucks.next => :before_next_truck
    some(day) if day <= trucks.after_next => :before_truck_after
    some(day) if day <= trucks.last_day => :if_truck_missed
    else => :covered
  }
}

// Sorting by this puts first what will run out first.
pub fn Runway.urgency(self) -> (Int, Day) { (Int(@risk), @first_short else Int.max_value()) }

// Whichever supply goes short sooner is listed first, and so is one that does over one that
// doesn't.
pub proof fn the_sooner_comes_first(
  one: Outlook,
  other: Outlook,
  studio: Calendar,
  trucks: Schedule,
  today: Day,
) {
  require today <= trucks.next

  spec first = one.runway(studio, trucks, today)
  spec second = other.runway(studio, trucks, today)
  claim if first.first_short is some(day) and day < (second.first_short else Int.max_value()) {
    first.urgency() < second.urgency()
  }
}

// A supply that's said to be covered has enough until the next truck, and, with what's on order,
// until the end of the cushion, if that's within the forecast's two years. So has one whose
// estimate is too young to say so, which means that no warning waits for more counts.
pub proof fn whats_covered_lasts(it: Outlook, studio: Calendar, trucks: Schedule, today: Day) {
  require today <= trucks.next <= days.latest and trucks.last_day <= today + 730
  require it.runway(studio, trucks, today).risk is :covered | :unknown
  require it.estimate is not none and it.on_shelf is not none

  spec pace = Usage { rate: it.estimate?.rate else 0, studio }
  spec left = (it.on_shelf else 0) - pace.exact_use(today, trucks.next)
  claim left >= 0
  claim pace.exact_use(trucks.next, trucks.last_day) <= left + it.on_order

  stock = it.on_shelf else 0
  usage.lasts_until_it_runs_out(pace, stock, today, trucks.next)
  if it.on_order > 0 {
    usage.lasts_until_it_runs_out(pace, left + it.on_order, trucks.next, trucks.last_day)
  } else {
    usage.lasts_until_it_runs_out(pace, stock, today, trucks.last_day)
    calendar.loads_add_up(studio, today, trucks.next, trucks.last_day)
  }
}
