// What to get from town, for the days that the draft's truck comes too late for.
import ./amounts { Amount }
import ./days { Day }
import ./diary { Diary }
import ./forecast { Forecast }
import ./forecast_proofs
import ./outlook { Outlook }
import ./supplies { Supply }

pub data Shortage { first_day: Day, amount: Amount }

// `is_out` says that the shelf is empty already.
pub data Errand { supply: Supply, shortage: Shortage, is_out: Bool }

// What's needed soonest comes first.
pub fn errands(diary: Diary, outlooks: [Outlook], today: Day) -> List<Errand> {
  (studio, trucks) = (diary.calendar(), diary.trucks.schedule(today))
  truck_day = trucks.day_of(diary.trucks.drafted(today))
  var found = List<Errand>()
  for it in outlooks {
    ahead = it.forecast(studio, trucks, today) else continue
    short = shortage(ahead, truck_day) else continue
    found.push(Errand { supply: it.supply, shortage: short, is_out: it.on_shelf == 0 })
  }

  found.sorted_by(it => it.shortage.first_day)
}

fn shortage(ahead: Forecast, truck_day: Day) -> Shortage? {
  require ahead.today <= truck_day

  spec stock = ahead.left_on(ahead.today)
  claim ahead.is_first_short(result?.first_day, stock, ahead.today, truck_day)

  // It's in whole units that cover every day, and one fewer wouldn't.
  claim if result is some(it) {
    it.amount % 100 == 0
      and it.amount > 0
      and ahead.exact_missed(stock + it.amount, ahead.today, truck_day) == 0
      and ahead.exact_missed(stock + it.amount - 100, ahead.today, truck_day) > 0
  }

  outcome = ahead.until(truck_day)
  prove every extra in 0..outcome.missed + 100 {
    ahead.exact_missed(stock + extra, ahead.today, truck_day) == max(0, outcome.missed - extra)
  } by {
    forecast_proofs.more_stock(ahead, stock, extra, ahead.today, truck_day)
  }

  Shortage {
    first_day: try outcome.first_short,
    amount: outcome.missed.ceil_div(amounts.one) * amounts.one,
  }
}
