import ./calendar { Calendar }
import ./days { EnteredDay }

// Returns a day of March 2027, whose 1st is a Monday. `march(0)` is the last day of February.
pub fn march(day: Int) -> EnteredDay { EnteredDay.of(20_877 + day) else panic("too far from 2027") }

pub fn five_day_week() -> Calendar {
  Calendar { week: [:monday, :tuesday, :wednesday, :thursday, :friday] }
}
