import ./calendar { Calendar }
import ./days { EnteredDay }
import ./stretches { Movement }

// Returns a day of March 2027, whose 1st is a Monday. `march(0)` is the last day of February.
pub fn march(day: Int) -> EnteredDay { EnteredDay.of(20_877 + day) else panic("too far from 2027") }

pub fn five_day_week() -> Calendar {
  Calendar { week: [:monday, :tuesday, :wednesday, :thursday, :friday] }
}

// These take a day of March and a number of whole tubs.
pub fn counted(day: Int, tubs: u16) -> Movement {
  Movement { entry: day, day: march(day), kind: :counted, amount: Int(tubs) * 100 }
}

pub fn confirmed(day: Int, tubs: u16) -> Movement {
  Movement { ..counted(day, tubs), kind: :confirmed }
}

pub fn delivered(day: Int, tubs: u16) -> Movement {
  Movement { ..counted(day, tubs), kind: :delivered }
}
