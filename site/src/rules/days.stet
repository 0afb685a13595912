// Days are numbered from 1 January 1970, so that the rules can add and compare them plainly.
import time

pub type Day = Int

pub const earliest = 10_957
pub const latest = 47_481

// A day that someone may enter. The range catches a mistyped year, such as 0027.
pub type EnteredDay = Int where earliest <= it <= latest, "must be in the years 2000 to 2099"

pub table Weekday | label: Str {
  monday          | "Mon"
  tuesday         | "Tue"
  wednesday       | "Wed"
  thursday        | "Thu"
  friday          | "Fri"
  saturday        | "Sat"
  sunday          | "Sun"
}

// Day 0 was a Thursday.
pub fn weekday(day: Day) -> Weekday { Weekday.all[(day.floor_mod(7) + 3) % 7] }

pub fn date(day: Day) -> time.Date {
  time.Date.from_day_number(time.DayNumber.of(day) else panic("the day is outside the calendar"))
}

pub fn entered(typed: time.Date?) -> EnteredDay? { EnteredDay.of((try typed).day_number()) }

pub fn month(day: Day) -> Text { time.month_names[date(day).month - 1].first_bytes(3) }

pub fn short(day: Day) -> Text { "{date(day).day} {month(day)}" }

pub fn with_weekday(day: Day) -> Text { "{weekday(day).label} {short(day)}" }

pub fn with_year(day: Day) -> Text { "{short(day)} {date(day).year}" }

pub fn relative(day: Day, today: Day) -> Text {
  match day - today {
    0 => "today"
    1 => "tomorrow"
    -1 => "yesterday"
    ahead if ahead > 0 => "in {ahead} days"
    else => "{today - day} days ago"
  }
}
