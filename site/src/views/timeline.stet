import ../rules/days { Day }

// The days that a chart spans from left to right.
pub data Timeline { first: Day, last: Day } where first < last

// Returns how far across the close of a day is, as a percentage that stays inside the chart.
pub fn Timeline.at(self, day: Day) -> F64 {
  F64((day.clamp(@first, @last) - @first) * 10_000 / (@last - @first)) / 100.0
}

pub fn Timeline.width(self, from: Day, to: Day) -> F64 {
  max(0.0, ((@at(to) - @at(from)) * 100.0).round() / 100.0)
}
