import ./helpers { counted, delivered, five_day_week, march }

fn corners(line: [Level]) -> List<(Int, Int)> {
  line.map(it => (it.day - march(0), it.amount / 100))
}

test "the past goes through each count, and steps up at a delivery" {
  movements = [delivered(0, 9), counted(1, 10), delivered(4, 6), counted(9, 8), delivered(10, 6)]
  expect corners(past(movements)) == [(1, 10), (4, 7), (4, 13), (9, 8)]
}

test "the forecast is level over a weekend, and stops at an empty shelf" {
  studio = five_day_week()
  line = forecast(
    [counted(5, 1), delivered(9, 6)],
    Usage { rate: 1_000_000, studio },
    march(4),
    march(10),
  )
  expect corners(line) == [(5, 1), (6, 1), (7, 1), (8, 0), (9, 0), (9, 6), (10, 5)]
}
