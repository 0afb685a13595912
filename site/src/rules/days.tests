import ./helpers { march }

expect with_weekday(march(1)) == "Mon 1 Mar"
expect with_weekday(march(0)) == "Sun 28 Feb"
expect with_year(10_957) == "1 Jan 2000" and with_year(47_481) == "31 Dec 2099"

test "a day is described by its distance from today" {
  expect [-2, -1, 0, 1, 2].map(ahead => relative(march(1 + ahead), march(1)))
    == ["2 days ago", "yesterday", "today", "tomorrow", "in 2 days"]
}
