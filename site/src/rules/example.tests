import ./helpers { march }
import ./outlook

test "on any day of the week, the example shows each of the rules at work" {
  today = march(each(1..=7))
  all = outlook.of_all(diary(today), today)
  expect all.filter(it => not it.history.queries.is_empty()).map(it => it.supply.name)
    == ["Turquoise"]
  expect all.all(it => it.estimate is not none) and all.count(it => it.on_order > 0) == 3
  expect all.any(it => it.history.stretches.any(stretch => stretch.evidence == :ran_out))
}
