import ./helpers {
  DaysAgo, Happening, canvas, cartons_of, delivery_of, diary_after, march, mark_draft, red,
  working_studio,
}

test "the draft has the fewest cartons that last through the cushion" {
  // Red needs 15 tubs. White needs 30, less 10 left at the truck and 12 on order.
  expect cartons_of(working_studio()) == [3, 1, 0]
}

test "the coordinator's own number is ordered once, in place of the suggestion" {
  var diary = working_studio()
  diary.chosen[red] = 1
  diary.chosen[canvas] = 2
  expect cartons_of(diary) == [1, 1, 2]
  mark_draft(edit diary)
  expect cartons_of(diary) == [2, 0, 0]
}

test "in any diary, marking the draft leaves nothing to order" (steps: List<(DaysAgo, Happening)>) {
  var diary = diary_after(steps)
  mark_draft(edit diary)
  expect cartons_of(diary) == [0, 0, 0]
}

test "an order that's marked while the clock is behind isn't filled by an earlier delivery" {
  var diary = working_studio()
  diary.write(march(3), delivery_of(red, 6))
  expect cartons_of(diary) == [3, 1, 0]
  mark_draft(edit diary)
  expect cartons_of(diary) == [0, 0, 0] and diary.entries.last()?.day == march(3)
}
