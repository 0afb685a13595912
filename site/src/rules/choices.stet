// The cartons that the coordinator has chosen in place of the draft's suggestions. They hold only
// while the draft is for the truck that they were chosen for.
import ./days { Day }
import ./diary { ChosenCartons, Diary }
import ./diary_spec { drafted_truck }

// Sets one line's cartons. With none, it follows the suggestion again.
pub fn choose(edit diary: Diary, supply: Int, cartons: ChosenCartons?, today: Day) {
  claim every it: Int {
    choice(diary, it, today)
      == if it == supply { cartons else -1 } else { choice(old diary, it, today) }
  }

  drop_old(edit diary, today)
  if cartons is some(number) {
    diary.chosen[supply] = number
  } else {
    _ = diary.chosen.swap_remove(supply)
  }
}

// Drops any that were chosen for another truck. They aren't just passed over, since they'd return
// if the draft moved back.
pub fn drop_old(edit diary: Diary, today: Day) {
  truck = diary.draft_truck(today)
  if diary.chosen_for != truck { diary.chosen = Map() }
  diary.chosen_for = truck
}

// The cartons that were chosen for the draft's truck, or else -1.
pub spec fn choice(diary: Diary, supply: Int, today: Day) -> Int {
  if diary.chosen_for != drafted_truck(diary, today) { return -1 }
  diary.chosen.get(supply) else -1
}

// No number that was chosen for one truck stands in for another's suggestion, and none is lost
// while the draft is still for its truck.
pub spec fn stay_with_their_truck(before: Diary, after: Diary, today: Day) -> Bool {
  if drafted_truck(after, today) != drafted_truck(before, today) { return after.chosen.is_empty() }
  every supply: Int {
    choice(after, supply, today) == choice(before, supply, today)
  }
}
