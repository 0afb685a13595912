// Changes the diary's trucks, and keeps its orders and chosen cartons with the right ones.
import ./choices
import ./days { Day, EnteredDay }
import ./diary { Diary }
import ./trucks { Trucks }

// Sets the trucks' dates and the notice. Each order keeps its truck's place in line.
pub fn set_trucks(edit diary: Diary, expected: Trucks, today: Day) {
  claim diary.trucks == expected and diary.next_truck == old diary.next_truck
  claim diary.entries == old diary.entries
    and choices.stay_with_their_truck(old diary, diary, today)

  choices.drop_old(edit diary, today)
  diary.trucks = expected
  choices.drop_old(edit diary, today)
}

// Moves every truck up one, with its orders.
pub fn truck_came(edit diary: Diary, day: EnteredDay, today: Day, expected: Day? = none) {
  claim diary.trucks == ((old diary.trucks).after_arrival(day, expected) else old diary.trucks)
  claim diary.entries == old diary.entries
  claim diary.next_truck
    == old diary.next_truck
      + if (old diary.trucks).after_arrival(day, expected) is none { 0 } else { 1 }
  claim choices.stay_with_their_truck(old diary, diary, today)

  // Only the coordinator can make that truck sooner than it was while this one was awaited.
  claim expected is not none
    or diary.trucks == old diary.trucks
    or diary.trucks.next >= (old diary.trucks).schedule(day).after_next

  later = diary.trucks.after_arrival(day, expected) else return
  choices.drop_old(edit diary, today)
  diary.trucks = later
  diary.count_truck()
  choices.drop_old(edit diary, today)
}
