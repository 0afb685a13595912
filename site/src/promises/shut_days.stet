// Paint that went between two trusted counts is never left out just because the studio was shut.
// This carries that from a diary's counts to the stretches that its outlook goes by. None of this
// is built.
import ../rules/days { Day }
import ../rules/diary { Diary }
import ../rules/estimate
import ../rules/outlook
import ../rules/shelf_spec
import ./steps/stretch_ends
import ./terms { place_of }

// All that went between two trusted counts is in their stretch. If that has no open days, it's
// counted until it's forgotten, unless a count in it is queried and the shelf didn't run out.
pub proof fn paint_that_went_while_shut_counts(diary: Diary, today: Day, shelf: Size, at: Size) {
  require shelf < diary.supplies.size

  spec movements = diary.movements(diary.supplies[shelf].id)

  require at < movements.size and movements[at].kind != :delivered

  spec gone = (shelf_spec.ceiling(movements[..at]) else 0) - movements[at].amount

  require gone > 0
  require movements[at].amount == 0 or not shelf_spec.beginning(movements[..at]).has_query

  spec all = outlook.of_all(diary, today)[shelf].history.stretches
  spec place = place_of(movements, at, diary.calendar())
  spec remembered = estimate.fastest_pool(all).is_counted
  spec age = all.size - 1 - place
  claim place < all.size and all[place].used == gone
  claim if all[place].load == 0 and age < remembered.size { remembered[age] }

  stretch_ends.later_movements_change_no_stretch(movements, at, diary.calendar())
  prove shelf_spec.as_finding(all[place])
    == shelf_spec.ended_by(movements[..at], movements[at], diary.calendar())
}
