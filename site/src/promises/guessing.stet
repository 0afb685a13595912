// A guess stands in until the counts show the real rate, and never passes for one that was learned.
// This carries the claims in guesses.stet through to a whole diary. None of this is built.
import ../rules/days { Day }
import ../rules/diary { Diary }
import ../rules/guesses
import ../rules/outlook
import ../rules/stretches
import ../rules/trucks { Schedule }

// A few quiet days can't take away the order that a guess called for.
pub proof fn young_counts_never_lower_a_guess(diary: Diary, today: Day, shelf: Size) {
  require shelf < diary.supplies.size

  spec it = outlook.of_all(diary, today)[shelf]
  spec measured = it.history.stretches.filter(stretch => stretch.evidence == :measured)
  claim if diary.supplies[shelf].guess is some(guess)
      and measured.sum(stretch => stretch.load) < 1000 {
    it.estimate is some(pace) and pace.rate >= guess * 10_000
  }
}

// A supply that goes by a guess is never under "Enough for now".
pub proof fn a_guess_is_never_enough(diary: Diary, trucks: Schedule, today: Day, shelf: Size) {
  require shelf < diary.supplies.size

  spec it = outlook.of_all(diary, today)[shelf]
  claim if it.is_guessed() and it.runway(diary.calendar(), trucks, today) returns ahead {
    ahead.risk != :covered
  }
}

// Once its counts have shown a supply's real rate, it has the same estimate and stock in any diary
// with the same entries and open days, whatever its guess is there.
pub proof fn the_counts_outrank_a_guess(one: Diary, other: Diary, today: Day, shelf: Size) {
  require shelf < one.supplies.size and shelf < other.supplies.size
  require one.supplies[shelf].id == other.supplies[shelf].id
  require one.entries == other.entries and one.week == other.week

  spec (it, again) = (outlook.of_all(one, today)[shelf], outlook.of_all(other, today)[shelf])

  require guesses.measured_load(it.history.stretches) >= 1000

  claim it.estimate == again.estimate and it.on_shelf == again.on_shelf and not it.is_guessed()
}
