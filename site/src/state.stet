// The saved diary, today's date, and what follows from the two.
import locale
import storage
import widgets/toasts
import ./rules/days { EnteredDay }
import ./rules/diary { Diary }
import ./rules/draft
import ./rules/example
import ./rules/outlook

pub const storage_key = "paint-shelf"

pub var today = read_today()

// `:unsent` keeps the latest counts even if the browser is killed just after.
live saved = storage.slot(
  storage_key,
  example.diary(@today),
  area: :unsent,
  on.outside_change: offer_undo.stop(),
)

pub live diary = @saved.value
pub live is_unreadable = @saved.is_unreadable
pub live studio = @diary.calendar()
pub live trucks = @diary.trucks.schedule(@today)
pub live outlooks = outlook.of_all(@diary, @today)
pub live draft_turn = @diary.trucks.drafted(@today)
pub live draft_trucks = @trucks.starting_at(@draft_turn)
pub live draft_lines = draft.lines(@diary, @outlooks, @today)

// For when text that couldn't be read has been removed. A tab that was open before the damage still
// has the diary.
pub fn replace_unreadable() {
  if @saved.found is some(kept) { @saved.set(kept) } else { @saved.read_again() }
}

// Undo puts the whole diary back, so any later change, here or in another tab, withdraws it.
pub fn change(make_change: pure fn(edit Diary)) {
  offer_undo.stop()
  @saved.change(make_change)
}

pub fn change_with_undo<E>(message: Str, make_change: pure fn(edit Diary) fails E) fails E {
  (before, after) = @saved.change(it => {
    unchanged = copy it
    make_change(edit it)
    (unchanged, copy it)
  })

  offer_undo(message, before, after)
}

action offer_undo(message: Text, before: Diary, after: Diary) {
  restart if running

  if not await toasts.show_with_button(message, "Undo") { return }

  // A tab that was frozen hasn't heard what the others saved meanwhile.
  is_undone = @saved.change(it => {
    if it != after { return false }
    it = copy before
    true
  })

  if not is_undone {
    toasts.show("That can’t be undone, as the diary has changed in another tab.", kind: :error)
  }
}

// A computer whose clock has been reset can still open its diary.
fn read_today() -> EnteredDay {
  day = locale.local_date(Clock.now())?.day_number() else 0
  Int(day).clamp(days.earliest + 365, days.latest - 365)
}

// The page may be left open in the studio for days. views/presses.stet covers a computer that
// sleeps.
task follow_the_date {
  loop {
    await sleep(1m)
    catch_up()
  }
}

pub fn catch_up() { @today = read_today() }
