// Saved diaries that couldn't be read. One stays under the diary's own key until the next save,
// when the slot moves it to that key with ".unread" after it, or ".unread.2" if that's taken.
import storage
import ./state

pub var texts: List<Text> = []

live other_tabs = storage.watch(state.storage_key, on.outside_change: look_again())

task look_after_each_save {
  restart on state.is_unreadable, state.diary

  look_again()
}

fn places() -> List<Text> {
  Storage.keys(:unsent).filter(
    it => it.starts_with("{state.storage_key}.unread")
      or (it == state.storage_key and state.is_unreadable)
  )
}

fn look_again() {
  @texts = []
  for place in places() {
    text = Storage.get(:unsent, place) else continue
    if not @texts.has(text) { @texts.push(text) }
  }
}

// It goes by the text, since another tab may have moved that and saved a diary in its place.
pub fn discard(text: Str) {
  for place in places() {
    if Storage.get(:unsent, place) != text { continue }
    is_removed = Storage.set(:unsent, place, none)
    if is_removed and place == state.storage_key { state.replace_unreadable() }
  }

  look_again()
}
